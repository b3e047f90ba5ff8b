// Finds the input bits that a result never reads, by following its taps back to the words.

import ./direct { is_direct }
import ./expr { Expr, bit_range }
import ./form { Form }
import ./meaning { WordBit, World, has_same_value, has_word, is_valid, words_match }
import ./operations { Operation, Operations }
import ./probing { input_of, probe, some_world, with_only }
import ./routine { Routine }
import ./routine_tracer { trace_routine }
import ./routine_widths { lists_inputs }
import ./signal { Tap }
import ./trace_settings { Sums, Writing }
import ./trace_state { TraceState }
import ./tracer { Bindings, sees_through, trace_noting }
import ./widths { lists_words }
import ./wiring { Run, Wiring, runs_are_within }
import ./writing_out { inputs_of, is_valid_routine, whole, writes_out }

pub data UnusedBits { word: Text, low: Int, width: Int }

pub UnusedBits is Shown {
  fn text(self) -> Text { @word + bit_range(@low, @width) }
}

// Whether the expression keeps its value, however these bits are changed.
pub spec fn ignores(expr: Expr, unused: [UnusedBits]) -> Bool {
  every here: World {
    every there: World {
      if differ_only_in(unused, here, there) { has_same_value(expr, here, expr, there) }
    }
  }
}

pub spec fn differ_only_in(unused: [UnusedBits], here: World, there: World) -> Bool {
  here.results == there.results and every bit: WordBit {
    here.words.has(bit) == there.words.has(bit) or lists(unused, bit)
  }
}

pub spec fn lists(unused: [UnusedBits], bit: WordBit) -> Bool {
  any bits in unused {
    bits.word == bit.name and bits.low <= bit.index < bits.low + bits.width
  }
}

// Whether each range has some bits, and is inside one of the expression's words.
pub spec fn are_ranges_of(unused: [UnusedBits], expr: Expr) -> Bool {
  every bits in unused {
    bits.low >= 0 and bits.width >= 1 and any width: Int {
      has_word(expr, bits.word, width) and bits.low + bits.width <= width
    }
  }
}

// Whether each bit of the words in `scope` is either listed, or can change the expression's result.
pub spec fn misses_none(unused: [UnusedBits], expr: Expr, scope: Expr) -> Bool {
  every name: Text {
    every width: Int {
      not has_word(scope, name, width) or every index in 0..width {
        lists(unused, WordBit { name, index }) or matters(expr, WordBit { name, index })
      }
    }
  }
}

// Whether setting this bit changes the result, when the other inputs are zeros.
pub spec fn matters(expr: Expr, bit: WordBit) -> Bool {
  opaque

  not has_same_value(expr, some_world(), expr, with_only(bit, some_world()))
}

// The bits from `low` up to, but not including, `high`.
data Span { low: Int, high: Int }

// Which bits of each word and opaque operation are read. The spans may overlap. An operation is
// found by its number, since hashing its form would walk its whole tree.
type Reads { words: Map<Text, List<Span>> = Map(), operations: Map<Int, OperationRead> = Map() }

data OperationRead { form: Form, spans: List<Span> = [] }

// `words` has the width of each word in the expression.
pub fn find(expr: Expr, words: Map<Text, Int>) -> List<UnusedBits> {
  proved require is_valid(expr) and lists_words(words, expr)
  claim ignores(expr, result) and are_ranges_of(result, expr)
  claim not is_direct(expr) or misses_none(result, expr, expr)

  var state = TraceState()
  wiring = trace_noting(expr, Bindings(), edit state).wiring
  not_read_by(wiring, state.operations, words, proof_only(expr), proof_only(expr))
}

// `inputs` has the width of each of the routine's inputs.
pub fn find_in_routine(
  routine: Routine,
  inputs: Map<Text, Int>,
  writing: Writing,
  sums: Sums,
) -> List<UnusedBits> {
  proved require is_valid_routine(routine) and lists_inputs(inputs, routine)
  claim ignores(whole(routine), result) and are_ranges_of(result, inputs_of(routine))
  claim not is_direct(whole(routine)) or misses_none(result, whole(routine), inputs_of(routine))

  proof writes_out(routine)
  var state = TraceState(writing, sums)
  wiring = trace_routine(routine, edit state).traced.wiring
  not_read_by(
    wiring,
    state.operations,
    inputs,
    proof_only(whole(routine)),
    proof_only(inputs_of(routine)),
  )
}

// Whether the wiring and the operations are what tracing `expr` gives, with the words of `scope`.
spec fn is_trace(wiring: Wiring, operations: Operations, expr: Expr, scope: Expr) -> Bool {
  wiring.describes(expr)
    and wiring.is_reduced()
    and sees_through(wiring, expr)
    and wiring.is_within(scope)
    and operations.are_within(scope)
    and words_match(scope, scope)
}

fn not_read_by(
  wiring: Wiring,
  operations: Operations,
  words: Map<Text, Int>,
  expr: ProofOnly<Expr>,
  scope: ProofOnly<Expr>,
) -> List<UnusedBits> {
  proved require is_trace(wiring, operations, expr, scope) and lists_words(words, scope)
  claim ignores(expr, result) and are_ranges_of(result, scope)
  claim not is_direct(expr) or misses_none(result, expr, scope)

  read = words_read(wiring, operations, expr, scope)
  var unused = List<UnusedBits>()
  for word, width in words {
    invariant every bits in unused {
      every i in bits.low..bits.low + bits.width { not is_read(read, bits.word, i) }
    }

    invariant every bit: WordBit {
      _rest.has(bit.name)
        or words.get(bit.name) is not some(its_width)
        or not 0 <= bit.index < its_width
        or is_read(read, bit.name, bit.index)
        or lists(unused, bit)
    }

    prove has_word(scope, word, width)
    unused.append(unread(word, read.get(word) else [], width))
  }

  unused
}

fn unread(word: Str, spans: [Span], width: Int) -> List<UnusedBits> {
  proved require every span in spans { span.low < width }
  claim every bits in result {
    bits.word == word and bits.low >= 0 and bits.width >= 1 and bits.low + bits.width <= width
  }

  claim every bits in result {
    every i in bits.low..bits.low + bits.width { not covers(spans, i) }
  }

  claim every bit: WordBit {
    bit.name != word or not 0 <= bit.index < width or covers(spans, bit.index) or lists(result, bit)
  }

  gaps(spans, width).map(gap => UnusedBits { word, low: gap.low, width: gap.high - gap.low })
}

fn words_read(
  wiring: Wiring,
  operations: Operations,
  expr: ProofOnly<Expr>,
  scope: ProofOnly<Expr>,
) -> Map<Text, List<Span>> {
  proved require is_trace(wiring, operations, expr, scope)
  claim spans_are_within(result, scope)
  claim if is_direct(expr) {
    every bit: WordBit {
      not is_read(result, bit.name, bit.index) or matters(expr, bit)
    }
  }

  claim every here: World {
    every there: World {
      if here.results == there.results and words_agree(result, here, there) {
        has_same_value(expr, here, expr, there)
      }
    }
  }

  var reads = Reads {}
  reads.add(wiring)
  spec by_taps = reads
  prove if is_direct(expr) {
    reads.operations.is_empty() and every bit: WordBit {
      not is_read(reads.words, bit.name, bit.index) or matters(expr, bit)
    }
  } by {
    taps_matter(wiring, expr, scope)
  }

  // In this order, an operation comes after all those that read it.
  for operation in reverse operations.list {
    invariant not is_direct(expr) or identical(reads, by_taps)

    // What's marked as read always decides the result.
    invariant every here: World {
      every there: World {
        if reads.agree(here, there) { has_same_value(expr, here, expr, there) }
      }
    }

    reads.look_inside(operation)
  }

  if not reads.operations.is_empty() { panic("the tracer notes every operation that's read") }
  reads.words
}

// Replaces what's read of an operation with what that reads of its operands.
fn Reads.look_inside(edit self, operation: Operation) {
  claim not (old @operations).is_empty() or identical(self, old self)
  claim every scope: Expr {
    if (every operand in operation.operands { operand.is_within(scope) })
        and spans_are_within(old @words, scope) {
      spans_are_within(@words, scope)
    }
  }

  claim every here: World {
    every there: World {
      if @agree(here, there) { (old self).agree(here, there) }
    }
  }

  wanted = @operations.swap_remove(operation.form.number) else return
  if wanted.form != operation.form { panic("a number stands for one operation") }
  spec rest = self
  parts = wanted_parts(operation, wanted.spans)
  for at, part in parts {
    invariant every here: World {
      every there: World {
        if @agree(here, there) {
          rest.agree(here, there) and every done in 0..at { parts[done].agrees(here, there) }
        }
      }
    }

    @add(part)
  }
}

// An `&` or an `|` only reads its operands where it's read itself.
fn wanted_parts(operation: Operation, spans: [Span]) -> List<Wiring> {
  claim every scope: Expr {
    if every operand in operation.operands { operand.is_within(scope) } {
      every part in result { part.is_within(scope) }
    }
  }

  claim every here: World {
    every there: World {
      if here.results == there.results and (every part in result { part.agrees(here, there) }) {
        form_agrees(operation.form, spans, here, there)
      }
    }
  }

  if operation.form.expr is not :bitwise(_, _, _) { return operation.operands }
  wanted = merged(spans)
  var parts = List<Wiring>()
  for at, operand in operation.operands {
    invariant every here: World {
      every there: World {
        if every part in parts { part.agrees(here, there) } {
          every done in 0..at { wiring_agrees(operation.operands[done], wanted, here, there) }
        }
      }
    }

    parts.append(slices(operand, wanted))
  }

  parts
}

fn slices(wiring: Wiring, spans: [Span]) -> List<Wiring> {
  claim every scope: Expr {
    not wiring.is_within(scope) or every part in result { part.is_within(scope) }
  }

  claim every here: World {
    every there: World {
      if every part in result { part.agrees(here, there) } {
        wiring_agrees(wiring, spans, here, there)
      }
    }
  }

  spans.map(span => wiring.sliced(span.low, span.high - span.low))
}

fn Reads.add(edit self, wiring: Wiring) {
  claim @has_added(old self, wiring.runs)
  claim every scope: Expr {
    if wiring.is_within(scope) and spans_are_within(old @words, scope) {
      spans_are_within(@words, scope)
    }
  }

  claim every here: World {
    every there: World {
      if @agree(here, there) { (old self).agree(here, there) and wiring.agrees(here, there) }
    }
  }

  proof runs_are_within(wiring)
  for at, run in wiring.runs {
    invariant every here: World {
      every there: World {
        if @agree(here, there) {
          (old self).agree(here, there)
            and every done in 0..at { run_agrees(wiring.runs[done], here, there) }
        }
      }
    }

    @add_run(run)
  }
}

fn Reads.add_run(edit self, run: Run) {
  proved require run.low < run.high
  claim @has_added_run(old self, run)
  claim every scope: Expr {
    if run.signal.is_within(scope) and spans_are_within(old @words, scope) {
      spans_are_within(@words, scope)
    }
  }

  claim every here: World {
    every there: World {
      if @agree(here, there) {
        (old self).agree(here, there) and run_agrees(run, here, there)
      }
    }
  }

  taps = run.signal.taps
  for at, tap in taps {
    invariant @has_added_run(old self, run)
    invariant every scope: Expr {
      if run.signal.is_within(scope) and spans_are_within(old @words, scope) {
        spans_are_within(@words, scope)
      }
    }

    invariant every here: World {
      every there: World {
        if @agree(here, there) {
          (old self).agree(here, there) and every done in 0..at {
            every i in run.low..run.high { taps[done].bit(i, here) == taps[done].bit(i, there) }
          }
        }
      }
    }

    @add_span(tap.source, Span { low: tap.index_at(run.low), high: tap.index_at(run.high - 1) + 1 })
  }

  prove every here: World {
    every there: World {
      every i in run.low..run.high {
        if @agree(here, there) { run.signal.bit(i, here) == run.signal.bit(i, there) }
      }
    }
  }
}

fn Reads.add_span(edit self, source: Form, span: Span) {
  require 0 <= span.low, span.high <= source.width
  proved require span.low < span.high
  claim source.expr is not :word(_, _) or identical(@operations, old @operations)
  claim every bit: WordBit {
    not is_read(@words, bit.name, bit.index)
      or is_read(old @words, bit.name, bit.index)
      or (source.expr is :word(name, _) and name == bit.name and span.low <= bit.index < span.high)
  }

  claim every scope: Expr {
    if source.is_within(scope) and spans_are_within(old @words, scope) {
      spans_are_within(@words, scope)
    }
  }

  claim every here: World {
    every there: World {
      if @agree(here, there) {
        (old self).agree(here, there)
          and every i in span.low..span.high { source.bit(i, here) == source.bit(i, there) }
      }
    }
  }

  if source.expr is :word(name, _) {
    @words.get_or_insert(name, []).push(span)
  } else {
    edit wanted = @operations.get_or_insert(source.number, OperationRead { form: source })
    if wanted.form != source { panic("a number stands for one operation") }
    wanted.spans.push(span)
  }
}

// The stretches of a word that none of the spans is in.
fn gaps(spans: [Span], width: Int) -> List<Span> {
  proved require every span in spans { span.low < width }
  claim every gap in result { 0 <= gap.low < gap.high <= width }
  claim every i in 0..width { covers(spans, i) or covers(result, i) }
  claim every gap in result {
    every i in gap.low..gap.high { not covers(spans, i) }
  }

  sorted = spans.sorted_by(span => span.low)
  var found = List<Span>(), low = 0
  for at, span in sorted {
    invariant every done in 0..at { sorted[done].high <= low }
    invariant low >= 0 and every gap in found { 0 <= gap.low < gap.high <= width }
    invariant every i in 0..low { covers(spans, i) or covers(found, i) }

    if low < span.low { found.push(Span { low, high: span.low }) }
    low = max(low, span.high)
  }

  if low < width { found.push(Span { low, high: width }) }
  found
}

// Sorts the spans, and joins those that touch.
fn merged(spans: [Span]) -> List<Span> {
  claim every span in spans {
    any wider in result { wider.low <= span.low and span.high <= wider.high }
  }

  sorted = spans.sorted_by(span => span.low)
  var joined = List<Span>()
  for at, span in sorted {
    invariant every done in 0..at {
      any wider in joined {
        wider.low <= sorted[done].low and sorted[done].high <= wider.high
      }
    }

    invariant every wider in joined {
      every later in at..sorted.size { wider.low <= sorted[later].low }
    }

    if edit joined.last() is some(last) and span.low <= last.high {
      last.high = max(last.high, span.high)
    } else {
      joined.push(span)
    }
  }

  joined
}

// The proofs above follow two worlds that agree on all that's read.

spec fn covers(spans: [Span], i: Int) -> Bool {
  any span in spans { span.low <= i < span.high }
}

spec fn is_read(words: Map<Text, List<Span>>, name: Text, i: Int) -> Bool {
  words.get(name) is some(spans) and covers(spans, i)
}

spec fn Reads.agree(self, here: World, there: World) -> Bool {
  here.results == there.results
    and words_agree(@words, here, there)
    and every _, wanted in @operations { form_agrees(wanted.form, wanted.spans, here, there) }
}

spec fn words_agree(words: Map<Text, List<Span>>, here: World, there: World) -> Bool {
  every bit: WordBit {
    not is_read(words, bit.name, bit.index) or here.words.has(bit) == there.words.has(bit)
  }
}

spec fn form_agrees(form: Form, spans: [Span], here: World, there: World) -> Bool {
  every i in 0..form.width {
    not covers(spans, i) or form.bit(i, here) == form.bit(i, there)
  }
}

spec fn wiring_agrees(wiring: Wiring, spans: [Span], here: World, there: World) -> Bool {
  every span in spans {
    every i in span.low..span.high { wiring.bit(i, here) == wiring.bit(i, there) }
  }
}

spec fn run_agrees(run: Run, here: World, there: World) -> Bool {
  every i in run.low..run.high { run.signal.bit(i, here) == run.signal.bit(i, there) }
}

// The rest show that nothing is marked as read without a reason.

// Whether each span starts inside a word of `scope`.
spec fn spans_are_within(words: Map<Text, List<Span>>, scope: Expr) -> Bool {
  every name, spans in words {
    every span in spans {
      any width: Int { has_word(scope, name, width) and span.low < width }
    }
  }
}

// Whether all that's new since `before` is read by the runs.
spec fn Reads.has_added(self, before: Reads, runs: [Run]) -> Bool {
  ((any run in runs { not run.signal.reads_words() }) or identical(@operations, before.operations))
    and every bit: WordBit {
      not is_read(@words, bit.name, bit.index)
        or is_read(before.words, bit.name, bit.index)
        or any run in runs { run_reads(run, bit) }
    }
}

spec fn Reads.has_added_run(self, before: Reads, run: Run) -> Bool {
  (not run.signal.reads_words() or identical(@operations, before.operations))
    and every bit: WordBit {
      not is_read(@words, bit.name, bit.index)
        or is_read(before.words, bit.name, bit.index)
        or run_reads(run, bit)
    }
}

spec fn run_reads(run: Run, bit: WordBit) -> Bool {
  any tap in run.signal.taps { tap_reads(tap, run, bit) }
}

spec fn tap_reads(tap: Tap, run: Run, bit: WordBit) -> Bool {
  tap.source.expr is :word(name, _)
    and name == bit.name
    and tap.pin(run.low).index <= bit.index <= tap.pin(run.high - 1).index
}

// With no opaque operations, each bit that a tap reads can change the result.
proof fn taps_matter(wiring: Wiring, expr: Expr, scope: Expr) {
  require wiring.describes(expr),
    wiring.is_reduced(),
    wiring.is_within(scope),
    words_match(scope, scope)
  require every i in 0..wiring.width { wiring.reads_words_at(i) }
  claim every run in wiring.runs { run.signal.reads_words() }

  claim every run in wiring.runs {
    every tap in run.signal.taps {
      every bit: WordBit {
        if tap_reads(tap, run, bit) { matters(expr, bit) }
      }
    }
  } by {
    spec i = if tap.is_repeated { run.low } else { bit.index - tap.offset }
    prove run.low <= i < run.high and wiring.signal_at(i) == run.signal and input_of(tap, i) == bit
    probe(run.signal, i, scope, some_world())
    prove wiring.bit(i, some_world()) != wiring.bit(i, with_only(bit, some_world()))
  }
}
