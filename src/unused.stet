// Finds the input bits that a result never reads, by following its taps back to the words.

import ./expr { Expr, bit_range }
import ./form { Form }
import ./meaning { WordBit, World, has_same_value, is_well_formed }
import ./tracer { Operation }
import ./wiring { Run, Wiring }

pub data UnusedBits { word: Text, low: Int, width: Int }

pub UnusedBits is Shown {
  fn text(self) -> Text { @word + bit_range(@low, @width) }
}

// Whether the expression keeps its value, however these bits are changed.
pub spec fn ignores(expr: Expr, unused: [UnusedBits]) -> Bool {
  every here: World {
    every there: World {
      if differ_only_in(unused, here, there) { has_same_value(expr, here, expr, there) }
    }
  }
}

pub spec fn differ_only_in(unused: [UnusedBits], here: World, there: World) -> Bool {
  here.results == there.results and every bit: WordBit {
    here.words.has(bit) == there.words.has(bit) or any bits in unused {
      bits.word == bit.name and bits.low <= bit.index < bits.low + bits.width
    }
  }
}

// The bits from `low` up to, but not including, `high`.
data Span { low: Int, high: Int }

// Which bits of each word and opaque operation are read. The spans may overlap.
type Reads { words: Map<Text, List<Span>> = Map(), operations: Map<Form, List<Span>> = Map() }

// `words` has the width of each word in the expression.
pub fn find(expr: Expr, words: Map<Text, Int>) -> List<UnusedBits> {
  proved require is_well_formed(expr)
  claim ignores(expr, result)

  read = words_read(expr)
  var unused = List<UnusedBits>()
  for word, width in words {
    invariant every bits in unused {
      every i in bits.low..bits.low + bits.width { not is_read(read, bits.word, i) }
    }

    for gap in gaps(read.get(word) else [], width) {
      unused.push(UnusedBits { word, low: gap.low, width: gap.high - gap.low })
    }
  }

  unused
}

fn words_read(expr: Expr) -> Map<Text, List<Span>> {
  proved require is_well_formed(expr)
  claim every here: World {
    every there: World {
      if here.results == there.results and words_agree(result, here, there) {
        has_same_value(expr, here, expr, there)
      }
    }
  }

  var operations = List<Operation>(), reads = Reads {}
  reads.add(tracer.trace_noting(expr, edit operations).wiring)

  // In this order, an operation comes after all those that read it.
  for operation in reverse operations {
    // What's marked as read always decides the result.
    invariant every here: World {
      every there: World {
        if reads.agree(here, there) { has_same_value(expr, here, expr, there) }
      }
    }

    reads.look_inside(operation)
  }

  if not reads.operations.is_empty() { panic("the tracer notes every operation that's read") }
  reads.words
}

// Replaces what's read of an operation with what that reads of its operands.
fn Reads.look_inside(edit self, operation: Operation) {
  claim every here: World {
    every there: World {
      if @agree(here, there) { (old self).agree(here, there) }
    }
  }

  spans = @operations.swap_remove(operation.form) else return
  spec rest = self
  parts = wanted_parts(operation, spans)
  for at, part in parts {
    invariant every here: World {
      every there: World {
        if @agree(here, there) {
          rest.agree(here, there) and every done in 0..at { parts[done].agrees(here, there) }
        }
      }
    }

    @add(part)
  }
}

// An `&` or an `|` only reads its operands where it's read itself.
fn wanted_parts(operation: Operation, spans: [Span]) -> List<Wiring> {
  claim every here: World {
    every there: World {
      if here.results == there.results and (every part in result { part.agrees(here, there) }) {
        form_agrees(operation.form, spans, here, there)
      }
    }
  }

  if operation.form.expr is not :bitwise(_, _, _) { return operation.operands }
  wanted = merged(spans)
  var parts = List<Wiring>()
  for at, operand in operation.operands {
    invariant every here: World {
      every there: World {
        if every part in parts { part.agrees(here, there) } {
          every done in 0..at { wiring_agrees(operation.operands[done], wanted, here, there) }
        }
      }
    }

    parts.append(slices(operand, wanted))
  }

  parts
}

fn slices(wiring: Wiring, spans: [Span]) -> List<Wiring> {
  claim every here: World {
    every there: World {
      if every part in result { part.agrees(here, there) } {
        wiring_agrees(wiring, spans, here, there)
      }
    }
  }

  parts = spans.map(span => wiring.sliced(span.low, span.high - span.low))

  parts
}

fn Reads.add(edit self, wiring: Wiring) {
  claim every here: World {
    every there: World {
      if @agree(here, there) { (old self).agree(here, there) and wiring.agrees(here, there) }
    }
  }

  for at, run in wiring.runs {
    invariant every here: World {
      every there: World {
        if @agree(here, there) {
          (old self).agree(here, there)
            and every done in 0..at { run_agrees(wiring.runs[done], here, there) }
        }
      }
    }

    @add_run(run)
  }
}

fn Reads.add_run(edit self, run: Run) {
  claim every here: World {
    every there: World {
      if @agree(here, there) {
        (old self).agree(here, there) and run_agrees(run, here, there)
      }
    }
  }

  taps = run.signal.taps
  for at, tap in taps {
    invariant every here: World {
      every there: World {
        if @agree(here, there) {
          (old self).agree(here, there) and every done in 0..at {
            every i in run.low..run.high { taps[done].bit(i, here) == taps[done].bit(i, there) }
          }
        }
      }
    }

    @add_span(tap.source, Span { low: tap.index_at(run.low), high: tap.index_at(run.high - 1) + 1 })
  }

  prove every here: World {
    every there: World {
      every i in run.low..run.high {
        if @agree(here, there) { run.signal.bit(i, here) == run.signal.bit(i, there) }
      }
    }
  }
}

fn Reads.add_span(edit self, source: Form, span: Span) {
  require 0 <= span.low, span.high <= source.width
  claim every here: World {
    every there: World {
      if @agree(here, there) {
        (old self).agree(here, there)
          and every i in span.low..span.high { source.bit(i, here) == source.bit(i, there) }
      }
    }
  }

  if source.expr is :word(name, _) {
    @words.get_or_insert(name, []).push(span)
  } else {
    @operations.get_or_insert(source, []).push(span)
  }
}

// The stretches of a word that none of the spans is in.
fn gaps(spans: [Span], width: Int) -> List<Span> {
  claim every gap in result {
    every i in gap.low..gap.high { not covers(spans, i) }
  }

  sorted = spans.sorted_by(span => span.low)
  var found = List<Span>(), low = 0
  for at, span in sorted {
    invariant every done in 0..at { sorted[done].high <= low }

    if low < span.low { found.push(Span { low, high: span.low }) }
    low = max(low, span.high)
  }

  if low < width { found.push(Span { low, high: width }) }
  found
}

// Sorts the spans, and joins those that touch.
fn merged(spans: [Span]) -> List<Span> {
  claim every span in spans {
    any wider in result { wider.low <= span.low and span.high <= wider.high }
  }

  sorted = spans.sorted_by(span => span.low)
  var joined = List<Span>()
  for at, span in sorted {
    invariant every done in 0..at {
      any wider in joined {
        wider.low <= sorted[done].low and sorted[done].high <= wider.high
      }
    }

    invariant every wider in joined {
      every later in at..sorted.size { wider.low <= sorted[later].low }
    }

    if edit joined.last() is some(last) and span.low <= last.high {
      last.high = max(last.high, span.high)
    } else {
      joined.push(span)
    }
  }

  joined
}

// The proofs above follow two worlds that agree on all that's read.

spec fn covers(spans: [Span], i: Int) -> Bool {
  any span in spans { span.low <= i < span.high }
}

spec fn is_read(words: Map<Text, List<Span>>, name: Text, i: Int) -> Bool {
  words.get(name) is some(spans) and covers(spans, i)
}

spec fn Reads.agree(self, here: World, there: World) -> Bool {
  here.results == there.results
    and words_agree(@words, here, there)
    and every form, spans in @operations { form_agrees(form, spans, here, there) }
}

spec fn words_agree(words: Map<Text, List<Span>>, here: World, there: World) -> Bool {
  every bit: WordBit {
    not is_read(words, bit.name, bit.index) or here.words.has(bit) == there.words.has(bit)
  }
}

spec fn form_agrees(form: Form, spans: [Span], here: World, there: World) -> Bool {
  every i in 0..form.width {
    not covers(spans, i) or form.bit(i, here) == form.bit(i, there)
  }
}

spec fn wiring_agrees(wiring: Wiring, spans: [Span], here: World, there: World) -> Bool {
  every span in spans {
    every i in span.low..span.high { wiring.bit(i, here) == wiring.bit(i, there) }
  }
}

spec fn run_agrees(run: Run, here: World, there: World) -> Bool {
  every i in run.low..run.high { run.signal.bit(i, here) == run.signal.bit(i, there) }
}
