// The opaque operations that a trace has met. Those that do the same thing to the same bits are one
// operation, however their operands were written, which lets them cancel. The two sides of an `&`
// or an `|` may come in either order.

import ./draft { Draft }
import ./expr { Bitwise, Expr }
import ./form { Form, scrambled }
import ./lemmas { equivalent_parts, same_parts }
import ./meaning { World, is_equivalent, operands_of }
import ./signal { Signal }
import ./trace_settings { Writing }
import ./wiring { Wiring }

// An opaque operation that taps may read, and what it reads in turn.
pub type Operation { pub readonly form: Form, pub readonly operands: List<Wiring> }
  claim is_operation(@form, @operands)
  claim every here: World {
    every there: World {
      if here.results == there.results { is_decided_by(@form, @operands, here, there) }
    }
  }

// Each round of a cipher multiplies the terms of its bits. If sums are `limited`, an `^` that would
// be a long one, with an opaque operation among its terms, is an opaque operation itself. Nothing
// cancels through that, so a verdict needs them `unlimited`.
pub type Sums = limited | unlimited

// The first draft that was written for some bits.
pub type Value { pub readonly wiring: Wiring, pub readonly draft: Draft }
  claim @wiring.describes(@draft.form.expr) and @wiring.is_reduced()

// Each one in the list comes after those that are inside it. `by_digest` has their positions.
// `orders` has a number for each side of an `&` or an `|`, in the order that they first came.
// `values` has the nodes of a routine whose forms are shared, by their digests, and
// `value_digests` has the digest for the label on each of those forms.
pub type Operations {
  pub readonly writing: Writing,
  sums: Sums,
  pub readonly list: List<Operation>,
  by_digest: Map<Digest, List<Int>>,
  orders: Set<(Bitwise, u64, u64)>,
  values: Map<u64, List<Value>> = Map(),
  value_digests: Map<Int, u64> = Map(),
  last_label: Int = 0,
}

// An operation's name, and a number for each operand.
type Digest = (Text, List<u64>)

pub spec fn is_operation(form: Form, operands: [Wiring]) -> Bool {
  exprs = operands_of(form.expr)
  form.expr is :bitwise(_, _, _) | :opaque(_, _, _)
    and operands.size == exprs.size
    and every at, operand in operands { operand.describes(exprs[at]) }
}

// Whether the form's bits agree in two worlds wherever the operands' bits that they read do.
pub spec fn is_decided_by(form: Form, operands: [Wiring], here: World, there: World) -> Bool {
  if form.expr is :bitwise(_, _, _) {
    every i in 0..form.width {
      if every operand in operands { operand.bit(i, here) == operand.bit(i, there) } {
        form.bit(i, here) == form.bit(i, there)
      }
    }
  } else {
    not (every operand in operands { operand.agrees(here, there) })
      or every i in 0..form.width { form.bit(i, here) == form.bit(i, there) }
  }
}

pub spec fn Operations.are_within(self, scope: Expr) -> Bool {
  (every operation in @list {
    operation.form.is_within(scope)
      and every operand in operation.operands { operand.is_within(scope) }
  })
    and every _, similar in @values {
      every value in similar { value.draft.is_within(scope) }
    }
}

pub fn Operations.new(writing: Writing = :trees, sums: Sums = :limited) -> Operations {
  Operations { writing, sums, list: [], by_digest: Map(), orders: Set() }
}

// Passes on what an operator makes of two signals, unless that's over the limit.
pub fn Operations.within_limit(self, take signal: Signal?) -> Signal? {
  claim result is none or result == old signal
  claim old signal is not some(sum) or not sum.reads_words() or result is not none

  sum = try take signal
  is_over = @sums is :limited
    and sum.is_long_sum()
    and sum.taps.any(tap => tap.source.expr is not :word(_, _))
  if is_over { none } else { sum }
}

fn Operations.next_label(edit self) -> Int {
  @last_label += 1
  @last_label
}

pub fn Operations.labeled(edit self, form: Form) -> Form {
  claim result.expr == form.expr
    and identical(self, Operations { ..old self, last_label: @last_label })

  form.labeled(@next_label())
}

// Gives the same bits the same draft, wherever a routine works them out, so that they're one value.
pub fn Operations.first_draft(edit self, wiring: Wiring, draft: Draft) -> Draft {
  proved require wiring.describes(draft.form.expr) and wiring.is_reduced()
  claim wiring.describes(result.form.expr)
  claim every scope: Expr {
    if (old self).are_within(scope) and draft.is_within(scope) {
      @are_within(scope) and result.is_within(scope)
    }
  }

  label = @next_label()
  number = digest(wiring)
  edit similar = @values.get_or_insert(number, [])
  for value in similar {
    if not value.wiring.reads_same_bits(wiring) { continue }
    return if value.draft.form == draft.form { draft } else { value.draft }
  }

  first = draft.labeled(label)
  similar.push(Value { wiring, draft: first.without_long_sum() })
  @value_digests[first.form.labels.label()] = number
  first
}

// The form that these bits were first given, if they're still kept.
pub fn Operations.first_form(self, wiring: Wiring) -> Form? {
  claim if result is some(form) { form.width == wiring.width }

  similar = try @values.get(digest(wiring))
  (try similar.first_where(value => value.wiring.reads_same_bits(wiring))).draft.form
}

// The value whose first form has this label and expression, if there's one.
pub fn Operations.value_of(self, label: Int, expr: Expr) -> read Value? {
  claim if result is some(value) { value.draft.form.expr == expr }

  similar = try @values.get(try @value_digests.get(label))
  similar.first_where(value => value.draft.form.expr == expr)
}

pub fn Operations.is_first_label(self, label: Int) -> Bool { @value_digests.has(label) }

// Forgets each value whose form doesn't have one of these labels, since they take much memory.
pub fn Operations.stop_drafting(edit self, labels: Set<Int>) {
  @writing = :only_operations
  for _, edit similar in @values {
    similar.retain(value => labels.has(value.draft.form.labels.label()))
  }
}

// Returns the source that taps read this operation by, which is an earlier one's if it's the same.
pub fn Operations.note(edit self, form: Form, take operands: List<Wiring>) -> Form {
  proved require is_operation(form, operands)
  claim is_equivalent(result.expr, form.expr) and result.expr is not :word(_, _)
  claim every scope: Expr {
    if (old self).are_within(scope)
        and form.is_within(scope)
        and every operand in old operands { operand.is_within(scope) } {
      @are_within(scope) and result.is_within(scope)
    }
  }

  labeled = if @writing is :trees { form } else { @labeled(form) }
  operation = Operation.new(labeled.numbered(@list.size + 1), operands)
  edit similar = @by_digest.get_or_insert(operation.digest(), [])
  for at in similar {
    if @list[at].is_same_as(operation) { return @list[at].form }
  }

  source = operation.form
  similar.push(@list.size)
  @list.push(operation)
  source
}

// Whether an `&` or an `|` first came with its sides the other way round. Writing each one in its
// first order lets the forms cancel too, even of a mask, which no tap reads. The numbers may
// collide, which does no harm, since either order has the same value.
pub fn Operations.came_swapped(edit self, operator: Bitwise, left: Wiring, right: Wiring) -> Bool {
  claim identical(@list, old @list) and identical(@values, old @values)

  if operator is :bit_xor { return false }
  (first, second) = (digest(left), digest(right))
  if first != second and @orders.has((operator, second, first)) { return true }
  @orders.add((operator, first, second))
  false
}

fn Operation.new(take form: Form, take operands: List<Wiring>) -> Operation {
  proved require is_operation(form, operands)

  spec exprs = operands_of(form.expr)
  prove every here: World {
    every there: World {
      if here.results == there.results { is_decided_by(form, operands, here, there) }
    }
  } by {
    if every operand in operands { operand.agrees(here, there) } {
      same_parts(exprs, here, exprs, there, 0)
    }
  }

  Operation { form, operands }
}

fn Operation.is_same_as(self, other: Operation) -> Bool {
  claim not result or is_equivalent(@form.expr, other.form.expr)

  is_alike = match (@form.expr, other.form.expr) {
    (:bitwise(mine, _, _), :bitwise(theirs, _, _)) => mine == theirs
    (:opaque(mine, _, _), :opaque(theirs, _, _)) =>
      mine == theirs and @form.width == other.form.width
    else => false
  }

  if not is_alike or @operands.size != other.operands.size { return false }
  if @form.expr is :bitwise(_, _, _)
      and @operands[0].reads_same_bits(other.operands[1])
      and @operands[1].reads_same_bits(other.operands[0]) {
    return true
  }

  for at, operand in @operands {
    invariant every done in 0..at {
      is_equivalent(operands_of(@form.expr)[done], operands_of(other.form.expr)[done])
    }

    if not operand.reads_same_bits(other.operands[at]) { return false }
  }

  proof equivalent_parts(operands_of(@form.expr), operands_of(other.form.expr))
  true
}

fn Operation.digest(self) -> Digest {
  numbers = @operands.map(operand => digest(operand))
  if @form.expr is :opaque(name, _, _) { (name, numbers) } else { ("", numbers.sorted()) }
}

// Wirings that read the same bits get the same number, and others seldom do. It adds up a term for
// each bit and tap, so it doesn't depend on the order of the taps or on where the runs end.
fn digest(wiring: Wiring) -> u64 {
  var total: u64 = 0
  for run in wiring.runs {
    positions = terms(run.low, run.high)
    if run.signal.is_flipped { total = total +% positions }
    for tap in run.signal.taps {
      // How far each bit is from its place in the source.
      distances = if tap.is_repeated {
        terms(tap.offset - run.high + 1, tap.offset - run.low + 1)
      } else {
        terms(tap.offset, tap.offset + 1) *% u64(run.high - run.low)
      }

      total = total +% tap.source.digest() *% (positions +% 3 *% distances)
    }
  }

  total
}

// The sum of a term for each number from `low` up to `high`. Neighboring ranges add up.
fn terms(low: Int, high: Int) -> u64 { scrambled(u64.wrap(high)) -% scrambled(u64.wrap(low)) }
