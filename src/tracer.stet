// Traces an expression from its leaves up.

import ./direct { is_direct_at, is_direct_from, only_moves_bits }
import ./draft { Draft }
import ./expr { Bitwise, Expr, Extension, Shift }
import ./form { Form }
import ./lemmas { equivalent_parts, is_same_step, operands_inherit }
import ./meaning {
  ResultBit, World, applied, bit_from, is_well_formed, is_within, operands_of, shifted_index,
  values_from, width_from, words_match,
}
import ./probing { direct_cells, moved_bits_are_plain, shows_moved_bits }
import ./rebuild { rebuild, smaller }
import ./routine { Assignment }
import ./signal { Signal }
import ./substitution { substituted }
import ./trace_settings { Writing }
import ./trace_state { TraceState }
import ./values { Value }
import ./wiring { Wiring, end_of }
import ./writing_out { operands_written_out, written_out }

// A node's bits, and what's kept for writing them.
pub type Traced { pub readonly wiring: Wiring, kept: Kept }
  claim if @kept is :written(form) { @wiring.describes(form.expr) }
  claim if @kept is :draft(draft) { @wiring.describes(draft.form.expr) }
  claim @wiring.is_reduced()
  claim @kept is not :draft(_) or not @wiring.is_plain()

// A plain wiring needs `nothing`, since it always gets the rebuilt form, and only if that's asked
// for. Any other may be smaller as it was written, so a `draft` chooses its form at each node. A
// trace that writes only operations keeps every node as it was `written` instead, so that writing
// an operation doesn't take rebuilding its operands.
type Kept = nothing | draft(Draft) | written(Frozen<Form>)

pub spec fn Traced.bit(self, i: Int, world: World) -> Bool { @wiring.bit(i, world) }

pub spec fn Traced.is_within(self, scope: Expr) -> Bool {
  @wiring.is_within(scope)
    and (@kept is not :draft(draft) or draft.is_within(scope))
    and (@kept is not :written(form) or form.is_within(scope))
}

// For a trace that writes only operations.
pub fn Traced.of(value: Value) -> Traced {
  Traced { wiring: value.wiring, kept: :written(Frozen.of(value.draft.form)) }
}

// How the node is written where a later one reads it.
pub fn Traced.form(self) -> Form {
  claim @kept is :written(_) or not @wiring.is_plain() or result.is_direct()
  claim every scope: Expr { not @is_within(scope) or result.is_within(scope) }
  claim @wiring.describes(result.expr)

  match @kept {
    :nothing => rebuild(@wiring)
    :draft(draft) => draft.form
    :written(form) => form.value
  }
}

// How it's written as a whole expression, or as a routine's result. Shared forms have their terms
// canceled later, once it's known which values are kept.
pub fn Traced.answer(self, writing: Writing) -> Form {
  claim every scope: Expr { not @is_within(scope) or result.is_within(scope) }
  claim @wiring.describes(result.expr)

  :draft(draft) = @kept else return rebuild(@wiring)
  if not writing.is_shared { return draft.canceled_form() }
  if is_put_off(@wiring, writing) { draft.or_rebuilt(@wiring, writing).form } else { draft.form }
}

fn Traced.to_draft(self) -> Draft {
  claim every scope: Expr { not @is_within(scope) or result.is_within(scope) }
  claim @wiring.describes(result.form.expr)

  if @kept is :draft(draft) { draft } else { Draft.of_wiring(@wiring) }
}

// `draft` makes the node again, from its operands' drafts.
inline fn settle(take wiring: Wiring, writing: Writing, draft: fn() -> Draft) -> Traced {
  if writing is :only_operations or wiring.is_plain() { return Traced { wiring, kept: :nothing } }
  if is_put_off(wiring, writing) { return Traced { wiring, kept: :draft(draft()) } }
  chosen = draft().or_rebuilt(wiring, writing)
  Traced { wiring, kept: :draft(chosen) }
}

// Each of a CRC's rounds reads a bit that's shorter when it's spelled out, and no answer has them
// all. Spelling out a bit of more terms than this in every round would take most of the time.
const most_terms_spelled_each_round = 256

// Whether an eager trace only rebuilds this wiring if it's the routine's result.
fn is_put_off(wiring: Wiring, writing: Writing) -> Bool {
  writing is :eager and wiring.runs.any(run => run.signal.taps.size > most_terms_spelled_each_round)
}

// Whether the tracer has seen through each bit that needs no opaque operation.
pub spec fn sees_through(wiring: Wiring, expr: Expr) -> Bool {
  every i in 0..wiring.width { not is_direct_at(expr, i) or wiring.reads_words_at(i) }
}

// Whether it has only the words of `scope`, and sees through all that it should of the expression.
pub spec fn Traced.is_trace_in(self, expr: Expr, scope: Expr) -> Bool {
  @is_within(scope) and (not words_match(scope, scope) or sees_through(@wiring, expr))
}

pub fn trace(expr: Expr) -> Traced {
  proved require is_well_formed(expr)
  claim result.wiring.describes(expr) and result.is_within(expr)
  claim not words_match(expr, expr) or sees_through(result.wiring, expr)
  claim if words_match(expr, expr) {
    shows_moved_bits(result.wiring, expr)
      and (not only_moves_bits(expr) or result.wiring.is_plain())
  } by {
    moved_bits_are_plain(result.wiring, expr, expr)
  }

  var state = TraceState()
  trace_noting(expr, Bindings(), edit state)
}

// An expression that has been traced already.
pub type Binding { value: ProofOnly<Expr>, traced: Traced }
  claim @traced.wiring.describes(@value)

// The words that stand for such expressions, after these assignments.
pub type Bindings {
  pub readonly assignments: ProofOnly<List<Assignment>>,
  by_name: Map<Text, Binding>,
}
  claim every name: Text {
    every width: Int {
      written_out(:word(name, width), @assignments)
        == if @by_name.get(name) is some(bound) { bound.value } else { Expr.word(name, width) }
    }
  }

pub spec fn Bindings.are_within(self, scope: Expr) -> Bool {
  every _, bound in @by_name { bound.traced.is_trace_in(bound.value, scope) }
}

pub fn Bindings.new() -> Bindings {
  claim result.assignments.size == 0 and every scope: Expr { result.are_within(scope) }

  Bindings { assignments: proof_only([]), by_name: Map() }
}

// From now on, the word stands for `value`, which is given as it was written.
pub fn Bindings.bind(edit self, name: Str, take traced: Traced, value: ProofOnly<Expr>) {
  spec whole = written_out(value, old @assignments)
  proved require traced.wiring.describes(written_out(value, @assignments))
  claim every expr: Expr {
    written_out(expr, @assignments) == written_out(substituted(expr, name, value), old @assignments)
  }

  claim every scope: Expr {
    if (old self).are_within(scope) and (old traced).is_trace_in(whole, scope) {
      @are_within(scope)
    }
  }

  @by_name[name] = Binding { value: proof_only(written_out(value, @assignments)), traced }
  @assignments = proof_only(@assignments + [Assignment { name, value }])
}

// Returns none unless `expr` is a bound word, or a slice of one. Taking the slice here saves
// copying all of the word's runs to keep a few.
fn Bindings.look_up(self, expr: Expr, edit state: TraceState) -> Traced? {
  spec whole = written_out(expr, @assignments)
  proved require is_well_formed(whole)
  claim result is not none or expr is not :word(_, _) or whole == expr
  claim result is not some(traced) or traced.wiring.describes(whole)
  claim every scope: Expr {
    if @are_within(scope) and (old state).is_within(scope) {
      state.is_within(scope) and (result is not some(traced) or traced.is_trace_in(whole, scope))
    }
  }

  match expr {
    // A whole word's value was recorded when it was assigned.
    :word(name, _) => (try @by_name.get(name)).traced
    :slice(:word(name, _), low, width) => {
      bound = try @by_name.get(name)
      proof operands_written_out(expr, @assignments)
      prove operands_of(whole) == [bound.value]
      bound.traced.recorded_slice(low, width, edit state)
    }
    else => none
  }
}

// Keeping this apart from the recursion lets more levels fit on the stack.
fn Traced.recorded_slice(self, low: Int, width: Int, edit state: TraceState) -> Traced {
  claim result.wiring.width == width
  claim every i in 0..width { result.wiring.cell(i) == @wiring.cell(low + i) }
  claim every world: World {
    every i in 0..width { result.bit(i, world) == @bit(low + i, world) }
  }

  claim every scope: Expr {
    if @is_within(scope) and (old state).is_within(scope) {
      state.is_within(scope) and result.is_within(scope)
    }
  }

  slice = @sliced(low, width, state.writing)
  slice.recorded(edit state, () => @form().sliced(low, width))
}

// Also notes each opaque operation.
pub fn trace_noting(expr: Expr, bindings: Bindings, edit state: TraceState) -> Traced {
  spec whole = written_out(expr, bindings.assignments)
  proved require is_well_formed(whole)
  claim result.wiring.describes(whole)
  claim every scope: Expr {
    if is_within(whole, scope) and bindings.are_within(scope) and (old state).is_within(scope) {
      state.is_within(scope) and result.is_trace_in(whole, scope)
    }
  }

  if bindings.look_up(expr, edit state) is some(traced) { return traced }

  spec exprs = operands_of(whole)
  spec before = state
  proof operands_inherit(whole)
  proof operands_written_out(expr, bindings.assignments)

  var operands = List<Traced>()
  for done, operand in expr.operands() {
    invariant operands.size == done
      and every at in 0..done { operands[at].wiring.describes(exprs[at]) }
    invariant every scope: Expr {
      if is_within(whole, scope) and bindings.are_within(scope) and before.is_within(scope) {
        state.is_within(scope) and every at in 0..done { operands[at].is_within(scope) }
      }
    }

    invariant every scope: Expr {
      if is_within(whole, scope)
          and bindings.are_within(scope)
          and before.is_within(scope)
          and words_match(scope, scope) {
        every at in 0..done { sees_through(operands[at].wiring, exprs[at]) }
      }
    }

    operands.push(trace_noting(operand, bindings, edit state))
  }

  trace_node(expr, operands, edit state, proof_only(whole))
}

// Traces one node, given its operands. `whole` is the same node, with what they stand for. Keeping
// this apart from the recursion lets more levels fit on the stack.
pub fn trace_node(
  node: Expr,
  operands: [Traced],
  edit state: TraceState,
  whole: ProofOnly<Expr>,
) -> Traced {
  spec exprs = operands_of(whole)
  proved require is_well_formed(whole) and is_same_step(node, whole)
  proved require describe_each(operands, exprs)
  claim result.wiring.describes(whole)
  claim every scope: Expr {
    if is_within(whole, scope)
        and (old state).is_within(scope)
        and (every operand in operands { operand.is_within(scope) }) {
      state.is_within(scope) and result.is_within(scope)
    }
  }

  claim every scope: Expr {
    if words_match(scope, scope) and every at, operand in operands {
      operand.is_within(scope) and sees_through(operand.wiring, exprs[at])
    } {
      sees_through(result.wiring, whole)
    }
  }

  writing = state.writing
  traced = match node {
    :word(name, width) => Traced { wiring: Wiring.of(Form.word(name, width)), kept: :nothing }
    :constant(value, width) => Traced { wiring: Wiring.constant(value, width), kept: :nothing }
    :invert(_) => operands[0].inverted(writing)
    :bitwise(operator, _, _) => {
      proof direct_cells(operator, exprs[0], operands[0].wiring, exprs[1], operands[1].wiring)
      operands[0].combined(operator, operands[1], edit state)
    }
    :shift(kind, _, amount) => operands[0].shifted(kind, amount, writing)
    :slice(_, low, width) => operands[0].sliced(low, width, writing)
    :concat(_) => concat(operands, writing, proof_only(exprs))
    :extend(kind, _, width) => operands[0].extended(kind, width, writing)
    :opaque(name, _, width) => opaque(name, operands, width, edit state, proof_only(exprs))
  }

  prove traced.wiring.describes(whole)
  traced.recorded(edit state, () => {
    Form.of_step(node, operands.map(operand => operand.form()), whole)
  })
}

// Makes a new node one value, wherever it's read from now on, which keeps sizes from doubling each
// time that it's read twice. `as_written` makes the node again, from its operands' forms.
inline fn Traced.recorded(take self, edit state: TraceState, as_written: fn() -> Form) -> Traced {
  if state.writing is :only_operations {
    @written_as(as_written(), edit state)
  } else {
    @shared(edit state)
  }
}

fn Traced.written_as(take self, form: Form, edit state: TraceState) -> Traced {
  proved require @wiring.describes(form.expr)
  claim result.wiring == old @wiring
  claim every scope: Expr {
    if (old self).is_within(scope) and form.is_within(scope) and (old state).is_within(scope) {
      state.is_within(scope) and result.is_within(scope)
    }
  }

  @kept = :written(Frozen.of(form.labeled(state.labeler.next_label())))
  self
}

fn Traced.shared(take self, edit state: TraceState) -> Traced {
  claim result.wiring == old @wiring
  claim every scope: Expr {
    if (old self).is_within(scope) and (old state).is_within(scope) {
      state.is_within(scope) and result.is_within(scope)
    }
  }

  if state.writing.is_shared and @kept is :draft(draft) {
    @kept = :draft(state.values.first_draft(@wiring, draft, state.labeler.next_label()))
  }

  self
}

pub spec fn describe_each(traced: [Traced], exprs: [Expr]) -> Bool {
  traced.size == exprs.size and every at in 0..exprs.size { traced[at].wiring.describes(exprs[at]) }
}

fn Traced.inverted(self, writing: Writing) -> Traced {
  claim every scope: Expr { not @is_within(scope) or result.is_within(scope) }
  claim result.wiring.width == @wiring.width
  claim every world: World {
    every i in 0..@wiring.width { result.bit(i, world) != @bit(i, world) }
  }

  settle(@wiring.inverted(), writing, () => @to_draft().inverted())
}

fn Traced.shifted(self, kind: Shift, amount: Int, writing: Writing) -> Traced {
  claim every scope: Expr { not @is_within(scope) or result.is_within(scope) }
  claim result.wiring.width == @wiring.width
  claim every world: World {
    every i in 0..@wiring.width {
      index = shifted_index(kind, amount, @wiring.width, i)
      result.bit(i, world) == (0 <= index < @wiring.width and @bit(index, world))
    }
  }

  settle(@wiring.shifted(kind, amount), writing, () => @to_draft().shifted(kind, amount))
}

fn Traced.sliced(self, low: Int, width: Int, writing: Writing) -> Traced {
  claim every scope: Expr { not @is_within(scope) or result.is_within(scope) }
  claim result.wiring.width == width
  claim every world: World {
    every i in 0..width { result.bit(i, world) == @bit(low + i, world) }
  }

  settle(@wiring.sliced(low, width), writing, () => @to_draft().sliced(low, width))
}

fn Traced.extended(self, kind: Extension, width: Int, writing: Writing) -> Traced {
  claim every scope: Expr { not @is_within(scope) or result.is_within(scope) }
  claim result.wiring.width == width
  claim every world: World {
    every i in 0..width {
      result.bit(i, world)
        == ((i < @wiring.width or kind is :sign) and @bit(min(i, @wiring.width - 1), world))
    }
  }

  settle(@wiring.extended(kind, width), writing, () => @to_draft().extended(kind, width))
}

// Where unrelated bits meet, or a sum is over the limit, the result's bits come from this very
// operation, which is opaque.
pub fn Traced.combined(self, operator: Bitwise, other: Traced, edit state: TraceState) -> Traced {
  claim every scope: Expr {
    if @is_within(scope) and other.is_within(scope) and (old state).is_within(scope) {
      state.is_within(scope) and result.is_within(scope)
    }
  }

  claim every i in 0..@wiring.width {
    not @wiring.cell(i).combines_directly(operator, other.wiring.cell(i))
      or result.wiring.reads_words_at(i)
  }

  claim result.wiring.width == @wiring.width
  claim every world: World {
    every i in 0..@wiring.width {
      result.bit(i, world) == applied(operator, @bit(i, world), other.bit(i, world))
    }
  }

  var wiring = Wiring.empty(), itself: Signal? = none
  overlaps = @wiring.overlaps(other.wiring)
  for at, overlap in overlaps {
    invariant wiring.width == end_of(overlaps, at) and wiring.is_reduced()
    invariant every i in 0..wiring.width {
      not @wiring.cell(i).combines_directly(operator, other.wiring.cell(i))
        or wiring.reads_words_at(i)
    }

    invariant if itself is some(signal) {
      every i in 0..@wiring.width { signal.is_reduced_at(i) }
    }

    invariant every scope: Expr {
      if @is_within(scope) and other.is_within(scope) and (old state).is_within(scope) {
        state.is_within(scope)
          and wiring.is_within(scope)
          and (itself is not some(signal) or signal.is_within(scope))
      }
    }

    invariant every world: World {
      every i in 0..wiring.width {
        wiring.bit(i, world) == applied(operator, @bit(i, world), other.bit(i, world))
      }
    }

    invariant if itself is some(signal) {
      every world: World {
        every i in 0..@wiring.width {
          signal.bit(i, world) == applied(operator, @bit(i, world), other.bit(i, world))
        }
      }
    }

    followed = state.sums.within_limit(overlap.left.combined(operator, overlap.right))
    signal = followed else itself else {
      written = Form.bitwise(operator, @form(), other.form())
      form = state.note(written, [@wiring, other.wiring])
      itself = Signal.of(form)
      Signal.of(form)
    }

    prove overlap.low == wiring.width
      and overlap.high <= @wiring.width
      and overlap.is_of(@wiring, other.wiring)
    prove every world: World {
      every i in overlap.low..overlap.high {
        signal.bit(i, world) == applied(operator, @bit(i, world), other.bit(i, world))
      }
    }

    prove overlap.left.cell(overlap.low) == @wiring.cell(overlap.low)
      and overlap.right.cell(overlap.low) == other.wiring.cell(overlap.low)
    prove every scope: Expr {
      if @is_within(scope) and other.is_within(scope) and (old state).is_within(scope) {
        state.is_within(scope) and signal.is_within(scope)
      }
    }

    prove every i in overlap.low..overlap.high {
      overlap.left.is_reduced_at(i) and overlap.right.is_reduced_at(i)
    }

    prove every i in overlap.low..overlap.high { signal.is_reduced_at(i) }
    prove every i in overlap.low..overlap.high {
      not overlap.left.cell(i).combines_directly(operator, overlap.right.cell(i))
        or signal.reads_words()
    }

    wiring.fill_to(overlap.high, signal)
  }

  settle(wiring, state.writing, () => {
    if state.side_orders.came_swapped(operator, @wiring, other.wiring) {
      other.to_draft().combined(operator, @to_draft(), state.writing)
    } else {
      @to_draft().combined(operator, other.to_draft(), state.writing)
    }
  })
}

fn concat(parts: [Traced], writing: Writing, exprs: ProofOnly<List<Expr>>) -> Traced {
  proved require describe_each(parts, exprs)
  claim result.wiring.width == width_from(exprs, 0)
  claim if every at, part in parts { sees_through(part.wiring, exprs[at]) } {
    every i in 0..result.wiring.width {
      not is_direct_from(exprs, 0, i) or result.wiring.reads_words_at(i)
    }
  }

  claim every scope: Expr {
    if every part in parts { part.is_within(scope) } { result.is_within(scope) }
  }

  claim every world: World {
    every i in 0..result.wiring.width { result.bit(i, world) == bit_from(exprs, 0, i, world) }
  }

  var wiring = Wiring.empty()
  for at, part in reverse parts {
    invariant wiring.width == width_from(exprs, at) and wiring.is_reduced()
    invariant if every each_at, each_part in parts {
      sees_through(each_part.wiring, exprs[each_at])
    } {
      every i in 0..wiring.width { not is_direct_from(exprs, at, i) or wiring.reads_words_at(i) }
    }

    invariant every scope: Expr {
      if every done in parts { done.is_within(scope) } { wiring.is_within(scope) }
    }

    invariant every world: World {
      every i in 0..wiring.width { wiring.bit(i, world) == bit_from(exprs, at, i, world) }
    }

    wiring.append(part.wiring, 0, part.wiring.width)
  }

  settle(wiring, writing, () => {
    drafts = parts.map(part => part.to_draft())
    proof equivalent_parts(drafts.map(draft => draft.form.expr), exprs)
    Draft.concat(drafts)
  })
}

fn opaque(
  name: Str,
  operands: [Traced],
  width: Int,
  edit state: TraceState,
  exprs: ProofOnly<List<Expr>>,
) -> Traced {
  proved require describe_each(operands, exprs)
  claim every scope: Expr {
    if (every operand in operands { operand.is_within(scope) }) and (old state).is_within(scope) {
      state.is_within(scope) and result.is_within(scope)
    }
  }

  claim result.wiring.width == width
  claim every world: World {
    every i in 0..width {
      result.bit(i, world) == world.results.has(ResultBit {
        name,
        operands: values_from(exprs, 0, world),
        width,
        index: i,
      })
    }
  }

  forms = operands.map(operand => operand.form())
  proof equivalent_parts(forms.map(form => form.expr), exprs)
  form = Form.opaque(name, forms, width)
  source = state.note(form, operands.map(operand => operand.wiring))
  if state.writing is :only_operations {
    return Traced { wiring: Wiring.of(source), kept: :nothing }
  }

  Traced { wiring: Wiring.of(source), kept: :draft(Draft.of(smaller(source, form))) }
}
