// Traces an expression from its leaves up.

import ./direct { is_direct_at, is_direct_from, only_moves_bits }
import ./draft { Draft }
import ./expr { Bitwise, Expr, Extension, Shift }
import ./form { Form }
import ./lemmas { equivalent_parts, is_same_step, operands_inherit }
import ./meaning {
  ResultBit, World, applied, bit_from, is_well_formed, is_within, operands_of, shifted_index,
  values_from, width_from, words_match,
}
import ./operations { Operations }
import ./probing { direct_cells, moved_bits_are_plain, shows_moved_bits }
import ./rebuild { rebuild, smaller }
import ./signal { Signal }
import ./substitution { substituted }
import ./wiring { Wiring, end_of }

// A plain wiring has no `kept` draft, since it always gets the rebuilt form, and only if that's
// asked for. Any other may be smaller as it was written, so its form is chosen at each node.
pub type Traced { pub readonly wiring: Wiring, kept: Draft? }
  claim if @kept is some(draft) { @wiring.describes(draft.form.expr) }
  claim @wiring.is_reduced()
  claim @kept is none or not @wiring.is_plain()

pub spec fn Traced.bit(self, i: Int, world: World) -> Bool { @wiring.bit(i, world) }

pub spec fn Traced.is_within(self, scope: Expr) -> Bool {
  @wiring.is_within(scope) and (@kept is not some(draft) or draft.is_within(scope))
}

pub fn Traced.form(self) -> Form {
  claim not @wiring.is_plain() or result.is_direct()
  claim every scope: Expr { not @is_within(scope) or result.is_within(scope) }
  claim @wiring.describes(result.expr)

  if @kept is some(draft) { draft.form } else { rebuild(@wiring) }
}

fn Traced.draft(self) -> Draft {
  claim every scope: Expr { not @is_within(scope) or result.is_within(scope) }
  claim @wiring.describes(result.form.expr)

  @kept else Draft.of_wiring(@wiring)
}

// `draft` makes the node again, from its operands' drafts.
inline fn settle(take wiring: Wiring, draft: fn() -> Draft) -> Traced {
  if wiring.is_plain() { return Traced { wiring, kept: none } }
  kept = draft().or_rebuilt(wiring)
  Traced { wiring, kept }
}

// Whether the tracer has seen through each bit that needs no opaque operation.
pub spec fn sees_through(wiring: Wiring, expr: Expr) -> Bool {
  every i in 0..wiring.width { not is_direct_at(expr, i) or wiring.reads_words_at(i) }
}

// Whether it has the expression's bits, and only its words, and sees through all that it should.
pub spec fn Traced.is_trace_of(self, expr: Expr) -> Bool {
  @wiring.describes(expr) and every scope: Expr {
    not is_within(expr, scope)
      or (@is_within(scope) and (not words_match(scope, scope) or sees_through(@wiring, expr)))
  }
}

pub fn trace(expr: Expr) -> Traced {
  proved require is_well_formed(expr)
  claim result.wiring.describes(expr) and result.is_within(expr)
  claim not words_match(expr, expr) or sees_through(result.wiring, expr)
  claim if words_match(expr, expr) {
    shows_moved_bits(result.wiring, expr)
      and (not only_moves_bits(expr) or result.wiring.is_plain())
  } by {
    moved_bits_are_plain(result.wiring, expr)
  }

  var operations = Operations()
  trace_noting(expr, none, edit operations)
}

// Has a one wherever `expr`, with `value` in place of its word `name`, differs from `other`. It
// traces `value` once, however often that word is read. The operations are those that it met.
pub fn trace_difference(expr: Expr, name: Str, value: Expr, other: Expr) -> (Wiring, Operations) {
  spec filled = substituted(expr, name, value)
  spec difference = difference_of(filled, other)
  proved require is_well_formed(value) and is_well_formed(difference)
  proved require is_within(value, difference) and words_match(difference, difference)
  claim result.0.describes(difference) and result.0.is_reduced() and result.0.is_within(difference)
  claim sees_through(result.0, difference)

  var operations = Operations()
  binding = Binding {
    name,
    value: proof_only(value),
    traced: trace_noting(value, none, edit operations),
  }

  first = trace_noting(expr, binding, edit operations)
  second = trace_noting(other, none, edit operations)
  wiring = first.combined(:bit_xor, second, edit operations).wiring
  (wiring, operations)
}

pub spec fn difference_of(a: Expr, b: Expr) -> Expr {
  :bitwise(:bit_xor, Frozen.of(a), Frozen.of(b))
}

// A word that stands for an expression, which has been traced already.
pub type Binding { name: Text, value: ProofOnly<Expr>, traced: Traced }
  claim @traced.is_trace_of(@value)

// Returns none unless `expr` is the word, or a slice of it. Taking the slice here saves copying all
// of the word's runs to keep a few.
fn Binding.look_up(self, expr: Expr) -> Traced? {
  spec whole = substituted(expr, @name, @value)
  proved require is_well_formed(whole)
  claim result is not none or expr is not :word(name, _) or name != @name
  claim if result is some(traced) { traced.is_trace_of(whole) }

  match expr {
    :word(name, _) if name == @name => @traced
    :slice(:word(name, _), low, width) if name == @name => {
      prove operands_of(whole) == [@value]
      @traced.sliced(low, width)
    }
    else => none
  }
}

// What an expression stands for.
pub spec fn expanded(expr: Expr, binding: Binding?) -> Expr {
  if binding is some(bound) { substituted(expr, bound.name, bound.value) } else { expr }
}

// Also notes each opaque operation.
pub fn trace_noting(expr: Expr, binding: read Binding?, edit operations: Operations) -> Traced {
  spec whole = expanded(expr, binding)
  proved require is_well_formed(whole)
  claim result.wiring.describes(whole)
  claim every scope: Expr {
    if is_within(whole, scope) and (old operations).are_within(scope) {
      operations.are_within(scope)
        and result.is_within(scope)
        and (not words_match(scope, scope) or sees_through(result.wiring, whole))
    }
  }

  if binding is some(bound) and bound.look_up(expr) is some(traced) { return traced }

  spec exprs = operands_of(whole)
  spec before = operations
  proof operands_inherit(whole)
  prove exprs.size == operands_of(expr).size
    and every at, operand in operands_of(expr) { exprs[at] == expanded(operand, binding) }

  var operands = List<Traced>()
  for done, operand in expr.operands() {
    invariant operands.size == done
      and every at in 0..done { operands[at].wiring.describes(exprs[at]) }
    invariant every scope: Expr {
      if is_within(whole, scope) and before.are_within(scope) {
        operations.are_within(scope) and every at in 0..done { operands[at].is_within(scope) }
      }
    }

    invariant every scope: Expr {
      if is_within(whole, scope) and before.are_within(scope) and words_match(scope, scope) {
        every at in 0..done { sees_through(operands[at].wiring, exprs[at]) }
      }
    }

    operands.push(trace_noting(operand, binding, edit operations))
  }

  trace_node(expr, operands, edit operations, proof_only(whole))
}

// Traces one node, given its operands. `whole` is the same node, with what they stand for. Keeping
// this apart from the recursion lets more levels fit on the stack.
fn trace_node(
  node: Expr,
  operands: [Traced],
  edit operations: Operations,
  whole: ProofOnly<Expr>,
) -> Traced {
  spec exprs = operands_of(whole)
  proved require is_well_formed(whole) and is_same_step(node, whole)
  proved require describe_each(operands, exprs)
  claim result.wiring.describes(whole)
  claim every scope: Expr {
    if is_within(whole, scope)
        and (old operations).are_within(scope)
        and (every operand in operands { operand.is_within(scope) }) {
      operations.are_within(scope) and result.is_within(scope)
    }
  }

  claim every scope: Expr {
    if words_match(scope, scope) and every at, operand in operands {
      operand.is_within(scope) and sees_through(operand.wiring, exprs[at])
    } {
      sees_through(result.wiring, whole)
    }
  }

  match node {
    :word(name, width) => Traced { wiring: Wiring.of(Form.word(name, width)), kept: none }
    :constant(value, width) => Traced { wiring: Wiring.constant(value, width), kept: none }
    :invert(_) => operands[0].inverted()
    :bitwise(operator, _, _) => {
      proof direct_cells(operator, exprs[0], operands[0].wiring, exprs[1], operands[1].wiring)
      operands[0].combined(operator, operands[1], edit operations)
    }
    :shift(kind, _, amount) => operands[0].shifted(kind, amount)
    :slice(_, low, width) => operands[0].sliced(low, width)
    :concat(_) => concat(operands, proof_only(exprs))
    :extend(kind, _, width) => operands[0].extended(kind, width)
    :opaque(name, _, width) => opaque(name, operands, width, edit operations, proof_only(exprs))
  }
}

spec fn describe_each(traced: [Traced], exprs: [Expr]) -> Bool {
  traced.size == exprs.size and every at in 0..exprs.size { traced[at].wiring.describes(exprs[at]) }
}

fn Traced.inverted(self) -> Traced {
  claim every scope: Expr { not @is_within(scope) or result.is_within(scope) }
  claim result.wiring.width == @wiring.width
  claim every world: World {
    every i in 0..@wiring.width { result.bit(i, world) != @bit(i, world) }
  }

  settle(@wiring.inverted(), () => @draft().inverted())
}

fn Traced.shifted(self, kind: Shift, amount: Int) -> Traced {
  claim every scope: Expr { not @is_within(scope) or result.is_within(scope) }
  claim result.wiring.width == @wiring.width
  claim every world: World {
    every i in 0..@wiring.width {
      index = shifted_index(kind, amount, @wiring.width, i)
      result.bit(i, world) == (0 <= index < @wiring.width and @bit(index, world))
    }
  }

  settle(@wiring.shifted(kind, amount), () => @draft().shifted(kind, amount))
}

fn Traced.sliced(self, low: Int, width: Int) -> Traced {
  claim every scope: Expr { not @is_within(scope) or result.is_within(scope) }
  claim result.wiring.width == width
  claim every world: World {
    every i in 0..width { result.bit(i, world) == @bit(low + i, world) }
  }

  settle(@wiring.sliced(low, width), () => @draft().sliced(low, width))
}

fn Traced.extended(self, kind: Extension, width: Int) -> Traced {
  claim every scope: Expr { not @is_within(scope) or result.is_within(scope) }
  claim result.wiring.width == width
  claim every world: World {
    every i in 0..width {
      result.bit(i, world)
        == ((i < @wiring.width or kind is :sign) and @bit(min(i, @wiring.width - 1), world))
    }
  }

  settle(@wiring.extended(kind, width), () => @draft().extended(kind, width))
}

// Where unrelated bits meet, the result's bits come from this very operation, which is opaque.
fn Traced.combined(self, operator: Bitwise, other: Traced, edit operations: Operations) -> Traced {
  claim every scope: Expr {
    if @is_within(scope) and other.is_within(scope) and (old operations).are_within(scope) {
      operations.are_within(scope) and result.is_within(scope)
    }
  }

  claim every i in 0..@wiring.width {
    not @wiring.cell(i).combines_directly(operator, other.wiring.cell(i))
      or result.wiring.reads_words_at(i)
  }

  claim result.wiring.width == @wiring.width
  claim every world: World {
    every i in 0..@wiring.width {
      result.bit(i, world) == applied(operator, @bit(i, world), other.bit(i, world))
    }
  }

  var wiring = Wiring.empty(), itself: Signal? = none
  overlaps = @wiring.overlaps(other.wiring)
  for at, overlap in overlaps {
    invariant wiring.width == end_of(overlaps, at) and wiring.is_reduced()
    invariant every i in 0..wiring.width {
      not @wiring.cell(i).combines_directly(operator, other.wiring.cell(i))
        or wiring.reads_words_at(i)
    }

    invariant if itself is some(signal) {
      every i in 0..@wiring.width { signal.is_reduced_at(i) }
    }

    invariant every scope: Expr {
      if @is_within(scope) and other.is_within(scope) and (old operations).are_within(scope) {
        operations.are_within(scope)
          and wiring.is_within(scope)
          and (itself is not some(signal) or signal.is_within(scope))
      }
    }

    invariant every world: World {
      every i in 0..wiring.width {
        wiring.bit(i, world) == applied(operator, @bit(i, world), other.bit(i, world))
      }
    }

    invariant if itself is some(signal) {
      every world: World {
        every i in 0..@wiring.width {
          signal.bit(i, world) == applied(operator, @bit(i, world), other.bit(i, world))
        }
      }
    }

    signal = overlap.left.combined(operator, overlap.right) else itself else {
      written = Form.bitwise(operator, @form(), other.form())
      form = operations.note(written, [@wiring, other.wiring])
      itself = Signal.of(form)
      Signal.of(form)
    }

    prove overlap.low == wiring.width
      and overlap.high <= @wiring.width
      and overlap.is_of(@wiring, other.wiring)
    prove every world: World {
      every i in overlap.low..overlap.high {
        signal.bit(i, world) == applied(operator, @bit(i, world), other.bit(i, world))
      }
    }

    prove overlap.left.cell(overlap.low) == @wiring.cell(overlap.low)
      and overlap.right.cell(overlap.low) == other.wiring.cell(overlap.low)
    prove every scope: Expr {
      if @is_within(scope) and other.is_within(scope) and (old operations).are_within(scope) {
        operations.are_within(scope) and signal.is_within(scope)
      }
    }

    prove every i in overlap.low..overlap.high {
      overlap.left.is_reduced_at(i) and overlap.right.is_reduced_at(i)
    }

    prove every i in overlap.low..overlap.high { signal.is_reduced_at(i) }
    prove every i in overlap.low..overlap.high {
      not overlap.left.cell(i).combines_directly(operator, overlap.right.cell(i))
        or signal.reads_words()
    }

    wiring.fill_to(overlap.high, signal)
  }

  settle(wiring, () => {
    if operations.came_swapped(operator, @wiring, other.wiring) {
      other.draft().combined(operator, @draft())
    } else {
      @draft().combined(operator, other.draft())
    }
  })
}

fn concat(parts: [Traced], exprs: ProofOnly<List<Expr>>) -> Traced {
  proved require describe_each(parts, exprs)
  claim result.wiring.width == width_from(exprs, 0)
  claim if every at, part in parts { sees_through(part.wiring, exprs[at]) } {
    every i in 0..result.wiring.width {
      not is_direct_from(exprs, 0, i) or result.wiring.reads_words_at(i)
    }
  }

  claim every scope: Expr {
    if every part in parts { part.is_within(scope) } { result.is_within(scope) }
  }

  claim every world: World {
    every i in 0..result.wiring.width { result.bit(i, world) == bit_from(exprs, 0, i, world) }
  }

  var wiring = Wiring.empty()
  for at, part in reverse parts {
    invariant wiring.width == width_from(exprs, at) and wiring.is_reduced()
    invariant if every each_at, each_part in parts {
      sees_through(each_part.wiring, exprs[each_at])
    } {
      every i in 0..wiring.width { not is_direct_from(exprs, at, i) or wiring.reads_words_at(i) }
    }

    invariant every scope: Expr {
      if every done in parts { done.is_within(scope) } { wiring.is_within(scope) }
    }

    invariant every world: World {
      every i in 0..wiring.width { wiring.bit(i, world) == bit_from(exprs, at, i, world) }
    }

    wiring.append(part.wiring, 0, part.wiring.width)
  }

  settle(wiring, () => {
    drafts = parts.map(part => part.draft())
    proof equivalent_parts(drafts.map(draft => draft.form.expr), exprs)
    Draft.concat(drafts)
  })
}

fn opaque(
  name: Str,
  operands: [Traced],
  width: Int,
  edit operations: Operations,
  exprs: ProofOnly<List<Expr>>,
) -> Traced {
  proved require describe_each(operands, exprs)
  claim every scope: Expr {
    if (every operand in operands { operand.is_within(scope) })
        and (old operations).are_within(scope) {
      operations.are_within(scope) and result.is_within(scope)
    }
  }

  claim result.wiring.width == width
  claim every world: World {
    every i in 0..width {
      result.bit(i, world) == world.results.has(ResultBit {
        name,
        operands: values_from(exprs, 0, world),
        width,
        index: i,
      })
    }
  }

  forms = operands.map(operand => operand.form())
  proof equivalent_parts(forms.map(form => form.expr), exprs)
  form = Form.opaque(name, forms, width)
  source = operations.note(form, operands.map(operand => operand.wiring))
  Traced { wiring: Wiring.of(source), kept: Draft.of(smaller(source, form)) }
}
