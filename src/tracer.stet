// Traces an expression from its leaves up.

import ./expr { Bitwise, Expr, Extension, Shift }
import ./form { Form }
import ./rebuild { rebuild, smaller }
import ./signal { Signal }
import ./wiring { Wiring }

// A plain wiring has no `kept` form, since it always gets the rebuilt one, and only if that's
// asked for. Any other may be smaller as it was written, so its form is chosen at each node.
pub type Traced { pub readonly wiring: Wiring, kept: Form? }

pub fn Traced.form(self) -> Form { @kept else rebuild(@wiring) }

// `as_written` makes the node again, from its simplified operands.
fn settle(take wiring: Wiring, as_written: fn() -> Form) -> Traced {
  if wiring.is_plain() { return Traced { wiring, kept: none } }
  kept = smaller(rebuild(wiring), as_written())
  Traced { wiring, kept }
}

// An opaque operation that taps may read, and what it reads in turn.
pub data Operation { form: Form, operands: List<Wiring> }

// The expression's widths have to have been checked.
pub fn trace(expr: Expr) -> Traced {
  var operations = List<Operation>()
  trace_noting(expr, edit operations)
}

// Also adds each opaque operation to the list, after those that are inside it.
pub fn trace_noting(expr: Expr, edit operations: List<Operation>) -> Traced {
  match expr {
    :word(name, width) => Traced { wiring: Wiring.of(Form.word(name, width)), kept: none }
    :constant(value, width) => Traced { wiring: Wiring.constant(value, width), kept: none }
    :invert(operand) => trace_noting(operand, edit operations).inverted()
    :bitwise(operator, left, right) => {
      first = trace_noting(left, edit operations)
      second = trace_noting(right, edit operations)
      first.combined(operator, second, edit operations)
    }
    :shift(kind, operand, amount) => trace_noting(operand, edit operations).shifted(kind, amount)
    :slice(operand, low, width) => trace_noting(operand, edit operations).sliced(low, width)
    :concat(parts) => concat(trace_each(parts, edit operations))
    :extend(kind, operand, width) => trace_noting(operand, edit operations).extended(kind, width)
    :opaque(name, operands, width) => {
      traced = trace_each(operands, edit operations)
      opaque(name, traced, width, edit operations)
    }
  }
}

fn trace_each(exprs: [Expr], edit operations: List<Operation>) -> List<Traced> {
  var traced = List<Traced>()
  for expr in exprs { traced.push(trace_noting(expr, edit operations)) }
  traced
}

fn Traced.inverted(self) -> Traced { settle(@wiring.inverted(), () => @form().inverted()) }

fn Traced.shifted(self, kind: Shift, amount: Int) -> Traced {
  settle(@wiring.shifted(kind, amount), () => @form().shifted(kind, amount))
}

fn Traced.sliced(self, low: Int, width: Int) -> Traced {
  settle(@wiring.sliced(low, width), () => @form().sliced(low, width))
}

fn Traced.extended(self, kind: Extension, width: Int) -> Traced {
  settle(@wiring.extended(kind, width), () => @form().extended(kind, width))
}

// Where unrelated bits meet, the result's bits come from this very operation, which is opaque.
fn Traced.combined(
  self,
  operator: Bitwise,
  other: Traced,
  edit operations: List<Operation>,
) -> Traced {
  var wiring = Wiring.empty(), itself: Signal? = none
  for overlap in @wiring.overlaps(other.wiring) {
    if overlap.left.combined(operator, overlap.right) is some(signal) {
      wiring.fill_to(overlap.high, signal)
    } else if itself is some(signal) {
      wiring.fill_to(overlap.high, signal)
    } else {
      form = @form().combined(operator, other.form())
      operations.push(Operation { form, operands: [@wiring, other.wiring] })
      signal = Signal.of(form)
      wiring.fill_to(overlap.high, signal)
      itself = signal
    }
  }

  settle(wiring, () => @form().combined(operator, other.form()))
}

fn concat(parts: [Traced]) -> Traced {
  var wiring = Wiring.empty()
  for part in reverse parts { wiring.append(part.wiring, 0, part.wiring.width) }
  settle(wiring, () => Form.concat(parts.map(part => part.form())))
}

fn opaque(name: Str, operands: [Traced], width: Int, edit operations: List<Operation>) -> Traced {
  form = Form.opaque(name, operands.map(operand => operand.form()), width)
  operations.push(Operation { form, operands: operands.map(operand => operand.wiring) })
  Traced { wiring: Wiring.of(form), kept: form }
}
