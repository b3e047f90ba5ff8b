// Traces an expression from its leaves up.

import ./expr { Bitwise, Expr, Extension, Shift }
import ./form { Form }
import ./rebuild { rebuild, smaller }
import ./signal { Signal }
import ./wiring { Wiring }

// A plain wiring has no `kept` form, since it always gets the rebuilt one, and only if that's
// asked for. Any other may be smaller as it was written, so its form is chosen at each node.
pub type Traced { pub readonly wiring: Wiring, kept: Form? }

pub fn Traced.form(self) -> Form { @kept else rebuild(@wiring) }

// `as_written` makes the node again, from its simplified operands.
fn settle(take wiring: Wiring, as_written: fn() -> Form) -> Traced {
  if wiring.is_plain() { return Traced { wiring, kept: none } }
  kept = smaller(rebuild(wiring), as_written())
  Traced { wiring, kept }
}

// The expression's widths have to have been checked.
pub fn trace(expr: Expr) -> Traced {
  match expr {
    :word(name, width) => Traced { wiring: Wiring.of(Form.word(name, width)), kept: none }
    :constant(value, width) => Traced { wiring: Wiring.constant(value, width), kept: none }
    :invert(operand) => trace(operand).inverted()
    :bitwise(operator, left, right) => trace(left).combined(operator, trace(right))
    :shift(kind, operand, amount) => trace(operand).shifted(kind, amount)
    :slice(operand, low, width) => trace(operand).sliced(low, width)
    :concat(parts) => concat(parts.map(part => trace(part)))
    :extend(kind, operand, width) => trace(operand).extended(kind, width)
    :opaque(name, operands, width) => opaque(name, operands.map(operand => trace(operand)), width)
  }
}

fn Traced.inverted(self) -> Traced { settle(@wiring.inverted(), () => @form().inverted()) }

fn Traced.shifted(self, kind: Shift, amount: Int) -> Traced {
  settle(@wiring.shifted(kind, amount), () => @form().shifted(kind, amount))
}

fn Traced.sliced(self, low: Int, width: Int) -> Traced {
  settle(@wiring.sliced(low, width), () => @form().sliced(low, width))
}

fn Traced.extended(self, kind: Extension, width: Int) -> Traced {
  settle(@wiring.extended(kind, width), () => @form().extended(kind, width))
}

// Where unrelated bits meet, the result's bits come from this very operation, which is opaque.
fn Traced.combined(self, operator: Bitwise, other: Traced) -> Traced {
  var wiring = Wiring.empty(), itself: Signal? = none
  for overlap in @wiring.overlaps(other.wiring) {
    if overlap.left.combined(operator, overlap.right) is some(signal) {
      wiring.fill_to(overlap.high, signal)
      continue
    }

    signal = itself else Signal.of(@form().combined(operator, other.form()))
    wiring.fill_to(overlap.high, signal)
    itself = signal
  }

  settle(wiring, () => @form().combined(operator, other.form()))
}

fn concat(parts: [Traced]) -> Traced {
  var wiring = Wiring.empty()
  for part in reverse parts { wiring.append(part.wiring, 0, part.wiring.width) }
  settle(wiring, () => Form.concat(parts.map(part => part.form())))
}

fn opaque(name: Str, operands: [Traced], width: Int) -> Traced {
  form = Form.opaque(name, operands.map(operand => operand.form()), width)
  Traced { wiring: Wiring.of(form), kept: form }
}
