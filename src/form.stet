// An expression that this package has written, with its width and size kept beside it.

import big { Nat }
import ./expr { Bitwise, Expr, Extension, Shift }

// `size` counts nodes, with one for each 64 bits of a constant. It comes first so that most forms
// that differ are told apart without walking their trees.
pub type Form { pub readonly size: Int, pub readonly width: Int, pub readonly expr: Expr }

pub fn Form.word(name: Str, width: Int) -> Form {
  require width >= 1

  Form { size: 1, width, expr: :word(name, width) }
}

pub fn Form.zeros(width: Int) -> Form {
  require width >= 1

  Form { size: 1, width, expr: :constant(Nat { limbs: [] }, width) }
}

// The lowest bit comes first.
pub fn Form.constant(bits: [Bool]) -> Form {
  require bits.size >= 1

  var limbs = List.filled(bits.size.ceil_div(64), u64(0))
  for i, is_set in bits {
    if is_set { limbs[i / 64] |= u64(1) << (i % 64) }
  }

  while limbs.last() == 0 { _ = limbs.pop() }
  size = max(limbs.size, 1)
  Form { size, width: bits.size, expr: :constant(Nat { limbs }, bits.size) }
}

// The highest part comes first.
pub fn Form.concat(parts: [Form]) -> Form {
  require parts.size >= 1

  if parts.size == 1 { return parts[0] }
  Form {
    size: 1 + parts.sum(part => part.size),
    width: parts.sum(part => part.width),
    expr: :concat(Frozen.of(parts.map(part => part.expr))),
  }
}

pub fn Form.opaque(name: Str, operands: [Form], width: Int) -> Form {
  require width >= 1

  Form {
    size: 1 + operands.sum(operand => operand.size),
    width,
    expr: :opaque(name, Frozen.of(operands.map(operand => operand.expr)), width),
  }
}

pub fn Form.inverted(self) -> Form {
  Form { size: @size + 1, width: @width, expr: @expr.bit_not() }
}

pub fn Form.combined(take self, operator: Bitwise, other: Form) -> Form {
  require @width == other.width

  Form {
    size: @size + other.size + 1,
    width: @width,
    expr: :bitwise(operator, Frozen.of(@expr), Frozen.of(other.expr)),
  }
}

// This and the methods below add no node where it would change nothing.
pub fn Form.shifted(self, kind: Shift, amount: Int) -> Form {
  require amount >= 0

  if amount == 0 { return self }
  Form { size: @size + 1, width: @width, expr: :shift(kind, Frozen.of(@expr), amount) }
}

pub fn Form.sliced(self, low: Int, width: Int) -> Form {
  require width >= 1, 0 <= low <= @width - width

  if width == @width { return self }
  Form { size: @size + 1, width, expr: @expr.bits(low, width) }
}

pub fn Form.extended(self, kind: Extension, width: Int) -> Form {
  require width >= @width

  if width == @width { return self }
  if kind is :zero and @expr is :constant(value, _) {
    return Form { size: @size, width, expr: :constant(value, width) }
  }

  Form { size: @size + 1, width, expr: :extend(kind, Frozen.of(@expr), width) }
}
