// Which steps a simplified expression never has. Nothing here is compiled.

import ./expr { Bitwise, Expr }
import ./meaning { has_one, width_of }

// Whether no node is idle, even among an opaque node's operands.
pub spec fn is_tidy(expr: Expr) -> Bool {
  not is_idle(expr) and match expr {
    :word(_, _) | :constant(_, _) => true
    :invert(operand) | :shift(_, operand, _) | :slice(operand, _, _) | :extend(_, operand, _) => {
      is_tidy(operand)
    }
    :bitwise(_, left, right) => is_tidy(left) and is_tidy(right)
    :concat(operands) | :opaque(_, operands, _) => every operand in operands { is_tidy(operand) }
  }
}

// Whether this one node does nothing, or could be one step with its operand.
pub spec fn is_idle(expr: Expr) -> Bool {
  match expr {
    :word(_, _) | :constant(_, _) | :concat(_) | :opaque(_, _, _) => false
    :invert(operand) => operand is :invert(_)
    :bitwise(operator, left, right) => is_neutral(left, operator) or is_neutral(right, operator)
    :shift(kind, operand, amount) if kind.is_rotation => {
      (width_of(operand) > 0 and amount % width_of(operand) == 0)
        or (operand is :shift(inner, _, _) and inner.is_rotation)
    }
    :shift(kind, operand, amount) =>
      amount == 0 or (operand is :shift(inner, _, _) and inner == kind)
    :slice(operand, _, width) => width == width_of(operand) or operand is :slice(_, _, _)
    :extend(_, operand, width) => width == width_of(operand)
  }
}

// Whether it's all ones in an `&`, or else zero. Wide ones are written as the `~` of a constant.
pub spec fn is_neutral(expr: Expr, operator: Bitwise) -> Bool {
  bit = operator is :bit_and
  is_constant_of(expr, bit) or (expr is :invert(operand) and is_constant_of(operand, not bit))
}

pub spec fn is_constant_of(expr: Expr, bit: Bool) -> Bool {
  expr is :constant(value, width) and every i in 0..width { has_one(value.limbs, i) == bit }
}
