// Which expressions need no opaque operation. These terms are about values, and say nothing of how
// the tracer works. They're never compiled.

import ./expr { Bitwise, Expr }
import ./meaning {
  WordBit, World, bit_of, count_from, node_count, shifted_index, width_from, width_of,
}

// Whether it only moves, flips or fixes bits.
pub spec fn only_moves_bits(expr: Expr) -> Bool {
  every i in 0..width_of(expr) { is_moved_at(expr, i) }
}

// Whether bit `i` takes no opaque step, and ends up as a constant, or one input bit or its inverse.
pub spec fn is_moved_at(expr: Expr, i: Int) -> Bool {
  is_direct_at(expr, i)
    and (is_fixed(expr, i)
      or any bit: WordBit { follows(expr, i, bit, false) or follows(expr, i, bit, true) })
}

// Whether it has no opaque step that counts. Each bit is then an exclusive or of some input bits.
pub spec fn is_direct(expr: Expr) -> Bool {
  every i in 0..width_of(expr) { is_direct_at(expr, i) }
}

// Whether bit `i` is worked out without an `opaque` node, or an `&` or an `|` of unrelated bits.
// One that's shifted out or masked off doesn't count.
pub spec fn is_direct_at(expr: Expr, i: Int) -> Bool {
  decreases node_count(expr)

  match expr {
    :word(_, _) | :constant(_, _) => true
    :invert(operand) => is_direct_at(operand, i)
    :bitwise(operator, left, right) => {
      is_direct_step(operator, left, is_direct_at(left, i), right, is_direct_at(right, i), i)
    }
    :shift(kind, operand, amount) => {
      index = shifted_index(kind, amount, width_of(operand), i)
      not 0 <= index < width_of(operand) or is_direct_at(operand, index)
    }
    :slice(operand, low, _) => is_direct_at(operand, low + i)
    :concat(parts) => is_direct_from(parts, 0, i)
    :extend(kind, operand, _) => {
      top = width_of(operand) - 1
      (i > top and kind is :zero) or is_direct_at(operand, min(i, top))
    }
    :opaque(_, _, _) => false
  }
}

// The same, for the concatenation of the parts from position `at` on.
pub spec fn is_direct_from(parts: [Expr], at: Int, i: Int) -> Bool {
  decreases count_from(parts, at)

  if not 0 <= at < parts.size { return false }
  below = width_from(parts, at + 1)
  if i < below { is_direct_from(parts, at + 1, i) } else { is_direct_at(parts[at], i - below) }
}

// Whether one operand settles bit `i` directly by itself, or both are direct and can meet there.
pub spec fn is_direct_step(
  operator: Bitwise,
  left: Expr,
  is_left_direct: Bool,
  right: Expr,
  is_right_direct: Bool,
  i: Int,
) -> Bool {
  (is_left_direct and decides(operator, left, i))
    or (is_right_direct and decides(operator, right, i))
    or (is_left_direct and is_right_direct and can_meet(operator, left, right, i))
}

// Whether the operand's bit is a zero in an `&`, or a one in an `|`.
pub spec fn decides(operator: Bitwise, operand: Expr, i: Int) -> Bool {
  operator is not :bit_xor and is_always(operand, i, operator is :bit_or)
}

// An `^` may meet anything. An `&` or an `|` may meet a constant, the same bit or its inverse.
pub spec fn can_meet(operator: Bitwise, left: Expr, right: Expr, i: Int) -> Bool {
  operator is :bit_xor
    or is_fixed(left, i)
    or is_fixed(right, i)
    or are_tied(left, right, i, false)
    or are_tied(left, right, i, true)
}

pub spec fn is_fixed(expr: Expr, i: Int) -> Bool {
  is_always(expr, i, false) or is_always(expr, i, true)
}

pub spec fn is_always(expr: Expr, i: Int, bit: Bool) -> Bool {
  every world: World { bit_of(expr, i, world) == bit }
}

pub spec fn are_tied(left: Expr, right: Expr, i: Int, differ: Bool) -> Bool {
  every world: World {
    (bit_of(left, i, world) != bit_of(right, i, world)) == differ
  }
}

pub spec fn follows(expr: Expr, i: Int, bit: WordBit, is_flipped: Bool) -> Bool {
  every world: World {
    bit_of(expr, i, world) == (world.words.has(bit) != is_flipped)
  }
}
