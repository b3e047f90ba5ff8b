// An expression that this package has written, with its width and size kept beside it.

import big { Nat }
import ./direct { is_direct, is_direct_from }
import ./expr { Bitwise, Expr, Extension, Shift }
import ./meaning {
  World, applied, bit_from, bit_of, has_one, is_well_formed, is_within, shifted_index, size_of,
  width_from, width_of,
}

// `size` counts nodes, with one for each 64 bits of a constant. `number` says which of a trace's
// opaque operations it is, or else is 0. They come first so that most forms that differ are told
// apart without walking their trees.
pub type Form {
  pub readonly size: Int,
  pub readonly number: Int = 0,
  pub readonly width: Int,
  pub readonly expr: Expr,
}
  claim is_well_formed(@expr) and @width == width_of(@expr)
  claim @size >= size_of(@expr) and (@expr is not :word(_, _) or (@size == 1 and @number == 0))

pub spec fn Form.bit(self, i: Int, world: World) -> Bool { bit_of(@expr, i, world) }

pub spec fn Form.is_within(self, scope: Expr) -> Bool { is_within(@expr, scope) }

pub spec fn Form.is_direct(self) -> Bool { is_direct(@expr) }

pub fn Form.word(name: Str, width: Int) -> Form {
  require width >= 1
  claim result.expr is :word(its_name, _) and its_name == name and result.width == width

  Form { size: 1, width, expr: :word(name, width) }
}

pub fn Form.zeros(width: Int) -> Form {
  require width >= 1
  claim result.width == width
  claim every world: World {
    every i in 0..width { not result.bit(i, world) }
  }

  Form { size: 1, width, expr: :constant(Nat { limbs: [] }, width) }
}

// The lowest bit comes first.
pub fn Form.constant(bits: [Bool]) -> Form {
  require bits.size >= 1
  claim 64 * result.size < bits.size + 64
  claim result.width == bits.size and result.expr is :constant(_, _)
  claim every world: World {
    every i in 0..bits.size { result.bit(i, world) == bits[i] }
  }

  limbs = limbs_of(bits)
  size = max(limbs.size, 1)
  Form { size, width: bits.size, expr: :constant(Nat { limbs }, bits.size) }
}

fn limbs_of(bits: [Bool]) -> List<u64> {
  claim 64 * result.size < bits.size + 64
  claim result.size == 0 or result[result.size - 1] != 0
  claim every i in 0..bits.size { has_one(result, i) == bits[i] }
  claim every i in bits.size..64 * result.size { not has_one(result, i) }

  var limbs = List<u64>()
  for at, is_set in bits {
    invariant every i in at..64 * limbs.size { not has_one(limbs, i) }

    if not is_set { continue }
    limbs.grow_to(at / 64 + 1, 0)
    limbs[at / 64] |= u64(1) << (at % 64)
  }

  limbs
}

// The highest part comes first.
pub fn Form.concat(parts: [Form]) -> Form {
  require parts.size >= 1
  spec exprs = parts.map(part => part.expr)
  claim result.width == width_from(exprs, 0) and result.size <= 1 + parts.sum(part => part.size)
  claim if every part in parts { part.is_direct() } { result.is_direct() } by {
    direct_parts(exprs, 0)
  }

  claim every scope: Expr {
    if every part in parts { part.is_within(scope) } { result.is_within(scope) }
  }

  claim every world: World {
    every i in 0..result.width { result.bit(i, world) == bit_from(exprs, 0, i, world) }
  }

  if parts.size == 1 { return parts[0] }
  proof total_width(parts, 0)
  Form {
    size: 1 + parts.sum(part => part.size),
    width: parts.sum(part => part.width),
    expr: :concat(Frozen.of(parts.map(part => part.expr))),
  }
}

pub fn Form.opaque(name: Str, operands: [Form], width: Int) -> Form {
  require width >= 1
  claim result.width == width
  claim every scope: Expr {
    if every operand in operands { operand.is_within(scope) } { result.is_within(scope) }
  }

  claim result.expr is :opaque(its_name, exprs, _)
    and its_name == name
    and exprs.value == operands.map(operand => operand.expr)

  Form {
    size: 1 + operands.sum(operand => operand.size),
    width,
    expr: :opaque(name, Frozen.of(operands.map(operand => operand.expr)), width),
  }
}

pub fn Form.numbered(self, number: Int) -> Form {
  proved require @expr is not :word(_, _)

  Form { ..self, number }
}

pub fn Form.inverted(self) -> Form {
  claim not @is_direct() or result.is_direct()
  claim result.width == @width
  claim every world: World {
    every i in 0..@width { result.bit(i, world) != @bit(i, world) }
  }

  Form { size: @size + 1, width: @width, expr: @expr.bit_not() }
}

pub fn Form.combined(take self, operator: Bitwise, other: Form) -> Form {
  require @width == other.width
  claim result.width == other.width and result.expr is :bitwise(_, _, _)
  claim every world: World {
    every i in 0..other.width {
      result.bit(i, world) == applied(operator, (old self).bit(i, world), other.bit(i, world))
    }
  }

  Form {
    size: @size + other.size + 1,
    width: @width,
    expr: :bitwise(operator, Frozen.of(@expr), Frozen.of(other.expr)),
  }
}

// This and the methods below add no node where it would change nothing.
pub fn Form.shifted(self, kind: Shift, amount: Int) -> Form {
  require amount >= 0
  claim not @is_direct() or result.is_direct()
  claim result.width == @width
  claim every world: World {
    every i in 0..@width {
      index = shifted_index(kind, amount, @width, i)
      result.bit(i, world) == (0 <= index < @width and @bit(index, world))
    }
  }

  if amount == 0 { return self }
  Form { size: @size + 1, width: @width, expr: :shift(kind, Frozen.of(@expr), amount) }
}

pub fn Form.sliced(self, low: Int, width: Int) -> Form {
  require width >= 1, 0 <= low <= @width - width
  claim not @is_direct() or result.is_direct()
  claim result.width == width
  claim every world: World {
    every i in 0..width { result.bit(i, world) == @bit(low + i, world) }
  }

  if width == @width { return self }
  Form { size: @size + 1, width, expr: @expr.bits(low, width) }
}

pub fn Form.extended(self, kind: Extension, width: Int) -> Form {
  require width >= @width
  claim not @is_direct() or result.is_direct()
  claim result.width == width
  claim every world: World {
    every i in 0..width {
      result.bit(i, world) == ((i < @width or kind is :sign) and @bit(min(i, @width - 1), world))
    }
  }

  if width == @width { return self }
  if kind is :zero and @expr is :constant(value, _) {
    return Form { size: @size, width, expr: :constant(value, width) }
  }

  Form { size: @size + 1, width, expr: :extend(kind, Frozen.of(@expr), width) }
}

proof fn total_width(parts: [Form], at: Int) {
  require 0 <= at <= parts.size
  decreases parts.size - at
  claim width_from(parts.map(part => part.expr), at) == parts[at..].sum(part => part.width)
  claim parts[at..].sum(part => part.width) >= parts.size - at

  if at < parts.size { total_width(parts, at + 1) }
}

proof fn direct_parts(parts: [Expr], at: Int) {
  require 0 <= at <= parts.size, every part in parts { is_direct(part) }
  decreases parts.size - at
  claim every i in 0..width_from(parts, at) { is_direct_from(parts, at, i) }

  if at < parts.size { direct_parts(parts, at + 1) }
}
