// What an expression means. The claims are written in these terms, which are never compiled.

import ./expr { Bitwise, Expr, Shift }

// One choice of all the inputs, and of what every opaque operation does. It lists the bits that
// are ones. A claim about every world therefore holds whatever the opaque operations really are.
pub spec data World { words: List<WordBit>, results: List<ResultBit> }
pub spec data WordBit { name: Text, index: Int }
pub spec data ResultBit { name: Text, operands: List<List<Bool>>, width: Int, index: Int }

// Whether two expressions have the same width, and the same value for every input.
pub spec fn is_equivalent(a: Expr, b: Expr) -> Bool {
  width_of(a) == width_of(b) and every world: World {
    every i in 0..width_of(a) { bit_of(a, i, world) == bit_of(b, i, world) }
  }
}

// Whether `a`, in one world, has the width and value that `b` has in another.
pub spec fn has_same_value(a: Expr, here: World, b: Expr, there: World) -> Bool {
  width_of(a) == width_of(b)
    and every i in 0..width_of(a) { bit_of(a, i, here) == bit_of(b, i, there) }
}

pub spec fn width_of(expr: Expr) -> Int {
  match expr {
    :word(_, width) | :constant(_, width) | :slice(_, _, width) => width
    :extend(_, _, width) | :opaque(_, _, width) => width
    :invert(operand) | :bitwise(_, operand, _) | :shift(_, operand, _) => width_of(operand)
    :concat(parts) => width_from(parts, 0)
  }
}

// The total width of the parts from position `at` on.
pub spec fn width_from(parts: [Expr], at: Int) -> Int {
  if not 0 <= at < parts.size { return 0 }
  width_of(parts[at]) + width_from(parts, at + 1)
}

// Bit `i` of an expression's value.
pub spec fn bit_of(expr: Expr, i: Int, world: World) -> Bool {
  decreases (node_count(expr), 0)

  match expr {
    :word(name, _) => world.words.has(WordBit { name, index: i })
    :constant(value, _) => has_one(value.limbs, i)
    :invert(operand) => not bit_of(operand, i, world)
    :bitwise(operator, left, right) => {
      applied(operator, bit_of(left, i, world), bit_of(right, i, world))
    }
    :shift(kind, operand, amount) => {
      index = shifted_index(kind, amount, width_of(operand), i)
      0 <= index < width_of(operand) and bit_of(operand, index, world)
    }
    :slice(operand, low, _) => bit_of(operand, low + i, world)
    :concat(parts) => bit_from(parts, 0, i, world)
    :extend(kind, operand, _) => {
      top = width_of(operand) - 1
      (i <= top or kind is :sign) and bit_of(operand, min(i, top), world)
    }
    :opaque(name, operands, width) => {
      world.results.has(ResultBit {
        name,
        operands: values_from(operands, 0, world),
        width,
        index: i,
      })
    }
  }
}

// Bit `i` of the number with these digits in base 2^64.
pub spec fn has_one(limbs: [u64], i: Int) -> Bool {
  0 <= i < 64 * limbs.size and has_bit(limbs[i / 64], i % 64)
}

pub spec fn applied(operator: Bitwise, a: Bool, b: Bool) -> Bool {
  match operator {
    :bit_and => a and b
    :bit_or => a or b
    :bit_xor => a != b
  }
}

// Which bit of its operand a shift puts at position `i`. One that's out of range is a zero.
pub spec fn shifted_index(kind: Shift, amount: Int, width: Int, i: Int) -> Int {
  turn = if width > 0 { amount % width } else { 0 }
  match kind {
    :left => i - amount
    :right => i + amount
    :right_signed => min(i + amount, width - 1)
    :rotate_left => if i >= turn { i - turn } else { i - turn + width }
    :rotate_right => if i + turn < width { i + turn } else { i + turn - width }
  }
}

// Bit `i` of the concatenation of the parts from position `at` on.
pub spec fn bit_from(parts: [Expr], at: Int, i: Int, world: World) -> Bool {
  decreases (count_from(parts, at), 0)

  if not 0 <= at < parts.size { return false }
  below = width_from(parts, at + 1)
  if i < below { bit_from(parts, at + 1, i, world) } else { bit_of(parts[at], i - below, world) }
}

// The values of the operands from position `at` on.
pub spec fn values_from(operands: [Expr], at: Int, world: World) -> List<List<Bool>> {
  decreases (count_from(operands, at), 0)

  if not 0 <= at < operands.size { return [] }
  [low_bits(operands[at], width_of(operands[at]), world)] + values_from(operands, at + 1, world)
}

pub spec fn low_bits(expr: Expr, count: Int, world: World) -> List<Bool> {
  decreases (node_count(expr), count)

  if count <= 0 { return [] }
  low_bits(expr, count - 1, world) + [bit_of(expr, count - 1, world)]
}

// Whether every node's widths match.
pub spec fn is_well_formed(expr: Expr) -> Bool {
  has_well_formed_operands(expr) and suits_operands(expr)
}

pub spec fn has_well_formed_operands(expr: Expr) -> Bool {
  match expr {
    :word(_, _) | :constant(_, _) => true
    :invert(operand) | :shift(_, operand, _) | :slice(operand, _, _) | :extend(_, operand, _) => {
      is_well_formed(operand)
    }
    :bitwise(_, left, right) => is_well_formed(left) and is_well_formed(right)
    :concat(operands) | :opaque(_, operands, _) => every operand in operands {
      is_well_formed(operand)
    }
  }
}

// Whether this one node's numbers suit its operands.
pub spec fn suits_operands(expr: Expr) -> Bool {
  1 <= width_of(expr) <= Int.max_value() and match expr {
    :word(_, _) | :invert(_) | :concat(_) | :opaque(_, _, _) => true
    :constant(value, width) => every i in width..64 * value.limbs.size {
      not has_one(value.limbs, i)
    }
    :bitwise(_, left, right) => width_of(left) == width_of(right)
    :shift(_, _, amount) => amount >= 0
    :slice(operand, low, width) => low >= 0 and low + width <= width_of(operand)
    :extend(_, operand, width) => width >= width_of(operand)
  }
}

// Whether every node's widths match, and each name has one width.
pub spec fn is_valid(expr: Expr) -> Bool { is_well_formed(expr) and words_match(expr, expr) }

// Whether no name has one width in `a` and another in `b`.
pub spec fn words_match(a: Expr, b: Expr) -> Bool {
  every name: Text {
    every width: Int {
      not has_word(a, name, width) or has_word_width(b, name, width)
    }
  }
}

// Whether each of the expression's words is in `scope` too, with the same width.
pub spec fn is_within(expr: Expr, scope: Expr) -> Bool {
  every name: Text {
    every width: Int {
      not has_word(expr, name, width) or has_word(scope, name, width)
    }
  }
}

// Whether each word that's called `name` has this width.
pub spec fn has_word_width(expr: Expr, name: Text, width: Int) -> Bool {
  every other: Int { not has_word(expr, name, other) or other == width }
}

pub spec fn has_name(expr: Expr, name: Text) -> Bool {
  any width: Int { has_word(expr, name, width) }
}

// Whether this word is anywhere in the expression.
pub spec fn has_word(expr: Expr, name: Text, width: Int) -> Bool {
  match expr {
    :word(found, its_width) => found == name and its_width == width
    :constant(_, _) => false
    :invert(operand) | :shift(_, operand, _) | :slice(operand, _, _) | :extend(_, operand, _) => {
      has_word(operand, name, width)
    }
    :bitwise(_, left, right) => has_word(left, name, width) or has_word(right, name, width)
    :concat(operands) | :opaque(_, operands, _) => {
      any operand in operands { has_word(operand, name, width) }
    }
  }
}

// Whether an `opaque` node with this name is anywhere in the expression.
pub spec fn has_call(expr: Expr, name: Text) -> Bool {
  match expr {
    :word(_, _) | :constant(_, _) => false
    :invert(operand) | :shift(_, operand, _) | :slice(operand, _, _) | :extend(_, operand, _) => {
      has_call(operand, name)
    }
    :bitwise(_, left, right) => has_call(left, name) or has_call(right, name)
    :concat(parts) => any part in parts { has_call(part, name) }
    :opaque(found, operands, _) => found == name
      or any operand in operands { has_call(operand, name) }
  }
}

pub spec fn operands_of(expr: Expr) -> List<Expr> {
  match expr {
    :word(_, _) | :constant(_, _) => []
    :invert(operand) | :shift(_, operand, _) | :slice(operand, _, _) | :extend(_, operand, _) => {
      [operand.value]
    }
    :bitwise(_, left, right) => [left.value, right.value]
    :concat(operands) | :opaque(_, operands, _) => operands.value
  }
}

// How many nodes it has.
pub spec fn size_of(expr: Expr) -> Int {
  match expr {
    :word(_, _) | :constant(_, _) => 1
    :invert(operand) | :shift(_, operand, _) | :slice(operand, _, _) | :extend(_, operand, _) => {
      1 + size_of(operand)
    }
    :bitwise(_, left, right) => 1 + size_of(left) + size_of(right)
    :concat(operands) | :opaque(_, operands, _) => 1 + operands.sum(operand => size_of(operand))
  }
}

// These two only show that the definitions above end.
pub spec fn node_count(expr: Expr) -> Int {
  claim result >= 1

  match expr {
    :word(_, _) | :constant(_, _) => 1
    :invert(operand) | :shift(_, operand, _) | :slice(operand, _, _) | :extend(_, operand, _) => {
      1 + node_count(operand)
    }
    :bitwise(_, left, right) => 1 + node_count(left) + node_count(right)
    :concat(operands) | :opaque(_, operands, _) => 1 + count_from(operands, 0)
  }
}

pub spec fn count_from(parts: [Expr], at: Int) -> Int {
  claim result >= 0

  if not 0 <= at < parts.size { return 0 }
  1 + node_count(parts[at]) + count_from(parts, at + 1)
}
