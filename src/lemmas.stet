// Facts about meanings that the proofs of several modules need.

import ./expr { Expr }
import ./meaning {
  WordBit, World, bit_from, has_name, has_same_value, has_word, is_equivalent, is_well_formed,
  is_within, low_bits, operands_of, values_from, width_from, width_of,
}

// Whether two nodes differ in nothing but their operands.
pub spec fn is_same_step(a: Expr, b: Expr) -> Bool {
  match a {
    :word(_, _) | :constant(_, _) => a == b
    :invert(_) => b is :invert(_)
    :bitwise(operator, _, _) => b is :bitwise(other, _, _) and other == operator
    :shift(kind, _, amount) =>
      b is :shift(other, _, by_how_much) and other == kind and by_how_much == amount
    :slice(_, low, width) =>
      b is :slice(_, its_low, its_width) and its_low == low and its_width == width
    :concat(_) => b is :concat(_)
    :extend(kind, _, width) =>
      b is :extend(other, _, its_width) and other == kind and its_width == width
    :opaque(name, _, width) =>
      b is :opaque(other, _, its_width) and other == name and its_width == width
  }
}

// A step and its operands decide a node.
pub proof fn same_node(a: Expr, b: Expr) {
  require is_same_step(a, b), operands_of(a).size == operands_of(b).size
  require every at, operand in operands_of(a) { operand == operands_of(b)[at] }
  claim a == b
}

// An operand's words are its node's, and it's well formed if its node is.
pub proof fn operands_inherit(expr: Expr) {
  require is_well_formed(expr)
  claim every operand in operands_of(expr) { is_well_formed(operand) }
  claim every scope: Expr {
    not is_within(expr, scope) or every operand in operands_of(expr) { is_within(operand, scope) }
  }
}

// Equivalent operands make equivalent concatenations, and equivalent opaque operations.
pub proof fn equivalent_parts(a: [Expr], b: [Expr]) {
  require a.size == b.size, every j in 0..a.size { is_equivalent(a[j], b[j]) }
  claim width_from(a, 0) == width_from(b, 0)
  claim every world: World { have_same_values(a, world, b, world, 0) } by {
    same_parts(a, world, b, world, 0)
  }
}

pub spec fn have_same_values(a: [Expr], here: World, b: [Expr], there: World, at: Int) -> Bool {
  values_from(a, at, here) == values_from(b, at, there)
    and every i in 0..width_from(a, at) { bit_from(a, at, i, here) == bit_from(b, at, i, there) }
}

pub proof fn same_parts(a: [Expr], here: World, b: [Expr], there: World, at: Int) {
  require a.size == b.size, at >= 0
  require every j in 0..a.size { has_same_value(a[j], here, b[j], there) }
  decreases a.size - at
  claim have_same_values(a, here, b, there, at)

  if at < a.size {
    same_parts(a, here, b, there, at + 1)
    same_low_bits(a[at], here, b[at], there, width_of(a[at]))
  }
}

pub proof fn same_widths(a: [Expr], b: [Expr], at: Int) {
  require a.size == b.size, at >= 0, every j in 0..a.size { width_of(a[j]) == width_of(b[j]) }
  decreases a.size - at
  claim width_from(a, at) == width_from(b, at)

  if at < a.size { same_widths(a, b, at + 1) }
}

// Changing a word that isn't in an expression leaves its value alone.
pub proof fn ignores_other_words(expr: Expr, name: Text, here: World, there: World) {
  require is_well_formed(expr), here.results == there.results
  require every bit: WordBit {
    here.words.has(bit) == there.words.has(bit) or (bit.name == name and not has_name(expr, name))
  }

  claim has_same_value(expr, here, expr, there)

  match expr {
    :word(found, width) => prove has_word(expr, found, width)
    :constant(_, _) => {}
    :invert(operand) | :shift(_, operand, _) | :slice(operand, _, _) | :extend(_, operand, _) => {
      ignores_other_words(operand, name, here, there)
    }
    :bitwise(_, left, right) => {
      ignores_other_words(left, name, here, there)
      ignores_other_words(right, name, here, there)
    }
    :concat(operands) | :opaque(_, operands, _) => {
      prove every operand in operands { has_same_value(operand, here, operand, there) } by {
        ignores_other_words(operand, name, here, there)
      }

      same_parts(operands, here, operands, there, 0)
    }
  }
}

proof fn same_low_bits(a: Expr, here: World, b: Expr, there: World, count: Int) {
  require has_same_value(a, here, b, there), count <= width_of(a)
  claim low_bits(a, count, here) == low_bits(b, count, there)

  if count > 0 { same_low_bits(a, here, b, there, count - 1) }
}
