// Checks an expression's widths, and finds the node at fault when they don't match.

import big { Nat }
import ./expr { Expr, is_set }
import ./meaning {
  has_one, has_well_formed_operands, has_word, is_valid, is_well_formed, operands_of,
  suits_operands, width_from, width_of,
}

pub type Problem =
  | no_bits(Int)               // The width that was given, which is less than 1.
  | constant_too_large(Int)    // The constant's width.
  | operands_differ(Int, Int)  // The left and right widths.
  | negative_shift(Int)
  | slice_out_of_range(Int, Int, Int)  // The lowest bit, the slice's width and the operand's.
  | extension_narrows(Int, Int)        // The operand's width and the new one.
  | too_wide
  | word_width_differs(Text, Int, Int)  // The name, its width elsewhere and its width here.

// `path` leads from the root to `node`. Each step is the position of an operand, counting from 0.
pub data Refusal { path: List<Int>, node: Expr, problem: Problem }

pub Problem is Shown {
  fn text(self) -> Text {
    match self {
      :no_bits(width) => "a width has to be at least 1, not {width}"
      :constant_too_large(width) => "the constant doesn't fit in a width of {width}"
      :operands_differ(left, right) => "the operands' widths differ: {left} and {right}"
      :negative_shift(amount) => "a shift or rotation can't be by {amount}"
      :slice_out_of_range(low, width, available) => {
        "a slice of width {width} from bit {low} isn't inside an operand of width {available}"
      }
      :extension_narrows(from, to) => "a width of {from} can't be extended to {to}"
      :too_wide => "the parts' total width doesn't fit in an Int"
      :word_width_differs(name, elsewhere, here) => {
        "the word {name} has width {here} here, but {elsewhere} elsewhere"
      }
    }
  }
}

pub Refusal is Shown {
  fn text(self) -> Text {
    if @path.is_empty() { "at the root: {@problem}" } else { "at operand {@path}: {@problem}" }
  }
}

// The same refusal, seen from a node whose operand at `position` was refused.
pub fn Refusal.under(take self, position: Int) -> Refusal {
  Refusal { ..self, path: [position] + @path }
}

// An expression's width, and those of its words in the order that they first appear.
pub data Widths { width: Int, words: Map<Text, Int> }

// Words are compared with each other last, so that one is only blamed if nothing else is wrong.
pub fn check(expr: Expr) -> Widths {
  claim succeeds == is_valid(expr)
  claim if succeeds {
    result.width == width_of(expr) and lists_words(result.words, expr)
  }

  claim if fails refusal { is_justified(refusal, expr) }

  width = checked_width(expr)
  var words = Map<Text, Int>()
  collect_words(expr, edit words)
  Widths { width, words }
}

// Adds each word's width to `found`, and refuses a word that's already there with another.
pub fn collect_words(expr: Expr, edit found: Map<Text, Int>) {
  claim if fails refusal {
    blames_a_word(refusal, expr)
      and refusal.problem is :word_width_differs(name, elsewhere, _)
      and ((old found).get(name) == elsewhere or has_word(expr, name, elsewhere))
  }

  claim if succeeds {
    every name: Text {
      every width: Int {
        (found.get(name) == width)
          == ((old found).get(name) == width or has_word(expr, name, width))
      }
    }
  }

  if expr is :word(name, width) {
    known = found.get_or_insert(name, width)
    if known != width { fail refusal(expr, :word_width_differs(name, known, width)) }
    return
  }

  operands = expr.operands()
  for position, operand in operands {
    invariant every name: Text {
      every width: Int {
        (found.get(name) == width)
          == ((old found).get(name) == width
            or any at in 0..position { has_word(operands[at], name, width) })
      }
    }

    collect_words(operand, edit found) catch inner { fail inner.under(position) }
  }
}

// Operands are checked before their node, from left to right, so a node is only blamed if nothing
// inside it is wrong.
pub fn checked_width(expr: Expr) -> Int {
  claim succeeds == is_well_formed(expr)
  claim if succeeds { result == width_of(expr) }
  claim if fails refusal { blames_a_mismatch(refusal, expr) }

  operands = expr.operands()
  var widths = List<Int>()
  for position, operand in operands {
    invariant every i in 0..position {
      is_well_formed(operands[i]) and widths[i] == width_of(operands[i])
    }

    widths.push(checked_width(operand) catch inner { fail inner.under(position) })
  }

  node_width(expr, widths) catch problem { fail refusal(expr, problem) }
}

fn refusal(node: Expr, take problem: Problem) -> Refusal { Refusal { path: [], node, problem } }

// Checks one node, given the widths of its operands.
pub fn node_width(expr: Expr, widths: [Int]) -> Int fails Problem {
  spec operands = operands_of(expr)
  proved require widths.size == operands.size
  proved require every i in 0..widths.size { widths[i] == width_of(operands[i]) and widths[i] >= 1 }
  claim succeeds == suits_operands(expr)
  claim if fails problem { is_problem_of(problem, expr) }
  claim if succeeds { result == width_of(expr) }

  match expr {
    :word(_, width) | :opaque(_, _, width) => positive(width)
    :constant(value, width) => {
      if not fits(value, positive(width)) { fail :constant_too_large(width) }
      width
    }
    :invert(_) => widths[0]
    :bitwise(_, _, _) => {
      if widths[0] != widths[1] { fail :operands_differ(widths[0], widths[1]) }
      widths[0]
    }
    :shift(_, _, amount) => {
      if amount < 0 { fail :negative_shift(amount) }
      widths[0]
    }
    :slice(_, low, width) => {
      highest_low = widths[0] - positive(width)
      if not 0 <= low <= highest_low { fail :slice_out_of_range(low, width, widths[0]) }
      width
    }
    :concat(_) => {
      proof total_width(operands, widths, 0)
      positive(total(widths))
    }
    :extend(_, _, width) => {
      if width < widths[0] { fail :extension_narrows(widths[0], width) }
      width
    }
  }
}

fn positive(width: Int) -> Int fails Problem {
  if width < 1 { fail :no_bits(width) }
  width
}

fn total(widths: [Int]) -> Int fails Problem {
  proved require every width in widths { width >= 1 }
  claim succeeds == (widths.sum() <= Int.max_value())
  claim if succeeds { result == widths.sum() }
  claim if fails problem { problem is :too_wide }

  var sum = 0
  for width in widths { sum = sum.checked_add(width) else fail :too_wide }
  sum
}

fn fits(value: Nat, width: Int) -> Bool {
  require width >= 0
  claim result == every i in width..64 * value.limbs.size { not has_one(value.limbs, i) }

  for i in width..64 * value.limbs.size {
    if is_set(value, i) { return false }
  }

  true
}

proof fn total_width(parts: [Expr], widths: [Int], at: Int) {
  require widths.size == parts.size, 0 <= at <= parts.size
  require every i in 0..parts.size { widths[i] == width_of(parts[i]) }
  decreases parts.size - at
  claim width_from(parts, at) == widths[at..].sum()

  if at < parts.size { total_width(parts, widths, at + 1) }
}

// Whether the map has just the expression's words.
pub spec fn lists_words(words: Map<Text, Int>, expr: Expr) -> Bool {
  every name: Text {
    every width: Int { (words.get(name) == width) == has_word(expr, name, width) }
  }
}

// Whether following `path` from `expr` arrives at `node`.
pub spec fn leads_to(expr: Expr, path: [Int], node: Expr) -> Bool {
  decreases path.size

  if path.size == 0 { return expr == node }
  operands = operands_of(expr)
  0 <= path[0] < operands.size and leads_to(operands[path[0]], path[1..], node)
}

// Whether the node has this problem, with these very numbers.
pub spec fn is_problem_of(problem: Problem, node: Expr) -> Bool {
  match problem {
    :no_bits(width) => width == width_of(node) and width < 1
    :too_wide => width_of(node) > Int.max_value()
    :constant_too_large(width) => node is :constant(_, _) and width == width_of(node) and width >= 1
    :operands_differ(left, right) => {
      node is :bitwise(_, a, b) and left == width_of(a) and right == width_of(b) and left != right
    }
    :negative_shift(amount) => node is :shift(_, _, by_how_much) and amount == by_how_much < 0
    :slice_out_of_range(low, width, available) => {
      node is :slice(operand, its_low, its_width)
        and (low, width, available) == (its_low, its_width, width_of(operand))
        and (low < 0 or low + width > available)
    }
    :extension_narrows(from, to) => {
      node is :extend(_, operand, width) and from == width_of(operand) and to == width and to < from
    }
    :word_width_differs(name, elsewhere, here) => {
      node is :word(its_name, width) and name == its_name and here == width and here != elsewhere
    }
  }
}

// The node that's named is wrong itself, and nothing inside it is.
pub spec fn blames_a_mismatch(refusal: Refusal, expr: Expr) -> Bool {
  node = refusal.node
  leads_to(expr, refusal.path, node)
    and has_well_formed_operands(node)
    and not suits_operands(node)
    and is_problem_of(refusal.problem, node)
    and refusal.problem is not :word_width_differs(_, _, _)
}

pub spec fn blames_a_word(refusal: Refusal, expr: Expr) -> Bool {
  leads_to(expr, refusal.path, refusal.node)
    and is_problem_of(refusal.problem, refusal.node)
    and refusal.problem is :word_width_differs(name, _, here)
    and has_word(expr, name, here)
}

// A word is only blamed if nothing else is wrong, and if it does have the other width somewhere.
pub spec fn is_justified(refusal: Refusal, expr: Expr) -> Bool {
  if refusal.problem is :word_width_differs(name, elsewhere, _) {
    is_well_formed(expr) and blames_a_word(refusal, expr) and has_word(expr, name, elsewhere)
  } else {
    blames_a_mismatch(refusal, expr)
  }
}
