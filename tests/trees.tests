// Makes random expressions whose widths all match.

import big { Nat }
import bittrace { Expr, Shift, concat, opaque, wide_constant, word }
import random
import ./model

// These have few enough bits that every input can be tried, and that steps often meet the same bit.
pub const narrow_words: List<(Text, Int)> = [("a", 4), ("b", 2)]
pub const wide_words: List<(Text, Int)> = [("x", 64), ("y", 130), ("z", 7)]

// Each level allows what those before it do.
pub type Level = moves | xors | gates | calls

pub type Maker { pub rng: random.Rng, words: List<(Text, Int)>, level: Level }

pub fn Maker.new(seed: u64, words: [(Text, Int)], level: Level) -> Maker {
  Maker { rng: random.new(seed), words: copy words, level }
}

pub fn Maker.any_tree(edit self) -> Expr {
  width = @any_width()
  depth = 1 + @rng.below(5)
  @tree(width, depth)
}

// Often a word's own width, so that whole words are shifted and masked.
fn Maker.any_width(edit self) -> Int {
  (_, width) = @words[@rng.below(@words.size)]
  if @rng.below(2) == 0 { width } else { 1 + @rng.below(2 * width) }
}

pub fn Maker.tree(edit self, width: Int, depth: Int) -> Expr {
  if depth == 0 { return @leaf(width) }
  match @rng.below(12) {
    0 => @tree(width, depth - 1).bit_not()
    1 | 2 => {
      kind = Shift.all[@rng.below(Shift.all.size)]
      amount = @rng.below(width + 2)
      :shift(kind, Frozen.of(@tree(width, depth - 1)), amount)
    }
    3 => {
      other_width = @any_width()
      other = @tree(other_width, depth - 1)
      @resize(other, other_width, width)
    }
    4 => {
      var parts = List<Expr>(), left = width
      while left > 0 {
        part_width = 1 + @rng.below(left)
        parts.push(@tree(part_width, depth - 1))
        left -= part_width
      }

      concat(parts)
    }
    5 | 6 => {
      operand = @tree(width, depth - 1)
      mask = @constant(width)
      @combine(operand, mask, :gates)
    }
    7 => {
      mask = @constant(width)
      left = @tree(width, depth - 1).bit_and(mask)
      left.bit_or(mask.bit_not().bit_and(@tree(width, depth - 1)))
    }
    8 if @level is :calls => {
      var operands = List<Expr>()
      for _ in 0..@rng.below(3) {
        operand_width = @any_width()
        operands.push(@tree(operand_width, depth - 1))
      }

      opaque(if @rng.below(2) == 0 { "f" } else { "g" }, operands, width)
    }
    else => @mix(width, depth)
  }
}

// Combines two trees, which are sometimes the same one, so that they can cancel.
fn Maker.mix(edit self, width: Int, depth: Int) -> Expr {
  left = @tree(width, depth - 1)
  if @level is :moves { return left }
  right = match @rng.below(5) {
    0 => left.bit_not()
    1 => left.bit_xor(@tree(width, depth - 1))
    else => @tree(width, depth - 1)
  }

  level = @level
  @combine(left, right, level)
}

fn Maker.combine(edit self, left: Expr, right: Expr, level: Level) -> Expr {
  match if level is :xors { 0 } else { @rng.below(3) } {
    0 => left.bit_xor(right)
    1 => left.bit_and(right)
    else => right.bit_or(left)
  }
}

fn Maker.leaf(edit self, width: Int) -> Expr {
  if @rng.below(8) == 0 { return @constant(width) }
  (name, word_width) = @words[@rng.below(@words.size)]
  @resize(word(name, word_width), word_width, width)
}

fn Maker.resize(edit self, expr: Expr, from: Int, to: Int) -> Expr {
  if from == to { return expr }
  if from > to { return expr.bits(@rng.below(from - to + 1), to) }
  if @rng.below(2) == 0 { expr.zero_extend(to) } else { expr.sign_extend(to) }
}

// Its bits either change often, or come in long stretches.
fn Maker.constant(edit self, width: Int) -> Expr {
  odds = if @rng.below(2) == 0 { 2 } else { 1 + width / 2 }
  var value = Nat.zero(), is_set = @rng.below(2) == 0
  for i in 0..width {
    if @rng.below(odds) == 0 { is_set = not is_set }
    if is_set { value = value.add(Nat.from_u64(1).shl(i)) }
  }

  wide_constant(value, width)
}

// Draws the terms from `pool`, and brackets them in any way.
pub fn drawn_chain(pool: [Expr], count: Int, edit rng: random.Rng) -> Expr {
  if count == 1 { return pool[rng.below(pool.size)] }
  split = 1 + rng.below(count - 1)
  sum = drawn_chain(pool, split, edit rng).bit_xor(drawn_chain(pool, count - split, edit rng))
  if rng.below(6) == 0 { sum.bit_not() } else { sum }
}

// The same node, over other operands.
pub fn with_operands(node: Expr, operands: [Expr]) -> Expr {
  match node {
    :word(_, _) | :constant(_, _) => node
    :invert(_) => operands[0].bit_not()
    :bitwise(operator, _, _) => :bitwise(operator, Frozen.of(operands[0]), Frozen.of(operands[1]))
    :shift(kind, _, amount) => :shift(kind, Frozen.of(operands[0]), amount)
    :slice(_, low, width) => operands[0].bits(low, width)
    :concat(_) => concat(operands)
    :extend(kind, _, width) => :extend(kind, Frozen.of(operands[0]), width)
    :opaque(name, _, width) => opaque(name, operands, width)
  }
}

test "a valid tree is accepted, with the width that the model gives it" (seed: u64) {
  var maker = Maker.new(seed, wide_words, :calls)
  expr = maker.any_tree()
  inputs = model.random_inputs(wide_words, edit maker.rng)
  expect bittrace.check(expr) == model.evaluate(expr, inputs).size
}
