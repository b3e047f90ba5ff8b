// The two sides of an `&` or an `|` may come in either order.

import bittrace { Expr, concat, map_bits, opaque, simplify, undoes, unused_bits, word }
import random
import ./common { x, y }
import ./trees { Level, Maker, with_operands }

test "an `&` cancels itself with its sides swapped" {
  both = x().bit_and(y()).bit_xor(y().bit_and(x()))
  expect "{simplify(both)}" == "32'h0"
  expect unused_bits(both).map(bits => "{bits}") == ["x[31:0]", "y[31:0]"]
}

test "an `|` of opaque results cancels itself with its sides swapped" {
  (f, g) = (opaque("f", [word("m", 32)], 32), opaque("g", [word("m", 32)], 32))
  expect undoes(x().bit_xor(g.bit_or(f)), x().bit_xor(f.bit_or(g)), "x", "x") == :yes
}

// The numbers that operations are looked up by can't tell these two sides apart.
test "a swapped `&` cancels even if its sides move bits by the same distances" {
  a = concat([x().bits(1, 1), x().bits(1, 1)])
  b = concat([x().bits(2, 1), x().bits(0, 1)])
  expect "{simplify(a.bit_and(b).bit_xor(b.bit_and(a)))}" == "2'h0"
}

test "an opaque node's operands keep their order" {
  both = opaque("h", [x(), y()], 32).bit_xor(opaque("h", [y(), x()], 32))
  expect "{simplify(both)}" == "h(x, y) ^ h(y, x)"
}

// After four rounds, too many bits reach each one for its inputs to be tried.
fn simon(keys: [Str], is_swapped: Bool) -> Expr {
  var left = x().bits(16, 16), right = x().bits(0, 16)
  for key in keys {
    (a, b) = (right.rotate_left(1), right.rotate_left(8))
    mixed = if is_swapped { b.bit_and(a) } else { a.bit_and(b) }
    left =
      replace(edit right, left.bit_xor(mixed).bit_xor(right.rotate_left(2)).bit_xor(word(key, 16)))
  }

  concat([right, left])
}

test "Simon is undone by a decryption that swaps the sides of its `&`" {
  keys: List<Str> = ["k1", "k2", "k3", "k4"]
  expect undoes(simon(keys.reversed(), true), simon(keys, false), "x", "x") == :yes
}

// Swaps the sides of about half of the tree's `&` and `|` nodes, at any depth.
fn shuffled(tree: Expr, edit rng: random.Rng) -> Expr {
  var operands = List<Expr>()
  for operand in tree.operands() { operands.push(shuffled(operand, edit rng)) }
  if tree is :bitwise(:bit_and | :bit_or, _, _) and rng.below(2) == 0 { operands.reverse() }
  with_operands(tree, operands)
}

const words: List<(Text, Int)> = [("a", 32), ("b", 32), ("c", 7)]

test "a tree cancels itself in every call, whichever of its sides are swapped" (
  seed: u64,
  level: Level,
) {
  var maker = Maker.new(seed, words, level)
  tree = maker.tree(32, 4)
  twin = shuffled(tree, edit maker.rng)
  both = tree.bit_xor(twin)
  expect "{simplify(both)}" == "32'h0" and "{map_bits(both)}" == "[31:0] = 0"
  expect unused_bits(both) == unused_bits(tree.bit_xor(tree))
  expect undoes(x().bit_xor(twin), x().bit_xor(tree), "x", "x") == :yes
}

// The long sum in the middle is shorter as it's written than as its map would have it.
test "swapping sides in a second copy of a tree doesn't change the form" (seed: u64, level: Level) {
  var maker = Maker.new(seed, words, level)
  tree = maker.tree(32, 3)
  twin = shuffled(tree, edit maker.rng)
  var sum = copy tree
  for i in 1..8 { sum = sum.bit_xor(x().rotate_left(3 * i)) }
  expect simplify(sum.bit_xor(twin)) == simplify(sum.bit_xor(tree))
}
