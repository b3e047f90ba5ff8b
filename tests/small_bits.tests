// Round trips whose bits meet in an `&` or an `|`, which `undoes` settles by trying every input.

import bittrace { Expr, concat, constant, opaque, undoes, word }
import random
import ./common { x }
import ./model { evaluate, random_inputs }
import ./reach { reach_of_round_trip }
import ./trees { Level, Maker }

test "fields that collide aren't unpacked, and the one that's clear of them is" {
  red = word("r", 5).zero_extend(16).shift_left(10)
  green = word("g", 6).zero_extend(16).shift_left(5)
  color = red.bit_or(green).bit_or(word("b", 5).zero_extend(16))
  p = word("p", 16)
  expect undoes(p.bits(5, 6), color, "g", "p") == :no(5)
  expect undoes(p.bits(10, 5), color, "r", "p") == :no(0)
  expect undoes(p.bits(0, 5), color, "b", "p") == :yes
}

test "a rotation that was written with a signed shift isn't undone" {
  rotated = x().shift_left(8).bit_or(x().shift_right_signed(24))
  expect undoes(x().rotate_right(8), rotated, "x", "x") is :no(0..=23)
}

fn chi(v: Expr) -> Expr {
  v.bit_xor(v.rotate_right(1).bit_not().bit_and(v.rotate_right(2)))
}

test "Keccak's chi is undone by three more of itself, and not by one" {
  v = word("v", 5)
  expect undoes(chi(v), chi(v), "v", "v") is :no(_)
  expect undoes(chi(chi(chi(v))), chi(v), "v", "v") == :yes
}

test "a word that's split by a key and joined again comes back" {
  m = word("m", 32)
  expect undoes(x().bit_and(m).bit_or(x().bit_and(m.bit_not())), x(), "x", "x") == :yes
}

// Sets a 1-bit `x` if every bit of the key is a one.
fn set_by_whole_key(width: Int) -> Expr {
  key = word("k", width)
  var all = key.bits(0, 1)
  for i in 1..width { all = all.bit_and(key.bits(i, 1)) }
  word("x", 1).bit_or(all)
}

test "a bit that's wrong for one input in 4,096 is found" {
  expect undoes(word("x", 1), set_by_whole_key(11), "x", "x") == :no(0)
  expect undoes(word("x", 1), set_by_whole_key(12), "x", "x") is :no(0) | :unknown(0)
}

test "bits that collide are found in an input of 1,024 bits, and are unknown in one of 1,025" {
  width = each(1_024, 1_025)
  input = word("x", width)
  forward = concat([input.bits(1, width - 1), input.bits(0, 1).bit_or(input.bits(1, 1))])
  expect undoes(input, forward, "x", "x") == if width == 1_024 { :no(0) } else { :unknown(0) }
}

test "a small bit that's wrong settles the verdict, whatever the opaque ones do" {
  (high, low) = (word("x", 16).bits(8, 8), word("x", 16).bits(0, 8))
  forward = concat([opaque("f", [high], 8), low.bit_or(word("k", 8))])
  expect undoes(concat([opaque("g", [high], 8), low]), forward, "x", "x") is :no(0..=7)
}

test "opaque operations leave the verdict unknown, even if one's result is too narrow" {
  m = word("m", 32)
  expect undoes(opaque("sub", [x(), m], 32), opaque("add", [x(), m], 32), "x", "x") == :unknown(0)
  expect undoes(opaque("g", [word("p", 16)], 32), opaque("f", [x()], 16), "x", "p") == :unknown(0)
}

type Width = Int where 1 <= it <= 1_024
type LowWidth = Int where 1 <= it <= 1_023  // It leaves room for one more bit.
type KeyBits = Int where 1 <= it <= 12

// Is a one for just one value of these bits, which is drawn, as is the way that it's written.
fn needle(bits: [Expr], edit rng: random.Rng) -> Expr {
  if bits is [bit] {
    return if rng.below(2) == 0 { bit } else { bit.bit_not() }
  }

  cut = 1 + rng.below(bits.size - 1)
  left = needle(bits[..cut], edit rng)
  right = needle(bits[cut..], edit rng)
  if rng.below(2) == 0 {
    left.bit_and(right)
  } else {
    left.bit_not().bit_or(right.bit_not()).bit_not()
  }
}

// The input's own bit is one of the twelve, unless the spoiled bit is put in its place.
test "one wrong input is found at any bit, right up to the limits" (
  seed: u64,
  drawn_width: Width,
  drawn_count: KeyBits,
  is_at_limits: Bool,
) {
  var rng = random.new(seed)
  (width, count) = if is_at_limits { (1_024, 12) } else { (drawn_width, drawn_count) }
  bit = rng.below(width)
  input = word("x", width)
  key = List.filled_by(count, i => word("k{i % 2}", 200).bits(16 * i + rng.below(16), 1))
  only = constant(1, width).shift_left(bit)
  others = opaque("f", [input], width).bit_and(only.bit_not())

  flip = needle(key[1..] + [input.bits(bit, 1)], edit rng).sign_extend(width)
  stand_in = needle(key, edit rng).sign_extend(width)
  for spoiled in [input.bit_xor(flip), stand_in] {
    forward = spoiled.bit_and(only).bit_or(others)
    expect reach_of_round_trip(input, forward, "x")[bit].is_small()
    expect undoes(input, forward, "x", "x") == :no(bit)
  }
}

// `(a & b) | (a & ~b)` is `a`, and `b` may have up to eleven other bits in it.
test "small bits that are right, beside opaque ones that cancel, come back" (
  seed: u64,
  width: LowWidth,
  count: KeyBits,
) {
  var rng = random.new(seed)
  input = word("x", width + 1)
  (high, low) = (input.bits(width, 1), input.bits(0, width))
  key = List.filled_by(count, i => word("k", width + 12).bits(i, width))
  choice = needle(key[1..] + [low], edit rng)
  rejoined = low.bit_and(choice).bit_or(low.bit_and(choice.bit_not()))
  masked = high.bit_xor(opaque("f", [key[0]], 1))
  expect undoes(concat([masked, low]), concat([masked, rejoined]), "x", "x") == :yes
}

// Neighboring bits are often settled together, so this needs words with long runs. `choice` cancels
// only by Boolean algebra, and `spoiler` may make some bits wrong.
test "a verdict on wider words agrees with trying some inputs" (seed: u64, level: Level) {
  words: List<(Text, Int)> = [("x", 20), ("k", 20)]
  var maker = Maker.new(seed, words, level)
  input = word("x", 20)
  choice = maker.tree(20, 2)
  spoiler = maker.tree(20, 2).bit_and(maker.tree(20, 1)).shift_left(maker.rng.below(24))
  forward = input.bit_and(choice).bit_or(input.bit_and(choice.bit_not())).bit_xor(spoiler)

  var wrong_bits = Set<Int>()
  for _ in 0..30 {
    inputs = random_inputs(words, edit maker.rng)
    for i, bit in evaluate(forward, inputs) {
      if bit != inputs["x"][i] { wrong_bits.add(i) }
    }
  }

  reach = reach_of_round_trip(input, forward, "x")
  match undoes(input, forward, "x", "x") {
    :yes => expect wrong_bits.is_empty()
    :no(_) => {}  // A few inputs needn't show it, but it's proved.
    :unknown(bit) => {
      expect not reach[bit].is_small()
      for wrong in wrong_bits { expect not reach[wrong].is_small() }
    }
  }
}
