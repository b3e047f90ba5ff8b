// Round trips whose bits meet in an `&` or an `|`, which `undoes` settles by trying every input.

import bittrace { Expr, concat, constant, opaque, undoes, word }

fn x() -> Expr { word("x", 32) }

test "fields that collide aren't unpacked, and the one that's clear of them is" {
  red = word("r", 5).zero_extend(16).shift_left(10)
  green = word("g", 6).zero_extend(16).shift_left(5)
  color = red.bit_or(green).bit_or(word("b", 5).zero_extend(16))
  p = word("p", 16)
  expect undoes(p.bits(5, 6), color, "g", "p") == :no(5)
  expect undoes(p.bits(10, 5), color, "r", "p") == :no(0)
  expect undoes(p.bits(0, 5), color, "b", "p") == :yes
}

test "a rotation that was written with a signed shift isn't undone" {
  rotated = x().shift_left(8).bit_or(x().shift_right_signed(24))
  expect undoes(x().rotate_right(8), rotated, "x", "x") is :no(0..=23)
}

fn chi(v: Expr) -> Expr {
  v.bit_xor(v.rotate_right(1).bit_not().bit_and(v.rotate_right(2)))
}

test "Keccak's chi is undone by three more of itself, and not by one" {
  v = word("v", 5)
  expect undoes(chi(v), chi(v), "v", "v") is :no(_)
  expect undoes(chi(chi(chi(v))), chi(v), "v", "v") == :yes
}

test "a word that's split by a key and joined again comes back" {
  m = word("m", 32)
  expect undoes(x().bit_and(m).bit_or(x().bit_and(m.bit_not())), x(), "x", "x") == :yes
}

// Sets a 1-bit `x` if every bit of the key is a one.
fn set_by_whole_key(width: Int) -> Expr {
  key = word("k", width)
  var all = key.bits(0, 1)
  for i in 1..width { all = all.bit_and(key.bits(i, 1)) }
  word("x", 1).bit_or(all)
}

test "a bit that's wrong for one input in 4,096 is found" {
  expect undoes(word("x", 1), set_by_whole_key(11), "x", "x") == :no(0)
  expect undoes(word("x", 1), set_by_whole_key(12), "x", "x") is :no(0) | :unknown(0)
}

test "a small bit that's wrong settles it, whatever the opaque ones do" {
  (high, low) = (word("x", 16).bits(8, 8), word("x", 16).bits(0, 8))
  forward = concat([opaque("f", [high], 8), low.bit_or(word("k", 8))])
  expect undoes(concat([opaque("g", [high], 8), low]), forward, "x", "x") is :no(0..=7)
}

test "opaque operations still leave it unknown, even if one's result is too narrow" {
  m = word("m", 32)
  expect undoes(opaque("sub", [x(), m], 32), opaque("add", [x(), m], 32), "x", "x") == :unknown(0)
  expect undoes(opaque("g", [word("p", 16)], 32), opaque("f", [x()], 16), "x", "p") == :unknown(0)
}
