import big { Nat }
import bittrace { concat, constant, opaque, wide_constant, word }

test "each kind of node has a notation" {
  x = word("x", 8)
  expect "{constant(0x5a, 8)}" == "8'h5a"
  expect "{wide_constant(Nat.from_limbs([1, 2]), 70)}" == "70'h20000000000000001"
  expect "{x.bit_not()}" == "~x"
  expect "{x.shift_left(1)}, {x.shift_right(2)}" == "x << 1, x >> 2"
  expect "{x.shift_right_signed(3)}" == "x >>> 3"
  expect "{x.rotate_left(1)}, {x.rotate_right(2)}" == "rotl(x, 1), rotr(x, 2)"
  expect "{concat([x.bits(4, 3), x.bits(0, 1)])}" == "\{x[6:4], x[0]}"
  expect "{x.zero_extend(16)}, {x.sign_extend(9)}" == "zext(x, 16), sext(x, 9)"
  expect "{opaque("add", [x, x], 8)}" == "add(x, x)"
}

test "parentheses show how operators are grouped" {
  x = word("x", 8)
  y = word("y", 8)
  expect "{x.bit_or(y).bit_or(x)}" == "x | y | x"
  expect "{x.bit_or(y.bit_or(x))}" == "x | (y | x)"
  expect "{x.bit_xor(y).bit_and(y.shift_left(1))}" == "(x ^ y) & (y << 1)"
  expect "{x.bit_and(y).bit_not().bits(0, 2)}" == "(~(x & y))[1:0]"
  expect "{x.bits(0, 2).bit_not()}" == "~x[1:0]"
}
