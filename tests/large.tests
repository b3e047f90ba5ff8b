import bittrace { concat, constant, map_bits, simplify, undoes, unused_bits, word }

test "a word of 20,000 bits is reversed a bit at a time" {
  x = word("x", 20_000)
  reversed = concat(List.filled_by(20_000, i => x.bits(i, 1)))
  expect simplify(reversed) == reversed
  expect map_bits(reversed).fields.size == 20_000
  expect unused_bits(reversed).is_empty()
}

test "a chain of 5,000 steps is traced" {
  x = word("x", 64)
  var chain = copy x
  for _ in 0..2_500 { chain = chain.rotate_left(1).bit_not() }
  expect simplify(chain) == x.rotate_left(2_500 % 64)
  expect undoes(x.rotate_right(4), chain, "x", "x") == :yes
}

test "500 fields that are combined with `|` become one concatenation" {
  fields = List.filled_by(500, i => word("field{i}", 8))
  var packed = constant(0, 4_000)
  for i, field in fields {
    packed = packed.bit_or(field.zero_extend(4_000).shift_left(8 * i))
  }

  expect simplify(packed) == concat(fields.reversed())
}
