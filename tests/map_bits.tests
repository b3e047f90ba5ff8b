import bittrace { Bits, Field, Refusal, concat, constant, map_bits, opaque, word }
import ./model { all_inputs, evaluate, origin_bit }
import ./trees { Level, Maker, narrow_words }

test "neighboring bits with one origin are a field" {
  x = word("x", 8)
  map = map_bits(concat([x.bits(6, 2), x.bits(4, 2), constant(3, 2)]))
  expect map.width == 6
  expect map.fields == [
    Field { low: 0, width: 2, origin: :constant(true) },
    Field { low: 2, width: 4, origin: :input("x", Bits { low: 4 }) },
  ]

  expect map.origin_of(3) == :input("x", Bits { low: 5 })
  expect map.origin_of(-1) is none and map.origin_of(6) is none
}

test "a map is printed from its highest field down" {
  x = word("x", 8)
  y = word("y", 8)
  parts = [
    x.bit_not().sign_extend(10),
    constant(2, 2),
    opaque("f", [x], 8).bits(2, 3),
    x.bit_xor(y),
  ]
  expect "{map_bits(concat(parts))}" == """
    [22:21] = ~x[7] repeated
    [20:13] = ~x[7:0]
    [12] = 1
    [11] = 0
    [10:8] = opaque (f(x))[4:2]
    [7:0] = opaque (x ^ y)[7:0]
    """
}

test "only the bits where two fields collide are opaque" {
  packed = word("high", 4).zero_extend(8).shift_left(4).bit_or(word("low", 5).zero_extend(8))
  expect "{map_bits(packed)}" == """
    [7:5] = high[3:1]
    [4] = opaque (\{high, 4'h0} | zext(low, 8))[4]
    [3:0] = low[3:0]
    """
}

test "neighboring bits of one opaque operation are one field" {
  (x, y) = (word("x", 8), word("y", 8))
  operation = each(opaque("f", [x], 8), x.bit_and(y), x.bit_xor(y))
  in_pieces = concat([operation.bits(5, 3), operation.bits(4, 1), operation.bits(0, 4)])
  expect map_bits(in_pieces).fields
    == [Field { low: 0, width: 8, origin: :opaque(operation, Bits { low: 0 }) }]
}

test "a mismatch has no map" {
  expect map_bits(word("x", 8).bits(8, 1)) fails Refusal { path: [], .. }
}

test "each bit has the value of its origin" (seed: u64, level: Level) {
  var maker = Maker.new(seed, narrow_words, level)
  expr = maker.any_tree()
  map = map_bits(expr)
  expect level is not :moves or map.fields.all(field => field.origin is not :opaque(_, _))

  for inputs in all_inputs(narrow_words) {
    value = evaluate(expr, inputs)
    var by_field = List<Bool>()
    for field in map.fields {
      expect field.low == by_field.size
      by_field.append(List.filled_by(field.width, n => origin_bit(field.origin, n, inputs)))
    }

    by_bit = List.filled_by(
      map.width,
      i => origin_bit(map.origin_of(i) else panic("no bit {i}"), 0, inputs),
    )
    expect by_field == value and by_bit == value
  }
}
