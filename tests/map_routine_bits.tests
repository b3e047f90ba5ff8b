import bittrace {
  BitMap, Field, RoutineRefusal, assign, concat, map_bits, map_routine_bits, opaque, routine, word,
}
import random
import ./model { origin_bit, random_inputs }
import ./routines { after, delta_swap, names, random_routine, repeated, run, simon, write_out }
import ./trees { Level, Maker, narrow_words }

test "bits are traced through assignments to the inputs" {
  code = routine(repeated(delta_swap(32, 8, 0xff00), 101), word("x", 32))
  expect "{map_routine_bits(code)}" == """
    [31:24] = x[31:24]
    [23:16] = x[15:8]
    [15:8] = x[23:16]
    [7:0] = x[7:0]
    """
}

test "the assignments that opaque fields read are printed first" {
  (x, y, t) = (word("x", 8), word("y", 8), word("t", 8))
  steps = [assign("t", opaque("f", [x], 8)), assign("x", opaque("h", [t, t], 8))]
  expect "{map_routine_bits(routine(steps, concat([x, y, t.bits(2, 4)])))}" == """
    t = f(x)
    [19:12] = opaque (h(t, t))[7:0]
    [11:4] = y[7:0]
    [3:0] = opaque (t)[5:2]
    """
}

test "Simon's map is all opaque, and isn't written out" {
  map = map_routine_bits(simon(32))
  expect map.width == 32 and map.fields.all(field => field.origin is :opaque(_, _))
  expect "{map}".size < 200_000
}

test "a routine with a mismatch has no map" {
  x = word("x", 32)
  expect map_routine_bits(
    routine([assign("t", x), assign("t", x.bits(0, 8))], x)
  ) fails RoutineRefusal { part: :assignment(1), .. }
}

test "a routine with no assignments gets its result's map" (seed: u64, level: Level) {
  var maker = Maker.new(seed, narrow_words, level)
  tree = maker.any_tree()
  expr = concat([tree, opaque("h", [tree, tree], 3)])
  expect map_routine_bits(routine([], expr)) == map_bits(expr)
}

fn traced_fields(map: BitMap) -> List<Field> {
  map.fields.filter(field => field.origin is not :opaque(_, _))
}

test "a routine's constants and inputs are traced as when it's written out" (
  seed: u64,
  level: Level,
) {
  code = random_routine(seed, level)
  expect traced_fields(map_routine_bits(code)) == traced_fields(map_bits(write_out(code)))
}

test "each bit has the value of its origin, after the map's assignments" (seed: u64, level: Level) {
  code = random_routine(seed, level)
  map = map_routine_bits(code)
  var rng = random.new(seed)
  for _ in 0..20 {
    inputs = random_inputs(names, edit rng)
    values = after(map.assignments, inputs)
    for i, bit in run(code, inputs) {
      expect origin_bit(map.origin_of(i) else panic("no bit {i}"), 0, values) == bit
    }
  }
}
