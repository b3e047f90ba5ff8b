import bittrace {
  Routine, RoutineRefusal, UnusedBits, assign, constant, opaque, routine, unused_bits,
  unused_routine_bits, word,
}
import ./routines { crc, inputs_of, random_routine, simon, write_out }
import ./trees { Level }

fn listed(code: Routine) -> Text { unused_routine_bits(code).map(bits => "{bits}").join(" ") }

test "an input that only an unneeded assignment reads is unused" {
  steps = [assign("t", opaque("f", [word("y", 32)], 32)), assign("u", word("x", 32).shift_right(8))]
  expect listed(routine(steps, word("u", 32).bit_and(constant(0xff, 32))))
    == "y[31:0] x[7:0] x[31:16]"
}

test "unused bits are those of the input, and not of what's assigned to its name" {
  x = word("x", 32)
  expect listed(routine([assign("x", x.shift_right(8))], x.bits(0, 8))) == "x[7:0] x[31:16]"
  expect listed(routine([assign("x", constant(1, 32))], x.bits(0, 8))) == ""
}

test "a whole CRC and all of Simon have no unused bit" {
  expect listed(crc(64)) == "" and listed(simon(32)) == ""
}

test "a routine with a mismatch is refused when its unused bits are asked for" {
  x = word("x", 32)
  expect unused_routine_bits(
    routine([assign("t", x), assign("t", x.bits(0, 8))], x)
  ) fails RoutineRefusal { part: :assignment(1), .. }
}

test "a routine has the unused bits of its written-out expression, in its inputs' order" (
  seed: u64,
  level: Level,
) {
  code = random_routine(seed, level)
  expr = write_out(code)
  var expected = List<UnusedBits>()
  for name, width in inputs_of(code) {
    if inputs_of(routine([], expr)).has(name) {
      expected.append(unused_bits(expr).filter(bits => bits.word == name))
    } else {
      expected.push(UnusedBits { word: name, low: 0, width })
    }
  }

  expect unused_routine_bits(code) == expected
}
