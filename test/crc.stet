// Each call on a CRC-32 of 256 bytes takes under ten seconds.

import bittrace { Assignment, assign, constant, routine, word }
import /tests/common { size }
import ./measures { timed_answers, value }

fn main() {
  c = word("c", 32)
  step = c.shift_right(1).bit_xor(c.bits(0, 1).sign_extend(32).bit_and(constant(0xedb8_8320, 32)))
  var steps = List<Assignment>()
  var inputs: List<Assignment> = [assign("c", constant(0xffff_ffff, 32))]
  for i in 0..256 {
    steps.push(assign("c", c.bit_xor(word("b{i}", 8).zero_extend(32))))
    steps.grow_by(8, assign("c", copy step))
    inputs.push(assign("b{i}", constant(u64(i), 8)))
  }

  code = routine(steps, c.bit_not())
  simple = timed_answers("a CRC", code).simple
  if size(code) != 17_410 or size(simple) > 20_000 { panic("{size(code)} became {size(simple)}") }
  if value(simple, inputs) != "32'h29058c73" { panic("the CRC is {value(simple, inputs)}") }

  unused = timed_answers("a CRC's lowest bit", routine(steps, c.bits(0, 1))).unused_count
  if unused != 1_044 { panic("{unused} bits are unused") }
}
