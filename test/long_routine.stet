// Each call on 10,000 assignments that only move the bits of a 64-bit word takes under two seconds,
// printing included.

import bittrace {
  Assignment, assign, constant, map_routine_bits, routine, routine_undoes, simplify_routine,
  unused_routine_bits, word,
}
import random
import ./measures { timed }

const limit = 2s

// The mask at each position has the lower of each pair of bits that are `1 << position` apart.
const lower_halves: List<u64> = [
  0x5555_5555_5555_5555,
  0x3333_3333_3333_3333,
  0x0f0f_0f0f_0f0f_0f0f,
  0x00ff_00ff_00ff_00ff,
  0x0000_ffff_0000_ffff,
  0x0000_0000_ffff_ffff,
]

fn delta_swap(position: Int, edit rng: random.Rng) -> List<Assignment> {
  (x, t, distance) = (word("x", 64), word("t", 64), 1 << position)
  drawn = (u64(rng.below(1 << 32)) << 32) | u64(rng.below(1 << 32))
  mask = constant(lower_halves[position] & drawn, 64)
  [
    assign("t", x.bit_xor(x.shift_right(distance)).bit_and(mask)),
    assign("x", x.bit_xor(t).bit_xor(t.shift_left(distance))),
  ]
}

fn main() {
  var rng = random.new(1), swaps = List<List<Assignment>>()
  for i in 0..5_000 { swaps.push(delta_swap(i % 6, edit rng)) }
  forward = routine(swaps.flat_map(swap => swap), word("x", 64))
  backward = routine(swaps.reversed().flat_map(swap => swap), word("x", 64))

  if timed("simplifying", limit, () => "{simplify_routine(forward)}").contains("=") {
    panic("no assignment is needed")
  }

  if timed("mapping", limit, () => "{map_routine_bits(forward)}").contains("opaque") {
    panic("bits are only moved")
  }

  if timed("finding unused bits", limit, () => "{unused_routine_bits(forward)}") != "[]" {
    panic("every bit is read")
  }

  if timed("undoing", limit, () => "{routine_undoes(backward, forward, "x", "x")}") != "yes" {
    panic("a swap undoes itself")
  }
}
