// README.md says that 100,000 levels of nesting fit on a program's stack.

import bittrace { check, map_bits, opaque, simplify, undoes, unused_bits, word }

fn main() {
  var chain = word("x", 64)
  for _ in 0..25_000 {
    chain = opaque("f", [chain], 64).rotate_left(7).bit_xor(word("key", 64)).bit_not()
  }

  if check(simplify(chain)) != 64 or map_bits(chain).width != 64 { panic("the width changed") }
  if not unused_bits(chain).is_empty() { panic("every bit is read") }
  if undoes(chain, chain, "x", "x") != :unknown(0) { panic("`f` decides the answer") }

  // Each half of this round trip is that deep, and its bits are settled by trying their inputs.
  x = word("x", 64)
  var gates = x.bit_or(word("key", 64))
  for _ in 0..100_000 { gates = gates.bit_and(x) }
  if undoes(gates, gates, "x", "x") != :yes { panic("`(x | key) & x` is `x`") }
}
