// An `^` with an opaque term isn't followed beyond 256 terms. This is what that may and may not
// cost.

import bittrace {
  Expr, Routine, assign, concat, map_bits, map_routine_bits, opaque, routine, routine_undoes,
  simplify_routine, undoes, unused_bits, unused_routine_bits, word,
}
import random
import ./model { origin_bit, random_inputs }
import ./routines { after, followed_by, inputs_of, inverse_simon, long_feistel, run, simon }
import ./trees { Level, Maker }

fn mask() -> Expr { opaque("f", [word("k", 4)], 4) }

// Adds `count` different words to it.
fn with_words(start: Expr, count: Int) -> Expr {
  var sum = copy start
  for i in 0..count { sum = sum.bit_xor(word("w{i}", 4)) }
  sum
}

test "a mask is seen through in a sum of 256 terms, and not in one of 257" {
  count = each(256, 257)
  expr = with_words(mask(), count - 1).bit_xor(mask())
  expected = if count == 256 { "[k[3:0]]" } else { "[]" }
  expect "{unused_bits(expr)}" == expected
  expect "{unused_routine_bits(routine([assign("u", expr)], word("u", 4)))}" == expected
}

test "bits that take no opaque step have no limit, even beside those that do" {
  start = concat([mask().bits(0, 2), word("x", 2)])
  expr = with_words(with_words(start, 300), 300)
  expect "{map_bits(expr).fields[0]}" == "[1:0] = x[1:0]"
  expect unused_bits(expr.bits(0, 2)).sum(bits => bits.width) == 4 * 301
}

test "verdicts have no limit on terms" {
  x = word("x", 4)
  forward = with_words(x.bit_xor(mask()), 300)
  expect undoes(with_words(x, 300).bit_xor(mask()), forward, "x", "x") == :yes

  // This one rests on finding that `x` is unused.
  expect undoes(opaque("g", [x], 4), forward.bit_xor(x), "x", "x") == :no(0)

  keys = List.filled_by(600, i => i)
  expect routine_undoes(long_feistel(keys.reversed()), long_feistel(keys), "x", "x") == :yes
}

test "32 rounds of Simon and their inverse are within the limit on terms" {
  expect "{simplify_routine(followed_by(simon(32), inverse_simon(32)))}" == "x"
}

// The maps can't cancel these, and a pass over the answer for each round would take minutes.
test "thousands of rounds that are undone beyond the limit on terms still go" {
  keys = List.filled_by(3_000, i => i)
  code = followed_by(long_feistel(keys), long_feistel(keys.reversed()))
  expect "{simplify_routine(code)}" == "\{x[7:4], x[3:0]}"
}

const words: List<(Text, Int)> = [("x", 4), ("y", 4)]

// The drawn rounds come once `x` is at the limit, and may go over it at some bits only.
fn around_the_limit(seed: u64, level: Level) -> Routine {
  var maker = Maker.new(seed, words, level)
  x = word("x", 4)
  start = assign("x", with_words(x.bit_xor(mask()), 252 + maker.rng.below(3)))
  steps = List.filled_by(4, i => assign(words[i % 2].0, maker.tree(4, 2).bit_xor(x)))
  routine([start] + steps, maker.tree(4, 2).bit_xor(word("y", 4)))
}

test "every answer is still true beyond the limit on terms" (seed: u64, level: Level) {
  code = around_the_limit(seed, level)
  var rng = random.new(seed)
  inputs = random_inputs(inputs_of(code).map((name, width) => (name, width)), edit rng)
  expected = run(code, inputs)
  expect run(simplify_routine(code), inputs) == expected

  map = map_routine_bits(code)
  values = after(map.assignments, inputs)
  for i, bit in expected {
    expect origin_bit(map.origin_of(i) else panic("no bit {i}"), 0, values) == bit
  }

  var changed = copy inputs
  for bits in unused_routine_bits(code) {
    for i in bits.low..bits.low + bits.width { changed[bits.word][i] = rng.below(2) == 0 }
  }

  expect run(code, changed) == expected
}
