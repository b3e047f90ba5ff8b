// Each of these routines has more nodes, when it's written out, than an Int can count.

import bittrace {
  Assignment, Expr, Routine, assign, check_routine, constant, map_routine_bits, opaque, routine,
  routine_undoes, simplify_routine, unused_routine_bits, word,
}
import random
import ./common { size }
import ./model { random_inputs }
import ./routines { repeated, run }
import ./trees { Level, Maker, drawn_chain }

type Round = call_twice | gates | xorshift | add_rotate_xor | three_terms | idle_steps

fn steps(round: Round) -> List<Assignment> {
  (x, y, t) = (word("x", 8), word("y", 8), word("t", 8))
  match round {
    :call_twice => [assign("x", opaque("h", [x, x], 8))]
    :gates => [assign("x", x.bit_and(x.rotate_left(1)).bit_or(y.bit_and(x.rotate_left(5))))]
    :xorshift => [assign("x", x.bit_xor(x.shift_left(3))), assign("x", x.bit_xor(x.shift_right(5)))]
    :add_rotate_xor => [
      assign("x", opaque("add", [x.rotate_right(3), y], 8)),
      assign("y", y.rotate_left(2).bit_xor(x)),
    ]
    :three_terms => [
      assign("t", x),
      assign("x", x.bit_xor(y).bit_xor(opaque("f", [x], 8))),
      assign("y", t),
    ]
    :idle_steps => [assign("x", opaque("h", [x.bit_xor(constant(0, 8)), x.bit_not().bit_not()], 8))]
  }
}

test "no answer doubles with each round" {
  code = routine(repeated(steps(each(Round.all)), 100), word("x", 8))
  expect size(simplify_routine(code)) <= 2 * size(code)
  expect "{map_routine_bits(code)}".size <= 20 * "{code}".size
  expect unused_routine_bits(code).is_empty()
  expect routine_undoes(code, code, "x", "x") succeeds
}

test "two runs of the same rounds cancel" {
  rounds = repeated(steps(each(Round.all)), 100)
  (x, y) = (word("x", 8), word("y", 8))
  saved = [assign("first_x", x), assign("first_y", y)]
  again = [assign("u", x), assign("x", word("first_x", 8)), assign("y", word("first_y", 8))]
  code = routine(saved + rounds + again + rounds, x.bit_xor(word("u", 8)))
  expect "{simplify_routine(code)}" == "8'h0"
}

const words: List<(Text, Int)> = [("x", 4), ("y", 4)]

test "no answer doubles with each round, for a round that's drawn" (seed: u64, level: Level) {
  var maker = Maker.new(seed, words, level)
  round = [assign("x", maker.tree(4, 2)), assign("y", maker.tree(4, 2).bit_xor(word("x", 4)))]
  code = routine(repeated(round, 70), word("y", 4))
  simple = simplify_routine(code)
  inputs = random_inputs(words, edit maker.rng)
  expect size(simple) <= 4 * size(code) and run(simple, inputs) == run(code, inputs)
}

// The proofs only cover calls that return. These have any numbers at all, and most are refused.
test "no routine makes a call panic" (code: Routine) {
  width = check_routine(code) catch refusal {
    expect not "{refusal} in {code}".is_empty()
    return
  }

  expect check_routine(simplify_routine(code)) == width and map_routine_bits(code).width == width
  expect unused_routine_bits(code) succeeds
}

// Each order of the three terms, bracketed both ways.
fn sums_of(terms: [Expr]) -> List<Expr> {
  [(0, 1, 2), (0, 2, 1), (1, 0, 2), (1, 2, 0), (2, 0, 1), (2, 1, 0)].flat_map(((i, j, k)) => {
    (a, b, c) = (terms[i], terms[j], terms[k])
    [a.bit_xor(b).bit_xor(c), a.bit_xor(b.bit_xor(c))]
  })
}

test "a thousand rounds don't grow, however their `^` is ordered and bracketed" {
  x = word("x", 32)
  sums = sums_of([x, word("k", 32), opaque("f", [x], 32)])
  code = routine(repeated([assign("x", sums[each(0..12)])], 1_000), x)
  expect size(code) == 6_001 and size(simplify_routine(code)) <= 7_500
}

test "rounds of `x = f(x) ^ (k ^ x)` simplify to about six nodes each" {
  (rounds, nodes) = each((8, 75), (100, 719), (1_000, 6_119))
  x = word("x", 32)
  round = assign("x", opaque("f", [x], 32).bit_xor(word("k", 32).bit_xor(x)))
  expect size(simplify_routine(routine(repeated([round], rounds), x))) == nodes
}

// Each round has the same sums, apart from a key of its own. They may cancel earlier rounds' terms.
fn rounds_of_sums(seed: u64, count: Int) -> Routine {
  (x, y, k) = (word("x", 8), word("y", 8), word("k", 8))
  var assignments = List<Assignment>()
  for round in 0..count {
    var rng = random.new(seed)
    pool = [
      k,
      k.rotate_left(3),
      opaque("f", [k], 8),
      constant(0x1b, 8),
      word("k{round}", 8),
      opaque("f", [x], 8),
      x.bit_and(k),
      y,
      opaque("h", [x, y], 8),
    ]
    others = drawn_chain(pool, 1 + rng.below(3), edit rng)
    sums = sums_of([x, pool[rng.below(pool.size)], others])
    assignments.push(assign("x", sums[rng.below(12)]))
    assignments.push(assign("y", opaque("h", [y, x], 8)))
  }

  routine(assignments, y)
}

test "twice the rounds of any sum give about twice the answer" (seed: u64) {
  (short, long) = (rounds_of_sums(seed, 40), rounds_of_sums(seed, 80))
  added = size(simplify_routine(long)) - size(simplify_routine(short))
  expect 2 * added <= 3 * (size(long) - size(short))
}
