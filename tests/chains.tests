// No chain of `^` in an answer has a term twice.

import bittrace {
  Assignment, BitMap, Expr, Routine, assign, constant, map_bits, map_routine_bits, routine,
  simplify, simplify_routine,
}
import random
import ./common { chain, f, h, w }
import ./model { random_inputs }
import ./printed { tidy_routine }
import ./routines { Shape, drawn_routine, nodes, parts, run, write_out }
import ./trees { Level, Maker, drawn_chain }

fn fixed() -> Expr { constant(0x1b, 32) }

fn turned() -> Expr { w("y").rotate_left(8) }

test "a mask that's taken off again goes, although a constant is between" {
  mask = each(f(w("k")), w("k"), h([w("k"), w("y"), w("z")]))
  expect "{simplify(chain([w("x"), mask, fixed(), turned(), mask]))}" == "x ^ 32'h1b ^ rotl(y, 8)"
}

test "a constant that comes twice in a chain goes" {
  expect "{simplify(chain([w("x"), fixed(), turned(), fixed()]))}" == "x ^ rotl(y, 8)"
}

test "a `~` doesn't end a chain" {
  mask = f(w("k"))
  expect "{simplify(chain([w("x").bit_xor(mask).bit_not(), turned(), mask]))}"
    == "~(x ^ rotl(y, 8))"
}

test "a mask that's taken off again goes from a routine, and isn't kept" {
  (x, mask) = (w("x"), f(w("k")))
  steps = [mask, fixed(), turned()].map(term => assign("x", x.bit_xor(term)))
  expect tidy_routine(steps, x.bit_xor(mask)) == "x ^ 32'h1b ^ rotl(y, 8)"
}

test "a mask that's taken off again goes from a map's opaque fields" {
  mask = f(w("k"))
  sum = chain([w("x"), mask, fixed(), turned(), mask])
  expect "{map_bits(h([sum]))}" == "[31:0] = opaque (h(x ^ 32'h1b ^ rotl(y, 8)))[31:0]"
  expect "{map_routine_bits(routine([assign("u", sum)], h([w("u"), w("u")])))}"
    == "u = x ^ 32'h1b ^ rotl(y, 8)\n[31:0] = opaque (h(u, u))[31:0]"
}

// Brackets and `~` don't end a chain.
fn terms_of(expr: Expr) -> List<Expr> {
  if expr is not :bitwise(:bit_xor, _, _) | :invert(_) { return [expr] }
  expr.operands().flat_map(operand => terms_of(operand))
}

// Each term that's twice in a chain, anywhere in these expressions.
fn repeated_terms(exprs: [Expr]) -> List<Text> {
  exprs.flat_map(expr => nodes(expr)).flat_map(node => {
    terms = terms_of(node)
    terms.filter(term => terms.count(other => other == term) > 1).map(term => "{term}")
  })
}

fn parts_of_map(map: BitMap) -> List<Expr> {
  map.assignments.map(step => step.value) + map.fields.filter_map(field => {
    if field.origin is :opaque(operation, _) { operation } else { none }
  })
}

fn expect_no_term_twice(code: Routine) {
  expect repeated_terms(parts(simplify_routine(code))) == []
  expect repeated_terms(parts_of_map(map_routine_bits(code))) == []
  expect repeated_terms([simplify(write_out(code))]) == []
  expect repeated_terms(parts_of_map(map_bits(write_out(code)))) == []
}

const words: List<(Text, Int)> = [("x", 32), ("y", 32), ("k", 32)]

// Each part is a chain of the same few terms, which may be moved or passed to a call.
fn routine_of_chains(seed: u64, level: Level) -> Routine {
  var maker = Maker.new(seed, words, level), steps = List<Assignment>()
  var pool: List<Expr> = [w("x"), w("y"), f(w("k")), fixed(), turned()]
  for _ in 0..3 { pool.push(maker.tree(32, 1)) }
  for _ in 0..maker.rng.below(5) {
    sum = drawn_chain(pool, 2 + maker.rng.below(4), edit maker.rng)
    steps.push(assign(["x", "y"][maker.rng.below(2)], match maker.rng.below(5) {
      0 => f(sum)
      1 => sum.rotate_left(3)
      else => sum
    }))
  }

  sums = List.filled_by(2, _ => drawn_chain(pool, 1 + maker.rng.below(8), edit maker.rng))
  routine(steps, if maker.rng.below(2) == 0 { sums[0] } else { h(sums) })
}

test "no answer for drawn chains has a term twice, or another value" (seed: u64, level: Level) {
  code = routine_of_chains(seed, level)
  expect_no_term_twice(code)

  var rng = random.new(seed)
  inputs = random_inputs(words, edit rng)
  expect run(simplify_routine(code), inputs) == run(code, inputs)
  expect run(routine([], simplify(write_out(code))), inputs) == run(code, inputs)
}

test "no answer for a drawn routine has a term twice" (seed: u64, level: Level, shape: Shape) {
  expect_no_term_twice(drawn_routine(seed, level, shape))
}
