// No chain of `^` in an answer has a term twice.

import bittrace { Expr, assign, constant, map_bits, map_routine_bits, routine, simplify }
import ./simplify_routine as simplified { f, h, tidy, w }

fn chain(terms: [Expr]) -> Expr {
  var sum = terms[0]
  for term in terms[1..] { sum = sum.bit_xor(term) }
  sum
}

fn fixed() -> Expr { constant(0x1b, 32) }

fn turned() -> Expr { w("y").rotate_left(8) }

test "a mask that's taken off again goes, although a constant is between" {
  mask = each(f(w("k")), w("k"))
  expect "{simplify(chain([w("x"), mask, fixed(), turned(), mask]))}" == "x ^ 32'h1b ^ rotl(y, 8)"
}

test "so does a constant" {
  expect "{simplify(chain([w("x"), fixed(), turned(), fixed()]))}" == "x ^ rotl(y, 8)"
}

test "a `~` doesn't end a chain" {
  mask = f(w("k"))
  expect "{simplify(chain([w("x").bit_xor(mask).bit_not(), turned(), mask]))}"
    == "~(x ^ rotl(y, 8))"
}

test "a mask goes from a routine, and isn't kept" {
  (x, mask) = (w("x"), f(w("k")))
  steps = [mask, fixed(), turned()].map(term => assign("x", x.bit_xor(term)))
  expect tidy(steps, x.bit_xor(mask)) == "x ^ 32'h1b ^ rotl(y, 8)"
}

test "it goes from a map's opaque fields too" {
  mask = f(w("k"))
  sum = chain([w("x"), mask, fixed(), turned(), mask])
  expect "{map_bits(h([sum]))}" == "[31:0] = opaque (h(x ^ 32'h1b ^ rotl(y, 8)))[31:0]"
  expect "{map_routine_bits(routine([assign("u", sum)], h([w("u"), w("u")])))}"
    == "u = x ^ 32'h1b ^ rotl(y, 8)\n[31:0] = opaque (h(u, u))[31:0]"
}
