// Steps that do nothing, or that could be one step, are gone even around opaque results.

import bittrace { Expr, concat, constant, opaque, simplify, word }

fn tidy(expr: Expr) -> Text { "{simplify(expr)}" }

fn lookups() -> Expr {
  concat([opaque("f", [word("a", 8)], 8), opaque("g", [word("b", 8)], 8)])
}

test "rotations of joined lookups become one" {
  expect simplify(lookups().rotate_left(3).rotate_left(2).rotate_left(1))
    == lookups().rotate_left(6)
}

test "steps that do nothing to joined lookups go" {
  rotated = lookups().rotate_left(3)
  expect simplify(rotated.bit_not().bit_not()) == rotated
  expect simplify(rotated.bit_and(constant(0xffff, 16))) == rotated
  expect simplify(rotated.bit_xor(constant(0, 16))) == rotated
}

test "shifts of joined lookups become one" {
  expect tidy(lookups().rotate_left(3).shift_left(1).shift_left(1)) == "rotl(\{f(a), g(b)}, 3) << 2"
}
