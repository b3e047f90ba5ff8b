// The two sides of an `&` or an `|` may come in either order.

import bittrace { Expr, concat, opaque, simplify, undoes, unused_bits, word }

fn x() -> Expr { word("x", 32) }

fn y() -> Expr { word("y", 32) }

test "an `&` cancels itself with its sides swapped" {
  both = x().bit_and(y()).bit_xor(y().bit_and(x()))
  expect "{simplify(both)}" == "32'h0"
  expect unused_bits(both).map(bits => "{bits}") == ["x[31:0]", "y[31:0]"]
}

test "so does an `|` of opaque results" {
  (f, g) = (opaque("f", [word("m", 32)], 32), opaque("g", [word("m", 32)], 32))
  expect undoes(x().bit_xor(g.bit_or(f)), x().bit_xor(f.bit_or(g)), "x", "x") == :yes
}

test "an opaque node's operands keep their order" {
  both = opaque("h", [x(), y()], 32).bit_xor(opaque("h", [y(), x()], 32))
  expect "{simplify(both)}" == "h(x, y) ^ h(y, x)"
}

// After four rounds, too many bits reach each one for its inputs to be tried.
fn simon(keys: [Str], is_swapped: Bool) -> Expr {
  var left = x().bits(16, 16), right = x().bits(0, 16)
  for key in keys {
    (a, b) = (right.rotate_left(1), right.rotate_left(8))
    mixed = if is_swapped { b.bit_and(a) } else { a.bit_and(b) }
    left =
      replace(edit right, left.bit_xor(mixed).bit_xor(right.rotate_left(2)).bit_xor(word(key, 16)))
  }

  concat([right, left])
}

test "Simon is undone by a decryption that swaps the sides of its `&`" {
  keys: List<Str> = ["k1", "k2", "k3", "k4"]
  expect undoes(simon(keys.reversed(), true), simon(keys, false), "x", "x") == :yes
}
