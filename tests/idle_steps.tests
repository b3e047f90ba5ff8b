// Steps that do nothing, or that could be one step, are gone even around opaque results.

import bittrace { Expr, Shift, concat, constant, opaque, simplify, word }
import ./common { node_count }
import ./printed { tidy }

fn lookups() -> Expr {
  concat([opaque("f", [word("a", 8)], 8), opaque("g", [word("b", 8)], 8)])
}

test "rotations of joined lookups become one" {
  expect simplify(lookups().rotate_left(3).rotate_left(2).rotate_left(1))
    == lookups().rotate_left(6)
}

test "steps that do nothing to joined lookups go" {
  rotated = lookups().rotate_left(3)
  expect simplify(rotated.bit_not().bit_not()) == rotated
  expect simplify(rotated.bit_and(constant(0xffff, 16))) == rotated
  expect simplify(rotated.bit_xor(constant(0, 16))) == rotated
}

test "shifts of joined lookups become one" {
  expect tidy(lookups().rotate_left(3).shift_left(1).shift_left(1)) == "rotl(\{f(a), g(b)}, 3) << 2"
}

type Pile = inversions | slices | rotations | shifts(Shift) | neutral_masks
type Amounts = List<u8> where it.size <= 6

fn piled(start: Expr, pile: Pile, amounts: [u8]) -> Expr {
  var expr = copy start
  for amount in amounts {
    width = bittrace.check(expr) catch _ { panic("each step fits") }
    zero = constant(0, width)
    expr = match pile {
      :inversions => expr.bit_not()
      :slices => expr.bits(Int(amount) % 2, width - Int(amount) % 2 - Int(amount) / 128)
      :rotations => if amount % 3 == 0 {
        expr.rotate_right(amount)
      } else {
        expr.rotate_left(amount)
      }
      :shifts(kind) => :shift(kind, Frozen.of(expr), amount % 16)
      :neutral_masks => match amount % 4 {
        0 => expr.bit_and(zero.bit_not())
        1 => zero.bit_not().bit_and(expr)
        2 => zero.bit_or(expr)
        else => expr.bit_xor(zero)
      }
    }
  }

  expr
}

// The claim would also be met by a long form that cuts the lookups into slices.
test "a pile of like steps on joined lookups stays short, and repeats no lookup" (
  pile: Pile,
  amounts: Amounts,
  is_wide: Bool,
) {
  width = if is_wide { 100 } else { 8 }
  joined = concat(List.filled_by(3, i => opaque("f", [word("a{i}", 8), word("k", 8)], width)))
  start = joined.rotate_left(3)
  simple = simplify(piled(start, pile, amounts))
  expect "{simple}".count("f(") <= 3

  // A slice or a shift that cuts at the rotation's seam is written out, and the next goes on top.
  extra = match pile {
    :neutral_masks | :rotations | :shifts(:rotate_left | :rotate_right) => 0
    :inversions => 1
    :slices | :shifts(_) => 2
  }

  expect node_count(simple) <= node_count(start) + extra
}

test "amounts that add up to more than an Int holds are no trouble" {
  widest = Int.max_value()
  joined = concat([opaque("f", [word("a", 8)], widest - 8), opaque("g", [word("b", 8)], 8)])
  expect simplify(joined.rotate_left(widest - 1).rotate_left(widest - 2)) == joined.rotate_right(3)

  sum = joined.bit_xor(word("x", widest))
  expect simplify(sum.shift_right_signed(widest - 2).shift_right_signed(widest))
    == simplify(sum.shift_right_signed(widest))
}
