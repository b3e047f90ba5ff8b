import big { Nat }
import bittrace { Expr, Problem, Refusal, check, concat, constant, opaque, wide_constant, word }

fn refusal_of(expr: Expr) -> Refusal? {
  _ = check(expr) catch refusal { return refusal }
  none
}

fn faulty_nodes() -> List<(Expr, Problem)> {
  x = word("x", 8)
  [
    (word("empty", 0), :no_bits(0)),
    (constant(0, -1), :no_bits(-1)),
    (opaque("f", [x], 0), :no_bits(0)),
    (concat([]), :no_bits(0)),
    (x.bits(0, 0), :no_bits(0)),
    (x.bits(1, Int.min_value()), :no_bits(Int.min_value())),
    (constant(256, 8), :constant_too_large(8)),
    (wide_constant(Nat.from_limbs([0, 1]), 64), :constant_too_large(64)),
    (x.bit_and(constant(1, 16)), :operands_differ(8, 16)),
    (x.bit_xor(constant(1, 7)), :operands_differ(8, 7)),
    (x.shift_left(-1), :negative_shift(-1)),
    (x.bits(1, 8), :slice_out_of_range(1, 8, 8)),
    (x.bits(-1, 2), :slice_out_of_range(-1, 2, 8)),
    (x.bits(Int.max_value(), 2), :slice_out_of_range(Int.max_value(), 2, 8)),
    (x.sign_extend(7), :extension_narrows(8, 7)),
    (concat([word("huge", Int.max_value()), x]), :too_wide),
    (word("x", 9), :word_width_differs("x", 8, 9)),
  ]
}

test "each fault is blamed on its own node, however deep that is" {
  (node, problem) = each(faulty_nodes())
  x = word("x", 8)
  tree = concat([x, x.bit_or(opaque("g", [x, x, node], 8).bit_not())])
  expect refusal_of(tree) == Refusal { path: [1, 1, 0, 2], node, problem }
}

test "of several faults, the innermost and leftmost is reported" {
  x = word("x", 8)
  tree = x.bits(7, 2).bit_and(x.shift_left(-1)).zero_extend(1)
  expect check(tree) fails Refusal { path: [0, 0], .. }
}

test "widths that only just fit are accepted" {
  x = word("x", 8)
  expect check(constant(255, 8)) == 8
  expect check(wide_constant(Nat.from_limbs([0, 1]), 65)) == 65
  expect check(x.bits(7, 1)) == 1 and check(x.bits(0, 8)) == 8
  expect check(x.zero_extend(8)) == 8
  expect check(x.shift_left(0).rotate_right(Int.max_value())) == 8
  expect check(opaque("f", [], 3)) == 3
  expect check(concat([word("huge", Int.max_value() - 8), x])) == Int.max_value()
}

test "a refusal says where and why" {
  mismatch = word("x", 8).bit_or(word("y", 4))
  at_root = refusal_of(mismatch) else panic("it was accepted")
  inside = refusal_of(concat([constant(0, 1), mismatch.bit_not()])) else panic("it was accepted")
  expect "{at_root}" == "at the root: the operands' widths differ: 8 and 4"
  expect "{inside}" == "at operand [1, 0]: the operands' widths differ: 8 and 4"
}

test "the other problems have messages too" {
  problems: List<Problem> = [
    :no_bits(0),
    :constant_too_large(8),
    :slice_out_of_range(1, 8, 8),
    :too_wide,
  ]

  expect problems.map(problem => "{problem}") == [
    "a width has to be at least 1, not 0",
    "the constant doesn't fit in a width of 8",
    "a slice of width 8 from bit 1 isn't inside an operand of width 8",
    "the parts' total width doesn't fit in an Int",
  ]
}
