import big { Nat }
import bittrace { Expr, Problem, Refusal, check, concat, constant, opaque, wide_constant, word }
import random

fn refusal_of(expr: Expr) -> Refusal? {
  _ = check(expr) catch refusal { return refusal }
  none
}

fn faulty_nodes() -> List<(Expr, Problem)> {
  x = word("x", 8)
  [
    (word("empty", 0), :no_bits(0)),
    (constant(0, -1), :no_bits(-1)),
    (opaque("f", [x], 0), :no_bits(0)),
    (concat([]), :no_bits(0)),
    (x.bits(0, 0), :no_bits(0)),
    (x.bits(1, Int.min_value()), :no_bits(Int.min_value())),
    (constant(256, 8), :constant_too_large(8)),
    (wide_constant(Nat.from_limbs([0, 1]), 64), :constant_too_large(64)),
    (x.bit_and(constant(1, 16)), :operands_differ(8, 16)),
    (x.bit_xor(constant(1, 7)), :operands_differ(8, 7)),
    (x.shift_left(-1), :negative_shift(-1)),
    (x.bits(1, 8), :slice_out_of_range(1, 8, 8)),
    (x.bits(-1, 2), :slice_out_of_range(-1, 2, 8)),
    (x.bits(Int.max_value(), 2), :slice_out_of_range(Int.max_value(), 2, 8)),
    (x.sign_extend(7), :extension_narrows(8, 7)),
    (concat([word("huge", Int.max_value()), x]), :too_wide),
    (word("x", 9), :word_width_differs("x", 8, 9)),
  ]
}

test "each fault is blamed on its own node, however deep that is" {
  (node, problem) = each(faulty_nodes())
  x = word("x", 8)
  tree = concat([x, x.bit_or(opaque("g", [x, x, node], 8).bit_not())])
  expect refusal_of(tree) == Refusal { path: [1, 1, 0, 2], node, problem }
}

test "of several faults, the innermost and leftmost is reported" {
  x = word("x", 8)
  tree = x.bits(7, 2).bit_and(x.shift_left(-1)).zero_extend(1)
  expect check(tree) fails Refusal { path: [0, 0], .. }
}

test "a name with two widths is blamed on its later use, and only if nothing else is wrong" {
  (x, narrow) = (word("x", 8), word("x", 4))
  expect refusal_of(concat([x, narrow, word("x", 2)]))
    == Refusal { path: [1], node: narrow, problem: :word_width_differs("x", 8, 4) }
  expect check(concat([x, narrow, x.bits(8, 1)])) fails Refusal { path: [2], .. }
}

// A tree whose numbers are drawn blindly, so that it often has several faults.
fn careless_tree(edit rng: random.Rng, depth: Int) -> Expr {
  width = [2, 2, 2, 2, 2, 2, 3, 3, 1, 0][rng.below(10)]
  offset = [0, 0, 0, 1, 1, -1][rng.below(6)]
  var operands = List<Expr>()
  for _ in 0..if depth > 0 { 2 } else { 0 } { operands.push(careless_tree(edit rng, depth - 1)) }
  [a, b] = operands else {
    return match rng.below(4) {
      0 => constant(u64(rng.below(5)), width)
      1 => word("y", width)
      else => word("x", width)
    }
  }

  match rng.below(7) {
    0 => a.bit_not()
    1 => a.bit_xor(b)
    2 => a.rotate_left(offset)
    3 => a.bits(offset, width)
    4 => a.sign_extend(width)
    5 => concat(operands)
    else => opaque("f", operands, width)
  }
}

// Lists the path to each node and the node, with operands before their node and from left to right.
fn nodes_in_order(expr: Expr, path: [Int]) -> List<(List<Int>, Expr)> {
  var nodes = List<(List<Int>, Expr)>()
  for position, operand in expr.operands() {
    nodes.append(nodes_in_order(operand, path + [position]))
  }

  nodes.push((copy path, expr))
  nodes
}

// That a refusal names some innermost fault is proved, but not which of them it is.
test "the fault that's reported is always the first" (seed: u64) {
  var rng = random.new(seed)
  depth = 1 + rng.below(3)
  tree = careless_tree(edit rng, depth)
  refusal = refusal_of(tree) else return
  nodes = nodes_in_order(tree, [])
  at = nodes.find_where(((path, _)) => path == refusal.path) else panic("the path leads nowhere")
  earlier = nodes[..at].map(((_, node)) => node)

  if refusal.problem is :word_width_differs(_, _, _) {
    expect check(concat(earlier.filter(node => node is :word(_, _)))) succeeds
  } else {
    expect earlier.all(node => {
      refusal_of(node) is not some(inner) or inner.problem is :word_width_differs(_, _, _)
    })
  }
}

test "widths that only just fit are accepted" {
  x = word("x", 8)
  expect check(constant(255, 8)) == 8
  expect check(wide_constant(Nat.from_limbs([0, 1]), 65)) == 65
  expect check(x.bits(7, 1)) == 1 and check(x.bits(0, 8)) == 8
  expect check(x.zero_extend(8)) == 8
  expect check(x.shift_left(0).rotate_right(Int.max_value())) == 8
  expect check(opaque("f", [], 3)) == 3
  expect check(concat([word("huge", Int.max_value() - 8), x])) == Int.max_value()
}

test "a refusal says where and why" {
  mismatch = word("x", 8).bit_or(word("y", 4))
  at_root = refusal_of(mismatch) else panic("it was accepted")
  inside = refusal_of(concat([constant(0, 1), mismatch.bit_not()])) else panic("it was accepted")
  expect "{at_root}" == "at the root: the operands' widths differ: 8 and 4"
  expect "{inside}" == "at operand [1, 0]: the operands' widths differ: 8 and 4"
}

test "no bits, a large constant, a stray slice and too many bits each have a message" {
  problems: List<Problem> = [
    :no_bits(0),
    :constant_too_large(8),
    :slice_out_of_range(1, 8, 8),
    :too_wide,
  ]

  expect problems.map(problem => "{problem}") == [
    "a width has to be at least 1, not 0",
    "the constant doesn't fit in a width of 8",
    "a slice of width 8 from bit 1 isn't inside an operand of width 8",
    "the parts' total width doesn't fit in an Int",
  ]
}
