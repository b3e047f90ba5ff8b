import bittrace {
  Assignment, Expr, Refusal, RoutineRefusal, assign, check, check_routine, map_routine_bits,
  routine, routine_undoes, simplify_routine, unused_routine_bits, word,
}
import ./common { x }

fn t() -> Expr { word("t", 32) }

fn refusal_of(assignments: [Assignment], outcome: Expr) -> RoutineRefusal? {
  _ = check_routine(routine(copy assignments, outcome)) catch refused { return refused }
  none
}

fn blame(assignments: [Assignment], outcome: Expr) -> Text {
  "{refusal_of(assignments, outcome) else return "accepted"}"
}

test "a routine prints an assignment on each line, and then its result" {
  code = routine([assign("t", x().shift_right(11)), assign("x", x().bit_xor(t()))], x().bits(0, 8))
  expect "{code}" == "t = x >> 11\nx = x ^ t\nx[7:0]"
  expect check_routine(code) == 8
  expect "{routine([], x())}" == "x"
}

test "a mismatch is refused in an assignment that nothing needs" {
  node = t().bit_or(word("b", 8))
  expect refusal_of([assign("t", x()), assign("u", node.bit_not())], t()) == RoutineRefusal {
    part: :assignment(1),
    refusal: Refusal { path: [0], node, problem: :operands_differ(32, 8) },
  }
}

test "assigning a name a second width blames the whole expression" {
  low = x().bits(0, 8)
  expect refusal_of([assign("t", x()), assign("t", low)], x()) == RoutineRefusal {
    part: :assignment(1),
    refusal: Refusal { path: [], node: low, problem: :word_width_differs("t", 32, 8) },
  }

  expect blame([assign("x", low)], word("x", 8))
    == "in assignment 0, at the root: the word x has width 8 here, but 32 elsewhere"
}

test "every call gives the same refusal" {
  second = each(assign("u", t().bit_or(word("b", 8)).bit_not()), assign("t", x().bits(0, 8)))
  (faulty, sound) = (routine([assign("t", x()), second], x()), routine([], x()))
  refused = refusal_of(faulty.assignments, x()) else panic("it has a fault")
  expect simplify_routine(faulty) fails found and found == refused
  expect map_routine_bits(faulty) fails found and found == refused
  expect unused_routine_bits(faulty) fails found and found == refused
  expect routine_undoes(sound, faulty, "x", "x") fails :in_forward(found) and found == refused
  expect routine_undoes(faulty, sound, "x", "x") fails :in_backward(found) and found == refused
}

test "reading a name at a second width blames the word" {
  expect blame([assign("t", x())], word("t", 8).bit_not())
    == "in the result, at operand [0]: the word t has width 8 here, but 32 elsewhere"
  expect blame([assign("t", x()), assign("t", word("x", 8).bit_not())], t())
    == "in assignment 1, at operand [0]: the word x has width 8 here, but 32 elsewhere"
}

test "the first faulty part is reported, and a name only if nothing else is wrong" {
  (mismatch, narrow) = (x().shift_left(-1), word("x", 8))
  expect blame([assign("a", x()), assign("b", mismatch), assign("c", mismatch)], mismatch)
    .starts_with("in assignment 1,")
  expect blame([assign("a", x()), assign("b", narrow), assign("c", narrow)], narrow)
    .starts_with("in assignment 1,")
  expect blame([assign("a", x()), assign("b", narrow)], mismatch)
    == "in the result, at the root: a shift or rotation can't be by -1"
}

test "a routine with no assignments is checked as its result is" (expr: Expr) {
  width = check(expr) catch refusal {
    expect refusal_of([], expr) == RoutineRefusal { part: :result, refusal }
    return
  }

  expect check_routine(routine([], expr)) == width
}
