// Simplifying 3,000 assignments that are all kept takes under two seconds, printing included,
// whether or not they can all have their names.

import bittrace { Assignment, Expr, assign, opaque, routine, simplify_routine, word }

fn h(operands: [Expr]) -> Expr { opaque("h", copy operands, 32) }

fn timed_lines(take steps: List<Assignment>, take outcome: Expr) -> List<Text> {
  start = Clock.monotonic()
  text = "{simplify_routine(routine(steps, outcome))}"
  if Clock.monotonic() - start > 2s { panic("simplifying took over two seconds") }
  text.lines().map(line => "{line}")
}

fn main() {
  x = word("x", 32)
  round = assign("x", h([x, x]))
  if timed_lines(List.filled(3_000, round), x)
      != List<Text>.filled(2_999, "x = h(x, x)") + ["h(x, x)"] {
    panic("each round has the name x")
  }

  // The result reads every value of `x`, so only the last can have that name.
  saving = List.filled_by(6_000, i => if i % 2 == 0 { round } else { assign("saved{i / 2}", x) })
  lines = timed_lines(saving, h(List.filled_by(3_000, i => word("saved{i}", 32)) + [x]))
  if lines[0] != "x_1 = h(x, x)" or lines[2_999] != "x = h(x_2999, x_2999)" {
    panic("the others have new names")
  }
}
