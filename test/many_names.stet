// Simplifying 3,000 assignments that are all kept takes under two seconds, printing included,
// whether or not they can all have their names.

import bittrace { Assignment, Expr, assign, routine, simplify_routine, word }
import /tests/common { h }
import ./measures { timed }

fn timed_lines(steps: [Assignment], outcome: Expr) -> List<Text> {
  text = timed("simplifying", 2s, () => "{simplify_routine(routine(copy steps, outcome))}")
  text.lines().map(line => "{line}")
}

fn main() {
  x = word("x", 32)
  round = assign("x", h([x, x]))
  if timed_lines(List.filled(3_000, round), x)
      != List<Text>.filled(2_999, "x = h(x, x)") + ["h(x, x)"] {
    panic("each round has the name x")
  }

  // The result reads every value of `x`, so only the last can have that name.
  saving = List.filled_by(6_000, i => if i % 2 == 0 { round } else { assign("saved{i / 2}", x) })
  lines = timed_lines(saving, h(List.filled_by(3_000, i => word("saved{i}", 32)) + [x]))
  if lines[0] != "x_1 = h(x, x)" or lines[2_999] != "x = h(x_2999, x_2999)" {
    panic("the others have new names")
  }
}
