// Simplified answers, as they're printed.

import bittrace { Assignment, Expr, routine, simplify, simplify_routine }

pub fn tidy(expr: Expr) -> Text { "{simplify(expr)}" }

// It's all on one line, with `;` after each assignment.
pub fn tidy_routine(assignments: [Assignment], outcome: Expr) -> Text {
  "{simplify_routine(routine(copy assignments, outcome))}".replace("\n", "; ")
}
