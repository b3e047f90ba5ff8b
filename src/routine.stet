// Code as it's written: a run of assignments, and then a result.

import ./expr { Expr }
import ./writing_out { part_of }

pub data Assignment { name: Text, value: Expr }

// A word means the latest earlier assignment to its name, and is an input if there's none. Any
// routine can be built, and its widths are checked when it's used.
pub data Routine { assignments: List<Assignment>, result: Expr }

pub fn Routine.of(take expr: Expr) -> Routine { Routine { assignments: [], result: expr } }

// The expression of the assignment at this position, or the result, which comes after them all.
pub fn Routine.part(self, at: Int) -> read Expr {
  require 0 <= at <= @assignments.size
  claim result == part_of(self, at)

  if at < @assignments.size { @assignments[at].value } else { @result }
}

pub Assignment is Shown {
  fn text(self) -> Text { "{@name} = {@value}" }
}

pub Routine is Shown {
  fn text(self) -> Text { "{lines(@assignments)}{@result}" }
}

// A line for each assignment, with its line break.
pub fn lines(assignments: [Assignment]) -> Text {
  assignments.map(assignment => "{assignment}\n").join("")
}
