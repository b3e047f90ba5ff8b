// Code as it's written: a run of assignments, and then a result.

import ./expr { Expr }
import ./meaning { has_call, operands_of }
import ./writing_out { calls, part_of }

pub data Assignment { name: Text, value: Expr }

// A word means the latest earlier assignment to its name, and is an input if there's none. Any
// routine can be built, and its widths are checked when it's used.
pub data Routine { assignments: List<Assignment>, result: Expr }

pub fn Routine.of(take expr: Expr) -> Routine { Routine { assignments: [], result: expr } }

// The expression of the assignment at this position, or the result, which comes after them all.
pub fn Routine.part(self, at: Int) -> read Expr {
  require 0 <= at <= @assignments.size
  claim result == part_of(self, at)

  if at < @assignments.size { @assignments[at].value } else { @result }
}

// The names of its opaque operations, needed or not.
pub fn Routine.operation_names(self) -> Set<Text> {
  claim every name: Text { not calls(self, name) or result.has(name) }

  var names = Set<Text>()
  for at in 0..@assignments.size + 1 { add_operation_names(@part(at), edit names) }
  names
}

fn add_operation_names(expr: Expr, edit names: Set<Text>) {
  claim every name: Text {
    names.has(name) == ((old names).has(name) or has_call(expr, name))
  }

  for at, operand in expr.operands() {
    invariant every name: Text {
      names.has(name)
        == ((old names).has(name) or any done in 0..at { has_call(operands_of(expr)[done], name) })
    }

    add_operation_names(operand, edit names)
  }

  if expr is :opaque(name, _, _) { names.add(name) }
}

pub Assignment is Shown {
  fn text(self) -> Text { "{@name} = {@value}" }
}

pub Routine is Shown {
  fn text(self) -> Text { "{lines(@assignments)}{@result}" }
}

// A line for each assignment, with its line break.
pub fn lines(assignments: [Assignment]) -> Text {
  assignments.map(assignment => "{assignment}\n").join("")
}
