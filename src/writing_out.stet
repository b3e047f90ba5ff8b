// What a routine means, in terms of expressions. Nothing here is compiled.

import ./expr { Expr }
import ./meaning { has_word, is_well_formed, width_of }
import ./routine { Assignment, Routine }
import ./substitution { substituted }

// Replaces each assigned word with its expression, from the last assignment back.
pub spec fn written_out(expr: Expr, assignments: [Assignment]) -> Expr {
  last = assignments.last() else return expr
  written_out(substituted(expr, last.name, last.value), assignments[..assignments.size - 1])
}

pub spec fn whole(routine: Routine) -> Expr { written_out(routine.result, routine.assignments) }

// The expression of the assignment at this position, or the result, which comes after them all.
pub spec fn part_of(routine: Routine, at: Int) -> Expr {
  if 0 <= at < routine.assignments.size { routine.assignments[at].value } else { routine.result }
}

// Whether every node's widths match, needed or not, and each name has one width.
pub spec fn is_valid_routine(routine: Routine) -> Bool {
  has_well_formed_parts(routine) and every name: Text {
    every width: Int {
      every other: Int {
        not (uses(routine, name, width) and uses(routine, name, other)) or width == other
      }
    }
  }
}

pub spec fn has_well_formed_parts(routine: Routine) -> Bool {
  every at in 0..routine.assignments.size + 1 { is_well_formed(part_of(routine, at)) }
}

// Whether any part reads or assigns a word with this name and width.
pub spec fn uses(routine: Routine, name: Text, width: Int) -> Bool {
  any at in 0..routine.assignments.size + 1 { uses_at(routine, at, name, width) }
}

pub spec fn uses_at(routine: Routine, at: Int, name: Text, width: Int) -> Bool {
  has_word(part_of(routine, at), name, width)
    or (assigns_at(routine, at, name) and width_of(part_of(routine, at)) == width)
}

pub spec fn assigns_at(routine: Routine, at: Int, name: Text) -> Bool {
  0 <= at < routine.assignments.size and routine.assignments[at].name == name
}

// Whether any part, needed or not, reads this word before it's assigned.
pub spec fn has_input(routine: Routine, name: Text, width: Int) -> Bool {
  any at in 0..routine.assignments.size + 1 { has_input_at(routine, at, name, width) }
}

pub spec fn has_input_at(routine: Routine, at: Int, name: Text, width: Int) -> Bool {
  has_word(part_of(routine, at), name, width)
    and every earlier in 0..at { not assigns_at(routine, earlier, name) }
}
