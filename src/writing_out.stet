// What a routine means, in terms of expressions. Nothing here is compiled.

import ./expr { Expr }
import ./lemmas { is_same_step }
import ./meaning {
  has_call, has_word, is_valid, is_well_formed, is_within, operands_of, width_of, words_match,
}
import ./routine { Assignment, Routine }
import ./substitution { substituted, substitution_holds, words_after_substitution }

// Replaces each assigned word with its expression, from the last assignment back.
pub spec fn written_out(expr: Expr, assignments: [Assignment]) -> Expr {
  last = assignments.last() else return expr
  written_out(substituted(expr, last.name, last.value), assignments[..assignments.size - 1])
}

pub spec fn whole(routine: Routine) -> Expr { written_out(routine.result, routine.assignments) }

// The expression of the assignment at this position, or the result, which comes after them all.
pub spec fn part_of(routine: Routine, at: Int) -> Expr {
  if 0 <= at < routine.assignments.size { routine.assignments[at].value } else { routine.result }
}

pub spec fn whole_part(routine: Routine, at: Int) -> Expr {
  written_out(part_of(routine, at), routine.assignments[..at.clamp(0, routine.assignments.size)])
}

// An expression whose words are the routine's inputs, needed or not. Its value doesn't matter.
pub spec fn inputs_of(routine: Routine) -> Expr {
  parts_below(routine, routine.assignments.size + 1)
}

pub spec fn parts_below(routine: Routine, count: Int) -> Expr {
  claim every name: Text {
    every width: Int {
      has_word(result, name, width)
        == any at in 0..count { has_word(whole_part(routine, at), name, width) }
    }
  }

  if count <= 0 { return :concat(Frozen.of([])) }
  both(parts_below(routine, count - 1), whole_part(routine, count - 1))
}

// An expression with the words of these two.
pub spec fn both(a: Expr, b: Expr) -> Expr { :bitwise(:bit_xor, Frozen.of(a), Frozen.of(b)) }

// Whether every node's widths match, needed or not, and each name has one width.
pub spec fn is_valid_routine(routine: Routine) -> Bool {
  has_well_formed_parts(routine) and every name: Text {
    every width: Int {
      every other: Int {
        not (uses(routine, name, width) and uses(routine, name, other)) or width == other
      }
    }
  }
}

pub spec fn has_well_formed_parts(routine: Routine) -> Bool {
  every at in 0..routine.assignments.size + 1 { is_well_formed(part_of(routine, at)) }
}

// Whether any part reads or assigns a word with this name and width.
pub spec fn uses(routine: Routine, name: Text, width: Int) -> Bool {
  any at in 0..routine.assignments.size + 1 { uses_at(routine, at, name, width) }
}

pub spec fn uses_at(routine: Routine, at: Int, name: Text, width: Int) -> Bool {
  has_word(part_of(routine, at), name, width)
    or (assigns_at(routine, at, name) and width_of(part_of(routine, at)) == width)
}

pub spec fn assigns_at(routine: Routine, at: Int, name: Text) -> Bool {
  0 <= at < routine.assignments.size and routine.assignments[at].name == name
}

pub spec fn assigns(assignments: [Assignment], name: Text, width: Int) -> Bool {
  any assignment in assignments {
    assignment.name == name and width_of(assignment.value) == width
  }
}

// Whether any part, needed or not, has an opaque operation with this name.
pub spec fn calls(routine: Routine, name: Text) -> Bool {
  any at in 0..routine.assignments.size + 1 { has_call(part_of(routine, at), name) }
}

// Whether any part, needed or not, reads this word before it's assigned.
pub spec fn has_input(routine: Routine, name: Text, width: Int) -> Bool {
  any at in 0..routine.assignments.size + 1 { has_input_at(routine, at, name, width) }
}

pub spec fn has_input_at(routine: Routine, at: Int, name: Text, width: Int) -> Bool {
  has_word(part_of(routine, at), name, width)
    and every earlier in 0..at { not assigns_at(routine, earlier, name) }
}

// A routine with no assignments is no more than its result.
pub proof fn is_its_result(routine: Routine) {
  require routine.assignments.size == 0
  claim whole(routine) == routine.result and is_valid_routine(routine) == is_valid(routine.result)
  claim every name: Text {
    every width: Int {
      has_input(routine, name, width) == has_word(routine.result, name, width)
        and has_input_at(routine, 0, name, width) == has_word(routine.result, name, width)
        and uses(routine, name, width) == has_word(routine.result, name, width)
        and uses_at(routine, 0, name, width) == has_word(routine.result, name, width)
    }
  }
}

// Writing out any node but a word only changes its operands.
pub proof fn operands_written_out(expr: Expr, assignments: [Assignment]) {
  spec made = written_out(expr, assignments)
  claim if expr is not :word(_, _) {
    is_same_step(expr, made)
      and operands_of(made).size == operands_of(expr).size
      and every at, operand in operands_of(expr) {
        operands_of(made)[at] == written_out(operand, assignments)
      }
  }

  if assignments.last() is some(last) {
    operands_written_out(
      substituted(expr, last.name, last.value),
      assignments[..assignments.size - 1],
    )
  }
}

// Each part of a valid routine is valid when it's written out, and then reads nothing but inputs.
pub proof fn writes_out(routine: Routine) {
  require is_valid_routine(routine)

  spec inputs = inputs_of(routine)
  spec count = routine.assignments.size
  claim every at in 0..count + 1 {
    is_well_formed(whole_part(routine, at)) and is_within(whole_part(routine, at), inputs)
  }

  claim every at in 0..count {
    width_of(whole_part(routine, at)) == width_of(part_of(routine, at))
  }

  claim whole(routine) == whole_part(routine, count)
    and width_of(whole(routine)) == width_of(routine.result)
  claim words_match(inputs, inputs)
  claim every name: Text {
    every width: Int {
      has_word(inputs, name, width) == has_input(routine, name, width)
    }
  }

  prove every at in 0..count + 1 {
    is_well_formed(whole_part(routine, at))
      and width_of(whole_part(routine, at)) == width_of(part_of(routine, at))
  } by {
    keeps_widths(part_of(routine, at), routine, at)
  }

  prove every name: Text {
    every width: Int {
      every at in 0..count + 1 {
        (not has_word(whole_part(routine, at), name, width) or has_input(routine, name, width))
          and (not has_input_at(routine, at, name, width)
            or has_word(whole_part(routine, at), name, width))
      }
    }
  } by {
    reads_inputs(part_of(routine, at), routine, at, name, width)
  }

  prove every name: Text {
    every width: Int {
      not has_input(routine, name, width) or uses(routine, name, width)
    }
  }
}

proof fn keeps_widths(expr: Expr, routine: Routine, count: Int) {
  require is_valid_routine(routine), is_well_formed(expr), 0 <= count <= routine.assignments.size
  require every name: Text {
    every width: Int {
      not has_word(expr, name, width) or uses(routine, name, width)
    }
  }

  decreases count

  spec made = written_out(expr, routine.assignments[..count])
  claim is_well_formed(made) and width_of(made) == width_of(expr)

  if count > 0 {
    spec last = routine.assignments[count - 1]
    prove uses_at(routine, count - 1, last.name, width_of(last.value))

    substitution_holds(expr, last.name, last.value)
    keeps_widths(substituted(expr, last.name, last.value), routine, count - 1)
  }
}

proof fn reads_inputs(expr: Expr, routine: Routine, count: Int, name: Text, width: Int) {
  require 0 <= count <= routine.assignments.size
  decreases count

  spec made = written_out(expr, routine.assignments[..count])
  spec reads_it = has_word(expr, name, width)
    and every earlier in 0..count { not assigns_at(routine, earlier, name) }
  claim not reads_it or has_word(made, name, width)
  claim not has_word(made, name, width)
    or reads_it
    or any at in 0..count { has_input_at(routine, at, name, width) }

  if count > 0 {
    spec last = routine.assignments[count - 1]
    words_after_substitution(expr, last.name, last.value, name, width)
    reads_inputs(substituted(expr, last.name, last.value), routine, count - 1, name, width)
  }
}
