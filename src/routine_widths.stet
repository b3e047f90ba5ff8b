// Checks a routine's widths, and finds the part at fault when they don't match.

import ./expr { Expr }
import ./meaning { has_name, has_word, is_well_formed, width_of }
import ./routine { Routine }
import ./widths { Refusal, Widths, blames_a_mismatch, blames_a_word, checked_width, collect_words }
import ./writing_out {
  assigns_at, has_input, has_input_at, has_well_formed_parts, is_valid_routine, part_of, uses,
  uses_at,
}

// Assignments are counted from 0.
pub type Part = assignment(Int) | result

// The refusal's path starts at the part's expression.
pub data RoutineRefusal { part: Part, refusal: Refusal }

pub RoutineRefusal is Shown {
  fn text(self) -> Text {
    match @part {
      :assignment(at) => "in assignment {at}, {@refusal}"
      :result => "in the result, {@refusal}"
    }
  }
}

// Returns the width of the result, and those of the inputs in the order that they're first read.
pub fn check(routine: Routine) -> Widths fails RoutineRefusal {
  claim succeeds == is_valid_routine(routine)
  claim if succeeds {
    result.width == width_of(routine.result) and lists_inputs(result.words, routine)
  }

  claim if fails refusal { is_justified_in(refusal, routine) }

  check_given(routine, Map())
}

// An input that's in `given` also has to have the width that it has there. Names are compared with
// each other last, so that one is only blamed if nothing else is wrong.
pub fn check_given(routine: Routine, given: Map<Text, Int>) -> Widths fails RoutineRefusal {
  claim succeeds == (is_valid_routine(routine) and accepts(routine, given))
  claim if succeeds {
    result.width == width_of(routine.result) and lists_inputs(result.words, routine)
  }

  claim if fails refused { is_justified_given(refused, routine, given) }

  widths = part_widths(routine)
  var names = Names { expected: given }
  for at, width in widths {
    invariant names.are_of(routine, at, given)

    names.add_part(routine, at, width, proof_only(given)) catch refusal {
      fail refusal_in(routine, at, refusal)
    }
  }

  Widths { width: widths[routine.assignments.size], words: names.inputs }
}

fn part_widths(routine: Routine) -> List<Int> fails RoutineRefusal {
  claim succeeds == has_well_formed_parts(routine)
  claim if fails refused { blames_first_mismatch(refused, routine) }
  claim if succeeds {
    result.size == routine.assignments.size + 1
      and every at, width in result { width == width_of(part_of(routine, at)) }
  }

  var widths = List<Int>()
  for at in 0..routine.assignments.size + 1 {
    widths.push(checked_width(routine.part(at)) catch inner { fail refusal_in(routine, at, inner) })
  }

  widths
}

fn refusal_in(routine: Routine, at: Int, take refusal: Refusal) -> RoutineRefusal {
  RoutineRefusal {
    part: if at < routine.assignments.size { :assignment(at) } else { :result },
    refusal,
  }
}

// The widths of the names that have been `used` so far, and of the `inputs` among them. `expected`
// also has the given names that haven't been used yet.
type Names {
  expected: Map<Text, Int>,
  used: Map<Text, Int> = Map(),
  inputs: Map<Text, Int> = Map(),
}

fn Names.add_part(
  edit self,
  routine: Routine,
  at: Int,
  width: Int,
  given: ProofOnly<Map<Text, Int>>,
) fails Refusal {
  proved require 0 <= at <= routine.assignments.size and width == width_of(part_of(routine, at))
  proved require has_well_formed_parts(routine) and @are_of(routine, at, given)
  claim if succeeds { @are_of(routine, at + 1, given) }
  claim if fails refusal {
    blames_a_name(refusal, routine, at) and has_other_width(refusal, routine, given)
  }

  // A name that has been used is an input, unless it was assigned first.
  prove every name: Text {
    every found: Int {
      if @used.get(name) == found {
        @inputs.get(name) == found or any earlier in 0..at { assigns_at(routine, earlier, name) }
      }
    }
  }

  prove every name: Text {
    every earlier in 0..at { not assigns_at(routine, earlier, name) or @used.has(name) }
  } by {
    prove not assigns_at(routine, earlier, name)
      or uses_at(routine, earlier, name, width_of(part_of(routine, earlier)))
  }

  @read(routine.part(at))
  assignment = routine.assignments.get(at) else return
  known = @used.get_or_insert(assignment.name, width)
  if known != width {
    problem: widths.Problem = :word_width_differs(assignment.name, known, width)
    fail Refusal { path: [], node: assignment.value, problem }
  }

  @expected[assignment.name] = width
}

fn Names.read(edit self, expr: Expr) fails Refusal {
  claim if fails refusal {
    blames_a_word(refusal, expr)
      and refusal.problem is :word_width_differs(name, elsewhere, _)
      and ((old @expected).get(name) == elsewhere or has_word(expr, name, elsewhere))
  }

  claim if succeeds {
    every name: Text {
      (every width: Int {
        not has_word(expr, name, width)
          or (@expected.get(name) == width and ((old @expected).get(name) else width) == width)
      })
        and (has_name(expr, name) or @expected.get(name) == (old @expected).get(name))
        and if has_name(expr, name) and not (old @used).has(name) {
          @used.get(name) == @expected.get(name) and @inputs.get(name) == @expected.get(name)
        } else {
          @used.get(name) == (old @used).get(name) and @inputs.get(name) == (old @inputs).get(name)
        }
    }
  }

  collect_words(expr, edit @expected)

  // It's walked again since `expected` doesn't tell which of the given names it reads.
  var words = Map<Text, Int>()
  collect_words(expr, edit words)
  prove every name: Text { words.has(name) == has_name(expr, name) } by {
    prove if words.get(name) is some(width) { has_word(expr, name, width) }
  }

  prove every name: Text {
    if (old @expected).get(name) is some(width) { @expected.get(name) == width }
  }

  prove every name: Text {
    if @expected.get(name) is some(width) {
      (old @expected).get(name) == width or has_word(expr, name, width)
    }
  }

  for name, width in words {
    invariant every other: Text {
      if words.has(other) and not _rest.has(other) and not (old @used).has(other) {
        @used.get(other) == words.get(other) and @inputs.get(other) == words.get(other)
      } else {
        @used.get(other) == (old @used).get(other)
          and @inputs.get(other) == (old @inputs).get(other)
      }
    }

    if @used.has(name) { continue }
    @used[name] = width
    @inputs[name] = width
  }
}

// Whether they're those of the first `count` parts.
spec fn Names.are_of(self, routine: Routine, count: Int, given: Map<Text, Int>) -> Bool {
  every name: Text {
    @expected.get(name) == (@used.get(name) else given.get(name)) and every width: Int {
      (@used.get(name) == width) == (any at in 0..count { uses_at(routine, at, name, width) })
        and (@inputs.get(name) == width)
          == (any at in 0..count { has_input_at(routine, at, name, width) })
        and (@inputs.get(name) != width or not given.has(name) or given.get(name) == width)
    }
  }
}

// Whether the map has just the routine's inputs.
pub spec fn lists_inputs(words: Map<Text, Int>, routine: Routine) -> Bool {
  every name: Text {
    every width: Int {
      (words.get(name) == width) == has_input(routine, name, width)
    }
  }
}

pub spec fn accepts(routine: Routine, given: Map<Text, Int>) -> Bool {
  every name: Text {
    every width: Int {
      not has_input(routine, name, width) or not given.has(name) or given.get(name) == width
    }
  }
}

// A name is only blamed if nothing else is wrong, and if it does have the other width somewhere.
pub spec fn is_justified_in(refused: RoutineRefusal, routine: Routine) -> Bool {
  blames_its_part(refused, routine)
    and (refused.refusal.problem is not :word_width_differs(name, elsewhere, _)
      or uses(routine, name, elsewhere))
}

pub spec fn is_justified_given(
  refused: RoutineRefusal,
  routine: Routine,
  given: Map<Text, Int>,
) -> Bool {
  blames_its_part(refused, routine) and has_other_width(refused.refusal, routine, given)
}

pub spec fn has_other_width(refusal: Refusal, routine: Routine, given: Map<Text, Int>) -> Bool {
  refusal.problem is not :word_width_differs(name, elsewhere, here)
    or uses(routine, name, elsewhere)
    or (has_input(routine, name, here) and given.get(name) == elsewhere)
}

pub spec fn blames_its_part(refused: RoutineRefusal, routine: Routine) -> Bool {
  blames_first_mismatch(refused, routine)
    or (has_well_formed_parts(routine)
      and has_part(routine, refused.part)
      and blames_a_name(refused.refusal, routine, position_of(refused.part, routine)))
}

pub spec fn blames_first_mismatch(refused: RoutineRefusal, routine: Routine) -> Bool {
  at = position_of(refused.part, routine)
  has_part(routine, refused.part)
    and blames_a_mismatch(refused.refusal, part_of(routine, at))
    and every earlier in 0..at { is_well_formed(part_of(routine, earlier)) }
}

// It blames a word that the part reads, or else its whole expression for the name that it's given.
pub spec fn blames_a_name(refusal: Refusal, routine: Routine, at: Int) -> Bool {
  blames_a_word(refusal, part_of(routine, at))
    or (refusal.problem is :word_width_differs(name, elsewhere, here)
      and assigns_at(routine, at, name)
      and refusal.path.size == 0
      and refusal.node == part_of(routine, at)
      and here == width_of(refusal.node)
      and here != elsewhere)
}

pub spec fn has_part(routine: Routine, part: Part) -> Bool {
  part is not :assignment(at) or 0 <= at < routine.assignments.size
}

pub spec fn position_of(part: Part, routine: Routine) -> Int {
  if part is :assignment(at) { at } else { routine.assignments.size }
}
