// What it means for one expression to undo another. Nothing here is compiled.

import ./direct { is_direct, is_direct_at }
import ./expr { Expr }
import ./lemmas { ignores_other_words }
import ./meaning {
  WordBit, World, bit_of, has_name, has_same_value, has_word, has_word_width, is_valid,
  is_well_formed, is_within, width_of, words_match,
}
import ./probing { cleared, with_only }
import ./routine { Routine }
import ./routine_widths { RoutineRefusal, blames_its_part }
import ./substitution {
  assigned, is_assignment, substituted, substitution_holds, words_after_substitution,
}
import ./widths { Refusal, blames_a_mismatch, blames_a_word }
import ./writing_out {
  both, has_input, inputs_of, is_valid_routine, uses, whole, whole_part, writes_out,
}

// Whether `backward` can be run on the result of `forward`, and compared with its input.
pub spec fn fit_together(backward: Expr, forward: Expr, input: Text, output: Text) -> Bool {
  is_valid(forward)
    and can_follow(backward, forward, output)
    and has_word(forward, input, width_of(backward))
    and has_name(backward, output)
    and (input == output or not has_name(backward, input))
}

// Whether `backward` is valid, and each of its words is as wide as what `forward` leaves in it.
pub spec fn can_follow(backward: Expr, forward: Expr, output: Text) -> Bool {
  is_valid(backward) and every name: Text {
    every width: Int {
      not leaves(forward, output, name, width) or has_word_width(backward, name, width)
    }
  }
}

// Whether there's such a word once the result of `forward` has been put in `output`.
pub spec fn leaves(forward: Expr, output: Text, name: Text, width: Int) -> Bool {
  if name == output { width == width_of(forward) } else { has_word(forward, name, width) }
}

// This is `is_justified`, except that a word's other width may come from `forward`.
pub spec fn is_justified_after(
  refusal: Refusal,
  backward: Expr,
  forward: Expr,
  output: Text,
) -> Bool {
  if refusal.problem is :word_width_differs(name, elsewhere, _) {
    is_well_formed(backward)
      and blames_a_word(refusal, backward)
      and (has_word(backward, name, elsewhere) or leaves(forward, output, name, elsewhere))
  } else {
    blames_a_mismatch(refusal, backward)
  }
}

// These three say the same of routines, and go by their inputs.
pub spec fn routines_fit(backward: Routine, forward: Routine, input: Text, output: Text) -> Bool {
  is_valid_routine(forward)
    and is_valid_routine(backward)
    and (every name: Text {
      every width: Int {
        every other: Int {
          not (has_input(backward, name, width) and routine_leaves(forward, output, name, other))
            or width == other
        }
      }
    })
    and has_input(forward, input, width_of(backward.result))
    and has_input_named(backward, output)
    and (input == output or not has_input_named(backward, input))
}

pub spec fn routine_leaves(forward: Routine, output: Text, name: Text, width: Int) -> Bool {
  if name == output { width == width_of(forward.result) } else { has_input(forward, name, width) }
}

pub spec fn is_justified_after_routine(
  refused: RoutineRefusal,
  backward: Routine,
  forward: Routine,
  output: Text,
) -> Bool {
  blames_its_part(refused, backward)
    and (refused.refusal.problem is not :word_width_differs(name, elsewhere, here)
      or uses(backward, name, elsewhere)
      or (has_input(backward, name, here) and routine_leaves(forward, output, name, elsewhere)))
}

pub spec fn has_input_named(routine: Routine, name: Text) -> Bool {
  any width: Int { has_input(routine, name, width) }
}

// Whether working out `forward` and then `backward` always gives all of the word `input`.
pub spec fn always_restores(backward: Expr, forward: Expr, input: Text, output: Text) -> Bool {
  has_word_width(forward, input, width_of(backward)) and every before: World {
    every after: World {
      if is_assignment(before, output, forward, after) {
        every i in 0..width_of(backward) {
          bit_of(backward, i, after) == before.words.has(WordBit { name: input, index: i })
        }
      }
    }
  }
}

// Whether some input comes back with this bit wrong, whatever the opaque operations do.
pub spec fn can_lose(backward: Expr, forward: Expr, input: Text, output: Text, bit: Int) -> Bool {
  0 <= bit < width_of(backward) and every world: World {
    any before: World {
      before.results == world.results and is_lost_in(before, backward, forward, input, output, bit)
    }
  }
}

pub spec fn is_lost_in(
  before: World,
  backward: Expr,
  forward: Expr,
  input: Text,
  output: Text,
  bit: Int,
) -> Bool {
  opaque

  bit_of(backward, bit, assigned(before, output, forward))
    != before.words.has(WordBit { name: input, index: bit })
}

// Whether the bit takes an opaque step, and each bit that takes none always comes back.
pub spec fn is_left_open(
  backward: Expr,
  forward: Expr,
  input: Text,
  output: Text,
  bit: Int,
) -> Bool {
  0 <= bit < width_of(backward)
    and (not is_direct(forward)
      or (not is_direct_at(backward, bit) and every i in 0..width_of(backward) {
        every before: World {
          not is_direct_at(backward, i)
            or not is_lost_in(before, backward, forward, input, output, i)
        }
      }))
}

// Two inputs that differ in the bit get the same answer, so it's wrong for one of them.
pub proof fn dropped_bit_is_lost(
  backward: Expr,
  forward: Expr,
  input: Text,
  output: Text,
  index: Int,
) {
  spec bit = WordBit { name: input, index }

  require is_well_formed(backward), has_word_width(backward, output, width_of(forward))
  require input == output or not has_name(backward, input), 0 <= index < width_of(backward)
  require every world: World {
    has_same_value(forward, cleared(world), forward, with_only(bit, world))
  }

  claim can_lose(backward, forward, input, output, index)

  prove every world: World {
    is_lost_in(cleared(world), backward, forward, input, output, index)
      or is_lost_in(with_only(bit, world), backward, forward, input, output, index)
  } by {
    spec here = assigned(cleared(world), output, forward)
    spec there = assigned(with_only(bit, world), output, forward)
    ignores_other_words(backward, input, here, there)
  }
}

pub spec fn difference_of(a: Expr, b: Expr) -> Expr {
  :bitwise(:bit_xor, Frozen.of(a), Frozen.of(b))
}

// An expression with the words that a round trip reads: the inputs of both, apart from `output`.
pub spec fn words_of_trip(backward: Routine, forward: Routine, output: Text) -> Expr {
  both(inputs_of(forward), substituted(inputs_of(backward), output, whole(forward)))
}

// Routines that fit together still do when they're written out, but for inputs that aren't needed.
pub proof fn round_trip_writes_out(backward: Routine, forward: Routine, input: Text, output: Text) {
  require routines_fit(backward, forward, input, output)

  spec scope = words_of_trip(backward, forward, output)
  spec value = whole(forward)
  spec width = width_of(backward.result)
  claim words_match(scope, scope)
    and has_word(scope, input, width)
    and 1 <= width <= Int.max_value()
  claim is_well_formed(value) and has_word_width(value, input, width)
  claim is_well_formed(whole(backward)) and width_of(whole(backward)) == width
  claim width_of(substituted(whole(backward), output, value)) == width
  claim has_word_width(whole(backward), output, width_of(value))
  claim input == output or not has_name(whole(backward), input)
  claim every at in 0..forward.assignments.size + 1 {
    is_well_formed(whole_part(forward, at)) and is_within(whole_part(forward, at), scope)
  }

  claim every at in 0..backward.assignments.size + 1 {
    is_well_formed(substituted(whole_part(backward, at), output, value))
      and is_within(substituted(whole_part(backward, at), output, value), scope)
  } by {
    substitution_holds(whole_part(backward, at), output, value)
  }

  writes_out(forward)
  writes_out(backward)
  inputs_fit(backward, forward, input, output)
  joins_words(inputs_of(forward), inputs_of(backward), output, value)
  substitution_holds(whole(backward), output, value)
}

proof fn inputs_fit(backward: Routine, forward: Routine, input: Text, output: Text) {
  require routines_fit(backward, forward, input, output)

  spec (first, second) = (inputs_of(forward), inputs_of(backward))
  spec width = width_of(backward.result)
  claim 1 <= width <= Int.max_value() and has_word(first, input, width)
  claim has_word_width(second, output, width_of(forward.result))
  claim input == output or not has_name(second, input)
  claim every name: Text {
    every its_width: Int {
      name == output
        or not has_word(first, name, its_width)
        or has_word_width(second, name, its_width)
    }
  }

  writes_out(forward)
  writes_out(backward)
  prove routine_leaves(forward, output, output, width_of(forward.result))
}

// `first` and `second` have the inputs of the forward and the backward routine.
proof fn joins_words(first: Expr, second: Expr, output: Text, value: Expr) {
  require words_match(first, first), words_match(second, second), is_within(value, first)
  require every name: Text {
    every width: Int {
      name == output or not has_word(first, name, width) or has_word_width(second, name, width)
    }
  }

  spec scope = both(first, substituted(second, output, value))
  claim words_match(scope, scope) and is_within(first, scope)
  claim every name: Text {
    every width: Int {
      name == output or not has_word(second, name, width) or has_word(scope, name, width)
    }
  }

  prove every name: Text {
    every width: Int {
      has_word(scope, name, width)
        == (has_word(first, name, width) or (name != output and has_word(second, name, width)))
    }
  } by {
    words_after_substitution(second, output, value, name, width)
  }
}
