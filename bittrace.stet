// Simplifies trees of shifts, masks, slices and concatenations, by tracing where each bit of the
// result comes from.

pub module

import big { Nat }
import ./src/bit_map
import ./src/direct { is_direct, only_moves_bits }
import ./src/expr as tree
import ./src/listing { has_new_names, has_own_or_new_names }
import ./src/mapping
import ./src/meaning { is_equivalent, is_valid, is_within, width_of }
import ./src/round_trip { always_restores, can_lose, fit_together, is_left_open, routines_fit }
import ./src/routine as code
import ./src/routine_forms
import ./src/routine_widths { is_justified_in }
import ./src/tidy { is_tidy }
import ./src/tracer
import ./src/undo
import ./src/unused { are_ranges_of, ignores, misses_none }
import ./src/widths { is_justified }
import ./src/writing_out { inputs_of, is_valid_routine, whole }

// Build one with the functions below and with its methods, such as `shift_right` and `bit_and`.
pub type Expr = tree.Expr
pub type Bitwise = tree.Bitwise
pub type Shift = tree.Shift
pub type Extension = tree.Extension

// Assignments, and then a result. Build one with `routine` and `assign`.
pub type Routine = code.Routine
pub type Assignment = code.Assignment

// Why an expression was refused, and at which node.
pub type Refusal = widths.Refusal
pub type Problem = widths.Problem

// The same for a routine, with the part that it's in.
pub type RoutineRefusal = routine_widths.RoutineRefusal
pub type Part = routine_widths.Part

// Where each bit of a result comes from.
pub type BitMap = bit_map.BitMap
pub type Field = bit_map.Field
pub type Origin = bit_map.Origin
pub type Bits = bit_map.Bits

// What `unused_bits` and `undoes` report.
pub type UnusedBits = unused.UnusedBits
pub type Verdict = undo.Verdict
pub type UndoRefusal = undo.UndoRefusal
pub type RoutineUndoRefusal = undo.RoutineUndoRefusal

// Only claims use these.
pub type World = meaning.World
pub type WordBit = meaning.WordBit
pub type ResultBit = meaning.ResultBit

// An input. Every word with this name is the same input.
pub fn word(name: Str, width: Int) -> Expr { :word(name, width) }

pub fn constant(value: u64, width: Int) -> Expr { :constant(Nat.from_u64(value), width) }

// A constant whose value needs more than 64 bits.
pub fn wide_constant(take value: Nat, width: Int) -> Expr { :constant(value, width) }

// Puts the parts side by side, with the first one highest.
pub fn concat(take parts: List<Expr>) -> Expr { :concat(Frozen.of(parts)) }

// An operation that this package doesn't look into, such as an addition or a table lookup. It has
// to be a function: the same name, width and operand values always give the same result.
pub fn opaque(name: Str, take operands: List<Expr>, width: Int) -> Expr {
  :opaque(name, Frozen.of(operands), width)
}

// Checks that all the widths in an expression match, and returns the width of its result.
pub fn check(expr: Expr) -> Int fails Refusal {
  claim succeeds == is_valid(expr)
  claim if succeeds { result == width_of(expr) }
  claim if fails refusal { is_justified(refusal, expr) }

  widths.check(expr).width
}

// Traces each bit of the result to a constant, an input bit or an opaque operation.
pub fn map_bits(expr: Expr) -> BitMap fails Refusal {
  claim succeeds == is_valid(expr)
  claim if succeeds {
    result.describes(expr) and result.names_bits_of(expr) and result.is_joined()
  }

  claim if succeeds {
    result.traces_moved_bits(expr) and result.assignments.is_empty()
  }

  claim if succeeds and only_moves_bits(expr) { result.has_no_opaque_field() }
  claim if fails refusal { is_justified(refusal, expr) }

  _ = widths.check(expr)
  mapping.unshared(tracer.trace(expr).wiring)
}

// Returns a compact expression with the same width and value. Expressions that only move, flip or
// fix bits get the same one whenever they're equal, which proved.stet shows.
pub fn simplify(expr: Expr) -> Expr fails Refusal {
  claim succeeds == is_valid(expr)
  claim if succeeds {
    is_valid(result) and is_within(result, expr) and is_equivalent(result, expr)
  }

  claim if succeeds { is_tidy(result) }
  claim if fails refusal { is_justified(refusal, expr) }

  _ = widths.check(expr)
  tracer.trace(expr).answer(:trees).expr
}

// Returns the input bits that the result never reads. The words come in the order that they first
// appear, and each one's bits from the lowest up. An opaque node counts as reading all its
// operands.
pub fn unused_bits(expr: Expr) -> List<UnusedBits> fails Refusal {
  claim succeeds == is_valid(expr)
  claim if succeeds { ignores(expr, result) and are_ranges_of(result, expr) }
  claim if succeeds and is_direct(expr) { misses_none(result, expr, expr) }
  claim if fails refusal { is_justified(refusal, expr) }

  unused.find(expr, widths.check(expr).words)
}

// Says whether `backward` always gives back the word `input` of `forward`, when its own word
// `output` holds the result of `forward`. The two names may be the same. Any other word, such as a
// key, has one value in both expressions.
pub fn undoes(backward: Expr, forward: Expr, input: Str, output: Str) -> Verdict fails UndoRefusal {
  claim succeeds == fit_together(backward, forward, input, output)
  claim if fails refusal { refusal.is_true_of(backward, forward, input, output) }
  claim if succeeds and result is :yes { always_restores(backward, forward, input, output) }
  claim if succeeds and result is :no(bit) { can_lose(backward, forward, input, output, bit) }
  claim if succeeds and result is :unknown(bit) {
    is_left_open(backward, forward, input, output, bit)
  }

  undo.undoes(backward, forward, input, output)
}

// Gives a name to a value. Any name may be assigned again, even an input's.
pub fn assign(name: Str, take value: Expr) -> Assignment { Assignment { name, value } }

// In a routine, a word means the latest earlier assignment to its name, or else is an input.
pub fn routine(take assignments: List<Assignment>, take outcome: Expr) -> Routine {
  Routine { assignments, result: outcome }
}

// Checks the widths in every part of a routine, needed or not, and returns that of its result.
pub fn check_routine(routine: Routine) -> Int fails RoutineRefusal {
  claim succeeds == is_valid_routine(routine)
  claim if succeeds { result == width_of(routine.result) }
  claim if fails refusal { is_justified_in(refusal, routine) }

  routine_widths.check(routine).width
}

// Traces each bit of a routine's result, as `map_bits` does. Opaque fields may read the map's own
// `assignments`.
pub fn map_routine_bits(routine: Routine) -> BitMap fails RoutineRefusal {
  claim succeeds == is_valid_routine(routine)
  claim if succeeds {
    result.describes(whole(routine))
      and result.names_bits_of(inputs_of(routine))
      and result.is_joined()
  }

  claim if succeeds { result.traces_moved_bits(whole(routine)) }
  claim if succeeds and only_moves_bits(whole(routine)) { result.has_no_opaque_field() }
  claim if succeeds { has_new_names(result.assignments, inputs_of(routine)) }
  claim if succeeds { has_own_or_new_names(result.assignments, routine) }
  claim if fails refusal { is_justified_in(refusal, routine) }

  routine_forms.map_bits(routine, routine_widths.check(routine).words)
}

// Returns a compact routine with the same width and value. It only assigns what it reads twice,
// and to the name that you first gave it, unless that would overwrite a value that's still read.
pub fn simplify_routine(routine: Routine) -> Routine fails RoutineRefusal {
  claim succeeds == is_valid_routine(routine)
  claim if succeeds {
    is_valid_routine(result) and is_equivalent(whole(result), whole(routine))
  }

  claim if succeeds {
    is_tidy(whole(result)) and is_within(whole(result), inputs_of(routine))
  }

  claim if succeeds { has_own_or_new_names(result.assignments, routine) }
  claim if fails refusal { is_justified_in(refusal, routine) }

  routine_forms.simplify(routine, routine_widths.check(routine).words)
}

// Returns the bits of a routine's inputs that its result never reads, as `unused_bits` does. That
// takes in all of an input that only unneeded assignments read.
pub fn unused_routine_bits(routine: Routine) -> List<UnusedBits> fails RoutineRefusal {
  claim succeeds == is_valid_routine(routine)
  claim if succeeds {
    ignores(whole(routine), result) and are_ranges_of(result, inputs_of(routine))
  }

  claim if succeeds and is_direct(whole(routine)) {
    misses_none(result, whole(routine), inputs_of(routine))
  }

  claim if fails refusal { is_justified_in(refusal, routine) }

  unused.find_in_routine(routine, routine_widths.check(routine).words, :only_operations, :limited)
}

// Says whether `backward` always gives back the input `input` of `forward`, as `undoes` does. The
// words that are named, and any that the two share, are inputs. Neither sees the other's
// assignments.
pub fn routine_undoes(backward: Routine, forward: Routine, input: Str, output: Str) -> Verdict
    fails RoutineUndoRefusal {
  claim succeeds == routines_fit(backward, forward, input, output)
  claim if fails refusal { refusal.is_true_of(backward, forward, input, output) }
  claim if succeeds {
    result.is_true_of(whole(backward), whole(forward), input, output)
  }

  undo.routine_undoes(backward, forward, input, output)
}
