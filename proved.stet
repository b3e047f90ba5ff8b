// The rules that compare two calls. Nothing here is compiled.

import big { Nat }
import ./bittrace { Expr, Routine, map_bits, simplify, simplify_routine }
import ./src/canonical { one_wiring }
import ./src/direct { only_moves_bits }
import ./src/meaning { is_equivalent, is_valid, is_within, size_of, words_match }
import ./src/routine_forms { trace_unshared }
import ./src/tracer { trace }
import ./src/writing_out { both, inputs_of, is_valid_routine, whole, writes_out }

// Expressions that only move, flip or fix bits get the same form whenever they're equal.
pub proof fn equal_moves_get_one_form(a: Expr, b: Expr) {
  require is_valid(a), is_valid(b), words_match(a, b), is_equivalent(a, b)
  require only_moves_bits(a), only_moves_bits(b)
  claim if simplify(a) returns form_a and simplify(b) returns form_b { form_a == form_b }

  one_trace(a, b)
}

// So do any others, if their maps have no opaque fields.
pub proof fn plain_maps_get_one_form(a: Expr, b: Expr) {
  require is_valid(a), is_valid(b), words_match(a, b), is_equivalent(a, b)
  claim if map_bits(a) returns map_a
      and map_bits(b) returns map_b
      and simplify(a) returns form_a
      and simplify(b) returns form_b {
    not (map_a.has_no_opaque_field() and map_b.has_no_opaque_field()) or form_a == form_b
  }

  one_trace(a, b)
}

// Such a form has at most four nodes for each field of the map, and one to join them.
pub proof fn plain_maps_get_a_compact_form(expr: Expr) {
  claim if map_bits(expr) returns map and simplify(expr) returns form {
    not map.has_no_opaque_field() or size_of(form) <= 1 + 4 * map.fields.size
  }
}

// A routine that only moves bits gets that form too, with no assignments.
pub proof fn a_routine_of_moves_gets_that_form(routine: Routine, expr: Expr) {
  require is_valid_routine(routine), is_valid(expr), words_match(inputs_of(routine), expr)
  require is_equivalent(whole(routine), expr),
    only_moves_bits(whole(routine)),
    only_moves_bits(expr)
  claim if simplify_routine(routine) returns simple and simplify(expr) returns form {
    simple.assignments.is_empty() and simple.result == form
  }

  writes_out(routine)
  if trace_unshared(routine) returns found and found is some(first) and trace(expr) returns second {
    spec scope = both(inputs_of(routine), expr)
    prove is_within(inputs_of(routine), scope)
      and is_within(expr, scope)
      and words_match(scope, scope)
    one_wiring(first.wiring, second.wiring, scope)
  }
}

// These two show that `only_moves_bits` takes in the usual idioms, at any width.
pub proof fn masking_only_moves_bits(name: Text, width: Int, amount: Int, mask: Nat) {
  require width >= 1, amount >= 0

  spec field = bittrace.word(name, width).shift_right(amount).bit_and(:constant(mask, width))
  claim only_moves_bits(field)
}

pub proof fn rotating_by_hand_only_moves_bits(name: Text, width: Int, amount: Int) {
  require 0 <= amount <= width

  spec x = bittrace.word(name, width)
  spec rotated = x.shift_left(amount).bit_or(x.shift_right(width - amount))
  claim only_moves_bits(rotated)
}

proof fn one_trace(a: Expr, b: Expr) {
  require is_valid(a), is_valid(b), words_match(a, b), is_equivalent(a, b)
  claim if trace(a) returns first and trace(b) returns second {
    not (first.wiring.is_plain() and second.wiring.is_plain()) or first.wiring == second.wiring
  }

  if trace(a) returns first
      and trace(b) returns second
      and first.wiring.is_plain()
      and second.wiring.is_plain() {
    spec scope = both(a, b)
    prove is_within(a, scope) and is_within(b, scope) and words_match(scope, scope)
    one_wiring(first.wiring, second.wiring, scope)
  }
}
