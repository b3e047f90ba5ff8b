// Writes a routine's form and its map, with each value that they read worked out once.

import ./bit_map { BitMap }
import ./direct { only_moves_bits }
import ./expr { Expr }
import ./listing { Listing, has_new_names, has_own_or_new_names }
import ./mapping
import ./meaning { is_equivalent, is_within }
import ./plan { Plan }
import ./probing { shows_moved_bits }
import ./retracer { Retracer }
import ./routine { Routine }
import ./routine_tracer { trace_routine }
import ./routine_widths { lists_inputs }
import ./sharing { share }
import ./tidy { is_tidy }
import ./trace_settings { Writing }
import ./trace_state { TraceState }
import ./tracer { Traced }
import ./writing_out { inputs_of, is_valid_routine, whole, writes_out }

// Whether it's valid, has the routine's value and no idle step, and reads only the routine's
// inputs.
pub spec fn is_form_of(simple: Routine, routine: Routine) -> Bool {
  is_valid_routine(simple)
    and is_equivalent(whole(simple), whole(routine))
    and is_tidy(whole(simple))
    and is_within(whole(simple), inputs_of(routine))
    and has_own_or_new_names(simple.assignments, routine)
}

// Whether it's true of the routine, names only its inputs, and traces each bit that's only moved.
pub spec fn is_map_of(map: BitMap, routine: Routine) -> Bool {
  map.describes(whole(routine))
    and map.names_bits_of(inputs_of(routine))
    and map.is_joined()
    and map.traces_moved_bits(whole(routine))
    and (not only_moves_bits(whole(routine)) or map.has_no_opaque_field())
    and has_new_names(map.assignments, inputs_of(routine))
    and has_own_or_new_names(map.assignments, routine)
}

// Here and below, `inputs` has the width of each of the routine's inputs.
pub fn map_bits(routine: Routine, inputs: Map<Text, Int>) -> BitMap {
  proved require is_valid_routine(routine) and lists_inputs(inputs, routine)
  claim is_map_of(result, routine)

  proof writes_out(routine)
  if trace_unshared(routine) is some(traced) { return mapping.unshared(traced.wiring) }

  var state = TraceState(:cautious)
  traces = trace_routine(routine, edit state)
  mapping.shared(traces.traced.wiring, traces.named, Listing(routine, inputs, :distinct))
}

pub fn simplify(routine: Routine, inputs: Map<Text, Int>) -> Routine {
  proved require is_valid_routine(routine) and lists_inputs(inputs, routine)
  claim is_form_of(result, routine)

  if trace_unshared(routine) is some(traced) {
    bare = Routine.of(traced.answer(:trees).expr)
    proof writes_out(routine)
    return bare
  }

  // Rebuilding maps can shrink many rounds into one, but can also spell out a bit of each round.
  eager = shared_form(routine, inputs, :eager)
  if size(eager) < size(routine) { return eager }
  cautious = shared_form(routine, inputs, :cautious)
  if size(cautious) < size(eager) { cautious } else { eager }
}

// Returns none if an answer may need assignments. Drafts take most of a trace's time, so it finds
// that out without any.
pub fn trace_unshared(routine: Routine) -> Traced? {
  proved require is_valid_routine(routine)
  claim result is not none or not only_moves_bits(whole(routine))
  claim if result is some(traced) {
    traced.wiring.describes(whole(routine))
      and traced.is_within(inputs_of(routine))
      and shows_moved_bits(traced.wiring, whole(routine))
      and (not only_moves_bits(whole(routine)) or traced.wiring.is_plain())
  }

  is_bare = routine.assignments.is_empty()
  var state = TraceState(if is_bare { :trees } else { :only_operations })
  traced = trace_routine(routine, edit state).traced
  if is_bare or traced.wiring.is_plain() { traced } else { none }
}

fn shared_form(routine: Routine, inputs: Map<Text, Int>, writing: Writing) -> Routine {
  proved require is_valid_routine(routine) and lists_inputs(inputs, routine)
  claim is_form_of(result, routine)

  var state = TraceState(writing), listing = Listing(routine, inputs, :reused)
  traces = trace_routine(routine, edit state)
  retracer = Retracer(state, traces.named)
  var plan = Plan.of_shared([traces.traced.answer(writing)], traces.named)
  retracer.add_names(edit plan)
  texts = share(plan, edit listing)
  listing.into_routine(texts[0])
}

fn size(routine: Routine) -> Int {
  node_count(routine.result) + routine.assignments.sum(assignment => node_count(assignment.value))
}

fn node_count(expr: Expr) -> Int { 1 + expr.operands().sum(operand => node_count(operand)) }
