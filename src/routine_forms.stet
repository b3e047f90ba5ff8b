// Simplifies a routine, by tracing it and then writing each of the result's values once.

import ./expr { Expr }
import ./listing { Listing, has_new_names }
import ./meaning { is_equivalent, is_within }
import ./operations { Operations, Writing }
import ./routine { Routine }
import ./routine_tracer { trace_routine }
import ./routine_widths { lists_inputs }
import ./sharing { share }
import ./tidy { is_tidy }
import ./writing_out { inputs_of, is_its_result, is_valid_routine, whole, writes_out }

// Whether it's valid, has the routine's value and no idle step, reads only the routine's inputs,
// and assigns none of them, nor any name twice.
pub spec fn is_form_of(simple: Routine, routine: Routine) -> Bool {
  is_valid_routine(simple)
    and is_equivalent(whole(simple), whole(routine))
    and is_tidy(whole(simple))
    and is_within(whole(simple), inputs_of(routine))
    and has_new_names(simple.assignments, inputs_of(routine))
}

// `inputs` has the width of each of the routine's inputs.
pub fn simplify(routine: Routine, inputs: Map<Text, Int>) -> Routine {
  proved require is_valid_routine(routine) and lists_inputs(inputs, routine)
  claim is_form_of(result, routine)

  // Drafts take most of a trace's time, so this first finds out whether the result needs any.
  has_assignments = not routine.assignments.is_empty()
  var operations = Operations(if has_assignments { :only_operations } else { :trees })
  traced = trace_routine(routine, edit operations).traced
  if not has_assignments or traced.wiring.is_plain() {
    bare = Routine.of(traced.form().expr)
    proof writes_out(routine)
    proof is_its_result(bare)
    return bare
  }

  // Rebuilding maps can shrink many rounds into one, but can also spell out a bit of each round.
  eager = shared_form(routine, inputs, :eager)
  if size(eager) < size(routine) { return eager }
  cautious = shared_form(routine, inputs, :cautious)
  if size(cautious) < size(eager) { cautious } else { eager }
}

fn shared_form(routine: Routine, inputs: Map<Text, Int>, writing: Writing) -> Routine {
  proved require is_valid_routine(routine) and lists_inputs(inputs, routine)
  claim is_form_of(result, routine)

  var operations = Operations(writing), listing = Listing(routine, inputs)
  traces = trace_routine(routine, edit operations)
  texts = share([traces.traced.form()], traces.named, edit listing)
  listing.into_routine(texts[0])
}

fn size(routine: Routine) -> Int {
  node_count(routine.result) + routine.assignments.sum(assignment => node_count(assignment.value))
}

fn node_count(expr: Expr) -> Int { 1 + expr.operands().sum(operand => node_count(operand)) }
