// Traces a routine an assignment at a time, so that each is worked out once.

import ./direct { only_moves_bits }
import ./expr { Expr }
import ./meaning { is_well_formed, is_within, width_of }
import ./plan { NamedForm }
import ./probing { moved_bits_are_plain, shows_moved_bits }
import ./round_trip { difference_of, round_trip_writes_out, routines_fit, words_of_trip }
import ./routine { Routine }
import ./substitution { substituted }
import ./trace_state { TraceState }
import ./tracer { Bindings, Traced, sees_through, trace_noting }
import ./wiring { Wiring }
import ./writing_out {
  assigns, inputs_of, is_valid_routine, whole, whole_part, writes_out, written_out,
}

// `named` has an item for each assignment if the trace's forms are shared, and else has none.
pub data RoutineTrace { traced: Traced, named: List<NamedForm> }

pub spec fn RoutineTrace.is_in(self, expr: Expr, scope: Expr) -> Bool {
  @traced.is_trace_in(expr, scope) and every value in @named { value.form.is_within(scope) }
}

pub spec fn RoutineTrace.is_of(self, routine: Routine) -> Bool {
  @traced.wiring.describes(whole(routine)) and @is_in(whole(routine), inputs_of(routine))
}

// Its wiring has the same taps as that of the written-out expression.
pub fn trace_routine(routine: Routine, edit state: TraceState) -> RoutineTrace {
  proved require is_valid_routine(routine) and state.is_within(inputs_of(routine))
  claim result.is_of(routine) and state.is_within(inputs_of(routine))
  claim every value in result.named { assigns(routine.assignments, value.name, value.form.width) }
  claim shows_moved_bits(result.traced.wiring, whole(routine))
      and (not only_moves_bits(whole(routine)) or result.traced.wiring.is_plain()) by {
    moved_bits_are_plain(result.traced.wiring, whole(routine), inputs_of(routine))
  }

  proof writes_out(routine)
  run(routine, Bindings(), edit state)
}

// Has a one wherever `backward`, with the result of `forward` in its input `output`, differs from
// the word `input`. Neither routine sees the other's assignments.
pub fn trace_difference(
  backward: Routine,
  forward: Routine,
  input: Str,
  output: Str,
  width: Int,
  edit state: TraceState,
) -> Wiring {
  spec scope = words_of_trip(backward, forward, output)
  spec filled = substituted(whole(backward), output, whole(forward))
  spec difference = difference_of(filled, :word(input, width))
  proved require routines_fit(backward, forward, input, output)
    and state.is_within(words_of_trip(backward, forward, output))
  proved require width == width_of(backward.result)
  claim result.describes(difference) and result.is_reduced() and result.is_within(scope)
  claim sees_through(result, difference)

  proof round_trip_writes_out(backward, forward, input, output)
  var given = Bindings()
  prove every expr: Expr { written_out(expr, given.assignments) == expr }
  prove reads_within(forward, given, scope)
  original = trace_noting(:word(input, width), given, edit state)
  prove is_within(:word(input, width), scope)
  prove original.is_trace_in(:word(input, width), scope) and state.is_within(scope)
  value = run(forward, given, edit state).traced
  prove value.is_trace_in(whole(forward), scope) and state.is_within(scope)
  given.bind(output, value, proof_only(whole(forward)))
  prove every expr: Expr {
    written_out(expr, given.assignments) == substituted(expr, output, whole(forward))
  }

  prove reads_within(backward, given, scope)
  returned = run(backward, given, edit state).traced
  prove returned.wiring.describes(filled)
    and returned.is_trace_in(filled, scope)
    and state.is_within(scope)
  prove original.wiring.describes(:word(input, width)) and width_of(filled) == width
  returned.combined(:bit_xor, original, edit state).wiring
}

// `given` has the words that stand for something before the first assignment.
fn run(routine: Routine, given: Bindings, edit state: TraceState) -> RoutineTrace {
  spec count = routine.assignments.size
  spec made = written_out(whole(routine), given.assignments)
  proved require every at in 0..count + 1 {
    is_well_formed(written_out(whole_part(routine, at), given.assignments))
  }

  claim result.traced.wiring.describes(made)
  claim every value in result.named { is_named_in(value, routine, given) }
  claim every scope: Expr {
    if reads_within(routine, given, scope) and (old state).is_within(scope) {
      state.is_within(scope) and result.is_in(made, scope)
    }
  }

  var bindings = copy given, named = List<NamedForm>()
  for done, assignment in routine.assignments {
    invariant every expr: Expr {
      written_out(expr, bindings.assignments)
        == written_out(written_out(expr, routine.assignments[..done]), given.assignments)
    }

    invariant every scope: Expr {
      if reads_within(routine, given, scope) and (old state).is_within(scope) {
        state.is_within(scope)
          and bindings.are_within(scope)
          and every value in named { value.form.is_within(scope) }
      }
    }

    prove whole_part(routine, done) == written_out(assignment.value, routine.assignments[..done])
    traced = trace_noting(assignment.value, bindings, edit state)
    if state.writing.is_shared {
      named.push(NamedForm { name: assignment.name, form: traced.form() })
    }

    bindings.bind(assignment.name, traced, proof_only(assignment.value))
  }

  prove whole_part(routine, count) == whole(routine)
  RoutineTrace { traced: trace_noting(routine.result, bindings, edit state), named }
}

// Whether one of the assignments has its name and its width.
spec fn is_named_in(value: NamedForm, routine: Routine, given: Bindings) -> Bool {
  any at, assignment in routine.assignments {
    assignment.name == value.name
      and value.form.width == width_of(written_out(whole_part(routine, at), given.assignments))
  }
}

// Whether all the words that it reads, or that the given ones stand for, are in `scope`.
spec fn reads_within(routine: Routine, given: Bindings, scope: Expr) -> Bool {
  given.are_within(scope) and every at in 0..routine.assignments.size + 1 {
    is_within(written_out(whole_part(routine, at), given.assignments), scope)
  }
}
