import ./routine { Assignment }
import ./tracer { trace }

fn x() -> Expr { :word("x", 32) }

fn repeated(value: Expr, count: Int) -> Routine {
  Routine { assignments: List.filled(count, Assignment { name: "x", value }), result: x() }
}

test "a word means the latest assignment to its name" {
  var state = TraceState(:only_operations)
  rotations = repeated(x().shift_left(3).bit_or(x().shift_right(29)), 1_000)
  expect trace_routine(rotations, edit state).traced.wiring == trace(x().rotate_right(8)).wiring
}

test "an operation that's read twice in each round is traced and counted once" {
  var state = TraceState(:only_operations)
  traced =
    trace_routine(repeated(:opaque("h", Frozen.of([x(), x()]), 32), 1_000), edit state).traced
  expect state.operations.list.size == 1_000 and traced.answer(:only_operations).size < 10_000
}
