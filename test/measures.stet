// What the scripts that time long routines have in common.

import bittrace {
  Assignment, Expr, Routine, map_routine_bits, routine, simplify_routine, unused_routine_bits,
}

pub data Answers { simple: Routine, unused_count: Int }

// Simplifies, maps and finds unused bits, and panics if any of them takes over ten seconds.
pub fn timed_answers(name: Str, code: Routine) -> Answers {
  simple = timed("simplifying {name}", () => simplify_routine(code))
  _ = timed("mapping {name}", () => map_routine_bits(code))
  unused = timed("finding the unused bits of {name}", () => unused_routine_bits(code))
  Answers { simple, unused_count: unused.sum(bits => bits.width) }
}

fn timed<T: Owned, E>(call: Str, answer: fn() -> T fails E) -> T fails E {
  start = Clock.monotonic()
  answered = answer()
  taken = Clock.monotonic() - start
  if taken > 10s { panic("{call} took {taken}") }
  answered
}

pub fn size(code: Routine) -> Int {
  node_count(code.result) + code.assignments.sum(step => node_count(step.value))
}

fn node_count(expr: Expr) -> Int { 1 + expr.operands().sum(operand => node_count(operand)) }

// `inputs` assigns a constant to each input.
pub fn value(code: Routine, inputs: [Assignment]) -> Text {
  "{simplify_routine(routine(inputs + code.assignments, code.result))}"
}
