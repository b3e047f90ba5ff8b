// What the scripts that time long routines have in common.

import bittrace {
  Assignment, Routine, map_routine_bits, routine, simplify_routine, unused_routine_bits,
}

pub data Answers { simple: Routine, unused_count: Int }

// Simplifies, maps and finds unused bits, and panics if any of them takes over ten seconds.
pub fn timed_answers(name: Str, code: Routine) -> Answers {
  simple = timed("simplifying {name}", 10s, () => simplify_routine(code))
  _ = timed("mapping {name}", 10s, () => map_routine_bits(code))
  unused = timed("finding the unused bits of {name}", 10s, () => unused_routine_bits(code))
  Answers { simple, unused_count: unused.sum(bits => bits.width) }
}

// Panics if the call takes longer than the limit.
pub fn timed<T: Owned, E>(call: Str, limit: Duration, answer: fn() -> T fails E) -> T fails E {
  start = Clock.monotonic()
  answered = answer()
  taken = Clock.monotonic() - start
  if taken > limit { panic("{call} took {taken}") }
  answered
}

// `inputs` assigns a constant to each input.
pub fn value(code: Routine, inputs: [Assignment]) -> Text {
  "{simplify_routine(routine(inputs + code.assignments, code.result))}"
}
