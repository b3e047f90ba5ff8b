import bittrace {
  Expr, Routine, RoutineRefusal, assign, check_routine, constant, map_bits, opaque, routine,
  simplify, simplify_routine, word,
}
import random
import ./common { f, h, size, w }
import ./model { Inputs, Value, random_inputs }
import ./printed { tidy_routine }
import ./routines {
  Shape, after, crc, delta_swap, drawn_routine, inputs_of, inverse_crc, names, nodes, parts,
  random_routine, repeated, run, simon, write_out,
}
import ./trees { Level, Maker, narrow_words }

test "a thousand rotations are one" {
  x = w("x")
  rotations = repeated([assign("x", x.shift_left(3).bit_or(x.shift_right(29)))], 1_000)
  expect tidy_routine(rotations, x) == "rotr(x, 8)"
  expect tidy_routine([assign("x", f(x))] + rotations, x) == "rotr(f(x), 8)"
}

test "delta swaps cancel in pairs" {
  swap = delta_swap(32, 8, 0xff00)
  expect tidy_routine(repeated(swap, 101), w("x")) == "\{x[31:24], x[15:8], x[23:16], x[7:0]}"
  expect tidy_routine(repeated(swap, 100), w("x")) == "x"
}

test "a CRC and Simon simplify to at most twice as many nodes as were written" {
  code = each(crc(64), simon(32))
  expect size(simplify_routine(code)) <= 2 * size(code)
}

test "assignments that aren't needed go, and so do those that cancel" {
  steps = [assign("t", f(w("y"))), assign("u", w("x").shift_right(8))]
  expect tidy_routine(steps, w("u").bit_and(constant(0xff, 32))) == "zext(x[15:8], 32)"
  expect tidy_routine([assign("t", f(w("x"))), assign("v", f(w("x")))], w("t").bit_xor(w("v")))
    == "32'h0"
}

test "a value that's read twice keeps its first name" {
  expect tidy_routine([assign("t", f(w("x"))), assign("u", w("t"))], h([w("u"), w("t")]))
    == "t = f(x); h(t, t)"
  expect tidy_routine([assign("t", f(w("x"))), assign("v", f(w("x")))], h([w("v"), w("v")]))
    == "t = f(x); h(t, t)"
  expect tidy_routine([assign("t", w("x").shift_right(8))], h([w("t"), w("t")]))
    == "t = x >> 8; h(t, t)"
}

test "a value that was given an input's name keeps it" {
  x = w("x")
  expect tidy_routine([assign("x", f(x))], h([x, x])) == "x = f(x); h(x, x)"
  expect tidy_routine([assign("x", f(x))], h([x, x, w("x_1")])) == "x = f(x); h(x, x, x_1)"
}

test "the same bits are one value, however they were written" {
  (sum, swapped) = (w("x").bit_xor(w("y")), w("y").bit_xor(w("x")))
  expect tidy_routine([assign("t", sum), assign("u", swapped)], h([w("u"), w("t")]))
    == "t = x ^ y; h(t, t)"
}

test "steps merge through a value that's kept" {
  (t, u) = (w("t"), w("u"))
  steps = [assign("t", f(w("x"))), assign("u", t.rotate_left(3))]
  expect tidy_routine(steps, h([u, u, u.rotate_left(2)]))
    == "t = f(x); u = rotl(t, 3); h(u, u, rotl(t, 5))"
  expect tidy_routine([assign("u", f(w("x")).bit_not())], h([u, u.bit_not()]))
    == "t_1 = f(x); h(~t_1, t_1)"
}

test "many rounds that cancel leave the one that doesn't" {
  expect tidy_routine(crc(64).assignments + inverse_crc(63).assignments, w("c"))
    == "(c >> 1) ^ (sext(c[0], 32) & 32'hedb88320)"
}

test "many moves of an opaque result become one" {
  swaps = delta_swap(32, 1, 0x1105_4410) + delta_swap(32, 8, 0x5a_00c3) + delta_swap(32, 4, 0x903)
  code = routine([assign("x", f(w("x")))] + repeated(swaps, 101), w("x"))
  expect size(simplify_routine(code)) < 100
}

test "a term cancels out of a sum that's many rounds long" {
  (l, noise) = (word("l", 16), opaque("g", [w("y")], 16))
  for count in 0..12 {
    steps = simon(32).assignments
      + [assign("l", l.bit_xor(noise))]
      + List.filled_by(count, i => assign("l", l.bit_xor(word("q{i}", 16))))
    expect not tidy_routine(steps, l.bit_xor(noise)).contains("g(")
  }
}

test "a CRC whose every step is read isn't spelled out for each" {
  round = crc(1).assignments + [assign("y", h([w("y"), w("c")]))]
  code = routine(repeated(round, 300), w("y"))
  expect size(simplify_routine(code)) <= 2 * size(code)
}

test "a routine with a mismatch isn't simplified" {
  expect simplify_routine(
    routine([assign("t", w("x")), assign("t", w("x").bits(0, 8))], w("x"))
  ) fails RoutineRefusal { part: :assignment(1), .. }
}

test "a routine with no assignments gets its result's form" (seed: u64, level: Level) {
  var maker = Maker.new(seed, narrow_words, level)
  tree = maker.any_tree()
  expr = h([tree, tree])
  expect simplify_routine(routine([], expr)) == routine([], simplify(expr))
}

test "an opaque node that's cut in two is only repeated if there's no assignment" {
  g = opaque("g", [], 4)
  merged = g.bit_and(constant(0xd, 4)).bit_or(word("a", 4).bit_and(constant(2, 4)))
  expect tidy_routine([], merged) == "{simplify(merged)}"
    and tidy_routine([], merged).count("g()") == 2
  expect tidy_routine([assign("u", merged)], word("u", 4)).count("g()") == 1
}

test "a simplified routine has the same value, whatever names were chosen" (
  seed: u64,
  level: Level,
  shape: Shape,
) {
  code = drawn_routine(seed, level, shape)
  simple = simplify_routine(code)
  expect check_routine(simple) == check_routine(code)
  var rng = random.new(seed)
  for _ in 0..20 {
    inputs = random_inputs(names, edit rng)
    expect run(simple, inputs) == run(code, inputs)
  }
}

test "a routine with no opaque field gets the written-out expression's form" (
  seed: u64,
  level: Level,
) {
  code = random_routine(seed, level)
  expr = write_out(code)
  if map_bits(expr).fields.all(field => field.origin is not :opaque(_, _)) {
    expect simplify_routine(code) == routine([], simplify(expr))
  }
}

fn count_nodes(code: Routine, passes: fn(Expr) -> Bool) -> Int {
  parts(code).sum(part => nodes(part).count(node => passes(node)))
}

test "each assignment that's left is worth keeping, and no opaque node is added" (
  seed: u64,
  level: Level,
  shape: Shape,
) {
  code = drawn_routine(seed, level, shape)
  simple = simplify_routine(code)
  expect code.assignments.is_empty()
    or count_nodes(simple, node => node is :opaque(_, _, _))
      <= count_nodes(code, node => node is :opaque(_, _, _))

  for at, step in simple.assignments {
    expect step.value is not :word(_, _) | :constant(_, _)
    expect reads_of(simple, at) >= 2
  }
}

// How often an assignment is read before its name is assigned again.
fn reads_of(code: Routine, at: Int) -> Int {
  name = code.assignments[at].name
  var reads = 0
  for later, part in parts(code) {
    if later <= at { continue }
    reads += nodes(part).count(node => node is :word(found, _) and found == name)
    if code.assignments.get(later)?.name == name { break }
  }

  reads
}

test "a name that the caller chose only has values that the caller gave it" (
  seed: u64,
  level: Level,
  shape: Shape,
) {
  code = drawn_routine(seed, level, shape)
  simple = simplify_routine(code)
  var rng = random.new(seed)
  inputs = random_inputs(names, edit rng)
  for at, step in simple.assignments {
    given = values_of(code, step.name, inputs)
    if given.is_empty() {
      expect simple.assignments.count(other => other.name == step.name) == 1
      expect not inputs_of(code).has(step.name)
    } else {
      expect given.has(after(simple.assignments[..=at], inputs)[step.name])
    }
  }
}

fn values_of(code: Routine, name: Str, inputs: Inputs) -> List<Value> {
  var values = List<Value>()
  for at, step in code.assignments {
    if step.name == name { values.push(after(code.assignments[..=at], inputs)[name]) }
  }

  values
}
