// Routines from real code, random ones, and slow, plain models of what a routine means.

import bittrace { Assignment, Expr, Routine, assign, concat, constant, opaque, routine, word }
import random
import ./model { Inputs, Value, evaluate }
import ./trees { Level, Maker, with_operands }

pub fn repeated(round: [Assignment], count: Int) -> List<Assignment> {
  List.filled(count, copy round).flat_map(steps => steps)
}

// Swaps the bits of `x` that are under the mask with those that are `distance` places higher.
pub fn delta_swap(width: Int, distance: Int, mask: u64) -> List<Assignment> {
  (x, t) = (word("x", width), word("t", width))
  [
    assign("t", x.bit_xor(x.shift_right(distance)).bit_and(constant(mask, width))),
    assign("x", x.bit_xor(t).bit_xor(t.shift_left(distance))),
  ]
}

fn polynomial_if(bit: Expr) -> Expr { bit.sign_extend(32).bit_and(constant(0xedb8_8320, 32)) }

pub fn crc(steps: Int) -> Routine {
  c = word("c", 32)
  routine(repeated([assign("c", c.shift_right(1).bit_xor(polynomial_if(c.bits(0, 1))))], steps), c)
}

pub fn inverse_crc(steps: Int) -> Routine {
  c = word("c", 32)
  top = c.bits(31, 1)
  step = c.bit_xor(polynomial_if(top)).shift_left(1).bit_or(top.zero_extend(32))
  routine(repeated([assign("c", step)], steps), c)
}

pub fn simon(rounds: Int) -> Routine { feistel("l", "r", List.filled_by(rounds, i => i)) }

pub fn inverse_simon(rounds: Int) -> Routine {
  feistel("r", "l", List.filled_by(rounds, i => rounds - 1 - i))
}

fn feistel(mixed: Str, other: Str, keys: [Int]) -> Routine {
  (x, a, b) = (word("x", 32), word(mixed, 16), word(other, 16))
  var steps: List<Assignment> = [assign("l", x.bits(16, 16)), assign("r", x.bits(0, 16))]
  for key in keys {
    sum = b.bit_xor(a.rotate_left(1).bit_and(a.rotate_left(8))).bit_xor(a.rotate_left(2))
    steps.push(assign("t", a))
    steps.push(assign(mixed, sum.bit_xor(word("k{key}", 16))))
    steps.push(assign(other, word("t", 16)))
  }

  routine(steps, concat([word("l", 16), word("r", 16)]))
}

// Each round adds a term to one half of `x`, so their sums get as long as they like.
pub fn long_feistel(keys: [Int]) -> Routine {
  x = word("x", 8)
  var steps: List<Assignment> = [assign("h0", x.bits(0, 4)), assign("h1", x.bits(4, 4))]
  for key in keys {
    noise = opaque("f", [word("h{1 - key % 2}", 4), word("k{key}", 4)], 4)
    steps.push(assign("h{key % 2}", word("h{key % 2}", 4).bit_xor(noise)))
  }

  routine(steps, concat([word("h1", 4), word("h0", 4)]))
}

// One routine, which gives the result of the first to the second as `x`.
pub fn followed_by(first: Routine, second: Routine) -> Routine {
  routine(first.assignments + [assign("x", first.result)] + second.assignments, second.result)
}

// Any of these may be an input, be assigned, or both. Some are what new names would be.
pub const names: List<(Text, Int)> = [("a", 4), ("b", 2), ("t", 4), ("a_1", 4), ("t_1", 2)]

// It often reads what it has just assigned. Its result has 4 bits.
pub fn random_routine(seed: u64, level: Level) -> Routine {
  var maker = Maker.new(seed, names, level), steps = List<Assignment>()
  var recent = copy names[..2]
  for _ in 0..maker.rng.below(7) {
    (name, width) = names[maker.rng.below(names.size)]
    steps.push(assign(name, random_part(edit maker, recent, level, width)))
    recent = [recent[recent.size - 1], (name, width)]
  }

  routine(steps, random_part(edit maker, recent, level, 4))
}

fn random_part(edit maker: Maker, recent: [(Text, Int)], level: Level, width: Int) -> Expr {
  words = if maker.rng.below(4) == 0 { names[..] } else { recent }
  var part_maker = Maker.new(u64(maker.rng.below(1 << 60)), words, level)
  part_maker.tree(width, maker.rng.below(3))
}

// It keeps many values, and often needs an earlier value of a name after that's assigned again.
pub fn tangled_routine(seed: u64, level: Level) -> Routine {
  words = names.filter(((_, width)) => width == 4)
  var maker = Maker.new(seed, words, level), steps = List<Assignment>()
  for _ in 0..1 + maker.rng.below(10) {
    (name, _) = words[maker.rng.below(words.size)]
    steps.push(assign(name, tangled_part(edit maker)))
  }

  routine(steps, opaque("h", List.filled_by(4, _ => tangled_part(edit maker)), 4))
}

fn tangled_part(edit maker: Maker) -> Expr {
  (left, right) = (maker.tree(4, 0), maker.tree(4, 0))
  match maker.rng.below(6) {
    0 => left
    1 => opaque("f", [left], 4)
    2 => opaque("h", [left, right], 4)
    3 => opaque("h", [left.bits(0, 2), right, right], 4)
    4 => left.bit_xor(maker.tree(4, 1))
    else => maker.tree(4, 2)
  }
}

pub type Shape = any | tangled

pub fn drawn_routine(seed: u64, level: Level, shape: Shape) -> Routine {
  if shape is :tangled { tangled_routine(seed, level) } else { random_routine(seed, level) }
}

// Runs it a line at a time.
pub fn run(code: Routine, inputs: Inputs) -> Value {
  evaluate(code.result, after(code.assignments, inputs))
}

pub fn after(assignments: [Assignment], inputs: Inputs) -> Inputs {
  var values = copy inputs
  for step in assignments { values[step.name] = evaluate(step.value, values) }
  values
}

pub fn write_out(code: Routine) -> Expr {
  var values = Map<Text, Expr>()
  for step in code.assignments { values[step.name] = replaced(step.value, values) }
  replaced(code.result, values)
}

// The same routine, with each assignment named for its position, as `v0`, `v1` and so on.
pub fn numbered(code: Routine) -> Routine {
  renamed(code, List.filled_by(code.assignments.size, at => "v{at}"))
}

// Gives each assignment the name at its position, wherever it's read. It doesn't look for clashes.
pub fn renamed(code: Routine, new_names: [Text]) -> Routine {
  var words = Map<Text, Expr>(), steps = List<Assignment>()
  for at, step in code.assignments {
    steps.push(assign(new_names[at], replaced(step.value, words)))
    words[step.name] = word(new_names[at], bittrace.check(step.value))
  }

  routine(steps, replaced(code.result, words))
}

fn replaced(expr: Expr, values: Map<Text, Expr>) -> Expr {
  if expr is :word(name, _) { return values.get(name) else expr }
  with_operands(expr, expr.operands().map(operand => replaced(operand, values)))
}

pub fn parts(code: Routine) -> List<Expr> {
  code.assignments.map(step => step.value) + [code.result]
}

// Each node comes before its operands.
pub fn nodes(expr: Expr) -> List<Expr> {
  [expr] + expr.operands().flat_map(operand => nodes(operand))
}

// The names and widths, in the order that they're first read.
pub fn inputs_of(code: Routine) -> Map<Text, Int> {
  var found = Map<Text, Int>(), assigned = Set<Text>()
  for at, part in parts(code) {
    for node in nodes(part) {
      if node is :word(name, width) and not assigned.has(name) { found[name] = width }
    }

    if code.assignments.get(at) is some(step) { assigned.add(step.name) }
  }

  found
}

test "running a routine gives the value that it has when it's written out" (
  seed: u64,
  level: Level,
) {
  code = random_routine(seed, level)
  var rng = random.new(seed)
  inputs = model.random_inputs(names, edit rng)
  expect bittrace.check_routine(code) == 4
  expect run(code, inputs) == evaluate(write_out(code), inputs)
}
