// A simplified routine has the caller's names.

import bittrace {
  Assignment, Expr, Routine, assign, check, constant, map_bits, map_routine_bits, opaque, routine,
  simplify_routine,
}
import ./common { f, h, w }
import ./printed { tidy_routine }
import ./routines { Shape, drawn_routine, numbered, renamed, repeated, write_out }
import ./trees { Level }

fn xorshift() -> List<Assignment> {
  x = w("x")
  [
    assign("x", x.bit_xor(x.shift_left(13))),
    assign("x", x.bit_xor(x.shift_right(17))),
    assign("x", x.bit_xor(x.shift_left(5))),
  ]
}

test "xorshift has one variable, however many rounds it has" {
  start = "x = x ^ (x << 13); x = x ^ (x >> 17); "
  expect tidy_routine(xorshift(), w("x")) == "{start}x ^ (x << 5)"
  expect tidy_routine(repeated(xorshift(), 100), w("x"))
    == "{start}x = x ^ (x << 5); ".repeat(99) + "{start}x ^ (x << 5)"
}

test "a name that's assigned twice comes back, but not in a map" {
  t = w("t")
  steps = [assign("t", f(w("x"))), assign("t", h([t, t]))]
  expect tidy_routine(steps, h([t, t])) == "t = f(x); t = h(t, t); h(t, t)"
  expect "{map_routine_bits(routine(steps, h([t, t])))}" == """
    t_1 = f(x)
    t_2 = h(t_1, t_1)
    [31:0] = opaque (h(t_2, t_2))[31:0]
    """
}

test "values that are read once are still written where they're read" {
  (x, y) = (w("x"), w("y"))
  mixer = [
    assign("x", x.bit_xor(x.shift_right(16))),
    assign("x", f(x)),
    assign("x", x.bit_xor(x.shift_right(13))),
    assign("x", f(x)),
  ]

  expect tidy_routine(mixer, x.bit_xor(x.shift_right(16)))
    == "x = f(x ^ (x >> 16)); x = f(x ^ (x >> 13)); x ^ (x >> 16)"
  expect tidy_routine(repeated([assign("x", h([x, y])), assign("y", h([y, x]))], 2), h([x, y]))
    == "x = h(x, y); y = h(y, x); x = h(x, y); h(x, h(y, x))"
}

test "the first name counts, even if nothing needs that assignment" {
  (x, t, v) = (w("x"), w("t"), w("v"))
  expect tidy_routine([assign("x", f(x)), assign("t", x)], h([t, t])) == "x = f(x); h(x, x)"
  expect tidy_routine([assign("t", f(x)), assign("v", f(x))], h([v, v])) == "t = f(x); h(t, t)"
}

test "a value has its name even if rebuilding a map wrote it in another way" {
  (x, y, u, v) = (w("x"), w("y"), w("u"), w("v"))
  (one, two) = (constant(1, 32), constant(2, 32))
  sums = [assign("u", x.bit_xor(y)), assign("v", y.bit_xor(x.bit_xor(two)))]
  code = routine(sums, h([v.bit_xor(one), v.bit_xor(constant(4, 32))]))
  expect "{simplify_routine(code)}" == "u = y ^ x\nh(u ^ 32'h3, u ^ 32'h6)"
  expect "{map_routine_bits(code)}".starts_with("t_1 = y ^ x\n")

  masks = h([u.bit_or(constant(0x8351_4178, 32)), u.bit_or(constant(0x7376_e6ea, 32))])
  expect tidy_routine([assign("u", x.rotate_left(1))], masks)
    == "u = (x >> 31) | (x << 1); h(u | 32'h83514178, u | 32'h7376e6ea)"
}

test "a value that's rebuilt in another way has its name in each of many rounds" {
  (x, y, t) = (w("x"), w("y"), w("t"))
  round = [
    assign("u", f(x).bit_xor(y)),
    assign("t", y.bit_xor(f(x).bit_xor(constant(2, 32)))),
    assign("x", h([t.bit_xor(constant(1, 32)), t.bit_xor(constant(4, 32)), x])),
  ]

  step = "u = y ^ f(x); x = h(u ^ 32'h3, u ^ 32'h6, x); "
  expect tidy_routine(repeated(round, 100), h([x, x])) == step.repeat(100) + "h(x, x)"
}

test "two ways of writing one value don't have its name at once" {
  (x, y, u, v) = (w("x"), w("y"), w("u"), w("v"))
  sums = [assign("u", x.bit_xor(y)), assign("v", y.bit_xor(x.bit_xor(constant(2, 32))))]
  expect tidy_routine(sums, h([u, u, v.bit_xor(constant(1, 32)), v.bit_xor(constant(4, 32))]))
    == "u_1 = x ^ y; u = y ^ x; h(u_1, u_1, u ^ 32'h3, u ^ 32'h6)"
}

test "a value that was never named gets a name that the routine doesn't have" {
  x = w("x")
  expect tidy_routine([assign("x", f(x))], h([f(x), f(x), x]))
    == "x = f(x); t_1 = f(x); h(t_1, t_1, x)"
  expect tidy_routine([assign("t_1", w("t_2"))], h([f(x), f(x)])) == "t_3 = f(x); h(t_3, t_3)"
}

test "three thousand rounds have one name" {
  x = w("x")
  expect tidy_routine(repeated([assign("x", h([x, x]))], 3_000), x)
    == "x = h(x, x); ".repeat(2_999) + "h(x, x)"
}

test "an input isn't overwritten while it's still read" {
  (x, t) = (w("x"), w("t"))
  steps = [assign("t", x), assign("x", f(x))]
  expect tidy_routine(steps, h([x, x, t])) == "x_1 = f(x); h(x_1, x_1, x)"
  expect tidy_routine(steps, h([x, x, t, w("x_1")])) == "x_2 = f(x); h(x_2, x_2, x, x_1)"

  // The read has moved past the assignment, since `t` isn't kept.
  expect tidy_routine([assign("t", h([x])), assign("x", f(x))], h([x, x, t]))
    == "x_1 = f(x); h(x_1, x_1, h(x))"
}

test "an input isn't overwritten if simplifying has added a read of it" {
  x = w("x")
  expect tidy_routine([assign("x", x.shift_right(8))], h([x, x, x.bit_and(constant(0xff, 32))]))
    == "x_1 = x >> 8; h(x_1, x_1, zext(x[15:8], 32))"
}

test "an input's name is free from its last read on" {
  (x, t) = (w("x"), w("t"))
  steps = [assign("t", x), assign("x", f(x)), assign("x", h([x, x, t]))]
  expect tidy_routine(steps, h([x, x])) == "x_1 = f(x); x = h(x_1, x_1, x); h(x, x)"
  expect tidy_routine([assign("t", x), assign("x", f(w("y")))], h([x, x])) == "x = f(y); h(x, x)"
}

test "a value that's saved for the end leaves its name to the rounds between" {
  (x, t) = (w("x"), w("t"))
  steps = [assign("x", f(x)), assign("t", x)] + repeated([assign("x", h([x, x]))], 4)
  expect tidy_routine(steps, h([x, t]))
    == "x_1 = f(x); x = h(x_1, x_1); x = h(x, x); x = h(x, x); h(h(x, x), x_1)"
}

test "a value that's worked out again after its name has moved on is still right" {
  (x, t) = (w("x"), w("t"))
  steps = [assign("t", f(x)), assign("t", h([t, t]))]
  expect tidy_routine(steps, h([t, t, f(x)])) == "t_1 = f(x); t = h(t_1, t_1); h(t, t, t_1)"
}

test "a slice that's written at each read holds its word's name until the last" {
  (x, y) = (w("x"), w("y"))
  low = x.bits(0, 8)
  steps = [assign("t", h([low])), assign("y", h([low, y])), assign("x", h([y, y]))]
  expect tidy_routine(steps, h([x, x, w("t")]))
    == "y = h(x[7:0], y); x_1 = h(y, y); h(x_1, x_1, h(x[7:0]))"
}

test "a routine gets the same values and steps as when no name is reused" (
  seed: u64,
  level: Level,
  shape: Shape,
) {
  code = drawn_routine(seed, level, shape)
  expect numbered(simplify_routine(code)) == numbered(simplify_routine(numbered(code)))
}

// Each assignment's value, written out.
fn values(code: Routine) -> List<Expr> {
  List.filled_by(code.assignments.size, at => {
    write_out(routine(copy code.assignments[..at], code.assignments[at].value))
  })
}

fn trace_to_same_bits(a: Expr, b: Expr) -> Bool {
  check(a) == check(b) and map_bits(a.bit_xor(b)) == map_bits(constant(0, check(a)))
}

test "a value only goes without its first name if having it would change what's read" (
  seed: u64,
  level: Level,
  shape: Shape,
) {
  code = drawn_routine(seed, level, shape)
  simple = simplify_routine(code)
  given = values(code)
  for at, value in values(simple) {
    name = simple.assignments[at].name
    first = given.find_where(mine => trace_to_same_bits(mine, value))
    if first is some(position) and code.assignments[position].name == name { continue }
    expect not code.assignments.any(step => step.name == name)
    if first is some(position) {
      var wanted = simple.assignments.map(step => step.name)
      wanted[at] = code.assignments[position].name
      expect numbered(renamed(simple, wanted)) != numbered(simple)
    }
  }
}

test "a new name doesn't hide an opaque operation" {
  x = w("x")
  code = routine([assign("x", f(x))], h([f(x), f(x), opaque("t_1", [x], 32)]))
  expect "{simplify_routine(code)}" == "x = f(x)\nt_2 = f(x)\nh(t_2, t_2, t_1(x))"
  expect "{map_routine_bits(code)}" == """
    x_1 = f(x)
    t_2 = f(x_1)
    [31:0] = opaque (h(t_2, t_2, t_1(x_1)))[31:0]
    """
}

test "a new name doesn't hide an opaque operation that nothing needs" {
  x = w("x")
  code = routine([assign("u", opaque("x_1", [w("y")], 32)), assign("x", f(x))], h([x, x]))
  expect "{simplify_routine(code)}" == "x = f(x)\nh(x, x)"
  expect "{map_routine_bits(code)}" == "x_2 = f(x)\n[31:0] = opaque (h(x_2, x_2))[31:0]"
}

test "the caller's own name is kept, even if an opaque operation has it too" {
  code = routine([assign("f", f(w("x")))], h([w("f"), w("f")]))
  expect "{simplify_routine(code)}" == "f = f(x)\nh(f, f)"
  expect "{map_routine_bits(code)}" == "f = f(x)\n[31:0] = opaque (h(f, f))[31:0]"
}
