import bittrace {
  Expr, Routine, RoutineRefusal, assign, concat, constant, opaque, routine, routine_undoes, undoes,
  word,
}
import ./common { x }
import ./routines { crc, inverse_crc, inverse_simon, random_routine, repeated, simon, write_out }
import ./trees { Level }

fn p() -> Expr { word("p", 32) }

fn k() -> Expr { word("k", 32) }

fn answer(backward: Routine, forward: Routine) -> Text {
  verdict = routine_undoes(backward, forward, "x", "p") catch refusal { return "{refusal}" }
  "{verdict}"
}

test "a CRC of 64 steps is undone by 64 of its inverse, and not by 63" {
  expect routine_undoes(inverse_crc(64), crc(64), "c", "c") == :yes
  expect routine_undoes(inverse_crc(63), crc(64), "c", "c") is :no(_)
}

test "all 32 rounds of Simon are undone" {
  expect routine_undoes(inverse_simon(32), simon(32), "x", "x") == :yes
}

fn steps_of_x(step: Expr, count: Int) -> Routine {
  routine(repeated([assign("x", step)], count), x())
}

fn bit_of_x(index: Int) -> Expr { x().bits(index, 1) }

test "32 steps of a shift register that's written with slices are undone" {
  top = bit_of_x(0).bit_xor(bit_of_x(5).bit_and(bit_of_x(30))).bit_xor(bit_of_x(16))
  bottom = bit_of_x(31).bit_xor(bit_of_x(4).bit_and(bit_of_x(29))).bit_xor(bit_of_x(15))
  (forward, backward) = (concat([top, x().bits(1, 31)]), concat([x().bits(0, 31), bottom]))
  expect routine_undoes(steps_of_x(backward, 32), steps_of_x(forward, 32), "x", "x") == :yes
}

test "eight steps of a shift register that's written with shifts and masks are unknown" {
  one = constant(1, 32)
  top = x().bit_xor(x().shift_right(5).bit_and(x().shift_right(30))).bit_xor(x().shift_right(16))
  gate = x().shift_right(4).bit_and(x().shift_right(29))
  bottom = x().shift_right(31).bit_xor(gate).bit_xor(x().shift_right(15))
  forward = x().shift_right(1).bit_or(top.bit_and(one).shift_left(31))
  backward = x().shift_left(1).bit_or(bottom.bit_and(one))
  expect routine_undoes(steps_of_x(backward, 8), steps_of_x(forward, 8), "x", "x") == :unknown(2)
}

test "a routine may assign the names of the input and the output" {
  backward = routine([assign("x", p().rotate_right(8))], x())
  expect answer(backward, routine([assign("p", x().rotate_left(8))], p())) == "yes"
}

test "a shared key is the input, and not what the other routine assigns to it" {
  forward = routine([assign("k", k().bit_not())], x().bit_xor(k()))
  expect answer(routine([], p().bit_xor(k())), forward) == "no(0)"
  expect answer(routine([assign("k", k().bit_not())], p().bit_xor(k())), forward) == "yes"
}

test "a routine may use the other's assigned names at any width" {
  (narrow, forward) = (word("t", 8), routine([assign("t", x())], word("t", 32)))
  expect answer(routine([assign("u", narrow)], p()), forward) == "yes"
  expect answer(routine([assign("t", p().bits(0, 8))], concat([p().bits(8, 24), narrow])), forward)
    == "yes"
  expect answer(routine([assign("x", p().bits(0, 8))], p()), forward) == "yes"
}

test "an input that only an unneeded assignment reads is lost" {
  forward = routine([assign("t", x())], opaque("f", [k()], 32))
  expect answer(routine([], opaque("g", [p()], 32)), forward) == "no(0)"
}

test "refusals go by inputs, needed or not" {
  (forward, zero) = (routine([assign("t", k())], x()), constant(0, 32))
  expect answer(routine([], p()), routine([assign("x", zero)], x()))
    == "the forward routine has no input x"
  expect answer(routine([assign("p", zero)], p()), forward) == "the backward routine has no input p"
  expect answer(routine([assign("t", x())], p()), forward)
    == "the backward routine reads the input x directly"
  expect answer(routine([assign("t", p().bits(0, 8))], word("t", 8)), forward)
    == "the input has width 32, but the backward routine has width 8"
  expect answer(routine([assign("t", p()), assign("u", word("k", 8))], p()), forward)
    == "in the backward routine, in assignment 1, at the root: the word k has width 8 here, but 32 elsewhere"
}

test "a mismatch is refused in either routine" {
  t = word("t", 32)
  faulty = routine([assign("t", x()), assign("u", t.bit_or(word("b", 8)).bit_not())], t)
  expect answer(routine([], p()), faulty)
    == "in the forward routine, in assignment 1, at operand [0]: the operands' widths differ: 32 and 8"
  expect routine_undoes(faulty, routine([], x()), "x", "x") fails :in_backward(RoutineRefusal {
    part: :assignment(1),
    ..,
  })
}

// Puts the input `x` in an `^` with the routine's result, and gives the routine a part of it.
fn mixing(code: Routine, low: Int) -> Routine {
  input = word("x", 8)
  mixed = concat([input.bits(4, 4), input.bits(0, 4).bit_xor(code.result)])
  routine([assign("a", input.bits(low, 4))] + code.assignments, mixed)
}

// With the top half, such a routine undoes itself.
test "two routines get the verdict of their written-out expressions" (
  seed: u64,
  level: Level,
  is_related: Bool,
) {
  low = each(4, 2)
  forward = mixing(random_routine(seed, level), low)
  backward = if is_related { forward } else { mixing(random_routine(seed +% 1, level), low) }
  expect routine_undoes(backward, forward, "x", "x")
    == undoes(write_out(backward), write_out(forward), "x", "x")
}
