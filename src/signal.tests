fn x() -> Signal { Signal.of(Form.word("x", 8)) }

fn y() -> Signal { Signal.of(Form.word("y", 8)) }

test "a constant either decides an `&` or an `|`, or passes the other operand on" {
  zero = Signal.fixed(false)
  one = Signal.fixed(true)
  expect x().combined(:bit_and, zero) == zero and one.combined(:bit_and, x()) == x()
  expect x().combined(:bit_or, one) == one and zero.combined(:bit_or, x()) == x()
}

test "a signal can be combined with itself or its inverse, but not with another" {
  expect x().combined(:bit_and, x()) == x() and x().combined(:bit_or, x()) == x()
  expect x().combined(:bit_and, x().inverted()) == Signal.fixed(false)
  expect x().combined(:bit_or, x().inverted()) == Signal.fixed(true)
  expect x().combined(:bit_and, y()) is none
  expect x().combined(:bit_or, x().moved(1)) is none
}

test "taps cancel in an exclusive or" { expect x().xor(y()).xor(x().inverted()) == y().inverted() }

test "a held bit meets a running signal at one position" {
  held = x().held_at(5)
  expect held.agrees_at(x(), 5) and not held.agrees_at(x(), 4) and not held.agrees_at(y(), 5)
  expect held.running_from(5) == x()
  expect [0, 4, 5, 6].map(low => x().clear_width(held, low, 8 - low)) == [5, 1, 1, 2]
}
