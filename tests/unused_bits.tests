import bittrace { Expr, Refusal, concat, constant, opaque, unused_bits, word }
import ./model { all_inputs, evaluate }
import ./trees { Level, Maker, narrow_words, wide_words }

fn listed(expr: Expr) -> Text { unused_bits(expr).map(bits => "{bits}").join(" ") }

test "bits that are shifted out, masked off or canceled are unused" {
  (x, y) = (word("x", 16), word("y", 16))
  expect listed(x.rotate_left(3)) == ""
  expect listed(x.shift_right(4).bit_and(constant(0x0f3, 16))) == "x[3:0] x[7:6] x[15:12]"
  expect listed(y.bit_xor(x.shift_left(1)).bit_xor(y)) == "y[15:0] x[15]"
  expect listed(x.shift_right_signed(20)) == "x[14:0]"
  expect listed(word("huge", Int.max_value()).bits(0, 1)) == "huge[9223372036854775806:1]"
}

test "an `&` or an `|` of two words only reads the bits that are wanted of it" {
  (x, y) = (word("x", 16), word("y", 16))
  expect listed(x.bit_and(y.shift_right(2)).bit_or(x).bits(0, 4)) == "x[15:4] y[1:0] y[15:6]"
}

test "an opaque node reads all of its operands, if any of it is wanted" {
  (x, y) = (word("x", 16), word("y", 16))
  call = opaque("f", [x.bits(0, 4), y], 8)
  expect listed(call.bits(0, 1)) == "x[15:4]"
  expect listed(call.shift_left(8)) == "x[15:0] y[15:0]"
}

test "an operation that appears twice is read through both" {
  (x, y) = (word("x", 16), word("y", 16))
  both = x.bit_and(y)
  expect listed(concat([opaque("f", [both.bits(0, 2)], 1), both.bits(14, 2)])) == "x[13:2] y[13:2]"
  expect listed(concat([both.bits(14, 2), opaque("f", [both.bits(0, 2)], 1)])) == "x[13:2] y[13:2]"
}

test "a mismatch is refused when unused bits are asked for" {
  x = word("x", 16)
  expect unused_bits(concat([x, word("x", 8)])) fails Refusal { path: [1], .. }
}

// Which bits are listed is proved, but not how they're grouped and ordered.
test "words come in the order that they appear, with ranges that rise and don't touch" (
  seed: u64,
  level: Level,
) {
  var maker = Maker.new(seed, wide_words, level)
  tree = maker.any_tree()

  // These read nothing, but decide which word appears first.
  expr = concat([word("z", 7), word("x", 64), word("y", 130), tree]).bits(0, bittrace.check(tree))
  unused = unused_bits(expr)
  expect unused.map(bits => ["z", "x", "y"].find(bits.word) else panic("no such word")).is_sorted()
  for at in 1..unused.size {
    (lower, upper) = (unused[at - 1], unused[at])
    expect lower.word != upper.word or lower.low + lower.width < upper.low
  }
}

test "no unused bit matters, and without opaque operations all the others do" (
  seed: u64,
  level: Level,
) {
  var maker = Maker.new(seed, narrow_words, level)

  // The last step reads nothing, but makes sure that both words are in the tree.
  tree = maker.any_tree()
  expr = concat([tree, word("a", 4), word("b", 2)]).bits(6, bittrace.check(tree))
  unused = unused_bits(expr)
  everything = all_inputs(narrow_words)
  for (name, width) in narrow_words {
    for index in 0..width {
      matters = everything.any(inputs => {
        var changed = copy inputs
        changed[name][index] = not inputs[name][index]
        evaluate(expr, changed) != evaluate(expr, inputs)
      })

      is_unused = unused.any(bits => bits.word == name and 0 <= index - bits.low < bits.width)
      expect not (is_unused and matters)
      if level is :moves | :xors { expect is_unused or matters }
    }
  }
}
