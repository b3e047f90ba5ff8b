import bittrace { Expr, Refusal, concat, constant, opaque, undoes, word }
import ./common { x }
import ./model { all_inputs, evaluate }
import ./reach { reach_of_round_trip }
import ./trees { Level, Maker, narrow_words, with_operands }

test "a rotation is undone, but a shift loses bits" {
  expect undoes(x().rotate_right(5), x().rotate_left(5), "x", "x") == :yes
  expect undoes(x().rotate_left(5), x().rotate_left(5), "x", "x") == :no(0)
  expect undoes(x().shift_right(5), x().shift_left(5), "x", "x") == :no(27)
  expect undoes(x().bit_xor(constant(4, 32)), x(), "x", "x") == :no(2)
}

test "a field is unpacked from among others" {
  pack = concat([word("red", 5), word("green", 6), word("blue", 5)])
  pixel = word("pixel", 16)
  expect undoes(pixel.shift_right(5).bits(0, 6), pack, "green", "pixel") == :yes
  expect undoes(pixel.shift_right(6).bits(0, 6), pack, "green", "pixel") == :no(0)
}

test "zigzag and Gray codes are decoded" {
  zigzag = x().shift_left(1).bit_xor(x().shift_right_signed(31))
  expect undoes(x().shift_right(1).bit_xor(x().bits(0, 1).sign_extend(32)), zigzag, "x", "x")
    == :yes

  gray = x().bit_xor(x().shift_right(1))
  var decode = x()
  for amount in [1, 2, 4, 8] { decode = decode.bit_xor(decode.shift_right(amount)) }
  expect undoes(decode, gray, "x", "x") == :no(0)
  expect undoes(decode.bit_xor(decode.shift_right(16)), gray, "x", "x") == :yes
}

fn round(left: Expr, right: Expr, key: Str) -> Expr {
  left.bit_xor(opaque("f", [right, word(key, 8)], 16))
}

test "opaque operations cancel, as they do in a Feistel cipher" {
  (high, low) = (x().bits(16, 16), x().bits(0, 16))
  first = round(high, low, "k1")
  encrypt = concat([first, round(low, first, "k2")])
  restored = round(low, high, "k2")
  expect undoes(concat([round(high, restored, "k1"), restored]), encrypt, "x", "x") == :yes
  expect undoes(concat([round(high, restored, "k2"), restored]), encrypt, "x", "x") == :unknown(16)
}

// As in GOST, each round rotates what `f` returns.
fn rotating_cipher(keys: [Str]) -> Expr {
  var left = x().bits(16, 16), right = x().bits(0, 16)
  for key in keys {
    mixed = opaque("f", [right.bit_xor(word(key, 16))], 16).rotate_left(11)
    left = replace(edit right, left.bit_xor(mixed))
  }

  concat([right, left])
}

test "opaque operations cancel when a cipher's rounds also move bits" {
  expect undoes(rotating_cipher(["k2", "k1"]), rotating_cipher(["k1", "k2"]), "x", "x") == :yes
}

// A round's function. It's a random tree over the word `a`, with `half` put in that word's place.
fn with_half(tree: Expr, half: Expr) -> Expr {
  if tree is :word("a", _) { return half }
  with_operands(tree, tree.operands().map(operand => with_half(operand, half)))
}

fn feistel(rounds: [Expr]) -> Expr {
  var left = word("block", 8).bits(4, 4), right = word("block", 8).bits(0, 4)
  for tree in rounds {
    left = replace(edit right, left.bit_xor(with_half(tree, right)))
  }

  concat([right, left])
}

test "a Feistel cipher is undone, whatever its rounds do" (seed: u64, level: Level) {
  var maker = Maker.new(seed, narrow_words, level)
  for _ in 0..10 {
    var rounds = List<Expr>()
    for _ in 0..3 { rounds.push(maker.tree(4, 2)) }
    expect undoes(feistel(rounds.reversed()), feistel(rounds), "block", "block") == :yes
  }
}

test "what depends on an opaque operation is unknown, unless something else is wrong" {
  decrypt = opaque("decrypt", [x()], 32)
  expect undoes(decrypt, opaque("encrypt", [x()], 32), "x", "x") == :unknown(0)
  expect undoes(decrypt, opaque("encrypt", [x().shift_left(1)], 32), "x", "x") == :no(31)
  expect undoes(decrypt.shift_right(1), x(), "x", "x") == :no(31)
}

fn refusal(backward: Expr, forward: Expr) -> Text {
  verdict = undoes(backward, forward, "x", "y") catch reason { return "{reason}" }
  "{verdict}"
}

test "expressions that don't fit together are refused" {
  y = word("y", 32)
  expect refusal(y, x().shift_left(-1))
    == "in the forward expression, at the root: a shift or rotation can't be by -1"
  expect refusal(y.zero_extend(8), x())
    == "in the backward expression, at the root: a width of 32 can't be extended to 8"
  expect refusal(word("y", 16).zero_extend(32), x())
    == "in the backward expression, at operand [0]: the word y has width 16 here, but 32 elsewhere"
  expect refusal(y, word("z", 32)) == "the forward expression has no word x"
  expect refusal(word("z", 32), x()) == "the backward expression has no word y"
  expect refusal(concat([y, x()]).bits(0, 32), x())
    == "the backward expression reads the input x directly"
  expect refusal(y.bits(0, 8), x())
    == "the input has width 32, but the backward expression has width 8"

  keyed = x().bit_xor(word("key", 32))
  expect undoes(y.bit_xor(word("key", 8).zero_extend(32)), keyed, "x", "y") fails :in_backward(
    Refusal { path: [1, 0], .. }
  )
}

test "a name with two widths is only blamed if nothing else in that expression is wrong" {
  backward = concat([word("y", 16), word("y", 32).bits(30, 16)])
  expect undoes(backward, x(), "x", "y") fails :in_backward(Refusal {
    path: [1],
    problem: :slice_out_of_range(30, 16, 32),
    ..,
  })

  expect undoes(word("y", 0), x(), "x", "y") fails :in_backward(Refusal {
    problem: :no_bits(0),
    ..,
  })
}

// Two random trees seldom undo each other, so this also makes pairs that often do.
fn random_pair(edit maker: Maker, is_related: Bool) -> (Expr, Expr) {
  a = word("a", 4)
  first = maker.tree(4, 2)
  second = maker.tree(4, 2)

  // This puts `a` in both trees, whatever else they have.
  if not is_related {
    return (concat([a, first]).bits(0, 4), concat([a, second]).bits(0, 4))
  }

  (a.bit_xor(first), a.bit_xor(first))
}

test "a verdict agrees with trying every input" (seed: u64, level: Level, is_related: Bool) {
  var maker = Maker.new(seed, narrow_words, level)
  (backward, forward) = random_pair(edit maker, is_related)
  expect_true_verdict(backward, forward, "a", level)
}

fn expect_true_verdict(backward: Expr, forward: Expr, output: Str, level: Level) {
  var wrong_bits = Set<Int>()
  for inputs in all_inputs(narrow_words) {
    var after = copy inputs
    after[output] = evaluate(forward, inputs)
    for i, bit in evaluate(backward, after) {
      if bit != inputs["a"][i] { wrong_bits.add(i) }
    }
  }

  match undoes(backward, forward, "a", output) {
    :yes => expect wrong_bits.is_empty()
    :no(bit) => expect wrong_bits.has(bit)
    :unknown(bit) => {
      reach = reach_of_round_trip(backward, forward, output)
      expect level is :calls and not reach[bit].is_small()
      for wrong in wrong_bits { expect not reach[wrong].is_small() }
    }
  }
}

// Each of these has an exact inverse.
type Step = rotate(u8) | flip(u64) | swap_halves | add_key | xor_shift(u8)

fn applied(step: Step, expr: Expr, width: Int, is_inverse: Bool) -> Expr {
  half = width / 2
  match step {
    :rotate(amount) => if is_inverse { expr.rotate_right(amount) } else { expr.rotate_left(amount) }
    :flip(mask) =>
      expr.bit_xor(constant(mask, 64).zero_extend(64 + width).rotate_left(1).bits(0, width))
    :swap_halves => {
      cut = if is_inverse { width - half } else { half }
      concat([expr.bits(0, cut), expr.bits(cut, width - cut)])
    }
    :add_key => expr.bit_xor(word("key", 3).sign_extend(width))
    // It shifts by at least half, so doing it twice leaves nothing over.
    :xor_shift(extra) => expr.bit_xor(expr.shift_right(width - half + Int(extra) % half))
  }
}

type Steps = List<Step> where it.size <= 4
type Width = Int where 3 <= it <= 130

// Packs the input beside another word, so the output has its own name and width.
fn packed(steps: [Step], width: Int) -> Expr {
  var expr = word("plain", width)
  for step in steps { expr = applied(step, expr, width, false) }
  concat([expr, word("tag", 2)])
}

fn unpacked(steps: [Step], width: Int) -> Expr {
  var expr = word("packet", width + 2).bits(2, width)
  for step in steps.reversed() { expr = applied(step, expr, width, true) }
  expr
}

test "wide steps are undone by their inverses, and a bit that's spoiled is named" (
  steps: Steps,
  width: Width,
  position: u8,
) {
  (backward, forward) = (unpacked(steps, width), packed(steps, width))
  expect undoes(backward, forward, "plain", "packet") == :yes

  bit = Int(position) % width
  one = constant(1, width).shift_left(bit)
  tag = word("tag", 2).bits(0, 1).sign_extend(width)
  call = opaque("f", [word("packet", width + 2)], width)
  for spoiled in [backward.bit_xor(one), backward.bit_or(one), backward.bit_xor(tag.bit_and(one))] {
    expect undoes(spoiled, forward, "plain", "packet") == :no(bit)
  }

  expect undoes(backward.bit_xor(call.bit_and(one)), forward, "plain", "packet") == :unknown(bit)
}

test "a verdict agrees with trying every input, when the output has its own name and width" (
  seed: u64,
  level: Level,
  is_related: Bool,
) {
  var maker = Maker.new(seed, narrow_words, level)
  width = 1 + maker.rng.below(7)
  noise = maker.tree(width, 2)

  // The output may even be called `b`, which then hides the word that `forward` read.
  output = if maker.rng.below(2) == 0 { "out" } else { "b" }
  forward = concat([word("a", 4), noise]).bits(0, if is_related { width + 4 } else { width })
  result = word(output, bittrace.check(forward))
  var words: List<(Text, Int)> = [(output, bittrace.check(forward))]
  if output != "b" { words.push(("b", 2)) }

  var back_maker = Maker.new(seed +% 1, words, level)
  guess = back_maker.tree(4, 2)
  backward = if is_related {
    result.bits(width, 4).bit_xor(guess.shift_left(maker.rng.below(6)))
  } else {
    concat([result, guess]).bits(0, 4)
  }

  expect_true_verdict(backward, forward, output, level)
}
