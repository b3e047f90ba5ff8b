import big { Nat }
import bittrace {
  Bitwise, Expr, Extension, Refusal, Shift, check, concat, constant, opaque, simplify, unused_bits,
  wide_constant, word,
}
import ./common { node_count, x, y }
import ./model { all_inputs, evaluate, random_inputs }
import ./printed { tidy }
import ./trees { Level, Maker, narrow_words, wide_words }

fn mask(value: u64) -> Expr { constant(value, 32) }

test "shifts and masks become slices" {
  expect tidy(x().shift_right(8).bit_and(mask(0xff))) == "zext(x[15:8], 32)"
  expect tidy(x().shift_left(20).shift_right_signed(24)) == "sext(x[11:4], 32)"
  expect tidy(x().shift_left(5).bit_or(x().shift_right(27))) == "rotl(x, 5)"
  expect tidy(x().bit_and(mask(0xffff_ff00)).bit_or(y().shift_right(24))) == "\{x[31:8], y[31:24]}"
  expect tidy(x().shift_left(32)) == "32'h0"
}

test "scattered bits are written with masks, where that's shorter than slices" {
  evens = mask(0x5555_5555)
  expect tidy(x().bit_and(evens).bit_and(mask(0xff))) == "x & 32'h55"
  expect tidy(x().bit_not().bit_xor(mask(0x2152_4110))) == "x ^ 32'hdeadbeef"
  expect tidy(x().bit_or(mask(0x8080)).bit_or(mask(0x8080_0000))) == "x | 32'h80808080"
  expect tidy(x().bit_xor(x().bit_xor(y()).bit_and(evens)))
    == "(y & 32'h55555555) | (x & 32'haaaaaaaa)"
  expect tidy(x().bit_and(evens).shift_left(1).bit_xor(x().shift_right(1).bit_and(evens)))
    == "((x >> 1) & 32'h55555555) | ((x << 1) & 32'haaaaaaaa)"
  expect tidy(word("b", 8).bit_and(constant(0x55, 8)).zero_extend(1 << 40))
    == "zext(b[6:0] & 7'h55, 1099511627776)"
}

test "a small mask stays a mask on a wide word" {
  wide = word("w", 8192)
  expect tidy(wide.bit_xor(constant(0xdead_beef, 8192))) == "w ^ 8192'hdeadbeef"
  expect tidy(wide.bit_and(constant(0x5555, 8192).bit_not())) == "w & ~8192'h5555"
}

test "a word and a mask of up to 64 bits take at most four nodes, at any width" (
  operator: Bitwise,
  value: u64,
  is_inverted: Bool,
) {
  for width in [64, 65, 128, 129, 1024, 1 << 20, Int.max_value()] {
    bits = if is_inverted { constant(value, width).bit_not() } else { constant(value, width) }
    expect node_count(simplify(:bitwise(operator, Frozen.of(word("w", width)), Frozen.of(bits))))
      <= 4
  }
}

test "a bit that's spread over a mask, as in a CRC, stays that way" {
  step = x().bits(0, 1).sign_extend(32).bit_and(mask(0xedb8_8320))
  expect tidy(step) == "sext(x[0], 32) & 32'hedb88320"
}

test "a mask over copies of a sign may come back longer than it was written" {
  expect tidy(x().shift_right_signed(8).bit_and(mask(0x5555_5555)))
    == "((x >> 8) & 32'h555555) | ((x >> 7) & 32'h1000000) | ((x >> 5) & 32'h4000000)"
      + " | ((x >> 3) & 32'h10000000) | ((x >> 1) & 32'h40000000)"
}

test "any one field under a mask gets no longer than it was written" (
  operator: Bitwise,
  value: u32,
  bit: u8,
  is_flipped: Bool,
) {
  index = Int(bit) % 32
  for field in [x(), y().shift_right(index), x().bits(index, 1).sign_extend(32)] {
    operand = if is_flipped { field.bit_not() } else { field }
    written: Expr = :bitwise(operator, Frozen.of(operand), Frozen.of(mask(value)))
    expect node_count(simplify(written)) <= node_count(written)
  }
}

test "a field that's packed and unpacked is the field" {
  packed = x().shift_left(6).bit_or(word("tag", 6).zero_extend(32))
  expect tidy(packed.bit_and(mask(0x3f)).bits(0, 6)) == "tag"
}

test "tricks with exclusive or are seen through" {
  merged = x().bit_xor(x().bit_xor(y()).bit_and(mask(0xffff)))
  expect tidy(merged) == "\{x[31:16], y[15:0]}"

  delta = x().bit_xor(x().shift_right(16)).bit_and(mask(0xffff))
  expect tidy(x().bit_xor(delta).bit_xor(delta.shift_left(16))) == "rotl(x, 16)"

  parity = x().bits(0, 1).bit_xor(x().bits(1, 1))
  expect tidy(x().bits(0, 2).bit_xor(parity.sign_extend(2))) == "\{x[0], x[1]}"
}

test "steps that pile up on an exclusive or are tidied" {
  sum = x().bit_xor(y())
  expect tidy(sum.rotate_left(3).rotate_left(4).rotate_left(1)) == "rotl(x ^ y, 8)"
  expect tidy(sum.shift_left(7).bit_or(sum.shift_right(25))) == "rotl(x ^ y, 7)"

  mixed = x().bit_xor(y().rotate_left(3))
  key = word("key", 32)
  expect tidy(mixed.bit_not().bit_not().bit_and(mask(0xffff_ffff))) == "x ^ rotl(y, 3)"
  expect tidy(mixed.bit_xor(key).bit_xor(key)) == "x ^ rotl(y, 3)"
  expect tidy(opaque("f", [], 32).shift_right_signed(31).bit_xor(key).bit_xor(key)) == "f() >>> 31"
}

type Move = invert | shift(Shift, u8) | mask(Bitwise, u32) | narrow(Extension, u8) | swap_at(u8)
type Moves = List<Move> where it.size <= 6

fn moved(start: Expr, moves: [Move]) -> Expr {
  var expr = copy start
  for move in moves {
    expr = match move {
      :invert => expr.bit_not()
      :shift(kind, amount) => :shift(kind, Frozen.of(expr), amount % 33)
      :mask(operator, value) => :bitwise(operator, Frozen.of(expr), Frozen.of(mask(value)))
      :narrow(kind, width) => :extend(kind, Frozen.of(expr.bits(0, 1 + width % 32)), 32)
      :swap_at(low) => concat([expr.bits(0, 1 + low % 31), expr.bits(1 + low % 31, 31 - low % 31)])
    }
  }

  expr
}

const short_words: List<(Text, Int)> = [("x", 32), ("z", 7)]

test "moves are tidied as well around an exclusive or as around an opaque call" (
  seed: u64,
  level: Level,
  moves: Moves,
) {
  var maker = Maker.new(seed, short_words, level)
  (left, right) = (maker.tree(32, 2), maker.tree(32, 2))
  expect_as_tidy_as_a_call(left, right, moves)
}

fn z() -> Expr { word("z", 7) }

// Has the bits of `under` where the mask has a one, and those of `elsewhere` at the others.
fn merge(bits: u64, under: Expr, elsewhere: Expr) -> Expr {
  under.bit_and(mask(bits)).bit_or(mask(bits).bit_not().bit_and(elsewhere))
}

test "shifts that leave nothing of a sum but its sign are tidied as around a call" {
  left = merge(0xfc00_0000, z().zero_extend(32), z().zero_extend(32))
  right = z().sign_extend(32).rotate_left(33).bit_not()
  expect_as_tidy_as_a_call(left, right, [:shift(:right_signed, 11), :shift(:right_signed, 20)])
}

test "two `~` on a sum are tidied, although the first makes it shorter to rebuild" {
  signed = z().sign_extend(32)
  left = merge(0xffff, x().bit_xor(x().bit_xor(signed)), signed.rotate_right(27))
  right = merge(0xf7fe_03fc, x(), x()).bit_xor(x().bit_xor(mask(0xffff_f000)))
  moves: List<Move> = [:shift(:right_signed, 1), :invert, :shift(:right, 1), :invert, :invert]
  expect_as_tidy_as_a_call(left, right, moves)
}

test "a constant that's applied twice goes, although rebuilding is as short until it cancels" {
  (one, eight) = (constant(1, 2), constant(8, 6))
  left = z().sign_extend(32).bit_or(x()).rotate_left(6)
  right = concat([
    x().bits(7, 22).bit_and(x().bits(0, 22)),
    z().bits(2, 2).bit_and(one).bit_or(one.bit_not().bit_and(z().bits(1, 2))),
    concat([x().bits(6, 1)]),
    constant(0x3d, 6).bit_and(eight).bit_or(eight.bit_not().bit_and(x().bits(25, 6))),
    concat([z().bits(1, 1)]),
  ])

  moves: List<Move> = [:narrow(:sign, 1), :mask(:bit_or, 2), :mask(:bit_xor, 2), :mask(:bit_xor, 2)]
  expect_as_tidy_as_a_call(left, right, moves)
}

fn expect_as_tidy_as_a_call(left: Expr, right: Expr, moves: [Move]) {
  a = word("a", 32).bit_xor(left).bit_and(word("m", 32))
  b = word("b", 32).bit_xor(right)
  around_call = simplify(moved(opaque("f", [a, b], 32), moves))
  expect node_count(simplify(moved(a.bit_xor(b), moves))) <= node_count(around_call)
}

test "a key that's applied twice leaves no trace" (seed: u64, level: Level, amount: u8) {
  var maker = Maker.new(seed, short_words, level)
  expect_no_trace_of_key(maker.tree(32, 3), amount)
}

test "a key that's applied twice leaves no trace where the tree's own terms had partly canceled" {
  (unsigned, signed) = (z().zero_extend(32), z().sign_extend(32))
  left = merge(0xfffc_000f, x().bit_xor(x()), unsigned.bit_xor(unsigned.bit_xor(x())))
  right = merge(0xffff_fff8, unsigned, x()).bit_xor(merge(0x79e5_b5ea, unsigned, signed))
  expect_no_trace_of_key(left.bit_xor(right), 0)
}

fn expect_no_trace_of_key(expr: Expr, amount: u8) {
  key = word("key", 32).rotate_left(amount)
  expect node_count(simplify(expr.bit_xor(key).bit_xor(key))) <= node_count(simplify(expr))
}

test "opaque operations are kept, and what's inside and around them is simplified" {
  sum = opaque("add", [x().bit_not().bit_not(), y().shift_left(4).shift_left(4)], 32)
  expect tidy(sum.shift_right(8).bits(0, 8)) == "add(x, y << 8)[15:8]"
  expect tidy(sum.bit_xor(x()).bit_xor(opaque("add", [x(), y().shift_left(8)], 32))) == "x"
  expect tidy(x().bit_and(y().rotate_left(32)).shift_left(1).shift_left(1)) == "(x & y) << 2"
  expect tidy(x().bit_or(y()).bit_and(mask(0))) == "32'h0"
}

test "opaque operations cancel if their operands have the same bits, and not otherwise" {
  call = opaque("f", [x().bit_xor(y())], 32)
  expect tidy(call.bit_xor(opaque("f", [y().bit_xor(x())], 32))) == "32'h0"
  expect tidy(call.bit_xor(opaque("g", [y().bit_xor(x())], 32))) == "f(x ^ y) ^ g(y ^ x)"
  expect tidy(call.bit_xor(opaque("f", [y().bit_or(x())], 32))) == "f(x ^ y) ^ f(y | x)"
  expect tidy(x().bit_and(y()).bit_xor(x().bit_or(y()))) == "(x & y) ^ (x | y)"
}

test "opaque operations of different widths don't cancel, although they print the same" {
  (narrow, wide) = (opaque("f", [x()], 8), opaque("f", [x()], 16))
  expr = narrow.zero_extend(32).bit_xor(wide.zero_extend(32))
  expect tidy(expr) == "zext(f(x), 32) ^ zext(f(x), 32)" and unused_bits(expr).is_empty()
}

test "Boolean algebra isn't used, so a word that's split by another isn't joined again" {
  expr = x().bit_and(y()).bit_or(x().bit_and(y().bit_not()))
  expect simplify(expr) == expr and unused_bits(expr).is_empty()
}

test "a chain of `&` isn't regrouped, so it doesn't cancel one with other brackets" {
  (a, b, d) = (word("a", 32), word("b", 32), word("d", 32))
  expr = a.bit_and(b).bit_and(d).bit_xor(a.bit_and(b.bit_and(d)))
  expect simplify(expr) == expr and unused_bits(expr).is_empty()
  expect "{expr}" == "(a & b & d) ^ (a & (b & d))"
}

test "merged rotations go in the nearer direction, or left in a tie" {
  call = opaque("f", [x()], 32)
  expect tidy(call.rotate_right(10).rotate_right(6)) == "rotl(f(x), 16)"
  expect tidy(call.rotate_left(10).rotate_left(7)) == "rotr(f(x), 15)"
}

// With an opaque field, the claims only make `simplify` remove idle steps.
test "an opaque operation's operands are simplified, and steps that cancel around it go" (
  seed: u64,
) {
  var maker = Maker.new(seed, wide_words, :moves)
  operands = [maker.any_tree(), maker.any_tree()]
  call = opaque("f", operands, 70)
  amount = maker.rng.below(70)
  expect simplify(call.rotate_left(amount).bit_not().rotate_right(amount).bit_not())
    == opaque("f", operands.map(operand => simplify(operand)), 70)
}

test "slicing up an opaque operation doesn't multiply it" {
  var rounds = x()
  for _ in 0..50 {
    rounds = opaque("mix", [rounds], 32).rotate_left(7).bit_xor(y())
  }

  expect simplify(rounds) == rounds
}

test "a word of any width is simplified" {
  huge = word("huge", Int.max_value())
  expect simplify(huge.rotate_left(1 << 62).bit_not().rotate_right(1 << 62).bit_not()) == huge
  expect tidy(huge.shift_right_signed(Int.max_value()).bits(5, 2))
    == "sext(huge[9223372036854775806], 2)"
  expect tidy(huge.bit_and(constant(0xff0, Int.max_value())).bits(4, 8)) == "huge[11:4]"
  expect tidy(word("flag", 1).rotate_left(3).shift_right_signed(9)) == "flag"

  top_bit = wide_constant(Nat.from_u64(1).shl(199), 200)
  expect tidy(word("key", 200).bit_or(top_bit)) == "\{1'h1, key[198:0]}"
}

test "a mismatch is refused even where it couldn't affect the result" {
  expect simplify(x().bit_or(word("y", 8)).shift_left(32)) fails Refusal { path: [0], .. }
}

test "a simplified expression has the same value for every input" (seed: u64, level: Level) {
  var maker = Maker.new(seed, narrow_words, level)
  expr = maker.any_tree()
  simple = simplify(expr)
  expect check(simple) == check(expr)
  for inputs in all_inputs(narrow_words) {
    expect evaluate(simple, inputs) == evaluate(expr, inputs)
  }
}

test "a simplified expression of wide words has the same value" (seed: u64, level: Level) {
  var maker = Maker.new(seed, wide_words, level)
  expr = maker.any_tree()
  simple = simplify(expr)
  expect check(simple) == check(expr)
  for _ in 0..4 {
    inputs = random_inputs(wide_words, edit maker.rng)
    expect evaluate(simple, inputs) == evaluate(expr, inputs)
  }
}

// Spells an expression out a bit at a time, if the model finds that each of its bits is a constant
// or one input bit. That's only exact for trees with no opaque operations.
fn spelled_out(expr: Expr, words: [(Text, Int)]) -> Expr? {
  zeros: model.Inputs = Map.of(words, ((name, width)) => (name, List.filled(width, false)))
  base = evaluate(expr, zeros)
  var bits = base.map(bit => constant(if bit { 1 } else { 0 }, 1))
  for (name, width) in words {
    for index in 0..width {
      var inputs = copy zeros
      inputs[name] = List.filled_by(width, i => i == index)
      source = word(name, width).bits(index, 1)
      for i, bit in evaluate(expr, inputs) {
        if bit == base[i] { continue }
        if bits[i] is not :constant(_, _) { return none }
        bits[i] = if base[i] { source.bit_not() } else { source }
      }
    }
  }

  concat(bits.reversed())
}

test "equal expressions that only move, flip or fix bits get one form" (seed: u64, has_xors: Bool) {
  words: List<(Text, Int)> = [("a", 4), ("b", 2), ("c", 19)]
  var maker = Maker.new(seed, words, if has_xors { :xors } else { :moves })
  for _ in 0..4 {
    expr = maker.any_tree()
    plain = spelled_out(expr, words)
    expect has_xors or plain is not none
    if plain is some(other) {
      simple = simplify(expr)
      expect simplify(other) == simple and simplify(simple) == simple
    }
  }
}

// Rebuilding spells out runs of up to 64 fixed bits, and counts a constant's size in 64s.
type Stretch = one | few | just_under | limb | just_over | two_limbs | over_two_limbs

table length(stretch: Stretch) -> Int {
  :one            => 1
  :few            => 3
  :just_under     => 63
  :limb           => 64
  :just_over      => 65
  :two_limbs      => 128
  :over_two_limbs => 129
}

type Filling = zeros | ones | in_place | flipped | from_bottom | repeated
data Part { stretch: Stretch, filling: Filling, is_from_y: Bool }
type Parts = List<Part> where 1 <= it.size <= 6

// Writes one value in three ways: as a concatenation, with shifts and masks, and a bit at a time.
fn spellings(parts: [Part]) -> List<Expr> {
  total = parts.sum(part => length(part.stretch))
  var pieces = List<Expr>(), masked = constant(0, total), single_bits = List<Expr>()
  for part in parts {
    (low, width) = (single_bits.size, length(part.stretch))
    source = word(if part.is_from_y { "y" } else { "x" }, total)
    whole = match part.filling {
      :zeros => constant(0, total)
      :ones => constant(0, total).bit_not()
      :in_place => source
      :flipped => source.bit_not()
      :from_bottom => source.shift_left(low)
      :repeated => source.shift_right_signed(total)
    }

    window = constant(0, width).bit_not().zero_extend(total).shift_left(low)
    pieces.push(whole.bits(low, width))
    masked = whole.bit_and(window).bit_or(masked)
    for i in low..low + width { single_bits.push(whole.bits(i, 1)) }
  }

  [concat(pieces.reversed()), masked, concat(single_bits.reversed())]
}

test "there's one form where runs and constants are about 64 bits long" (parts: Parts) {
  written = spellings(parts)
  simple = simplify(written[0])
  expect written.all(expr => simplify(expr) == simple)
  expect simplify(simple) == simple
}

test "equal drawn trees of wide words get one form" (seed: u64) {
  words: List<(Text, Int)> = [("x", 64), ("y", 65)]
  var maker = Maker.new(seed, words, :moves)
  width = [63, 64, 65, 128, 129][maker.rng.below(5)]
  expr = maker.tree(width, 2)
  simple = simplify(expr)
  expect simplify(spelled_out(expr, words) else panic("it only moves bits")) == simple
  expect simplify(simple) == simple
}

test "neighboring fixed bits are one constant, up to a run of 64" {
  b = word("b", 1)
  expect tidy(concat([b, constant(0, 64), constant(1, 1)])) == "\{b, 65'h1}"
  expect tidy(concat([b, constant(0, 65), constant(1, 1)])) == "\{b, 65'h0, 1'h1}"
  expect tidy(concat([constant(0, 65).bit_not(), b])) == "\{~65'h0, b}"
}
