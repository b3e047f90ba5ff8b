import bittrace {
  Bitwise, Expr, Shift, check, concat, constant, map_bits, opaque, simplify, undoes, unused_bits,
  word,
}

test "a word of 20,000 bits is reversed a bit at a time" {
  x = word("x", 20_000)
  reversed = concat(List.filled_by(20_000, i => x.bits(i, 1)))
  expect simplify(reversed) == reversed
  expect map_bits(reversed).fields.size == 20_000
  expect unused_bits(reversed).is_empty()
  expect undoes(reversed, reversed, "x", "x") == :yes
}

// A Feistel cipher, which is undone by using the keys in the opposite order.
fn cipher(keys: [Int]) -> Expr {
  var left = word("x", 64).bits(32, 32), right = word("x", 64).bits(0, 32)
  for key in keys {
    left = replace(edit right, left.bit_xor(opaque("f", [right, word("k{key}", 32)], 32)))
  }

  concat([right, left])
}

test "a cipher of 16 rounds is undone" {
  keys = List.filled_by(16, i => i)
  expect undoes(cipher(keys.reversed()), cipher(keys), "x", "x") == :yes
}

type Bulk = many_fields | long_sum | long_call
type Reading = as_is | in_a_sum | in_a_mask | in_a_call

const many = 15_000

// Has `x` in its lowest bit, and above that something that takes `many` nodes to write.
fn bulky(bulk: Bulk) -> Expr {
  key = word("key", many)
  var chain = if bulk is :long_call {
    opaque("f", [key], many)
  } else {
    key.bit_xor(word("y", many))
  }

  for _ in 0..many { chain = chain.bit_not() }
  fields = concat(List.filled_by(many, i => key.bits(i, 1)))
  concat([if bulk is :many_fields { fields } else { chain }, word("x", 1)])
}

// Doing the forward work again for each reading would take minutes.
test "undoes takes as long as both expressions do, and not their product" {
  (bulk, reading) = (each(Bulk.all), each(Reading.all))
  result = word("out", many + 1)
  readings = List.filled_by(many, i => {
    bit = result.bits(i + 1, 1)
    match reading {
      :as_is => bit
      :in_a_sum => bit.bit_xor(word("z", 1))
      :in_a_mask => bit.bit_and(word("z", 1))
      :in_a_call => opaque("g", [bit], 1)
    }
  })

  backward = concat([concat(readings), result.bits(0, 1)]).bits(0, 1)
  expect undoes(backward, bulky(bulk), "x", "out") == :yes
}

// Comparing each call with all those before it would take minutes.
test "15,000 calls of one operation are told apart" {
  x = word("x", many)
  kind = each(0..4)
  calls = List.filled_by(many, i => {
    operands = [
      x.rotate_left(i),
      x.bits(i, 1),
      constant(u64(i), 64),
      opaque("g", [word("k{i}", 8)], 8),
    ]
    opaque("f", [operands[kind]], 1)
  })

  expect map_bits(concat(calls)).fields.size == many
}

test "unused bits are found through twelve long chains of calls" {
  var lanes = List.filled_by(12, i => word("lane{i}", 8).bits(0, 7))
  for _ in 0..many { lanes = lanes.map(lane => opaque("f", [lane], 8)) }
  expect unused_bits(concat(lanes)).size == 12
}

type Link = call | and_key | or_key | round
type Question = form | map | unused | round_trip

// Walking an operation's whole tree at each level above it would take minutes.
test "no call's work grows with the square of an opaque operation's depth" {
  (link, question) = (each(Link.all), each(Question.all))
  key = word("key", 8)
  var chain = word("x", 8)
  for _ in 0..2 * many {
    chain = match link {
      :call => opaque("f", [chain, key], 8)
      :and_key => chain.bit_and(key)
      :or_key => key.bit_or(chain)
      :round => opaque("f", [chain], 8).bit_xor(key)
    }
  }

  // These come first, and so are still waiting to be looked into while the chain is.
  others = List.filled_by(20, i => opaque("g{i}", [key], 1))
  expr = concat([concat(others), chain])
  match question {
    :form => expect check(simplify(expr)) == 28
    :map => expect map_bits(expr).fields.size == 21
    :unused => expect unused_bits(expr).is_empty()
    :round_trip => {
      verdict = undoes(word("out", 28).bits(0, 8), expr, "x", "out")
      expect verdict == if link is :and_key | :or_key { :no(0) } else { :unknown(0) }
    }
  }
}

// Following each of the bits down the chain by itself would take minutes.
test "neighboring bits of a deep chain have their inputs tried together" {
  (x, key) = (word("x", 1_024), word("key", 1_024))
  is_opaque = each(false, true)
  var chain = if is_opaque { opaque("f", [x], 1_024) } else { x.bit_or(key) }
  for _ in 0..4 * many { chain = chain.bit_and(x) }
  expect undoes(x, chain, "x", "x") == if is_opaque { :unknown(0) } else { :yes }
}

// Each of the 64 bits goes through all the steps of all the copies of `noise`, and comes back.
test "a few hundred nodes on 64-bit words have all their inputs tried" {
  key = List.filled_by(11, i => word("key", 11).bits(i, 1).sign_extend(64))
  var noise = key[0]
  for i in 1..100 {
    noise = if i % 2 == 0 { noise.bit_and(key[i % 11]) } else { noise.bit_or(key[i % 11]) }
  }

  out = word("out", 128)
  var zero = key[0]
  for i in 0..64 { zero = zero.bit_and(out.bits(0, 64).rotate_left(i)) }
  backward = out.bits(64, 64).bit_or(zero.bit_and(key[0].bit_not()))
  expect undoes(backward, concat([word("x", 64), noise]), "x", "out") == :yes
}

test "a chain of 5,000 steps is traced" {
  x = word("x", 64)
  var chain = copy x
  for _ in 0..2_500 { chain = chain.rotate_left(1).bit_not() }
  expect simplify(chain) == x.rotate_left(2_500 % 64)
  expect undoes(x.rotate_right(4), chain, "x", "x") == :yes
}

test "500 fields that are combined with `|` become one concatenation" {
  fields = List.filled_by(500, i => word("field{i}", 8))
  var packed = constant(0, 4_000)
  for i, field in fields {
    packed = packed.bit_or(field.zero_extend(4_000).shift_left(8 * i))
  }

  expect simplify(packed) == concat(fields.reversed())
}

type Distance = nothing | one | half | nearly_all | all

type Step =
  | shift(Shift, Distance)
  | swap_at(Distance)
  | spread_from(Distance)
  | mix(Bitwise, Shift, Distance)
  | mask(Bitwise, u64)
  | invert
  | call

const widest = Int.max_value()

table amount(distance: Distance) -> Int {
  :nothing    => 0
  :one        => 1
  :half       => widest / 2
  :nearly_all => widest - 1
  :all        => widest
}

fn after(step: Step, expr: Expr) -> Expr {
  match step {
    :shift(kind, distance) => :shift(kind, Frozen.of(expr), amount(distance))
    :swap_at(distance) => {
      cut = amount(distance).clamp(1, widest - 1)
      concat([expr.bits(0, cut), word("x", widest).bits(cut, widest - cut)])
    }
    :spread_from(distance) => expr.bits(0, max(amount(distance), 1)).sign_extend(widest)
    :mix(operator, kind, distance) => {
      other: Expr = :shift(kind, Frozen.of(word("x", widest)), amount(distance))
      :bitwise(operator, Frozen.of(expr), Frozen.of(other))
    }
    :mask(operator, value) =>
      :bitwise(operator, Frozen.of(expr), Frozen.of(constant(value, widest)))
    :invert => expr.bit_not()
    :call => opaque("f", [expr], widest)
  }
}

// The values are proved, so this looks for what the proofs leave out: an overflow, or work that
// grows with the width.
test "the widest word that an Int allows is no trouble" (steps: List<Step>) {
  var expr = word("x", widest)
  for step in steps { expr = after(step, expr) }
  expect check(simplify(expr)) == widest
  expect map_bits(expr).origin_of(widest - 1) is not none
  expect unused_bits(expr).all(bits => bits.low <= widest - bits.width)
  expect undoes(word("x", widest), expr, "x", "x") succeeds
}

// The proofs only cover calls that return. These trees have any numbers at all, and most are
// refused.
test "no tree makes a call panic" (expr: Expr) {
  width = check(expr) catch refusal {
    expect not "{refusal} in {expr}".is_empty()
    return
  }

  expect check(simplify(expr)) == width and map_bits(expr).width == width
  expect unused_bits(expr) succeeds

  // This is longer than any name in the tree, so it can't clash with one.
  input = "{expr}'"
  expect undoes(word("", width), expr.bit_xor(word(input, width)), input, "") succeeds
}
