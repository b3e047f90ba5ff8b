// A slow, plain evaluator, which the package is compared with. It calls none of the package's
// logic.

import bittrace { Expr, Origin }
import random

// A word's bits, with the lowest first.
pub type Value = List<Bool>
pub type Inputs = Map<Text, Value>

pub fn evaluate(expr: Expr, inputs: Inputs) -> Value {
  match expr {
    :word(name, _) => inputs.get(name) else panic("no value for {name}")
    :constant(value, width) => List.filled_by(width, i => value.has_bit(i))
    :invert(operand) => evaluate(operand, inputs).map(bit => not bit)
    :bitwise(operator, left, right) => {
      a = evaluate(left, inputs)
      b = evaluate(right, inputs)
      expect a.size == b.size
      List.filled_by(a.size, i => match operator {
        :bit_and => a[i] and b[i]
        :bit_or => a[i] or b[i]
        :bit_xor => a[i] != b[i]
      })
    }
    :shift(kind, operand, amount) => {
      var bits = evaluate(operand, inputs)
      for _ in 0..amount {
        top = bits.size - 1
        bits = match kind {
          :left => [false] + bits[..top]
          :right => bits[1..] + [false]
          :right_signed => bits[1..] + [bits[top]]
          :rotate_left => [bits[top]] + bits[..top]
          :rotate_right => bits[1..] + [bits[0]]
        }
      }

      bits
    }
    :slice(operand, low, width) => copy evaluate(operand, inputs)[low..low + width]
    :concat(parts) => parts.reversed().flat_map(part => evaluate(part, inputs))
    :extend(kind, operand, width) => {
      bits = evaluate(operand, inputs)
      bits + List.filled(width - bits.size, kind is :sign and bits[bits.size - 1])
    }
    :opaque(name, operands, width) => {
      scramble("{name} {width} {operands.map(operand => evaluate(operand, inputs))}", width)
    }
  }
}

// Stands in for an opaque operation, with bits that depend on all of its description.
fn scramble(description: Str, width: Int) -> Value {
  var hash: u64 = 0
  for byte in description.bytes { hash = (hash ^ u64(byte)) *% 0x100_0000_01b3 }
  var rng = random.new(hash)
  List.filled_by(width, _ => rng.below(2) == 1)
}

// The value of the bit that's `n` places into a field.
pub fn origin_bit(origin: Origin, n: Int, inputs: Inputs) -> Bool {
  (source, bits) = match origin {
    :constant(bit) => return bit
    :input(name, bits) => (copy inputs[name], bits)
    :opaque(operation, bits) => (evaluate(operation, inputs), bits)
  }

  source[bits.low + if bits.is_repeated { 0 } else { n }] != bits.is_flipped
}

// Every combination of values for these words, which are given as names and widths.
pub fn all_inputs(words: [(Text, Int)]) -> List<Inputs> {
  var all: List<Inputs> = [Inputs()]
  for (name, width) in words {
    var longer = List<Inputs>()
    for inputs in all {
      for number in 0..1 << width {
        var next = copy inputs
        next[name] = List.filled_by(width, i => (number >> i) % 2 == 1)
        longer.push(next)
      }
    }

    all = longer
  }

  all
}

pub fn random_inputs(words: [(Text, Int)], edit rng: random.Rng) -> Inputs {
  var inputs = Inputs()
  for (name, width) in words { inputs[name] = List.filled_by(width, _ => rng.below(2) == 1) }
  inputs
}

test "the model agrees with arithmetic on bytes" (x: u8, y: u8) {
  inputs: Inputs = Map.of_pairs([("x", bits_of(x)), ("y", bits_of(y))])
  a = bittrace.word("x", 8)
  b = bittrace.word("y", 8)
  cases: List<(Expr, u8)> = [
    (a.bit_and(b).bit_xor(a.bit_not().bit_or(b)), (x & y) ^ (~x | y)),
    (a.shift_left(3), x <<% 3),
    (a.shift_right(3), x >> 3),
    (a.shift_right_signed(3), u8.wrap(i8.wrap(x) >> 3)),
    (a.rotate_left(3), (x <<% 3) | (x >> 5)),
    (a.rotate_right(11), (x >> 3) | (x <<% 5)),
    (bittrace.concat([a.bits(0, 2), b.bits(2, 6)]), (x <<% 6) | (y >> 2)),
    (a.bits(4, 4).sign_extend(8), u8.wrap(i8.wrap(x) >> 4)),
    (a.bits(4, 4).zero_extend(8).bit_or(bittrace.constant(0x40, 8)), (x >> 4) | 0x40),
  ]

  for (expr, expected) in cases { expect evaluate(expr, inputs) == bits_of(expected) }
}

fn bits_of(byte: u8) -> Value { List.filled_by(8, i => (byte >> i) % 2 == 1) }
