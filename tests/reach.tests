// A slow, plain model of which bits are small. It calls none of the package's logic.

import bittrace { Expr, constant, opaque, word }

// What a bit is followed back to. If that's nothing at all, it's a constant with this `value`.
pub data Reach { word_bits: Set<(Text, Int)> = Set(), is_opaque: Bool = false, value: Bool = false }

pub fn Reach.is_small(self) -> Bool { not @is_opaque and @word_bits.size <= 12 }

fn Reach.is_always(self, value: Bool) -> Bool {
  not @is_opaque and @word_bits.is_empty() and @value == value
}

// Has an item for each bit, from the lowest up.
pub fn reach_of_round_trip(backward: Expr, forward: Expr, output: Str) -> List<Reach> {
  reach(backward, Map.of_pairs([(output, reach(forward, Map()))]))
}

fn reach(expr: Expr, assigned: Map<Text, List<Reach>>) -> List<Reach> {
  inner = expr.operands().map(operand => reach(operand, assigned))
  match expr {
    :word(name, width) => {
      assigned.get(name) else List.filled_by(width, i => Reach { word_bits: Set.of([(name, i)]) })
    }
    :constant(value, width) => List.filled_by(width, i => Reach { value: value.has_bit(i) })
    :invert(_) => inner[0].map(bit => Reach { ..bit, value: not bit.value })
    :bitwise(operator, _, _) => List.filled_by(inner[0].size, i => {
      (a, b) = (inner[0][i], inner[1][i])
      mask = operator is :bit_or
      if operator is not :bit_xor and (a.is_always(mask) or b.is_always(mask)) {
        return Reach { value: mask }
      }

      Reach {
        word_bits: a.word_bits.union(b.word_bits),
        is_opaque: a.is_opaque or b.is_opaque,
        value: if operator is :bit_xor { a.value != b.value } else { not mask },
      }
    })
    :shift(kind, _, amount) => List.filled_by(inner[0].size, i => {
      width = inner[0].size
      from = match kind {
        :left => i - amount
        :right => i + amount
        :right_signed => min(i + amount, width - 1)
        :rotate_left => (i - amount).floor_mod(width)
        :rotate_right => (i + amount) % width
      }

      inner[0].get(from) else Reach {}
    })
    :slice(_, low, width) => copy inner[0][low..low + width]
    :concat(_) => inner.reversed().flat_map(part => part)
    :extend(kind, _, width) => {
      bits = inner[0]
      padding = if kind is :sign { bits[bits.size - 1] } else { Reach {} }
      bits + List.filled(width - bits.size, padding)
    }
    :opaque(_, _, width) => List.filled(width, Reach { is_opaque: true })
  }
}

test "the model leaves out what's shifted out or masked off" {
  forward = opaque("f", [], 4).bit_and(constant(0b0011, 4)).shift_right(1).bit_or(word("x", 4))
  bits = reach_of_round_trip(word("y", 4).bit_and(word("k", 4)), forward, "y")
  expect bits.map(bit => bit.is_small()) == [false, true, true, true]
  expect bits[2].word_bits == Set.of([("x", 2), ("k", 2)])
}
