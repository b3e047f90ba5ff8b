// The value of one bit for every setting of a few input bits, worked out 64 settings at a time.

import ./expr { Bitwise }
import ./meaning { WordBit, World, applied, has_one }

// Twelve bits may reach a small bit, and it's compared with one more.
pub const most_inputs = 13

pub type InputCount = Int where 0 <= it <= most_inputs

pub data InputBit { word: Text, index: Int }

// Each bit is a row. In row `r`, the input at position `at` has the value of bit `at` of `r`. With
// fewer than six inputs, the rows repeat to fill a limb.
pub type Table { pub readonly input_count: InputCount, limbs: List<u64> }
  claim 64 * @limbs.size == row_count(@input_count)

pub spec fn row_count(input_count: InputCount) -> Int { max(64, 1 << input_count) }

pub spec fn Table.bit(self, row: Int) -> Bool { has_one(@limbs, row) }

pub spec fn is_high(row: Int, at: Int) -> Bool {
  0 <= row < 1 << most_inputs and has_bit(u64(row), at)
}

// Whether the row has this world's values, for the bits that are `step` places above the inputs.
pub spec fn is_row_of(row: Int, inputs: [InputBit], step: Int, world: World) -> Bool {
  every at, input in inputs {
    world.words.has(WordBit { name: input.word, index: input.index + step }) == is_high(row, at)
  }
}

pub fn Table.fixed(bit: Bool, input_count: InputCount) -> Table {
  claim result.input_count == input_count
  claim every row in 0..row_count(input_count) { result.bit(row) == bit }

  Table { input_count, limbs: List.filled(limb_count(input_count), spread(bit)) }
}

// The table of the input at position `at`.
pub fn Table.column(at: Int, input_count: InputCount) -> Table {
  require 0 <= at < input_count
  claim result.input_count == input_count
  claim every row in 0..row_count(input_count) { result.bit(row) == is_high(row, at) }

  Table { input_count, limbs: List.filled_by(limb_count(input_count), n => column_limb(at, n)) }
}

fn column_limb(at: Int, n: Int) -> u64 {
  require 0 <= at < most_inputs, 0 <= n < 1 << (most_inputs - 6)
  claim every i in 0..64 { has_bit(result, i) == is_high(64 * n + i, at) }

  match at {
    0 => 0xaaaa_aaaa_aaaa_aaaa
    1 => 0xcccc_cccc_cccc_cccc
    2 => 0xf0f0_f0f0_f0f0_f0f0
    3 => 0xff00_ff00_ff00_ff00
    4 => 0xffff_0000_ffff_0000
    5 => 0xffff_ffff_0000_0000
    else => spread((n >> (at - 6)) & 1 == 1)
  }
}

fn limb_count(input_count: InputCount) -> Int { max(1, (1 << input_count) / 64) }

fn spread(bit: Bool) -> u64 {
  if bit { u64.max_value() } else { 0 }
}

pub fn Table.combine(edit self, operator: Bitwise, other: Table) {
  require @input_count == other.input_count
  claim @input_count == other.input_count
  claim every row in 0..row_count(@input_count) {
    @bit(row) == applied(operator, (old self).bit(row), other.bit(row))
  }

  for at, limb in other.limbs {
    @limbs[at] = match operator {
      :bit_and => @limbs[at] & limb
      :bit_or => @limbs[at] | limb
      :bit_xor => @limbs[at] ^ limb
    }
  }
}

// Returns none if every row is a zero.
pub fn Table.find_one(self) -> Int? {
  claim if result is some(row) { 0 <= row < row_count(@input_count) and @bit(row) }
  claim if result is none {
    every row in 0..row_count(@input_count) { not @bit(row) }
  }

  at = try @limbs.find_where(limb => limb != 0)
  64 * at + @limbs[at].trailing_zeros()
}

// No setting of the inputs is left out.
pub spec fn row_of(inputs: [InputBit], step: Int, world: World) -> Int {
  require inputs.size <= most_inputs
  claim 0 <= result < 1 << inputs.size and is_row_of(result, inputs, step, world)

  last = inputs.last() else return 0
  rest = row_of(inputs[..inputs.size - 1], step, world)
  is_one = world.words.has(WordBit { name: last.word, index: last.index + step })
  if is_one { rest + (1 << (inputs.size - 1)) } else { rest }
}

// Each row can really happen, if no input is listed twice. These are the bits that are then ones.
pub spec fn ones_in(row: Int, inputs: [InputBit]) -> List<WordBit> {
  claim every bit: WordBit {
    result.has(bit) == any at, input in inputs {
      input.word == bit.name and input.index == bit.index and is_high(row, at)
    }
  }

  last = inputs.last() else return []
  rest = ones_in(row, inputs[..inputs.size - 1])
  if is_high(row, inputs.size - 1) {
    rest + [WordBit { name: last.word, index: last.index }]
  } else {
    rest
  }
}
