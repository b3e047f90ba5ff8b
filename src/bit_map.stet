// The map of where each bit comes from, as the package's users see it.

import ./direct { is_moved_at }
import ./expr { Expr, bit_range }
import ./meaning { WordBit, World, bit_of, has_word, width_of }
import ./routine { Assignment, lines }
import ./writing_out { written_out }

// Which of its source's bits a field has. They go up from bit `low`, unless that one is repeated.
pub data Bits { low: Int, is_flipped: Bool = false, is_repeated: Bool = false }

// An opaque origin has the simplified operation. That's either an `opaque` node, or an `&`, an `|`
// or an `^` of bits that aren't constants.
pub type Origin = constant(Bool) | input(Text, Bits) | opaque(Expr, Bits)

// Neighboring bits of the result, from bit `low` up, that have one origin.
pub data Field { low: Int, width: Int, origin: Origin }

// The fields cover the result, from its lowest bit up. In a routine's map, opaque origins may read
// the `assignments`. An expression's has none.
pub type BitMap {
  pub readonly width: Int,
  pub readonly assignments: List<Assignment> = [],
  pub readonly fields: List<Field>,
}
  claim covers(@fields, @width)
  claim every at, field in @fields {
    every earlier in 0..at { @fields[earlier].low < field.low }
  }

// Whether the fields cover an expression's bits in order, and each bit is what its field says.
pub spec fn BitMap.describes(self, expr: Expr) -> Bool {
  @width == width_of(expr) and covers(@fields, @width) and every field in @fields {
    every world: World {
      every i in 0..field.width {
        field.origin.bit(i, @assignments, world) == bit_of(expr, field.low + i, world)
      }
    }
  }
}

pub spec fn BitMap.has_no_opaque_field(self) -> Bool {
  every field in @fields { field.origin is not :opaque(_, _) }
}

// Whether no opaque field has a bit that's only moved, flipped or fixed.
pub spec fn BitMap.traces_moved_bits(self, expr: Expr) -> Bool {
  every field in @fields {
    every i in field.low..field.low + field.width {
      field.origin is not :opaque(_, _) or not is_moved_at(expr, i)
    }
  }
}

// Whether each field of constant or input bits is as long as it can be, given those below it.
pub spec fn BitMap.is_joined(self) -> Bool {
  every at in 1..@fields.size { not @fields[at - 1].could_take(@fields[at].origin) }
}

// Whether the field could go on with the first bit of `next`. A field of one bit could repeat it.
pub spec fn Field.could_take(self, next: Origin) -> Bool {
  match @origin {
    :constant(bit) => next is :constant(other) and other == bit
    :input(name, bits) => {
      next is :input(other, others)
        and other == name
        and others.is_flipped == bits.is_flipped
        and (others.low == bits.index(@width) or (@width == 1 and others.low == bits.low))
    }
    :opaque(_, _) => false
  }
}

// Whether each input field names bits that one of the expression's words has.
pub spec fn BitMap.names_bits_of(self, expr: Expr) -> Bool {
  every field in @fields { field.names_bits_of(expr) }
}

pub spec fn Field.names_bits_of(self, expr: Expr) -> Bool {
  @origin is not :input(name, bits) or any width: Int {
    has_word(expr, name, width) and 0 <= bits.low and bits.index(@width - 1) < width
  }
}

pub spec fn covers(fields: [Field], width: Int) -> Bool {
  fields.size > 0 and fields[0].low == 0 and every at, field in fields {
    field.width > 0
      and field.low + field.width == if at + 1 < fields.size { fields[at + 1].low } else { width }
  }
}

// The value of the bit that's `n` places into a field with this origin.
pub spec fn Origin.bit(self, n: Int, assignments: [Assignment], world: World) -> Bool {
  match self {
    :constant(bit) => bit
    :input(name, bits) => world.words.has(WordBit { name, index: bits.index(n) }) != bits.is_flipped
    :opaque(operation, bits) => {
      bit_of(written_out(operation, assignments), bits.index(n), world) != bits.is_flipped
    }
  }
}

pub spec fn Bits.index(self, n: Int) -> Int {
  if @is_repeated { @low } else { @low + n }
}

internal fn BitMap.new(
  width: Int,
  take assignments: List<Assignment>,
  take fields: List<Field>,
) -> BitMap {
  proved require covers(fields, width) and every at, field in fields {
    every earlier in 0..at { fields[earlier].low < field.low }
  }

  BitMap { width, assignments, fields }
}

// Returns where one bit of the result comes from, or none if the result has no such bit.
pub fn BitMap.origin_of(self, position: Int) -> Origin? {
  claim (result is not none) == (0 <= position < @width)
  claim if result is some(origin) {
    every expr: Expr {
      every world: World {
        not @describes(expr) or origin.bit(0, @assignments, world) == bit_of(expr, position, world)
      }
    }
  }

  if not 0 <= position < @width { return none }
  found = @fields[@fields.partition_point(field => field.low <= position) - 1]
  match found.origin {
    :constant(bit) => :constant(bit)
    :input(name, bits) => :input(name, bits.nth(position - found.low))
    :opaque(operation, bits) => :opaque(operation, bits.nth(position - found.low))
  }
}

fn Bits.nth(self, n: Int) -> Bits {
  Bits { low: if @is_repeated { @low } else { @low + n }, is_flipped: @is_flipped }
}

// A line for each assignment, and then for each field, from the highest down.
pub BitMap is Shown {
  fn text(self) -> Text {
    lines(@assignments) + @fields.reversed().map(field => "{field}").join("\n")
  }
}

pub Field is Shown {
  fn text(self) -> Text {
    source = match @origin {
      :constant(bit) => if bit { "1" } else { "0" }
      :input(name, bits) => describe(name, bits, @width)
      :opaque(operation, bits) => "opaque {describe("({operation})", bits, @width)}"
    }

    "{bit_range(@low, @width)} = {source}"
  }
}

fn describe(source: Str, bits: Bits, width: Int) -> Text {
  flipped = if bits.is_flipped { "~{source}" } else { "{source}" }
  if bits.is_repeated {
    "{flipped}[{bits.low}] repeated"
  } else {
    flipped + bit_range(bits.low, width)
  }
}
