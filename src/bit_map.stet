// A wiring, as the package's users see it.

import ./expr { Expr, bit_range }
import ./meaning { WordBit, World, bit_of, width_of }
import ./rebuild { run_form }
import ./wiring { Run, Wiring, read_run }

// Which of its source's bits a field has. They go up from bit `low`, unless that one is repeated.
pub data Bits { low: Int, is_flipped: Bool = false, is_repeated: Bool = false }

// An opaque origin has the simplified operation. That's either an `opaque` node, or an `&`, an `|`
// or an `^` of bits that aren't constants.
pub type Origin = constant(Bool) | input(Text, Bits) | opaque(Expr, Bits)

// Neighboring bits of the result, from bit `low` up, that have one origin.
pub data Field { low: Int, width: Int, origin: Origin }

// The fields cover the result, from its lowest bit up.
pub type BitMap { pub readonly width: Int, pub readonly fields: List<Field> }

// Whether the fields cover an expression's bits in order, and each bit is what its field says.
pub spec fn BitMap.describes(self, expr: Expr) -> Bool {
  @width == width_of(expr) and covers(@fields, @width) and every field in @fields {
    every world: World {
      every i in 0..field.width {
        field.origin.bit(i, world) == bit_of(expr, field.low + i, world)
      }
    }
  }
}

pub spec fn BitMap.has_no_opaque_field(self) -> Bool {
  every field in @fields { field.origin is not :opaque(_, _) }
}

pub spec fn covers(fields: [Field], width: Int) -> Bool {
  fields.size > 0 and fields[0].low == 0 and every at, field in fields {
    field.width > 0
      and field.low + field.width == if at + 1 < fields.size { fields[at + 1].low } else { width }
  }
}

// The value of the bit that's `n` places into a field with this origin.
pub spec fn Origin.bit(self, n: Int, world: World) -> Bool {
  match self {
    :constant(bit) => bit
    :input(name, bits) => world.words.has(WordBit { name, index: bits.index(n) }) != bits.is_flipped
    :opaque(operation, bits) => bit_of(operation, bits.index(n), world) != bits.is_flipped
  }
}

pub spec fn Bits.index(self, n: Int) -> Int {
  if @is_repeated { @low } else { @low + n }
}

pub fn of_wiring(wiring: Wiring) -> BitMap {
  require wiring.width > 0
  claim result.has_no_opaque_field() == wiring.is_plain()
  claim every expr: Expr {
    if wiring.describes(expr) { result.describes(expr) }
  }

  prove every at in 0..wiring.runs.size {
    every world: World {
      every i in wiring.runs[at].low..wiring.runs[at].high {
        wiring.bit(i, world) == wiring.runs[at].signal.bit(i, world)
      }
    }
  } by {
    read_run(wiring, at)
  }

  BitMap { width: wiring.width, fields: wiring.runs.map(run => field(run)) }
}

fn field(run: Run) -> Field {
  Field { low: run.low, width: run.high - run.low, origin: origin(run) }
}

fn origin(run: Run) -> Origin {
  claim (result is not :opaque(_, _)) == run.signal.is_plain()
  claim every world: World {
    every i in 0..run.high - run.low { result.bit(i, world) == run.signal.bit(run.low + i, world) }
  }

  signal = run.signal
  if signal.is_fixed() { return :constant(signal.is_flipped) }
  [tap] = signal.taps else return :opaque(run_form(run).expr, Bits { low: 0 })

  bits = Bits {
    low: tap.index_at(run.low),
    is_flipped: signal.is_flipped,
    is_repeated: tap.is_repeated,
  }

  if tap.source.expr is :word(name, _) {
    :input(name, bits)
  } else {
    :opaque(tap.source.expr, bits)
  }
}

// Returns where one bit of the result comes from, or none if the result has no such bit.
pub fn BitMap.origin_of(self, position: Int) -> Origin? {
  if not 0 <= position < @width { return none }
  found = @fields[@fields.partition_point(field => field.low <= position) - 1]
  match found.origin {
    :constant(bit) => :constant(bit)
    :input(name, bits) => :input(name, bits.nth(position - found.low))
    :opaque(operation, bits) => :opaque(operation, bits.nth(position - found.low))
  }
}

fn Bits.nth(self, n: Int) -> Bits {
  Bits { low: if @is_repeated { @low } else { @low + n }, is_flipped: @is_flipped }
}

// A line for each field, from the highest down.
pub BitMap is Shown {
  fn text(self) -> Text { @fields.reversed().map(field => "{field}").join("\n") }
}

pub Field is Shown {
  fn text(self) -> Text {
    source = match @origin {
      :constant(bit) => if bit { "1" } else { "0" }
      :input(name, bits) => describe(name, bits, @width)
      :opaque(operation, bits) => "opaque {describe("({operation})", bits, @width)}"
    }

    "{bit_range(@low, @width)} = {source}"
  }
}

fn describe(source: Str, bits: Bits, width: Int) -> Text {
  flipped = if bits.is_flipped { "~{source}" } else { "{source}" }
  if bits.is_repeated {
    "{flipped}[{bits.low}] repeated"
  } else {
    flipped + bit_range(bits.low, width)
  }
}
