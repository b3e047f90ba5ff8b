// A wiring, as the package's users see it.

import ./direct { is_moved_at }
import ./expr { Expr, bit_range }
import ./form { Form }
import ./listing { Listing, has_new_names, has_own_or_new_names }
import ./meaning { WordBit, World, bit_of, has_word, is_equivalent, width_of, words_match }
import ./plan { NamedForm, Plan }
import ./probing { same_word, shows_moved_bits }
import ./rebuild { run_form }
import ./routine { Assignment, lines }
import ./sharing { share }
import ./wiring { Run, Wiring, read_run, runs_are_within }
import ./writing_out { assigns, written_out }

// Which of its source's bits a field has. They go up from bit `low`, unless that one is repeated.
pub data Bits { low: Int, is_flipped: Bool = false, is_repeated: Bool = false }

// An opaque origin has the simplified operation. That's either an `opaque` node, or an `&`, an `|`
// or an `^` of bits that aren't constants.
pub type Origin = constant(Bool) | input(Text, Bits) | opaque(Expr, Bits)

// Neighboring bits of the result, from bit `low` up, that have one origin.
pub data Field { low: Int, width: Int, origin: Origin }

// The fields cover the result, from its lowest bit up. In a routine's map, opaque origins may read
// the `assignments`. An expression's has none.
pub type BitMap {
  pub readonly width: Int,
  pub readonly assignments: List<Assignment> = [],
  pub readonly fields: List<Field>,
}
  claim covers(@fields, @width)
  claim every at, field in @fields {
    every earlier in 0..at { @fields[earlier].low < field.low }
  }

// Whether the fields cover an expression's bits in order, and each bit is what its field says.
pub spec fn BitMap.describes(self, expr: Expr) -> Bool {
  @width == width_of(expr) and covers(@fields, @width) and every field in @fields {
    every world: World {
      every i in 0..field.width {
        field.origin.bit(i, @assignments, world) == bit_of(expr, field.low + i, world)
      }
    }
  }
}

pub spec fn BitMap.has_no_opaque_field(self) -> Bool {
  every field in @fields { field.origin is not :opaque(_, _) }
}

// Whether no opaque field has a bit that's only moved, flipped or fixed.
pub spec fn BitMap.traces_moved_bits(self, expr: Expr) -> Bool {
  every field in @fields {
    every i in field.low..field.low + field.width {
      field.origin is not :opaque(_, _) or not is_moved_at(expr, i)
    }
  }
}

// Whether each field of constant or input bits is as long as it can be, given those below it.
pub spec fn BitMap.is_joined(self) -> Bool {
  every at in 1..@fields.size { not @fields[at - 1].could_take(@fields[at].origin) }
}

// Whether the field could go on with the first bit of `next`. A field of one bit could repeat it.
pub spec fn Field.could_take(self, next: Origin) -> Bool {
  match @origin {
    :constant(bit) => next is :constant(other) and other == bit
    :input(name, bits) => {
      next is :input(other, others)
        and other == name
        and others.is_flipped == bits.is_flipped
        and (others.low == bits.index(@width) or (@width == 1 and others.low == bits.low))
    }
    :opaque(_, _) => false
  }
}

// Whether each input field names bits that one of the expression's words has.
pub spec fn BitMap.names_bits_of(self, expr: Expr) -> Bool {
  every field in @fields { field.names_bits_of(expr) }
}

pub spec fn Field.names_bits_of(self, expr: Expr) -> Bool {
  @origin is not :input(name, bits) or any width: Int {
    has_word(expr, name, width) and 0 <= bits.low and bits.index(@width - 1) < width
  }
}

pub spec fn covers(fields: [Field], width: Int) -> Bool {
  fields.size > 0 and fields[0].low == 0 and every at, field in fields {
    field.width > 0
      and field.low + field.width == if at + 1 < fields.size { fields[at + 1].low } else { width }
  }
}

// The value of the bit that's `n` places into a field with this origin.
pub spec fn Origin.bit(self, n: Int, assignments: [Assignment], world: World) -> Bool {
  match self {
    :constant(bit) => bit
    :input(name, bits) => world.words.has(WordBit { name, index: bits.index(n) }) != bits.is_flipped
    :opaque(operation, bits) => {
      bit_of(written_out(operation, assignments), bits.index(n), world) != bits.is_flipped
    }
  }
}

pub spec fn Bits.index(self, n: Int) -> Int {
  if @is_repeated { @low } else { @low + n }
}

pub fn of_wiring(wiring: Wiring) -> BitMap {
  require wiring.width > 0
  claim result.fields.size == wiring.runs.size and result.assignments.size == 0
  claim has_fields_of(result, wiring)
  claim result.has_no_opaque_field() == wiring.is_plain()
  claim every expr: Expr {
    not shows_moved_bits(wiring, expr) or result.traces_moved_bits(expr)
  }

  claim every expr: Expr {
    if wiring.describes(expr) { result.describes(expr) }
  }

  claim every expr: Expr {
    if wiring.is_within(expr) and wiring.is_reduced() and words_match(expr, expr) {
      result.is_joined() and result.names_bits_of(expr)
    }
  } by {
    runs_are_within(wiring)
    prove every at in 1..result.fields.size {
      not result.fields[at - 1].could_take(result.fields[at].origin)
    } by {
      stay_apart(
        wiring.runs[at - 1],
        result.fields[at - 1],
        wiring.runs[at],
        result.fields[at],
        expr,
      )
    }

    prove every at, made in result.fields { made.names_bits_of(expr) } by {
      names_real_bits(wiring, at, made, expr)
    }
  }

  prove every at in 0..wiring.runs.size {
    every world: World {
      every i in wiring.runs[at].low..wiring.runs[at].high {
        wiring.bit(i, world) == wiring.runs[at].signal.bit(i, world)
      }
    }
  } by {
    read_run(wiring, at)
  }

  BitMap { width: wiring.width, fields: wiring.runs.map(run => field(run)) }
}

// An expression's map, which has no assignments.
pub fn unshared(wiring: Wiring) -> BitMap {
  require wiring.width > 0
  proved require wiring.is_reduced()
  claim result.fields.size == wiring.runs.size and result.assignments.size == 0
  claim result.has_no_opaque_field() == wiring.is_plain()
  claim every expr: Expr {
    (not shows_moved_bits(wiring, expr) or result.traces_moved_bits(expr))
      and (not wiring.describes(expr) or result.describes(expr))
  }

  claim every expr: Expr {
    if wiring.is_within(expr) and words_match(expr, expr) {
      result.is_joined() and result.names_bits_of(expr)
    }
  }

  map = of_wiring(wiring)
  if wiring.runs.all(run => run.signal.taps.all(tap => tap.source.expr is :word(_, _))) {
    return map
  }

  sources = wiring.runs.map(run => labeled_source_of(run))
  texts = Plan.of_trees(sources).without_twins().forms.map(form => form.expr)
  map.with_sources(texts, [], proof_only(wiring))
}

// The same map, with the values that its opaque fields read twice as assignments.
pub fn shared(map: BitMap, wiring: Wiring, named: [NamedForm], take listing: Listing) -> BitMap {
  proved require map.assignments.size == 0 and has_fields_of(map, wiring)
  proved require wiring.is_within(listing.scope) and wiring.is_reduced()
  proved require every value in named { value.form.is_within(listing.scope) }
  proved require every value in named {
    assigns(listing.original.assignments, value.name, value.form.width)
  }

  proved require listing.naming is :distinct and listing.assignments.size == 0
  claim has_new_names(result.assignments, old listing.scope)
  claim has_own_or_new_names(result.assignments, old listing.original)
  claim result.says_as_much_as(map)

  proof runs_are_within(wiring)
  texts = share(Plan.of_shared(wiring.runs.map(run => source_of(run)), named), edit listing)
  map.with_sources(texts, listing.assignments, proof_only(wiring))
}

pub spec fn BitMap.says_as_much_as(self, map: BitMap) -> Bool {
  @has_no_opaque_field() == map.has_no_opaque_field()
    and @is_joined() == map.is_joined()
    and every expr: Expr {
      (not map.describes(expr) or @describes(expr))
        and (not map.names_bits_of(expr) or @names_bits_of(expr))
        and (not map.traces_moved_bits(expr) or @traces_moved_bits(expr))
    }
}

// Writes each opaque field's operation as the text at its position, which may read the assignments.
fn BitMap.with_sources(
  self,
  texts: [Expr],
  take assignments: List<Assignment>,
  wiring: ProofOnly<Wiring>,
) -> BitMap {
  proved require @assignments.size == 0 and has_fields_of(self, wiring) and wiring.is_reduced()
  proved require texts.size == wiring.runs.size and every at, text in texts {
    is_source_of(written_out(text, assignments), wiring.runs[at])
  }

  claim result.says_as_much_as(self)
  claim result.assignments == old assignments and result.fields.size == @fields.size

  prove every at, made in @fields {
    if made.origin is :opaque(operation, bits) {
      every world: World {
        every i in 0..made.width {
          bit_of(written_out(texts[at], assignments), bits.index(i), world)
            == bit_of(operation, bits.index(i), world)
        }
      }
    }
  } by {
    same_source(wiring, at, made, written_out(texts[at], assignments))
  }

  fields = List.filled_by(@fields.size, at => {
    made = @fields[at]
    if made.origin is :opaque(_, bits) {
      Field { ..made, origin: :opaque(texts[at], bits) }
    } else {
      made
    }
  })

  BitMap { width: @width, assignments, fields }
}

// What a run's field takes its bits from.
fn source_of(run: Run) -> Form {
  claim is_source_of(result.expr, run)
  claim every scope: Expr { not run.signal.is_within(scope) or result.is_within(scope) }

  if run.signal.taps is [tap] { tap.source } else { run_form(run) }
}

fn labeled_source_of(run: Run) -> Form {
  claim is_source_of(result.expr, run)

  source_of(Run { ..run, signal: run.signal.labeled() })
}

fn field(run: Run) -> Field {
  claim is_field_of(result, run)

  Field { low: run.low, width: run.high - run.low, origin: origin(run) }
}

fn origin(run: Run) -> Origin {
  claim (result is not :opaque(_, _)) == run.signal.is_plain()
  claim every world: World {
    every i in 0..run.high - run.low {
      result.bit(i, [], world) == run.signal.bit(run.low + i, world)
    }
  }

  signal = run.signal
  if signal.is_fixed() { return :constant(signal.is_flipped) }
  [tap] = signal.taps else return :opaque(run_form(run).expr, Bits { low: 0 })

  bits = Bits {
    low: tap.index_at(run.low),
    is_flipped: signal.is_flipped,
    is_repeated: tap.is_repeated,
  }

  if tap.source.expr is :word(name, _) {
    :input(name, bits)
  } else {
    :opaque(tap.source.expr, bits)
  }
}

// Returns where one bit of the result comes from, or none if the result has no such bit.
pub fn BitMap.origin_of(self, position: Int) -> Origin? {
  claim (result is not none) == (0 <= position < @width)
  claim if result is some(origin) {
    every expr: Expr {
      every world: World {
        not @describes(expr) or origin.bit(0, @assignments, world) == bit_of(expr, position, world)
      }
    }
  }

  if not 0 <= position < @width { return none }
  found = @fields[@fields.partition_point(field => field.low <= position) - 1]
  match found.origin {
    :constant(bit) => :constant(bit)
    :input(name, bits) => :input(name, bits.nth(position - found.low))
    :opaque(operation, bits) => :opaque(operation, bits.nth(position - found.low))
  }
}

fn Bits.nth(self, n: Int) -> Bits {
  Bits { low: if @is_repeated { @low } else { @low + n }, is_flipped: @is_flipped }
}

// A line for each assignment, and then for each field, from the highest down.
pub BitMap is Shown {
  fn text(self) -> Text {
    lines(@assignments) + @fields.reversed().map(field => "{field}").join("\n")
  }
}

pub Field is Shown {
  fn text(self) -> Text {
    source = match @origin {
      :constant(bit) => if bit { "1" } else { "0" }
      :input(name, bits) => describe(name, bits, @width)
      :opaque(operation, bits) => "opaque {describe("({operation})", bits, @width)}"
    }

    "{bit_range(@low, @width)} = {source}"
  }
}

fn describe(source: Str, bits: Bits, width: Int) -> Text {
  flipped = if bits.is_flipped { "~{source}" } else { "{source}" }
  if bits.is_repeated {
    "{flipped}[{bits.low}] repeated"
  } else {
    flipped + bit_range(bits.low, width)
  }
}

// Whether there's a field for each run.
pub spec fn has_fields_of(map: BitMap, wiring: Wiring) -> Bool {
  map.fields.size == wiring.runs.size
    and every at, made in map.fields { is_field_of(made, wiring.runs[at]) }
}

// Whether it's what the run's one tap reads, or else has all of the run's bits.
pub spec fn is_source_of(expr: Expr, run: Run) -> Bool {
  if run.signal.taps is [tap] { return is_equivalent(expr, tap.source.expr) }
  width_of(expr) == run.high - run.low and every world: World {
    every i in 0..run.high - run.low {
      bit_of(expr, i, world) == run.signal.bit(run.low + i, world)
    }
  }
}

// Whether a field says just what the run does.
pub spec fn is_field_of(made: Field, run: Run) -> Bool {
  made.width == run.high - run.low and match made.origin {
    :constant(bit) => run.signal.taps.size == 0 and run.signal.is_flipped == bit
    :input(name, bits) => {
      run.signal.taps is [tap]
        and tap.source.expr is :word(its_name, _)
        and name == its_name
        and bits.low == tap.pin(run.low).index
        and bits.is_flipped == run.signal.is_flipped
        and bits.is_repeated == tap.is_repeated
    }
    :opaque(operation, bits) => {
      is_source_of(operation, run)
        and (run.signal.taps.size == 1 or (bits.low == 0 and not bits.is_repeated))
        and (run.signal.taps is not [tap]
          or (bits.low == tap.pin(run.low).index and bits.is_repeated == tap.is_repeated))
    }
  }
}

// Fields that could be joined would come from runs that could.
proof fn stay_apart(lower: Run, lower_field: Field, upper: Run, upper_field: Field, scope: Expr) {
  require is_field_of(lower_field, lower), is_field_of(upper_field, upper), lower.high == upper.low
  require lower.signal.is_within(scope), upper.signal.is_within(scope), words_match(scope, scope)
  require not lower.could_take(upper.signal.cell(upper.low))
  claim not lower_field.could_take(upper_field.origin)

  if lower.signal.taps is [a] and upper.signal.taps is [b] { same_word(a.source, b.source, scope) }
}

// A field only reads bits that its source has, so any way of writing that will do.
proof fn same_source(wiring: Wiring, at: Int, made: Field, text: Expr) {
  require 0 <= at < wiring.runs.size, is_field_of(made, wiring.runs[at])
  require wiring.is_reduced(), is_source_of(text, wiring.runs[at])
  claim if made.origin is :opaque(operation, bits) {
    every world: World {
      every i in 0..made.width {
        bit_of(text, bits.index(i), world) == bit_of(operation, bits.index(i), world)
      }
    }
  }

  spec run = wiring.runs[at]
  prove wiring.cell(run.low) == run.signal.cell(run.low) and run.signal.is_reduced_at(run.low)
  prove wiring.cell(run.high - 1) == run.signal.cell(run.high - 1)
    and run.signal.is_reduced_at(run.high - 1)
}

proof fn names_real_bits(wiring: Wiring, at: Int, made: Field, scope: Expr) {
  require 0 <= at < wiring.runs.size, is_field_of(made, wiring.runs[at])
  require wiring.is_reduced(), wiring.runs[at].signal.is_within(scope)
  claim made.names_bits_of(scope)

  spec run = wiring.runs[at]
  prove wiring.cell(run.low) == run.signal.cell(run.low) and run.signal.is_reduced_at(run.low)
  prove wiring.cell(run.high - 1) == run.signal.cell(run.high - 1)
    and run.signal.is_reduced_at(run.high - 1)
  if run.signal.taps is [tap] and tap.source.expr is :word(name, width) {
    prove has_word(tap.source.expr, name, width) and has_word(scope, name, width)
  }
}
