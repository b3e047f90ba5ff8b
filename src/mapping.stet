// Turns a wiring into a map, for an expression or for a routine.

import ./bit_map { BitMap, Bits, Field, Origin }
import ./expr { Expr }
import ./form { Form }
import ./listing { Listing, has_new_names, has_own_or_new_names }
import ./meaning { World, bit_of, has_word, is_equivalent, width_of, words_match }
import ./plan { NamedForm, Plan }
import ./probing { same_word, shows_moved_bits }
import ./rebuild { run_form }
import ./routine { Assignment }
import ./sharing { share }
import ./wiring { Run, Wiring, read_run, runs_are_within }
import ./writing_out { assigns, written_out }

// Whether the map has a field for each run, and says of any expression all that the wiring does.
pub spec fn shows(map: BitMap, wiring: Wiring) -> Bool {
  map.fields.size == wiring.runs.size
    and map.has_no_opaque_field() == wiring.is_plain()
    and (every expr: Expr {
      not shows_moved_bits(wiring, expr) or map.traces_moved_bits(expr)
    })
    and (every expr: Expr { not wiring.describes(expr) or map.describes(expr) })
    and every expr: Expr {
      if wiring.is_within(expr) and wiring.is_reduced() and words_match(expr, expr) {
        map.is_joined() and map.names_bits_of(expr)
      }
    }
}

// An expression's map, which has no assignments.
pub fn unshared(wiring: Wiring) -> BitMap {
  require wiring.width > 0
  proved require wiring.is_reduced()
  claim shows(result, wiring) and result.assignments.size == 0

  if wiring.runs.all(run => run.signal.has_only_words()) { return as_traced(wiring) }

  sources = wiring.runs.map(run => labeled_source_of(run))
  with_sources(wiring, Plan.of_trees(sources).without_twins().forms.map(form => form.expr), [])
}

// A routine's map, with the values that its opaque fields read twice as assignments.
pub fn shared(wiring: Wiring, named: [NamedForm], take listing: Listing) -> BitMap {
  require wiring.width > 0
  proved require wiring.is_within(listing.scope) and wiring.is_reduced()
  proved require every value in named { value.form.is_within(listing.scope) }
  proved require every value in named {
    assigns(listing.original.assignments, value.name, value.form.width)
  }

  proved require listing.naming is :distinct and listing.assignments.size == 0
  claim shows(result, wiring)
  claim has_new_names(result.assignments, old listing.scope)
  claim has_own_or_new_names(result.assignments, old listing.original)

  proof runs_are_within(wiring)
  texts = share(Plan.of_shared(wiring.runs.map(run => source_of(run)), named), edit listing)
  with_sources(wiring, texts, listing.assignments)
}

// Has each opaque field's operation as the trace wrote it.
fn as_traced(wiring: Wiring) -> BitMap {
  require wiring.width > 0
  claim result.fields.size == wiring.runs.size and result.assignments.size == 0
  claim has_fields_of(result, wiring)
  claim result.has_no_opaque_field() == wiring.is_plain()
  claim every expr: Expr {
    not shows_moved_bits(wiring, expr) or result.traces_moved_bits(expr)
  }

  claim every expr: Expr {
    if wiring.describes(expr) { result.describes(expr) }
  }

  claim every expr: Expr {
    if wiring.is_within(expr) and wiring.is_reduced() and words_match(expr, expr) {
      result.is_joined() and result.names_bits_of(expr)
    }
  } by {
    runs_are_within(wiring)
    prove every at in 1..result.fields.size {
      not result.fields[at - 1].could_take(result.fields[at].origin)
    } by {
      stay_apart(
        wiring.runs[at - 1],
        result.fields[at - 1],
        wiring.runs[at],
        result.fields[at],
        expr,
      )
    }

    prove every at, made in result.fields { made.names_bits_of(expr) } by {
      names_real_bits(wiring, at, made, expr)
    }
  }

  prove every at in 0..wiring.runs.size {
    every world: World {
      every i in wiring.runs[at].low..wiring.runs[at].high {
        wiring.bit(i, world) == wiring.runs[at].signal.bit(i, world)
      }
    }
  } by {
    read_run(wiring, at)
  }

  BitMap(wiring.width, [], wiring.runs.map(run => field(run)))
}

// Writes each opaque field's operation as the text at its position, which may read the assignments.
fn with_sources(wiring: Wiring, texts: [Expr], take assignments: List<Assignment>) -> BitMap {
  proved require wiring.width > 0 and wiring.is_reduced()
  proved require texts.size == wiring.runs.size and every at, text in texts {
    is_source_of(written_out(text, assignments), wiring.runs[at])
  }

  claim shows(result, wiring) and result.assignments == old assignments

  map = as_traced(wiring)
  prove every at, made in map.fields {
    if made.origin is :opaque(operation, bits) {
      every world: World {
        every i in 0..made.width {
          bit_of(written_out(texts[at], assignments), bits.index(i), world)
            == bit_of(operation, bits.index(i), world)
        }
      }
    }
  } by {
    same_source(wiring, at, made, written_out(texts[at], assignments))
  }

  fields = List.filled_by(map.fields.size, at => {
    made = map.fields[at]
    if made.origin is :opaque(_, bits) {
      Field { ..made, origin: :opaque(texts[at], bits) }
    } else {
      made
    }
  })

  BitMap(map.width, assignments, fields)
}

// What a run's field takes its bits from.
fn source_of(run: Run) -> Form {
  claim is_source_of(result.expr, run)
  claim every scope: Expr { not run.signal.is_within(scope) or result.is_within(scope) }

  if run.signal.taps is [tap] { tap.source } else { run_form(run) }
}

fn labeled_source_of(run: Run) -> Form {
  claim is_source_of(result.expr, run)

  source_of(Run { ..run, signal: run.signal.labeled() })
}

fn field(run: Run) -> Field {
  claim is_field_of(result, run)

  Field { low: run.low, width: run.high - run.low, origin: origin(run) }
}

fn origin(run: Run) -> Origin {
  claim (result is not :opaque(_, _)) == run.signal.is_plain()
  claim every world: World {
    every i in 0..run.high - run.low {
      result.bit(i, [], world) == run.signal.bit(run.low + i, world)
    }
  }

  signal = run.signal
  if signal.is_fixed() { return :constant(signal.is_flipped) }
  [tap] = signal.taps else return :opaque(run_form(run).expr, Bits { low: 0 })

  bits = Bits {
    low: tap.index_at(run.low),
    is_flipped: signal.is_flipped,
    is_repeated: tap.is_repeated,
  }

  if tap.source.expr is :word(name, _) {
    :input(name, bits)
  } else {
    :opaque(tap.source.expr, bits)
  }
}

// Whether there's a field for each run.
spec fn has_fields_of(map: BitMap, wiring: Wiring) -> Bool {
  map.fields.size == wiring.runs.size
    and every at, made in map.fields { is_field_of(made, wiring.runs[at]) }
}

// Whether it's what the run's one tap reads, or else has all of the run's bits.
spec fn is_source_of(expr: Expr, run: Run) -> Bool {
  if run.signal.taps is [tap] { return is_equivalent(expr, tap.source.expr) }
  width_of(expr) == run.high - run.low and every world: World {
    every i in 0..run.high - run.low {
      bit_of(expr, i, world) == run.signal.bit(run.low + i, world)
    }
  }
}

// Whether a field says just what the run does.
spec fn is_field_of(made: Field, run: Run) -> Bool {
  made.width == run.high - run.low and match made.origin {
    :constant(bit) => run.signal.taps.size == 0 and run.signal.is_flipped == bit
    :input(name, bits) => {
      run.signal.taps is [tap]
        and tap.source.expr is :word(its_name, _)
        and name == its_name
        and bits.low == tap.pin(run.low).index
        and bits.is_flipped == run.signal.is_flipped
        and bits.is_repeated == tap.is_repeated
    }
    :opaque(operation, bits) => {
      is_source_of(operation, run)
        and (run.signal.taps.size == 1 or (bits.low == 0 and not bits.is_repeated))
        and (run.signal.taps is not [tap]
          or (bits.low == tap.pin(run.low).index and bits.is_repeated == tap.is_repeated))
    }
  }
}

// Fields that could be joined would come from runs that could.
proof fn stay_apart(lower: Run, lower_field: Field, upper: Run, upper_field: Field, scope: Expr) {
  require is_field_of(lower_field, lower), is_field_of(upper_field, upper), lower.high == upper.low
  require lower.signal.is_within(scope), upper.signal.is_within(scope), words_match(scope, scope)
  require not lower.could_take(upper.signal.cell(upper.low))
  claim not lower_field.could_take(upper_field.origin)

  if lower.signal.taps is [a] and upper.signal.taps is [b] { same_word(a.source, b.source, scope) }
}

// A field only reads bits that its source has, so any way of writing that will do.
proof fn same_source(wiring: Wiring, at: Int, made: Field, text: Expr) {
  require 0 <= at < wiring.runs.size, is_field_of(made, wiring.runs[at])
  require wiring.is_reduced(), is_source_of(text, wiring.runs[at])
  claim if made.origin is :opaque(operation, bits) {
    every world: World {
      every i in 0..made.width {
        bit_of(text, bits.index(i), world) == bit_of(operation, bits.index(i), world)
      }
    }
  }

  spec run = wiring.runs[at]
  prove wiring.cell(run.low) == run.signal.cell(run.low) and run.signal.is_reduced_at(run.low)
  prove wiring.cell(run.high - 1) == run.signal.cell(run.high - 1)
    and run.signal.is_reduced_at(run.high - 1)
}

proof fn names_real_bits(wiring: Wiring, at: Int, made: Field, scope: Expr) {
  require 0 <= at < wiring.runs.size, is_field_of(made, wiring.runs[at])
  require wiring.is_reduced(), wiring.runs[at].signal.is_within(scope)
  claim made.names_bits_of(scope)

  spec run = wiring.runs[at]
  prove wiring.cell(run.low) == run.signal.cell(run.low) and run.signal.is_reduced_at(run.low)
  prove wiring.cell(run.high - 1) == run.signal.cell(run.high - 1)
    and run.signal.is_reduced_at(run.high - 1)
  if run.signal.taps is [tap] and tap.source.expr is :word(name, width) {
    prove has_word(tap.source.expr, name, width) and has_word(scope, name, width)
  }
}
