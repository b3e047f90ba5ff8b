// Writes an expression for a wiring. The result depends on nothing else, which is why equal wirings
// get the same form.

import ./expr { Expr, Extension, Shift }
import ./form { Form, shortest_rotation }
import ./layers { as_layers, as_spread }
import ./meaning { World, bit_from, width_from }
import ./signal { Signal, Tap, parity }
import ./wiring { Run, Wiring, runs_are_within }

// Returns the smallest of the forms that fit. In a tie, the one that's tried first wins.
// allow(may-not-terminate): each inner call has fewer runs, or no flipped taps left.
pub fn rebuild(wiring: Wiring) -> Form {
  require wiring.width >= 1
  claim not wiring.is_plain() or result.size <= 1 + 4 * wiring.runs.size
  claim wiring.describes(result.expr) and wiring.has_words_of(result)
  claim not wiring.reads_words() or result.is_direct()

  var best = as_slices(wiring)
  best = smaller(best, as_extension(wiring))
  best = smaller(best, as_shift(wiring))
  limit = best.size
  best = smaller(best, as_inverse(wiring))
  best = smaller(best, as_flipped(wiring, limit))
  best = smaller(best, as_layers(wiring, limit))
  smaller(best, as_spread(wiring, limit))
}

// At least how many nodes the rebuilt form takes for its sums, apart from the values that they
// read. A sum isn't counted if it could be written as one with the last, under a mask.
pub fn size_of_sums(wiring: Wiring) -> Int {
  var size = 0, last: read Run? = none
  for run in wiring.runs {
    if not run.signal.is_sum() { continue }
    is_joined = last is some(lower) and lower.signal.leads_to(lower.high - 1, run.signal, run.low)
    if not is_joined { size += 2 * run.signal.taps.size - 1 }
    last = run
  }

  size
}

pub fn smaller(take best: Form, take candidate: Form?) -> Form {
  if candidate is some(form) and form.size < best.size { form } else { best }
}

// Concatenates a slice for each run, and a constant for each stretch of fixed bits.
fn as_slices(wiring: Wiring) -> Form {
  claim not wiring.is_plain() or result.size <= 1 + 4 * wiring.runs.size
  claim wiring.describes(result.expr) and wiring.has_words_of(result)
  claim not wiring.reads_words() or result.is_direct()

  proof runs_are_within(wiring)
  var parts = List<Form>(), fixed_bits = List<Bool>()
  for at, run in wiring.runs {
    invariant stacked_width(parts) + fixed_bits.size == wiring.width_below(at)
    invariant not wiring.is_plain()
      or parts.sum(part => part.size) + fixed_bits.size.ceil_div(64) <= 4 * at
    invariant every part in parts { wiring.has_words_of(part) }
    invariant not wiring.reads_words() or every part in parts { part.is_direct() }
    invariant every world: World {
      every i in 0..stacked_width(parts) { stacked_bit(parts, i, world) == wiring.bit(i, world) }
    }

    invariant every world: World {
      every i in 0..fixed_bits.size { fixed_bits[i] == wiring.bit(stacked_width(parts) + i, world) }
    }

    if run.signal.is_fixed() and not run.is_long() {
      fixed_bits.grow_by(run.high - run.low, run.signal.is_flipped)
      continue
    }

    if not fixed_bits.is_empty() { parts.push(Form.constant(fixed_bits)) }
    fixed_bits.clear()
    parts.push(run_form(run))
  }

  if not fixed_bits.is_empty() { parts.push(Form.constant(fixed_bits)) }
  proof stack_is_concat(parts, parts.size)
  Form.concat(parts.reversed())
}

pub fn run_form(run: Run) -> Form {
  claim result.width == run.high - run.low
  claim not run.signal.is_plain() or result.size <= 4
  claim not run.signal.reads_words() or result.is_direct()
  claim every scope: Expr { not run.signal.is_within(scope) or result.is_within(scope) }
  claim every world: World {
    every i in 0..result.width { result.bit(i, world) == run.signal.bit(run.low + i, world) }
  }

  form = xor_form(run.signal.taps, run.low, run.high)
  if run.signal.is_flipped { form.inverted() } else { form }
}

fn xor_form(taps: [Tap], low: Int, high: Int) -> Form {
  claim result.width == high - low
  claim if taps.size == 0 or (taps is [tap] and tap.source.expr is :word(_, _)) { result.size <= 3 }
  claim if every tap in taps { tap.source.expr is :word(_, _) } { result.is_direct() }
  claim every scope: Expr {
    if every tap in taps { tap.source.is_within(scope) } { result.is_within(scope) }
  }

  claim every world: World {
    every i in 0..high - low { result.bit(i, world) == parity(taps, low + i, world) }
  }

  if taps.is_empty() { return Form.zeros(high - low) }
  var form = taps[0].form(low, high)
  for at in 1..taps.size { form = form.combined(:bit_xor, taps[at].form(low, high)) }

  form
}

// Fits if the top run is zeros, or copies of the bit below it.
fn as_extension(wiring: Wiring) -> Form? {
  claim if result is some(form) { wiring.describes(form.expr) and wiring.has_words_of(form) }
  claim if result is some(form) and wiring.reads_words() { form.is_direct() }

  if wiring.runs.size < 2 { return none }
  rest = wiring.sliced(0, wiring.runs[wiring.runs.size - 1].low)
  for kind in Extension.all {
    if rest.extended(kind, wiring.width) == wiring {
      return rebuild(rest).extended(kind, wiring.width)
    }
  }

  none
}

// Fits if it's one shift or rotation of a whole source.
fn as_shift(wiring: Wiring) -> Form? {
  claim if result is some(form) { wiring.describes(form.expr) and wiring.has_words_of(form) }
  claim if result is some(form) and wiring.reads_words() { form.is_direct() }

  proof runs_are_within(wiring)
  [lower, upper] = wiring.runs else return none
  tap = try (lower.signal.taps.first() else upper.signal.taps.first())
  if tap.source.width != wiring.width { return none }

  up = lower.high
  down = wiring.width - up
  rotation = shortest_rotation(up, wiring.width)
  guesses: List<(Shift, Int)> = [(:left, up), (:right, down), (:right_signed, down), rotation]
  whole = Wiring.of(tap.source)
  for (kind, amount) in guesses {
    if whole.shifted(kind, amount) == wiring { return tap.source.shifted(kind, amount) }
  }

  none
}

// Fits if every tap is flipped.
fn as_inverse(wiring: Wiring) -> Form? {
  claim if result is some(form) { wiring.describes(form.expr) and wiring.has_words_of(form) }
  claim if result is some(form) and wiring.reads_words() { form.is_direct() }

  if not wiring.runs.any(run => has_flipped_taps(run.signal)) { return none }
  if not wiring.runs.all(run => run.signal.is_fixed() or run.signal.is_flipped) { return none }
  rebuild(wiring.inverted()).inverted()
}

// Fits if some taps are flipped. One `^` at the end flips them all, and sets the fixed ones too.
fn as_flipped(wiring: Wiring, limit: Int) -> Form? {
  claim if result is some(form) { wiring.describes(form.expr) and wiring.has_words_of(form) }
  claim if result is some(form) and wiring.reads_words() { form.is_direct() }

  if not wiring.runs.any(run => has_flipped_taps(run.signal)) { return none }
  if wiring.mask_size() >= limit { return none }
  var unflipped = Wiring.empty()
  for at, run in wiring.runs {
    invariant unflipped.width == wiring.width_below(at)
    invariant every i in 0..unflipped.width { unflipped.cell(i).pins == wiring.cell(i).pins }
    invariant every world: World {
      every i in 0..unflipped.width {
        wiring.bit(i, world) == (unflipped.bit(i, world) != wiring.signal_at(i).is_flipped)
      }
    }

    signal = run.signal
    unflipped.fill_to(run.high, if signal.is_flipped { signal.inverted() } else { signal })
  }

  rebuild(unflipped).combined(:bit_xor, wiring.mask(signal => signal.is_flipped))
}

fn has_flipped_taps(signal: Signal) -> Bool { signal.is_flipped and not signal.is_fixed() }

// The width and the bits of parts that are listed from the lowest up.
spec fn stacked_width(parts: [Form]) -> Int {
  claim result >= 0

  top = parts.last() else return 0
  stacked_width(parts[..parts.size - 1]) + top.width
}

spec fn stacked_bit(parts: [Form], i: Int, world: World) -> Bool {
  top = parts.last() else return false
  rest = parts[..parts.size - 1]
  if i < stacked_width(rest) {
    stacked_bit(rest, i, world)
  } else {
    top.bit(i - stacked_width(rest), world)
  }
}

proof fn stack_is_concat(parts: [Form], count: Int) {
  require 0 <= count <= parts.size

  spec exprs = parts.reversed().map(part => part.expr)
  spec at = parts.size - count
  claim width_from(exprs, at) == stacked_width(parts[..count])
  claim every world: World {
    every i in 0..stacked_width(parts[..count]) {
      bit_from(exprs, at, i, world) == stacked_bit(parts[..count], i, world)
    }
  }

  if count > 0 { stack_is_concat(parts, count - 1) }
}
