// Writes an expression for a wiring. The result depends on nothing else, which is why equal wirings
// get the same form.

import ./expr { Extension, Shift }
import ./form { Form }
import ./layers { as_layers }
import ./signal { Signal }
import ./wiring { Run, Wiring }

// A run of equal bits that's longer than this is a part of its own, and isn't spelled out.
const longest_spelled_run = 64

// Returns the smallest of the forms that fit. In a tie, the one that's tried first wins.
// allow(may-not-terminate): each inner call has fewer runs, or no flipped taps left.
pub fn rebuild(wiring: Wiring) -> Form {
  require wiring.width >= 1

  var best = as_slices(wiring)
  best = smaller(best, as_extension(wiring))
  best = smaller(best, as_shift(wiring))
  limit = best.size
  best = smaller(best, as_flipped(wiring, limit))
  smaller(best, as_layers(wiring, limit))
}

pub fn smaller(take best: Form, take candidate: Form?) -> Form {
  if candidate is some(form) and form.size < best.size { form } else { best }
}

// Concatenates a slice for each run, and a constant for each stretch of fixed bits.
fn as_slices(wiring: Wiring) -> Form {
  var parts = List<Form>(), fixed_bits = List<Bool>()
  for run in wiring.runs {
    width = run.high - run.low
    if run.signal.is_fixed() and width <= longest_spelled_run {
      fixed_bits.grow_by(width, run.signal.is_flipped)
      continue
    }

    if not fixed_bits.is_empty() { parts.push(Form.constant(fixed_bits)) }
    fixed_bits.clear()
    parts.push(run_form(run))
  }

  if not fixed_bits.is_empty() { parts.push(Form.constant(fixed_bits)) }
  Form.concat(parts.reversed())
}

pub fn run_form(run: Run) -> Form {
  taps = run.signal.taps
  var form = if taps.is_empty() {
    Form.zeros(run.high - run.low)
  } else {
    taps[0].form(run.low, run.high)
  }

  for at in 1..taps.size {
    form = form.combined(:bit_xor, taps[at].form(run.low, run.high))
  }

  if run.signal.is_flipped { form.inverted() } else { form }
}

// Fits if the top run is zeros, or copies of the bit below it.
fn as_extension(wiring: Wiring) -> Form? {
  if wiring.runs.size < 2 { return none }
  rest = wiring.sliced(0, wiring.runs[wiring.runs.size - 1].low)
  for kind in Extension.all {
    if rest.extended(kind, wiring.width) == wiring {
      return rebuild(rest).extended(kind, wiring.width)
    }
  }

  none
}

// Fits if it's one shift or rotation of a whole source.
fn as_shift(wiring: Wiring) -> Form? {
  [lower, upper] = wiring.runs else return none
  tap = try (lower.signal.taps.first() else upper.signal.taps.first())
  if tap.source.width != wiring.width { return none }

  up = lower.high
  down = wiring.width - up
  rotation: (Shift, Int) = if up <= down { (:rotate_left, up) } else { (:rotate_right, down) }
  guesses: List<(Shift, Int)> = [(:left, up), (:right, down), (:right_signed, down), rotation]
  whole = Wiring.of(tap.source)
  for (kind, amount) in guesses {
    if whole.shifted(kind, amount) == wiring { return tap.source.shifted(kind, amount) }
  }

  none
}

// Fits if some taps are flipped. It flips them all at once, at the end.
fn as_flipped(wiring: Wiring, limit: Int) -> Form? {
  if not wiring.runs.any(run => has_flipped_taps(run.signal)) { return none }
  if wiring.runs.all(run => run.signal.is_fixed() or run.signal.is_flipped) {
    return rebuild(wiring.inverted()).inverted()
  }

  if wiring.mask_size() >= limit { return none }
  var unflipped = Wiring.empty()
  for run in wiring.runs {
    signal = run.signal
    unflipped.fill_to(run.high, if has_flipped_taps(signal) { signal.inverted() } else { signal })
  }

  rebuild(unflipped).combined(:bit_xor, wiring.mask(signal => has_flipped_taps(signal)))
}

fn has_flipped_taps(signal: Signal) -> Bool { signal.is_flipped and not signal.is_fixed() }
