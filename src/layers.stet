// Writes a wiring with masks, for those that would take too many slices, such as `x & 8'h55`. Runs
// that have the same tap make one layer, which is its source, shifted into place and masked.

import ./direct { is_always, is_direct_at }
import ./expr { Expr }
import ./form { Form }
import ./meaning { World }
import ./rebuild { run_form }
import ./signal { Signal, Tap }
import ./wiring { Run, Wiring, is_covered, runs_are_within }

// A tap, and the positions from `low` up to `high` that all of its runs are within.
data Layer { tap: Tap, low: Int, high: Int }

// Returns none if a run has several taps or a flipped one, or if the form is unlikely to be smaller
// than `limit`.
pub fn as_layers(wiring: Wiring, limit: Int) -> Form? {
  claim if result is some(form) { wiring.describes(form.expr) and wiring.has_words_of(form) }
  claim if result is some(form) and wiring.reads_words() { form.is_direct() }

  proof is_covered(wiring)
  proof runs_are_within(wiring)
  layers = try find_layers(wiring, limit)
  var form = layer_form(wiring, try layers.first())
  for at in 1..layers.size {
    invariant form.width == wiring.width and wiring.has_words_of(form)
    invariant every world: World {
      every i in 0..wiring.width {
        is_one(wiring.signal_at(i))
          or form.bit(i, world)
            == (wiring.bit(i, world)
              and any done in 0..at { has_tap(wiring.signal_at(i), layers[done].tap) })
      }
    }

    invariant not wiring.reads_words() or form.labels.is_empty()

    // Two layers may collide where a one is set later, and nowhere else.
    invariant not wiring.reads_words()
      or every i in 0..wiring.width { is_one(wiring.signal_at(i)) or is_direct_at(form.expr, i) }

    next = layer_form(wiring, layers[at])
    prove every i in 0..wiring.width {
      is_one(wiring.signal_at(i))
        or is_always(
          if has_tap(wiring.signal_at(i), layers[at].tap) { form.expr } else { next.expr },
          i,
          false,
        )
    }

    form = form.combined(:bit_or, next)
  }

  with_ones(form, wiring)
}

// Fits if each bit that isn't fixed is a copy of the same one. Layers would take a copy that stands
// alone for a shift of its word, and give it a mask of its own.
pub fn as_spread(wiring: Wiring, limit: Int) -> Form? {
  claim if result is some(form) { wiring.describes(form.expr) and wiring.has_words_of(form) }
  claim if result is some(form) and wiring.reads_words() { form.is_direct() }

  if wiring.mask_size() >= limit { return none }
  proof is_covered(wiring)
  proof runs_are_within(wiring)
  first = try wiring.runs.first_where(run => not run.signal.is_fixed())
  spread = first.signal.held_at(first.low)
  if not wiring.runs.all(run => run.signal.is_fixed() or repeats(run, spread)) { return none }
  prove every world: World {
    every i in 0..wiring.width {
      wiring.signal_at(i).is_fixed() or wiring.bit(i, world) == spread.bit(i, world)
    }
  }

  var form = run_form(Run { low: 0, high: wiring.width, signal: spread })
  if wiring.runs.any(run => is_zero(run.signal)) {
    kept = wiring.mask(signal => not is_zero(signal))
    prove every i in 0..wiring.width { is_always(kept.expr, i, not is_zero(wiring.signal_at(i))) }
    form = form.combined(:bit_and, kept)
  }

  with_ones(form, wiring)
}

// Whether each of the run's bits is what the signal has there.
fn repeats(run: Run, signal: Signal) -> Bool {
  claim not result or every world: World {
    every i in run.low..run.high { run.signal.bit(i, world) == signal.bit(i, world) }
  }

  run.signal == signal or (run.high - run.low == 1 and run.signal.agrees_at(signal, run.low))
}

// Sets the bits that are always ones in the wiring.
fn with_ones(take form: Form, wiring: Wiring) -> Form {
  proved require form.width == wiring.width
  claim result.width == wiring.width
  claim every scope: Expr { not (old form).is_within(scope) or result.is_within(scope) }
  claim every world: World {
    every i in 0..wiring.width {
      result.bit(i, world) == (is_one(wiring.signal_at(i)) or (old form).bit(i, world))
    }
  }

  claim if (old form.labels).is_empty() and every i in 0..wiring.width {
    is_one(wiring.signal_at(i)) or is_direct_at(old form.expr, i)
  } {
    result.is_direct()
  }

  if not wiring.runs.any(run => is_one(run.signal)) { return form }
  ones = wiring.mask(signal => is_one(signal))
  prove every i in 0..wiring.width { is_always(ones.expr, i, is_one(wiring.signal_at(i))) }
  form.combined(:bit_or, ones)
}

// Whether each run is fixed, or is just the tap of a layer, and is within that layer's positions.
spec fn accounts_for(layers: [Layer], runs: [Run]) -> Bool {
  (every layer in layers {
    0 <= layer.low < layer.high and every run in runs {
      not has_tap(run.signal, layer.tap) or (layer.low <= run.low and run.high <= layer.high)
    }
  })
    and (every at in 0..layers.size {
      every earlier in 0..at { layers[earlier].tap != layers[at].tap }
    })
    and every run in runs {
      run.signal.taps.size == 0
        or (run.signal.taps.size == 1
          and not run.signal.is_flipped
          and any layer in layers { layer.tap == run.signal.taps[0] })
    }
}

// Each layer may need a mask as wide as the wiring, so giving up at `limit` also limits the work.
fn find_layers(wiring: Wiring, limit: Int) -> List<Layer>? {
  claim if result is some(layers) { accounts_for(layers, wiring.runs) }
  claim if result is some(layers) {
    every layer in layers {
      any run in wiring.runs { has_tap(run.signal, layer.tap) }
    }
  }

  var layers = List<Layer>(), size = 0
  for done, run in wiring.runs {
    // Each run so far is fixed, or belongs to a layer.
    invariant accounts_for(layers, wiring.runs[..done])
    invariant every layer in layers { layer.high <= wiring.width_below(done) }

    if run.signal.is_fixed() { continue }
    [tap] = run.signal.taps else return none
    if run.signal.is_flipped { return none }
    if layers.find_where(layer => layer.tap == tap) is some(at) {
      layers[at].high = run.high
      continue
    }

    size += tap.source.size + wiring.mask_size()
    if size >= limit { return none }
    layers.push(Layer { tap, low: run.low, high: run.high })
  }

  layers
}

// Has the tap's bits in its own runs, and zeros in the others, apart from those that are set later.
fn layer_form(wiring: Wiring, layer: Layer) -> Form {
  proved require every run in wiring.runs {
    not has_tap(run.signal, layer.tap)
      or (run.signal.taps.size == 1
        and not run.signal.is_flipped
        and layer.low <= run.low
        and run.high <= layer.high)
  }

  claim result.width == wiring.width
  claim layer.tap.source.expr is not :word(_, _) or result.is_direct()
  claim every scope: Expr {
    not layer.tap.source.is_within(scope) or result.is_within(scope)
  }

  claim every world: World {
    every i in 0..wiring.width {
      signal = wiring.signal_at(i)
      is_one(signal)
        or result.bit(i, world) == (has_tap(signal, layer.tap) and wiring.bit(i, world))
    }
  }

  (form, low, high) = placed(layer, wiring.width)
  needs_no_mask = wiring.runs.all(run => {
    run.high <= low or run.low >= high or has_tap(run.signal, layer.tap) or is_one(run.signal)
  })

  if needs_no_mask { return form }
  mask = wiring.mask(signal => has_tap(signal, layer.tap))
  prove every i in 0..wiring.width {
    is_always(mask.expr, i, has_tap(wiring.signal_at(i), layer.tap))
  }

  form.combined(:bit_and, mask)
}

// Moves a layer's source into place. The two numbers are the positions from which, and up to which,
// the form has the tap's bits. It has zeros elsewhere.
fn placed(layer: Layer, width: Int) -> (Form, Int, Int) {
  require 0 <= layer.low < layer.high <= width
  require layer.tap.index_at(layer.low) >= 0,
    layer.tap.index_at(layer.high - 1) < layer.tap.source.width
  claim every scope: Expr {
    not layer.tap.source.is_within(scope) or result.0.is_within(scope)
  }

  claim layer.tap.source.expr is not :word(_, _) or result.0.is_direct()
  claim result.0.width == width and result.1 <= layer.low and layer.high <= result.2
  claim every world: World {
    every i in 0..width {
      result.0.bit(i, world) == (result.1 <= i < result.2 and layer.tap.bit(i, world))
    }
  }

  tap = layer.tap
  if tap.is_repeated or tap.source.width != width {
    part = tap.form(layer.low, layer.high)
    return (part.extended(:zero, width).shifted(:left, layer.low), layer.low, layer.high)
  }

  if tap.offset >= 0 {
    return (tap.source.shifted(:right, tap.offset), 0, width - tap.offset)
  }

  (tap.source.shifted(:left, -tap.offset), -tap.offset, width)
}

fn has_tap(signal: Signal, tap: Tap) -> Bool { signal.taps.has(tap) }

fn is_one(signal: Signal) -> Bool { signal.is_fixed() and signal.is_flipped }

fn is_zero(signal: Signal) -> Bool { signal.is_fixed() and not signal.is_flipped }
