// The map of where each bit comes from. It's kept as runs of neighboring bits, so the work that an
// operation takes depends on how many runs there are, and not on the width.

import big { Nat }
import ./expr { Extension, Shift }
import ./form { Form }
import ./signal { Signal }

// Covers the positions from `low` up to, but not including, `high`.
pub data Run { low: Int, high: Int, signal: Signal }

// The runs go from the lowest bit up. Each is as long as it can be, given those below it, and a run
// of one bit has no repeated taps. So two plain wirings with the same bits have the same runs.
pub type Wiring { pub readonly width: Int, pub readonly runs: List<Run> }

pub fn Wiring.empty() -> Wiring { Wiring { width: 0, runs: [] } }

// Has each of the source's bits in its own place.
pub fn Wiring.of(take source: Form) -> Wiring {
  width = source.width
  var wiring = Wiring.empty()
  wiring.fill_to(width, Signal.of(source))
  wiring
}

pub fn Wiring.constant(value: Nat, width: Int) -> Wiring {
  var wiring = Wiring.empty()
  for i in 0..min(width, value.bit_length()) {
    wiring.fill_to(i + 1, Signal.fixed(value.has_bit(i)))
  }

  wiring.fill_to(width, Signal.fixed(false))
  wiring
}

// Whether it only moves, flips or fixes the bits of words.
pub fn Wiring.is_plain(self) -> Bool { @runs.all(run => run.signal.is_plain()) }

// Adds bits on top until the width is `high`. This is the only way that runs are made. It joins
// them just as if the bits had come one at a time, whatever stretches they came in.
pub fn Wiring.fill_to(edit self, high: Int, take signal: Signal) {
  require high >= @width

  var low = @width
  if low == high { return }
  @width = high

  if edit @runs.last() is some(last) {
    if last.high - last.low == 1 and not last.signal.agrees_at(signal, low) {
      held = last.signal.held_at(last.low)
      if held.agrees_at(signal, low) { last.signal = held }
    }

    if last.signal == signal { low = high } else if last.signal.agrees_at(signal, low) { low += 1 }

    last.high = low
  }

  if high - low == 1 {
    @runs.push(Run { low, high, signal: signal.running_from(low) })
  } else if low < high {
    @runs.push(Run { low, high, signal })
  }
}

// Adds the bits from `low` up to `high` of another wiring on top.
pub fn Wiring.append(edit self, other: Wiring, low: Int, high: Int) {
  require 0 <= low <= high <= other.width

  distance = @width - low
  var done = low, at = other.find_run(low)
  while done < high {
    run = other.runs[at]
    done = min(run.high, high)
    @fill_to(done + distance, run.signal.moved(distance))
    at += 1
  }
}

// Returns which run covers a position, or the number of runs if it's past them all.
fn Wiring.find_run(self, position: Int) -> Int {
  @runs.partition_point(run => run.high <= position)
}

// Repeats the top bit, or a zero.
fn Wiring.padding(self, kind: Extension) -> Signal {
  match kind {
    :zero => Signal.fixed(false)
    :sign => @runs[@runs.size - 1].signal.held_at(@width - 1)
  }
}

pub fn Wiring.sliced(self, low: Int, width: Int) -> Wiring {
  var wiring = Wiring.empty()
  wiring.append(self, low, low + width)
  wiring
}

pub fn Wiring.extended(self, kind: Extension, width: Int) -> Wiring {
  var wiring = copy self
  wiring.fill_to(width, @padding(kind))
  wiring
}

pub fn Wiring.inverted(self) -> Wiring {
  var wiring = Wiring.empty()
  for run in @runs { wiring.fill_to(run.high, run.signal.inverted()) }
  wiring
}

pub fn Wiring.shifted(self, kind: Shift, amount: Int) -> Wiring {
  require amount >= 0, @width >= 1

  distance = if kind.is_rotation { amount % @width } else { min(amount, @width) }
  var wiring = Wiring.empty()
  match kind {
    :left => {
      wiring.fill_to(distance, @padding(:zero))
      wiring.append(self, 0, @width - distance)
    }
    :right | :right_signed => {
      wiring.append(self, distance, @width)
      wiring.fill_to(@width, @padding(if kind is :right { :zero } else { :sign }))
    }
    :rotate_left | :rotate_right => {
      cut = if kind is :rotate_left { @width - distance } else { distance }
      wiring.append(self, cut, @width)
      wiring.append(self, 0, cut)
    }
  }

  wiring
}

// A constant with a one wherever the signal passes a test. It spells out each bit, so callers first
// see whether `mask_size` is worth it.
pub fn Wiring.mask(self, is_set: fn(Signal) -> Bool) -> Form {
  var bits = List<Bool>()
  for run in @runs { bits.grow_by(run.high - run.low, is_set(run.signal)) }
  Form.constant(bits)
}

// The largest that a mask's size can be.
pub fn Wiring.mask_size(self) -> Int { @width.ceil_div(64) }

// A stretch of positions over which two wirings each have one signal.
pub data Overlap { low: Int, high: Int, left: Signal, right: Signal }

// Lines two wirings up. In an overlap, taps that read the same bit anywhere are equal.
pub fn Wiring.overlaps(self, other: Wiring) -> List<Overlap> {
  require @width == other.width

  var overlaps = List<Overlap>(), low = 0, left_at = 0, right_at = 0
  while low < @width {
    left = @runs[left_at]
    right = other.runs[right_at]
    high = low + left.signal.clear_width(right.signal, low, min(left.high, right.high) - low)
    overlaps.push(overlap(low, high, left.signal, right.signal))

    low = high
    if left.high == high { left_at += 1 }
    if right.high == high { right_at += 1 }
  }

  overlaps
}

fn overlap(low: Int, high: Int, left: Signal, right: Signal) -> Overlap {
  if high - low > 1 { return Overlap { low, high, left, right } }
  Overlap { low, high, left: left.running_from(low), right: right.running_from(low) }
}
