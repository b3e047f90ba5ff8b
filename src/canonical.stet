// Proves that there's only one way to write a plain wiring, which is why equal expressions get the
// same form. Nothing here is compiled.

import ./expr { Expr }
import ./meaning { World, words_match }
import ./probing { can_probe, same_pins }
import ./signal { Signal, same_signal }
import ./wiring { Wiring }

// Plain wirings that are equal for every input are the same wiring.
pub proof fn one_wiring(a: Wiring, b: Wiring, scope: Expr) {
  require a.is_plain(), a.is_reduced(), a.is_within(scope), words_match(scope, scope)
  require b.is_plain(), b.is_reduced(), b.is_within(scope), a.width == b.width
  require every world: World {
    every i in 0..a.width { a.bit(i, world) == b.bit(i, world) }
  }

  claim a == b

  prove every i in 0..a.width { a.cell(i) == b.cell(i) } by {
    same_cell(a.signal_at(i), b.signal_at(i), i, scope)
  }

  same_wiring(a, b)
}

proof fn same_cell(a: Signal, b: Signal, i: Int, scope: Expr) {
  require can_probe(a, i, scope), can_probe(b, i, scope), a.taps.size <= 1, b.taps.size <= 1
  require every world: World { a.bit(i, world) == b.bit(i, world) }
  claim a.cell(i) == b.cell(i)

  same_pins(a, b, i, scope, false)
  same_pins(b, a, i, scope, false)
}

// Whether no bit is an exclusive or of several.
spec fn has_single_taps(wiring: Wiring) -> Bool {
  every run in wiring.runs { run.signal.taps.size <= 1 }
}

spec fn have_same_cells(a: Wiring, b: Wiring) -> Bool {
  a.width == b.width and every i in 0..a.width { a.cell(i) == b.cell(i) }
}

// The cells decide the runs.
proof fn same_wiring(a: Wiring, b: Wiring) {
  require have_same_cells(a, b), has_single_taps(a), has_single_taps(b)
  claim a == b

  same_runs(a, b, min(a.runs.size, b.runs.size))
}

proof fn same_runs(a: Wiring, b: Wiring, count: Int) {
  require have_same_cells(a, b), has_single_taps(a), has_single_taps(b)
  require 0 <= count <= min(a.runs.size, b.runs.size)
  claim every at in 0..count { a.runs[at] == b.runs[at] }

  if count > 0 {
    same_runs(a, b, count - 1)
    spec (left, right) = (a.runs[count - 1], b.runs[count - 1])
    is_no_shorter(a, b, count - 1)
    is_no_shorter(b, a, count - 1)
    prove right.signal.cell(left.low) == b.cell(left.low)
    if left.high - left.low > 1 {
      prove left.signal.cell(left.low + 1) == a.cell(left.low + 1)
      prove right.signal.cell(left.low + 1) == b.cell(left.low + 1)
    } else {
      // A run of one bit has no second cell of its own.
      same_next_cell(left.signal, right.signal, left.low)
    }

    // Two neighboring cells decide a signal.
    same_signal(left.signal, right.signal, left.low)
  }
}

// If a run of `a` ended before the one of `b` that starts with it, it could have taken another bit.
proof fn is_no_shorter(a: Wiring, b: Wiring, at: Int) {
  require have_same_cells(a, b), has_single_taps(b)
  require 0 <= at < min(a.runs.size, b.runs.size), a.runs[at].low == b.runs[at].low
  claim a.runs[at].high >= b.runs[at].high

  spec (left, right) = (a.runs[at], b.runs[at])
  if left.high < right.high {
    prove at + 1 < a.runs.size and a.runs[at + 1].low == left.high
    prove a.runs[at + 1].signal.cell(left.high) == a.cell(left.high)
    prove right.signal.cell(left.high) == b.cell(left.high)
    prove left.signal.cell(left.low) == a.cell(left.low)
    prove right.signal.cell(left.low) == b.cell(left.low)
    if left.high - left.low > 1 {
      prove left.signal.cell(left.low + 1) == a.cell(left.low + 1)
      prove right.signal.cell(left.low + 1) == b.cell(left.low + 1)
      same_signal(left.signal, right.signal, left.low)
    } else if every tap in right.signal.taps { not tap.is_repeated } {
      same_next_cell(left.signal, right.signal, left.low)
    } else {
      prove right.signal.cell(left.high) == right.signal.cell(left.low)
    }

    prove left.could_take(a.cell(left.high))
  }
}

proof fn same_next_cell(a: Signal, b: Signal, position: Int) {
  require a.cell(position) == b.cell(position)
  require every tap in a.taps { not tap.is_repeated }, every tap in b.taps { not tap.is_repeated }
  claim a.cell(position + 1) == b.cell(position + 1)
}
