// Proves that a signal's value gives its taps away, if they only read words. Setting one input bit
// at a time shows which bits it reads. Nothing here is compiled.

import ./direct {
  are_tied, follows, is_always, is_direct_at, is_direct_step, is_moved_at, only_moves_bits,
}
import ./expr { Bitwise, Expr }
import ./form { Form }
import ./meaning { WordBit, World, has_word, words_match }
import ./signal { Cell, Signal, Tap, parity }
import ./wiring { Wiring }

// All the inputs are zeros. The opaque operations do what they did.
pub spec fn cleared(world: World) -> World { World { words: [], results: world.results } }

// All the inputs are zeros, but for one bit.
pub spec fn with_only(bit: WordBit, world: World) -> World {
  World { words: [bit], results: world.results }
}

pub spec fn some_world() -> World { World { words: [], results: [] } }

// Whether the signal is a reduced sum of bits of the words in `scope`, which each have one width.
pub spec fn can_probe(signal: Signal, i: Int, scope: Expr) -> Bool {
  signal.is_reduced_at(i)
    and signal.reads_words()
    and signal.is_within(scope)
    and words_match(scope, scope)
}

// Which input bit a tap of a word reads.
pub spec fn input_of(tap: Tap, i: Int) -> WordBit {
  WordBit {
    name: if tap.source.expr is :word(name, _) { name } else { "" },
    index: tap.pin(i).index,
  }
}

pub spec fn reads_input(taps: [Tap], i: Int, bit: WordBit) -> Bool {
  any tap in taps { input_of(tap, i) == bit }
}

// The signal changes with just those input bits that it has a tap for.
pub proof fn probe(signal: Signal, i: Int, scope: Expr, world: World) {
  require can_probe(signal, i, scope)
  claim signal.bit(i, cleared(world)) == signal.is_flipped
  claim every bit: WordBit {
    signal.bit(i, with_only(bit, world)) == (signal.is_flipped != reads_input(signal.taps, i, bit))
  } by {
    probe_taps(signal.taps, i, bit, world)
  }

  prove every at in 0..signal.taps.size {
    every earlier in 0..at {
      input_of(signal.taps[earlier], i) != input_of(signal.taps[at], i)
    }
  } by {
    same_input(signal.taps[earlier], signal.taps[at], i, scope)
  }
}

proof fn probe_taps(taps: [Tap], i: Int, bit: WordBit, world: World) {
  require every at in 0..taps.size {
    taps[at].source.expr is :word(_, _)
      and every earlier in 0..at { input_of(taps[earlier], i) != input_of(taps[at], i) }
  }

  claim not parity(taps, i, cleared(world))
  claim parity(taps, i, with_only(bit, world)) == reads_input(taps, i, bit)

  if taps.size > 0 { probe_taps(taps[..taps.size - 1], i, bit, world) }
}

// A name has one width, so it stands for one source.
pub proof fn same_word(a: Form, b: Form, scope: Expr) {
  require a.is_within(scope), b.is_within(scope), words_match(scope, scope)
  claim if a.expr is :word(name, _) and b.expr is :word(other, _) and name == other { a == b }

  prove if a.expr is :word(name, width) {
    has_word(a.expr, name, width) and has_word(scope, name, width)
  }
}

proof fn same_input(a: Tap, b: Tap, i: Int, scope: Expr) {
  require a.source.expr is :word(_, _), b.source.expr is :word(_, _)
  require a.source.is_within(scope), b.source.is_within(scope), words_match(scope, scope)
  claim input_of(a, i) != input_of(b, i) or a.pin(i) == b.pin(i)

  same_word(a.source, b.source, scope)
}

// A signal that's the same for every input has no taps.
proof fn is_fixed_at(signal: Signal, i: Int, scope: Expr, bit: Bool) {
  require can_probe(signal, i, scope), every world: World { signal.bit(i, world) == bit }
  claim signal.taps.size == 0 and signal.is_flipped == bit

  probe(signal, i, scope, some_world())
}

// Signals that are always equal, or always opposite, read the same bits.
pub proof fn same_pins(a: Signal, b: Signal, i: Int, scope: Expr, differ: Bool) {
  require can_probe(a, i, scope), can_probe(b, i, scope)
  require every world: World { (a.bit(i, world) != b.bit(i, world)) == differ }
  claim (a.is_flipped != b.is_flipped) == differ
  claim a.has_pins_of(b, i)

  probe(a, i, scope, some_world())
  probe(b, i, scope, some_world())
  prove every tap in b.taps {
    any twin in a.taps { twin.pin(i) == tap.pin(i) }
  } by {
    prove b.bit(i, with_only(input_of(tap, i), some_world())) != b.is_flipped
    prove every twin in a.taps {
      input_of(twin, i) != input_of(tap, i) or twin.pin(i) == tap.pin(i)
    } by {
      same_input(twin, tap, i, scope)
    }
  }
}

// Where the values allow two bits to be combined directly, so do their cells.
pub proof fn direct_cells(operator: Bitwise, left: Expr, a: Wiring, right: Expr, b: Wiring) {
  require a.describes(left), a.is_reduced(), b.describes(right), b.is_reduced(), a.width == b.width
  claim every scope: Expr {
    every i in 0..a.width {
      if a.is_within(scope)
          and b.is_within(scope)
          and words_match(scope, scope)
          and is_direct_step(operator, left, a.reads_words_at(i), right, b.reads_words_at(i), i) {
        a.cell(i).combines_directly(operator, b.cell(i))
      }
    }
  } by {
    fixed_cell(a, left, i, scope)
    fixed_cell(b, right, i, scope)
    spec differ = are_tied(left, right, i, true)
    if a.reads_words_at(i) and b.reads_words_at(i) and are_tied(left, right, i, differ) {
      same_pins(a.signal_at(i), b.signal_at(i), i, scope, differ)
      same_pins(b.signal_at(i), a.signal_at(i), i, scope, differ)
    }
  }
}

proof fn fixed_cell(wiring: Wiring, expr: Expr, i: Int, scope: Expr) {
  require wiring.describes(expr), wiring.is_reduced(), wiring.is_within(scope)
  require words_match(scope, scope), 0 <= i < wiring.width
  claim every bit: Bool {
    if wiring.reads_words_at(i) and is_always(expr, i, bit) { wiring.cell(i) == Cell.fixed(bit) }
  } by {
    is_fixed_at(wiring.signal_at(i), i, scope, bit)
  }
}

// Whether each run that has a bit that's only moved, flipped or fixed is plain.
pub spec fn shows_moved_bits(wiring: Wiring, expr: Expr) -> Bool {
  every run in wiring.runs {
    every i in run.low..run.high { not is_moved_at(expr, i) or run.signal.is_plain() }
  }
}

// A sum of several input bits isn't any one of them.
pub proof fn moved_bits_are_plain(wiring: Wiring, expr: Expr, scope: Expr) {
  require wiring.describes(expr),
    wiring.is_reduced(),
    wiring.is_within(scope),
    words_match(scope, scope)
  require every i in 0..wiring.width { not is_direct_at(expr, i) or wiring.reads_words_at(i) }
  claim shows_moved_bits(wiring, expr)
  claim not only_moves_bits(expr) or wiring.is_plain()

  prove every run in wiring.runs {
    every i in run.low..run.high {
      if is_moved_at(expr, i) { run.signal.is_plain() }
    }
  } by {
    fixed_cell(wiring, expr, i, scope)
    prove every bit: WordBit {
      every is_flipped: Bool {
        if follows(expr, i, bit, is_flipped) { run.signal.taps.size <= 1 }
      }
    } by {
      has_one_tap(run.signal, i, scope, bit, is_flipped)
    }
  }
}

proof fn has_one_tap(signal: Signal, i: Int, scope: Expr, bit: WordBit, is_flipped: Bool) {
  require can_probe(signal, i, scope)
  require every world: World { signal.bit(i, world) == (world.words.has(bit) != is_flipped) }
  claim signal.taps.size <= 1

  probe(signal, i, scope, some_world())

  // Each tap's bit changes the signal, and only one bit does.
  prove every tap in signal.taps { input_of(tap, i) == bit }
  if signal.taps.size > 1 { same_input(signal.taps[0], signal.taps[1], i, scope) }
}

// A bit that's flipped is a one when all the inputs are zeros. Any other is when one tap's is set.
pub proof fn can_be_one(wiring: Wiring, i: Int, scope: Expr) {
  require wiring.is_reduced(), wiring.is_within(scope), words_match(scope, scope)
  require 0 <= i < wiring.width,
    wiring.reads_words_at(i),
    wiring.signal_at(i) != Signal.fixed(false)
  claim every world: World {
    any before: World { before.results == world.results and wiring.bit(i, before) }
  } by {
    spec signal = wiring.signal_at(i)
    probe(signal, i, scope, world)

    // These are the inputs that show it.
    if signal.is_flipped {
      prove wiring.bit(i, cleared(world))
    } else {
      prove wiring.bit(i, with_only(input_of(signal.taps[0], i), world))
    }
  }
}
