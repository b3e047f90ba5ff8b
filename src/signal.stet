// Says what the bits of a stretch are, as a function of their position in the result.

import ./expr { Bitwise, Expr }
import ./form { Form }
import ./meaning { World, applied }

// Reads a word or an opaque operation. Position p gets the source's bit `offset + p`, unless the
// tap is repeated, in which case every position gets bit `offset`.
pub data Tap { offset: Int, is_repeated: Bool, source: Frozen<Form> }

pub fn Tap.index_at(self, position: Int) -> Int {
  if @is_repeated { @offset } else { @offset + position }
}

pub spec fn Tap.bit(self, position: Int, world: World) -> Bool {
  @source.bit(if @is_repeated { @offset } else { @offset + position }, world)
}

// What it reads at the positions from `low` up to `high`.
pub fn Tap.form(self, low: Int, high: Int) -> Form {
  claim @source.expr is not :word(_, _) or (result.is_direct() and result.size <= 3)
  claim every scope: Expr { not @source.is_within(scope) or result.is_within(scope) }
  claim result.width == high - low
  claim every world: World {
    every i in 0..high - low { result.bit(i, world) == @bit(low + i, world) }
  }

  if @is_repeated {
    return @source.sliced(@offset, 1).extended(:sign, high - low)
  }

  @source.sliced(@index_at(low), high - low)
}

// The exclusive or of the taps, which is inverted if it's flipped. With no taps, it's a constant.
// Having several lets a bit cancel out later, as it does when fields are swapped with `^`.
// There may be thousands, so signals share them wherever they can.
pub data Signal { is_flipped: Bool, taps: Frozen<List<Tap>> }

pub spec fn Signal.bit(self, position: Int, world: World) -> Bool {
  @is_flipped != parity(@taps, position, world)
}

pub spec fn parity(taps: [Tap], position: Int, world: World) -> Bool {
  last = taps.last() else return false
  parity(taps[..taps.size - 1], position, world) != last.bit(position, world)
}

// What a signal reads at one position. Values show that a wiring is true, and cells show that
// there's only one way to write it.
pub spec data Cell { is_flipped: Bool, pins: List<Pin> }
pub spec data Pin { source: Form, index: Int }

pub spec fn Tap.pin(self, position: Int) -> Pin {
  Pin { source: @source, index: if @is_repeated { @offset } else { @offset + position } }
}

pub spec fn Signal.cell(self, position: Int) -> Cell {
  Cell { is_flipped: @is_flipped, pins: @taps.map(tap => tap.pin(position)) }
}

pub spec fn Cell.fixed(bit: Bool) -> Cell { Cell { is_flipped: bit, pins: [] } }

pub spec fn Cell.of(source: Form, index: Int) -> Cell {
  Cell { is_flipped: false, pins: [Pin { source, index }] }
}

pub spec fn Cell.inverted(self) -> Cell { Cell { is_flipped: not @is_flipped, pins: @pins } }

// Whether each pin is a bit that its source has, and all that could cancel have done so.
pub spec fn Cell.is_reduced(self) -> Bool {
  every at, pin in @pins {
    0 <= pin.index < pin.source.width and every earlier in 0..at { @pins[earlier] != pin }
  }
}

// The same, in terms of the taps.
pub spec fn Signal.is_reduced_at(self, position: Int) -> Bool {
  claim result == @cell(position).is_reduced()

  every at, tap in @taps {
    0 <= tap.pin(position).index < tap.source.width
      and every earlier in 0..at { @taps[earlier].pin(position) != tap.pin(position) }
  }
}

// Whether taps that read the same bit at this position are equal, so that they'd cancel.
pub spec fn Signal.lines_up_with(self, other: Signal, position: Int) -> Bool {
  every a in @taps {
    every b in other.taps { a.pin(position) != b.pin(position) or a == b }
  }
}

// Whether no tap reads an opaque operation.
pub spec fn Signal.reads_words(self) -> Bool {
  claim every i: Int { result == @cell(i).reads_words() }

  every tap in @taps { tap.source.expr is :word(_, _) }
}

pub spec fn Cell.reads_words(self) -> Bool {
  every pin in @pins { pin.source.expr is :word(_, _) }
}

// Whether it reads each bit that the other does, at this position.
pub spec fn Signal.has_pins_of(self, other: Signal, position: Int) -> Bool {
  claim result == @cell(position).has_pins_of(other.cell(position))

  every tap in other.taps {
    any twin in @taps { twin.pin(position) == tap.pin(position) }
  }
}

pub spec fn Cell.has_pins_of(self, other: Cell) -> Bool {
  every pin in other.pins { @pins.has(pin) }
}

// Whether the operator makes a cell that only reads words out of these two.
pub spec fn Cell.combines_directly(self, operator: Bitwise, other: Cell) -> Bool {
  decisive = Cell.fixed(operator is :bit_or)
  (operator is not :bit_xor and (self == decisive or other == decisive))
    or (@reads_words()
      and other.reads_words()
      and (operator is :bit_xor
        or @pins.size == 0
        or other.pins.size == 0
        or (@has_pins_of(other) and other.has_pins_of(self))))
}

pub spec fn has_no_twins(taps: [Tap]) -> Bool {
  every at in 0..taps.size {
    every earlier in 0..at { taps[earlier] != taps[at] }
  }
}

pub spec fn Cell.is_within(self, scope: Expr) -> Bool {
  every pin in @pins { pin.source.is_within(scope) }
}

pub spec fn Signal.is_within(self, scope: Expr) -> Bool {
  claim every i: Int { result == @cell(i).is_within(scope) }

  every tap in @taps { tap.source.is_within(scope) }
}

// Two neighboring cells decide a signal.
pub proof fn same_signal(a: Signal, b: Signal, position: Int) {
  require a.cell(position) == b.cell(position), a.cell(position + 1) == b.cell(position + 1)
  claim a == b
}

pub fn Signal.fixed(bit: Bool) -> Signal { Signal { is_flipped: bit, taps: Frozen.of([]) } }

// Each position gets the source's bit of the same number.
pub fn Signal.of(take source: Form) -> Signal {
  claim every world: World {
    every i: Int { result.bit(i, world) == (old source).bit(i, world) }
  }

  Signal {
    is_flipped: false,
    taps: Frozen.of([Tap { offset: 0, is_repeated: false, source: Frozen.of(source) }]),
  }
}

pub fn Signal.is_fixed(self) -> Bool { @taps.is_empty() }

pub fn Signal.is_sum(self) -> Bool { @taps.size > 1 }

pub fn Signal.has_only_words(self) -> Bool {
  claim result == @reads_words()

  @taps.all(tap => tap.source.expr is :word(_, _))
}

// Whether each bit is a constant or one bit of a word, which may be flipped.
pub fn Signal.is_plain(self) -> Bool {
  @taps.is_empty() or (@taps.size == 1 and @taps[0].source.expr is :word(_, _))
}

// Whether it's the same at every position.
fn Signal.is_held(self) -> Bool { @taps.all(tap => tap.is_repeated) }

pub fn Signal.inverted(self) -> Signal { Signal { is_flipped: not @is_flipped, taps: @taps } }

// The same bits, `distance` positions higher.
pub fn Signal.moved(self, distance: Int) -> Signal {
  claim every i: Int { result.cell(i) == @cell(i - distance) }
  claim every world: World {
    every i: Int { result.bit(i, world) == @bit(i - distance, world) }
  }

  if distance == 0 or @is_held() { return self }
  taps = @taps.map(tap => {
    if tap.is_repeated { tap } else { Tap { ..tap, offset: tap.offset - distance } }
  })

  prove every world: World {
    every i: Int { parity(taps, i, world) == parity(@taps, i - distance, world) }
  } by {
    same_parity(taps, i, @taps, i - distance, world)
  }

  Signal { is_flipped: @is_flipped, taps: Frozen.of(taps) }
}

// Repeats the bit at `position` everywhere.
pub fn Signal.held_at(self, position: Int) -> Signal {
  claim every i: Int { result.cell(i) == @cell(position) }
  claim every tap in result.taps { tap.is_repeated }
  claim every world: World {
    every i: Int { result.bit(i, world) == @bit(position, world) }
  }

  if @is_held() { return self }
  taps = @taps.map(tap => Tap { ..tap, offset: tap.index_at(position), is_repeated: true })
  prove every world: World {
    every i: Int { parity(taps, i, world) == parity(@taps, position, world) }
  } by {
    same_parity(taps, i, @taps, position, world)
  }

  Signal { is_flipped: @is_flipped, taps: Frozen.of(taps) }
}

// Has the same bit at `position`, and goes on from there through its sources' next bits.
pub fn Signal.running_from(self, position: Int) -> Signal {
  claim result.cell(position) == @cell(position)
    and every tap in result.taps { not tap.is_repeated }
  claim every world: World { result.bit(position, world) == @bit(position, world) }

  if @taps.all(tap => not tap.is_repeated) { return self }
  taps = @taps.map(tap => {
    Tap { ..tap, offset: tap.index_at(position) - position, is_repeated: false }
  })

  Signal { is_flipped: @is_flipped, taps: Frozen.of(taps) }
}

// The same bits, with each operation's number as its label, so that a graph only walks it once.
pub fn Signal.labeled(self) -> Signal {
  claim result.taps.size == @taps.size
    and every at, tap in result.taps { tap.source.expr == @taps[at].source.expr }
  claim every world: World {
    every i: Int { result.bit(i, world) == @bit(i, world) }
  }

  taps = @taps.map(tap => Tap { ..tap, source: Frozen.of(tap.source.labeled(tap.source.number)) })
  Signal { is_flipped: @is_flipped, taps: Frozen.of(taps) }
}

// Whether both read the same bits at this one position, in the same way.
pub fn Signal.agrees_at(self, other: Signal, position: Int) -> Bool {
  claim result == (@cell(position) == other.cell(position))
  claim if result {
    every world: World { @bit(position, world) == other.bit(position, world) }
  }

  if @is_flipped != other.is_flipped or @taps.size != other.taps.size { return false }
  for at, tap in @taps {
    twin = other.taps[at]
    if tap.index_at(position) != twin.index_at(position) or tap.source != twin.source {
      return false
    }
  }

  true
}

// Whether each tap of `next`, at `low`, reads the bit that this one's does at `position`, or the
// bit above it. Runs can't be joined otherwise.
pub fn Signal.leads_to(self, position: Int, next: Signal, low: Int) -> Bool {
  if @taps.size != next.taps.size { return false }
  for at, tap in @taps {
    twin = next.taps[at]
    if not 0 <= twin.index_at(low) - tap.index_at(position) <= 1 or tap.source != twin.source {
      return false
    }
  }

  true
}

pub fn Signal.xor(self, other: Signal) -> Signal {
  claim every tap in result.taps { @taps.has(tap) or other.taps.has(tap) }
  claim if has_no_twins(@taps) and has_no_twins(other.taps) {
    has_no_twins(result.taps)
      and every tap in result.taps { not (@taps.has(tap) and other.taps.has(tap)) }
  }

  claim every world: World {
    every i: Int {
      result.bit(i, world) == (@bit(i, world) != other.bit(i, world))
    }
  }

  is_flipped = @is_flipped != other.is_flipped
  if other.is_fixed() { return Signal { is_flipped, taps: @taps } }
  if @is_fixed() { return Signal { is_flipped, taps: other.taps } }

  (is_canceled, added) = match_up(@taps, other.taps)
  var taps = not_canceled(@taps, is_canceled)
  prove every world: World {
    every i: Int {
      parity(taps + added, i, world) == (parity(taps, i, world) != parity(added, i, world))
    }
  } by {
    joined_parity(taps, added, i, world)
  }

  taps.reserve(added.size)
  taps.append(added)
  Signal { is_flipped, taps: Frozen.of(taps) }
}

// Returns which taps on the left are canceled, and those on the right that cancel none.
fn match_up(left: [Tap], right: [Tap]) -> (List<Bool>, List<Tap>) {
  claim are_matched(left, right, result.0, result.1)

  // Searching is quicker than hashing if either side is short.
  positions = if min(left.size, right.size) > 8 { positions_of(left) } else { Map<u64, Int>() }
  var is_canceled = List.filled(left.size, false), added = List<Tap>()
  for done, tap in right {
    invariant are_matched(left, right[..done], is_canceled, added)

    if position_of(tap, left, positions) is some(at) {
      spec before = is_canceled
      is_canceled[at] = not is_canceled[at]
      prove every world: World {
        every i: Int {
          parity_except(left, is_canceled, i, world)
            == (parity_except(left, before, i, world) != tap.bit(i, world))
        }
      } by {
        toggled_parity(left, before, is_canceled, at, i, world)
      }
    } else {
      added.push(tap)
    }
  }

  (is_canceled, added)
}

spec fn are_matched(left: [Tap], right: [Tap], is_canceled: [Bool], added: [Tap]) -> Bool {
  is_canceled.size == left.size
    and (every tap in added { right.has(tap) and not left.has(tap) })
    and (not (has_no_twins(left) and has_no_twins(right))
      or (has_no_twins(added) and every at, tap in left { is_canceled[at] == right.has(tap) }))
    and every world: World {
      every i: Int {
        (parity_except(left, is_canceled, i, world) != parity(added, i, world))
          == (parity(left, i, world) != parity(right, i, world))
      }
    }
}

spec fn parity_except(taps: [Tap], is_canceled: [Bool], position: Int, world: World) -> Bool {
  claim is_canceled.has(true) or result == parity(taps, position, world)

  last = taps.last() else return false
  parity_except(taps[..taps.size - 1], is_canceled, position, world)
    != (is_canceled.get(taps.size - 1) != true and last.bit(position, world))
}

fn not_canceled(taps: [Tap], is_canceled: [Bool]) -> List<Tap> {
  proved require is_canceled.size == taps.size
  claim are_left_of(result, taps, is_canceled)

  var kept = List<Tap>()
  kept.reserve(is_canceled.count(is_gone => not is_gone))
  for at, tap in taps {
    if not is_canceled[at] { kept.push(tap) }
  }

  kept
}

spec fn are_left_of(kept: [Tap], taps: [Tap], is_canceled: [Bool]) -> Bool {
  (every tap in kept {
    any at in 0..taps.size { taps[at] == tap and is_canceled.get(at) == false }
  })
    and (not has_no_twins(taps) or has_no_twins(kept))
    and every world: World {
      every i: Int {
        parity(kept, i, world) == parity_except(taps, is_canceled, i, world)
      }
    }
}

// For each digest, the position of a tap that has it.
fn positions_of(taps: [Tap]) -> Map<u64, Int> {
  claim every tap in taps { result.has(tap.digest()) }

  var positions = Map<u64, Int>()
  positions.reserve(taps.size)
  for at, tap in taps { positions[tap.digest()] = at }
  positions
}

// It searches if there are no `positions`, or if digests collide.
fn position_of(tap: Tap, taps: [Tap], positions: Map<u64, Int>) -> Int? {
  proved require positions.is_empty() or every known in taps { positions.has(known.digest()) }
  claim if result is some(at) { 0 <= at < taps.size and taps[at] == tap } else { not taps.has(tap) }

  if positions.is_empty() { return taps.find(tap) }
  at = try positions.get(tap.digest())
  if taps[at] == tap { at } else { taps.find(tap) }
}

fn Tap.digest(self) -> u64 {
  @source.digest() +% 2 *% u64.wrap(@offset) +% if @is_repeated { 1 } else { 0 }
}

// Returns none if the result is a new opaque operation: an `&` or an `|` of unrelated bits.
pub fn Signal.combined(self, operator: Bitwise, other: Signal) -> Signal? {
  claim every i: Int {
    if @is_reduced_at(i)
        and other.is_reduced_at(i)
        and @lines_up_with(other, i)
        and @cell(i).combines_directly(operator, other.cell(i)) {
      result is some(signal) and signal.reads_words()
    }
  }

  claim if result is some(signal) {
    every i: Int {
      if @is_reduced_at(i) and other.is_reduced_at(i) and @lines_up_with(other, i) {
        signal.is_reduced_at(i)
      }
    }
  }

  claim if result is some(signal) {
    every tap in signal.taps { @taps.has(tap) or other.taps.has(tap) }
  }

  claim if result is some(signal) {
    every world: World {
      every i: Int {
        signal.bit(i, world) == applied(operator, @bit(i, world), other.bit(i, world))
      }
    }
  }

  if operator is :bit_xor { return @xor(other) }

  // One operand with this value decides the result, and with the other value it has no effect.
  decisive = operator is :bit_or
  if @is_fixed() {
    return if @is_flipped == decisive { self } else { other }
  }

  if other.is_fixed() {
    return if other.is_flipped == decisive { other } else { self }
  }

  difference = @xor(other)
  prove every i: Int {
    if @is_reduced_at(i)
        and other.is_reduced_at(i)
        and @lines_up_with(other, i)
        and @has_pins_of(other, i)
        and other.has_pins_of(self, i) {
      difference.taps.size == 0
    }
  } by {
    same_taps(self, other, i)
  }

  if not difference.is_fixed() { return none }
  if difference.is_flipped { Signal.fixed(decisive) } else { self }
}

// A repeated tap and a running one can read the same bit at just one position, and only cancel
// there. This is the most positions, from `low` up, that can be combined without missing that.
pub fn Signal.clear_width(self, other: Signal, low: Int, limit: Int) -> Int {
  claim min(1, limit) <= result <= limit
  claim result <= 1 or every i in low..low + result { @lines_up_with(other, i) }

  if limit <= 1 or not may_cross(@taps, other.taps) { return limit }
  by_source = other.taps.group_by(tap => tap.source.digest())

  var width = limit
  for done, a in @taps {
    invariant every earlier in @taps[..done] {
      every b in other.taps { stay_apart(earlier, b, low, width) }
    }

    if by_source.get(a.source.digest()) is some(similar) {
      width = a.clear_width(similar, low, width)
    }
  }

  width
}

fn Tap.clear_width(self, others: [Tap], low: Int, limit: Int) -> Int {
  claim min(1, limit) <= result <= limit
  claim every other in others { stay_apart(self, other, low, result) }

  var width = limit
  for other in others {
    if @is_repeated == other.is_repeated or @source != other.source { continue }
    gap = @index_at(low) - other.index_at(low)
    distance = if @is_repeated { gap } else { -gap }
    if distance >= 0 { width = min(width, max(distance, 1)) }
  }

  width
}

// Whether one side has a repeated tap, and the other a running one.
fn may_cross(left: [Tap], right: [Tap]) -> Bool {
  (left.any(tap => tap.is_repeated) and right.any(tap => not tap.is_repeated))
    or (right.any(tap => tap.is_repeated) and left.any(tap => not tap.is_repeated))
}

spec fn stay_apart(a: Tap, b: Tap, low: Int, width: Int) -> Bool {
  width <= 1 or a == b or every i in low..low + width { a.pin(i) != b.pin(i) }
}

proof fn same_taps(a: Signal, b: Signal, i: Int) {
  require a.is_reduced_at(i), b.is_reduced_at(i), a.lines_up_with(b, i)
  require a.has_pins_of(b, i), b.has_pins_of(a, i)
  claim has_no_twins(a.taps) and has_no_twins(b.taps)
  claim (every tap in a.taps { b.taps.has(tap) }) and every tap in b.taps { a.taps.has(tap) }
}

proof fn same_parity(a: [Tap], i: Int, b: [Tap], j: Int, world: World) {
  require a.size == b.size, every at in 0..a.size { a[at].bit(i, world) == b[at].bit(j, world) }
  claim parity(a, i, world) == parity(b, j, world)

  if a.size > 0 { same_parity(a[..a.size - 1], i, b[..b.size - 1], j, world) }
}

proof fn joined_parity(a: [Tap], b: [Tap], i: Int, world: World) {
  claim parity(a + b, i, world) == (parity(a, i, world) != parity(b, i, world))

  if b.size > 0 { joined_parity(a, b[..b.size - 1], i, world) }
}

proof fn toggled_parity(taps: [Tap], before: [Bool], after: [Bool], at: Int, i: Int, world: World) {
  require 0 <= at < before.size, taps.size <= before.size, after.size == before.size
  require every other in 0..before.size { (after[other] != before[other]) == (other == at) }
  claim (parity_except(taps, after, i, world) != parity_except(taps, before, i, world))
    == (at < taps.size and taps[at].bit(i, world))

  if taps.size > 0 {
    toggled_parity(taps[..taps.size - 1], before, after, at, i, world)
  }
}
