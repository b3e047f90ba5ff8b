// The map of where each bit comes from. It's kept as runs of neighboring bits, so the work that an
// operation takes depends on how many runs there are, and not on the width.

import big { Nat }
import ./expr { Bitwise, Expr, Extension, Shift, is_set }
import ./form { Form, scrambled }
import ./meaning { World, applied, bit_of, has_one, shifted_index, width_of }
import ./signal { Cell, Signal, same_signal }

// Covers the positions from `low` up to, but not including, `high`.
pub data Run { low: Int, high: Int, signal: Signal }

// A long run's bits aren't spelled out in a constant.
pub fn Run.is_long(self) -> Bool { @high - @low > 64 }

// The runs go from the lowest bit up. Each is as long as it can be, given those below it, and a run
// of one bit has repeated taps just if it's a sum. So two plain wirings with the same bits have
// the same runs.
pub type Wiring { pub readonly width: Int, pub readonly runs: List<Run> }
  claim tiles(@runs, @width)
  claim are_joined(@runs)

// Whether the runs cover the positions from 0 up to `width`, in order, with no gap or overlap.
pub spec fn tiles(runs: [Run], width: Int) -> Bool {
  (if runs.size == 0 { width == 0 } else { runs[0].low == 0 and runs[runs.size - 1].high == width })
    and (every at in 0..runs.size { 0 <= runs[at].low < runs[at].high <= width })
    and (every at in 1..runs.size { runs[at - 1].high == runs[at].low })
    and every at in 0..runs.size {
      every earlier in 0..at { runs[earlier].high <= runs[at].low }
    }
}

pub spec fn are_joined(runs: [Run]) -> Bool {
  (every run in runs {
    run.high - run.low > 1
      or every tap in run.signal.taps { tap.is_repeated == run.signal.is_sum() }
  })
    and every at in 1..runs.size {
      not runs[at - 1].could_take(runs[at].signal.cell(runs[at].low))
    }
}

// Whether the run could go on with this cell. A run of one bit could also repeat that bit.
pub spec fn Run.could_take(self, next: Cell) -> Bool {
  next == @signal.cell(@high) or (@high - @low == 1 and next == @signal.cell(@low))
}

// Which run covers position `i`.
pub spec fn run_at(runs: [Run], i: Int) -> Int {
  claim if runs.size > 0 { 0 <= result < runs.size }
  claim if result > 0 { result < runs.size and runs[result].low <= i }
  claim every later in result + 1..runs.size { i < runs[later].low }

  top = runs.size - 1
  if top <= 0 or runs[top].low <= i { top } else { run_at(runs[..top], i) }
}

pub spec fn Wiring.signal_at(self, i: Int) -> Signal {
  if @runs.size > 0 { @runs[run_at(@runs, i)].signal } else { Signal.fixed(false) }
}

pub spec fn Wiring.bit(self, i: Int, world: World) -> Bool { @signal_at(i).bit(i, world) }

pub spec fn Wiring.cell(self, i: Int) -> Cell { @signal_at(i).cell(i) }

pub spec fn Wiring.is_within(self, scope: Expr) -> Bool {
  every i in 0..@width { @cell(i).is_within(scope) }
}

pub spec fn Wiring.is_reduced(self) -> Bool {
  every i in 0..@width { @cell(i).is_reduced() }
}

// Whether bit `i` doesn't come from an opaque operation.
pub spec fn Wiring.reads_words_at(self, i: Int) -> Bool { @cell(i).reads_words() }

pub spec fn Wiring.reads_words(self) -> Bool {
  every i in 0..@width { @reads_words_at(i) }
}

// Whether it reads each word that's in the form.
pub spec fn Wiring.has_words_of(self, form: Form) -> Bool {
  every scope: Expr { not @is_within(scope) or form.is_within(scope) }
}

// Whether an expression has the same width and bits as this wiring, for every input.
pub spec fn Wiring.describes(self, expr: Expr) -> Bool {
  width_of(expr) == @width and every world: World {
    every i in 0..@width { bit_of(expr, i, world) == @bit(i, world) }
  }
}

// Whether it has the same bits in both worlds.
pub spec fn Wiring.agrees(self, here: World, there: World) -> Bool {
  every i in 0..@width { @bit(i, here) == @bit(i, there) }
}

// How many bits the first `count` runs have.
pub spec fn Wiring.width_below(self, count: Int) -> Int {
  if 0 <= count < @runs.size { @runs[count].low } else { @width }
}

// A run's signal gives the bits at its positions.
pub proof fn read_run(wiring: Wiring, at: Int) {
  require 0 <= at < wiring.runs.size

  spec run = wiring.runs[at]
  claim every world: World {
    every i in run.low..run.high { wiring.bit(i, world) == run.signal.bit(i, world) }
  }
}

// The runs read nothing that the cells don't.
pub proof fn runs_are_within(wiring: Wiring) {
  claim not wiring.reads_words() or every run in wiring.runs { run.signal.reads_words() }
  claim every scope: Expr {
    if wiring.is_within(scope) {
      every run in wiring.runs { run.signal.is_within(scope) }
    }
  }

  prove every run in wiring.runs { run.signal.cell(run.low) == wiring.cell(run.low) }
}

// Every position is in the run that `run_at` names.
pub proof fn is_covered(wiring: Wiring) {
  claim every i in 0..wiring.width {
    0 <= run_at(wiring.runs, i) < wiring.runs.size
      and wiring.runs[run_at(wiring.runs, i)].low <= i < wiring.runs[run_at(wiring.runs, i)].high
  }
}

pub fn Wiring.empty() -> Wiring { Wiring { width: 0, runs: [] } }

// Has each of the source's bits in its own place.
pub fn Wiring.of(take source: Form) -> Wiring {
  claim result.width == old source.width
  claim every i in 0..result.width { result.cell(i) == Cell.of(old source, i) }
  claim every world: World {
    every i in 0..result.width { result.bit(i, world) == (old source).bit(i, world) }
  }

  width = source.width
  var wiring = Wiring.empty()
  wiring.fill_to(width, Signal.of(source))
  wiring
}

pub fn Wiring.constant(value: Nat, width: Int) -> Wiring {
  claim result.width == width
  claim every i in 0..width { result.cell(i).pins.size == 0 }
  claim every world: World {
    every i in 0..width { result.bit(i, world) == has_one(value.limbs, i) }
  }

  var wiring = Wiring.empty()
  for done in 0..min(width, 64 * value.limbs.size) {
    invariant wiring.width == done
    invariant every i in 0..done { wiring.cell(i).pins.size == 0 }

    wiring.fill_to(done + 1, Signal.fixed(is_set(value, done)))
  }

  wiring.fill_to(width, Signal.fixed(false))
  wiring
}

// Whether it only moves, flips or fixes the bits of words.
pub fn Wiring.is_plain(self) -> Bool { @runs.all(run => run.signal.is_plain()) }

// Adds bits on top until the width is `high`. This is the only way that runs are made. It joins
// them just as if the bits had come one at a time, whatever stretches they came in.
pub fn Wiring.fill_to(edit self, high: Int, take signal: Signal) {
  require high >= @width
  claim @width == high
  claim every i in 0..old @width { @cell(i) == (old self).cell(i) }
  claim every i in old @width..high { @cell(i) == (old signal).cell(i) }
  claim every world: World {
    every i in 0..old @width { @bit(i, world) == (old self).bit(i, world) }
  }

  claim every world: World {
    every i in old @width..high { @bit(i, world) == (old signal).bit(i, world) }
  }

  var low = @width
  if low == high { return }
  @width = high

  if edit @runs.last() is some(last) {
    if last.high - last.low == 1
        and not last.signal.agrees_at(signal, low)
        and last.signal.leads_to(last.low, signal, low) {
      other_way = one_bit(last.signal, last.low, not last.signal.is_sum())
      if other_way.agrees_at(signal, low) { last.signal = other_way }
    }

    prove if last.signal.cell(low) == signal.cell(low)
        and last.signal.cell(low + 1) == signal.cell(low + 1) {
      last.signal == signal
    } by {
      // Two neighboring cells decide a signal.
      same_signal(last.signal, signal, low)
    }

    if last.signal == signal { low = high } else if last.signal.agrees_at(signal, low) { low += 1 }

    last.high = low
  }

  if high - low == 1 {
    @runs.push(Run { low, high, signal: one_bit(signal, low, signal.is_sum()) })
  } else if low < high {
    @runs.push(Run { low, high, signal })
  }
}

// Adds the bits from `low` up to `high` of another wiring on top.
pub fn Wiring.append(edit self, other: Wiring, low: Int, high: Int) {
  require 0 <= low <= high <= other.width
  claim @width == old @width + high - low
  claim every i in 0..old @width { @cell(i) == (old self).cell(i) }
  claim every i in old @width..@width { @cell(i) == other.cell(i - old @width + low) }
  claim every world: World {
    every i in 0..old @width { @bit(i, world) == (old self).bit(i, world) }
  }

  claim every world: World {
    every i in old @width..@width { @bit(i, world) == other.bit(i - old @width + low, world) }
  }

  distance = @width - low
  var done = low, at = other.find_run(low)
  while done < high {
    invariant low <= done <= high and @width == done + distance and at >= 0
    invariant done == high
      or (at < other.runs.size and other.runs[at].low <= done < other.runs[at].high)

    run = other.runs[at]
    done = min(run.high, high)
    @fill_to(done + distance, run.signal.moved(distance))
    at += 1
  }
}

// Returns which run covers a position, or the number of runs if it's past them all.
fn Wiring.find_run(self, position: Int) -> Int {
  claim result >= 0
  claim if 0 <= position < @width {
    result < @runs.size and @runs[result].low <= position < @runs[result].high
  }

  @runs.partition_point(run => run.high <= position)
}

// The run that covers a position.
pub fn Wiring.run_of(self, position: Int) -> read Run {
  require 0 <= position < @width
  claim result.low <= position < result.high <= @width
  claim every i in result.low..result.high { result.signal == @signal_at(i) }

  @runs[@find_run(position)]
}

// Repeats the top bit, or a zero.
fn Wiring.padding(self, kind: Extension) -> Signal {
  claim every i: Int {
    result.cell(i) == if kind is :sign { @cell(@width - 1) } else { Cell.fixed(false) }
  }

  claim every world: World {
    every i: Int {
      result.bit(i, world) == (kind is :sign and @bit(@width - 1, world))
    }
  }

  match kind {
    :zero => Signal.fixed(false)
    :sign => @runs[@runs.size - 1].signal.held_at(@width - 1)
  }
}

pub fn Wiring.sliced(self, low: Int, width: Int) -> Wiring {
  claim result.width == width and 0 <= low and low + width <= @width
  claim every i in 0..width { result.cell(i) == @cell(low + i) }
  claim every world: World {
    every i in 0..width { result.bit(i, world) == @bit(low + i, world) }
  }

  var wiring = Wiring.empty()
  wiring.append(self, low, low + width)
  wiring
}

pub fn Wiring.extended(self, kind: Extension, width: Int) -> Wiring {
  claim result.width == width
  claim every i in 0..width {
    result.cell(i)
      == if i < @width or kind is :sign { @cell(min(i, @width - 1)) } else { Cell.fixed(false) }
  }

  claim every world: World {
    every i in 0..width {
      result.bit(i, world) == ((i < @width or kind is :sign) and @bit(min(i, @width - 1), world))
    }
  }

  var wiring = copy self
  wiring.fill_to(width, @padding(kind))
  wiring
}

pub fn Wiring.inverted(self) -> Wiring {
  claim result.width == @width
  claim every i in 0..@width { result.cell(i) == @cell(i).inverted() }
  claim every world: World {
    every i in 0..@width { result.bit(i, world) != @bit(i, world) }
  }

  var wiring = Wiring.empty()
  for at, run in @runs {
    invariant wiring.width == @width_below(at)
    invariant every i in 0..wiring.width { wiring.cell(i) == @cell(i).inverted() }
    invariant every world: World {
      every i in 0..wiring.width { wiring.bit(i, world) != @bit(i, world) }
    }

    wiring.fill_to(run.high, run.signal.inverted())
  }

  wiring
}

pub fn Wiring.shifted(self, kind: Shift, amount: Int) -> Wiring {
  require amount >= 0, @width >= 1
  claim result.width == @width
  claim every i in 0..@width {
    index = shifted_index(kind, amount, @width, i)
    result.cell(i) == if 0 <= index < @width { @cell(index) } else { Cell.fixed(false) }
  }

  claim every world: World {
    every i in 0..@width {
      index = shifted_index(kind, amount, @width, i)
      result.bit(i, world) == (0 <= index < @width and @bit(index, world))
    }
  }

  distance = if kind.is_rotation { amount % @width } else { min(amount, @width) }
  var wiring = Wiring.empty()
  match kind {
    :left => {
      wiring.fill_to(distance, @padding(:zero))
      wiring.append(self, 0, @width - distance)
    }
    :right | :right_signed => {
      wiring.append(self, distance, @width)
      wiring.fill_to(@width, @padding(if kind is :right { :zero } else { :sign }))
    }
    :rotate_left | :rotate_right => {
      cut = if kind is :rotate_left { @width - distance } else { distance }
      wiring.append(self, cut, @width)
      wiring.append(self, 0, cut)
    }
  }

  wiring
}

// Has a one wherever the signal passes a test. It spells out each bit but those of a long top run,
// so callers first see whether `mask_size` is worth it.
pub fn Wiring.mask(self, passes: fn(Signal) -> Bool) -> Form {
  claim result.width == @width and result.is_direct()
  claim every scope: Expr { result.is_within(scope) }
  claim every world: World {
    every i in 0..@width { result.bit(i, world) == passes(@signal_at(i)) }
  }

  // A constant's top zeros cost nothing, so a long run of ones there is written as their inverse.
  is_inverted = @has_long_top() and passes(@runs[@runs.size - 1].signal)
  spelled = if @has_long_top() { @runs.size - 1 } else { @runs.size }

  var bits = List<Bool>()
  for at, run in @runs[..spelled] {
    invariant bits.size == @width_below(at)
    invariant every i in 0..bits.size { bits[i] == (passes(@signal_at(i)) != is_inverted) }

    bits.grow_by(run.high - run.low, passes(run.signal) != is_inverted)
  }

  form = Form.constant(bits).extended(:zero, @width)
  if is_inverted { form.inverted() } else { form }
}

// The largest that a mask's size can be.
pub fn Wiring.mask_size(self) -> Int {
  if @has_long_top() { @runs[@runs.size - 1].low.ceil_div(64) + 1 } else { @width.ceil_div(64) }
}

fn Wiring.has_long_top(self) -> Bool { @runs.size > 1 and @runs[@runs.size - 1].is_long() }

// A stretch of positions over which two wirings each have one signal.
pub data Overlap { low: Int, high: Int, left: Signal, right: Signal }

// Whether an overlap's signals give these wirings' bits at its positions.
pub spec fn Overlap.is_of(self, left: Wiring, right: Wiring) -> Bool {
  (every i in @low..@high {
    @left.cell(i) == left.cell(i) and @right.cell(i) == right.cell(i)
  })
    and every world: World {
      every i in @low..@high {
        @left.bit(i, world) == left.bit(i, world) and @right.bit(i, world) == right.bit(i, world)
      }
    }
}

// Where the first `count` overlaps end.
pub spec fn end_of(overlaps: [Overlap], count: Int) -> Int {
  if 0 < count <= overlaps.size { overlaps[count - 1].high } else { 0 }
}

// Lines two wirings up. In an overlap, taps that read the same bit anywhere are equal.
pub fn Wiring.overlaps(self, other: Wiring) -> List<Overlap> {
  require @width == other.width
  claim end_of(result, result.size) == @width
  claim every at, part in result {
    part.low == end_of(result, at) and part.low < part.high <= @width and part.is_of(self, other)
  }

  claim every part in result {
    every i in part.low..part.high { part.left.lines_up_with(part.right, i) }
  }

  var overlaps = List<Overlap>(), low = 0, left_at = 0, right_at = 0
  while low < @width {
    invariant low == @width
      or (left_at < @runs.size and @runs[left_at].low <= low < @runs[left_at].high)
    invariant low == @width
      or (right_at < other.runs.size
        and other.runs[right_at].low <= low < other.runs[right_at].high)

    left = @runs[left_at]
    right = other.runs[right_at]
    high = low + left.signal.clear_width(right.signal, low, min(left.high, right.high) - low)
    overlaps.push(overlap(low, high, left.signal, right.signal))

    low = high
    if left.high == high { left_at += 1 }
    if right.high == high { right_at += 1 }
  }

  overlaps
}

// Returns none if an `&` or an `|` meets unrelated bits anywhere.
pub fn Wiring.combined(self, operator: Bitwise, other: Wiring) -> Wiring? {
  claim if result is some(wiring) {
    wiring.width == @width and every world: World {
      every i in 0..@width {
        wiring.bit(i, world) == applied(operator, @bit(i, world), other.bit(i, world))
      }
    }
  }

  claim every scope: Expr {
    if result is some(wiring) and @is_within(scope) and other.is_within(scope) {
      wiring.is_within(scope)
    }
  }

  var wiring = Wiring.empty()
  overlaps = @overlaps(other)
  for at, part in overlaps {
    invariant wiring.width == end_of(overlaps, at)
    invariant every scope: Expr {
      if @is_within(scope) and other.is_within(scope) { wiring.is_within(scope) }
    }

    invariant every world: World {
      every i in 0..wiring.width {
        wiring.bit(i, world) == applied(operator, @bit(i, world), other.bit(i, world))
      }
    }

    signal = try part.left.combined(operator, part.right)
    prove part.left.cell(part.low) == @cell(part.low)
      and part.right.cell(part.low) == other.cell(part.low)
    prove every scope: Expr {
      if @is_within(scope) and other.is_within(scope) { signal.is_within(scope) }
    }

    wiring.fill_to(part.high, signal)
  }

  wiring
}

// Whether each bit has the same taps in both, in any order.
pub fn Wiring.reads_same_bits(self, other: Wiring) -> Bool {
  claim if result {
    @width == other.width and every world: World {
      every i in 0..@width { @bit(i, world) == other.bit(i, world) }
    }
  }

  if self == other { return true }
  if @width != other.width { return false }

  overlaps = @overlaps(other)
  for at, part in overlaps {
    invariant every world: World {
      every i in 0..end_of(overlaps, at) { @bit(i, world) == other.bit(i, world) }
    }

    if part.left.xor(part.right) != Signal.fixed(false) { return false }
  }

  true
}

// Wirings that read the same bits get the same number, and others seldom do. It adds up a term for
// each bit and tap, so it doesn't depend on the order of the taps or on where the runs end.
pub fn Wiring.digest(self) -> u64 {
  var total: u64 = 0
  for run in @runs {
    positions = range_digest(run.low, run.high)
    if run.signal.is_flipped { total = total +% positions }
    for tap in run.signal.taps {
      // How far each bit is from its place in the source.
      distances = if tap.is_repeated {
        range_digest(tap.offset - run.high + 1, tap.offset - run.low + 1)
      } else {
        range_digest(tap.offset, tap.offset + 1) *% u64(run.high - run.low)
      }

      total = total +% tap.source.digest() *% (positions +% 3 *% distances)
    }
  }

  total
}

// The sum of a term for each number from `low` up to `high`. Neighboring ranges add up.
fn range_digest(low: Int, high: Int) -> u64 {
  scrambled(u64.wrap(high)) -% scrambled(u64.wrap(low))
}

fn overlap(low: Int, high: Int, left: Signal, right: Signal) -> Overlap {
  if high - low > 1 { return Overlap { low, high, left, right } }
  is_held = left.is_sum() or right.is_sum()
  Overlap { low, high, left: one_bit(left, low, is_held), right: one_bit(right, low, is_held) }
}

// One bit's taps may all be repeated or all run on. A sum's are held, since they then stay the same
// when the bit is moved, and needn't be copied.
fn one_bit(signal: Signal, position: Int, is_held: Bool) -> Signal {
  if is_held { signal.held_at(position) } else { signal.running_from(position) }
}
