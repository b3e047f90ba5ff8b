// Decides whether one expression gives back the input that another was applied to.

import ./direct { are_tied, is_always, is_direct, is_direct_at, is_direct_from }
import ./expr { Expr }
import ./lemmas { have_same_values, ignores_other_words, same_parts }
import ./meaning {
  WordBit, World, bit_of, has_name, has_same_value, has_word, has_word_width, is_equivalent,
  is_valid, is_well_formed, is_within, width_from, width_of, words_match,
}
import ./probing { cleared, input_of, probe, with_only }
import ./signal { Signal }
import ./tracer
import ./unused
import ./widths { Refusal, Widths, blames_a_mismatch, blames_a_word, is_justified, lists_words }
import ./wiring { Wiring }

// `no` has a bit of the input that comes back wrong for some value. `unknown` has one that comes
// back through an opaque operation, so that it may or may not be right.
pub type Verdict = yes | no(Int) | unknown(Int)

pub type UndoRefusal =
  | in_forward(Refusal)
  | in_backward(Refusal)
  | input_not_in_forward(Text)
  | output_not_in_backward(Text)
  | input_in_backward(Text)         // It could then return the input without undoing anything.
  | result_width_differs(Int, Int)  // The input's width, and that of the backward expression.

pub UndoRefusal is Shown {
  fn text(self) -> Text {
    match self {
      :in_forward(refusal) => "in the forward expression, {refusal}"
      :in_backward(refusal) => "in the backward expression, {refusal}"
      :input_not_in_forward(name) => "the forward expression has no word {name}"
      :output_not_in_backward(name) => "the backward expression has no word {name}"
      :input_in_backward(name) => "the backward expression reads the input {name} directly"
      :result_width_differs(input, result) => {
        "the input has width {input}, but the backward expression has width {result}"
      }
    }
  }
}

// Whether `backward` can be run on the result of `forward`, and compared with its input.
pub spec fn fit_together(backward: Expr, forward: Expr, input: Text, output: Text) -> Bool {
  is_valid(forward)
    and can_follow(backward, forward, output)
    and has_word(forward, input, width_of(backward))
    and has_name(backward, output)
    and (input == output or not has_name(backward, input))
}

// Whether `backward` is valid, and each of its words is as wide as what `forward` leaves in it.
pub spec fn can_follow(backward: Expr, forward: Expr, output: Text) -> Bool {
  is_valid(backward) and every name: Text {
    every width: Int {
      not leaves(forward, output, name, width) or has_word_width(backward, name, width)
    }
  }
}

// Whether there's such a word once the result of `forward` has been put in `output`.
pub spec fn leaves(forward: Expr, output: Text, name: Text, width: Int) -> Bool {
  if name == output { width == width_of(forward) } else { has_word(forward, name, width) }
}

// Whether what the refusal says is so.
pub spec fn UndoRefusal.is_true_of(
  self,
  backward: Expr,
  forward: Expr,
  input: Text,
  output: Text,
) -> Bool {
  match self {
    :in_forward(refusal) => is_justified(refusal, forward)
    :in_backward(refusal) => is_justified_after(refusal, backward, forward, output)
    :input_not_in_forward(name) => name == input and not has_name(forward, input)
    :output_not_in_backward(name) => name == output and not has_name(backward, output)
    :input_in_backward(name) => name == input and input != output and has_name(backward, input)
    :result_width_differs(wanted, found) => {
      has_word(forward, input, wanted) and found == width_of(backward) and found != wanted
    }
  }
}

// This is `is_justified`, except that a word's other width may come from `forward`.
pub spec fn is_justified_after(
  refusal: Refusal,
  backward: Expr,
  forward: Expr,
  output: Text,
) -> Bool {
  if refusal.problem is :word_width_differs(name, elsewhere, _) {
    is_well_formed(backward)
      and blames_a_word(refusal, backward)
      and (has_word(backward, name, elsewhere) or leaves(forward, output, name, elsewhere))
  } else {
    blames_a_mismatch(refusal, backward)
  }
}

// Whether `after` is `before`, except that the word `name` holds what `value` was there.
pub spec fn is_assignment(before: World, name: Text, value: Expr, after: World) -> Bool {
  after.results == before.results
    and (every i in 0..width_of(value) {
      after.words.has(WordBit { name, index: i }) == bit_of(value, i, before)
    })
    and every bit: WordBit {
      bit.name == name or after.words.has(bit) == before.words.has(bit)
    }
}

// Whether working out `forward` and then `backward` always gives all of the word `input`.
pub spec fn always_restores(backward: Expr, forward: Expr, input: Text, output: Text) -> Bool {
  has_word_width(forward, input, width_of(backward)) and every before: World {
    every after: World {
      if is_assignment(before, output, forward, after) {
        every i in 0..width_of(backward) {
          bit_of(backward, i, after) == before.words.has(WordBit { name: input, index: i })
        }
      }
    }
  }
}

// Whether some input comes back with this bit wrong, whatever the opaque operations do.
pub spec fn can_lose(backward: Expr, forward: Expr, input: Text, output: Text, bit: Int) -> Bool {
  0 <= bit < width_of(backward) and every world: World {
    any before: World {
      before.results == world.results and is_lost_in(before, backward, forward, input, output, bit)
    }
  }
}

pub spec fn is_lost_in(
  before: World,
  backward: Expr,
  forward: Expr,
  input: Text,
  output: Text,
  bit: Int,
) -> Bool {
  opaque

  bit_of(backward, bit, assigned(before, output, forward))
    != before.words.has(WordBit { name: input, index: bit })
}

// Whether the bit takes an opaque step, and each bit that takes none always comes back.
pub spec fn is_left_open(
  backward: Expr,
  forward: Expr,
  input: Text,
  output: Text,
  bit: Int,
) -> Bool {
  0 <= bit < width_of(backward)
    and (not is_direct(forward)
      or (not is_direct_at(backward, bit) and every i in 0..width_of(backward) {
        every before: World {
          not is_direct_at(backward, i)
            or not is_lost_in(before, backward, forward, input, output, i)
        }
      }))
}

// The world in which the word `name` has been given a value.
pub spec fn assigned(before: World, name: Text, value: Expr) -> World {
  opaque

  claim is_assignment(before, name, value, result)
  claim every bit in result.words { bit.name != name or 0 <= bit.index < width_of(value) }

  others = before.words.filter(bit => bit.name != name)
  World {
    words: others + ones_below(width_of(value), before, name, value),
    results: before.results,
  }
}

pub spec fn ones_below(count: Int, world: World, name: Text, value: Expr) -> List<WordBit> {
  claim every bit: WordBit {
    result.has(bit)
      == (bit.name == name and 0 <= bit.index < count and bit_of(value, bit.index, world))
  }

  if count <= 0 { return [] }
  lower = ones_below(count - 1, world, name, value)
  if bit_of(value, count - 1, world) { lower + [WordBit { name, index: count - 1 }] } else { lower }
}

pub fn undoes(backward: Expr, forward: Expr, input: Str, output: Str) -> Verdict fails UndoRefusal {
  claim succeeds == fit_together(backward, forward, input, output)
  claim if fails refusal { refusal.is_true_of(backward, forward, input, output) }
  claim if succeeds and result is :yes { always_restores(backward, forward, input, output) }
  claim if succeeds and result is :no(bit) { can_lose(backward, forward, input, output, bit) }
  claim if succeeds and result is :unknown(bit) {
    is_left_open(backward, forward, input, output, bit)
  }

  forward_widths = widths.check(forward) catch refusal { fail :in_forward(refusal) }
  backward_widths = check_backward(
    backward,
    forward_widths,
    output,
    proof_only(forward),
  ) catch refusal {
    fail :in_backward(refusal)
  }

  width = forward_widths.words.get(input) else fail :input_not_in_forward(input)
  if not backward_widths.words.has(output) { fail :output_not_in_backward(output) }
  prove if backward_widths.words.get(input) is some(found) { has_word(backward, input, found) }
  prove if backward_widths.words.get(output) is some(found) { has_word(backward, output, found) }
  if input != output and backward_widths.words.has(input) { fail :input_in_backward(input) }
  if backward_widths.width != width { fail :result_width_differs(width, backward_widths.width) }

  compare(backward, forward, input, output, forward_widths.words, width)
}

fn compare(
  backward: Expr,
  forward: Expr,
  input: Str,
  output: Str,
  words: Map<Text, Int>,
  width: Int,
) -> Verdict {
  proved require fit_together(backward, forward, input, output)
  proved require lists_words(words, forward) and width == width_of(backward)
  claim if result is :yes { always_restores(backward, forward, input, output) }
  claim if result is :no(bit) { can_lose(backward, forward, input, output, bit) }
  claim if result is :unknown(bit) { is_left_open(backward, forward, input, output, bit) }

  difference = substituted(backward, output, shortened(forward)).bit_xor(:word(input, width))
  prove words_match(difference, difference)
  prove every before: World {
    every i in 0..width {
      bit_of(difference, i, before) == is_lost_in(before, backward, forward, input, output, i)
    }
  }

  prove not is_direct(forward)
    or every i in 0..width { not is_direct_at(backward, i) or is_direct_at(difference, i) }
  wiring = tracer.trace(difference).wiring
  verdict = judge(wiring)
  prove every bit in 0..width {
    if verdict == :no(bit) { can_lose(backward, forward, input, output, bit) }
  } by {
    can_be_one(wiring, bit, difference)
  }

  if verdict is not :unknown(_) { return verdict }
  prove every before: World {
    every i in 0..width {
      not is_direct_at(difference, i) or not bit_of(difference, i, before)
    }
  }

  // No operation can bring back a bit that was dropped, however opaque it is.
  dropped = unused.find(forward, words)
  bits = dropped.first_where(bits => bits.word == input) else return verdict

  proof dropped_bit_is_lost(backward, forward, input, output, bits.low)
  :no(bits.low)
}

// Its word `output` has to be as wide as the forward result, and its others as they are there.
fn check_backward(backward: Expr, known: Widths, output: Str, forward: ProofOnly<Expr>) -> Widths {
  proved require known.width == width_of(forward) and lists_words(known.words, forward)
  claim succeeds == can_follow(backward, forward, output)
  claim if succeeds {
    result.width == width_of(backward) and lists_words(result.words, backward)
  }

  claim if fails refusal { is_justified_after(refusal, backward, forward, output) }

  // A word is only blamed if nothing else is wrong.
  _ = widths.checked_width(backward)
  var words = copy known.words
  words[output] = known.width

  widths.collect_words(backward, edit words) catch refusal {
    prove refusal.problem is :word_width_differs(name, elsewhere, here)
      and has_word(backward, name, here)
      and not has_word_width(backward, name, elsewhere)
      and (has_word(backward, name, elsewhere) or leaves(forward, output, name, elsewhere))
    fail refusal
  }

  widths.check(backward)
}

// The forward expression is traced once for each place that reads it, so a short one saves time.
// One with opaque operations is left alone, so that they still match those in the backward one.
fn shortened(forward: Expr) -> Expr {
  proved require is_well_formed(forward)
  claim is_well_formed(result) and is_equivalent(result, forward) and is_within(result, forward)
  claim not is_direct(forward) or is_direct(result)

  traced = tracer.trace(forward)
  if traced.wiring.is_plain() { traced.form().expr } else { forward }
}

// Puts `value` in place of each word that's called `name`.
fn substituted(expr: Expr, name: Str, value: Expr) -> Expr {
  proved require is_well_formed(expr)
    and is_well_formed(value)
    and has_word_width(expr, name, width_of(value))
  claim is_well_formed(result) and width_of(result) == width_of(expr)
  claim has_words_from(result, expr, name, value)
  claim not is_direct(value) or stays_direct(result, expr)
  claim every before: World {
    every after: World {
      if is_assignment(before, name, value, after) { has_same_value(result, before, expr, after) }
    }
  }

  match expr {
    :word(found, _) => if found == name { copy value } else { expr }
    :constant(_, _) => expr
    :invert(operand) => substituted(operand, name, value).bit_not()
    :bitwise(operator, left, right) => {
      first = substituted(left, name, value)
      second = substituted(right, name, value)
      proof same_relations(first, left, second, right, name, value)
      :bitwise(operator, Frozen.of(first), Frozen.of(second))
    }
    :shift(kind, operand, amount) =>
      :shift(kind, Frozen.of(substituted(operand, name, value)), amount)
    :slice(operand, low, width) => substituted(operand, name, value).bits(low, width)
    :concat(parts) => :concat(Frozen.of(substituted_each(parts, name, value)))
    :extend(kind, operand, width) =>
      :extend(kind, Frozen.of(substituted(operand, name, value)), width)
    :opaque(operation, operands, width) => {
      :opaque(operation, Frozen.of(substituted_each(operands, name, value)), width)
    }
  }
}

fn substituted_each(exprs: [Expr], name: Str, value: Expr) -> List<Expr> {
  proved require is_well_formed(value)
  proved require every expr in exprs {
    is_well_formed(expr) and has_word_width(expr, name, width_of(value))
  }

  claim result.size == exprs.size and width_from(result, 0) == width_from(exprs, 0)
  claim every expr in result { is_well_formed(expr) }
  claim every at, expr in exprs { has_words_from(result[at], expr, name, value) }
  claim if is_direct(value) {
    every i in 0..width_from(exprs, 0) {
      not is_direct_from(exprs, 0, i) or is_direct_from(result, 0, i)
    }
  } by {
    parts_stay_direct(result, exprs, 0)
  }

  claim every before: World {
    every after: World {
      if is_assignment(before, name, value, after) {
        have_same_values(result, before, exprs, after, 0)
      }
    }
  }

  results = exprs.map(expr => substituted(expr, name, value))
  prove every before: World {
    every after: World {
      if is_assignment(before, name, value, after) {
        have_same_values(results, before, exprs, after, 0)
      }
    }
  } by {
    // Without this step, the search takes a long time.
    prove every at in 0..exprs.size { has_same_value(results[at], before, exprs[at], after) }
    same_parts(results, before, exprs, after, 0)
  }

  results
}

// `difference` has a one wherever the round trip differs from the input.
fn judge(difference: Wiring) -> Verdict {
  claim if result is :unknown(bit) {
    0 <= bit < difference.width
      and not difference.reads_words_at(bit)
      and every i in 0..difference.width {
        not difference.reads_words_at(i) or difference.signal_at(i) == Signal.fixed(false)
      }
  }

  claim if result is :no(bit) {
    0 <= bit < difference.width
      and difference.reads_words_at(bit)
      and difference.signal_at(bit) != Signal.fixed(false)
  }

  claim if result is :yes {
    every world: World {
      every i in 0..difference.width { not difference.bit(i, world) }
    }
  }

  var verdict: Verdict = :yes
  for at, run in difference.runs {
    invariant verdict is not :yes
      or every done in 0..at { difference.runs[done].signal == Signal.fixed(false) }

    invariant verdict is not :no(_)
    invariant verdict is not :unknown(bit)
      or (0 <= bit < difference.width and not difference.reads_words_at(bit))
    invariant every done in 0..at {
      not difference.runs[done].signal.reads_words()
        or difference.runs[done].signal == Signal.fixed(false)
    }

    if run.signal == Signal.fixed(false) { continue }

    // Taps that are left haven't canceled, so if they all read words, some input makes this a one.
    if run.signal.taps.all(tap => tap.source.expr is :word(_, _)) { return :no(run.low) }
    if verdict is :yes { verdict = :unknown(run.low) }
  }

  verdict
}

// Whether each word of `made` is in `value`, or is in `expr` and isn't the one that was replaced.
spec fn has_words_from(made: Expr, expr: Expr, name: Text, value: Expr) -> Bool {
  every other: Text {
    every width: Int {
      not has_word(made, other, width)
        or has_word(value, other, width)
        or (other != name and has_word(expr, other, width))
    }
  }
}

// A bit that's flipped is a one when all the inputs are zeros. Any other is when one tap's is set.
proof fn can_be_one(wiring: Wiring, i: Int, scope: Expr) {
  require wiring.is_reduced(), wiring.is_within(scope), words_match(scope, scope)
  require 0 <= i < wiring.width,
    wiring.reads_words_at(i),
    wiring.signal_at(i) != Signal.fixed(false)
  claim every world: World {
    any before: World { before.results == world.results and wiring.bit(i, before) }
  } by {
    spec signal = wiring.signal_at(i)
    probe(signal, i, scope, world)

    // These are the inputs that show it.
    if signal.is_flipped {
      prove wiring.bit(i, cleared(world))
    } else {
      prove wiring.bit(i, with_only(input_of(signal.taps[0], i), world))
    }
  }
}

// Two inputs that differ in the bit get the same answer, so it's wrong for one of them.
proof fn dropped_bit_is_lost(backward: Expr, forward: Expr, input: Text, output: Text, index: Int) {
  spec bit = WordBit { name: input, index }

  require fit_together(backward, forward, input, output), 0 <= index < width_of(backward)
  require every world: World {
    has_same_value(forward, cleared(world), forward, with_only(bit, world))
  }

  claim can_lose(backward, forward, input, output, index)

  prove every world: World {
    is_lost_in(cleared(world), backward, forward, input, output, index)
      or is_lost_in(with_only(bit, world), backward, forward, input, output, index)
  } by {
    spec here = assigned(cleared(world), output, forward)
    spec there = assigned(with_only(bit, world), output, forward)
    ignores_other_words(backward, input, here, there)
  }
}

spec fn stays_direct(made: Expr, expr: Expr) -> Bool {
  every i in 0..width_of(expr) { not is_direct_at(expr, i) or is_direct_at(made, i) }
}

spec fn stands_for(made: Expr, expr: Expr, name: Text, value: Expr) -> Bool {
  every before: World {
    has_same_value(made, before, expr, assigned(before, name, value))
  }
}

// Bits that are fixed or tied for every input still are when a word is given a value.
proof fn same_relations(a: Expr, left: Expr, b: Expr, right: Expr, name: Text, value: Expr) {
  require stands_for(a, left, name, value),
    stands_for(b, right, name, value),
    width_of(left) == width_of(right)
  claim every i in 0..width_of(left) {
    every bit: Bool {
      (not is_always(left, i, bit) or is_always(a, i, bit))
        and (not is_always(right, i, bit) or is_always(b, i, bit))
        and (not are_tied(left, right, i, bit) or are_tied(a, b, i, bit))
    }
  }
}

proof fn parts_stay_direct(made: [Expr], exprs: [Expr], at: Int) {
  require made.size == exprs.size, 0 <= at <= exprs.size
  require every j in 0..exprs.size {
    width_of(made[j]) == width_of(exprs[j]) and stays_direct(made[j], exprs[j])
  }

  decreases exprs.size - at
  claim every i in 0..width_from(exprs, at) {
    not is_direct_from(exprs, at, i) or is_direct_from(made, at, i)
  }

  if at < exprs.size { parts_stay_direct(made, exprs, at + 1) }
}
