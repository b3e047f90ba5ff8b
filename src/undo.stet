// Decides whether one expression or routine gives back the input that another was applied to.

import ./cone { try_inputs }
import ./direct { is_direct, is_direct_at }
import ./expr { Expr }
import ./meaning { World, bit_of, has_name, has_word, has_word_width, width_of }
import ./operations { Operations }
import ./probing { can_be_one }
import ./round_trip {
  always_restores, can_follow, can_lose, difference_of, dropped_bit_is_lost, fit_together,
  has_input_named, is_justified_after, is_justified_after_routine, is_left_open, is_lost_in, leaves,
  round_trip_writes_out, routines_fit, words_of_trip,
}
import ./routine { Routine }
import ./routine_tracer { trace_difference }
import ./routine_widths { RoutineRefusal, is_justified_in, lists_inputs }
import ./signal { Signal }
import ./substitution { substituted, substitution_holds }
import ./trace_settings { Writing }
import ./trace_state { TraceState }
import ./unused
import ./widths { Refusal, Widths, is_justified, lists_words }
import ./wiring { Wiring }
import ./writing_out { has_input, is_its_result, whole }

// `no` has a bit of the input that comes back wrong for some value. `unknown` has one that may or
// may not be right, since it comes through an `opaque` node, or there's too much to try.
pub type Verdict = yes | no(Int) | unknown(Int)

// Each bit may need its own inputs tried, so that's only done for words of up to this width.
const widest_tried = 1_024

pub type UndoRefusal =
  | in_forward(Refusal)
  | in_backward(Refusal)
  | input_not_in_forward(Text)
  | output_not_in_backward(Text)
  | input_in_backward(Text)         // It could then return the input without undoing anything.
  | result_width_differs(Int, Int)  // The input's width, and that of the backward expression.

pub UndoRefusal is Shown {
  fn text(self) -> Text {
    match self {
      :in_forward(refusal) => "in the forward expression, {refusal}"
      :in_backward(refusal) => "in the backward expression, {refusal}"
      :input_not_in_forward(name) => "the forward expression has no word {name}"
      :output_not_in_backward(name) => "the backward expression has no word {name}"
      :input_in_backward(name) => "the backward expression reads the input {name} directly"
      :result_width_differs(input, result) => {
        "the input has width {input}, but the backward expression has width {result}"
      }
    }
  }
}

// Whether what the refusal says is so.
pub spec fn UndoRefusal.is_true_of(
  self,
  backward: Expr,
  forward: Expr,
  input: Text,
  output: Text,
) -> Bool {
  match self {
    :in_forward(refusal) => is_justified(refusal, forward)
    :in_backward(refusal) => is_justified_after(refusal, backward, forward, output)
    :input_not_in_forward(name) => name == input and not has_name(forward, input)
    :output_not_in_backward(name) => name == output and not has_name(backward, output)
    :input_in_backward(name) => name == input and input != output and has_name(backward, input)
    :result_width_differs(wanted, found) => {
      has_word(forward, input, wanted) and found == width_of(backward) and found != wanted
    }
  }
}

// The same, except that a mismatch also says which part of its routine it's in.
pub type RoutineUndoRefusal =
  | in_forward(RoutineRefusal)
  | in_backward(RoutineRefusal)
  | input_not_in_forward(Text)
  | output_not_in_backward(Text)
  | input_in_backward(Text)
  | result_width_differs(Int, Int)

pub RoutineUndoRefusal is Shown {
  fn text(self) -> Text {
    match self {
      :in_forward(refusal) => "in the forward routine, {refusal}"
      :in_backward(refusal) => "in the backward routine, {refusal}"
      :input_not_in_forward(name) => "the forward routine has no input {name}"
      :output_not_in_backward(name) => "the backward routine has no input {name}"
      :input_in_backward(name) => "the backward routine reads the input {name} directly"
      :result_width_differs(input, result) => {
        "the input has width {input}, but the backward routine has width {result}"
      }
    }
  }
}

pub spec fn RoutineUndoRefusal.is_true_of(
  self,
  backward: Routine,
  forward: Routine,
  input: Text,
  output: Text,
) -> Bool {
  match self {
    :in_forward(refusal) => is_justified_in(refusal, forward)
    :in_backward(refusal) => is_justified_after_routine(refusal, backward, forward, output)
    :input_not_in_forward(name) => name == input and not has_input_named(forward, input)
    :output_not_in_backward(name) => name == output and not has_input_named(backward, output)
    :input_in_backward(name) =>
      name == input and input != output and has_input_named(backward, input)
    :result_width_differs(wanted, found) => {
      has_input(forward, input, wanted) and found == width_of(backward.result) and found != wanted
    }
  }
}

// Whether what the verdict says is so.
pub spec fn Verdict.is_true_of(
  self,
  backward: Expr,
  forward: Expr,
  input: Text,
  output: Text,
) -> Bool {
  match self {
    :yes => always_restores(backward, forward, input, output)
    :no(bit) => can_lose(backward, forward, input, output, bit)
    :unknown(bit) => is_left_open(backward, forward, input, output, bit)
  }
}

pub fn undoes(backward: Expr, forward: Expr, input: Str, output: Str) -> Verdict fails UndoRefusal {
  claim succeeds == fit_together(backward, forward, input, output)
  claim if fails refusal { refusal.is_true_of(backward, forward, input, output) }
  claim if succeeds { result.is_true_of(backward, forward, input, output) }

  forward_widths = widths.check(forward) catch refusal { fail :in_forward(refusal) }
  backward_widths = check_backward(
    backward,
    forward_widths,
    output,
    proof_only(forward),
  ) catch refusal {
    fail :in_backward(refusal)
  }

  prove if backward_widths.words.get(input) is some(found) { has_word(backward, input, found) }
  prove if backward_widths.words.get(output) is some(found) { has_word(backward, output, found) }
  width = check_fit(backward_widths, forward_widths, input, output) catch misfit {
    fail misfit.of_expressions()
  }

  (backward_routine, forward_routine) = (Routine.of(backward), Routine.of(forward))
  proof is_its_result(forward_routine)
  proof is_its_result(backward_routine)
  compare(backward_routine, forward_routine, input, output, forward_widths.words, width, :trees)
}

pub fn routine_undoes(backward: Routine, forward: Routine, input: Str, output: Str) -> Verdict
    fails RoutineUndoRefusal {
  claim succeeds == routines_fit(backward, forward, input, output)
  claim if fails refusal { refusal.is_true_of(backward, forward, input, output) }
  claim if succeeds {
    result.is_true_of(whole(backward), whole(forward), input, output)
  }

  forward_widths = routine_widths.check(forward) catch refusal { fail :in_forward(refusal) }
  var given = copy forward_widths.words
  given[output] = forward_widths.width
  backward_widths = routine_widths.check_given(backward, given) catch refusal {
    fail :in_backward(refusal)
  }

  prove if backward_widths.words.get(input) is some(found) { has_input(backward, input, found) }
  prove if backward_widths.words.get(output) is some(found) { has_input(backward, output, found) }
  width = check_fit(backward_widths, forward_widths, input, output) catch misfit {
    fail misfit.of_routines()
  }

  compare(backward, forward, input, output, forward_widths.words, width, :only_operations)
}

// Why two valid expressions, or two valid routines, can't make a round trip.
type Misfit =
  | input_not_in_forward(Text)
  | output_not_in_backward(Text)
  | input_in_backward(Text)
  | result_width_differs(Int, Int)

// Returns the width of `input`.
fn check_fit(backward: Widths, forward: Widths, input: Str, output: Str) -> Int fails Misfit {
  width = forward.words.get(input) else fail :input_not_in_forward(input)
  if not backward.words.has(output) { fail :output_not_in_backward(output) }
  if input != output and backward.words.has(input) { fail :input_in_backward(input) }
  if backward.width != width { fail :result_width_differs(width, backward.width) }
  width
}

fn Misfit.of_expressions(self) -> UndoRefusal {
  match self {
    :input_not_in_forward(name) => :input_not_in_forward(name)
    :output_not_in_backward(name) => :output_not_in_backward(name)
    :input_in_backward(name) => :input_in_backward(name)
    :result_width_differs(wanted, found) => :result_width_differs(wanted, found)
  }
}

fn Misfit.of_routines(self) -> RoutineUndoRefusal {
  match self {
    :input_not_in_forward(name) => :input_not_in_forward(name)
    :output_not_in_backward(name) => :output_not_in_backward(name)
    :input_in_backward(name) => :input_in_backward(name)
    :result_width_differs(wanted, found) => :result_width_differs(wanted, found)
  }
}

// Finds the verdict, given the inputs of `forward` and the width of `input`.
fn compare(
  backward: Routine,
  forward: Routine,
  input: Str,
  output: Str,
  inputs: Map<Text, Int>,
  width: Int,
  writing: Writing,
) -> Verdict {
  spec backward_expr = whole(backward)
  spec forward_expr = whole(forward)
  proved require routines_fit(backward, forward, input, output)
  proved require lists_inputs(inputs, forward) and width == width_of(backward.result)
  claim result.is_true_of(backward_expr, forward_expr, input, output)

  spec difference =
    difference_of(substituted(backward_expr, output, forward_expr), :word(input, width))
  proof round_trip_writes_out(backward, forward, input, output)
  proof substitution_holds(backward_expr, output, forward_expr)
  prove every before: World {
    every i in 0..width {
      bit_of(difference, i, before)
        == is_lost_in(before, backward_expr, forward_expr, input, output, i)
    }
  }

  prove not is_direct(forward_expr) or every i in 0..width {
    not is_direct_at(backward_expr, i) or is_direct_at(difference, i)
  }

  var state = TraceState(writing, :unlimited)
  wiring = trace_difference(backward, forward, input, output, width, edit state)
  var verdict = judge(wiring)
  prove every bit in 0..width {
    if verdict == :no(bit) { can_lose(backward_expr, forward_expr, input, output, bit) }
  } by {
    can_be_one(wiring, bit, words_of_trip(backward, forward, output))
  }

  // The difference is zero just where the input comes back.
  prove verdict is not :yes or always_restores(backward_expr, forward_expr, input, output)
  if verdict is not :unknown(_) { return verdict }
  prove every before: World {
    every i in 0..width {
      not is_direct_at(difference, i) or not bit_of(difference, i, before)
    }
  }

  if width <= widest_tried { verdict = judge_by_trying(wiring, state.operations) }

  // Each verdict is proved by itself, which is quicker than all three at once.
  prove verdict is not :yes or always_restores(backward_expr, forward_expr, input, output)
  prove verdict is not :no(bit) or can_lose(backward_expr, forward_expr, input, output, bit)
  prove verdict is not :unknown(bit)
    or is_left_open(backward_expr, forward_expr, input, output, bit)
  if verdict is not :unknown(_) { return verdict }

  // No operation can bring back a bit that was dropped, however opaque it is.
  dropped = unused.find_in_routine(forward, inputs, writing, :unlimited)
  bits = dropped.first_where(bits => bits.word == input) else return verdict
  proof dropped_bit_is_lost(backward_expr, forward_expr, input, output, bits.low)
  :no(bits.low)
}

// Its word `output` has to be as wide as the forward result, and its others as they are there.
fn check_backward(backward: Expr, known: Widths, output: Str, forward: ProofOnly<Expr>) -> Widths {
  proved require known.width == width_of(forward) and lists_words(known.words, forward)
  claim succeeds == can_follow(backward, forward, output)
  claim if succeeds {
    result.width == width_of(backward) and lists_words(result.words, backward)
  }

  claim if fails refusal { is_justified_after(refusal, backward, forward, output) }

  // A word is only blamed if nothing else is wrong.
  _ = widths.checked_width(backward)
  var words = copy known.words
  words[output] = known.width
  widths.collect_words(backward, edit words) catch refusal {
    prove refusal.problem is :word_width_differs(name, elsewhere, here)
      and has_word(backward, name, here)
      and not has_word_width(backward, name, elsewhere)
      and (has_word(backward, name, elsewhere) or leaves(forward, output, name, elsewhere))
    fail refusal
  }

  widths.check(backward)
}

// `difference` has a one wherever the round trip differs from the input.
fn judge(difference: Wiring) -> Verdict {
  claim if result is :unknown(bit) {
    0 <= bit < difference.width
      and not difference.reads_words_at(bit)
      and every i in 0..difference.width {
        not difference.reads_words_at(i) or difference.signal_at(i) == Signal.fixed(false)
      }
  }

  claim if result is :no(bit) {
    0 <= bit < difference.width
      and difference.reads_words_at(bit)
      and difference.signal_at(bit) != Signal.fixed(false)
  }

  claim if result is :yes {
    every world: World {
      every i in 0..difference.width { not difference.bit(i, world) }
    }
  }

  var verdict: Verdict = :yes
  for at, run in difference.runs {
    invariant verdict is not :yes
      or every done in 0..at { difference.runs[done].signal == Signal.fixed(false) }

    // A wrong bit is returned at once.
    invariant verdict is not :no(_)

    // Only a bit with an opaque term is left open.
    invariant verdict is not :unknown(bit)
      or (0 <= bit < difference.width and not difference.reads_words_at(bit))
    invariant every done in 0..at {
      not difference.runs[done].signal.reads_words()
        or difference.runs[done].signal == Signal.fixed(false)
    }

    if run.signal == Signal.fixed(false) { continue }

    // Taps that are left haven't canceled, so if they all read words, some input makes this a one.
    if run.signal.has_only_words() { return :no(run.low) }
    if verdict is :yes { verdict = :unknown(run.low) }
  }

  verdict
}

// Settles what `judge` has left open, by trying every input of each bit that few enough reach.
fn judge_by_trying(difference: Wiring, operations: Operations) -> Verdict {
  proved require every i in 0..difference.width {
    not difference.reads_words_at(i) or difference.signal_at(i) == Signal.fixed(false)
  }

  claim if result is :unknown(bit) {
    0 <= bit < difference.width and not difference.reads_words_at(bit)
  }

  claim if result is :no(bit) {
    0 <= bit < difference.width and every world: World {
      any before: World {
        before.results == world.results and difference.bit(bit, before)
      }
    }
  }

  claim if result is :yes {
    every world: World {
      every i in 0..difference.width { not difference.bit(i, world) }
    }
  }

  var verdict: Verdict = :yes, bit = 0
  while bit < difference.width {
    trial = try_inputs(difference, bit, operations)
    match trial.outcome {
      :always_zero => {}
      :can_be_one => return :no(bit)
      :untried => if verdict is :yes { verdict = :unknown(bit) }
    }

    bit += trial.width
  }

  verdict
}
