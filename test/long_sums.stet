// Each bit of these routines ends up as an `^` of thousands of input bits. Work that grows with the
// square of the rounds takes a second or so, and with their cube would take minutes.

import bittrace { Assignment, Expr, assign, constant, routine, word }
import /tests/common { size }
import ./measures { timed_answers }

table Round     | count: Int {
  term_on_left  | 3_000
  term_on_right | 3_000
  two_sums      | 2_000
  turned_sum    | 800
  short_crc     | 2_000
}

fn steps(round: Round, input: Expr) -> List<Assignment> {
  (x, y) = (word("x", 8), word("y", 8))
  match round {
    :term_on_left => [assign("x", input.bit_xor(x))]
    :term_on_right => [assign("x", x.bit_xor(input))]
    :two_sums => [assign("y", y.bit_xor(input)), assign("x", y.bit_xor(x))]
    :turned_sum => [assign("x", input.bit_xor(x.bit_xor(x.shift_right(1)).rotate_left(3)))]
    :short_crc => {
      feedback = x.shift_right_signed(7).bit_and(constant(0x2f, 8))
      [assign("x", x.shift_left(1).bit_xor(feedback).bit_xor(input.bit_and(constant(1, 8))))]
    }
  }
}

fn main() {
  for round in Round.all {
    rounds = List.filled_by(round.count, i => steps(round, word("w{i}", 8)))
    code = routine(rounds.flat_map(each_round => each_round), word("x", 8))
    simple = timed_answers(round.name, code).simple
    if size(simple) > 2 * size(code) { panic("{round.name} grew to {size(simple)} nodes") }
  }
}
