// Each call on a whole cipher takes under ten seconds, and its answer is about as long as it is.

import bittrace { Assignment, Expr, Routine, assign, concat, constant, routine, word }
import /tests/common { chain, size }
import ./measures { timed_answers, value }

// Positions are taken modulo 5.
fn lane(name: Str, x: Int) -> Expr { word("{name}{x % 5}", 64) }

// By `x + 5 * y`.
const rho: List<Int> = [
  0, 1, 62, 28, 27, 36, 44, 6, 55, 20, 3, 10, 43, 25, 39, 41, 45, 15, 21, 8, 18, 2, 61, 56, 14,
]

fn keccak_constants() -> List<u64> {
  var constants = List.filled(24, u64(0)), register = 1
  for at in 0..24 * 7 {
    if register % 2 == 1 { constants[at / 7] |= u64(1) << ((1 << (at % 7)) - 1) }
    register = if register >= 128 { (register * 2) ^ 0x171 } else { register * 2 }
  }

  constants
}

// The row `y` comes first in a lane's name.
fn keccak_round(round_constant: u64) -> List<Assignment> {
  columns = List.filled_by(5, x => assign("c{x}", chain(List.filled_by(5, y => lane("a{y}", x)))))
  theta = List.filled_by(5, x => {
    assign("d{x}", lane("c", x + 4).bit_xor(lane("c", x + 1).rotate_left(1)))
  })

  moves = List.filled_by(25, at => {
    (x, y) = (at % 5, at / 5)
    assign("b{(2 * x + 3 * y) % 5}{y}", lane("a{y}", x).bit_xor(lane("d", x)).rotate_left(rho[at]))
  })

  chi = List.filled_by(25, at => {
    (x, y) = (at % 5, at / 5)
    mixed = lane("b{y}", x).bit_xor(lane("b{y}", x + 1).bit_not().bit_and(lane("b{y}", x + 2)))
    assign("a{y}{x}", if at == 0 { mixed.bit_xor(constant(round_constant, 64)) } else { mixed })
  })

  columns + theta + moves + chi
}

fn keccak() -> Routine {
  routine(keccak_constants().flat_map(bits => keccak_round(bits)), lane("a0", 0))
}

const ascon_turns: List<(Int, Int)> = [(19, 28), (61, 39), (1, 6), (10, 17), (7, 41)]

fn ascon_round(round: Int) -> List<Assignment> {
  x = List.filled_by(5, i => lane("x", i))
  var steps: List<Assignment> = [assign("x2", x[2].bit_xor(constant(u64(0xf0 - 15 * round), 64)))]
  for (to, from) in [(0, 4), (4, 3), (2, 1)] {
    steps.push(assign("x{to}", chain([x[to], x[from]])))
  }

  for i in 0..5 {
    steps.push(assign("t{i}", lane("x", i).bit_not().bit_and(lane("x", i + 1))))
  }

  for i in 0..5 {
    steps.push(assign("x{i}", lane("x", i).bit_xor(lane("t", i + 1))))
  }

  for (to, from) in [(1, 0), (0, 4), (3, 2)] {
    steps.push(assign("x{to}", chain([x[to], x[from]])))
  }

  steps.push(assign("x2", x[2].bit_not()))
  for i, (p, q) in ascon_turns {
    steps.push(assign("x{i}", chain([x[i], x[i].rotate_right(p), x[i].rotate_right(q)])))
  }

  steps
}

fn ascon() -> Routine {
  routine(rounds(12, round => ascon_round(round)), concat(List.filled_by(5, i => lane("x", i))))
}

// It shifts where the others rotate, and has an `|`. Its swaps and constants are left out.
fn gimli() -> Routine {
  (x, y, z) = (word("x", 32), word("y", 32), word("z", 32))
  (a, b, c) = (word("a", 32), word("b", 32), word("c", 32))
  column = [
    assign("x", a.rotate_left(24)),
    assign("y", b.rotate_left(9)),
    assign("z", c),
    assign("c", chain([x, z.shift_left(1), y.bit_and(z).shift_left(2)])),
    assign("b", chain([y, x, x.bit_or(z).shift_left(1)])),
    assign("a", chain([z, y, x.bit_and(y).shift_left(3)])),
  ]

  routine(rounds(4 * 24, _ => column), concat([a, b, c]))
}

// Its setup works out three new bits at a time, and moves all the others.
fn trivium() -> Routine {
  (a, b, c) = (word("a", 93), word("b", 84), word("c", 111))
  step = [
    assign("t1", feedback(a, 65, 92).bit_xor(b.bits(77, 1))),
    assign("t2", feedback(b, 68, 83).bit_xor(c.bits(86, 1))),
    assign("t3", feedback(c, 65, 110).bit_xor(a.bits(68, 1))),
    assign("a", concat([a.bits(0, 92), word("t3", 1)])),
    assign("b", concat([b.bits(0, 83), word("t1", 1)])),
    assign("c", concat([c.bits(0, 110), word("t2", 1)])),
  ]

  routine(rounds(1_152, _ => step), concat([a, b, c]))
}

fn feedback(register: Expr, tap: Int, top: Int) -> Expr {
  gate = register.bits(top - 2, 1).bit_and(register.bits(top - 1, 1))
  chain([register.bits(tap, 1), register.bits(top, 1), gate])
}

fn rounds(count: Int, round: fn(Int) -> List<Assignment>) -> List<Assignment> {
  List.filled_by(count, at => round(at)).flat_map(steps => steps)
}

fn checked(name: Str, code: Routine, most_nodes: Int) -> Routine {
  answers = timed_answers(name, code)
  if size(answers.simple) > most_nodes { panic("{name} grew to {size(answers.simple)} nodes") }
  if answers.unused_count > 0 { panic("{name} reads every bit") }
  answers.simple
}

fn main() {
  if size(keccak()) != 7_609 or size(ascon()) != 1_122 { panic("these aren't the real ciphers") }
  zeros = List.filled_by(25, at => assign("a{at / 5}{at % 5}", constant(0, 64)))
  first_lane = value(checked("Keccak", keccak(), 9_500), zeros)
  if first_lane != "64'hf1258f7940e1dde7" { panic("Keccak gives {first_lane}") }
  _ = checked("Ascon", ascon(), 1_400)
  _ = checked("Gimli", gimli(), 5 * size(gimli()) / 4)
  _ = checked("Trivium", trivium(), 5 * size(trivium()) / 4)
}
