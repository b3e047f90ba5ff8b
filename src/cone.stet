// Settles a bit that comes through `&` and `|` operations, by trying every setting of the input
// bits that reach it. Nothing here recurses, since a round trip is as deep as both its halves.

import ./meaning { World }
import ./operations { Operations }
import ./signal { Tap, parity }
import ./truth_table {
  InputBit, Table, is_high, is_row_of, most_inputs, ones_in, row_count, row_of,
}
import ./wiring { Run, Wiring }

// A bit is `untried` if it comes through an `opaque` node, or if too many input bits reach it.
pub type Outcome = always_zero | can_be_one | untried

// `width` bits have the same outcome, from the one that was tried up. That's because each is worked
// out in the same way as the one below it, from the next bits of the same words.
pub data Trial { outcome: Outcome, width: Int }

// One bit of an `&` or an `|`, which is given by its number among the trace's operations.
data Gate { number: Int, index: Int }

// What a bit is worked out from. `width` is how many bits have a cone of the same shape.
type Cone {
  width: Int,
  is_untried: Bool = false,
  inputs: List<InputBit> = [],
  gates: List<Gate> = [],
  seen: Set<Gate> = Set(),
}
  claim @width >= 1 and @inputs.size <= most_inputs
  claim every at, input in @inputs {
    every earlier in 0..at { @inputs[earlier] != input }
  }

// Finds out whether some input makes a bit of the wiring a one.
pub fn try_inputs(wiring: Wiring, position: Int, operations: Operations) -> Trial {
  require 0 <= position < wiring.width
  claim 1 <= result.width <= wiring.width - position
  claim result.outcome is not :untried or not wiring.signal_at(position).is_fixed()
  claim if result.outcome is :always_zero {
    every world: World {
      every step in 0..result.width { not wiring.bit(position + step, world) }
    }
  }

  claim if result.outcome is :can_be_one {
    every world: World {
      any before: World {
        before.results == world.results and wiring.bit(position, before)
      }
    }
  }

  cone = find_cone(wiring, position, operations)
  if cone.is_untried { return Trial { outcome: :untried, width: cone.width } }

  table = Tables.of(cone, operations).of_bit(wiring, position, operations)
  if table.find_one() is some(row) {
    prove every world: World {
      wiring.bit(position, World { words: ones_in(row, cone.inputs), results: world.results })
    } by {
      spec before = World { words: ones_in(row, cone.inputs), results: world.results }
      prove is_row_of(row, cone.inputs, 0, before)
    }

    return Trial { outcome: :can_be_one, width: cone.width }
  }

  prove every world: World {
    every step in 0..cone.width { not wiring.bit(position + step, world) }
  } by {
    prove is_row_of(row_of(cone.inputs, step, world), cone.inputs, step, world)
  }

  Trial { outcome: :always_zero, width: cone.width }
}

// It takes the nearest gates first, so that it soon gives up on a bit that many inputs reach.
fn find_cone(wiring: Wiring, position: Int, operations: Operations) -> Cone {
  require 0 <= position < wiring.width
  claim result.width <= wiring.width - position
  claim not result.is_untried or not wiring.signal_at(position).is_fixed()

  var cone = Cone { width: wiring.width - position }, done = 0
  cone.add(wiring, position)
  while done < cone.gates.size and not cone.is_untried {
    gate = cone.gates[done]
    for operand in operations.list[gate.number - 1].operands { cone.add(operand, gate.index) }
    done += 1
  }

  cone
}

// Adds what one bit of a wiring reads.
fn Cone.add(edit self, wiring: Wiring, position: Int) {
  claim @width <= old @width
  claim if wiring.signal_at(position).is_fixed() {
    @is_untried == old @is_untried and @gates == old @gates
  }

  run = wiring.run_of(position)
  @width = min(@width, moving_width(run, position))
  for tap in run.signal.taps {
    index = tap.index_at(position)
    match tap.source.expr {
      :word(word, _) => {
        input = InputBit { word, index }
        if @inputs.has(input) { continue }
        if @inputs.size < most_inputs { @inputs.push(input) } else { @is_untried = true }
      }
      :bitwise(_, _, _) => {
        gate = Gate { number: tap.source.number, index }
        if @seen.add(gate) { @gates.push(gate) }
      }
      else => @is_untried = true
    }
  }
}

// For how many positions, from this one up, all the run's taps move on together.
fn moving_width(run: Run, position: Int) -> Int {
  if run.signal.taps.any(tap => tap.is_repeated) { 1 } else { run.high - position }
}

// A table for each of a cone's inputs, and for each gate that has been worked out so far.
type Tables { width: Int, inputs: List<InputBit>, columns: List<Table>, gates: Map<Gate, Table> }
  claim @inputs.size <= most_inputs and @columns.size == @inputs.size
  claim every at, column in @columns {
    column.input_count == @inputs.size
      and every row in 0..row_count(column.input_count) { column.bit(row) == is_high(row, at) }
  }

// Whether each gate's table is right for it, and for the bits above it that have the same shape.
spec fn Tables.are_true(self, operations: Operations) -> Bool {
  every gate, table in @gates {
    1 <= gate.number <= operations.list.size and every row in 0..row_count(table.input_count) {
      every step in 0..@width {
        every world: World {
          not is_row_of(row, @inputs, step, world)
            or table.bit(row) == operations.list[gate.number - 1].form.bit(gate.index + step, world)
        }
      }
    }
  }
}

fn Tables.of(cone: Cone, operations: Operations) -> Tables {
  claim result.width == cone.width and result.inputs == cone.inputs and result.are_true(operations)

  columns = List.filled_by(cone.inputs.size, at => Table.column(at, cone.inputs.size))
  var tables = Tables { width: cone.width, inputs: cone.inputs, columns, gates: Map() }

  // In this order, a gate comes after all those that it reads.
  for gate in cone.gates.sorted_by(gate => gate.number) { tables.add(gate, operations) }
  tables
}

fn Tables.add(edit self, gate: Gate, operations: Operations) {
  proved require @are_true(operations)
  claim @width == old @width and @inputs == old @inputs and @are_true(operations)

  operation = operations.list[gate.number - 1]
  :bitwise(operator, _, _) = operation.form.expr else panic("a gate is an `&` or an `|`")
  var table = @of_bit(operation.operands[0], gate.index, operations)
  table.combine(operator, @of_bit(operation.operands[1], gate.index, operations))
  @gates[gate] = table
}

fn Tables.of_bit(self, wiring: Wiring, position: Int, operations: Operations) -> Table {
  proved require @are_true(operations)
  claim result.input_count == @inputs.size and 0 <= position <= wiring.width - @width
  claim every row in 0..row_count(result.input_count) {
    every step in 0..@width {
      every world: World {
        not is_row_of(row, @inputs, step, world)
          or result.bit(row) == wiring.bit(position + step, world)
      }
    }
  }

  run = wiring.run_of(position)
  if @width > moving_width(run, position) { panic("a cone keeps its shape all along its width") }
  signal = run.signal
  var table = Table.fixed(signal.is_flipped, @inputs.size)
  for done, tap in signal.taps {
    invariant every row in 0..row_count(table.input_count) {
      every step in 0..@width {
        every world: World {
          not is_row_of(row, @inputs, step, world)
            or table.bit(row)
              == (signal.is_flipped != parity(signal.taps[..done], position + step, world))
        }
      }
    }

    table.combine(:bit_xor, @of_tap(tap, position, operations))
  }

  table
}

fn Tables.of_tap(self, tap: Tap, position: Int, operations: Operations) -> read Table {
  proved require @are_true(operations) and (@width <= 1 or not tap.is_repeated)
  claim every row in 0..row_count(result.input_count) {
    every step in 0..@width {
      every world: World {
        not is_row_of(row, @inputs, step, world)
          or result.bit(row) == tap.bit(position + step, world)
      }
    }
  }

  index = tap.index_at(position)
  if tap.source.expr is :word(word, _) {
    at = @inputs.find_where(input => input.index == index and input.word == word)
    return @columns[at else panic("a cone has each input that's read")]
  }

  number = tap.source.number
  if operations.list[number - 1].form != tap.source.value {
    panic("a number stands for one operation")
  }

  @gates.get(Gate { number, index }) else panic("a gate comes after those that it reads")
}
