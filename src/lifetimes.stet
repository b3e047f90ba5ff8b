// Finds the kept values that can have the caller's names without overwriting one that's still read.

import ./graph { Graph }

// A node that's `inline` is written at each place where it's read.
pub type Placement = unread | inline | assigned

// For each node, the position of the last assignment that reads it. The roots are read after them
// all, and a node that nothing reads has its own position.
pub fn last_reads(graph: Graph, roots: [Int], placements: [Placement]) -> List<Int> {
  var last = List.filled_by(graph.nodes.size, at => at)
  for root in roots { last[root] = graph.nodes.size }

  for at, node in reverse graph.nodes {
    if placements[at] is :unread { continue }
    read_at = if placements[at] is :assigned { at } else { last[at] }
    for operand in node.operands { last[operand] = max(last[operand], read_at) }
  }

  last
}

// Returns the assigned nodes that can have their first names. An input holds its name until its
// last read. Where two values need one name at once, the later has it, so that a value that's saved
// for the end doesn't take the name from all the rounds between.
pub fn name_holders(
  graph: Graph,
  placements: [Placement],
  last: [Int],
  first_names: Map<Int, Text>,
) -> Set<Int> {
  var inputs_last = Map<Text, Int>()
  for at, node in graph.nodes {
    if placements[at] is not :unread and node.expr is :word(name, _) {
      inputs_last[name] = max(inputs_last.get(name) else 0, last[at])
    }
  }

  var holders = Set<Int>(), next_holder = Map<Text, Int>()
  for at in reverse 0..graph.nodes.size {
    if placements[at] is not :assigned { continue }
    name = first_names.get(at) else continue
    if inputs_last.get(name) is some(read_at) and read_at > at { continue }
    if next_holder.get(name) is some(next) and last[at] > next { continue }
    holders.add(at)
    next_holder[name] = at
  }

  holders
}
