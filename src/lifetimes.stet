// Finds the kept values that can have the caller's names without overwriting one that's still read.

import ./graph { Graph }

// A node that's `inline` is written at each place where it's read.
pub type Placement = unread | inline | assigned

// Whether each node's operands are read for at least as long as it needs them.
pub spec fn are_last_reads(last: [Int], graph: Graph, placements: [Placement]) -> Bool {
  last.size == graph.nodes.size
    and placements.size == graph.nodes.size
    and every at in 0..last.size { last[at] >= at and outlasts(last, graph, placements, at) }
}

pub spec fn outlasts(last: [Int], graph: Graph, placements: [Placement], at: Int) -> Bool {
  if not (0 <= at < graph.nodes.size and at < last.size and at < placements.size) { return true }
  placements[at] is :unread or every operand in graph.nodes[at].operands {
    0 <= operand < last.size
      and last[operand] >= if placements[at] is :assigned { at } else { last[at] }
  }
}

// Whether each holder is assigned only when nothing else that has its name will be read again.
pub spec fn overwrite_nothing(
  holders: Set<Int>,
  graph: Graph,
  placements: [Placement],
  last: [Int],
  first_names: Map<Int, Text>,
) -> Bool {
  last.size == graph.nodes.size
    and placements.size == graph.nodes.size
    and every holder in holders {
      every at, node in graph.nodes {
        is_its_input = placements[at] is not :unread
          and node.expr is :word(name, _)
          and first_names.get(holder) == name
        is_earlier_holder =
          at < holder and holders.has(at) and first_names.get(at) == first_names.get(holder)
        not (is_its_input or is_earlier_holder) or last[at] <= holder
      }
    }
}

// For each node, the position of the last assignment that reads it. The roots are read after them
// all, and a node that nothing reads has its own position.
pub fn last_reads(graph: Graph, roots: [Int], placements: [Placement]) -> List<Int> {
  proved require placements.size == graph.nodes.size
  claim are_last_reads(result, graph, placements)
  claim every root in roots { 0 <= root < result.size and result[root] >= result.size }

  var last = List.filled_by(graph.nodes.size, at => at)
  for root in roots { last[root] = graph.nodes.size }

  for at, node in reverse graph.nodes {
    // The nodes that are done have their operands for as long as they need them.
    invariant every done in at..last.size { outlasts(last, graph, placements, done) }

    if placements[at] is :unread { continue }
    read_at = if placements[at] is :assigned { at } else { last[at] }
    spec before = last
    for done, operand in node.operands {
      invariant last.size == before.size
        and every i in 0..last.size { last[i] >= before[i] and (i < at or last[i] == before[i]) }
      invariant every i in 0..done { last[node.operands[i]] >= read_at }

      last[operand] = max(last[operand], read_at)
    }
  }

  last
}

// Returns the assigned nodes that can have their first names. An input holds its name until its
// last read. Where two values need one name at once, the later has it, so that a value that's saved
// for the end doesn't take the name from all the rounds between.
pub fn name_holders(
  graph: Graph,
  placements: [Placement],
  last: [Int],
  first_names: Map<Int, Text>,
) -> Set<Int> {
  proved require are_last_reads(last, graph, placements)
  claim overwrite_nothing(result, graph, placements, last, first_names)

  var inputs_last = Map<Text, Int>()
  for at, node in graph.nodes {
    invariant every done in 0..at {
      if placements[done] is not :unread and graph.nodes[done].expr is :word(name, _) {
        inputs_last.get(name) is some(read_at) and read_at >= last[done]
      }
    }

    if placements[at] is not :unread and node.expr is :word(name, _) {
      inputs_last[name] = max(inputs_last.get(name) else 0, last[at])
    }
  }

  var holders = Set<Int>(), next_holder = Map<Text, Int>()
  for at in reverse 0..graph.nodes.size {
    invariant overwrite_nothing(holders, graph, placements, last, first_names)
    invariant every holder in holders {
      holder >= at
        and first_names.get(holder) is some(name)
        and next_holder.get(name) is some(next)
        and next <= holder
    }

    if placements[at] is not :assigned { continue }
    name = first_names.get(at) else continue
    if inputs_last.get(name) is some(read_at) and read_at > at { continue }
    if next_holder.get(name) is some(next) and last[at] > next { continue }
    holders.add(at)
    next_holder[name] = at
  }

  holders
}
