// Cancels the terms that come twice in a chain of `^` and `~`. It's the last thing that's done to
// an answer, since a chain ends at a value that's kept, and only then is it known which those are.

import ./expr { Expr }
import ./form { Form }
import ./graph { Graph, Node }
import ./lifetimes { Placement }
import ./meaning { World, bit_of, is_equivalent, is_within }
import ./rebuild { run_form }
import ./signal { Signal }
import ./wiring { Run }

// Whether each form that's there has the value of the node at its position.
pub spec fn are_forms_of(forms: [Form?], graph: Graph) -> Bool {
  forms.size <= graph.nodes.size and every at, made in forms {
    made is not some(form) or is_equivalent(form.expr, graph.nodes[at].expr)
  }
}

pub spec fn are_within(forms: [Form?], scope: Expr) -> Bool {
  every made in forms { made is not some(form) or form.is_within(scope) }
}

pub spec fn reads_within(graph: Graph, placements: [Placement], scope: Expr) -> Bool {
  placements.size == graph.nodes.size
    and every at, node in graph.nodes { placements[at] is :unread or is_within(node.expr, scope) }
}

// Returns a form for each node that's read, or none if no chain has a term twice. Shorter chains
// may bring other terms together, so `Plan.without_twins` asks again.
pub fn cancel_twins(graph: Graph, roots: [Int], placements: [Placement]) -> List<Form?>? {
  proved require placements.size == graph.nodes.size
  claim if result is some(forms) {
    forms.size == graph.nodes.size and are_forms_of(forms, graph) and every scope: Expr {
      not reads_within(graph, placements, scope) or are_within(forms, scope)
    }
  }

  tops = chain_tops(graph, roots, placements)
  if not tops.any(top => has_twins(terms_of(graph, placements, top))) { return none }

  var writer = Writer {}
  for at in 0..graph.nodes.size {
    // Each node so far has a form with its value, and no word has been brought in.
    invariant writer.forms.size == at and are_forms_of(writer.forms, graph)
    invariant every scope: Expr {
      not reads_within(graph, placements, scope) or writer.is_within(scope)
    }

    form: Form? = if placements[at] is :unread {
      none
    } else if tops.has(at) {
      writer.write_chain(graph, placements, at)
    } else {
      writer.first_like(writer.step(graph, at), at)
    }

    writer.forms.push(form)
  }

  writer.forms
}

fn is_link(expr: Expr) -> Bool { expr is :bitwise(:bit_xor, _, _) | :invert(_) }

// Whether a chain that reads this node goes on through it, and so doesn't have it as a term.
fn is_inner_link(graph: Graph, placements: [Placement], at: Int) -> Bool {
  placements[at] is :inline and is_link(graph.nodes[at].expr)
}

fn chain_tops(graph: Graph, roots: [Int], placements: [Placement]) -> Set<Int> {
  claim every at in result { 0 <= at < graph.nodes.size and is_link(graph.nodes[at].expr) }

  var tops = Set.of(roots)
  for at, node in graph.nodes {
    if placements[at] is :assigned { tops.add(at) }
    if placements[at] is not :unread and not is_link(node.expr) { tops.extend(node.operands) }
  }

  tops.filter(at => is_link(graph.nodes[at].expr))
}

// allow(may-not-terminate): a node's operands come before it in the graph.
fn terms_of(graph: Graph, placements: [Placement], top: Int) -> List<Int> {
  var terms = List<Int>(), waiting = copy graph.nodes[top].operands
  while waiting.pop() is some(at) {
    if is_inner_link(graph, placements, at) {
      waiting.extend(graph.nodes[at].operands)
    } else {
      terms.push(at)
    }
  }

  terms
}

fn has_twins(terms: [Int]) -> Bool { Set.of(terms).size < terms.size }

// Writes a graph's nodes again, in order. `firsts` has the first form for each node of `seen`, and
// `openings` are by the label of the chain that they open.
type Writer {
  forms: List<Form?> = [],
  seen: Graph = Graph(),
  firsts: Map<Int, Form> = Map(),
  openings: Map<Int, Opening> = Map(),
}
  claim every at, form in @firsts {
    0 <= at < @seen.nodes.size and @seen.nodes[at].expr == form.expr
  }

// The `^` of a chain and all its terms. Adding that to a sum puts the terms in the chain's place.
type Opening { width: Int, zero: Signal }
  claim every world: World {
    every i in 0..@width { not @zero.bit(i, world) }
  }

spec fn Writer.is_within(self, scope: Expr) -> Bool {
  are_within(@forms, scope) and every _, opening in @openings { opening.zero.is_within(scope) }
}

// Nodes that have become the same get one form, so that they cancel in this same pass.
fn Writer.first_like(edit self, form: Form, at: Int) -> Form {
  claim result.expr == form.expr
  claim identical(@forms, old @forms) and identical(@openings, old @openings)

  labeled = form.labeled(at + 1)
  @firsts.get_or_insert(@seen.add(labeled), labeled)
}

// The node as it was, over its operands' new forms.
fn Writer.step(self, graph: Graph, at: Int) -> Form {
  proved require at == @forms.size and at < graph.nodes.size and are_forms_of(@forms, graph)
  claim is_equivalent(result.expr, graph.nodes[at].expr)
  claim every scope: Expr {
    if is_within(graph.nodes[at].expr, scope) and @is_within(scope) { result.is_within(scope) }
  }

  node = graph.nodes[at]
  operands = node.operands.map(operand => @forms[operand] else panic("its operands are read too"))
  Form.of_step(node.expr, operands, proof_only(node.expr))
}

// A chain keeps its brackets unless it can lose some terms.
fn Writer.write_chain(edit self, graph: Graph, placements: [Placement], at: Int) -> Form {
  proved require at == @forms.size and at < graph.nodes.size and are_forms_of(@forms, graph)
  proved require is_link(graph.nodes[at].expr)
  claim is_equivalent(result.expr, graph.nodes[at].expr) and identical(@forms, old @forms)
  claim every scope: Expr {
    if is_within(graph.nodes[at].expr, scope) and (old self).is_within(scope) {
      result.is_within(scope) and @is_within(scope)
    }
  }

  width = graph.nodes[at].width
  sum = @opened(@sum_at(graph, placements, at), width)
  is_shorter = sum.taps.size < terms_of(graph, placements, at).size
  chain = if is_shorter {
    run_form(Run { low: 0, high: width, signal: sum })
  } else {
    @step(graph, at)
  }

  form = @first_like(chain, at)
  _ = @openings.get_or_insert(form.labels.label(), Opening {
    width,
    zero: sum.xor(Signal.of(form)),
  })

  form
}

// Opens each kept chain whose terms leave the sum shorter. Where rounds are undone, waiting for a
// value to lose its other reads would take a pass for each round.
fn Writer.opened(self, sum: Signal, width: Int) -> Signal {
  claim every scope: Expr {
    not (sum.is_within(scope) and @is_within(scope)) or result.is_within(scope)
  }

  claim every world: World {
    every i in 0..width { result.bit(i, world) == sum.bit(i, world) }
  }

  var best = copy sum
  for tap in sum.taps {
    if @openings.get(tap.source.labels.label()) is some(opening) and opening.width == width {
      other = best.xor(opening.zero)
      if other.taps.size < best.taps.size { best = other }
    }
  }

  best
}

// The terms that are left of the chain from this link down.
// allow(may-not-terminate): a node's operands come before it in the graph.
fn Writer.sum_at(self, graph: Graph, placements: [Placement], at: Int) -> Signal {
  proved require 0 <= at < graph.nodes.size and is_link(graph.nodes[at].expr)
  proved require at <= @forms.size and are_forms_of(@forms, graph)
  claim @has_sum(result, graph.nodes[at])

  node = graph.nodes[at]
  first = @terms_at(graph, placements, node.operands[0])
  if node.expr is :invert(_) { return first.inverted() }
  first.xor(@terms_at(graph, placements, node.operands[1]))
}

// allow(may-not-terminate): a node's operands come before it in the graph.
fn Writer.terms_at(self, graph: Graph, placements: [Placement], at: Int) -> Signal {
  proved require 0 <= at < @forms.size and are_forms_of(@forms, graph)
  claim @has_sum(result, graph.nodes[at])

  if is_inner_link(graph, placements, at) { return @sum_at(graph, placements, at) }
  Signal.of(@forms[at] else panic("a chain's terms are read too"))
}

spec fn Writer.has_sum(self, signal: Signal, node: Node) -> Bool {
  (every scope: Expr { not @is_within(scope) or signal.is_within(scope) }) and every world: World {
    every i in 0..node.width { signal.bit(i, world) == bit_of(node.expr, i, world) }
  }
}
