// Cancels the terms that come twice in a chain of `^` and `~`. It's the last thing that's done to
// an answer, since a chain ends at a value that's kept, and only then is it known which those are.

import ./expr { Expr }
import ./form { Form }
import ./graph { Graph }
import ./lemmas { operands_inherit }
import ./lifetimes { Placement }
import ./meaning { World, bit_of, is_equivalent, is_within }
import ./rebuild { run_form }
import ./signal { Signal }
import ./wiring { Run }

// Whether the form has the expression's value, and no other words.
pub spec fn stands_for(form: Form, expr: Expr) -> Bool {
  is_equivalent(form.expr, expr)
    and every scope: Expr { not is_within(expr, scope) or form.is_within(scope) }
}

pub spec fn are_forms_of(forms: [Form], graph: Graph) -> Bool {
  forms.size <= graph.nodes.size
    and every at, form in forms { stands_for(form, graph.nodes[at].expr) }
}

// For the forms of an expression, which keeps no values.
// allow(may-not-terminate): each pass leaves fewer `^` nodes.
pub fn without_twins(forms: [Form]) -> List<Form> {
  claim result.size == forms.size and every at, form in forms { stands_for(result[at], form.expr) }

  var current = copy forms
  loop {
    invariant current.size == forms.size
      and every at, form in forms { stands_for(current[at], form.expr) }

    var graph = Graph()
    roots = graph.add_all(current)
    placements = List.filled(graph.nodes.size, Placement.inline)
    shorter = cancel_twins(graph, roots, placements) else return current
    current = roots.map(root => shorter[root])
  }
}

// Returns a form for each node, or none if no chain that's read has a term twice. Shorter chains
// may bring other terms together, so callers ask again.
pub fn cancel_twins(graph: Graph, roots: [Int], placements: [Placement]) -> List<Form>? {
  claim if result is some(forms) {
    forms.size == graph.nodes.size and are_forms_of(forms, graph)
  }

  faulty = chain_tops(graph, roots, placements).filter(at => has_twins(graph, placements, at))
  if faulty.is_empty() { return none }

  var forms = List<Form>()
  for at, node in graph.nodes {
    invariant forms.size == at and are_forms_of(forms, graph)

    proof operands_inherit(node.expr)
    form = if faulty.has(at) {
      run_form(Run { low: 0, high: node.width, signal: sum_at(graph, placements, forms, at) })
    } else {
      Form.of_step(node.expr, node.operands.map(operand => forms[operand]), proof_only(node.expr))
    }

    prove stands_for(form, node.expr)
    forms.push(form.labeled(at + 1))
  }

  forms
}

fn is_link(expr: Expr) -> Bool { expr is :bitwise(:bit_xor, _, _) | :invert(_) }

// Whether a chain that reads this node goes on through it, and so doesn't have it as a term.
fn is_inner_link(graph: Graph, placements: [Placement], at: Int) -> Bool {
  placements[at] is :inline and is_link(graph.nodes[at].expr)
}

fn chain_tops(graph: Graph, roots: [Int], placements: [Placement]) -> Set<Int> {
  claim every at in result { 0 <= at < graph.nodes.size and is_link(graph.nodes[at].expr) }

  var tops = Set.of(roots)
  for at, node in graph.nodes {
    if placements[at] is :assigned { tops.add(at) }
    if placements[at] is not :unread and not is_link(node.expr) { tops.extend(node.operands) }
  }

  tops.filter(at => is_link(graph.nodes[at].expr))
}

// allow(may-not-terminate): a node's operands come before it in the graph.
fn has_twins(graph: Graph, placements: [Placement], top: Int) -> Bool {
  var terms = Set<Int>(), waiting = copy graph.nodes[top].operands
  while waiting.pop() is some(at) {
    if is_inner_link(graph, placements, at) {
      waiting.extend(graph.nodes[at].operands)
    } else if not terms.add(at) {
      return true
    }
  }

  false
}

// The terms that are left of the chain from this link down.
// allow(may-not-terminate): a node's operands come before it in the graph.
fn sum_at(graph: Graph, placements: [Placement], forms: [Form], at: Int) -> Signal {
  proved require 0 <= at < graph.nodes.size and is_link(graph.nodes[at].expr)
  proved require at <= forms.size and are_forms_of(forms, graph)
  claim is_sum_of(result, graph.nodes[at].expr, graph.nodes[at].width)

  node = graph.nodes[at]
  proof operands_inherit(node.expr)
  first = terms_at(graph, placements, forms, node.operands[0])
  if node.expr is :invert(_) { return first.inverted() }
  first.xor(terms_at(graph, placements, forms, node.operands[1]))
}

// allow(may-not-terminate): a node's operands come before it in the graph.
fn terms_at(graph: Graph, placements: [Placement], forms: [Form], at: Int) -> Signal {
  proved require 0 <= at < forms.size and are_forms_of(forms, graph)
  claim is_sum_of(result, graph.nodes[at].expr, graph.nodes[at].width)

  if is_inner_link(graph, placements, at) { return sum_at(graph, placements, forms, at) }
  Signal.of(forms[at])
}

spec fn is_sum_of(signal: Signal, expr: Expr, width: Int) -> Bool {
  (every scope: Expr { not is_within(expr, scope) or signal.is_within(scope) })
    and every world: World {
      every i in 0..width { signal.bit(i, world) == bit_of(expr, i, world) }
    }
}
