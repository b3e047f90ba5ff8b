// Rebuilding a map can write a value's bits in a new way, such as `b ^ a` for `a ^ b`, so that it
// isn't the node that the caller named. This traces such nodes, to find out which values they are.

import ./expr { Expr }
import ./form { Form }
import ./graph { Graph }
import ./lifetimes { Placement }
import ./plan { NamedForm, Plan }
import ./rebuild { rebuild }
import ./trace_state { TraceState }
import ./tracer { Traced, trace_node }

// `known` has the label and the tree of each node whose bits are among the values of `state`, so
// that tracing can stop there. `traced` has the other assigned nodes that it has met.
pub type Retracer {
  state: TraceState,
  known: Map<Int, (Int, Expr)> = Map(),
  traced: Map<Int, Traced> = Map(),
}

pub spec fn Retracer.is_of(self, graph: Graph) -> Bool {
  (every at, seen in @known {
    0 <= at < graph.nodes.size and seen.1 == graph.nodes[at].expr
  })
    and every at, traced in @traced {
      0 <= at < graph.nodes.size and traced.wiring.describes(graph.nodes[at].expr)
    }
}

// Carries on from the trace that wrote these forms. It only wants bits, so it writes no drafts.
pub fn Retracer.new(take state: TraceState, named: [NamedForm]) -> Retracer {
  claim every graph: Graph { result.is_of(graph) }

  state.writing = :only_operations
  state.values.forget_all_but(Set.of(named.map(value => value.form.labels.label())))
  Retracer { state }
}

// Names each kept value that the caller named in another form.
pub fn Retracer.add_names(take self, edit plan: Plan) {
  proved require @is_of(plan.graph)
  claim plan.stands_for(old plan)

  for (at, form) in @first_forms(plan.graph, plan.placements, plan.first_names) {
    plan.name_like(at, form)
  }
}

// For each assigned node that was rebuilt and has no name, the form that a name for it would have.
fn Retracer.first_forms(
  take self,
  graph: Graph,
  placements: [Placement],
  first_names: Map<Int, Text>,
) -> List<(Int, Form)> {
  proved require placements.size == graph.nodes.size and @is_of(graph)
  claim every pair in result {
    0 <= pair.0 < graph.nodes.size and pair.1.width == graph.nodes[pair.0].width
  }

  var drafted = Set<Int>()
  for label, (expr, at) in graph.by_label {
    invariant @is_of(graph)

    if @state.values.is_first_label(label) { drafted.add(at) }
    if @state.values.value_of(label, expr) is not none { @known[at] = (label, expr) }
  }

  var found = List<(Int, Form)>()
  for at, placement in placements {
    if placement is not :assigned or first_names.has(at) or drafted.has(at) { continue }
    wiring = @trace(graph, placements, at).wiring
    form: Form? = if wiring.is_plain() { rebuild(wiring) } else { @state.values.first_form(wiring) }
    if form is some(first) { found.push((at, first)) }
  }

  found
}

// allow(may-not-terminate): a node's operands come before it in the graph.
fn Retracer.trace(edit self, graph: Graph, placements: [Placement], at: Int) -> Traced {
  proved require 0 <= at < graph.nodes.size and @is_of(graph)
  claim result.wiring.describes(graph.nodes[at].expr) and @is_of(graph)

  if @traced.get(at) is some(traced) { return traced }
  if @known.get(at) is some((label, expr)) {
    return Traced.of(@state.values.value_of(label, expr) else panic("it was there before"))
  }

  node = graph.nodes[at]
  var operands = List<Traced>()
  for done, operand in node.operands {
    invariant @is_of(graph) and operands.size == done

    operands.push(@trace(graph, placements, operand))
  }

  traced = trace_node(node.expr, operands, edit @state, proof_only(node.expr))
  if placements[at] is :assigned { @traced[at] = traced }
  traced
}
