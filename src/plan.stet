// Decides which values of an answer are kept, and cancels the terms that then come twice. Every
// answer with an opaque field is finished here, be it an expression, a routine or a map.

import ./chains { are_within, cancel_twins, reads_within }
import ./expr { Expr }
import ./form { Form }
import ./graph { Graph }
import ./lifetimes { Placement }
import ./meaning { is_equivalent }
import ./routine { Routine }
import ./writing_out { assigns }

// What a routine assigns to a name.
pub data NamedForm { name: Text, form: Form }

// An expression keeps `nothing`, and a routine keeps the `values` that it reads more than once.
type Keeping = nothing | values

// `roots` has the position of each of the answer's `forms` in the graph. `first_names` has the name
// that the caller first gave a node's value, if any.
pub type Plan {
  keeping: Keeping,
  pub readonly forms: List<Form>,
  pub readonly graph: Graph,
  pub readonly roots: List<Int>,
  pub readonly placements: List<Placement>,
  pub readonly first_names: Map<Int, Text>,
}
  claim @placements.size == @graph.nodes.size and @graph.has_roots(@roots, @forms)

pub spec fn Plan.is_within(self, scope: Expr) -> Bool {
  reads_within(@graph, @placements, scope) and every form in @forms { form.is_within(scope) }
}

pub spec fn Plan.has_names_of(self, routine: Routine) -> Bool {
  are_own_names(@first_names, @graph, routine)
}

// Whether it has the values of the earlier plan, and no other words or names.
pub spec fn Plan.stands_for(self, earlier: Plan) -> Bool {
  @forms.size == earlier.forms.size
    and (every at, form in @forms { is_equivalent(form.expr, earlier.forms[at].expr) })
    and (every scope: Expr { not earlier.is_within(scope) or @is_within(scope) })
    and every routine: Routine { not earlier.has_names_of(routine) or @has_names_of(routine) }
}

// For the forms of an expression, or of its map.
pub fn Plan.of_trees(take forms: List<Form>) -> Plan {
  claim result.forms == old forms
  claim every scope: Expr {
    if every form in old forms { form.is_within(scope) } { result.is_within(scope) }
  }

  Plan.over(Graph(), Map(), forms, :nothing)
}

// For those of a routine. `named` is in the order that the caller wrote.
pub fn Plan.of_shared(take forms: List<Form>, named: [NamedForm]) -> Plan {
  claim result.forms == old forms
  claim every scope: Expr {
    if (every form in old forms { form.is_within(scope) })
        and every value in named { value.form.is_within(scope) } {
      result.is_within(scope)
    }
  }

  claim every routine: Routine {
    if every value in named { assigns(routine.assignments, value.name, value.form.width) } {
      result.has_names_of(routine)
    }
  }

  var graph = Graph(), first_names = Map<Int, Text>()
  for value in named {
    invariant every scope: Expr {
      if every done in named { done.form.is_within(scope) } { graph.is_within(scope) }
    }

    invariant every routine: Routine {
      if every done in named { assigns(routine.assignments, done.name, done.form.width) } {
        are_own_names(first_names, graph, routine)
      }
    }

    _ = first_names.get_or_insert(graph.add(value.form), value.name)
  }

  Plan.over(graph, first_names, forms, :values)
}

// Adds the forms to the graph, and places its nodes.
fn Plan.over(
  take graph: Graph,
  take first_names: Map<Int, Text>,
  take forms: List<Form>,
  keeping: Keeping,
) -> Plan {
  claim result.forms == old forms
  claim every scope: Expr {
    if (old graph).is_within(scope) and every form in old forms { form.is_within(scope) } {
      result.is_within(scope)
    }
  }

  claim every routine: Routine {
    not are_own_names(old first_names, old graph, routine) or result.has_names_of(routine)
  }

  roots = graph.add_all(forms)
  placements = match keeping {
    :nothing => List.filled(graph.nodes.size, Placement.inline)
    :values => place(graph, roots, first_names)
  }

  Plan { keeping, forms, graph, roots, placements, first_names }
}

// Gives a node the name of another form of its value, if that form has one.
pub fn Plan.name_like(edit self, at: Int, form: Form) {
  proved require 0 <= at < @graph.nodes.size and form.width == @graph.nodes[at].width
  claim @stands_for(old self) and @graph.extends(old @graph)

  if @first_names.get(@graph.add(form)) is some(name) { @first_names[at] = name }
  @placements.grow_to(@graph.nodes.size, :unread)
}

// Cancels until no chain of `^` has a term twice. A value that has canceled has fewer reads, so the
// plan is made again after each pass.
// allow(may-not-terminate): each pass leaves fewer `^` nodes.
pub fn Plan.without_twins(take self) -> Plan {
  claim result.stands_for(old self)

  var plan = self
  while cancel_twins(plan.graph, plan.roots, plan.placements) is some(shorter) {
    invariant plan.stands_for(old self)

    forms = plan.roots.map(root => shorter[root] else panic("a root is read"))
    (graph, first_names) = match plan.keeping {
      :nothing => (Graph(), Map<Int, Text>())
      :values => graph_of(shorter, plan.first_names)
    }

    plan = Plan.over(graph, first_names, forms, plan.keeping)
  }

  plan
}

// Given new forms for a graph's nodes, returns a graph of them, in the same order, and their names.
// Two nodes may have become one, which then has the earlier name.
fn graph_of(forms: [Form?], first_names: Map<Int, Text>) -> (Graph, Map<Int, Text>) {
  claim every scope: Expr { not are_within(forms, scope) or result.0.is_within(scope) }
  claim are_moved_names(result.1, result.0, first_names, forms)

  var graph = Graph(), names = Map<Int, Text>()
  for made in forms {
    if made is some(form) { _ = graph.add(form) }
  }

  for at, name in first_names {
    if forms[at] is some(form) { _ = names.get_or_insert(graph.add(form), name) }
  }

  (graph, names)
}

// Whether each name was that of a form that's as wide as its node.
spec fn are_moved_names(
  names: Map<Int, Text>,
  graph: Graph,
  first_names: Map<Int, Text>,
  forms: [Form?],
) -> Bool {
  every at, name in names {
    0 <= at < graph.nodes.size and any from in 0..forms.size {
      first_names.get(from) == name
        and forms[from] is some(form)
        and form.width == graph.nodes[at].width
    }
  }
}

// Whether the routine assigns each of the names, with its node's width.
pub spec fn are_own_names(first_names: Map<Int, Text>, graph: Graph, routine: Routine) -> Bool {
  every at, name in first_names {
    0 <= at < graph.nodes.size and assigns(routine.assignments, name, graph.nodes[at].width)
  }
}

// Keeps each value that's read more than once.
fn place(graph: Graph, roots: [Int], first_names: Map<Int, Text>) -> List<Placement> {
  claim result.size == graph.nodes.size

  var reads = List.filled(graph.nodes.size, 0)
  var placements = List.filled(graph.nodes.size, Placement.unread)
  for root in roots { reads[root] += 1 }

  // In this order, a node comes after all those that read it.
  for at, node in reverse graph.nodes {
    if reads[at] == 0 { continue }
    is_kept = reads[at] > 1 and deserves_a_name(node.expr, first_names.has(at))
    placements[at] = if is_kept { :assigned } else { :inline }
    for operand in node.operands {
      reads[operand] += if is_kept { 1 } else { reads[at] }
    }
  }

  placements
}

// A slice of a word is as short as a new name, and says more.
fn deserves_a_name(expr: Expr, was_named: Bool) -> Bool {
  match expr {
    :word(_, _) | :constant(_, _) | :invert(:constant(_, _)) => false
    :slice(_, _, _) => was_named
    else => true
  }
}
