// Writes some forms with an assignment for each value that they read more than once.

import ./chains { are_within, cancel_twins, reads_within }
import ./expr { Expr }
import ./form { Form }
import ./graph { Graph, Node }
import ./lemmas { is_same_step, operands_inherit, same_node, same_widths }
import ./lifetimes { Placement, are_last_reads, last_reads, name_holders, overwrite_nothing }
import ./listing { Listing, can_read }
import ./meaning {
  has_name, has_word, is_equivalent, is_well_formed, is_within, operands_of, width_of,
}
import ./retracer { Retracer }
import ./routine_tracer { NamedForm }
import ./writing_out { assigns, operands_written_out, written_out }

// Adds the assignments to the listing, and returns an expression for each form. `named` is in the
// order that the caller wrote. Without a `retracer`, a value only has a name if it has that name's
// form.
pub fn share(
  forms: [Form],
  named: [NamedForm],
  edit listing: Listing,
  take retracer: Retracer? = none,
) -> List<Expr> {
  spec scope = old listing.scope
  proved require every form in forms { form.is_within(listing.scope) }
  proved require every value in named { value.form.is_within(listing.scope) }
  proved require every value in named {
    assigns(listing.original.assignments, value.name, value.form.width)
  }

  proved require listing.assignments.size == 0
  proved require retracer is not some(given) or every graph: Graph { given.is_of(graph) }
  claim listing.scope == scope and result.size == forms.size
  claim listing.original == old listing.original and listing.naming == old listing.naming
  claim every at, form in forms { listing.rewrites(result[at], form.expr) }

  var graph = Graph(), first_names = Map<Int, Text>()
  for value in named {
    invariant graph.is_within(scope) and are_own_names(first_names, graph, listing)

    _ = first_names.get_or_insert(graph.add(value.form), value.name)
  }

  var roots = graph.add_all(forms)
  var placements = plan(graph, roots, first_names)
  if take retracer is some(given) {
    spec planned = graph
    for (at, form) in given.first_forms(graph, placements, first_names) {
      invariant graph.extends(planned) and are_own_names(first_names, graph, listing)

      if first_names.get(graph.add(form)) is some(name) { first_names[at] = name }
    }

    placements.grow_to(graph.nodes.size, :unread)
  }

  // A value that has canceled has fewer reads, so the plan is made again.
  spec var written = forms
  while cancel_twins(graph, roots, placements) is some(shorter) {
    invariant placements.size == graph.nodes.size and graph.has_roots(roots, written)
    invariant reads_within(graph, placements, scope)
    invariant written.size == forms.size and every at, form in written {
      is_equivalent(form.expr, forms[at].expr) and form.is_within(scope)
    }

    (graph, first_names) = graph_of(shorter, first_names)
    root_forms = roots.map(root => shorter[root] else panic("a root is read"))
    spec written = root_forms
    roots = graph.add_all(root_forms)
    placements = plan(graph, roots, first_names)
  }

  last = last_reads(graph, roots, placements)
  holders = match listing.naming {
    :distinct => Set<Int>()
    :reused => name_holders(graph, placements, last, first_names)
  }

  texts = write(graph, placements, first_names, holders, edit listing, proof_only(last))
  roots.map(root => texts[root] else panic("a root is read"))
}

// Given new forms for a graph's nodes, returns a graph of them, in the same order, and their names.
// Two nodes may have become one, which then has the earlier name.
fn graph_of(forms: [Form?], first_names: Map<Int, Text>) -> (Graph, Map<Int, Text>) {
  claim every scope: Expr { not are_within(forms, scope) or result.0.is_within(scope) }
  claim are_moved_names(result.1, result.0, first_names, forms)

  var graph = Graph(), names = Map<Int, Text>()
  for made in forms {
    if made is some(form) { _ = graph.add(form) }
  }

  for at, name in first_names {
    if forms[at] is some(form) { _ = names.get_or_insert(graph.add(form), name) }
  }

  (graph, names)
}

// Whether each name was that of a form that's as wide as its node.
spec fn are_moved_names(
  names: Map<Int, Text>,
  graph: Graph,
  first_names: Map<Int, Text>,
  forms: [Form?],
) -> Bool {
  every at, name in names {
    0 <= at < graph.nodes.size and any from in 0..forms.size {
      first_names.get(from) == name
        and forms[from] is some(form)
        and form.width == graph.nodes[at].width
    }
  }
}

// Whether the caller assigned each of the names, with its node's width.
spec fn are_own_names(first_names: Map<Int, Text>, graph: Graph, listing: Listing) -> Bool {
  every at, name in first_names {
    0 <= at < graph.nodes.size
      and assigns(listing.original.assignments, name, graph.nodes[at].width)
  }
}

fn plan(graph: Graph, roots: [Int], first_names: Map<Int, Text>) -> List<Placement> {
  claim result.size == graph.nodes.size

  var reads = List.filled(graph.nodes.size, 0)
  var placements = List.filled(graph.nodes.size, Placement.unread)
  for root in roots { reads[root] += 1 }

  // In this order, a node comes after all those that read it.
  for at, node in reverse graph.nodes {
    if reads[at] == 0 { continue }
    is_kept = reads[at] > 1 and deserves_a_name(node.expr, first_names.has(at))
    placements[at] = if is_kept { :assigned } else { :inline }
    for operand in node.operands {
      reads[operand] += if is_kept { 1 } else { reads[at] }
    }
  }

  placements
}

// A slice of a word is as short as a new name, and says more.
fn deserves_a_name(expr: Expr, was_named: Bool) -> Bool {
  match expr {
    :word(_, _) | :constant(_, _) | :invert(:constant(_, _)) => false
    :slice(_, _, _) => was_named
    else => true
  }
}

// Returns how each node that's read is written.
fn write(
  graph: Graph,
  placements: [Placement],
  first_names: Map<Int, Text>,
  holders: Set<Int>,
  edit listing: Listing,
  last: ProofOnly<List<Int>>,
) -> List<Expr?> {
  proved require listing.assignments.size == 0
  proved require are_own_names(first_names, graph, listing)
    and are_last_reads(last, graph, placements)
  proved require every at, node in graph.nodes {
    placements[at] is :unread or is_within(node.expr, listing.scope)
  }

  proved require overwrite_nothing(holders, graph, placements, last, first_names)
  proved require listing.naming is :reused or holders.is_empty()
  claim listing.original == old listing.original and listing.naming == old listing.naming
  claim listing.scope == old listing.scope and result.size == graph.nodes.size
  claim every at, node in graph.nodes {
    result[at] is not some(text) or last[at] < graph.nodes.size or listing.spells(text, node.expr)
  }

  var texts = List<Expr?>()
  for done, node in graph.nodes {
    invariant listing.scope == old listing.scope and texts.size == done
    invariant listing.original == old listing.original and listing.naming == old listing.naming

    // What will be read again still has its value, and no later holder overwrites it too soon.
    invariant every at in 0..done {
      texts[at] is not some(text) or last[at] < done or listing.spells(text, graph.nodes[at].expr)
    }

    invariant every at in done..graph.nodes.size {
      input = graph.nodes[at].expr
      placements[at] is :unread or input is not :word(_, _) or listing.spells(input, input)
    }

    invariant every at in 0..done {
      every holder in holders {
        if holder >= done and texts[at] is some(text) and first_names.get(holder) is some(name) {
          not has_name(text, name) or last[at] <= holder
        }
      }
    }

    if placements[done] is :unread {
      texts.push(none)
      continue
    }

    operands = node.operands.map(operand => texts[operand] else panic("its operands are read too"))
    var text = node.expr.with_operands(operands)
    proof spells_node(listing, text, node.expr)
    if placements[done] is :assigned {
      text = listing.keep(text, node.width, first_names.get(done), holders.has(done))
    }

    texts.push(text)
  }

  texts
}

// A node is spelled by spelling its operands.
proof fn spells_node(listing: Listing, text: Expr, expr: Expr) {
  require is_well_formed(expr), is_within(expr, listing.scope), is_same_step(text, expr)
  require expr is not :word(_, _) or listing.spells(expr, expr)
  require operands_of(text).size == operands_of(expr).size
  require every at, operand in operands_of(text) { listing.spells(operand, operands_of(expr)[at]) }
  claim listing.spells(text, expr)

  same_widths(operands_of(text), operands_of(expr), 0)
  prove width_of(text) == width_of(expr) and is_well_formed(text)
  if text is not :word(_, _) {
    prove every name: Text {
      every width: Int {
        not has_word(text, name, width)
          or any operand in operands_of(text) { has_word(operand, name, width) }
      }
    }

    operands_written_out(text, listing.assignments)
    same_node(written_out(text, listing.assignments), expr)
  }
}
