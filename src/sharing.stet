// Writes some forms with an assignment for each value that they read more than once.

import ./expr { Expr }
import ./form { Form }
import ./graph { Graph, Node }
import ./lemmas { is_same_step, operands_inherit, same_node, same_widths }
import ./lifetimes { Placement, last_reads, name_holders }
import ./listing { Listing, can_read }
import ./meaning { has_word, is_well_formed, is_within, operands_of, width_of }
import ./retracer { Retracer }
import ./routine_tracer { NamedForm }
import ./writing_out { operands_written_out, stays_unassigned, written_out }

// Adds the assignments to the listing, and returns an expression for each form. `named` is in the
// order that the caller wrote. Without a `retracer`, a value only has a name if it has that name's
// form.
pub fn share(
  forms: [Form],
  named: [NamedForm],
  edit listing: Listing,
  take retracer: Retracer? = none,
) -> List<Expr> {
  spec scope = old listing.scope
  proved require every form in forms { form.is_within(listing.scope) }
  proved require every value in named { value.form.is_within(listing.scope) }
  claim listing.scope == scope and result.size == forms.size
  claim every at, form in forms { listing.spells(result[at], form.expr) }

  var graph = Graph(), first_names = Map<Int, Text>()
  for value in named {
    invariant graph.is_within(scope)

    _ = first_names.get_or_insert(graph.add(value.form), value.name)
  }

  var roots = List<Int>()
  for done, form in forms {
    invariant graph.is_within(scope) and roots.size == done
    invariant every at, root in roots {
      0 <= root < graph.nodes.size and graph.nodes[root].expr == forms[at].expr
    }

    roots.push(graph.add(form))
  }

  var placements = plan(graph, roots, first_names)
  if take retracer is some(given) {
    for (at, form) in given.first_forms(graph, placements, first_names) {
      if first_names.get(graph.add(form)) is some(name) { first_names[at] = name }
    }

    placements.grow_to(graph.nodes.size, :unread)
  }

  holders = match listing.naming {
    :distinct => Set<Int>()
    :reused => name_holders(graph, placements, last_reads(graph, roots, placements), first_names)
  }

  texts = write(graph, placements, first_names, holders, edit listing)
  roots.map(root => texts[root] else panic("a root is read"))
}

fn plan(graph: Graph, roots: [Int], first_names: Map<Int, Text>) -> List<Placement> {
  var reads = List.filled(graph.nodes.size, 0)
  var placements = List.filled(graph.nodes.size, Placement.unread)
  for root in roots { reads[root] += 1 }

  // In this order, a node comes after all those that read it.
  for at, node in reverse graph.nodes {
    if reads[at] == 0 { continue }
    is_kept = reads[at] > 1 and deserves_a_name(node.expr, first_names.has(at))
    placements[at] = if is_kept { :assigned } else { :inline }
    for operand in node.operands {
      reads[operand] += if is_kept { 1 } else { reads[at] }
    }
  }

  placements
}

// A slice of a word is as short as a new name, and says more.
fn deserves_a_name(expr: Expr, was_named: Bool) -> Bool {
  match expr {
    :word(_, _) | :constant(_, _) | :invert(:constant(_, _)) => false
    :slice(_, _, _) => was_named
    else => true
  }
}

// Returns how each node that's read is written.
fn write(
  graph: Graph,
  placements: [Placement],
  first_names: Map<Int, Text>,
  holders: Set<Int>,
  edit listing: Listing,
) -> List<Expr?> {
  proved require graph.is_within(listing.scope)
  claim listing.scope == old listing.scope and result.size == graph.nodes.size
  claim every at, node in graph.nodes {
    result[at] is not some(text) or listing.spells(text, node.expr)
  }

  var texts = List<Expr?>()
  for done, node in graph.nodes {
    invariant listing.scope == old listing.scope and texts.size == done

    if placements[done] is :unread {
      texts.push(none)
      continue
    }

    operands = node.operands.map(operand => texts[operand] else panic("its operands are read too"))
    var text = node.expr.with_operands(operands)
    proof spells_node(listing, text, node.expr)
    if placements[done] is :assigned {
      text = listing.keep(text, node.width, first_names.get(done), holders.has(done))
    }

    texts.push(text)
  }

  texts
}

// A node is spelled by spelling its operands.
proof fn spells_node(listing: Listing, text: Expr, expr: Expr) {
  require is_well_formed(expr), is_within(expr, listing.scope), is_same_step(text, expr)
  require operands_of(text).size == operands_of(expr).size
  require every at, operand in operands_of(text) { listing.spells(operand, operands_of(expr)[at]) }
  claim listing.spells(text, expr)

  same_widths(operands_of(text), operands_of(expr), 0)
  prove width_of(text) == width_of(expr) and is_well_formed(text)
  if text is :word(name, width) {
    stays_unassigned(name, width, listing.assignments)
  } else {
    prove every name: Text {
      every width: Int {
        not has_word(text, name, width)
          or any operand in operands_of(text) { has_word(operand, name, width) }
      }
    }

    operands_written_out(text, listing.assignments)
    same_node(written_out(text, listing.assignments), expr)
  }
}
