// Writes the forms of a plan, with an assignment for each value that it keeps.

import ./expr { Expr }
import ./graph { Graph }
import ./lemmas { is_same_step, same_node, same_widths }
import ./lifetimes { Placement, are_last_reads, last_reads, name_holders, overwrite_nothing }
import ./listing { Listing }
import ./meaning { has_name, has_word, is_well_formed, is_within, operands_of, width_of }
import ./plan { Plan, are_own_names }
import ./writing_out { operands_written_out, written_out }

// Adds the plan's assignments to the listing, and returns an expression for each of its forms.
pub fn share(take first_plan: Plan, edit listing: Listing) -> List<Expr> {
  spec scope = old listing.scope
  proved require first_plan.is_within(listing.scope) and first_plan.has_names_of(listing.original)
  proved require listing.assignments.size == 0
  claim listing.scope == scope and result.size == (old first_plan).forms.size
  claim listing.original == old listing.original and listing.naming == old listing.naming
  claim every at, form in (old first_plan).forms { listing.rewrites(result[at], form.expr) }

  plan = first_plan.without_twins()
  last = last_reads(plan.graph, plan.roots, plan.placements)
  holders = match listing.naming {
    :distinct => Set<Int>()
    :reused => name_holders(plan.graph, plan.placements, last, plan.first_names)
  }

  texts =
    write(plan.graph, plan.placements, plan.first_names, holders, edit listing, proof_only(last))
  plan.roots.map(root => texts[root] else panic("a root is read"))
}

// Returns how each node that's read is written.
fn write(
  graph: Graph,
  placements: [Placement],
  first_names: Map<Int, Text>,
  holders: Set<Int>,
  edit listing: Listing,
  last: ProofOnly<List<Int>>,
) -> List<Expr?> {
  proved require listing.assignments.size == 0
  proved require are_own_names(first_names, graph, listing.original)
    and are_last_reads(last, graph, placements)
  proved require every at, node in graph.nodes {
    placements[at] is :unread or is_within(node.expr, listing.scope)
  }

  proved require overwrite_nothing(holders, graph, placements, last, first_names)
  proved require listing.naming is :reused or holders.is_empty()
  claim listing.original == old listing.original and listing.naming == old listing.naming
  claim listing.scope == old listing.scope and result.size == graph.nodes.size
  claim every at, node in graph.nodes {
    result[at] is not some(text) or last[at] < graph.nodes.size or listing.spells(text, node.expr)
  }

  var texts = List<Expr?>()
  for done, node in graph.nodes {
    invariant listing.scope == old listing.scope and texts.size == done
    invariant listing.original == old listing.original and listing.naming == old listing.naming

    // What will be read again still has its value, and no later holder overwrites it too soon.
    invariant every at in 0..done {
      texts[at] is not some(text) or last[at] < done or listing.spells(text, graph.nodes[at].expr)
    }

    invariant every at in done..graph.nodes.size {
      input = graph.nodes[at].expr
      placements[at] is :unread or input is not :word(_, _) or listing.spells(input, input)
    }

    invariant every at in 0..done {
      every holder in holders {
        if holder >= done and texts[at] is some(text) and first_names.get(holder) is some(name) {
          not has_name(text, name) or last[at] <= holder
        }
      }
    }

    if placements[done] is :unread {
      texts.push(none)
      continue
    }

    operands = node.operands.map(operand => texts[operand] else panic("its operands are read too"))
    var text = node.expr.with_operands(operands)
    proof spells_node(listing, text, node.expr)
    if placements[done] is :assigned {
      text = listing.keep(text, node.width, first_names.get(done), holders.has(done))
    }

    texts.push(text)
  }

  texts
}

// A node is spelled by spelling its operands.
proof fn spells_node(listing: Listing, text: Expr, expr: Expr) {
  require is_well_formed(expr), is_within(expr, listing.scope), is_same_step(text, expr)
  require expr is not :word(_, _) or listing.spells(expr, expr)
  require operands_of(text).size == operands_of(expr).size
  require every at, operand in operands_of(text) { listing.spells(operand, operands_of(expr)[at]) }
  claim listing.spells(text, expr)

  same_widths(operands_of(text), operands_of(expr), 0)
  prove width_of(text) == width_of(expr) and is_well_formed(text)
  if text is not :word(_, _) {
    prove every name: Text {
      every width: Int {
        not has_word(text, name, width)
          or any operand in operands_of(text) { has_word(operand, name, width) }
      }
    }

    operands_written_out(text, listing.assignments)
    same_node(written_out(text, listing.assignments), expr)
  }
}
