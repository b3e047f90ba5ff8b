// Holds forms with each different subtree once, which shows the values that are read twice.

import ./expr { Expr }
import ./form { Form }
import ./labels { Labels }
import ./lemmas { is_same_step, operands_inherit }
import ./meaning { is_well_formed, is_within, operands_of, width_of }
import ./widths { node_width }

// `operands` has positions in the graph. `expr` is written out, and may be too large to walk.
pub data Node { expr: Expr, width: Int, operands: List<Int> }

// What tells a node from the others. The `step` is the node with stand-ins for its operands.
data Outline { step: Expr, operands: List<Int> }

// A node comes after its operands. `by_label` has the subtree that each label was first seen on.
pub type Graph {
  pub readonly nodes: List<Node> = [],
  by_outline: Map<Outline, Int> = Map(),
  pub readonly by_label: Map<Int, (Expr, Int)> = Map(),
}
  claim every at, node in @nodes {
    is_well_formed(node.expr)
      and node.width == width_of(node.expr)
      and are_operands(node.operands, node.expr, @nodes)
      and every operand in node.operands { operand < at }
  }
  claim every outline, at in @by_outline {
    0 <= at < @nodes.size
      and is_same_step(outline.step, @nodes[at].expr)
      and outline.operands == @nodes[at].operands
  }
  claim every _, seen in @by_label { 0 <= seen.1 < @nodes.size and @nodes[seen.1].expr == seen.0 }

// Whether the nodes at these positions are the expression's operands.
pub spec fn are_operands(positions: [Int], expr: Expr, nodes: [Node]) -> Bool {
  positions.size == operands_of(expr).size and every i, at in positions {
    0 <= at < nodes.size and nodes[at].expr == operands_of(expr)[i]
  }
}

pub spec fn Graph.is_within(self, scope: Expr) -> Bool {
  every node in @nodes { is_within(node.expr, scope) }
}

pub spec fn Graph.extends(self, earlier: Graph) -> Bool {
  earlier.nodes.size <= @nodes.size and every at, node in earlier.nodes { @nodes[at] == node }
}

pub spec fn Graph.has_roots(self, roots: [Int], forms: [Form]) -> Bool {
  roots.size == forms.size and every at, root in roots {
    0 <= root < @nodes.size and @nodes[root].expr == forms[at].expr
  }
}

pub fn Graph.new() -> Graph { Graph {} }

// Returns the position of the form's top node.
pub fn Graph.add(edit self, form: Form) -> Int {
  claim @extends(old self) and 0 <= result < @nodes.size and @nodes[result].expr == form.expr
  claim every scope: Expr {
    if (old self).is_within(scope) and form.is_within(scope) { @is_within(scope) }
  }

  @add_tree(form.expr, form.labels)
}

// Returns the position of each form's top node.
pub fn Graph.add_all(edit self, forms: [Form]) -> List<Int> {
  claim @extends(old self) and @has_roots(result, forms)
  claim every scope: Expr {
    if (old self).is_within(scope) and every form in forms { form.is_within(scope) } {
      @is_within(scope)
    }
  }

  var roots = List<Int>()
  for form in forms { roots.push(@add(form)) }
  roots
}

fn Graph.add_tree(edit self, expr: Expr, labels: Labels) -> Int {
  proved require is_well_formed(expr)
  claim @extends(old self) and 0 <= result < @nodes.size and @nodes[result].expr == expr
  claim every scope: Expr {
    if (old self).is_within(scope) and is_within(expr, scope) { @is_within(scope) }
  }

  // These share their operands in memory, so comparing them takes no time.
  if @by_label.get(labels.label()) is some(seen) and seen.0 == expr { return seen.1 }

  proof operands_inherit(expr)
  var operands = List<Int>()
  for done, operand in expr.operands() {
    invariant @extends(old self) and operands.size == done and every i, at in operands {
      0 <= at < @nodes.size and @nodes[at].expr == operands_of(expr)[i]
    }

    operands.push(@add_tree(operand, labels.of_operand(done)))
  }

  at = @add_node(expr, operands)
  if labels.label() != 0 { @by_label[labels.label()] = (expr, at) }
  at
}

fn Graph.add_node(edit self, expr: Expr, take operands: List<Int>) -> Int {
  proved require is_well_formed(expr) and are_operands(operands, expr, @nodes)
  claim @extends(old self) and 0 <= result < @nodes.size and @nodes[result].expr == expr
  claim every scope: Expr {
    if (old self).is_within(scope) and is_within(expr, scope) { @is_within(scope) }
  }

  stand_ins = List.filled(operands.size, Expr.word("", 0))
  outline = Outline { step: expr.with_operands(stand_ins), operands }
  if @by_outline.get(outline) is some(at) { return at }

  widths = operands.map(operand => @nodes[operand].width)
  width = node_width(expr, widths) catch _ { panic("a form's widths match") }
  @by_outline[outline] = @nodes.size
  @nodes.push(Node { expr, width, operands })
  @nodes.size - 1
}
