// A routine's forms are its values as they're written out, so they may have 2^n nodes after n
// rounds. Their subtrees are shared in memory, and labels say which ones, so that nothing has to
// walk or count one twice. Labels are only hints: a wrong one could cost time, but not a value.

// It mirrors the top of a form's tree. An expression's forms have no `node`, and so cost nothing.
pub type Labels { node: Frozen<Node>? = none }

// `label` is 0 if the node has none. `shared_size` is the part of its form's size that only counts
// once, however often the form is read.
type Node { label: Int = 0, shared_size: Size = 0, operands: List<Labels> = [] }

pub fn Labels.empty() -> Labels { Labels {} }

pub fn Labels.is_empty(self) -> Bool { @node is none }

pub fn Labels.label(self) -> Int { @node?.label else 0 }

pub fn Labels.shared_size(self) -> Size { @node?.shared_size else 0 }

// Those of a new node, given its operands'.
pub fn Labels.over(operands: [Labels]) -> Labels {
  claim result.is_empty() == every operand in operands { operand.is_empty() }

  if operands.all(operand => operand.is_empty()) { return Labels {} }
  var shared_size: Size = 0
  for operand in operands { shared_size = max(shared_size, operand.shared_size()) }
  Labels { node: Frozen.of(Node { shared_size, operands: copy operands }) }
}

// How much less than their sum a node's operands count for. Only the largest shared part counts,
// since the others are usually inside it, as a cipher's earlier rounds are.
pub fn Labels.overlap(self) -> Size {
  claim not @is_empty() or result == 0

  node = @node else return 0
  max(node.operands.sum(operand => operand.shared_size()) - node.shared_size, 0)
}

// They aren't empty unless these are, since the operand's size is then an estimate too.
pub fn Labels.of_operand(self, position: Int) -> Labels {
  claim result.is_empty() == @is_empty()

  node = @node else return Labels {}
  if node.operands.get(position) is some(operand) and not operand.is_empty() { return operand }
  Labels { node: Frozen.of(Node {}) }
}

// A form with more nodes than this is taken to be shared. A smaller one costs little to repeat, so
// it counts in full at each place where it's read, as in an expression.
pub const most_unshared_nodes = 16

// Puts a label on the top node of a form of this size.
pub fn Labels.with_label(self, label: Int, size: Int) -> Labels {
  claim not result.is_empty()

  shared_size = if size - @shared_size() > most_unshared_nodes { size - 1 } else { @shared_size() }
  operands = if @node is some(node) { copy node.operands } else { List<Labels>() }
  Labels { node: Frozen.of(Node { label, shared_size, operands }) }
}

// Hands out labels that differ, from 1 up.
pub type Labeler { last: Int = 0 }

pub fn Labeler.new() -> Labeler { Labeler {} }

pub fn Labeler.next_label(edit self) -> Int {
  @last += 1
  @last
}
