test "equal subtrees are one node, however they were built" {
  (x, y) = (Form.word("x", 8), Form.word("y", 8))
  var graph = Graph()
  sum = graph.add(x.combined(:bit_xor, y))
  call = graph.add(Form.opaque("f", [x.combined(:bit_xor, y), y.combined(:bit_xor, x)], 4))
  expect graph.nodes.size == 5 and graph.nodes[call].width == 4
  expect graph.nodes[call].operands == [sum, 3]
}

test "a labeled subtree is walked once" {
  var form = Form.word("x", 8), graph = Graph()
  for round in 1..=1_000 {
    form = Form.opaque("h", [form, form.inverted()], 8).labeled(round)
  }

  expect graph.add(form) == 2_000
}

test "a label that's on two subtrees doesn't mix them up" {
  var graph = Graph()
  first = graph.add(Form.opaque("f", [], 8).labeled(1))
  expect graph.add(Form.opaque("g", [], 8).labeled(1)) != first
}
