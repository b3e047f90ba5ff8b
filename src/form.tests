test "a constant is made from its bits, with no zero limbs on top" {
  form = Form.constant(List.filled_by(200, i => i == 1 or i == 64))
  expect "{form.expr}" == "200'h10000000000000002" and form.size == 2
  expect Form.constant([false, false]) == Form.zeros(2)
}

test "a form counts its nodes, and leaves out those that change nothing" {
  x = Form.word("x", 8)
  expect Form.concat([x.sliced(0, 8).shifted(:left, 0).extended(:sign, 8)]) == x

  form = Form.concat([x.sliced(1, 2), x.combined(:bit_or, x.inverted())])
  expect "{form.expr}" == "\{x[2:1], x | ~x}" and form.width == 10 and form.size == 7
}
