// Short ways to build and measure expressions, for the tests here and the scripts in test/.

import bittrace { Expr, Routine, opaque, word }

pub fn w(name: Str) -> Expr { word(name, 32) }

pub fn x() -> Expr { w("x") }

pub fn y() -> Expr { w("y") }

pub fn f(operand: Expr) -> Expr { opaque("f", [operand], 32) }

pub fn h(operands: [Expr]) -> Expr { opaque("h", copy operands, 32) }

// Joins the terms with `^`, from the left.
pub fn chain(terms: [Expr]) -> Expr {
  var sum = terms[0]
  for term in terms[1..] { sum = sum.bit_xor(term) }
  sum
}

pub fn node_count(expr: Expr) -> Int { 1 + expr.operands().sum(operand => node_count(operand)) }

pub fn size(code: Routine) -> Int {
  node_count(code.result) + code.assignments.sum(step => node_count(step.value))
}
