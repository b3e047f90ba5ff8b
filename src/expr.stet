// Expressions over fixed-width words, and how they're written.

import big { Nat }
import ./lemmas { is_same_step }
import ./meaning { has_one, operands_of }

// Bit 0 is the lowest. Any tree can be built, and its widths are checked when it's used.
pub type Expr =
  | word(Text, Int)     // A name and a width.
  | constant(Nat, Int)  // A value and a width.
  | invert(Frozen<Expr>)
  | bitwise(Bitwise, Frozen<Expr>, Frozen<Expr>)
  | shift(Shift, Frozen<Expr>, Int)
  | slice(Frozen<Expr>, Int, Int)          // The operand, its lowest bit that's kept, and a width.
  | concat(Frozen<List<Expr>>)             // The highest part comes first.
  | extend(Extension, Frozen<Expr>, Int)   // The Int is the new width.
  | opaque(Text, Frozen<List<Expr>>, Int)  // A name, the operands and the result's width.

pub table Bitwise | symbol: Str {
  bit_and         | "&"
  bit_or          | "|"
  bit_xor         | "^"
}

pub table Shift | symbol: Str | is_rotation: Bool {
  left          | "<<"        | false
  right         | ">>"        | false
  right_signed  | ">>>"       | false
  rotate_left   | "rotl"      | true
  rotate_right  | "rotr"      | true
}

pub table Extension | symbol: Str {
  zero              | "zext"
  sign              | "sext"
}

pub fn Expr.bit_not(take self) -> Expr { :invert(Frozen.of(self)) }

pub fn Expr.bit_and(take self, take other: Expr) -> Expr {
  :bitwise(:bit_and, Frozen.of(self), Frozen.of(other))
}

pub fn Expr.bit_or(take self, take other: Expr) -> Expr {
  :bitwise(:bit_or, Frozen.of(self), Frozen.of(other))
}

pub fn Expr.bit_xor(take self, take other: Expr) -> Expr {
  :bitwise(:bit_xor, Frozen.of(self), Frozen.of(other))
}

// Shifts keep the width. Shifting by the width or more leaves nothing but what's shifted in.
pub fn Expr.shift_left(take self, amount: Int) -> Expr { :shift(:left, Frozen.of(self), amount) }

// Shifts in zeros.
pub fn Expr.shift_right(take self, amount: Int) -> Expr { :shift(:right, Frozen.of(self), amount) }

// Shifts in copies of the top bit.
pub fn Expr.shift_right_signed(take self, amount: Int) -> Expr {
  :shift(:right_signed, Frozen.of(self), amount)
}

pub fn Expr.rotate_left(take self, amount: Int) -> Expr {
  :shift(:rotate_left, Frozen.of(self), amount)
}

pub fn Expr.rotate_right(take self, amount: Int) -> Expr {
  :shift(:rotate_right, Frozen.of(self), amount)
}

// Keeps `width` bits, starting at bit `low`.
pub fn Expr.bits(take self, low: Int, width: Int) -> Expr { :slice(Frozen.of(self), low, width) }

// Adds zeros on top, until the result is `width` bits wide.
pub fn Expr.zero_extend(take self, width: Int) -> Expr { :extend(:zero, Frozen.of(self), width) }

// Adds copies of the top bit, until the result is `width` bits wide.
pub fn Expr.sign_extend(take self, width: Int) -> Expr { :extend(:sign, Frozen.of(self), width) }

// The node's children, in the order that they're written.
pub fn Expr.operands(self) -> List<Expr> {
  claim result == operands_of(self)

  match self {
    :word(_, _) | :constant(_, _) => []
    :invert(operand) | :shift(_, operand, _) | :slice(operand, _, _) | :extend(_, operand, _) => {
      [operand.value]
    }
    :bitwise(_, left, right) => [left.value, right.value]
    :concat(operands) | :opaque(_, operands, _) => operands.value
  }
}

// The same node, over as many other operands.
internal fn Expr.with_operands(self, take operands: List<Expr>) -> Expr {
  proved require operands.size == operands_of(self).size
  claim is_same_step(result, self) and operands_of(result) == old operands

  match self {
    :word(_, _) | :constant(_, _) => self
    :invert(_) => operands[0].bit_not()
    :bitwise(operator, _, _) => :bitwise(operator, Frozen.of(operands[0]), Frozen.of(operands[1]))
    :shift(kind, _, amount) => :shift(kind, Frozen.of(operands[0]), amount)
    :slice(_, low, width) => operands[0].bits(low, width)
    :concat(_) => :concat(Frozen.of(operands))
    :extend(kind, _, width) => :extend(kind, Frozen.of(operands[0]), width)
    :opaque(name, _, width) => :opaque(name, Frozen.of(operands), width)
  }
}

// Reads a bit of a constant, which has to be within its limbs.
pub fn is_set(value: Nat, i: Int) -> Bool {
  require 0 <= i < 64 * value.limbs.size
  claim result == has_one(value.limbs, i)

  (value.limbs[i / 64] >> (i % 64)) & 1 == 1
}

// The notation is Verilog's, with calls for what Verilog has no operator for.
pub Expr is Shown {
  fn text(self) -> Text {
    var out = ""
    write(edit out, self)
    out
  }
}

// Writes which bits a slice keeps, as in [15:8] or [3].
pub fn bit_range(low: Int, width: Int) -> Text {
  if width == 1 { "[{low}]" } else { "[{i128(low) + width - 1}:{low}]" }
}

fn write(edit out: Text, expr: Expr) {
  match expr {
    :word(name, _) => out.add(name)
    :constant(value, width) => out.add("{width}'h{value.to_radix(16)}")
    :invert(operand) => {
      out.add("~")
      write_grouped(edit out, operand, is_infix(operand))
    }
    :bitwise(operator, left, right) => {
      is_chain = left is :bitwise(inner, _, _) and inner == operator
      write_grouped(edit out, left, is_infix(left) and not is_chain)
      out.add(" {operator.symbol} ")
      write_grouped(edit out, right, is_infix(right))
    }
    :shift(kind, operand, amount) if kind.is_rotation => {
      write_call(edit out, kind.symbol, operand, amount)
    }
    :shift(kind, operand, amount) => {
      write_grouped(edit out, operand, is_infix(operand))
      out.add(" {kind.symbol} {amount}")
    }
    :slice(operand, low, width) => {
      write_grouped(edit out, operand, is_infix(operand) or operand is :invert(_))
      out.add(bit_range(low, width))
    }
    :concat(parts) => write_list(edit out, "\{", parts, "}")
    :extend(kind, operand, width) => write_call(edit out, kind.symbol, operand, width)
    :opaque(name, operands, _) => write_list(edit out, "{name}(", operands, ")")
  }
}

fn is_infix(expr: Expr) -> Bool {
  expr is :bitwise(_, _, _) or (expr is :shift(kind, _, _) and not kind.is_rotation)
}

fn write_grouped(edit out: Text, expr: Expr, needs_parentheses: Bool) {
  if needs_parentheses { out.add("(") }
  write(edit out, expr)
  if needs_parentheses { out.add(")") }
}

fn write_call(edit out: Text, name: Str, operand: Expr, number: Int) {
  out.add("{name}(")
  write(edit out, operand)
  out.add(", {number})")
}

fn write_list(edit out: Text, open: Str, items: [Expr], close: Str) {
  out.add(open)
  for at, item in items {
    if at > 0 { out.add(", ") }
    write(edit out, item)
  }

  out.add(close)
}
