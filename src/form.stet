// An expression that this package has written, with its width and size kept beside it. Its methods
// leave out a step that would do nothing, and merge one with a like step below it.

import big { Nat }
import ./direct { is_direct, is_direct_at, is_direct_from, is_direct_step }
import ./expr { Bitwise, Expr, Extension, Shift, is_set }
import ./labels { Labels }
import ./lemmas { equivalent_parts, is_same_step }
import ./meaning {
  World, applied, bit_from, bit_of, has_one, is_equivalent, is_well_formed, is_within, operands_of,
  shifted_index, size_of, width_from, width_of,
}
import ./tidy { is_constant_of, is_neutral, is_tidy }

// `size` counts nodes, with one for each 64 bits of a constant, or estimates them if it has
// `labels`. `number` says which of a trace's opaque operations it is, or else is 0. They come first
// so that most forms that differ are told apart without walking their trees.
pub type Form {
  pub readonly size: Int,
  pub readonly number: Int = 0,
  pub readonly width: Int,
  pub readonly labels: Labels = Labels.empty(),
  name_digest: u64 = 0,
  pub readonly expr: Expr,
}
  claim is_well_formed(@expr) and @width == width_of(@expr) and is_tidy(@expr)
  claim not @labels.is_empty() or @size >= size_of(@expr)
  claim @expr is not :word(name, _) or @name_digest == digest_of(name)
  claim @expr is not :word(_, _) or (@size == 1 and @number == 0 and @labels.is_empty())

pub spec fn Form.bit(self, i: Int, world: World) -> Bool { bit_of(@expr, i, world) }

pub spec fn Form.is_within(self, scope: Expr) -> Bool { is_within(@expr, scope) }

// Whether it takes no opaque step, and has no labels, so that its size isn't an estimate.
pub spec fn Form.is_direct(self) -> Bool { is_direct(@expr) and @labels.is_empty() }

pub fn Form.word(name: Str, width: Int) -> Form {
  require width >= 1
  claim result.expr is :word(its_name, _) and its_name == name and result.width == width

  Form { size: 1, width, name_digest: digest_of(name), expr: :word(name, width) }
}

pub fn Form.zeros(width: Int) -> Form {
  require width >= 1
  claim result.width == width
  claim every world: World {
    every i in 0..width { not result.bit(i, world) }
  }

  Form { size: 1, width, expr: :constant(Nat { limbs: [] }, width) }
}

// The lowest bit comes first.
pub fn Form.constant(bits: [Bool]) -> Form {
  require bits.size >= 1
  claim 64 * result.size < bits.size + 64
  claim result.width == bits.size and result.expr is :constant(_, _)
  claim every world: World {
    every i in 0..bits.size { result.bit(i, world) == bits[i] }
  }

  limbs = limbs_of(bits)
  size = max(limbs.size, 1)
  Form { size, width: bits.size, expr: :constant(Nat { limbs }, bits.size) }
}

fn limbs_of(bits: [Bool]) -> List<u64> {
  claim 64 * result.size < bits.size + 64
  claim result.size == 0 or result[result.size - 1] != 0
  claim every i in 0..bits.size { has_one(result, i) == bits[i] }
  claim every i in bits.size..64 * result.size { not has_one(result, i) }

  var limbs = List<u64>()
  for at, is_set in bits {
    invariant every i in at..64 * limbs.size { not has_one(limbs, i) }

    if not is_set { continue }
    limbs.grow_to(at / 64 + 1, 0)
    limbs[at / 64] |= u64(1) << (at % 64)
  }

  limbs
}

// The highest part comes first.
pub fn Form.concat(parts: [Form]) -> Form {
  require parts.size >= 1
  spec exprs = parts.map(part => part.expr)
  claim result.width == width_from(exprs, 0) and result.size <= 1 + parts.sum(part => part.size)
  claim if every part in parts { part.is_direct() } { result.is_direct() } by {
    direct_parts(exprs, 0)
  }

  claim every scope: Expr {
    if every part in parts { part.is_within(scope) } { result.is_within(scope) }
  }

  claim every world: World {
    every i in 0..result.width { result.bit(i, world) == bit_from(exprs, 0, i, world) }
  }

  if parts.size == 1 { return parts[0] }
  proof total_width(parts, 0)
  labels = labels_over(parts)
  Form {
    size: 1 + parts.sum(part => part.size) - labels.overlap(),
    width: parts.sum(part => part.width),
    labels,
    expr: :concat(Frozen.of(parts.map(part => part.expr))),
  }
}

pub fn Form.opaque(name: Str, operands: [Form], width: Int) -> Form {
  require width >= 1
  claim result.width == width
  claim every scope: Expr {
    if every operand in operands { operand.is_within(scope) } { result.is_within(scope) }
  }

  claim result.expr is :opaque(its_name, exprs, _)
    and its_name == name
    and exprs.value == operands.map(operand => operand.expr)

  labels = labels_over(operands)
  Form {
    size: 1 + operands.sum(operand => operand.size) - labels.overlap(),
    width,
    labels,
    expr: :opaque(name, Frozen.of(operands.map(operand => operand.expr)), width),
  }
}

// The same step as `node`, over forms of its operands. `whole` is the node with what they stand
// for.
pub fn Form.of_step(node: Expr, operands: [Form], whole: ProofOnly<Expr>) -> Form {
  spec exprs = operands_of(whole)
  proved require is_well_formed(whole) and is_same_step(node, whole) and operands.size == exprs.size
  proved require every at, operand in operands { is_equivalent(operand.expr, exprs[at]) }
  claim is_equivalent(result.expr, whole)
  claim every scope: Expr {
    if is_within(whole, scope) and every operand in operands { operand.is_within(scope) } {
      result.is_within(scope)
    }
  }

  proof equivalent_parts(operands.map(operand => operand.expr), exprs)
  match node {
    :word(name, width) => Form.word(name, width)
    :constant(value, width) => Form { size: max(value.limbs.size, 1), width, expr: node }
    :invert(_) => operands[0].inverted()
    :bitwise(operator, _, _) => operands[0].combined(operator, operands[1])
    :shift(kind, _, amount) => operands[0].shifted(kind, amount)
    :slice(_, low, width) => operands[0].sliced(low, width)
    :concat(_) => Form.concat(operands)
    :extend(kind, _, width) => operands[0].extended(kind, width)
    :opaque(name, _, width) => Form.opaque(name, operands, width)
  }
}

fn labels_over(operands: [Form]) -> Labels {
  claim result.is_empty() == every operand in operands { operand.labels.is_empty() }

  if operands.all(operand => operand.labels.is_empty()) { return Labels.empty() }
  Labels.over(operands.map(operand => operand.labels))
}

// Marks it as one value, wherever it's read from now on.
pub fn Form.labeled(self, label: Int) -> Form {
  claim result.expr == @expr and result.number == @number

  if @expr is :word(_, _) or @labels.label() != 0 { return self }
  Form { ..self, labels: @labels.with_label(label, @size) }
}

// Its size, apart from the shared values that it reads.
pub fn Form.own_size(self) -> Int { @size - @labels.shared_size() }

// Equal forms get the same number, and different words, operations and labels seldom do.
pub fn Form.digest(self) -> u64 {
  if @expr is :word(_, _) { return @name_digest }
  scrambled(u64.wrap(if @number > 0 { @number } else { @labels.label() }))
}

fn digest_of(name: Str) -> u64 {
  var total: u64 = 0
  for byte in name.bytes { total = scrambled(total ^ u64(byte)) }
  total
}

pub fn scrambled(number: u64) -> u64 {
  product = (number +% 1) *% 0x9e37_79b9_7f4a_7c15
  (product ^ (product >> 32)) *% 0xbf58_476d_1ce4_e5b9
}

pub fn Form.numbered(self, number: Int) -> Form {
  proved require @expr is not :word(_, _)

  Form { ..self, number }
}

pub fn Form.inverted(self) -> Form {
  claim not @is_direct() or result.is_direct()
  claim result.width == @width
  claim every world: World {
    every i in 0..@width { result.bit(i, world) != @bit(i, world) }
  }

  if @expr is :invert(_) { return @operand() }
  Form { size: @size + 1, width: @width, labels: Labels.over([@labels]), expr: @expr.bit_not() }
}

// What's under a `~` or a shift.
fn Form.operand(self) -> Form {
  proved require @expr is :invert(_) | :shift(_, _, _)
  claim operands_of(@expr) == [result.expr] and result.width == @width
  claim not @labels.is_empty() or (result.labels.is_empty() and result.size < @size)

  expr = @expr.operands()[0]
  if expr is :word(name, _) { return Form.word(name, @width) }
  Form { size: @size - 1, width: @width, labels: @labels.of_operand(0), expr }
}

pub fn Form.combined(take self, operator: Bitwise, other: Form) -> Form {
  require @width == other.width
  claim result.width == other.width
  claim not (old @labels).is_empty() or not other.labels.is_empty() or result.labels.is_empty()
  claim every scope: Expr {
    if (old self).is_within(scope) and other.is_within(scope) { result.is_within(scope) }
  }

  claim every i in 0..other.width {
    (left, right) = (old @expr, other.expr)
    not is_direct_step(operator, left, is_direct_at(left, i), right, is_direct_at(right, i), i)
      or is_direct_at(result.expr, i)
  }

  claim every world: World {
    every i in 0..other.width {
      result.bit(i, world) == applied(operator, (old self).bit(i, world), other.bit(i, world))
    }
  }

  if other.is_neutral(operator) { return self }
  if @is_neutral(operator) { return other }
  Form.bitwise(operator, self, other)
}

// This always adds the node, so it has to do something.
pub fn Form.bitwise(operator: Bitwise, take left: Form, right: Form) -> Form {
  require left.width == right.width, not left.is_neutral(operator), not right.is_neutral(operator)

  labels = Labels.over([left.labels, right.labels])
  Form {
    size: left.size + right.size + 1 - labels.overlap(),
    width: left.width,
    labels,
    expr: :bitwise(operator, Frozen.of(left.expr), Frozen.of(right.expr)),
  }
}

// Whether it's a constant that leaves the operator's other side as it is.
pub fn Form.is_neutral(self, operator: Bitwise) -> Bool {
  claim result == is_neutral(@expr, operator)

  bit = operator is :bit_and
  if @expr is :invert(operand) { has_only(operand, not bit) } else { has_only(@expr, bit) }
}

fn has_only(expr: Expr, bit: Bool) -> Bool {
  claim result == is_constant_of(expr, bit)

  :constant(value, width) = expr else return false
  spelled = min(width, 64 * value.limbs.size)
  for i in 0..spelled {
    if is_set(value, i) != bit { return false }
  }

  spelled == width or not bit
}

pub fn Form.shifted(self, kind: Shift, amount: Int) -> Form {
  require amount >= 0
  claim every scope: Expr { not @is_within(scope) or result.is_within(scope) }
  claim not @is_direct() or result.is_direct() by {
    prove every i in 0..@width {
      index = shifted_index(kind, amount, @width, i)
      is_direct_at(result.expr, i) == (not 0 <= index < @width or is_direct_at(@expr, index))
    }
  }

  claim result.width == @width
  claim every world: World {
    every i in 0..@width {
      index = shifted_index(kind, amount, @width, i)
      result.bit(i, world) == (0 <= index < @width and @bit(index, world))
    }
  }

  if @expr is :shift(inner, _, earlier) {
    if inner.is_rotation and kind.is_rotation {
      up = added_turns(left_turn(inner, earlier, @width), left_turn(kind, amount, @width), @width)
      (direction, distance) = shortest_rotation(up, @width)
      return @operand().under_shift(direction, distance)
    }

    if inner == kind {
      // Shifting by more than the width does no more, and the sum may not fit in an Int.
      total = if amount < @width - earlier { earlier + amount } else { @width }
      return @operand().under_shift(kind, total)
    }
  }

  @under_shift(kind, amount)
}

// Adds a shift that can't be merged with the step below it.
fn Form.under_shift(self, kind: Shift, amount: Int) -> Form {
  proved require amount >= 0
  proved require @expr is not :shift(inner, _, _)
    or (inner != kind and not (inner.is_rotation and kind.is_rotation))

  if amount == 0 or (kind.is_rotation and amount % @width == 0) { return self }
  labels = Labels.over([@labels])
  Form { size: @size + 1, width: @width, labels, expr: :shift(kind, Frozen.of(@expr), amount) }
}

// The rotation to the left that does the same, by less than a whole turn.
fn left_turn(kind: Shift, amount: Int, width: Int) -> Int {
  turn = amount % width
  if kind is :rotate_left or turn == 0 { turn } else { width - turn }
}

// It subtracts first, since the sum may not fit in an Int.
fn added_turns(a: Int, b: Int, width: Int) -> Int {
  if a < width - b { a + b } else { a - (width - b) }
}

// Writes a rotation to the left, by `up` places, in whichever direction is nearer.
pub fn shortest_rotation(up: Int, width: Int) -> (Shift, Int) {
  if up <= width - up { (:rotate_left, up) } else { (:rotate_right, width - up) }
}

pub fn Form.sliced(self, low: Int, width: Int) -> Form {
  require width >= 1, 0 <= low <= @width - width
  claim not @is_direct() or result.is_direct()
  claim result.width == width
  claim every world: World {
    every i in 0..width { result.bit(i, world) == @bit(low + i, world) }
  }

  if width == @width { return self }
  if @expr is :slice(operand, earlier, _) {
    labels = Labels.over([@labels.of_operand(0)])
    return Form { size: @size, width, labels, expr: :slice(operand, earlier + low, width) }
  }

  Form { size: @size + 1, width, labels: Labels.over([@labels]), expr: @expr.bits(low, width) }
}

pub fn Form.extended(self, kind: Extension, width: Int) -> Form {
  require width >= @width
  claim not @is_direct() or result.is_direct()
  claim result.width == width
  claim every world: World {
    every i in 0..width {
      result.bit(i, world) == ((i < @width or kind is :sign) and @bit(min(i, @width - 1), world))
    }
  }

  if width == @width { return self }
  if kind is :zero and @expr is :constant(value, _) {
    return Form { size: @size, width, labels: @labels, expr: :constant(value, width) }
  }

  labels = Labels.over([@labels])
  Form { size: @size + 1, width, labels, expr: :extend(kind, Frozen.of(@expr), width) }
}

proof fn total_width(parts: [Form], at: Int) {
  require 0 <= at <= parts.size
  decreases parts.size - at
  claim width_from(parts.map(part => part.expr), at) == parts[at..].sum(part => part.width)
  claim parts[at..].sum(part => part.width) >= parts.size - at

  if at < parts.size { total_width(parts, at + 1) }
}

proof fn direct_parts(parts: [Expr], at: Int) {
  require 0 <= at <= parts.size, every part in parts { is_direct(part) }
  decreases parts.size - at
  claim every i in 0..width_from(parts, at) { is_direct_from(parts, at, i) }

  if at < parts.size { direct_parts(parts, at + 1) }
}
