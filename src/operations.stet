// The opaque operations that a trace has met. Those that do the same thing to the same bits are one
// operation, however their operands were written, which lets them cancel. The two sides of an `&`
// or an `|` may come in either order.

import ./expr { Expr }
import ./form { Form }
import ./lemmas { equivalent_parts, same_parts }
import ./meaning { World, is_equivalent, operands_of }
import ./wiring { Wiring }

// An opaque operation that taps may read, and what it reads in turn.
pub type Operation { pub readonly form: Form, pub readonly operands: List<Wiring> }
  claim is_operation(@form, @operands)
  claim every here: World {
    every there: World {
      if here.results == there.results { is_decided_by(@form, @operands, here, there) }
    }
  }

// Each one in the list comes after those that are inside it. `by_digest` has their positions.
pub type Operations {
  pub readonly list: List<Operation> = [],
  by_digest: Map<Digest, List<Int>> = Map(),
}

// An operation's name, and a number for each operand.
type Digest = (Text, List<u64>)

pub spec fn is_operation(form: Form, operands: [Wiring]) -> Bool {
  exprs = operands_of(form.expr)
  form.expr is :bitwise(_, _, _) | :opaque(_, _, _)
    and operands.size == exprs.size
    and every at, operand in operands { operand.describes(exprs[at]) }
}

// Whether the form's bits agree in two worlds wherever the operands' bits that they read do.
pub spec fn is_decided_by(form: Form, operands: [Wiring], here: World, there: World) -> Bool {
  if form.expr is :bitwise(_, _, _) {
    every i in 0..form.width {
      if every operand in operands { operand.bit(i, here) == operand.bit(i, there) } {
        form.bit(i, here) == form.bit(i, there)
      }
    }
  } else {
    not (every operand in operands { operand.agrees(here, there) })
      or every i in 0..form.width { form.bit(i, here) == form.bit(i, there) }
  }
}

pub spec fn Operations.are_within(self, scope: Expr) -> Bool {
  every operation in @list {
    operation.form.is_within(scope)
      and every operand in operation.operands { operand.is_within(scope) }
  }
}

pub fn Operations.new() -> Operations { Operations {} }

// Returns the source that taps read this operation by, which is an earlier one's if it's the same.
pub fn Operations.note(edit self, form: Form, take operands: List<Wiring>) -> Form {
  proved require is_operation(form, operands)
  claim is_equivalent(result.expr, form.expr) and result.expr is not :word(_, _)
  claim every scope: Expr {
    if (old self).are_within(scope)
        and form.is_within(scope)
        and every operand in old operands { operand.is_within(scope) } {
      @are_within(scope) and result.is_within(scope)
    }
  }

  operation = Operation.new(form.numbered(@list.size + 1), operands)
  edit similar = @by_digest.get_or_insert(operation.digest(), [])
  for at in similar {
    if @list[at].is_same_as(operation) { return @list[at].form }
  }

  source = operation.form
  similar.push(@list.size)
  @list.push(operation)
  source
}

fn Operation.new(take form: Form, take operands: List<Wiring>) -> Operation {
  proved require is_operation(form, operands)

  spec exprs = operands_of(form.expr)
  prove every here: World {
    every there: World {
      if here.results == there.results { is_decided_by(form, operands, here, there) }
    }
  } by {
    if every operand in operands { operand.agrees(here, there) } {
      same_parts(exprs, here, exprs, there, 0)
    }
  }

  Operation { form, operands }
}

fn Operation.is_same_as(self, other: Operation) -> Bool {
  claim not result or is_equivalent(@form.expr, other.form.expr)

  is_alike = match (@form.expr, other.form.expr) {
    (:bitwise(mine, _, _), :bitwise(theirs, _, _)) => mine == theirs
    (:opaque(mine, _, _), :opaque(theirs, _, _)) =>
      mine == theirs and @form.width == other.form.width
    else => false
  }

  if not is_alike or @operands.size != other.operands.size { return false }
  if @form.expr is :bitwise(_, _, _)
      and @operands[0].reads_same_bits(other.operands[1])
      and @operands[1].reads_same_bits(other.operands[0]) {
    return true
  }

  for at, operand in @operands {
    invariant every done in 0..at {
      is_equivalent(operands_of(@form.expr)[done], operands_of(other.form.expr)[done])
    }

    if not operand.reads_same_bits(other.operands[at]) { return false }
  }

  proof equivalent_parts(operands_of(@form.expr), operands_of(other.form.expr))
  true
}

fn Operation.digest(self) -> Digest {
  numbers = @operands.map(operand => operand.digest())
  if @form.expr is :opaque(name, _, _) { (name, numbers) } else { ("", numbers.sorted()) }
}
