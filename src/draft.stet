// Writes the nodes whose maps have opaque fields. Rebuilding the map is often no good there: it
// cuts an `^` into a piece for each run, and each piece repeats the operands. So a draft also
// follows the bits in an outline, where an `^` is one source that moves whole, as an opaque call
// does.

import ./expr { Bitwise, Expr, Extension, Shift }
import ./form { Form }
import ./labels { most_unshared_nodes }
import ./lemmas { equivalent_parts }
import ./meaning { World, applied, bit_from, is_equivalent, shifted_index, width_from }
import ./plan { Plan }
import ./rebuild { rebuild, size_of_sums, smaller }
import ./trace_settings { Writing }
import ./wiring { Wiring }

// The outline's sources may be any forms. Once the form has been rebuilt from a map, `unrebuilt` is
// what it would have been otherwise, since a later move may merge with that.
pub type Draft { pub readonly form: Form, outline: Wiring, unrebuilt: Frozen<Form>? = none }
  claim if @unrebuilt is some(form) { @outline.describes(form.expr) }
  claim @outline.describes(@form.expr)

pub spec fn Draft.is_within(self, scope: Expr) -> Bool {
  @form.is_within(scope)
    and @outline.is_within(scope)
    and (@unrebuilt is not some(form) or form.is_within(scope))
}

// A form that moves whole.
pub fn Draft.of(form: Form) -> Draft {
  claim result.form == form
  claim every scope: Expr { not form.is_within(scope) or result.is_within(scope) }

  Draft { form, outline: Wiring.of(form) }
}

pub fn Draft.of_wiring(wiring: Wiring) -> Draft {
  claim wiring.describes(result.form.expr)
  claim every scope: Expr { not wiring.is_within(scope) or result.is_within(scope) }

  Draft { form: rebuild(wiring), outline: wiring }
}

pub fn Draft.labeled(self, label: Int) -> Draft {
  claim result.form.expr == @form.expr
  claim every scope: Expr { not @is_within(scope) or result.is_within(scope) }

  form = @form.labeled(label)
  if @outline == Wiring.of(@form) { Draft.of(form) } else { Draft { form, outline: @outline } }
}

// Storing all the terms of each step of a sum would take memory for the square of its length.
const most_terms_stored = 16

// A sum with more terms than are stored becomes one term.
pub fn Draft.for_storing(self) -> Draft {
  claim result.form == @form
  claim every scope: Expr { not @is_within(scope) or result.is_within(scope) }

  if term_count(@outline) > most_terms_stored { Draft.of(@form) } else { self }
}

// Takes the form that's rebuilt from the node's map, unless that's larger.
pub fn Draft.or_rebuilt(take self, wiring: Wiring, writing: Writing) -> Draft {
  proved require wiring.describes(@form.expr)
  claim wiring.describes(result.form.expr)
  claim every scope: Expr {
    if (old self).is_within(scope) and wiring.is_within(scope) { result.is_within(scope) }
  }

  // It has been tried already.
  if @outline == wiring { return self }

  // Spelling out sums takes time, so that isn't done just to find that they're too large.
  most = if writing is :cautious { sure_size(@form) } else { cost(@form) }
  if size_of_sums(wiring) > most { return self }
  rebuilt = rebuild(wiring)
  if writing is :cautious and not is_sure_to_help(rebuilt, @form) { return self }
  (new_cost, old_cost) = (cost(rebuilt), cost(@form))
  if old_cost < new_cost { return self }

  // An `^` that's shorter than its terms becomes one term itself.
  outline = if new_cost < old_cost and has_sums(@outline) { Wiring.of(rebuilt) } else { @outline }
  Draft { form: rebuilt, outline, unrebuilt: Frozen.of(@unrebuilt_form()) }
}

// The form for a whole expression. The one that was longer may be shorter once its terms cancel.
pub fn Draft.canceled_form(self) -> Form {
  claim is_equivalent(result.expr, @form.expr)
  claim every scope: Expr { not @is_within(scope) or result.is_within(scope) }

  form = without_twins(@form)
  if @unrebuilt is none { return form }
  other = without_twins(@unrebuilt_form())
  if exact_size(other.expr) < exact_size(form.expr) { other } else { form }
}

fn without_twins(form: Form) -> Form { Plan.of_trees([form]).without_twins().forms[0] }

// Canceling puts labels on a form, and so makes its own `size` an estimate.
fn exact_size(expr: Expr) -> Int {
  if expr is :constant(value, _) { return max(value.limbs.size, 1) }
  1 + expr.operands().sum(operand => exact_size(operand))
}

fn Draft.unrebuilt_form(self) -> Form {
  claim is_equivalent(result.expr, @form.expr)
  claim every scope: Expr { not @is_within(scope) or result.is_within(scope) }

  if @unrebuilt is some(form) { form.value } else { @form }
}

// A size only counts the largest shared value that's read. This allows as much again for the
// others.
fn cost(form: Form) -> Int { form.size + form.labels.shared_size() }

// Dropping a shared value saves nothing if something else reads it too, and one node can't tell.
// So this only counts on that for a short form.
fn is_sure_to_help(rebuilt: Form, as_written: Form) -> Bool {
  rebuilt.size < as_written.size and rebuilt.own_size() <= sure_size(as_written)
}

fn sure_size(as_written: Form) -> Int { max(as_written.own_size(), most_unshared_nodes) }

// `as_written` is the node itself, over its simplified operands, and `unrebuilt` is over theirs.
fn shortest(take outline: Wiring, take as_written: Form, unrebuilt: Form?) -> Draft {
  proved require outline.describes(as_written.expr)
  proved require unrebuilt is not some(other) or outline.describes(other.expr)
  claim is_equivalent(result.form.expr, (old as_written).expr)
  claim every scope: Expr {
    if (old outline).is_within(scope)
        and (old as_written).is_within(scope)
        and (unrebuilt is not some(other) or other.is_within(scope)) {
      result.is_within(scope)
    }
  }

  moved = rebuild(outline)
  other = unrebuilt else return Draft { form: smaller(moved, as_written), outline }
  form = smaller(smaller(moved, as_written), other)
  Draft { form, outline, unrebuilt: Frozen.of(smaller(moved, other)) }
}

// Makes one move, which `step` makes of a form. `outline` has been moved already.
inline fn Draft.moved(self, take outline: Wiring, step: fn(Form) -> Form) -> Draft {
  shortest(outline, step(@form), @unrebuilt.map(form => step(form)))
}

// An outline that has no `^` to cut up.
fn Draft.movable(self) -> Wiring {
  claim result.describes(@form.expr)
  claim every scope: Expr { not @is_within(scope) or result.is_within(scope) }

  if has_sums(@outline) { Wiring.of(@form) } else { @outline }
}

// The whole forms that it's an `^` of. Listing them lets one that comes twice cancel.
fn Draft.terms(self) -> Wiring {
  claim result.describes(@form.expr)
  claim every scope: Expr { not @is_within(scope) or result.is_within(scope) }

  if has_sums(@outline) { @outline } else { Wiring.of(@form) }
}

fn has_sums(outline: Wiring) -> Bool { outline.runs.any(run => run.signal.is_sum()) }

fn term_count(terms: Wiring) -> Int { terms.runs[0].signal.taps.size }

pub fn Draft.inverted(self) -> Draft {
  claim every scope: Expr { not @is_within(scope) or result.is_within(scope) }
  claim result.form.width == @form.width
  claim every world: World {
    every i in 0..@form.width { result.form.bit(i, world) != @form.bit(i, world) }
  }

  @moved(@movable().inverted(), form => form.inverted())
}

pub fn Draft.shifted(self, kind: Shift, amount: Int) -> Draft {
  claim every scope: Expr { not @is_within(scope) or result.is_within(scope) }
  claim result.form.width == @form.width
  claim every world: World {
    every i in 0..@form.width {
      index = shifted_index(kind, amount, @form.width, i)
      result.form.bit(i, world) == (0 <= index < @form.width and @form.bit(index, world))
    }
  }

  @moved(@movable().shifted(kind, amount), form => form.shifted(kind, amount))
}

pub fn Draft.sliced(self, low: Int, width: Int) -> Draft {
  claim every scope: Expr { not @is_within(scope) or result.is_within(scope) }
  claim result.form.width == width
  claim every world: World {
    every i in 0..width { result.form.bit(i, world) == @form.bit(low + i, world) }
  }

  @moved(@movable().sliced(low, width), form => form.sliced(low, width))
}

pub fn Draft.extended(self, kind: Extension, width: Int) -> Draft {
  claim every scope: Expr { not @is_within(scope) or result.is_within(scope) }
  claim result.form.width == width
  claim every world: World {
    every i in 0..width {
      result.form.bit(i, world)
        == ((i < @form.width or kind is :sign) and @form.bit(min(i, @form.width - 1), world))
    }
  }

  @moved(@movable().extended(kind, width), form => form.extended(kind, width))
}

pub fn Draft.combined(self, operator: Bitwise, other: Draft, writing: Writing) -> Draft {
  claim every scope: Expr {
    if @is_within(scope) and other.is_within(scope) { result.is_within(scope) }
  }

  claim result.form.width == @form.width
  claim every world: World {
    every i in 0..@form.width {
      result.form.bit(i, world) == applied(operator, @form.bit(i, world), other.form.bit(i, world))
    }
  }

  as_written = @form.combined(operator, other.form)
  found = @combined_outline(operator, other, as_written, writing)
  (outline, spelling) = found else return Draft.of(as_written)
  match spelling {
    :as_written => Draft { form: as_written, outline }
    :term_by_term => Draft { form: rebuild(outline), outline }
    :shortest => {
      unrebuilt: Form? = if has_sums(outline) { none } else { @combined_unrebuilt(operator, other) }
      shortest(outline, as_written, unrebuilt)
    }
  }
}

// Returns none if neither side has been rebuilt.
fn Draft.combined_unrebuilt(self, operator: Bitwise, other: Draft) -> Form? {
  if @unrebuilt is none and other.unrebuilt is none { return none }
  @unrebuilt_form().combined(operator, other.unrebuilt_form())
}

// How a node with two operands is written: over their forms, from its outline, or whichever of
// those is shorter.
type Spelling = as_written | term_by_term | shortest

// Returns none if an `&` or an `|` meets unrelated bits.
fn Draft.combined_outline(
  self,
  operator: Bitwise,
  other: Draft,
  as_written: Form,
  writing: Writing,
) -> (Wiring, Spelling)? {
  proved require @form.width == other.form.width
  claim if result is some((outline, _)) {
    outline.width == @form.width and every world: World {
      every i in 0..@form.width {
        outline.bit(i, world) == applied(operator, @form.bit(i, world), other.form.bit(i, world))
      }
    }
  }

  claim every scope: Expr {
    if result is some((outline, _)) and @is_within(scope) and other.is_within(scope) {
      outline.is_within(scope)
    }
  }

  moved = try @movable().combined(operator, other.movable())
  if not has_sums(moved) { return (moved, :shortest) }
  (left, right) = (@terms(), other.terms())
  sum = try left.combined(operator, right)
  if as_written.labels.is_empty() { return (sum, :shortest) }
  spelling = spelling_of_shared_sum(term_count(left), term_count(right), term_count(sum), writing)
  (sum, spelling)
}

// Listing more of a shared sum's terms than this isn't sure to help, since every round could list
// them again, and the answer would grow with the square of the rounds.
const most_terms_relisted = 16

// In a routine, a side with many terms may be shared, and so seem shorter than the terms that
// `remain` of both sides once some have canceled.
fn spelling_of_shared_sum(left: Int, right: Int, remain: Int, writing: Writing) -> Spelling {
  if remain == left + right or (writing is :cautious and remain > most_terms_relisted) {
    :as_written
  } else if min(left, right) <= most_terms_relisted {
    :term_by_term
  } else {
    :shortest
  }
}

// The highest part comes first.
pub fn Draft.concat(parts: [Draft]) -> Draft {
  spec exprs = parts.map(part => part.form.expr)
  claim every scope: Expr {
    if every part in parts { part.is_within(scope) } { result.is_within(scope) }
  }

  claim result.form.width == width_from(exprs, 0)
  claim every world: World {
    every i in 0..result.form.width { result.form.bit(i, world) == bit_from(exprs, 0, i, world) }
  }

  var outline = Wiring.empty()
  for at, part in reverse parts {
    invariant outline.width == width_from(exprs, at)
    invariant every scope: Expr {
      if every done in parts { done.is_within(scope) } { outline.is_within(scope) }
    }

    invariant every world: World {
      every i in 0..outline.width { outline.bit(i, world) == bit_from(exprs, at, i, world) }
    }

    outline.append(part.movable(), 0, part.form.width)
  }

  forms = parts.map(part => part.form)
  if parts.all(part => part.unrebuilt is none) {
    return shortest(outline, Form.concat(forms), none)
  }

  others = parts.map(part => part.unrebuilt_form())
  proof equivalent_parts(others.map(form => form.expr), exprs)
  shortest(outline, Form.concat(forms), Form.concat(others))
}
