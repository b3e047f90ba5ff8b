// Writes the nodes whose maps have opaque fields. Rebuilding the map is often no good there: it
// cuts an `^` into a piece for each run, and each piece repeats the operands. So a draft also
// follows the bits in an outline, where an `^` is one source that moves whole, as an opaque call
// does.

import ./chains { without_twins }
import ./expr { Bitwise, Expr, Extension, Shift }
import ./form { Form }
import ./labels { largest_unshared }
import ./lemmas { equivalent_parts }
import ./meaning { World, applied, bit_from, is_equivalent, shifted_index, width_from }
import ./rebuild { rebuild, size_of_sums, smaller }
import ./wiring { Wiring }

// The outline's sources may be any forms. Once the form has been rebuilt from a map, `unrebuilt` is
// what it would have been otherwise, since a later move may merge with that.
pub type Draft { pub readonly form: Form, outline: Wiring, unrebuilt: Frozen<Form>? = none }
  claim if @unrebuilt is some(form) { @outline.describes(form.expr) }
  claim @outline.describes(@form.expr)

pub spec fn Draft.is_within(self, scope: Expr) -> Bool {
  @form.is_within(scope)
    and @outline.is_within(scope)
    and (@unrebuilt is not some(form) or form.is_within(scope))
}

// A form that moves whole.
pub fn Draft.of(form: Form) -> Draft {
  claim result.form == form
  claim every scope: Expr { not form.is_within(scope) or result.is_within(scope) }

  Draft { form, outline: Wiring.of(form) }
}

pub fn Draft.of_wiring(wiring: Wiring) -> Draft {
  claim wiring.describes(result.form.expr)
  claim every scope: Expr { not wiring.is_within(scope) or result.is_within(scope) }

  Draft { form: rebuild(wiring), outline: wiring }
}

pub fn Draft.labeled(self, label: Int) -> Draft {
  claim result.form.expr == @form.expr
  claim every scope: Expr { not @is_within(scope) or result.is_within(scope) }

  form = @form.labeled(label)
  if @outline == Wiring.of(@form) { Draft.of(form) } else { Draft { form, outline: @outline } }
}

// Storing the terms of each step of a long sum would take memory for the square of its length.
pub fn Draft.without_long_sum(self) -> Draft {
  claim result.form == @form
  claim every scope: Expr { not @is_within(scope) or result.is_within(scope) }

  if term_count(@outline) > largest_unshared { Draft.of(@form) } else { self }
}

// Takes the form that's rebuilt from the node's map, unless that's larger.
pub fn Draft.or_rebuilt(take self, wiring: Wiring, is_cautious: Bool) -> Draft {
  proved require wiring.describes(@form.expr)
  claim wiring.describes(result.form.expr)
  claim every scope: Expr {
    if (old self).is_within(scope) and wiring.is_within(scope) { result.is_within(scope) }
  }

  // It has been tried already.
  if @outline == wiring { return self }

  // Spelling out long sums takes time, so that isn't done just to find that they're too long.
  most = if is_cautious { sure_size(@form) } else { cost(@form) }
  if size_of_sums(wiring) > most { return self }
  rebuilt = rebuild(wiring)
  if is_cautious and not is_sure_to_help(rebuilt, @form) { return self }
  (new_cost, old_cost) = (cost(rebuilt), cost(@form))
  if old_cost < new_cost { return self }

  // An `^` that's shorter than its terms becomes one term itself.
  outline = if new_cost < old_cost and has_sums(@outline) { Wiring.of(rebuilt) } else { @outline }
  Draft { form: rebuilt, outline, unrebuilt: Frozen.of(@unrebuilt_form()) }
}

// The form for a whole expression. The one that was longer may be shorter once its terms cancel.
pub fn Draft.finished(self) -> Form {
  claim is_equivalent(result.expr, @form.expr)
  claim every scope: Expr { not @is_within(scope) or result.is_within(scope) }

  form = without_twins([@form])[0]
  if @unrebuilt is none { return form }
  other = without_twins([@unrebuilt_form()])[0]
  if exact_size(other.expr) < exact_size(form.expr) { other } else { form }
}

// Canceling puts labels on a form, and so makes its own `size` an estimate.
fn exact_size(expr: Expr) -> Int {
  if expr is :constant(value, _) { return max(value.limbs.size, 1) }
  1 + expr.operands().sum(operand => exact_size(operand))
}

fn Draft.unrebuilt_form(self) -> Form {
  claim is_equivalent(result.expr, @form.expr)
  claim every scope: Expr { not @is_within(scope) or result.is_within(scope) }

  if @unrebuilt is some(form) { form.value } else { @form }
}

// A size only counts the largest shared value that's read. This allows as much again for the
// others.
fn cost(form: Form) -> Int { form.size + form.labels.shared_size() }

// Dropping a shared value saves nothing if something else reads it too, and one node can't tell.
// So this only counts on that for a short form.
fn is_sure_to_help(rebuilt: Form, as_written: Form) -> Bool {
  rebuilt.size < as_written.size and rebuilt.own_size() <= sure_size(as_written)
}

fn sure_size(as_written: Form) -> Int { max(as_written.own_size(), largest_unshared) }

// `as_written` is the node itself, over its simplified operands, and `unrebuilt` is over theirs.
fn shortest(take outline: Wiring, take as_written: Form, unrebuilt: Form?) -> Draft {
  proved require outline.describes(as_written.expr)
  proved require unrebuilt is not some(other) or outline.describes(other.expr)
  claim is_equivalent(result.form.expr, (old as_written).expr)
  claim every scope: Expr {
    if (old outline).is_within(scope)
        and (old as_written).is_within(scope)
        and (unrebuilt is not some(other) or other.is_within(scope)) {
      result.is_within(scope)
    }
  }

  moved = rebuild(outline)
  other = unrebuilt else return Draft { form: smaller(moved, as_written), outline }
  form = smaller(smaller(moved, as_written), other)
  Draft { form, outline, unrebuilt: Frozen.of(smaller(moved, other)) }
}

// An outline that has no `^` to cut up.
fn Draft.movable(self) -> Wiring {
  claim result.describes(@form.expr)
  claim every scope: Expr { not @is_within(scope) or result.is_within(scope) }

  if has_sums(@outline) { Wiring.of(@form) } else { @outline }
}

// The whole forms that it's an `^` of. Listing them lets one that comes twice cancel.
fn Draft.terms(self) -> Wiring {
  claim result.describes(@form.expr)
  claim every scope: Expr { not @is_within(scope) or result.is_within(scope) }

  if has_sums(@outline) { @outline } else { Wiring.of(@form) }
}

fn has_sums(outline: Wiring) -> Bool { outline.runs.any(run => run.signal.is_sum()) }

fn term_count(terms: Wiring) -> Int { terms.runs[0].signal.taps.size }

pub fn Draft.inverted(self) -> Draft {
  claim every scope: Expr { not @is_within(scope) or result.is_within(scope) }
  claim result.form.width == @form.width
  claim every world: World {
    every i in 0..@form.width { result.form.bit(i, world) != @form.bit(i, world) }
  }

  shortest(@movable().inverted(), @form.inverted(), @unrebuilt.map(form => form.inverted()))
}

pub fn Draft.shifted(self, kind: Shift, amount: Int) -> Draft {
  claim every scope: Expr { not @is_within(scope) or result.is_within(scope) }
  claim result.form.width == @form.width
  claim every world: World {
    every i in 0..@form.width {
      index = shifted_index(kind, amount, @form.width, i)
      result.form.bit(i, world) == (0 <= index < @form.width and @form.bit(index, world))
    }
  }

  shortest(
    @movable().shifted(kind, amount),
    @form.shifted(kind, amount),
    @unrebuilt.map(form => form.shifted(kind, amount)),
  )
}

pub fn Draft.sliced(self, low: Int, width: Int) -> Draft {
  claim every scope: Expr { not @is_within(scope) or result.is_within(scope) }
  claim result.form.width == width
  claim every world: World {
    every i in 0..width { result.form.bit(i, world) == @form.bit(low + i, world) }
  }

  shortest(
    @movable().sliced(low, width),
    @form.sliced(low, width),
    @unrebuilt.map(form => form.sliced(low, width)),
  )
}

pub fn Draft.extended(self, kind: Extension, width: Int) -> Draft {
  claim every scope: Expr { not @is_within(scope) or result.is_within(scope) }
  claim result.form.width == width
  claim every world: World {
    every i in 0..width {
      result.form.bit(i, world)
        == ((i < @form.width or kind is :sign) and @form.bit(min(i, @form.width - 1), world))
    }
  }

  shortest(
    @movable().extended(kind, width),
    @form.extended(kind, width),
    @unrebuilt.map(form => form.extended(kind, width)),
  )
}

pub fn Draft.combined(self, operator: Bitwise, other: Draft, is_cautious: Bool) -> Draft {
  claim every scope: Expr {
    if @is_within(scope) and other.is_within(scope) { result.is_within(scope) }
  }

  claim result.form.width == @form.width
  claim every world: World {
    every i in 0..@form.width {
      result.form.bit(i, world) == applied(operator, @form.bit(i, world), other.form.bit(i, world))
    }
  }

  as_written = @form.combined(operator, other.form)
  var outline = @movable().combined(operator, other.movable())
  if outline is some(sum) and has_sums(sum) {
    (left, right) = (@terms(), other.terms())
    outline = left.combined(operator, right)

    // In a routine, a long sum may be shared, and so seem shorter than what's left of its terms.
    // But listing many that are left isn't sure to help, since every round could list them again.
    if outline is some(terms) and not as_written.labels.is_empty() {
      counts = (term_count(left), term_count(right))
      kept = term_count(terms)
      if kept == counts.0 + counts.1 or (is_cautious and kept > largest_unshared) {
        return Draft { form: as_written, outline: terms }
      }

      if min(counts.0, counts.1) <= largest_unshared {
        return Draft { form: rebuild(terms), outline: terms }
      }
    }
  }

  merged = outline else return Draft.of(as_written)
  if has_sums(merged) or (@unrebuilt is none and other.unrebuilt is none) {
    return shortest(merged, as_written, none)
  }

  shortest(merged, as_written, @unrebuilt_form().combined(operator, other.unrebuilt_form()))
}

// The highest part comes first.
pub fn Draft.concat(parts: [Draft]) -> Draft {
  spec exprs = parts.map(part => part.form.expr)
  claim every scope: Expr {
    if every part in parts { part.is_within(scope) } { result.is_within(scope) }
  }

  claim result.form.width == width_from(exprs, 0)
  claim every world: World {
    every i in 0..result.form.width { result.form.bit(i, world) == bit_from(exprs, 0, i, world) }
  }

  var outline = Wiring.empty()
  for at, part in reverse parts {
    invariant outline.width == width_from(exprs, at)
    invariant every scope: Expr {
      if every done in parts { done.is_within(scope) } { outline.is_within(scope) }
    }

    invariant every world: World {
      every i in 0..outline.width { outline.bit(i, world) == bit_from(exprs, at, i, world) }
    }

    outline.append(part.movable(), 0, part.form.width)
  }

  forms = parts.map(part => part.form)
  if parts.all(part => part.unrebuilt is none) {
    return shortest(outline, Form.concat(forms), none)
  }

  others = parts.map(part => part.unrebuilt_form())
  proof equivalent_parts(others.map(form => form.expr), exprs)
  shortest(outline, Form.concat(forms), Form.concat(others))
}
