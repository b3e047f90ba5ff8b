// Writes the nodes whose maps have opaque fields. Rebuilding the map is often no good there: it
// cuts an `^` into a piece for each run, and each piece repeats the operands. So a draft also
// follows the bits in an outline, where an `^` is one source that moves whole, as an opaque call
// does.

import ./expr { Bitwise, Expr, Extension, Shift }
import ./form { Form }
import ./meaning { World, applied, bit_from, is_equivalent, shifted_index, width_from }
import ./rebuild { rebuild, smaller }
import ./wiring { Wiring }

// The outline's sources may be any forms.
pub type Draft { pub readonly form: Form, outline: Wiring }
  claim @outline.describes(@form.expr)

pub spec fn Draft.is_within(self, scope: Expr) -> Bool {
  @form.is_within(scope) and @outline.is_within(scope)
}

// A form that moves whole.
pub fn Draft.of(form: Form) -> Draft {
  claim result.form == form
  claim every scope: Expr { not form.is_within(scope) or result.is_within(scope) }

  Draft { form, outline: Wiring.of(form) }
}

pub fn Draft.of_wiring(wiring: Wiring) -> Draft {
  claim wiring.describes(result.form.expr)
  claim every scope: Expr { not wiring.is_within(scope) or result.is_within(scope) }

  Draft { form: rebuild(wiring), outline: wiring }
}

// Takes the form that's rebuilt from the node's map, unless that's larger.
pub fn Draft.or_rebuilt(take self, wiring: Wiring) -> Draft {
  proved require wiring.describes(@form.expr)
  claim wiring.describes(result.form.expr)
  claim every scope: Expr {
    if (old self).is_within(scope) and wiring.is_within(scope) { result.is_within(scope) }
  }

  // It has been tried already.
  if @outline == wiring { return self }
  rebuilt = rebuild(wiring)

  // An `^` that's shorter than its terms becomes one term itself.
  if rebuilt.size < @form.size and has_sums(@outline) { return Draft.of(rebuilt) }
  Draft { form: smaller(rebuilt, @form), outline: @outline }
}

// `as_written` is the node itself, over its simplified operands.
fn shortest(take outline: Wiring, take as_written: Form) -> Draft {
  proved require outline.describes(as_written.expr)
  claim is_equivalent(result.form.expr, (old as_written).expr)
  claim every scope: Expr {
    if (old outline).is_within(scope) and (old as_written).is_within(scope) {
      result.is_within(scope)
    }
  }

  form = smaller(rebuild(outline), as_written)
  Draft { form, outline }
}

// An outline that has no `^` to cut up.
fn Draft.movable(self) -> Wiring {
  claim result.describes(@form.expr)
  claim every scope: Expr { not @is_within(scope) or result.is_within(scope) }

  if has_sums(@outline) { Wiring.of(@form) } else { @outline }
}

// The whole forms that it's an `^` of. Listing them lets one that comes twice cancel.
fn Draft.terms(self) -> Wiring {
  claim result.describes(@form.expr)
  claim every scope: Expr { not @is_within(scope) or result.is_within(scope) }

  if has_sums(@outline) { @outline } else { Wiring.of(@form) }
}

fn has_sums(outline: Wiring) -> Bool { outline.runs.any(run => run.signal.taps.size > 1) }

pub fn Draft.inverted(self) -> Draft {
  claim every scope: Expr { not @is_within(scope) or result.is_within(scope) }
  claim result.form.width == @form.width
  claim every world: World {
    every i in 0..@form.width { result.form.bit(i, world) != @form.bit(i, world) }
  }

  shortest(@movable().inverted(), @form.inverted())
}

pub fn Draft.shifted(self, kind: Shift, amount: Int) -> Draft {
  claim every scope: Expr { not @is_within(scope) or result.is_within(scope) }
  claim result.form.width == @form.width
  claim every world: World {
    every i in 0..@form.width {
      index = shifted_index(kind, amount, @form.width, i)
      result.form.bit(i, world) == (0 <= index < @form.width and @form.bit(index, world))
    }
  }

  shortest(@movable().shifted(kind, amount), @form.shifted(kind, amount))
}

pub fn Draft.sliced(self, low: Int, width: Int) -> Draft {
  claim every scope: Expr { not @is_within(scope) or result.is_within(scope) }
  claim result.form.width == width
  claim every world: World {
    every i in 0..width { result.form.bit(i, world) == @form.bit(low + i, world) }
  }

  shortest(@movable().sliced(low, width), @form.sliced(low, width))
}

pub fn Draft.extended(self, kind: Extension, width: Int) -> Draft {
  claim every scope: Expr { not @is_within(scope) or result.is_within(scope) }
  claim result.form.width == width
  claim every world: World {
    every i in 0..width {
      result.form.bit(i, world)
        == ((i < @form.width or kind is :sign) and @form.bit(min(i, @form.width - 1), world))
    }
  }

  shortest(@movable().extended(kind, width), @form.extended(kind, width))
}

pub fn Draft.combined(self, operator: Bitwise, other: Draft) -> Draft {
  claim every scope: Expr {
    if @is_within(scope) and other.is_within(scope) { result.is_within(scope) }
  }

  claim result.form.width == @form.width
  claim every world: World {
    every i in 0..@form.width {
      result.form.bit(i, world) == applied(operator, @form.bit(i, world), other.form.bit(i, world))
    }
  }

  as_written = @form.combined(operator, other.form)
  var outline = @movable().combined(operator, other.movable())
  if outline is some(sum) and has_sums(sum) { outline = @terms().combined(operator, other.terms()) }
  shortest(outline else return Draft.of(as_written), as_written)
}

// The highest part comes first.
pub fn Draft.concat(parts: [Draft]) -> Draft {
  spec exprs = parts.map(part => part.form.expr)
  claim every scope: Expr {
    if every part in parts { part.is_within(scope) } { result.is_within(scope) }
  }

  claim result.form.width == width_from(exprs, 0)
  claim every world: World {
    every i in 0..result.form.width { result.form.bit(i, world) == bit_from(exprs, 0, i, world) }
  }

  var outline = Wiring.empty()
  for at, part in reverse parts {
    invariant outline.width == width_from(exprs, at)
    invariant every scope: Expr {
      if every done in parts { done.is_within(scope) } { outline.is_within(scope) }
    }

    invariant every world: World {
      every i in 0..outline.width { outline.bit(i, world) == bit_from(exprs, at, i, world) }
    }

    outline.append(part.movable(), 0, part.form.width)
  }

  forms = parts.map(part => part.form)
  shortest(outline, Form.concat(forms))
}
