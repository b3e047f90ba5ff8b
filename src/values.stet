// The values that a routine's trace has worked out. The same bits get the same draft wherever they
// come, so that they're one value.

import ./draft { Draft }
import ./expr { Expr }
import ./form { Form }
import ./wiring { Wiring }

// The first draft that was written for some bits.
pub type Value { pub readonly wiring: Wiring, pub readonly draft: Draft }
  claim @wiring.describes(@draft.form.expr) and @wiring.is_reduced()

// `by_digest` goes by their wirings' digests. `digests` has the one for each first form's label.
pub type Values { by_digest: Map<u64, List<Value>> = Map(), digests: Map<Int, u64> = Map() }

pub spec fn Values.are_within(self, scope: Expr) -> Bool {
  every _, similar in @by_digest {
    every value in similar { value.draft.is_within(scope) }
  }
}

pub fn Values.new() -> Values { Values {} }

// Returns the draft that these bits were first given. If they're new, it's this one with the label.
pub fn Values.first_draft(edit self, wiring: Wiring, draft: Draft, label: Int) -> Draft {
  proved require wiring.describes(draft.form.expr) and wiring.is_reduced()
  claim wiring.describes(result.form.expr)
  claim every scope: Expr {
    if (old self).are_within(scope) and draft.is_within(scope) {
      @are_within(scope) and result.is_within(scope)
    }
  }

  digest = wiring.digest()
  edit similar = @by_digest.get_or_insert(digest, [])
  for value in similar {
    if not value.wiring.reads_same_bits(wiring) { continue }
    return if value.draft.form == draft.form { draft } else { value.draft }
  }

  first = draft.labeled(label)
  similar.push(Value { wiring, draft: first.for_storing() })
  @digests[first.form.labels.label()] = digest
  first
}

// The form that these bits were first given, if they're still kept.
pub fn Values.first_form(self, wiring: Wiring) -> Form? {
  claim if result is some(form) { form.width == wiring.width }

  similar = try @by_digest.get(wiring.digest())
  (try similar.first_where(value => value.wiring.reads_same_bits(wiring))).draft.form
}

// The value whose first form has this label and expression, if there's one.
pub fn Values.value_of(self, label: Int, expr: Expr) -> read Value? {
  claim if result is some(value) { value.draft.form.expr == expr }

  similar = try @by_digest.get(try @digests.get(label))
  similar.first_where(value => value.draft.form.expr == expr)
}

// Whether a value's first form had this label, even if that value has been forgotten.
pub fn Values.is_first_label(self, label: Int) -> Bool { @digests.has(label) }

// Forgets each value whose form doesn't have one of these labels, since they take much memory.
pub fn Values.forget_all_but(edit self, labels: Set<Int>) {
  for _, edit similar in @by_digest {
    similar.retain(value => labels.has(value.draft.form.labels.label()))
  }
}
