// The assignments of an answer, and the names that they get.

import ./expr { Expr }
import ./meaning {
  has_name, has_word, is_equivalent, is_well_formed, is_within, width_of, words_match,
}
import ./routine { Assignment, Routine }
import ./routine_widths { lists_inputs }
import ./substitution { leaves_alone, substituted }
import ./tidy { is_tidy }
import ./writing_out {
  assigns, calls, inputs_of, is_valid_routine, uses_at, writes_out, written_out,
}

// A map's names are `distinct`, so each value has one to itself. A simplified routine's are
// `reused`, as the caller's were.
pub type Naming = distinct | reused

// `taken` has the inputs, which are the words of `scope`, and the names that have been given.
// `counts` says how often the caller's `original` routine assigns each name, and `called` has the
// names of its opaque operations. `suffixes` has the last number that was tried after each stem.
pub type Listing {
  pub readonly naming: Naming,
  pub readonly assignments: List<Assignment> = [],
  pub readonly scope: ProofOnly<Expr>,
  pub readonly original: ProofOnly<Routine>,
  taken: Set<Text>,
  counts: Map<Text, Int>,
  called: Set<Text>,
  suffixes: Map<Text, Int> = Map(),
}
  claim @naming is :reused or has_new_names(@assignments, @scope)
  claim has_own_or_new_names(@assignments, @original)
  claim @scope == inputs_of(@original)
  claim words_match(@scope, @scope) and has_one_width_each(@original.assignments, @scope)
  claim every assignment in @original.assignments { @counts.has(assignment.name) }
  claim every name: Text { not calls(@original, name) or @called.has(name) }
  claim every name: Text { not has_name(@scope, name) or @taken.has(name) }
  claim every assignment in @assignments {
    @taken.has(assignment.name) and can_read(assignment.value, @assignments, @scope)
  }

// Whether no name is assigned twice, or is a word of `scope`.
pub spec fn has_new_names(assignments: [Assignment], scope: Expr) -> Bool {
  every at, assignment in assignments {
    not has_name(scope, assignment.name)
      and every earlier in 0..at { assignments[earlier].name != assignment.name }
  }
}

// Whether each name is one that `original` assigns, with that width, or else is new: no input,
// assignment or opaque operation of `original` has it, and it's assigned once.
pub spec fn has_own_or_new_names(assignments: [Assignment], original: Routine) -> Bool {
  every at, assignment in assignments {
    assigns(original.assignments, assignment.name, width_of(assignment.value))
      or (not has_name(inputs_of(original), assignment.name)
        and not calls(original, assignment.name)
        and (every own in original.assignments { own.name != assignment.name })
        and every earlier in 0..at { assignments[earlier].name != assignment.name })
  }
}

spec fn has_one_width_each(assignments: [Assignment], scope: Expr) -> Bool {
  every assignment in assignments {
    every width: Int {
      not is_known(assignment.name, width, assignments, scope)
        or width == width_of(assignment.value)
    }
  }
}

// Whether it's well formed, and each of its words is assigned or is in `scope`, with that width.
pub spec fn can_read(expr: Expr, assignments: [Assignment], scope: Expr) -> Bool {
  is_well_formed(expr) and every name: Text {
    every width: Int {
      not has_word(expr, name, width) or is_known(name, width, assignments, scope)
    }
  }
}

pub spec fn is_known(name: Text, width: Int, assignments: [Assignment], scope: Expr) -> Bool {
  has_word(scope, name, width) or assigns(assignments, name, width)
}

// Whether `text` is a way to write `expr`, after the assignments.
pub spec fn Listing.spells(self, text: Expr, expr: Expr) -> Bool {
  can_read(text, @assignments, @scope)
    and width_of(text) == width_of(expr)
    and written_out(text, @assignments) == expr
}

// Whether it's a way to write some tidy expression that has the same value.
pub spec fn Listing.rewrites(self, text: Expr, expr: Expr) -> Bool {
  made = written_out(text, @assignments)
  @spells(text, made) and is_equivalent(made, expr) and is_tidy(made) and is_within(made, @scope)
}

// `inputs` has the width of each of the routine's inputs.
pub fn Listing.new(routine: Routine, inputs: Map<Text, Int>, naming: Naming) -> Listing {
  proved require is_valid_routine(routine) and lists_inputs(inputs, routine)
  claim result.scope == inputs_of(routine) and result.original == routine
  claim result.naming == naming and result.assignments.size == 0

  proof writes_out(routine)
  prove every at, assignment in routine.assignments {
    uses_at(routine, at, assignment.name, width_of(assignment.value))
  }

  var counts = Map<Text, Int>()
  for assignment in routine.assignments { counts.increment(assignment.name) }
  Listing {
    naming,
    scope: proof_only(inputs_of(routine)),
    original: proof_only(routine),
    taken: Set.of(inputs.keys()),
    counts,
    called: routine.operation_names(),
  }
}

// Adds an assignment, and returns the word that reads it. `first_name` is the caller's for it, and
// `is_free` says that nothing else needs that name while this value is read.
pub fn Listing.keep(
  edit self,
  value: Expr,
  width: Int,
  first_name: read Text?,
  is_free: Bool,
) -> Expr {
  proved require can_read(value, @assignments, @scope) and width == width_of(value)
  proved require first_name is not some(own) or assigns(@original.assignments, own, width)
  claim @scope == old @scope and @original == old @original and @naming == old @naming
  claim result is :word(name, _)
    and (@naming is :distinct
      or (is_free and first_name == name)
      or every own in @original.assignments { own.name != name })
  claim every expr: Expr { not (old self).spells(value, expr) or @spells(result, expr) }
  claim every text: Expr {
    is_overwritten =
      @naming is :reused and is_free and first_name is some(own) and has_name(text, own)
    every expr: Expr {
      not (old self).spells(text, expr) or is_overwritten or @spells(text, expr)
    }
  }

  name: Text = if first_name is some(own) and @allows(own, is_free) {
    own
  } else {
    @new_name(first_name else "t")
  }

  prove every text: Expr {
    has_name(text, name) or substituted(text, name, value) == text
  } by {
    leaves_alone(text, name, value)
  }

  @taken.add(name)
  @assignments.push(Assignment { name, value })
  :word(name, width)
}

fn Listing.allows(self, name: Text, is_free: Bool) -> Bool {
  match @naming {
    :distinct => @counts.get(name) == 1 and not @taken.has(name)
    :reused => is_free
  }
}

// A new name isn't one of the caller's, since that may yet be wanted for its own value. Nor
// is it an operation's, which it would hide in code that's pasted.
fn Listing.new_name(edit self, stem: Str) -> Text {
  claim not @taken.has(result) and not @counts.has(result) and not @called.has(result)
  claim identical(self, Listing { ..old self, suffixes: @suffixes })

  loop {
    @suffixes.increment(stem)
    name = "{stem}_{@suffixes[stem]}"
    if not @counts.has(name) and not @taken.has(name) and not @called.has(name) { return name }
  }
}

pub fn Listing.into_routine(take self, take outcome: Expr) -> Routine {
  proved require can_read(outcome, @assignments, @scope)
  claim result.assignments == old @assignments and result.result == old outcome
  claim is_valid_routine(result)

  Routine { assignments: @assignments, result: outcome }
}
