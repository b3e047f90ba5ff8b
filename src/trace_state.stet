// What a trace carries from one node to the next.

import ./expr { Expr }
import ./form { Form }
import ./labels { Labeler }
import ./meaning { is_equivalent }
import ./operations { Operations, is_operation }
import ./side_orders { SideOrders }
import ./trace_settings { Sums, Writing }
import ./values { Values }
import ./wiring { Wiring }

// `values` stays empty unless the trace's forms are shared.
pub data TraceState {
  writing: Writing,
  sums: Sums,
  operations: Operations = Operations(),
  values: Values = Values(),
  side_orders: SideOrders = SideOrders(),
  labeler: Labeler = Labeler(),
}

pub spec fn TraceState.is_within(self, scope: Expr) -> Bool {
  @operations.are_within(scope) and @values.are_within(scope)
}

pub fn TraceState.new(writing: Writing = :trees, sums: Sums = :limited) -> TraceState {
  TraceState { writing, sums }
}

// Notes an opaque operation, and returns the source that taps read it by. An expression's forms
// have no labels.
pub fn TraceState.note(edit self, form: Form, take operands: List<Wiring>) -> Form {
  proved require is_operation(form, operands)
  claim is_equivalent(result.expr, form.expr) and result.expr is not :word(_, _)
  claim every scope: Expr {
    if (old self).is_within(scope)
        and form.is_within(scope)
        and every operand in old operands { operand.is_within(scope) } {
      @is_within(scope) and result.is_within(scope)
    }
  }

  labeled = if @writing is :trees { form } else { form.labeled(@labeler.next_label()) }
  @operations.note(labeled, operands)
}
