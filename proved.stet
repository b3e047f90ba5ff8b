// The rules that compare two calls. Nothing here is compiled.

import ./bittrace { Expr, map_bits, simplify }
import ./src/canonical { one_wiring }
import ./src/meaning { has_word, is_equivalent, is_valid, is_within, words_match }
import ./src/tracer { trace }

// Equal expressions get one form, if their maps have no opaque fields.
pub proof fn plain_maps_get_one_form(a: Expr, b: Expr) {
  require is_valid(a), is_valid(b), words_match(a, b), is_equivalent(a, b)
  claim if map_bits(a) returns map_a
      and map_bits(b) returns map_b
      and simplify(a) returns form_a
      and simplify(b) returns form_b {
    not (map_a.has_no_opaque_field() and map_b.has_no_opaque_field()) or form_a == form_b
  }

  if trace(a) returns first
      and trace(b) returns second
      and first.wiring.is_plain()
      and second.wiring.is_plain() {
    spec both: Expr = :bitwise(:bit_xor, Frozen.of(a), Frozen.of(b))
    prove is_within(a, both) and is_within(b, both) and words_match(both, both)
    one_wiring(first.wiring, second.wiring, both)
  }
}
