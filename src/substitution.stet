// What it means to put an expression in place of a word. Nothing here is compiled.

import ./direct { are_tied, is_always, is_direct, is_direct_at, is_direct_from }
import ./expr { Expr }
import ./lemmas { have_same_values, same_parts }
import ./meaning {
  WordBit, World, bit_of, has_name, has_same_value, has_word, has_word_width, is_well_formed,
  is_within, width_from, width_of,
}

// Puts `value` in place of each word that's called `name`.
pub spec fn substituted(expr: Expr, name: Text, value: Expr) -> Expr {
  match expr {
    :word(found, _) => if found == name { value } else { expr }
    :constant(_, _) => expr
    :invert(operand) => :invert(Frozen.of(substituted(operand, name, value)))
    :bitwise(operator, left, right) => {
      first = substituted(left, name, value)
      second = substituted(right, name, value)
      :bitwise(operator, Frozen.of(first), Frozen.of(second))
    }
    :shift(kind, operand, amount) =>
      :shift(kind, Frozen.of(substituted(operand, name, value)), amount)
    :slice(operand, low, width) => :slice(Frozen.of(substituted(operand, name, value)), low, width)
    :concat(parts) => :concat(Frozen.of(parts.map(part => substituted(part, name, value))))
    :extend(kind, operand, width) =>
      :extend(kind, Frozen.of(substituted(operand, name, value)), width)
    :opaque(operation, operands, width) => {
      :opaque(operation, Frozen.of(operands.map(part => substituted(part, name, value))), width)
    }
  }
}

pub proof fn substitution_holds(expr: Expr, name: Text, value: Expr) {
  require is_well_formed(expr), is_well_formed(value), has_word_width(expr, name, width_of(value))

  spec made = substituted(expr, name, value)
  claim is_well_formed(made) and width_of(made) == width_of(expr)
  claim has_words_from(made, expr, name, value)
  claim not has_name(expr, name) or is_within(value, made)
  claim not is_direct(value) or stays_direct(made, expr)
  claim every before: World {
    every after: World {
      if is_assignment(before, name, value, after) { has_same_value(made, before, expr, after) }
    }
  }

  match expr {
    :word(_, _) | :constant(_, _) => {}
    :invert(operand) | :shift(_, operand, _) | :slice(operand, _, _) | :extend(_, operand, _) => {
      substitution_holds(operand, name, value)
    }
    :bitwise(_, left, right) => {
      substitution_holds(left, name, value)
      substitution_holds(right, name, value)
      spec first = substituted(left, name, value)
      spec second = substituted(right, name, value)
      same_relations(first, left, second, right, name, value)
    }
    :concat(operands) | :opaque(_, operands, _) => each_substitution_holds(operands, name, value)
  }
}

pub proof fn leaves_alone(expr: Expr, name: Text, value: Expr) {
  claim has_name(expr, name) or substituted(expr, name, value) == expr

  match expr {
    :word(found, width) => prove has_word(expr, found, width)
    :constant(_, _) => {}
    :invert(operand) | :shift(_, operand, _) | :slice(operand, _, _) | :extend(_, operand, _) => {
      leaves_alone(operand, name, value)
    }
    :bitwise(_, left, right) => {
      leaves_alone(left, name, value)
      leaves_alone(right, name, value)
    }
    :concat(operands) | :opaque(_, operands, _) => {
      prove every operand in operands {
        has_name(expr, name) or substituted(operand, name, value) == operand
      } by {
        leaves_alone(operand, name, value)
      }
    }
  }
}

// The other words stay, and any new one comes from the value.
pub proof fn words_after_substitution(
  expr: Expr,
  name: Text,
  value: Expr,
  other: Text,
  width: Int,
) {
  spec stays = other != name and has_word(expr, other, width)
  spec is_there = has_word(substituted(expr, name, value), other, width)
  claim not stays or is_there
  claim not is_there or stays or has_word(value, other, width)
}

proof fn each_substitution_holds(exprs: [Expr], name: Text, value: Expr) {
  require is_well_formed(value)
  require every expr in exprs {
    is_well_formed(expr) and has_word_width(expr, name, width_of(value))
  }

  spec made = exprs.map(expr => substituted(expr, name, value))
  claim width_from(made, 0) == width_from(exprs, 0)
  claim every expr in made { is_well_formed(expr) }
  claim every at, expr in exprs {
    has_words_from(made[at], expr, name, value)
      and (not has_name(expr, name) or is_within(value, made[at]))
  }

  claim if is_direct(value) {
    every i in 0..width_from(exprs, 0) {
      not is_direct_from(exprs, 0, i) or is_direct_from(made, 0, i)
    }
  } by {
    parts_stay_direct(made, exprs, 0)
  }

  claim every before: World {
    every after: World {
      if is_assignment(before, name, value, after) {
        have_same_values(made, before, exprs, after, 0)
      }
    }
  } by {
    // Without this step, the search takes a long time.
    prove every at in 0..exprs.size { has_same_value(made[at], before, exprs[at], after) }
    same_parts(made, before, exprs, after, 0)
  }

  prove every at, expr in exprs { holds(made[at], expr, name, value) } by {
    substitution_holds(expr, name, value)
  }
}

spec fn holds(made: Expr, expr: Expr, name: Text, value: Expr) -> Bool {
  is_well_formed(made)
    and width_of(made) == width_of(expr)
    and has_words_from(made, expr, name, value)
    and (not has_name(expr, name) or is_within(value, made))
    and (not is_direct(value) or stays_direct(made, expr))
    and every before: World {
      every after: World {
        if is_assignment(before, name, value, after) { has_same_value(made, before, expr, after) }
      }
    }
}

// Whether `after` is `before`, except that the word `name` holds what `value` was there.
pub spec fn is_assignment(before: World, name: Text, value: Expr, after: World) -> Bool {
  after.results == before.results
    and (every i in 0..width_of(value) {
      after.words.has(WordBit { name, index: i }) == bit_of(value, i, before)
    })
    and every bit: WordBit {
      bit.name == name or after.words.has(bit) == before.words.has(bit)
    }
}

// The world in which the word `name` has been given a value.
pub spec fn assigned(before: World, name: Text, value: Expr) -> World {
  opaque

  claim is_assignment(before, name, value, result)
  claim every bit in result.words { bit.name != name or 0 <= bit.index < width_of(value) }

  others = before.words.filter(bit => bit.name != name)
  World {
    words: others + ones_below(width_of(value), before, name, value),
    results: before.results,
  }
}

pub spec fn ones_below(count: Int, world: World, name: Text, value: Expr) -> List<WordBit> {
  claim every bit: WordBit {
    result.has(bit)
      == (bit.name == name and 0 <= bit.index < count and bit_of(value, bit.index, world))
  }

  if count <= 0 { return [] }
  lower = ones_below(count - 1, world, name, value)
  if bit_of(value, count - 1, world) { lower + [WordBit { name, index: count - 1 }] } else { lower }
}

// Whether each word of `made` is in `value`, or is in `expr` and isn't the one that was replaced.
pub spec fn has_words_from(made: Expr, expr: Expr, name: Text, value: Expr) -> Bool {
  every other: Text {
    every width: Int {
      not has_word(made, other, width)
        or has_word(value, other, width)
        or (other != name and has_word(expr, other, width))
    }
  }
}

pub spec fn stays_direct(made: Expr, expr: Expr) -> Bool {
  every i in 0..width_of(expr) { not is_direct_at(expr, i) or is_direct_at(made, i) }
}

spec fn stands_for(made: Expr, expr: Expr, name: Text, value: Expr) -> Bool {
  every before: World {
    has_same_value(made, before, expr, assigned(before, name, value))
  }
}

// Bits that are fixed or tied for every input still are when a word is given a value.
proof fn same_relations(a: Expr, left: Expr, b: Expr, right: Expr, name: Text, value: Expr) {
  require stands_for(a, left, name, value),
    stands_for(b, right, name, value),
    width_of(left) == width_of(right)
  claim every i in 0..width_of(left) {
    every bit: Bool {
      (not is_always(left, i, bit) or is_always(a, i, bit))
        and (not is_always(right, i, bit) or is_always(b, i, bit))
        and (not are_tied(left, right, i, bit) or are_tied(a, b, i, bit))
    }
  }
}

proof fn parts_stay_direct(made: [Expr], exprs: [Expr], at: Int) {
  require made.size == exprs.size, 0 <= at <= exprs.size
  require every j in 0..exprs.size {
    width_of(made[j]) == width_of(exprs[j]) and stays_direct(made[j], exprs[j])
  }

  decreases exprs.size - at
  claim every i in 0..width_from(exprs, at) {
    not is_direct_from(exprs, at, i) or is_direct_from(made, at, i)
  }

  if at < exprs.size { parts_stay_direct(made, exprs, at + 1) }
}
