// What it means for one expression to undo another. Nothing here is compiled.

import ./direct { is_direct, is_direct_at }
import ./expr { Expr }
import ./lemmas { ignores_other_words }
import ./meaning {
  WordBit, World, bit_of, has_name, has_same_value, has_word, has_word_width, is_valid,
  is_well_formed, width_of,
}
import ./probing { cleared, with_only }
import ./substitution { assigned, is_assignment }
import ./widths { Refusal, blames_a_mismatch, blames_a_word }

// Whether `backward` can be run on the result of `forward`, and compared with its input.
pub spec fn fit_together(backward: Expr, forward: Expr, input: Text, output: Text) -> Bool {
  is_valid(forward)
    and can_follow(backward, forward, output)
    and has_word(forward, input, width_of(backward))
    and has_name(backward, output)
    and (input == output or not has_name(backward, input))
}

// Whether `backward` is valid, and each of its words is as wide as what `forward` leaves in it.
pub spec fn can_follow(backward: Expr, forward: Expr, output: Text) -> Bool {
  is_valid(backward) and every name: Text {
    every width: Int {
      not leaves(forward, output, name, width) or has_word_width(backward, name, width)
    }
  }
}

// Whether there's such a word once the result of `forward` has been put in `output`.
pub spec fn leaves(forward: Expr, output: Text, name: Text, width: Int) -> Bool {
  if name == output { width == width_of(forward) } else { has_word(forward, name, width) }
}

// This is `is_justified`, except that a word's other width may come from `forward`.
pub spec fn is_justified_after(
  refusal: Refusal,
  backward: Expr,
  forward: Expr,
  output: Text,
) -> Bool {
  if refusal.problem is :word_width_differs(name, elsewhere, _) {
    is_well_formed(backward)
      and blames_a_word(refusal, backward)
      and (has_word(backward, name, elsewhere) or leaves(forward, output, name, elsewhere))
  } else {
    blames_a_mismatch(refusal, backward)
  }
}

// Whether working out `forward` and then `backward` always gives all of the word `input`.
pub spec fn always_restores(backward: Expr, forward: Expr, input: Text, output: Text) -> Bool {
  has_word_width(forward, input, width_of(backward)) and every before: World {
    every after: World {
      if is_assignment(before, output, forward, after) {
        every i in 0..width_of(backward) {
          bit_of(backward, i, after) == before.words.has(WordBit { name: input, index: i })
        }
      }
    }
  }
}

// Whether some input comes back with this bit wrong, whatever the opaque operations do.
pub spec fn can_lose(backward: Expr, forward: Expr, input: Text, output: Text, bit: Int) -> Bool {
  0 <= bit < width_of(backward) and every world: World {
    any before: World {
      before.results == world.results and is_lost_in(before, backward, forward, input, output, bit)
    }
  }
}

pub spec fn is_lost_in(
  before: World,
  backward: Expr,
  forward: Expr,
  input: Text,
  output: Text,
  bit: Int,
) -> Bool {
  opaque

  bit_of(backward, bit, assigned(before, output, forward))
    != before.words.has(WordBit { name: input, index: bit })
}

// Whether the bit takes an opaque step, and each bit that takes none always comes back.
pub spec fn is_left_open(
  backward: Expr,
  forward: Expr,
  input: Text,
  output: Text,
  bit: Int,
) -> Bool {
  0 <= bit < width_of(backward)
    and (not is_direct(forward)
      or (not is_direct_at(backward, bit) and every i in 0..width_of(backward) {
        every before: World {
          not is_direct_at(backward, i)
            or not is_lost_in(before, backward, forward, input, output, i)
        }
      }))
}

// Two inputs that differ in the bit get the same answer, so it's wrong for one of them.
pub proof fn dropped_bit_is_lost(
  backward: Expr,
  forward: Expr,
  input: Text,
  output: Text,
  index: Int,
) {
  spec bit = WordBit { name: input, index }

  require fit_together(backward, forward, input, output), 0 <= index < width_of(backward)
  require every world: World {
    has_same_value(forward, cleared(world), forward, with_only(bit, world))
  }

  claim can_lose(backward, forward, input, output, index)

  prove every world: World {
    is_lost_in(cleared(world), backward, forward, input, output, index)
      or is_lost_in(with_only(bit, world), backward, forward, input, output, index)
  } by {
    spec here = assigned(cleared(world), output, forward)
    spec there = assigned(with_only(bit, world), output, forward)
    ignores_other_words(backward, input, here, there)
  }
}
