# bittrace
Code that packs and unpacks fields piles up shifts and masks, until it's hard to see what they do.
This Stet package traces each bit of such an expression to a constant, an input bit or an *opaque*
operation, which is one that it doesn't look into, such as an addition. It then writes a compact
equivalent. It also finds the input bits that are never used, and says whether one expression
exactly undoes another.

## A first program
Run these commands in the folder that holds this one, which they take to be called `bittrace`.

```sh
stet new fields tool empty
cd fields
stet add ../bittrace bits/bittrace
```

Put this program in src/main.stet.

```stet
import bits/bittrace { constant, map_bits, simplify, undoes, unused_bits, word }

fn main() {
  x = word("x", 32)
  field = x.shift_right(8).bit_and(constant(0xff, 32))
  Console.print("{field} is {simplify(field)}")
  Console.print("{map_bits(field)}")
  Console.print("Never used: {unused_bits(field)}")

  swapped = x.shift_left(16).bit_or(x.shift_right(16))
  Console.print("Swapping halves undoes itself: {undoes(swapped, swapped, "x", "x")}")

  _ = simplify(x.bit_or(word("y", 8)).bit_not()) catch refusal {
    Console.print("Refused {refusal}")
  }
}
```

Then `stet run` prints this.

```text
(x >> 8) & 32'hff is zext(x[15:8], 32)
[31:8] = 0
[7:0] = x[15:8]
Never used: [x[7:0], x[31:16]]
Swapping halves undoes itself: yes
Refused at operand [0]: the operands' widths differ: 32 and 8
```

[demo/main.stet](demo/main.stet) is a longer example, which packs a color into 16 bits.

## Building an expression
Bit 0 is the lowest, and a width is any Int from 1 up. `Expr` is a plain variant, so you can also
`match` on a result ([src/expr.stet](src/expr.stet)).

| Call | Printed as | Meaning |
|-|-|-|
| `word("x", 32)` | `x` | An input. One name has one width |
| `constant(0xff, 32)`, `wide_constant(nat, 200)` | `32'hff` | A `u64` or a `big.Nat`, which has to fit |
| `a.bit_not()` | `~a` | Flips every bit |
| `a.bit_and(b)`, `bit_or`, `bit_xor` | `a & b`, `a \| b`, `a ^ b` | The widths have to be equal |
| `a.shift_left(n)`, `shift_right`, `shift_right_signed` | `a << n`, `a >> n`, `a >>> n` | Keeps the width. n is 0 or more, and may exceed it |
| `a.rotate_left(n)`, `rotate_right` | `rotl(a, n)`, `rotr(a, n)` | n is 0 or more, and is taken modulo the width |
| `a.bits(8, 4)` | `a[11:8]` | Four bits, from bit 8 up |
| `concat([a, b])` | `{a, b}` | The first part is the highest |
| `a.zero_extend(64)`, `sign_extend` | `zext(a, 64)`, `sext(a, 64)` | Widens to 64 bits |
| `opaque("add", [a, b], 32)` | `add(a, b)` | Any other function of its operands, with a 32-bit result |

An `&` or an `|` of unrelated bits counts as an opaque operation too. So does an `^`, unless it
cancels later, as it does in a delta swap or a Gray code.

## Asking about it
| For an expression | For a routine | Returns |
|-|-|-|
| `simplify` | `simplify_routine` | A compact one with the same width and value |
| `map_bits` | `map_routine_bits` | A `BitMap`, with its `fields` from the lowest up, and `origin_of(bit)` |
| `unused_bits` | `unused_routine_bits` | The ranges of each input that the result never reads |
| `undoes` | `routine_undoes` | `:yes`, `:no(bit)` or `:unknown(bit)` |
| `check` | `check_routine` | The width |

`undoes(backward, forward, input, output)` asks whether `backward` gives back the word `input` of
`forward`, when its own word `output` holds the result of `forward`. Any other word, such as a key,
is shared.

A mismatch of widths fails with a `Refusal`, which has the `node` at fault, the `path` of operand
positions that leads to it, and the `problem`. A `RoutineRefusal` adds the `part` of the routine,
and an `UndoRefusal` or a `RoutineUndoRefusal` says which of the two was at fault.

## Routines
A routine is a list of assignments, and then a result. Write one whenever a value is read twice. A
word means the latest earlier assignment to its name, and is an input if there's none.

```stet
import bits/bittrace { assign, opaque, routine, simplify_routine, word }

fn main() {
  (x, t, u) = (word("x", 32), word("t", 32), word("u", 32))
  steps = [assign("t", opaque("f", [x], 32)), assign("u", t)]
  code = routine(steps, opaque("h", [u, t], 32))
  Console.print("{simplify_routine(code)}")
}
```

```text
t = f(x)
h(t, t)
```

The answer only assigns values that it reads twice, and gives them your names where it can. It may
also have new names, such as `x_1`. [NOTES.md](NOTES.md) has the exact rules.

## Limits
A bit takes an *opaque step* if it comes through an `opaque` node, or an `&` or an `|` of two bits
that aren't constants, equal or opposite. A step that's shifted out or masked off doesn't count.

- **Simplifying does no Boolean algebra.** `(x & y) | (x & ~y)` stays as it is, and `y` isn't
  reported as unused.
- **An answer may be longer than what you wrote.** A mask over copies of a sign can be much longer:
  `(x >>> 8) & 32'h55555555` comes back as five masked shifts.
- **An opaque operation's width isn't printed,** so two different ones can look the same. With an
  8-bit `f` and a 16-bit `f`, `zext(f(x), 32) ^ zext(f(x), 32)` isn't zero.
- **`undoes` may say `:unknown` of a bit that takes an opaque step,** and the truth may then be
  either. It's sure to settle such a bit if that comes through no `opaque` node, at most 12 bits of
  words reach it, and the `input` has at most 1,024 bits.
- **A shift register may get `:unknown` when it's written with shifts and masks.** Write slices, as
  in `x[5] & x[30]`, and not `((x >> 5) & (x >> 30)) & 32'h1`.
- **A bit that takes an opaque step is followed for up to 256 terms of an `^`.** Beyond that, the
  answers are still true, but terms may not cancel and unused bits may be missed. Verdicts have no
  such limit, so they can take minutes and many gigabytes on a cipher such as Keccak.
- **An expression is a tree,** so a subtree is traced again for each use. A loop whose steps read
  their input twice doubles the time with each step, unless you write it as a routine.
- **Time and memory grow with fields and terms, and not with width.** A long chain of `|` or `^`,
  or a routine whose rounds each add to a sum, costs four times as much when it's twice as long.
  Simplifying a cipher, or a CRC of 256 bytes, takes seconds and a few hundred megabytes, but
  10,000 xorshift steps on 64 bits take half a minute and 10 GB.
- **The calls recurse.** 100,000 levels of nesting fit on a program's stack, and 400,000 are a
  panic. A routine may be any length, but values that are each read once come back nested.

## What's proved
These hold for every call that returns, for all inputs and whatever the opaque operations do. The
claims are in [bittrace.stet](bittrace.stet) and [proved.stet](proved.stet). They rest on
[src/meaning.stet](src/meaning.stet), which defines each node's width and value, and which is only
checked by reading.

An expression *only moves bits* if no bit takes an opaque step, and each ends up as a constant, an
input bit or its inverse.

- **A simplified expression** is valid, has the original's width and value, and has no other words.
  It has none of the idle steps that NOTES.md lists, such as a `~` of a `~`.
- **Equal expressions get the same form** if they only move bits, or if their maps have no opaque
  fields, provided that a name has the same width in both. That form has at most four nodes for
  each field, and one more.
- **The map** covers the result, and each bit has the value that its field and `origin_of` say. An
  input field names bits that its word has. A bit that's only moved is never in an opaque field,
  and no field of constant or input bits could take the next bit up.
- **Unused bits** are inside their words, and changing them never changes the result. If no bit
  takes an opaque step, none is missed.
- **A verdict is true.** After `:yes` the input always comes back, and after `:no(bit)` some input
  gets that bit wrong. If `forward` takes no opaque step, `:unknown` names a bit of `backward` that
  takes one, and every bit that takes none comes back.
- **A refusal** comes exactly when some node's widths don't match, a name has two widths, or the
  two sides of `undoes` don't fit together. Its reason is true, and its `path` leads to a node with
  no mismatch inside it. The same goes for a routine, where the part that's blamed for a mismatch
  is the first to have one.
- **A routine** gets the guarantees above for its simplified form, map, unused bits and verdict, as
  if each assigned word were replaced by its expression, and with all its inputs for its words. But
  its form is only proved to be that expression's, with no assignments, if it only moves bits.
- **A name that an answer assigns** is one that you assigned, or else is new. A new name is assigned
  once, and no input, assignment or opaque operation of yours has it. A map assigns no name twice,
  and never an input's.

## What's only tested
The rest is tested by examples, and much of it on random trees against a slow model.
- Calls end and don't panic. The scripts in test/ time them on ciphers and other long routines.
- Forms are tidy beyond the bound above. Nothing says that one is the shortest possible.
- Opaque operations on the same bits cancel, their neighboring bits are joined, and unused bits are
  found around and inside them.
- No chain of `^` in an answer has a term twice.
- `undoes` settles the bits that the limits above allow, and the limit of 256 terms changes no
  verdict. A verdict that it does give is proved.
- A routine gets the same plain fields, unused bits and verdict as its expression would.
- The values that a routine keeps, their names, the order of unused ranges and the choice among
  several faults are as NOTES.md says.
- The functions that build expressions are right, and so is all that's printed. The proofs are
  about the values that a call returns, so any text that you paste is only tested.

A few internal rules are checked on every call instead, such as that `unused_bits` has looked inside
each operation that's read, that `undoes` has found all that a bit reads, and that an opaque `&` or
`|` has no idle constant. Only a bug in this package could break one, and that would be a panic.

## Working on it
`stet test` runs the tests, and [.ci/run](.ci/run) has all that a change has to pass. To read the
code, start at [src/tracer.stet](src/tracer.stet), which finds where each bit comes from.
[src/rebuild.stet](src/rebuild.stet) and [src/draft.stet](src/draft.stet) write the forms, and
[src/plan.stet](src/plan.stet) finishes an answer.
