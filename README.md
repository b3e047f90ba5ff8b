# bittrace
A Stet package that works out what a pile of shifts, masks, slices and concatenations really does.
It traces each result bit to a constant, an input bit or an opaque operation, joins neighboring bits
into slices, and writes a compact equivalent. It also finds the input bits that are never used, and
says whether one expression exactly undoes another. It takes one tree, or a [routine](#routines) of
assignments.

Add it with `stet add DIR bits/bittrace`, where DIR is this folder.

```stet
import bits/bittrace { constant, map_bits, simplify, undoes, unused_bits, word }

fn main() {
  x = word("x", 32)
  field = x.shift_right(8).bit_and(constant(0xff, 32))

  Console.print("{simplify(field)}")     // zext(x[15:8], 32)
  Console.print("{map_bits(field)}")     // [31:8] = 0, and on the next line [7:0] = x[15:8]
  for bits in unused_bits(field) { Console.print("{bits}") }  // x[7:0], and then x[31:16]

  swapped = x.shift_left(16).bit_or(x.shift_right(16))
  if undoes(swapped, swapped, "x", "x") is :yes { Console.print("It's its own inverse.") }

  _ = simplify(x.bit_or(word("y", 8)).bit_not()) catch refusal {
    Console.print("{refusal}")  // at operand [0]: the operands' widths differ: 32 and 8
  }
}
```

[demo/main.stet](demo/main.stet) is a longer example, about packing a color into 16 bits.

## Building an expression
Bit 0 is the lowest, and a width is any Int from 1 up. `Expr` is a plain variant, so you can also
`match` on a result ([src/expr.stet](src/expr.stet)).

| Call | Printed as | Meaning |
|-|-|-|
| `word("x", 32)` | `x` | An input. One name has one width |
| `constant(0xff, 32)`, `wide_constant(nat, 200)` | `32'hff` | A `u64` or a `big.Nat`, which has to fit |
| `a.bit_not()` | `~a` | |
| `a.bit_and(b)`, `bit_or`, `bit_xor` | `a & b`, `a \| b`, `a ^ b` | The widths have to be equal |
| `a.shift_left(n)`, `shift_right`, `shift_right_signed` | `a << n`, `a >> n`, `a >>> n` | Keeps the width. n is 0 or more, and may exceed it |
| `a.rotate_left(n)`, `rotate_right` | `rotl(a, n)`, `rotr(a, n)` | n is 0 or more, and is taken modulo the width |
| `a.bits(8, 4)` | `a[11:8]` | Four bits, from bit 8 up |
| `concat([a, b])` | `{a, b}` | The first part is the highest |
| `a.zero_extend(64)`, `sign_extend` | `zext(a, 64)`, `sext(a, 64)` | Widens to 64 bits |
| `opaque("add", [a, b], 32)` | `add(a, b)` | Any other function of its operands, with a 32-bit result |

## Asking about it
| Call | Returns |
|-|-|
| `simplify(e)` | An expression with the same width and value. It uses slices, or masks where that's shorter |
| `map_bits(e)` | A `BitMap`, with its `fields` from the lowest up, and `origin_of(bit)` |
| `unused_bits(e)` | The ranges of each word that the result never reads |
| `undoes(backward, forward, input, output)` | Whether `backward` gives back the word `input` of `forward`, when its own word `output` holds the result of `forward`: `:yes`, `:no(bit)` or `:unknown(bit)` |
| `check(e)` | The width |

A mismatch fails with a `Refusal`, which has the `node` at fault, the `path` of operand positions
that leads to it, and the `problem`. `undoes` fails with an `UndoRefusal`, which also says which
expression it was in.

An `&` or an `|` of two unrelated bits counts as an opaque operation too, and as the same one
whichever side comes first. An `^` is opaque unless it cancels later, which is how delta swaps,
masked merges, and zigzag and Gray codes are seen through. Where the map has no opaque fields, equal
expressions simplify to the same form.

### Idle steps
Nowhere in a simplified expression, opaque operands included, is there:
- a `~` of a `~`, a slice of a slice, a rotation of a rotation, or a shift of a shift of the same
  kind
- an `&` with a constant of all ones, or an `|` or `^` with a constant zero
- a shift by nothing, a rotation by whole turns, or a slice or extension that keeps the width

Nor does any chain of `^` have the same term twice, be it a word, a constant or anything else.
Brackets and `~` don't end a chain, and in a routine an assigned name is one term. That goes for a
map's opaque fields too.

### When `undoes` says `:unknown`
Follow a bit of the round trip back through `backward` and then `forward`, leaving out what's
shifted out, sliced off or masked off by a constant. It's *small* if it comes through no `opaque`
node, and at most 12 different bits of words reach it, keys included. For an `input` of up to 1,024
bits, `undoes` tries every value of the bits that reach a small one. So:
- If any small bit can come back wrong, as when fields collide in an `|`, the answer is `:no`.
- If each bit is small and always right, or is right because its operations cancel, it's `:yes`.
- `:unknown` never names a small bit.

Beyond those limits, an `opaque` node, or an `&` or an `|` of unrelated bits, may give `:unknown`.
The true answer may then be either.

## Routines
A routine is a list of assignments, and then a result. A word means the latest earlier assignment to
its name, and is an *input* if there's none, so any name may be assigned again. The routine's inputs
are those that any part of it reads, needed or not. *Written out*, it's the result with every
assigned word replaced by its expression.

```stet
import bits/bittrace { assign, opaque, routine, simplify_routine, word }

fn main() {
  (x, t, u) = (word("x", 32), word("t", 32), word("u", 32))
  steps = [assign("t", opaque("f", [x], 32)), assign("u", t)]
  code = routine(steps, opaque("h", [u, t], 32))
  Console.print("{simplify_routine(code)}")  // t = f(x), and on the next line h(t, t)
}
```

| Call | Returns |
|-|-|
| `simplify_routine(r)` | A `Routine` with the same width and value, whose `assignments` and `result` you can read |
| `map_routine_bits(r)` | A `BitMap`. Its opaque fields may read its `assignments`, which print first |
| `unused_routine_bits(r)` | The ranges of each input that the result never reads |
| `routine_undoes(backward, forward, input, output)` | A verdict. The words that you name, and shared keys, are inputs, and neither routine sees the other's assignments |
| `check_routine(r)` | The width |

A routine with no assignments gets its result's answers. If the written-out map has no opaque field,
the simplified routine is just the written-out expression's form. Otherwise, if you wrote any
assignment:
- Operations cancel and merge across assignments, and it has no more `opaque` nodes than you wrote.
- Each assignment that's left is read at least twice, and is more than a word or a constant.
- A value that's kept has the name that you first gave it, so a name may be assigned several times,
  or be an input's. One that you never named gets a new name, such as `t_1`.
- A name can't hold two values at once. Where that's needed, an input has it, or else the later
  value does, and the other gets a new one. So `t = x`, `x = f(x)` and `h(x, x, t)` become
  `x_1 = f(x)` and `h(x_1, x_1, x)`.

In a map, each value has a name to itself. It only has yours if you assigned that name once and it's
no input's, and otherwise gets a new one, such as `x_1`.

A mismatch is refused even in an assignment that nothing needs, and so is a name with two widths. A
`RoutineRefusal` has the `part`, which is `:assignment(n)`, counting from 0, or `:result`, and the
`refusal` inside that part's expression. `routine_undoes` fails with a `RoutineUndoRefusal`.

## Size
**There's one limit: 256 terms in a bit that takes an opaque step.** It's the same for expressions
and routines. Where a bit would be the `^` of more bits than that, and any of them comes from an
opaque operation, that `^` counts as an opaque operation itself, and reads that bit of both its
sides. The answers are still true, but those terms may no longer cancel, and unused bits behind them
may be missed. A bit that takes no opaque step has no limit, and nor do `undoes` and
`routine_undoes`, which can therefore take minutes and many gigabytes on a cipher such as Keccak.

Each node takes time for each field of its result, and for each term of an `^`, whatever the width.
Reversing a million bits one at a time takes about a second, and so does a chain of 5,000 fields
joined by `|` or `^`. Such a chain takes four times as long when it's twice as long. `undoes` traces
each of its expressions once or twice. Its time can also grow with the square of the number of
fields, if they're scattered bits of a large opaque operation: 80,000 of them take 8 seconds.

To try a small bit, `undoes` also visits each `&` and `|` that the bit comes through. Neighboring
bits that take the same route share that work. A round trip of several hundred nodes on 64-bit words
takes about a tenth of a second when every bit comes through all of them.

A subtree is traced once for each place where it's used, so a loop whose steps use their input twice
doubles the time with each step. Twenty steps of a CRC take 15 seconds that way, so write a routine.

A routine's assignment is worked out once in each trace, however often it's read, and a call makes
at most three traces of it. To find its name, simplifying also traces any kept value that it has
written in a new way. Any call on 64 steps of a CRC or 32 rounds of Simon takes under a tenth of a
second, and on 10,000 assignments that only move the bits of a 64-bit word, under half a second.
Where the map has opaque fields, simplifying and mapping also keep every value that they meet. For
10,000 such moves of an opaque result, they take 2 to 4 seconds. For 10,000 xorshift steps on 64
bits, where each bit has some 32 terms, simplifying takes 30 seconds and 10 GB.

If each round adds input bits to a sum, time and memory grow with the square of the rounds.
Simplifying a CRC-32 of 256 bytes takes 3 to 4 seconds and 450 MB, and the other calls take less.
The limit keeps a cipher's sums short, so simplifying, mapping and finding unused bits each take
about a second and 300 MB for all 24 rounds of Keccak. However a round's `^` is ordered or
bracketed, the simplified routine grows in step with the rounds.

The calls recurse: 100,000 levels of nesting fit on a program's stack, and 400,000 overflow it,
which is a panic. A routine may be any length, but a chain of values that are each read once
simplifies to one nested expression.

## What's proved
These hold for every call that returns, for all inputs and whatever the opaque operations do. They
rest on [src/meaning.stet](src/meaning.stet), which defines each node's width and value, and which
is only checked by reading. The claims are in [bittrace.stet](bittrace.stet), and those that compare
two calls are in [proved.stet](proved.stet). They're about the values that a call returns. How those
are printed, and so any text that you paste, is only tested.

A bit takes an *opaque step* if it comes through an `opaque` node, or an `&` or an `|` of two bits
that aren't constants, equal or opposite. A step that's shifted out or masked off doesn't count. An
expression *only moves bits* if no bit takes an opaque step, and each ends up as a constant, an
input bit or its inverse ([src/direct.stet](src/direct.stet)). So `(x & y) | (x & ~y)` doesn't only
move bits, although it equals `x`.

**Simplifying**
- The result has the original's width and value. It's valid, and has only the original's words.
- It has none of the idle steps that are listed above ([src/tidy.stet](src/tidy.stet)).
- Equal expressions that only move bits get the same form, provided that a name has the same width
  in both. So do any other equal expressions whose maps have no opaque fields.
- If the map has no opaque fields, the result has at most four nodes for each field, and one more.
  Nothing is proved about the size of any other answer.

**The map**
- Its fields cover the result, each bit has the value that its field says, and an input field names
  bits that its word really has. What `origin_of` says of a bit is true too.
- A bit that takes no opaque step, and ends up as a constant, an input bit or its inverse, is never
  in an opaque field.
- Neighboring bits are joined: no field of constant or input bits could take the next bit up.

**Unused bits**
- Each range is inside a word, and changing bits that are reported never changes the result.
- If no bit takes an opaque step, none is missed: any other bit of a word can change the result.

**Undoing**
- After `:yes`, the input always comes back. After `:no(bit)`, some input gets that bit wrong.
- If neither expression takes an opaque step, the answer is never `:unknown`.
- If only `backward` takes one, `:unknown(bit)` names a bit that does, and every bit that doesn't
  comes back.

**Refusals**
- `check`, `simplify`, `map_bits` and `unused_bits` refuse an expression exactly when some node's
  widths don't match, or a name has two widths.
- The `path` leads to the `node`, which has that `problem`, with those numbers, and no mismatch
  inside it. A word is only blamed if no node has a mismatch, and it really has the other width too.
- `undoes` refuses exactly the pairs that are invalid or don't fit together, as
  [NOTES.md](NOTES.md) lists them, and the reason that it gives is true.

**Routines,** as [src/writing_out.stet](src/writing_out.stet) writes them out
- The simplified routine is valid. Written out, it has the original's width and value, no idle step,
  and only the original's inputs, whichever names it reuses.
- Each name that it assigns is one that you assigned, or else is new. A new name is assigned once,
  and no input, assignment or opaque operation of yours has it. That holds of a map's names too.
  Which name a value gets is only tested.
- A routine that only moves bits gets no assignments. Its result has the same form as any equal
  expression that only moves bits, provided that a name has the same width in both.
- All that's said above of the map, unused bits and undoing holds, with a routine's inputs for its
  words. No name that a map assigns is assigned twice, or is an input's.
- A routine is refused exactly when some part's widths don't match, or a name has two widths. The
  part and the node that are named have that problem. For a mismatch, no earlier part has one.
- `routine_undoes` refuses exactly the pairs that are invalid or whose inputs don't fit together,
  and the reason that it gives is true.

## What's only tested
These are tested by examples, and many of them on random trees.
- How tidy a form is beyond that bound, such as when masks or a rotation replace slices. Nothing
  says that a form is the shortest possible.
- Where the map has opaque fields, that `simplify` does more than remove idle steps, that it doesn't
  repeat an operation to do so, and that neighboring bits of one opaque operation are joined.
- That opaque operations on the same bits cancel, with the sides of an `&` or an `|` in either
  order, and that unused bits are found around and inside them, up to the limit on size.
- That no chain of `^` has a term twice.
- Where the limit on size begins, and that it changes no verdict. All that's proved above holds
  beyond it too.
- That every small bit gets an answer. The answers themselves are proved.
- That `undoes` ever gets beyond `:unknown` when `forward` takes an opaque step, and that it says
  `:no` when `forward` drops a bit that an opaque `backward` would have to bring back.
- That a routine's plain fields, unused bits and verdict are the same as the written-out
  expression's, beyond both being true, and so is its form wherever that map has no opaque field.
  That one with no assignments gets its result's answers.
- Which of a routine's values are kept, that no `opaque` node is added, and how large the answer is.
  It may be longer than what you wrote: 64 steps of a CRC go from 513 nodes to 592.
- That a kept value has its first name unless another needs it, and that reusing names changes
  nothing else about the answer's values, their order or their steps.
- Which of several faults is reported, and the order and grouping of unused ranges.
- The functions that build expressions, and everything that's printed.
- Calls end, don't panic, and take no longer than the section on size says.

## What's checked as it runs
Internal ranges and sums are checked on every call, and so are the rules that `unused_bits` has
looked inside every opaque operation that's read, that `undoes` has found all that a bit reads
before it tries the inputs, and that neither has taken one operation for another. So is the rule
that neither side of an opaque `&` or `|` is written as a constant that does nothing, which the
proof about idle steps relies on, and the rule that each value that an answer reads has been
written before it. Only a bug in this package could break one, and that would be a panic.
