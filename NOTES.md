# Notes

## Open questions about the spec
None.

## Rules that must always hold
Each rule about an expression also holds for a routine as it's *written out*, whatever names I
chose. That's its result, with every assigned word replaced by its expression.

1. My simplified expression has the same width as the original, and the same value for every input.
2. If two of my expressions only move, flip or fix bits, and they're equal, they get the same form.
3. Widths that don't match are refused, and I'm shown the node at fault. Nothing valid is refused.
4. The map never lies about where a bit comes from.
5. Changing a bit that's reported as unused never changes my result.
6. If I'm told that one expression undoes another, it does so for every input. If I'm told that it
   doesn't, some input gets that bit wrong, whatever the opaque operations do.
7. For an `input` of up to 1,024 bits, I never get `unknown` for a *small* bit. That's one that
   comes through no `opaque` node, and that at most 12 different bits of words reach, keys
   included, leaving out what's shifted out, sliced off or masked off by a constant. If any small
   bit can come back wrong, I'm told `no`, whatever the other bits do. If each bit is small and
   always right, or is right because its operations cancel, I'm told `yes`.
8. No *idle step* is left anywhere in my simplified expression, opaque operands included. Those are:
   - a `~` of a `~`, a slice of a slice, a rotation of a rotation, or a shift of a shift of the same
     kind
   - an `&` with a constant of all ones, or an `|` or `^` with a constant zero
   - a shift by nothing, a rotation by whole turns, or a slice or extension that keeps the width
9. No chain of `^` in my simplified expression, routine or map has the same term twice. Brackets and
   `~` don't end a chain, and an assigned name is one term.
10. An assignment is worked out once, however often it's read, so the time doesn't double with each
    round. The answer grows in step with the rounds, however I order or bracket a round's `^`.
11. Names never change what my simplified routine does. It keeps the same values, in the same order
    and with the same steps, as if each had a name to itself, and it always gets the same names.
    - A kept value has the name that I first gave it, even if I assigned that name more than once,
      or an input or an opaque operation has it too.
    - But an input holds its name until its last read, and of two kept values that need one name at
      once, the later has it. The other gets a new name, as does a value that I never named.
    - A new name is mine, or else `t`, with `_1`, `_2` and so on after it. It's assigned once, and
      is never that of an input, an assignment or an opaque operation of mine, needed or not.
12. The limit of 256 terms never changes a verdict, or the map or the unused bits of whatever takes
    no opaque step. Beyond it, an `^` with an opaque term is an opaque operation itself, and reads
    that bit of both its sides. Such bits needn't cancel, so rule 9 needn't hold of them.

## Other rules that a user would notice

### Refusals
- Nothing is zero bits wide, so an empty concatenation or slice is refused.
- A mismatch is refused even where it couldn't affect the result, as in an unneeded assignment. A
  routine's `part` is `:assignment(n)`, counting from 0, or `:result`.
- Of several faults, the one that's reported is the first to be finished when operands are checked
  from left to right before their node. A name with two widths is only blamed if nothing else is
  wrong, in any part of a routine, and then on its later use. A word inside an assignment is blamed
  before the name that's assigned.
- `undoes` refuses a `backward` that lacks the word `output`, reads `input` directly or isn't as
  wide as `input`, and a `forward` that lacks `input`. In `backward`, `output` has to be as wide as
  the result of `forward`. Any other word has the same width and value in both.

### Forms
- A form uses slices, or masks where that's shorter. An expression that only moves bits always gets
  its one form, even if it was written more briefly. With opaque operations, equal expressions may
  get different forms.
- Rotations that are merged go in the nearer direction, or left in a tie.
- The terms of an `^` keep their order, so bits of `a ^ b` and of `b ^ a` are separate fields.
- A chain of `^` that loses terms may lose its brackets too, and get one `~` around it all.
- Two opaque operations cancel if they have the same name and width, and their operands, in order,
  trace to the same bits. So `f(a ^ b)` and `f(b ^ a)` do, and `h(a, b)` and `h(b, a)` don't.
- `a & b` and `b & a` are one operation, which is written in the order that came first, and so are
  `a | b` and `b | a`. Longer chains aren't regrouped, so `(a & b) & c` doesn't cancel
  `a & (b & c)`.

### Unused bits and verdicts
- An opaque node counts as reading every bit of its operands, and an opaque `&` or `|` just the bits
  at the positions that are read of it.
- A routine's unused bits come in the order that its inputs are first read, from its first line on.
- At any width, `undoes` says `no`, and not `unknown`, if any one bit is wrong without an opaque
  operation having a say in it, or if `forward` drops one. But it doesn't count bits, so an opaque
  result that's narrower than the input gives `unknown`.
- A routine's inputs are those that any part of it reads, needed or not. So in `routine_undoes`, a
  `forward` that reads `input` only in an unneeded assignment gets `no`, and a `backward` that reads
  it there is refused. Neither routine sees the other's assignments.

### A routine's values
- A routine with no assignments gets its result's answers. If the written-out map has no opaque
  field, the simplified routine is just the written-out expression's form.
- Otherwise operations cancel and merge across assignments, and no `opaque` node is added. Each
  assignment that's left is read at least twice, and is more than a word or a constant.
- Values that trace to the same bits are written as the first of them was, and their first name is
  that of the first such assignment, even one that nothing needs. So after `t = f(x)` and
  `v = f(x)`, `h(v, v)` keeps `t`. If those bits are kept twice, as `a ^ b` and as `b ^ a`, they're
  two values with one first name.
- A value that I never named may be kept. So once a routine has any assignment, `h(f(x), f(x))`
  becomes `t_1 = f(x)` and `h(t_1, t_1)`. But a slice that I didn't name is written wherever it's
  read, and so is the `~` of a constant, which is how a wide one is written.
- A map's opaque fields may read its `assignments`, which print first. They're chosen as a
  simplified routine's are, but each has a name to itself. A value only has mine if I assigned that
  name once and it's no input's. One that the map writes in another way than I did, as `b ^ a` for
  `a ^ b`, counts as never named.
- If a bit is the `^` of over 256 input bits, a simplified routine only spells that out for its
  result, and works it out step by step anywhere else.
- A term may not cancel one that's inside a kept value, if over 16 terms would then have to be
  listed again. So `x = f(x) ^ (k ^ x)` may keep its `k` in every round.
