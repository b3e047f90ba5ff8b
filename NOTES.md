# Notes

## Open questions about the spec
None.

## Rules that must always hold
1. My simplified expression has the same width as the original, and the same value for every input.
2. If two of my expressions only move, flip or fix bits, and they're equal, they get the same form.
3. Widths that don't match are refused, and I'm shown the node at fault. Nothing valid is refused.
4. The map never lies about where a bit comes from.
5. Changing a bit that's reported as unused never changes my result.
6. If I'm told that one expression undoes another, it does so for every input. If I'm told that it
   doesn't, some input gets that bit wrong, whatever the opaque operations do.
7. For an `input` of up to 1,024 bits, I never get `unknown` for a small bit, as README.md defines
   it. If any small bit can come back wrong, I'm told `no`, whatever the other bits do.
8. No idle step, as README.md lists them, is left anywhere in my simplified expression.
9. My simplified routine has my routine's width, and its value for every input, whatever names I
   chose.
10. Every rule that holds for an expression holds for a routine, as it's written out.
11. An assignment is worked out once, however often it's read. Neither the time nor the size of an
    answer doubles with each round.
12. Giving my names back changes only names. The same values are kept as if each had a name to
    itself, in the same order and with the same steps.
13. The same routine always gets the same names.
14. The same value comes before my names. An input holds its name until its last read, and of two
    kept values that need one name at once, the later has it. The other gets a new name.
15. A new name is never that of an input, an assignment or an opaque operation of mine, needed or
    not.
16. No chain of `^` in my simplified expression, routine or map has the same term twice. Brackets
    and `~` don't end a chain, and an assigned name is one term.
17. However I order or bracket a round's `^`, the answer grows in step with the rounds.
18. The one limit on size, which README.md gives, never changes a verdict, or the map or the unused
    bits of whatever takes no opaque step. Beyond it, bits that take one needn't cancel, so rule 16
    needn't hold of them, and unused bits behind them may be missed.

## Other rules that a user would notice
- An expression "only moves, flips or fixes bits" if each of its steps does: every `&` and `|`
  meets, at each bit, a constant, the same bit or its inverse. An `^` may meet anything, as long as
  it cancels out in the end. A step whose bits are shifted out or masked off doesn't count.
- `simplify` does no Boolean algebra, so `(x & m) | (x & ~m)`, with `m` a word, doesn't become `x`.
- Expressions are trees. A subtree that's reused is traced again for each use, and that, long chains
  and deep nesting cost what README.md says. A routine's assignments are the way to share one.
- Nothing is zero bits wide, so an empty concatenation or slice is refused.
- A mismatch is refused even where it couldn't affect the result.
- Of several faults, the one that's reported is the first to be finished when operands are checked
  from left to right before their node. A name with two widths is blamed on its later use, and only
  if nothing else is wrong.
- An expression that only moves, flips or fixes bits always gets its one form, even if it was
  written more briefly. With opaque operations, equal expressions may get different forms.
- Rotations that are merged go in the nearer direction, or left in a tie.
- The terms of an `^` keep their order, so bits of `a ^ b` and of `b ^ a` are separate fields.
- Expressions only count as equal if each name has the same width in both. `x[3:0]` of an 8-bit `x`
  and a 4-bit `x` keep their own forms.
- Two opaque operations cancel if they have the same name and width, and their operands, in order,
  trace to the same bits. So `f(a ^ b)` and `f(b ^ a)` do, and `h(a, b)` and `h(b, a)` don't.
- `a & b` and `b & a` are one operation in every call, and so are `a | b` and `b | a`. If an
  expression has both, they're written in the order that came first. Longer chains aren't
  regrouped, so `(a & b) & c` doesn't cancel `a & (b & c)`.
- An opaque node counts as reading every bit of its operands, and an opaque `&` or `|` just the bits
  at the positions that are read of it.
- `undoes` refuses a `backward` that lacks the word `output`, reads `input` directly or isn't as
  wide as `input`, and a `forward` that lacks `input`. In `backward`, `output` has to be as wide as
  the result of `forward`. Any other word has the same width and value in both.
- At any width, `undoes` says `no`, and not `unknown`, if any one bit is wrong without an opaque
  operation having a say in it, or if `forward` drops one.
- `undoes` doesn't count bits. An opaque result that's narrower than the input gives `unknown`.
- A routine's unused bits come in the order that its inputs are first read, from its first line on.
- In a routine, a mismatch in any part is reported before a name with two widths. A word inside an
  assignment is blamed before the name that's assigned.
- In a simplified routine, a value that's kept has the name that I first gave it, even if I assigned
  that name more than once or it's an input's, unless rule 14 forbids it.
- The name that I first gave a value is that of the first assignment that traces to its bits, even
  one that nothing needs. So after `t = f(x)` and `v = f(x)`, `h(v, v)` keeps `t`. If those
  bits are kept twice, as `a ^ b` and as `b ^ a`, they're two values with one first name.
- A value that I never named may be kept, and gets a new name. So once a routine has any assignment,
  `h(f(x), f(x))` becomes `t_1 = f(x)` and `h(t_1, t_1)`.
- A new name is mine, or else `t`, with `_1`, `_2` and so on after it, and is assigned only
  once. A name that I chose is kept even if an opaque operation has it too.
- A slice that I didn't name is written wherever it's read, and gets no assignment. Nor does the `~`
  of a constant, which is how a wide one is written.
- A map's assignments are chosen as a simplified routine's are, but each has a name to itself. A
  value has the name that I first gave it only if I assigned that name once and it's no input's. One
  that the map writes in another way than I did, as `b ^ a` for `a ^ b`, counts as never named.
- `undoes` goes by a routine's inputs, needed or not. So a `forward` that reads `input` only in an
  unneeded assignment gets `no`, and a `backward` that reads it there is refused.
- Values of a routine that trace to the same bits are written as the first of them was.
- A chain of `^` that loses terms may lose its brackets too, and get one `~` around it all.
- If a bit is the `^` of over 256 input bits, a simplified routine only spells that out for its
  result, and works it out step by step anywhere else.
- A term may not cancel one that's inside a kept value, if over 16 terms would then have to be
  listed again. So `x = f(x) ^ (k ^ x)` may keep its `k` in every round.
