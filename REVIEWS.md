# Reviews

## 2027-01-09, at 00c1446
No wrong value, map or verdict turned up. Four bugs did: two of time, one of size and a small one of
names. Times are from `stet build`, on four cores that were shared with other runs. Words are 32
bits wide unless it says otherwise, and `f` and `h` are opaque.

### What I tried
All of it went through a caller that isn't committed.
- 40,000 random routines, and 5,000 with their assignments repeated 10 or 40 times. I parsed each
  printed simplified routine, ran it in a model of my own, and counted its reads and opaque nodes.
- 6,000 more with widths up to the largest Int. Nothing panicked.
- Some 30,000 routines against their written-out expressions, and as many Feistel round trips, half
  of them spoiled. The answers agreed, and no `:unknown` named a small bit.
- Real code. SHA-256, ChaCha20 and SM4 take under 0.1 s, and 68 rounds of Simon 2 s. Keccak, Ascon,
  Xoodoo and CRC-32 are below.
- A million assignments, a refusal 100,000 levels down, and names that clash.

### Bugs
**1. A routine for SHA-3's permutation takes minutes and over 15 GB.**
- Input: Keccak-f[1600] as it's usually written, on 25 words of 64 bits, with the result `a00`. Each
  round is these 60 assignments, with positions taken modulo 5:
  ```
  c[x] = a[x,0] ^ a[x,1] ^ a[x,2] ^ a[x,3] ^ a[x,4]
  d[x] = c[x-1] ^ rotl(c[x+1], 1)
  b[y,2x+3y] = rotl(a[x,y] ^ d[x], rho[x,y])
  a[x,y] = b[x,y] ^ (~b[x+1,y] & b[x+2,y])       a[0,0] also gets ^ the round's constant
  ```
- Right: an answer in seconds. All 24 rounds are 1,440 assignments, and the answer is about as long
  as the input. README.md's warnings on size begin at 3,000 rounds.
- Seen: `simplify_routine` takes 0.2 s for 2 rounds, 6 s for 3, 29 s and 2.6 GB for 4, and 88 s and
  5.2 GB for 5. On all 24, I stopped it after 200 s, when it passed 15 GB. `unused_routine_bits` did
  the same. Ascon's 12 rounds, only 276 assignments, take 67 s and 1.9 GB to simplify, and Xoodoo's
  12 take 25 s and 2.1 GB.

**2. A CRC-32 of 256 bytes takes four and a half minutes.**
- Input: for each 8-bit input `b0`, `b1` and so on, `c = c ^ zext(b0, 32)`, and then eight times
  `c = (c >> 1) ^ (sext(c[0], 32) & 32'hedb88320)`. The result is `~c`.
- Right: seconds. README.md recommends a routine for a CRC. It says that where rounds add terms to a
  sum, time grows with their square, and that 3,000 take up to 6 seconds.
- Seen: time grows with about the cube. `simplify_routine` takes 5 s for 64 bytes, 42 s for 128, and
  271 s for 256, which is 2,304 assignments. `unused_routine_bits` takes 0.7 s, 6 s and 48 s.

**3. A simplified routine can be a hundred times as long as the original.**
- Input: `x = f(x) ^ (k ^ x)`, 1,000 times, with the result `x`. It prints as 19 KB.
- Right: about that size, since SPEC.md promises a compact equivalent and the input is one. Written
  as `x = x ^ k ^ f(x)`, the same routine gives 23 KB. README.md's example of growth is 15%.
- Seen: 1,982 KB, and it grows with the square: 100 rounds give 20 KB, and 200 give 78 KB. Every
  other round lists all the earlier calls again. Eight rounds are enough to show it, with the line
  `x_3 = t_6 ^ (t_5 ^ t_4 ^ t_3 ^ t_2 ^ t_1 ^ x)`.

**4. A new name can be that of one of the routine's opaque operations.**
- Input: `x = f(x)`, with the result `h(f(x), f(x), t_1(x))`, where `t_1` is opaque, as a lookup
  table would be.
- Right: some other name, such as `t_2`. NOTES.md says that a new name is "none that the routine
  has", and the ticket's user pastes the answer into code, where the variable would hide the table.
- Seen: `x = f(x)`, `t_1 = f(x)` and `h(t_1, t_1, t_1(x))`. Maps do it too. The `Routine` itself has
  the right value, so only its printed text is hurt.

### For the owner to decide
README.md or NOTES.md allows each of these, but each could hurt a user.
- **Ordinary code still gets names that aren't declared,** which is NOTES.md's open question. It
  doesn't take a saved copy, as the examples there suggest, since simplifying adds reads of its own.
  `x = x >> 8`, with the result `h(x, x, x & 32'hff)`, gives `x_1 = x >> 8` and
  `h(x_1, x_1, zext(x[15:8], 32))`. The CRC above gets a `c_1`. In Simon, written as `t = x`,
  `x = y ^ …` and `y = t`, every other round gets a new name, and `t` and `y` are never assigned.
- **Equal expressions can get different forms** if they use Boolean algebra, although SPEC.md's
  rule could be read to cover them. `(x & y) | (x & ~y)` stays as it is, and isn't `x`. Nor is `y`
  reported as unused.
- **Above 1,024 bits, fields that collide get `:unknown`.** With `x` as `backward`, and
  `{x[1023:1], x[0] | x[1]}` as `forward`, it's `:no(0)`. At 1,026 bits it's `:unknown(0)`.
- **An opaque operation's width isn't printed.** With an 8-bit `f` and a 16-bit `f`, the answer
  `zext(f(x), 32) ^ zext(f(x), 32)` reads as zero, and isn't.
- **A long enough chain can't be printed.** `x = f(x)`, a million times, simplifies to one nested
  expression, and printing that or its map overflows the stack. 300,000 are fine.

## 2027-01-09, a second look, at 9454b66
The code is the same as above, and so are the conventions. This review looked at what that one
didn't: plain expressions, whether terms really cancel, and the order of operands. Again no value,
map or verdict was wrong. There are two new bugs, one of form and one of time.

### What I tried
All of it went through an uncommitted package that added this one with `stet add`.
- 18,000 random expressions and 18,000 routines, against a bit-by-bit tracer of my own. The unused
  ranges were exactly right, each form traced to the same bits, and each kept value had its first
  name or a new one.
- 80,000 short `^` chains that have one term twice, as expressions and as routines. That's bug 1.
- 20,000 round trips of up to 65 bits, against my own model of small bits. Rules 6 and 7 held.
- Some 68,000 random rounds on words of up to 8 bits, each repeated 150 times. None was slow or
  panicked. Two grew as in bug 3 above.
- Real code. AES, PRESENT, SHA-1, GHASH, TEA, MT19937, a 64 by 64 transposition and a table-driven
  CRC take under 0.2 s. Simon with its key schedule, and 256 steps of xoshiro, take 8 s.
- Six kinds of nesting 100,000 levels deep, masks of a million bits, refusals at the limits of an
  Int, and README.md's two examples.

### Bugs
**1. A term that comes twice in an `^` doesn't cancel if there's a constant or a `~` between.**
- Input: `x ^ f(k) ^ 32'h1b ^ rotl(y, 8) ^ f(k)`, which is a mask that's put on and taken off again
  around two other steps.
- Right: `x ^ 32'h1b ^ rotl(y, 8)`, or any form without `f`. NOTES.md says that two such operations
  cancel, and only makes an exception for chains of over 16 terms. README.md says that in a routine
  "operations cancel and merge across assignments".
- Seen: `simplify` returns it unchanged. So the form still calls `f(k)` twice, although
  `unused_bits` reports all of `k` as unused and the map has no `f`. It does cancel without the
  constant, or with `y` for `rotl(y, 8)`.
- As the routine `x = x ^ f(k)`, `x = x ^ 32'h1b`, `x = x ^ rotl(y, 8)`, with the result `x ^ f(k)`,
  it gives `t_1 = f(k)` and `x ^ t_1 ^ 32'h1b ^ rotl(y, 8) ^ t_1`.
- These come back unchanged too: `~(x ^ f(k)) ^ rotl(y, 8) ^ f(k)`, `x ^ k ^ 32'h1b ^ rotl(y, 8) ^ k`
  and `x ^ 32'h1b ^ rotl(y, 8) ^ 32'h1b`. Of 40,000 random chains with `f(k)` twice and no `~`, at
  least 1,400 kept it.

**2. A sum of 5,000 words takes over three minutes if each new term is written on the left.**
- Input: a checksum of different words, built by `sum = w.bit_xor(sum)` for each word `w`. That's
  `w4999 ^ (w4998 ^ (… ^ w0))`.
- Right: about as long as with `sum = sum.bit_xor(w)`, which takes 2.3 s. README.md says that a chain
  of 5,000 fields joined by `^` takes about a second, and four times as long when it's twice as long.
- Seen: time grows with the cube. `simplify` takes 1.4 s for 1,000 words, 13 s for 2,000 and 200 s
  for 5,000. `unused_bits` takes 13 s for 2,000, against 0.2 s the other way round.
- A routine doesn't help. With 3,000 assignments `x = w ^ x`, `simplify_routine` takes 63 s, and with
  `x = x ^ w` it takes 0.7 s.

**More inputs like the first review's bug 1,** to try a fix on. To simplify, Trivium's 1,152 steps
of setup take 151 s and 3.7 GB, Gimli's 24 rounds 96 s and 5.7 GB, and KeeLoq's 528 rounds 61 s and
1.5 GB. Trivium and KeeLoq work out one new bit at a time, so it isn't only wide permutations.

### For the owner to decide
README.md or NOTES.md allows both of these.
- **A mask over a signed value can come back ten times as long.** `sext(v, 32) & 32'h55555555`, with
  a 16-bit `v`, goes from 4 nodes to 45, with a term such as `(zext(v[15], 32) << 16)` for each copy
  of the sign. `(x >>> 8) & 32'h55555555` goes from 4 to 24. The one form may be longer than what
  was written, but this is a single shift and mask, and SPEC.md promises a compact equivalent.
- **A shift register that's written with shifts and masks gets `:unknown`.** Take eight steps of
  `x = (x >> 1) | (((x ^ ((x >> 5) & (x >> 30)) ^ (x >> 16)) & 32'h1) << 31)`, and eight of its
  inverse, `x = (x << 1) | (((x >> 31) ^ ((x >> 4) & (x >> 29)) ^ (x >> 15)) & 32'h1)`. That's
  `:unknown(2)`. With slices, as in `x[5] & x[30]`, even 32 steps get `:yes`. So two `&`s that agree
  on the one bit that's kept don't cancel, and README.md doesn't say to write slices.
