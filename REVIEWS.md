# Reviews

## 2027-01-09, at 00c1446
No wrong value, map or verdict turned up. Four bugs did: two of time, one of size and a small one of
names. Times are from `stet build`, on four cores that were shared with other runs. Words are 32
bits wide unless it says otherwise, and `f` and `h` are opaque.

### What I tried
All of it went through a caller that isn't committed.
- 40,000 random routines, and 5,000 with their assignments repeated 10 or 40 times. I parsed each
  printed simplified routine, ran it in a model of my own, and counted its reads and opaque nodes.
- 6,000 more with widths up to the largest Int. Nothing panicked.
- Some 30,000 routines against their written-out expressions, and as many Feistel round trips, half
  of them spoiled. The answers agreed, and no `:unknown` named a small bit.
- Real code. SHA-256, ChaCha20 and SM4 take under 0.1 s, and 68 rounds of Simon 2 s. Keccak, Ascon,
  Xoodoo and CRC-32 are below.
- A million assignments, a refusal 100,000 levels down, and names that clash.

### Bugs
**1. A routine for SHA-3's permutation takes minutes and over 15 GB.**
- Input: Keccak-f[1600] as it's usually written, on 25 words of 64 bits, with the result `a00`. Each
  round is these 60 assignments, with positions taken modulo 5:
  ```
  c[x] = a[x,0] ^ a[x,1] ^ a[x,2] ^ a[x,3] ^ a[x,4]
  d[x] = c[x-1] ^ rotl(c[x+1], 1)
  b[y,2x+3y] = rotl(a[x,y] ^ d[x], rho[x,y])
  a[x,y] = b[x,y] ^ (~b[x+1,y] & b[x+2,y])       a[0,0] also gets ^ the round's constant
  ```
- Right: an answer in seconds. All 24 rounds are 1,440 assignments, and the answer is about as long
  as the input. README.md's warnings on size begin at 3,000 rounds.
- Seen: `simplify_routine` takes 0.2 s for 2 rounds, 6 s for 3, 29 s and 2.6 GB for 4, and 88 s and
  5.2 GB for 5. On all 24, I stopped it after 200 s, when it passed 15 GB. `unused_routine_bits` did
  the same. Ascon's 12 rounds, only 276 assignments, take 67 s and 1.9 GB to simplify, and Xoodoo's
  12 take 25 s and 2.1 GB.

**2. A CRC-32 of 256 bytes takes four and a half minutes.**
- Input: for each 8-bit input `b0`, `b1` and so on, `c = c ^ zext(b0, 32)`, and then eight times
  `c = (c >> 1) ^ (sext(c[0], 32) & 32'hedb88320)`. The result is `~c`.
- Right: seconds. README.md recommends a routine for a CRC. It says that where rounds add terms to a
  sum, time grows with their square, and that 3,000 take up to 6 seconds.
- Seen: time grows with about the cube. `simplify_routine` takes 5 s for 64 bytes, 42 s for 128, and
  271 s for 256, which is 2,304 assignments. `unused_routine_bits` takes 0.7 s, 6 s and 48 s.

**3. A simplified routine can be a hundred times as long as the original.**
- Input: `x = f(x) ^ (k ^ x)`, 1,000 times, with the result `x`. It prints as 19 KB.
- Right: about that size, since SPEC.md promises a compact equivalent and the input is one. Written
  as `x = x ^ k ^ f(x)`, the same routine gives 23 KB. README.md's example of growth is 15%.
- Seen: 1,982 KB, and it grows with the square: 100 rounds give 20 KB, and 200 give 78 KB. Every
  other round lists all the earlier calls again. Eight rounds are enough to show it, with the line
  `x_3 = t_6 ^ (t_5 ^ t_4 ^ t_3 ^ t_2 ^ t_1 ^ x)`.

**4. A new name can be that of one of the routine's opaque operations.**
- Input: `x = f(x)`, with the result `h(f(x), f(x), t_1(x))`, where `t_1` is opaque, as a lookup
  table would be.
- Right: some other name, such as `t_2`. NOTES.md says that a new name is "none that the routine
  has", and the ticket's user pastes the answer into code, where the variable would hide the table.
- Seen: `x = f(x)`, `t_1 = f(x)` and `h(t_1, t_1, t_1(x))`. Maps do it too. The `Routine` itself has
  the right value, so only its printed text is hurt.

### For the owner to decide
README.md or NOTES.md allows each of these, but each could hurt a user.
- **Ordinary code still gets names that aren't declared,** which is NOTES.md's open question. It
  doesn't take a saved copy, as the examples there suggest, since simplifying adds reads of its own.
  `x = x >> 8`, with the result `h(x, x, x & 32'hff)`, gives `x_1 = x >> 8` and
  `h(x_1, x_1, zext(x[15:8], 32))`. The CRC above gets a `c_1`. In Simon, written as `t = x`,
  `x = y ^ …` and `y = t`, every other round gets a new name, and `t` and `y` are never assigned.
- **Equal expressions can get different forms** if they use Boolean algebra, although SPEC.md's
  rule could be read to cover them. `(x & y) | (x & ~y)` stays as it is, and isn't `x`. Nor is `y`
  reported as unused.
- **Above 1,024 bits, fields that collide get `:unknown`.** With `x` as `backward`, and
  `{x[1023:1], x[0] | x[1]}` as `forward`, it's `:no(0)`. At 1,026 bits it's `:unknown(0)`.
- **An opaque operation's width isn't printed.** With an 8-bit `f` and a 16-bit `f`, the answer
  `zext(f(x), 32) ^ zext(f(x), 32)` reads as zero, and isn't.
- **A long enough chain can't be printed.** `x = f(x)`, a million times, simplifies to one nested
  expression, and printing that or its map overflows the stack. 300,000 are fine.
