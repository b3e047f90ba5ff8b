// Looks into some code that packs a color into 16 bits, and the code that gets its green back out.

import bittrace { Expr, constant, map_bits, simplify, undoes, unused_bits, word }

// (channel >> dropped) << position, in 16 bits.
fn placed(channel: Str, dropped: Int, position: Int) -> Expr {
  word(channel, 8).zero_extend(16).shift_right(dropped).shift_left(position)
}

fn main() {
  pack = placed("red", 3, 11).bit_or(placed("green", 2, 5)).bit_or(placed("blue", 3, 0))
  Console.print("As written:  {pack}")
  Console.print("Simplified:  {simplify(pack)}")
  Console.print("Never used:  {unused_bits(pack).map(bits => "{bits}").join(", ")}")
  Console.print("{map_bits(pack)}")

  unpack = word("pixel", 16).shift_right(3).bit_and(constant(0xfc, 16)).bits(0, 8)
  Console.print("Unpacking:   {simplify(unpack)}")
  match undoes(unpack, pack, "green", "pixel") {
    :yes => Console.print("Green comes back exactly.")
    :no(bit) => Console.print("Bit {bit} of green doesn't come back.")
    :unknown(bit) => Console.print("Bit {bit} of green depends on an opaque operation.")
  }

  mistake = pack.bit_or(word("alpha", 1).shift_left(15)).bit_not()
  _ = simplify(mistake) catch refusal { Console.print("Refused {refusal}") }
}
