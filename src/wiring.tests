fn x() -> Wiring { Wiring.of(Form.word("x", 8)) }

fn ends(wiring: Wiring) -> List<Int> { wiring.runs.map(run => run.high) }

test "neighboring bits are joined again" {
  var wiring = x().sliced(0, 3)
  wiring.append(x(), 3, 8)
  expect wiring == x()
  expect x().shifted(:rotate_left, 11).shifted(:rotate_right, 3) == x()
  expect x().inverted().inverted() == x()
}

test "a constant has a run for each stretch of equal bits" {
  expect ends(Wiring.constant(Nat.from_u64(0x0ff1), 1 << 40)) == [1, 4, 12, 1 << 40]
}

test "copies of a bit are one run" {
  expect ends(x().shifted(:right_signed, 3)) == [5, 8]
  expect x().shifted(:right_signed, 100) == x().sliced(7, 1).extended(:sign, 8)
}

type Index = u8 where it < 3
type Count = u8 where 1 <= it <= 3
data Stretch { index: Index, count: Count, is_repeated: Bool }

test "the runs don't depend on the stretches that the bits came in" (stretches: List<Stretch>) {
  var at_once = Wiring.empty(), bit_by_bit = Wiring.empty()
  for stretch in stretches {
    part = if stretch.is_repeated {
      x().sliced(stretch.index, 1).extended(:sign, stretch.count)
    } else {
      x().sliced(stretch.index, stretch.count)
    }

    at_once.append(part, 0, part.width)
    for i in 0..part.width { bit_by_bit.append(part, i, i + 1) }
  }

  expect at_once == bit_by_bit
}

test "overlaps end where either wiring's runs do, and where a repeated bit meets itself" {
  mask = Wiring.constant(Nat.from_u64(0x0f), 8)
  expect x().shifted(:left, 2).overlaps(mask).map(part => part.high) == [2, 4, 8]

  spread = x().sliced(3, 1).extended(:sign, 8)
  overlaps = x().overlaps(spread)
  expect overlaps.map(part => part.high) == [3, 4, 8]
  expect overlaps[1].left == overlaps[1].right
}
