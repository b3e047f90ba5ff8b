import big { Nat }

fn x() -> Wiring { Wiring.of(Form.word("x", 8)) }

fn constant(value: u64, width: Int) -> Wiring { Wiring.constant(Nat.from_u64(value), width) }

// The highest part comes first.
fn written(parts: [Wiring]) -> Text {
  var wiring = Wiring.empty()
  for part in parts.reversed() { wiring.append(part, 0, part.width) }
  "{rebuild(wiring).expr}"
}

test "runs become slices, and neighboring fixed bits one constant" {
  expect written([x()]) == "x"
  expect written([x().sliced(0, 2), constant(5, 4), x().sliced(7, 1).inverted()])
    == "\{x[1:0], 4'h5, ~x[7]}"
  expect written([x().sliced(2, 1).extended(:sign, 3), x()]) == "\{sext(x[2], 3), x}"
}

test "a long run of fixed bits isn't spelled out" {
  expect written([constant(0, 64).inverted()]) == "64'hffffffffffffffff"
  expect written([constant(0, 65).inverted()]) == "~65'h0"
  expect written([constant(0x5a, 1 << 40)]) == "1099511627776'h5a"
}

test "padding on top becomes an extension" {
  expect written([constant(0, 24), x()]) == "zext(x, 32)"
  expect written([x().sliced(7, 1), x()]) == "sext(x, 9)"
  expect written([constant(0, 4), x().extended(:sign, 12)]) == "zext(sext(x, 12), 16)"
}

test "a whole word that's moved becomes a shift or a rotation" {
  expect Shift.all.map(kind => written([x().shifted(kind, 3)]))
    == ["x << 3", "x >> 3", "x >>> 3", "rotl(x, 3)", "rotr(x, 3)"]
  expect written([x().shifted(:rotate_left, 7)]) == "rotr(x, 1)"
}

test "flips are done once, at the end, where that's shorter" {
  expect written([x().shifted(:left, 3).inverted()]) == "~(x << 3)"
  expect written([x().sliced(0, 2), x().sliced(2, 2).inverted(), x().sliced(4, 4)])
    == "\{x[1:0], ~x[3:2], x[7:4]}"
  expect written([x().sliced(0, 2).inverted(), x().sliced(5, 3), x().sliced(2, 3).inverted()])
    == "rotr(x, 2) ^ 8'hc7"
}
