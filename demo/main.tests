import system { FakeStdout }

test "the demo explains the packing code" {
  var stdout = FakeStdout.new()
  code = with Console = edit stdout { main() }
  expect code == 0
  expect stdout.out.utf8_lossy().lines() == [
    "As written:  ((zext(red, 16) >> 3) << 11) | ((zext(green, 16) >> 2) << 5)"
      + " | ((zext(blue, 16) >> 3) << 0)",
    "Simplified:  \{red[7:3], green[7:2], blue[7:3]}",
    "Never used:  red[2:0], green[1:0], blue[2:0]",
    "[15:11] = red[7:3]",
    "[10:5] = green[7:2]",
    "[4:0] = blue[7:3]",
    "Unpacking:   \{pixel[10:5], 2'h0}",
    "Bit 0 of green doesn't come back.",
    "Refused at operand [0]: the operands' widths differ: 16 and 1",
  ]
}
