test "any one row is singled out by its inputs' values" (input_count: InputCount, number: u16) {
  row = Int(number) % (1 << input_count)
  var table = Table.fixed(true, input_count)
  for at in 0..input_count {
    var matches = Table.column(at, input_count)
    matches.combine(:bit_xor, Table.fixed((row >> at) % 2 == 0, input_count))
    table.combine(:bit_and, matches)
  }

  expect table.find_one() == row
}

test "a table of zeros has no row to find" {
  var table = Table.column(12, 13)
  table.combine(:bit_or, Table.column(3, 13))
  expect table.find_one() == 8
  table.combine(:bit_xor, copy table)
  expect table.find_one() is none
}
