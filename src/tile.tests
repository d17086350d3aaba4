test "a rank too long for the tables is written in full, beside short ones" {
  long = u32(each(digits.rank_limit - 1, digits.rank_limit, Int(u32.max_value())))
  column = Column.new(Results {
    ranked: [0b101],
    totals: [digits.pack_total(17_250_000), digits.pack_total(0)],
    national: [1, long],
    provincial: [1, long - 1],
  })

  var tile = Tile.new(3, 1)
  expect tile.put(0, column, 0, 0) == 2
  for row, expected in [",17.25,1,1", ",,,", ",0.00,{long},{long - 1}"] {
    var line = List.filled(tile.size_of(row, 1), u8(0))
    tile.move_out(row, edit line)
    expect line.utf8_lossy() == expected
  }
}
