type Total = Int where 0 <= it < 1_000_000_000_000_000_000
type Places = Int where 0 <= it <= 18

test "a rank is written as usual" (large: u32, places: Places) {
  power = u32(10.pow(places / 2))
  rank = each(large, large / power, power - 1, power, u32(rank_limit - 1), u32(rank_limit))
  var out = [u8(0); max_rank_bytes + slack]
  end = put_rank(edit out, 0, rank)
  expect out[..end] == ",{rank}".bytes and end <= max_rank_bytes
}

test "a total is written as the plain function does" (digits: Total, cut: Places, zeroed: Places) {
  total = (digits % 10.pow(cut)).round_down(10.pow(zeroed / 2))
  var out = [u8(0); max_total_bytes + slack], expected = List<u8>()
  numbers.write_total(edit expected, total)
  end = put_total(edit out, 0, pack_total(total))
  expect out[..end] == expected and end < max_total_bytes
}
