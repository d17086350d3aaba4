import ./model

type Total = Int where 0 <= it < 1_000_000_000_000_000_000
type Places = Int where 0 <= it <= 18

test "a rank is written as usual" (large: u32, places: Places) {
  power = u32(10.pow(places / 2))
  rank = each(large, large / power, power - 1, power, u32(rank_limit - 1), u32(rank_limit))
  var out = [u8(0); max_rank_bytes + slack]
  end = put_rank(edit out, 0, rank)
  expect out[..end] == ",{rank}".bytes and end <= max_rank_bytes
}

test "a total is written as the plain function does" (digits: Total, cut: Places, zeroed: Places) {
  total = (digits % 10.pow(cut)).round_down(10.pow(zeroed / 2))
  var out = [u8(0); max_total_bytes + slack], expected = List<u8>()
  numbers.write_total(edit expected, total)
  end = put_total(edit out, 0, pack_total(total))
  expect out[..end] == expected and end < max_total_bytes
}

fn rank_text(rank: u32) -> Text {
  var out = [u8(0); max_rank_bytes + slack]
  out[..put_rank(edit out, 0, rank)].utf8_lossy()
}

test "every snippet in the tables of ranks is right" {
  for rank in 0..2000 { expect rank_text(u32(rank)) == ",{rank}" }
  for rank in 999..rank_limit + 2000 by 1000 { expect rank_text(u32(rank)) == ",{rank}" }
}

test "every three digits of a total are written as the model writes them" {
  for three in 0..1000 {
    for scale in [1, 1000, 1_000_000, 1_000_000_000] {
      for rest in [0, 7_000_000, 25_250_000] {
        total = three * scale + rest
        var out = [u8(0); max_total_bytes + slack]
        expect out[..put_total(edit out, 0, pack_total(total))].utf8_lossy() == model.decimal(total)
      }
    }
  }
}
