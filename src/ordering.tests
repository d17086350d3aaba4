import ./key_table { KeyTable }

type Small = u8 where it < 4

test "ties come whole, from the best down" (keys: List<[Small; 3]>, few: Small, shift: u8) {
  var crowd = List.filled_by(keys.size, at => {
    Entry { key: Int(keys[at][0]) << (at % 2 * shift % 60), member: u32(at), detail: () }
  })

  merits = crowd.map(entry => (entry.key, keys[entry.member][1], keys[entry.member][2]))
  table = KeyTable {
    keys: merits.map(merit => [merit.0, Int(merit.1), Int(merit.2)].list()),
    words: 3,
  }

  arrange(edit crowd, few, table)
  var ties = List<List<(Int, Small, Small)>>(), first: Size = 0
  while first < crowd.size {
    end = end_of_tie(crowd, first)
    ties.push(crowd[first..end].map(entry => merits[entry.member]))
    first = end
  }

  expect ties == merits.sorted().reversed().chunks_by(merit => merit).map(tie => tie.list())
}
