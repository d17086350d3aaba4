import ./key_table { KeyTable }

// A group's two words and its size. The words are few and far apart, so that bins are crowded.
data Sample { first: Word, second: Word, size: u8 where it >= 1 }

table Word | key: Int {
  zero     | 0
  one      | 1
  two      | 2
  large    | 1 << 40
  largest  | Int.max_value()
}

test "a place is held by the tie that it falls in, when everyone is lined up" (
  samples: List<Sample>,
  shard_size: u8,
  stride: u8,
) {
  merits = samples.map(sample => (sample.first.key, sample.second.key))
  var line = List<(Int, Int)>()
  for at, sample in samples { line.grow_by(sample.size, merits[at]) }
  line.sort()
  line.reverse()

  groups =
    List.filled_by(samples.size, at => { new_group(merits[at].0, u32(at), size: samples[at].size) })

  shards = groups.chunks(Int(shard_size) % 8 + 1).map(shard => shard.list())
  var places = List<Size>()
  for place in 1..line.size + 1 by Int(stride) + 1 { places.push(place) }
  ties = ties_at(shards, places, KeyTable {
    keys: merits.map(merit => [merit.0, merit.1].list()),
    words: 2,
  })

  expect ties.size == places.size
  for at, tie in ties {
    merit = line[places[at] - 1]
    expect merits[tie.member] == merit and tie.end == line.partition_point(other => other >= merit)
  }
}
