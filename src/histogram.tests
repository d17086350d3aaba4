type Key = Int where it >= 0

test "a scale keeps the order of its keys, and separates its ends" (keys: [Key; 4], room: u8) {
  [lowest, low, high, highest] = keys.sorted() else panic("there are four")
  most_bins = Int(room) + 1
  scale = Scale.new(lowest, highest, most_bins)
  expect 0 == scale.bin(highest) <= scale.bin(high) <= scale.bin(low) <= scale.bin(lowest)
  expect scale.bin(lowest) < scale.bins <= most_bins
  if lowest < highest and most_bins >= 2 { expect scale.bin(lowest) > 0 }
}

test "merged counts accumulate down each column" {
  var counts: List<u32> = [1, 0, 0, 2, 3, 3]
  merge(edit counts, [1, 1, 0, 0, 1, 1])
  accumulate_columns(edit counts, 3, 2)
  expect counts == [0, 0, 2, 1, 2, 3]
}

test "dealing puts every entry in its own bin, once" (keys: List<u8>, room: u8) {
  entries = List.filled_by(keys.size, at => Entry { key: keys[at], member: u32(at), detail: () })
  scale = Scale.new(0, 255, Int(room) + 1)
  var ends = List.filled(scale.bins, u32(0)), dealt = copy entries
  deal(entries, scale, edit ends, edit dealt)
  for bin, end in ends {
    start = if bin == 0 { 0 } else { ends[bin - 1] }
    expect dealt[start..end] == entries.filter(entry => scale.bin(entry.key) == bin)
  }
}
