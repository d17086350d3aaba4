test "ids read back as they were pushed" (all: List<List<u8>>) {
  var ids = Spelled.new()
  for id in all { ids.push(id) }
  expect List.filled_by(ids.size, row => ids.at(row).list()) == all
}

test "ids are ordered by their sizes and then their bytes" (a: List<u8>, b: List<u8>, same: u8) {
  prefix = List.filled(same % 10, u8('0'))
  expect precedes(prefix + a, prefix + b) == ((a.size, a) < (b.size, b))
}

test "counted ids are spelled and found exactly" {
  counted = Ids.counted(Counted { first: 98, size: 902, width: 3 })
  ids = each(counted, Ids.spelled(counted.spell()))
  expect [0, 1, 2, 901].map(row => ids.text(row).utf8_lossy()) == ["098", "099", "100", "999"]
  expect ids.ascend() and ids.find("098") == 0 and ids.find("999") == 901
  expect ids.find(each("097", "98", "0098", "+98", "1000", "")) is none
}
