import ./input
import ./scores_file
import ./sheet { Sheet }

fn sheet_of(listed: [Text]) -> Sheet {
  scores_file.parse("id,province,math\n" + listed.map(id => "{id},n,1\n").join(""), 40)
}

fn position_of(id: Str, scores: Sheet) -> Size? {
  scores.position(try scores.seats_of([id.bytes])[0])
}

test "an id is found just if it's listed, in any order" (numbers: List<u8>, ascending: Bool) {
  var distinct = Set.of(numbers).keys()
  if ascending { distinct.sort() }
  scores = sheet_of(distinct.map(number => "{number}"))
  for number in 0..256 {
    expect position_of("{number}", scores) == distinct.find(u8(number))
  }
}

// Returns two ids that have the same hash.
fn twins() -> (Text, Text) {
  var seen = Map<u32, Text>()
  loop {
    id = "{seen.size}"
    if seen.get(hash_of(id)) is some(earlier) { return (earlier, id) }
    seen[hash_of(id)] = id
  }
}

test "ids with the same hash are told apart" {
  (one, other) = twins()
  expect position_of(other, sheet_of(["z", one, "a"])) is none

  both = sheet_of(["z", other, one, "a"])
  expect position_of(other, both) == 1 and position_of(one, both) == 2
  expect sheet_of([one, other, one, other]) fails input.Mistake {
    line: none,
    message: "candidate {one} is listed twice",
  }
}
