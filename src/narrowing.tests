import sim
import tasks
import ./scores_file

test "a narrowed sheet never answers with the seat that an id used to have" {
  var sheet = scores_file.parse("id,province,math\nb,north,1\na,south,2\n")
  expect sheet.seats_of(["a".bytes]) == [Seat { block: 0, row: 1 }]
  keep_province(edit sheet, sheet.blocks[0].province(1))
  expect sheet.size == 1
  sim.allow_panics(1)
  expect tasks.isolated(() => sheet.seats_of(["a".bytes])) fails tasks.StopReport { .. }
}
