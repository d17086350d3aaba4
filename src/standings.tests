import random
import ./plain { Exam }
import ./samples
import ./scores_file
import ./tuning { GridUse, Tuning }

fn table_text(sheet: Sheet, definitions: Str, tuning: Tuning) -> Text {
  combinations = combination.parse_all(definitions, sheet)
  ranked = ranking.rank_all(sheet, combinations, tuning)
  var text = header(combinations), buffer = List<u8>()
  for block in 0..sheet.blocks.size {
    size = rows(sheet, combinations, ranked, block, edit buffer)
    text.add(buffer[..size].utf8_lossy())
  }

  text
}

test "the standings are the plain version's, however the work is divided" (
  seed: Int,
  size: u8,
  pieces: u8,
  grids: GridUse,
) {
  files = samples.files(seed, size)
  (sheet, exam) =
    (files.appealed_sheet(files.scores.size / (pieces % 50 + 1)), files.appealed_exam())
  tuning = Tuning { shard_size: 40, grids }
  expect table_text(sheet, files.combinations, tuning) == exam.standings(files.combinations)
}

test "a province can have more in a tie, or in a few ties, than a byte can count" {
  // How many from the last province have each score, from the highest down.
  crowds: List<Size> = [255, 1, 256, 3, 252, 1, 200, 100, 513, 2]
  provinces = each(1, 33, 254, 255)
  var lines = List.filled_by(provinces - 1, at => "P{at},{at % 10}")
  for at, size in crowds { lines.grow_by(size, "last,{9 - at}") }
  var rng = random.new(1)
  rng.shuffle(edit lines)

  var scores = "id,province,math\n"
  for id, line in lines { scores.add("{id},{line}\n") }
  expect table_text(scores_file.parse(scores, 2000), "A = math", Tuning { shard_size: 500 })
    == Exam.parse(scores).standings("A = math")
}
