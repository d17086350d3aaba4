import random
import ./input
import ./numbers
import ./plain { Exam }
import ./samples
import ./scores_file
import ./sheet { candidates_of, column_of }

fn mistake_in(text: Str) -> Text {
  scores = scores_file.parse("id,province,math\n01,north,5\n")
  _ = parse_all(text, scores) catch e { return input.numbered(e) }
  "none"
}

test mistake_in {
  "id,subject,score"                      => "0: the file may have been cut short. If it's whole, add a line break at its end"
  "id,subject,score\n"                    => "none"
  "01,math,6\n"                           => "1: expected the header id,subject,score"
  "id,subject,score\n01,math\n"           => "2: expected 3 fields, but found 2"
  "id,subject,score\n01,math,6,5\n"       => "2: expected 3 fields, but found 4"
  "id,subject,score\n\n1,math,6\n"        => "3: the scores have no candidate 1"
  "id,subject,score\n\u{feff}01,math,6\n" => "2: the id has white space in it that isn't an ordinary space"
  "id,subject,score\n01,art,6\n"          => "2: the scores have no subject art"
  "id,subject,score\n01,math,six\n"       => "2: the score for math has to be empty, or {numbers.description}"
}

test "an appeal can change, grant or annul a score, and the last one stands" {
  var scores = scores_file.parse("id,province,math\na,north,5\nb,north,\nc,north,5\nd,north,5\n")
  text = "id,subject,score\r\na,math,9\r\nb,math,0\r\nc,math,\r\na,math,4.5\r\n"
  apply([parse_all(text, scores)], edit scores)
  expect List.filled_by(4, row => scores.blocks[0].value(0, row)) == [4500, 0, none, 5000]
}

test "a sheet holds what the plain version reads, before and after appeals" (
  seed: Int,
  size: u8,
  piece_bytes: u16,
) {
  files = samples.files(seed, Int(size) * 2)
  as_read = scores_file.parse(files.scores, piece_bytes % 4000)
  expect candidates_of(as_read) == Exam.parse(files.scores).candidates
  sheet = files.appealed_sheet(piece_bytes % 4000)
  expect candidates_of(sheet) == files.appealed_exam().candidates
  for subject, spread in sheet.spreads {
    expect column_of(sheet, subject).all(score => (score else 0) <= spread.highest)
    expect column_of(sheet, subject).all(score => (score else 0) % spread.unit == 0)
  }
}

test "re-marking every paper gives the new scores, in any order and whatever came between" (
  seed: Int,
  size: u8,
  piece_bytes: u16,
) {
  var sheet = scores_file.parse(samples.files(seed, size).scores, piece_bytes % 4000)
  var expected = candidates_of(sheet), rounds = List<List<Appeal>>(), rng = random.new(seed)
  for _ in 0..3 {
    var lines = List<Text>()
    for at, other in Exam.parse(samples.files(rng.below(1 << 40), size).scores).candidates {
      expected[at].scores = other.scores
      for subject, score in other.scores {
        mark = if score is some(sat) { numbers.score_text(sat) } else { "" }
        lines.push("{expected[at].id},{sheet.subjects[subject]},{mark}\n")
      }
    }

    rng.shuffle(edit lines)
    rounds.push(parse_all("id,subject,score\n" + lines.join(""), sheet))
  }

  apply(rounds, edit sheet)
  expect candidates_of(sheet) == expected
}
