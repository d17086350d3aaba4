import random
import ./samples
import ./scores_file

fn marks_for(options: Str) -> Text {
  subjects: List<Text> = ["math", "art", "a=b"]
  marks = TopMarks.parse(options.split('|').map(option => "{option}")).of_each(subjects) catch e {
    return e.message
  }

  marks.map(mark => if mark is some(top) { numbers.score_text(top) } else { "-" }).join(" ")
}

test marks_for {
  "10"              => "10.00 10.00 10.00"
  "art=0"           => "- 0.00 -"
  "10|art=100"      => "10.00 100.00 10.00"
  "art=7.125|10"    => "10.00 7.125 10.00"
  " art = 5 |a=b=6" => "- 5.00 6.00"
  "10|10"           => "--top-mark was given twice without a subject"
  "art=5|10|art =5" => "--top-mark was given twice for art"
  "10|Art=5"        => "--top-mark names Art, but the scores have no such subject"
  "province=5"      => "--top-mark names province, but the scores have no such subject"
}

test "a mark has to be a score" {
  option = each("", "art=") + each("", "ten", "-1", "1.2345", "1000000", "10.", "1e1")
  expect marks_for(option) == "a top mark has to be {numbers.description}"
}

test "the plain version names the same score, however the scores are divided" (
  seed: Int,
  size: u8,
  piece_bytes: u16,
) {
  files = samples.files(seed, size)
  (sheet, exam) = (files.appealed_sheet(piece_bytes % 1000), files.appealed_exam())
  var rng = random.new(seed)
  marks = samples.top_marks(edit rng, exam)
  expect first_above(sheet, marks).map(excess => excess.describe(sheet)) == exam.first_above(marks)
}

test "the earliest candidate comes before the earliest column" {
  text = "id,province,math,art,music\nz,n,10,,0\ny,n,9,11,12\nx,n,13,14,15\n"
  sheet = scores_file.parse(text, each(0..text.size))
  expect first_above(sheet, [10_000, 10_000, 0]).map(excess => excess.describe(sheet))
    == "candidate y has 11.00 in art, above its top mark of 10.00"
}
