import ./cutoffs_table
import ./model { Candidate, Province, Rule }
import ./narrowing
import ./samples
import ./scores_file
import ./tuning { GridUse }

fn rows_text(scores: Str, definition: Str, province: Str?, all_places: [Places]) -> Text {
  sheet = scores_file.parse(scores)
  tuning = Tuning { grids: each(GridUse.if_possible, GridUse.not_at_all) }
  text_of(sheet, definition, province, all_places, tuning)
}

fn text_of(
  take sheet: Sheet,
  definitions: Str,
  province: Str?,
  all_places: [Places],
  tuning: Tuning,
) -> Text {
  var competing = sheet
  if province is some(name) {
    narrowing.keep_province(
      edit competing,
      competing.provinces.find_where(known => known == name) else panic("none"),
    )
  }

  combinations = combination.parse_all(definitions, competing)
  found = find_all(competing, combinations, all_places, tuning)
  cutoffs_table.rows(competing, combinations, all_places, found).flatten().utf8_lossy()
}

const tied_scores = """
  id,province,math,art
  top,north,9,9
  tied,north,6,4
  also_tied,south,6,4
  lost_the_tie,south,4,6
  absent,east,10,

  """

test "a cutoff admits all of a full tie, but not those whom a tie-breaker separates" {
  expect rows_text(tied_scores, "A = math + art; math, art", none, [0, 1, 2, 3, 4, Int.max_value()])
      .lines()
    == [
      "A,0,4,0,,",
      "A,1,4,1,18.00,math=9.00;art=9.00",
      "A,2,4,3,10.00,math=6.00;art=4.00",
      "A,3,4,3,10.00,math=6.00;art=4.00",
      "A,4,4,4,10.00,math=4.00;art=6.00",
      "A,9223372036854775807,4,4,10.00,math=4.00;art=6.00",
    ]
  expect rows_text(tied_scores, "A = math + art", none, [2]) == "A,2,4,4,10.00,\n"
}

test "a province's places go to its own candidates, if it has any" {
  expect rows_text(tied_scores, "A = math + art; art", "south", [1]) == "A,1,2,1,10.00,art=6.00\n"
  expect rows_text(tied_scores, "A = math + art; art", "east", [1]) == "A,1,0,0,,\n"
}

test "cutoffs agree with filling the places from a sorted list" (
  candidates: List<Candidate>,
  rule: Rule,
  is_provincial: Bool,
) {
  province: Province? = if is_provincial { candidates.last()?.province } else { none }
  competing = candidates.filter(candidate => province is none or province == candidate.province)
  eligible = competing.count(candidate => rule.merit(candidate) is not none)
  all_places = List.filled_by(eligible + 2, places => Places(places))
  var expected = ""
  for places in all_places {
    admitted = rule.admitted(competing, places)
    cutoff = if admitted.last() is some(merit) { cutoff_text(rule, merit) } else { "," }
    expected.add("A,{places},{eligible},{admitted.size},{cutoff}\n")
  }

  scores = model.scores_text(candidates)
  expect rows_text(scores, rule.definition("A"), province?.name, all_places) == expected
}

fn cutoff_text(rule: Rule, merit: [Int]) -> Text {
  var scores = List<Text>()
  for at, subject in rule.tie_breakers() {
    scores.push("{subject.name}={model.decimal(merit[at + 1] * 1000)}")
  }

  "{model.decimal(merit[0])},{scores.join(";")}"
}

test "cutoffs are the plain version's, however the work is divided" (
  seed: Int,
  size: u8,
  pieces: u8,
  grids: GridUse,
  is_provincial: Bool,
) {
  files = samples.files(seed, size)
  (sheet, exam) =
    (files.appealed_sheet(files.scores.size / (pieces % 50 + 1)), files.appealed_exam())

  province: Str? = if is_provincial { exam.candidates.last()?.province } else { none }
  all_places: List<Places> = [size, 0, 1, 2, size / 3, size / 3, size / 2, 7]
  tuning = Tuning { shard_size: 40, grids }
  expect text_of(sheet, files.combinations, province, all_places, tuning)
    == exam.cutoffs(files.combinations, province, all_places)
}
