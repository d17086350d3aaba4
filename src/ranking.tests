import random
import ./appeals
import ./model { Candidate, Mark, Province, Rule, Subject }
import ./scores_file
import ./standings
import ./tuning { GridUse }

type Small = Size where 1 <= it <= 40

// Returns each candidate's national and provincial rank.
fn ranks_in(sheet: Sheet, definition: Str, tuning: Tuning = Tuning {}) -> List<(Int, Int)?> {
  combinations = combination.parse_all(definition, sheet)
  ranked = rank_all(sheet, combinations, tuning)
  var all = List<(Int, Int)?>(), buffer = List<u8>()
  for block in 0..sheet.blocks.size {
    size = standings.rows(sheet, combinations, ranked, block, edit buffer)
    for line in buffer[..size].lines() {
      [_, _, _, national, provincial] = line.split(',').list() else panic("there's one combination")
      all.push(
        if (national.to_int(), provincial.to_int()) is (some(a), some(b)) { (a, b) } else { none }
      )
    }
  }

  all
}

fn ranks(scores: Str, definition: Str, tuning: Tuning = Tuning {}) -> List<(Int, Int)?> {
  // A shard is made of whole pieces.
  ranks_in(scores_file.parse(scores, min(tuning.shard_size, 100) - 1), definition, tuning)
}

test "ties share a rank, the next rank skips past them, and the absent have none" {
  scores = """
    id,province,math,art
    low,north,0,0
    tied,north,6,4
    absent,south,10,
    also_tied,south,6,4
    better_at_art,south,4,6
    top,north,1,9.001

    """
  tuning = Tuning { shard_size: each(1..8), few: each(0, 12), grids: each(GridUse.all) }
  expect ranks(scores, "A = math + art; math", tuning)
    == [(5, 3), (2, 2), none, (2, 1), (4, 2), (1, 1)]
  expect ranks(scores, "A = math + art; art", tuning)
    == [(5, 3), (3, 2), none, (3, 2), (2, 1), (1, 1)]
  expect ranks(scores, "A = math + art", tuning) == [(5, 3), (2, 2), none, (2, 1), (2, 1), (1, 1)]
}

test "there may be nobody to rank" {
  expect ranks("id,province,math\n", "A = math").is_empty()
  expect ranks("id,province,math\na,north,\n", "A = math") == [none]
}

test "a rank is one more than the number strictly ahead, however the work is divided" (
  candidates: List<Candidate>,
  rule: Rule,
  shard_size: Small,
  few: Small,
  grids: GridUse,
) {
  tuning = Tuning { shard_size, few: few - 1, grids }
  expect ranks(model.scores_text(candidates), rule.definition("A"), tuning)
    == rule.ranks(candidates)
}

// Generated lists are short, and seldom tie on a whole word of a long key.
test "crowded scores are subdivided as the model says" (
  seed: Int,
  marks: [Mark; 3],
  rule: Rule,
  shard_size: Small,
  grids: GridUse,
) {
  var rng = random.new(seed), candidates = List<Candidate>()
  for _ in 0..80 {
    var candidate = Candidate { province: Province.all[rng.below(3)], marks: [Mark.zero; 4] }
    for edit mark in candidate.marks { mark = marks[rng.below(3)] }
    candidates.push(candidate)
  }

  tuning = Tuning { shard_size, grids }
  expect ranks(model.scores_text(candidates), rule.definition("A"), tuning)
    == rule.ranks(candidates)
}

test "the last tie-breaker decides, when the key takes several words" {
  scores = """
    id,province,a,b,c,d
    w,north,999999,999999,999999,999998
    x,north,999999,999999,999999,999999
    y,south,999999,999999,999999,999998
    z,south,999999,999999,999998,999999

    """
  expect ranks(scores, "A = a + 999*b; a, b, c, d") == [(2, 2), (1, 1), (2, 1), (4, 2)]
}

type SomeCandidates = List<Candidate> where it.size > 0

test "the ranks after appeals are those of the corrected scores" (
  candidates: SomeCandidates,
  changes: List<(u8, Subject, Mark)>,
  rule: Rule,
) {
  var corrected = copy candidates, text = "id,subject,score\n"
  for (pick, subject, mark) in changes {
    candidate = Int(pick) % candidates.size
    corrected[candidate].marks[Int(subject)] = mark
    text.add("c{candidate},{subject.name},{mark.text}\n")
  }

  scores_text = model.scores_text(candidates)
  definition = rule.definition("A")
  var scores = scores_file.parse(scores_text)
  appeals.apply([appeals.parse_all(text, scores)], edit scores)
  expect ranks_in(scores, definition) == rule.ranks(corrected)
}

test "a grid gives way to a list, when there are too many different totals" {
  count = each(65_000, 66_000)
  var scores = "id,province,math\n"
  for at in 0..count { scores.add("{at},P{at % 2},{count - at}\n") }
  (sheet, tuning) = (scores_file.parse(scores), Tuning { grids: :if_possible })
  ranked = rank_all(sheet, combination.parse_all("A = math", sheet), tuning)
  expect (ranked[0] is :listed(_)) == (count > 1 << 16)
  expect ranks_in(sheet, "A = math", tuning)
    == List<(Int, Int)?>.filled_by(count, at => (at + 1, at / 2 + 1))
}
