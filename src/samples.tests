// Makes up the files of small exams, in all the shapes that the fast code treats differently.
import random { Rng }
import ./appeals
import ./model
import ./numbers { Thousandths }
import ./plain { Exam }
import ./reader { Score }
import ./scores_file
import ./sheet { Sheet }

pub data Files { scores: Text, combinations: Text, appeals: Text }

// The exam after its appeals, as the plain version has it.
pub fn Files.appealed_exam(self) -> Exam {
  var exam = Exam.parse(@scores)
  exam.correct(@appeals)
  exam
}

// The same, as the program has it.
pub fn Files.appealed_sheet(self, piece_bytes: Size) -> Sheet {
  var sheet = scores_file.parse(@scores, piece_bytes)
  appeals.apply([appeals.parse_all(@appeals, sheet)], edit sheet)
  sheet
}

const subjects: List<Text> = ["math", "art", "music", "sport", "latin"]

// Most of a paper's scores are whole steps, in thousandths.
data Paper { step: Int, steps: Int, chance_absent: F64, chance_odd: F64, trims_zeros: Bool }

fn pick<T: Copy>(edit rng: Rng, choices: [T]) -> T { choices[rng.below(choices.size)] }

fn Paper.new(edit rng: Rng) -> Paper {
  Paper {
    step: pick(edit rng, [1, 200, 250, 250, 1000, 1000, 25_000, 3_000_000]),
    steps: pick(edit rng, [0, 1, 2, 2, 3, 3, 5, 40, 300]),
    chance_absent: pick(edit rng, [0.0, 0.0, 0.05, 0.05, 0.05, 0.4, 0.97]),
    chance_odd: pick(edit rng, [0.0, 0.0, 0.0, 0.02, 0.02, 0.3]),
    trims_zeros: rng.chance(0.3),
  }
}

fn Paper.score(self, edit rng: Rng, chance_odd: F64) -> Text {
  if rng.chance(@chance_absent) { return "" }
  thousandths = if rng.chance(chance_odd) {
    pick(edit rng, [1, 125, 125, 7330, 999_999_999, @step * (@steps + 1)])
  } else {
    @step * rng.below(@steps + 1)
  }

  text = model.decimal(thousandths * 1000)
  if @trims_zeros { text.trim_end_chars("0").trim_suffix(".") } else { text }
}

fn ids(edit rng: Rng, count: Size) -> List<Text> {
  width = pick(edit rng, [0, 5, 8, 9, 20])
  prefix = pick(edit rng, ["", "", "số "])
  stride = pick(edit rng, [1, 1, 3])
  var all = List.filled_by(count, at => "{prefix}{(stride * at).zero_pad(width)}")
  if rng.chance(0.3) { rng.shuffle(edit all[rng.below(count + 1)..]) }
  all
}

fn combination(edit rng: Rng, name: Str) -> Text {
  var order = copy subjects
  rng.shuffle(edit order)
  weights = ["", "", "", "", "2*", "1.5*", "0.35*", "0.001*", "199999.999*"]
  terms = order[..1 + rng.below(3)].map(subject => "{pick(edit rng, weights)}{subject}")
  rng.shuffle(edit order[..pick(edit rng, [2, 3, 5])])
  ties = order[..pick(edit rng, [0, 1, 2, 2, 5])].join(", ")
  "{name} = {terms.join(" + ")}{if ties.is_empty() { "" } else { "; " }}{ties}\n"
}

pub fn files(seed: Int, count: Size) -> Files {
  var rng = random.new(seed)
  papers = List.filled_by(subjects.size, _ => Paper.new(edit rng))
  province_count = pick(edit rng, [1, 2, 3, 7, 40, 5000])
  province_prefix = pick(edit rng, ["P", "P", "Tỉnh số "])
  ending = pick(edit rng, ["\n", "\n", "\r\n"])
  chance_untidy = pick(edit rng, [0.0, 0.0, 0.01])

  all_ids = ids(edit rng, count)
  var scores = "id,province,{subjects.join(",")}"
  for id in all_ids {
    var fields: List<Text> = [id, "{province_prefix}{rng.below(province_count)}"]
    for paper in papers { fields.push(paper.score(edit rng, paper.chance_odd)) }
    for edit field in fields {
      if rng.chance(chance_untidy) { field = pick(edit rng, [" {field}", "{field}\t"]) }
    }

    if rng.chance(chance_untidy) { scores.add(ending) }
    scores.add("{ending}{fields.join(",")}")
  }

  scores.add(ending)
  if rng.chance(0.2) { scores.add(pick(edit rng, [" ", "\t\r", "\n", " \r\n"])) }

  var appeals = "id,subject,score\n"
  for _ in 0..rng.below(count / 8 + 1) {
    subject = rng.below(subjects.size)
    score = papers[subject].score(edit rng, 0.3)
    appeals.add("{pick(edit rng, all_ids[..rng.below(count) + 1])},{subjects[subject]},{score}\n")
  }

  combinations = List.filled_by(1 + rng.below(3), at => combination(edit rng, "C{at}")).join("")
  Files { scores, combinations, appeals }
}

// Draws a top mark, or none, for each subject. Most are its highest score or just below that.
pub fn top_marks(edit rng: Rng, exam: Exam) -> List<Score> {
  List.filled_by(exam.subjects.size, subject => {
    sat = exam.candidates.filter_map(candidate => candidate.scores[subject])
    highest = Int(sat.max() else 0)
    other = Int(rng.choice(sat) else 0)
    if rng.chance(0.3) { return none }
    Thousandths.of(if rng.chance(0.7) { highest } else { pick(edit rng, [highest - 1, other]) })
  })
}

// Draws some of the exam's provinces, each with another or a new name for it to go into.
pub fn merges(edit rng: Rng, exam: Exam) -> List<(Text, Text)> {
  var names = Set.of(exam.candidates.map(candidate => candidate.province)).keys()
  rng.shuffle(edit names)
  kept = names.split_off(rng.below(min(names.size, pick(edit rng, [2, 30, 1000])) + 1))
  targets = kept.first_items(pick(edit rng, [1, 3, 1000])).list() + ["Miền Trung", "Miền Nam"]
  names.map(name => (name, pick(edit rng, targets)))
}

// Draws a file of programmes for the exam, and then one of choices.
pub fn programmes_and_choices(edit rng: Rng, exam: Exam, combinations: Str) -> (Text, Text) {
  var names = List.filled_by(rng.below(8), at => "Ngành {at}")
  var programmes = "programme,combination,places,floor,province\n"
  for name in names {
    places = pick(edit rng, [0, 1, 1, 2, 3, 10, 40, 1000])
    floor = pick(edit rng, ["", "", "", "0", "0.5", "1", "2", "25", "999999.999"])
    someone = if rng.chance(0.3) { rng.choice(exam.candidates) } else { none }
    rule = rng.below(combinations.lines().size)
    programmes.add("{name},C{rule},{places},{floor},{someone?.province else ""}\n")
  }

  var choices = "id,choices\n"
  for candidate in exam.candidates {
    if rng.chance(0.1) { continue }
    if rng.chance(0.5) { rng.shuffle(edit names) }
    choices.add("{candidate.id},{names.first_items(rng.below(8)).join(";")}\n")
  }

  (programmes, choices)
}
