// A plain version of the whole program, from the text of its files to the text of its results, for
// the tests to compare the fast one with. It reads a line at a time, and ranks by sorting. It only
// shares the readers of single names and numbers.
import unicode
import ./cutoffs { Places }
import ./input { Mistake, Piece }
import ./model
import ./numbers
import ./reader { Score }

pub data Candidate { id: Text, province: Text, scores: List<Score> }
pub data Exam { subjects: List<Text>, candidates: List<Candidate> }

data Rule { name: Text, weights: List<(Size, Int)>, tie_breakers: List<Size> }

// The total and then the tie-breaking scores. Of two merits, the greater is ahead.
type Merit = List<Int>

type Rank = u32 where it >= 1

// The header has to be valid.
pub fn Exam.parse(text: [u8]) -> Exam {
  if not (text.cut_last('\n').1 else text).trim().is_empty() {
    fail Mistake {
      line: none,
      message: "the file may have been cut short. If it's whole, add a line break at its end",
    }
  }

  lines = Piece.of_file(text).lines()
  subjects = lines[0].1.split(',').list()[2..].map(name => name.trim().utf8_lossy())
  candidates = lines[1..].map(((line, row)) => {
    parse_candidate(row, subjects) catch e { fail Mistake { line, message: e.message } }
  })

  var ids = Set<Text>()
  for candidate in candidates {
    if ids.has(candidate.id) {
      fail Mistake { line: none, message: "candidate {candidate.id} is listed twice" }
    }

    ids.add(candidate.id)
  }

  var firsts = Map<Text, Candidate>()
  for candidate in candidates {
    first = firsts.get_or_insert(bare_name(candidate.province), candidate)
    if first.province != candidate.province {
      fail Mistake {
        line: none,
        message: "one province is spelled \"{first.province}\" for candidate {first.id}, "
          + "and \"{candidate.province}\" for candidate {candidate.id}",
      }
    }
  }

  Exam { subjects, candidates }
}

fn unspaced(name: Str) -> Text {
  var rest = unicode.words(name).join("")
  for space in "\u{180e}\u{200b}\u{2060}\u{feff}".chars { rest = rest.replace("{space}", "") }
  rest
}

// Takes the white space and the case out of a name, and puts its accents after their letters.
fn bare_name(name: Str) -> Text { unicode.nfd(unicode.fold_full(unicode.nfd(unspaced(name)))) }

fn parse_candidate(row: [u8], subjects: [Text]) -> Candidate {
  var candidate = Candidate { id: "", province: "", scores: [] }
  fields = row.split(',').list()
  for column, field in fields {
    if column == 0 {
      candidate.id = input.name(field, "id")
      if unspaced(candidate.id) != candidate.id.replace(" ", "") {
        fail Mistake { message: "the id has white space in it that isn't an ordinary space" }
      }
    } else if column == 1 {
      candidate.province = input.name(field, "province")
      if candidate.id == "id" and candidate.province == "province" {
        fail Mistake { message: "the header is repeated" }
      }
    } else if column - 2 < subjects.size {
      candidate.scores.push(reader.parse_score(field, subjects[column - 2]))
    }
  }

  if fields.size != subjects.size + 2 {
    fail Mistake { message: "expected {subjects.size + 2} fields, but found {fields.size}" }
  }

  candidate
}

// The appeals have to be valid.
pub fn Exam.correct(edit self, appeals: Str) {
  for appeal in appeals.lines()[1..] {
    [id, name, score] = appeal.split(',').list() else panic("an appeal has three fields")
    subject = @subject_named(name)
    edit candidate = @candidates.first_where(candidate => candidate.id == id)
      else panic("an appeal names a candidate")
    candidate.scores[subject] = reader.parse_score(score, name)
  }
}

// Takes old names and their new ones, which have to be valid.
pub fn Exam.merge(edit self, merges: [(Text, Text)]) {
  for edit candidate in @candidates {
    if merges.first_where(merge => merge.0 == candidate.province) is some(merge) {
      candidate.province = merge.1
    }
  }
}

// Takes each subject's top mark, if it has one, and describes the first score that's above its own.
pub fn Exam.first_above(self, marks: [Score]) -> Text? {
  for candidate in @candidates {
    for subject, score in candidate.scores {
      if (score, marks[subject]) is (some(sat), some(mark)) and sat > mark {
        return "candidate {candidate.id} has {model.decimal(Int(sat) * 1000)} in {@subjects[subject]}, "
          + "above its top mark of {model.decimal(Int(mark) * 1000)}"
      }
    }
  }

  none
}

fn Exam.subject_named(self, name: Str) -> Size {
  @subjects.find_where(subject => subject == name.trim()) else panic("there's no such subject")
}

// The definitions have to be valid.
fn Exam.rules(self, definitions: Str) -> List<Rule> {
  var rules = List<Rule>()
  for definition in definitions.lines() {
    (name, some(rest)) = definition.cut('=') else continue
    (sum, ties) = rest.cut(';')
    weights = sum.split('+').map(term => match term.cut('*') {
      (digits, some(subject)) =>
        (@subject_named(subject), Int(numbers.parse(digits.trim()) else panic("a bad weight")))
      (subject, none) => (@subject_named(subject), 1000)
    })

    tie_breakers: List<Size> = if ties is some(names) {
      names.split(',').map(tie => @subject_named(tie))
    } else {
      []
    }

    rules.push(Rule { name: name.trim(), weights, tie_breakers })
  }

  rules
}

fn Rule.merit(self, candidate: Candidate) -> Merit? {
  var merit: Merit = [0]
  for (subject, weight) in @weights { merit[0] += weight * try candidate.scores[subject] }
  for subject in @tie_breakers { merit.push(try candidate.scores[subject]) }
  merit
}

// Returns the merits of those who compete in the province or the nation, from the worst up.
fn Exam.field(self, rule: Rule, province: Str?) -> List<Merit> {
  competing = @candidates.filter(candidate => province is none or province == candidate.province)
  competing.filter_map(candidate => rule.merit(candidate)).sorted()
}

fn rank_in(field: [Merit], merit: Merit) -> Int {
  1 + field.size - field.partition_point(other => other <= merit)
}

pub fn Exam.standings(self, definitions: Str) -> Text {
  var header = "id,province"
  var rows = @candidates.map(candidate => "{candidate.id},{candidate.province}")
  for rule in @rules(definitions) {
    header.add(",{rule.name}_total,{rule.name}_national,{rule.name}_provincial")
    nation = @field(rule, none)
    var provinces = Map<Text, List<Merit>>()
    for at, candidate in @candidates {
      if rule.merit(candidate) is some(merit) {
        name = candidate.province
        provincial = rank_in(provinces.get_or_insert_by(name, () => @field(rule, name)), merit)
        rows[at].add(",{model.decimal(merit[0])},{rank_in(nation, merit)},{provincial}")
      } else {
        rows[at].add(",,,")
      }
    }
  }

  "{header}\n" + rows.map(row => "{row}\n").join("")
}

// Returns the lines that come after the header.
pub fn Exam.cutoffs(self, definitions: Str, province: Str?, all_places: [Places]) -> Text {
  var text = ""
  for rule in @rules(definitions) {
    field = @field(rule, province)
    ranks = List<Rank?>.filled_by(field.size, at => Rank(rank_in(field, field[at])))
    for places in all_places {
      cutoff = find(ranks, places)
      scores = if cutoff.last is some(last) { @cutoff_text(rule, field[last]) } else { "," }
      text.add("{rule.name},{places},{field.size},{cutoff.admitted},{scores}\n")
    }
  }

  text
}

// `last` is one of the lowest-ranked candidates who are admitted. Their scores are the cutoff.
type Cutoff { admitted: Size, last: Size? }

spec fn is_within(rank: Rank?, limit: Int) -> Bool { rank is some(held) and held <= limit }

// A candidate who has no rank isn't competing.
fn find(ranks: [Rank?], places: Places) -> Cutoff {
  claim result.admitted == ranks.count(rank => is_within(rank, places))
  claim (result.last is none) == (result.admitted == 0)

  // Students compare themselves with the published cutoff. Whoever is level with it or ahead of it
  // is admitted, and nobody else is, so it can't separate two who share a rank.
  claim if result.last is some(last) {
    last < ranks.size
      and ranks[last] is some(cutoff)
      and every rank in ranks { is_within(rank, places) == is_within(rank, cutoff) }
  }

  var admitted = 0, last: Size? = none, last_rank = 0
  for candidate, rank in ranks {
    invariant if last is some(at) {
      at < candidate and ranks[at] is some(held) and held == last_rank and held <= places
    } else {
      last_rank == 0
    }

    if rank is some(held) and held <= places {
      admitted += 1
      if held > last_rank { (last, last_rank) = (candidate, held) }
    }
  }

  Cutoff { admitted, last }
}

fn Exam.cutoff_text(self, rule: Rule, merit: Merit) -> Text {
  var scores = List<Text>()
  for at, subject in rule.tie_breakers {
    scores.push("{@subjects[subject]}={model.decimal(merit[at + 1] * 1000)}")
  }

  "{model.decimal(merit[0])},{scores.join(";")}"
}

data Course { name: Text, rule: Rule, places: Int, floor: Score, province: Text }

// A choice that its candidate is eligible for. The first in a list has the number 1.
data Wish { course: Size, number: Int, merit: Merit }

pub data Admitted { by_candidate: Text, by_programme: Text }

// The files have to be valid, with no blank lines or spaces around a field.
pub fn Exam.admit(self, definitions: Str, programmes: Str, choices: Str) -> Admitted {
  rules = @rules(definitions)
  courses = programmes.lines()[1..].map(line => Course.parse(line, rules))
  lists = Map.of(choices.lines()[1..], line => (line.cut(',').0, line.cut(',').1 else ""))
  wishes =
    @candidates.map(candidate => wishes_of(candidate, lists.get(candidate.id) else "", courses))
  got = hold_rounds(wishes, courses)

  var by_candidate = "id,province,programme,choice,total\n"
  for at, candidate in @candidates {
    cells = if got[at] is some(wish) {
      "{courses[wish.course].name},{wish.number},{model.decimal(wish.merit[0])}"
    } else {
      ",,"
    }

    by_candidate.add("{candidate.id},{candidate.province},{cells}\n")
  }

  var by_programme = "programme,places,applicants,admitted,total,tie_breakers\n"
  for at, course in courses {
    applicants = wishes.count(list => list.any(wish => wish.course == at))
    admitted = got.filter_map(wish => if wish?.course == at { wish?.merit } else { none }).sorted()
    marks = if admitted.first() is some(lowest) { @cutoff_text(course.rule, lowest) } else { "," }
    by_programme.add("{course.name},{course.places},{applicants},{admitted.size},{marks}\n")
  }

  Admitted { by_candidate, by_programme }
}

// Returns the total of someone who has the top mark in each subject that the combination adds, if
// all of those have one.
pub fn Exam.top_total(self, definitions: Str, combination: Str, marks: [Score]) -> Int? {
  rule = @rules(definitions).first_where(rule => rule.name == combination)
    else panic("there's no such rule")
  var total = 0
  for (subject, weight) in rule.weights { total += weight * try marks[subject] }
  total
}

fn Course.parse(line: Str, rules: [Rule]) -> Course {
  [name, rule_name, places, floor, province] =
    line.split(',').list() else panic("a programme has five fields")
  Course {
    name,
    rule: rules.first_where(rule => rule.name == rule_name) else panic("there's no such rule"),
    places: places.to_int() else panic("places are a number"),
    floor: numbers.parse(floor),
    province,
  }
}

fn wishes_of(candidate: Candidate, list: Str, courses: [Course]) -> List<Wish> {
  var wishes = List<Wish>()
  for position, name in list.split(';').list() {
    at = courses.find_where(course => course.name == name) else continue
    merit = courses[at].rule.merit(candidate) else continue
    if courses[at].floor is some(floor) and merit[0] < Int(floor) * 1000 { continue }
    if courses[at].province != "" and courses[at].province != candidate.province { continue }
    wishes.push(Wish { course: at, number: position + 1, merit })
  }

  wishes
}

// In each round everyone asks for their first wish that's left, and loses it if those who ask for
// it strictly ahead of them would fill its places.
fn hold_rounds(take wishes: List<List<Wish>>, courses: [Course]) -> List<Wish?> {
  loop {
    asked: List<Wish?> = wishes.map(list => list.first())
    var is_over = true
    for who, wish in asked {
      mine = wish else continue
      ahead = asked.count(
        other => other is some(it) and it.course == mine.course and it.merit > mine.merit
      )
      if ahead >= courses[mine.course].places {
        _ = wishes[who].remove(0)
        is_over = false
      }
    }

    if is_over { return asked }
  }
}
