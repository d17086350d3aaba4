// A slow, plain model of SPEC.md, for the tests to compare with. It calls none of the program's
// code, and hands it the same exam as the text of its files.

// There are few scores and weights, so that ties are common. The extreme ones make long keys.
pub table Mark | text: Str    | thousandths: Int? {
  zero         | "0"          | 0
  one          | "1"          | 1000
  two          | "2.0"        | 2000
  least        | "0.001"      | 1
  most         | "999999.999" | 999_999_999
  absent       | ""           | none
}

pub table Weight | prefix: Str   | thousandths: Int {
  single         | ""            | 1000
  double         | "2*"          | 2000
  least          | "0.001*"      | 1
  large          | "249999.999*" | 249_999_999
}

pub type Subject = math | art | music | sport
pub type Province = north | south | east

pub data Candidate { province: Province, marks: [Mark; 4] }

// `first` makes sure that there's a weighted subject. A subject that's repeated is skipped.
pub data Rule { first: (Subject, Weight), others: List<(Subject, Weight)>, ties: List<Subject> }

fn Rule.weights(self) -> Map<Subject, Weight> { Map.of_pairs(@others + [@first]) }
pub fn Rule.tie_breakers(self) -> List<Subject> { Set.of(@ties).keys() }

pub fn Rule.definition(self, name: Str) -> Text {
  sum = @weights().map((subject, weight) => "{weight.prefix}{subject.name}").join(" + ")
  ties = @tie_breakers().map(subject => subject.name).join(", ")
  if ties.is_empty() { "{name} = {sum}\n" } else { "{name} = {sum}; {ties}\n" }
}

// The ids are c0, c1 and so on.
pub fn scores_text(candidates: [Candidate]) -> Text {
  var text = "id,province,math,art,music,sport\n"
  for at, candidate in candidates {
    text.add("c{at},{candidate.province.name},{candidate.marks.map(mark => mark.text).join(",")}\n")
  }

  text
}

// Returns the total and then the tie-breaking scores, or none if a subject was missed. Of two such
// lists, the greater is ahead.
pub fn Rule.merit(self, candidate: Candidate) -> List<Int>? {
  var merit: List<Int> = [0]
  for subject, weight in @weights() {
    merit[0] += weight.thousandths * try candidate.marks[Int(subject)].thousandths
  }

  for subject in @tie_breakers() { merit.push(try candidate.marks[Int(subject)].thousandths) }
  merit
}

// Returns each candidate's national and provincial rank, by counting who is strictly ahead.
pub fn Rule.ranks(self, candidates: [Candidate]) -> List<(Int, Int)?> {
  merits = candidates.map(candidate => @merit(candidate))
  List.filled_by(candidates.size, me => {
    mine = try merits[me]
    var national = 1, provincial = 1
    for other, merit in merits {
      if merit is some(theirs) and theirs > mine {
        national += 1
        if candidates[other].province == candidates[me].province { provincial += 1 }
      }
    }

    (national, provincial)
  })
}

// Fills the places from the top, and then lets in whoever is fully tied with the last one in.
// Returns the merits of those who are admitted, best first.
pub fn Rule.admitted(self, candidates: [Candidate], places: Size) -> List<List<Int>> {
  var admitted = List<List<Int>>()
  for merit in reverse candidates.filter_map(candidate => @merit(candidate)).sorted() {
    if admitted.size < places or admitted.last() == merit { admitted.push(merit) }
  }

  admitted
}

// Writes millionths with two decimal places or more.
pub fn decimal(millionths: Int) -> Text {
  var digits = (millionths % 1_000_000).zero_pad(6)
  while digits.size > 2 and digits.ends_with("0") { digits.truncate(digits.size - 1) }
  "{millionths / 1_000_000}.{digits}"
}
