// Every candidate's scores, as read from a CSV file. Candidates, provinces and subjects are known
// by their positions, which follow the order of the file.
import parallel
import ./input { Mistake, Piece }
import ./numbers { Thousandths }

// An absence is none, so it can't be taken for a zero.
pub type Score = Thousandths?

// The names are borrowed from the file's text.
pub type Sheet {
  pub readonly subjects: List<Str>,
  pub readonly provinces: List<Str>,
  pub readonly ids: List<Str>,
  candidate_of: Map<Str, Size>,
  pub readonly province_of: List<u32>,
  // scores[subject][candidate], since a combination reads only a few subjects.
  pub readonly scores: List<List<Score>>,
  // For each subject, a score that nobody's is above.
  pub readonly highest: List<Thousandths>,
}

// The candidates in one piece of the file. It numbers the provinces in its own way.
type Part {
  provinces: Map<Str, u32>,
  ids: List<Str>,
  province_of: List<u32>,
  scores: List<List<Score>>,
}

// Threads read pieces of about `piece_bytes` each. Of several bad lines, the first is reported.
pub fn Sheet.parse(text: [u8], piece_bytes: Size = 1 << 20) -> Sheet {
  (header, body) = Piece.of_file(text).cut_header()
  subjects = parse_header(header)
  parts = parallel.map(body.split(piece_bytes), piece => Part.parse(piece, subjects))
  if parts.sum(part => part.ids.size) > u32.max_value() {
    fail Mistake { line: none, message: "there are too many candidates to rank" }
  }

  var provinces = Map<Str, u32>(), ids = List<Str>(), province_of = List<u32>()
  for part in parts {
    var renumbered = List<u32>()
    for name, _ in part.provinces { renumbered.push(number_of(edit provinces, name)) }
    for province in part.province_of { province_of.push(renumbered[province]) }
    ids.extend(part.ids)
  }

  candidate_of = positions(ids, "candidate", none)
  scores = parallel.filled_by(subjects.size, subject => {
    var column = List<Score>()
    column.reserve(ids.size)
    for part in parts { column.extend(part.scores[subject]) }
    column
  })

  highest = parallel.map(scores, column => highest_in(column))
  Sheet { subjects, provinces: provinces.keys(), ids, candidate_of, province_of, scores, highest }
}

pub fn Sheet.size(self) -> Size { @ids.size }

// Finds a subject that another file names on the given line.
pub fn Sheet.subject_named(self, field: [u8], line: Int) -> Size {
  name = input.name(field, "subject", line)
  @subjects.find(name) else fail Mistake { line, message: "the scores have no subject {name}" }
}

// Finds a candidate whom another file names on the given line.
pub fn Sheet.candidate_named(self, field: [u8], line: Int) -> Size {
  id = input.name(field, "id", line)
  @candidate_of.get(id) else fail Mistake { line, message: "the scores have no candidate {id}" }
}

pub fn Sheet.correct(edit self, subject: Size, candidate: Size, score: Score) {
  // An appeal changes its own score and no other.
  claim @scores.size == old @scores.size
  claim every s in 0..@scores.size {
    @scores[s].size == (old @scores)[s].size and every c in 0..@scores[s].size {
      @scores[s][c] == if s == subject and c == candidate { score } else { (old @scores)[s][c] }
    }
  }

  @scores[subject][candidate] = score
  if score is some(sat) { @highest[subject] = max(@highest[subject], sat) }
}

fn parse_header(header: [u8]) -> List<Str> {
  names = header.split(',').list()
  if names.size < 3 or names[0].trim() != "id".bytes or names[1].trim() != "province".bytes {
    fail Mistake { line: 1, message: "expected the header id,province and then the subjects" }
  }

  subjects = names[2..].map(name => input.name(name, "subject", 1))
  _ = positions(subjects, "subject", 1)
  subjects
}

fn Part.parse(piece: Piece, subjects: [Str]) -> Part {
  var provinces = Map<Str, u32>(), ids = List<Str>(), province_of = List<u32>()
  var scores = List.filled(subjects.size, List<Score>())
  for (line, text) in piece.lines() {
    var column = 0
    for field in text.split(',') {
      if column == 0 {
        ids.push(input.name(field, "id", line))
      } else if column == 1 {
        province_of.push(number_of(edit provinces, input.name(field, "province", line)))
      } else if column - 2 < subjects.size {
        scores[column - 2].push(parse_score(field, subjects[column - 2], line))
      }

      column += 1
    }

    if column != subjects.size + 2 {
      fail Mistake { line, message: "expected {subjects.size + 2} fields, but found {column}" }
    }
  }

  Part { provinces, ids, province_of, scores }
}

// An empty field is an absence.
pub fn parse_score(field: [u8], subject: Str, line: Int) -> Score {
  text = field.trim()
  if text.is_empty() { return none }
  score = numbers.parse(text) else fail Mistake {
    line,
    message: "the score for {subject} has to be empty, or {numbers.description}",
  }

  score
}

fn highest_in(column: [Score]) -> Thousandths {
  var highest: Thousandths = 0
  for score in column {
    if score is some(sat) { highest = max(highest, sat) }
  }

  highest
}

fn number_of(edit numbered: Map<Str, u32>, name: Str) -> u32 {
  from name

  numbered.get_or_insert(name, u32(numbered.size))
}

fn positions(names: [Str], what: Str, line: Int?) -> Map<Str, Size> {
  var found = Map<Str, Size>()
  found.reserve(names.size)
  for at, name in names {
    if found.get_or_insert(name, at) != at {
      fail Mistake { line, message: "{what} {name} is listed twice" }
    }
  }

  found
}
