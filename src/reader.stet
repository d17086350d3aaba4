// Reads pieces of a file of scores into blocks. A sample of the file tells it beforehand how each
// paper is marked, and what most of the provinces are.
import ./block { Block, Odd }
import ./fields { Fields }
import ./ids { Ids }
import ./input { Mistake, Piece }
import ./marking { Marking, absent, odd }
import ./numbers { Thousandths }
import ./spellings { Spellings }

// The text of this many rows stays in the fastest cache while each column is looked up.
const tile_rows = 192

// An absence is none, so it can't be taken for a zero.
pub type Score = Thousandths?

pub type Reader {
  pub readonly subjects: List<Text>,
  // One for each subject, and then one for the numbers of the provinces that are in the sample.
  pub readonly markings: List<Marking>,
  pub readonly provinces: Map<Text, u32>,
  // In the order of the file's columns, after the id.
  spellings: List<Spellings>,
}

// One piece of the file. The reader doesn't know the provinces in `strangers`, so the block has
// them as odd values, which are positions in that list.
pub data Part { block: Block, strangers: List<Text> }

// The sample is some runs of whole lines. Any mistakes in it are left for `read` to report.
pub fn Reader.new(header: [u8], sample: [[u8]]) -> Reader {
  subjects = parse_header(header)
  seen = count_fields(sample, subjects.size + 2)
  var provinces = Map<Text, u32>()
  var spellings: List<Spellings> = [
    learn(seen[1], ',', field => {
      name = input.name(field, "province", 0) catch _ { return odd }
      if provinces.size == odd and not provinces.has(name) { return odd }
      u8(provinces.get_or_insert(name, u32(provinces.size)))
    }),
  ]

  var markings = seen[2..].map(counts => guess_marking(counts))
  for subject, marking in markings {
    separator: u8 = if subject == subjects.size - 1 { '\n' } else { ',' }
    spellings.push(learn(seen[subject + 2], separator, field => {
      score = parse_score(field, "", 0) catch _ { return odd }
      if score is some(sat) { marking.code(sat) } else { absent }
    }))
  }

  markings.push(Marking { step: 1, levels: odd })
  Reader { subjects, markings, provinces, spellings }
}

// Counts how often each field comes up in each column, apart from the ids.
fn count_fields(sample: [[u8]], width: Size) -> List<Map<[u8], Int>> {
  var seen = List.filled(width, Map<[u8], Int>())
  for text in sample {
    for line in text.split('\n') {
      var column = 0
      for field in line.split(',') {
        if 0 < column < width { seen[column].increment(field) }
        column += 1
      }
    }
  }

  seen
}

fn learn(seen: Map<[u8], Int>, separator: u8, code_of: fn([u8]) -> u8) -> Spellings {
  var known = List<(List<u8>, u8)>()
  for entry in seen.entry_list().sorted_by(entry => -entry.value) {
    code = code_of(entry.key)
    if code != odd { known.push((concat([entry.key, [separator]]), code)) }
  }

  Spellings.new(known)
}

fn parse_header(header: [u8]) -> List<Text> {
  names = header.split(',').list()
  if names.size < 3 or names[0].trim() != "id".bytes or names[1].trim() != "province".bytes {
    fail Mistake { line: 1, message: "expected the header id,province and then the subjects" }
  }

  var subjects = Set<Text>()
  for subject in names[2..].map(name => input.name(name, "subject", 1)) {
    if subjects.has(subject) {
      fail Mistake { line: 1, message: "subject {subject} is listed twice" }
    }

    subjects.add(subject)
  }

  subjects.keys()
}

fn guess_marking(spellings: Map<[u8], Int>) -> Marking {
  var counts = Map<Thousandths, Int>()
  for field, count in spellings {
    if numbers.parse(field.trim()) is some(score) { counts.get_or_insert(score, 0) += count }
  }

  Marking.guess(counts)
}

pub fn Reader.read(self, piece: Piece) -> Part {
  fields = Fields.find(piece.text, @subjects.size + 2) else return @read_by_lines(piece)

  // Only reading by lines finds the first mistake, and its line.
  @read_by_columns(fields) catch _ { @read_by_lines(piece) }
}

fn Reader.read_by_columns(self, fields: Fields) -> Part {
  rows = fields.rows
  subjects = @subjects.size
  var draft = Draft.new(self, rows)
  for first in 0..rows by tile_rows {
    for at, known in @spellings {
      column = if at == 0 { subjects } else { at - 1 }
      edit codes = draft.codes.chunk(column, rows)[first..min(first + tile_rows, rows)]
      known.look_up(
        fields.text,
        fields.starts[first * fields.width + at + 1..],
        fields.width,
        edit codes,
      )
    }
  }

  // Any field that wasn't known is parsed.
  var at = draft.codes.find_or_end(odd)
  while at < draft.codes.size {
    (column, row) = (at / rows, at % rows)
    if column == subjects {
      draft.put_province(self, row, input.name(fields.at(row, 1), "province", 0))
    } else {
      draft.put_score(self, column, row, parse_score(fields.at(row, column + 2), "", 0))
    }

    at += 1 + draft.codes[at + 1..].find_or_end(odd)
  }

  draft.finish(self, plain_ids(fields) else read_ids(fields))
}

fn read_ids(fields: Fields) -> Ids {
  var ids = Ids.new()
  for row in 0..fields.rows { ids.push(input.name(fields.at(row, 0), "id", 0)) }
  ids
}

// Returns none unless the ids have one width, and are ASCII that needs no trimming or refusing.
simd fn plain_ids(fields: Fields) -> Ids? {
  width = fields.at(0, 0).size
  if width == 0 { return none }

  var text = List<u8>()
  text.reserve_exact(min(fields.rows * width, fields.text.size))
  for row in 0..fields.rows {
    id = fields.at(row, 0)
    if id.size != width { return none }
    text.extend(id)
  }

  var has_other: u8 = 0
  for byte in text {
    has_other |= u8((byte <= ' ') | (byte >= 0x7f) | (byte == '"'))
  }

  if has_other != 0 { none } else { Ids.of_width(width, fields.rows, text) }
}

fn Reader.read_by_lines(self, piece: Piece) -> Part {
  lines = piece.lines()
  subjects = @subjects.size
  var draft = Draft.new(self, lines.size), ids = Ids.new()
  for row, (line, text) in lines {
    var column = 0
    for field in text.split(',') {
      if column == 0 {
        ids.push(input.name(field, "id", line))
      } else if column == 1 {
        draft.put_province(self, row, input.name(field, "province", line))
      } else if column - 2 < subjects {
        draft.put_score(self, column - 2, row, parse_score(field, @subjects[column - 2], line))
      }

      column += 1
    }

    if column != subjects + 2 {
      fail Mistake { line, message: "expected {subjects + 2} fields, but found {column}" }
    }
  }

  draft.finish(self, ids)
}

// An empty field is an absence.
pub fn parse_score(field: [u8], subject: Str, line: Int) -> Score {
  text = field.trim()
  if text.is_empty() { return none }
  score = numbers.parse(text) else fail Mistake {
    line,
    message: "the score for {subject} has to be empty, or {numbers.description}",
  }

  score
}

// A part that's being filled in, in any order.
type Draft { rows: Size, codes: List<u8>, odds: List<Odd> = [], strangers: Map<Text, u32> = Map() }

fn Draft.new(reader: Reader, rows: Size) -> Draft {
  Draft { rows, codes: List.filled(reader.markings.size * rows, u8(0)) }
}

fn Draft.put_score(edit self, reader: Reader, subject: Size, row: Size, score: Score) {
  at = subject * @rows + row
  value = score else {
    @codes[at] = absent
    return
  }

  @codes[at] = reader.markings[subject].code(value)
  if @codes[at] == odd { @odds.push(Odd { at: u32(at), value }) }
}

fn Draft.put_province(edit self, reader: Reader, row: Size, name: Str) {
  at = reader.subjects.size * @rows + row
  if reader.provinces.get(name) is some(number) {
    @codes[at] = u8(number)
  } else {
    @codes[at] = odd
    @odds.push(Odd { at: u32(at), value: @strangers.get_or_insert(name, u32(@strangers.size)) })
  }
}

fn Draft.finish(take self, reader: Reader, take ids: Ids) -> Part {
  var odds = take @odds
  if not odds.is_sorted_by(held => held.at) { odds.sort_by_int(held => held.at) }
  Part { block: Block.new(ids, reader.markings, take @codes, odds), strangers: @strangers.keys() }
}
