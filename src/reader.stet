// Reads pieces of a file of scores into blocks. A sample of the file tells it beforehand how each
// paper is marked, and what most of the provinces are.
import ./block { Block, Odd }
import ./field_codes { FieldCodes }
import ./ids { Counted, Ids, Spelled }
import ./input { Mistake }
import ./marking { Marking, absent, odd }
import ./numbers { Thousandths }
import ./rows { Rows }

// An absence is none, so it can't be taken for a zero.
pub type Score = Thousandths?

pub type Reader {
  pub readonly subjects: List<Text>,
  // One for each subject, and then one for the numbers of the provinces that are in the sample.
  pub readonly markings: List<Marking>,
  pub readonly provinces: Map<Text, u32>,
  // In the order of the file's columns, after the id.
  known_fields: List<FieldCodes>,
}

// One piece of the file. The reader doesn't know the provinces in `strangers`, so the block has
// them as odd values, which are positions in that list.
pub data Part { block: Block, strangers: List<Text> }

// The sample is some runs of whole lines. Any mistakes in it are left for `read` to report.
pub fn Reader.new(header: [u8], sample: [[u8]]) -> Reader {
  subjects = parse_header(header) catch e { fail e.on_line(1) }
  seen = count_fields(sample, subjects.size + 2)
  var provinces = Map<Text, u32>()
  var known_fields: List<FieldCodes> = [
    learn(seen[1], ',', field => {
      name = input.name(field, "province") catch _ { return odd }
      if provinces.size == odd and not provinces.has(name) { return odd }
      u8(provinces.get_or_insert(name, u32(provinces.size)))
    }),
  ]

  var markings = seen[2..].map(counts => guess_marking(counts))
  for subject, marking in markings {
    separator: u8 = if subject == subjects.size - 1 { '\n' } else { ',' }
    known_fields.push(learn(seen[subject + 2], separator, field => {
      score = parse_score(field, subjects[subject]) catch _ { return odd }
      if score is some(sat) { marking.code(sat) } else { absent }
    }))
  }

  markings.push(Marking { step: 1, levels: odd })
  Reader { subjects, markings, provinces, known_fields }
}

// Counts how often each field comes up in each column, apart from the ids.
fn count_fields(sample: [[u8]], width: Size) -> List<Map<[u8], Int>> {
  var seen = List.filled(width, Map<[u8], Int>())
  for text in sample {
    for line in text.split('\n') {
      var column = 0
      for field in line.split(',') {
        if 0 < column < width { seen[column].increment(field) }
        column += 1
      }
    }
  }

  seen
}

fn learn(seen: Map<[u8], Int>, separator: u8, code_of: fn([u8]) -> u8) -> FieldCodes {
  var known = List<([u8], u8)>()
  for entry in seen.entry_list().sorted_by(entry => -entry.value) {
    code = code_of(entry.key)
    if code != odd { known.push((entry.key, code)) }
  }

  FieldCodes.new(known, separator)
}

fn parse_header(header: [u8]) -> List<Text> {
  names = header.split(',').list()
  if names.size < 3 or names[0].trim() != "id".bytes or names[1].trim() != "province".bytes {
    fail Mistake { message: "expected the header id,province and then the subjects" }
  }

  var subjects = Set<Text>()
  for subject in names[2..].map(name => input.name(name, "subject")) {
    if subjects.has(subject) {
      fail Mistake { message: "subject {subject} is listed twice" }
    }

    subjects.add(subject)
  }

  subjects.keys()
}

fn guess_marking(seen: Map<[u8], Int>) -> Marking {
  var counts = Map<Thousandths, Int>()
  for field, count in seen {
    if numbers.parse(field.trim()) is some(score) { counts.get_or_insert(score, 0) += count }
  }

  Marking.guess(counts)
}

// Takes a run of whole lines. A mistake's line is counted from the first of those.
pub fn Reader.read(self, text: [u8]) -> Part {
  // Only reading by lines skips blank ones, and finds the first mistake and its line.
  @read_by_columns(text) catch _ { @read_by_lines(text) }
}

fn Reader.read_by_columns(self, text: [u8]) -> Part {
  var rows = Rows.find(text)
  ids = read_ids(edit rows)
  var draft = Draft.new(self, rows.size), found = List.filled(rows.cursors.size, u8(0))
  for at, known in @known_fields {
    column = if at == 0 { @subjects.size } else { at - 1 }
    known.look_up(edit rows, edit found)
    codes = found[..rows.size]
    draft.codes.chunk(column, codes.size).copy_from(codes)

    // Any field that wasn't known is parsed.
    var row = codes.find_or_end(odd)
    while row < codes.size {
      field = rows.next_field(row, known.separator)
      if at == 0 {
        draft.put_province(self, row, input.name(field, "province"))
      } else {
        draft.put_score(self, column, row, parse_score(field, @subjects[column]))
      }

      row += 1 + codes[row + 1..].find_or_end(odd)
    }
  }

  draft.finish(self, ids)
}

// Only reading by lines tells a repeated header from a candidate whose id is `id`.
type MayBeHeader {}

fn read_ids(edit rows: Rows) -> Ids {
  if counted_ids(rows) is some(counted) {
    for edit cursor in rows.cursors[..rows.size] { cursor += counted.width + 1 }
    return :counted(counted)
  }

  var ids = Spelled.new()
  for row in 0..rows.size {
    id = input.id(rows.next_field(row, ','))
    if id == "id" { fail MayBeHeader {} }
    ids.push(id)
  }

  :spelled(ids)
}

// How much of a line `counted_ids` looks at, which is room for the widest id and its comma.
const id_window = ids.max_counted_width + 1

// Returns none unless the rows start with consecutive numbers of one width.
simd fn counted_ids(rows: Rows) -> Counted? {
  text = rows.text
  width = try text.find(',')
  if not (1 <= width <= ids.max_counted_width) { return none }
  first = try text[..width].parse_digits(10)

  // Most ids are the last one with a higher last digit, so they're compared and not parsed. The
  // tail is up to eight bytes at an id's end, and the head is any before those. The tail is
  // shifted to have the last digit in its top byte. It starts as 9, so that the first id is parsed.
  tail_at = max(width - 8, 0)
  head_bits = if tail_at == 0 { 0 } else { u64.max_value() >> (64 - 8 * tail_at) }
  tail_shift = 8 * (8 - min(width, 8))
  var last_head: u64 = 0, last_tail = u64('9') << 56
  for row, start in rows.cursors[..rows.size] {
    if start > text.size - id_window {
      if not is_numbered(text[start..], width, first + row) { return none }
      continue
    }

    line = text[start..start + id_window]
    (head, tail) = (line.load_le64(0) & head_bits, line.load_le64(tail_at) <<% tail_shift)
    follows = last_tail >> 56 < '9' and tail == last_tail + (1 << 56) and head == last_head
    if not (follows and line[width] == ',') and not is_numbered(line, width, first + row) {
      return none
    }

    (last_head, last_tail) = (head, tail)
  }

  Counted { first, size: rows.size, width }
}

fn is_numbered(line: [u8], width: Size, number: Int) -> Bool {
  line.get(width) == ',' and line[..width].parse_digits(10) == number
}

fn Reader.read_by_lines(self, text: [u8]) -> Part {
  lines = input.lines_of(text)
  var draft = Draft.new(self, lines.size), ids = Spelled.new()
  for row, (line, fields) in lines {
    @read_line(fields, row, edit ids, edit draft) catch e { fail e.on_line(line) }
  }

  draft.finish(self, :spelled(ids))
}

// A bad field is reported before a wrong number of them.
inline fn Reader.read_line(self, text: [u8], row: Size, edit ids: Spelled, edit draft: Draft) {
  subjects = @subjects.size
  var column = 0
  for field in text.split(',') {
    if column == 0 {
      ids.push(input.id(field))
    } else if column == 1 {
      province = input.name(field, "province")
      if province == "province" and ids.at(row) == "id".bytes {
        fail Mistake { message: "the header is repeated" }
      }

      draft.put_province(self, row, province)
    } else if column - 2 < subjects {
      draft.put_score(self, column - 2, row, parse_score(field, @subjects[column - 2]))
    }

    column += 1
  }

  input.check_field_count(subjects + 2, column)
}

// An empty field is an absence.
pub fn parse_score(field: [u8], subject: Str) -> Score {
  text = field.trim()
  if text.is_empty() { return none }
  score = numbers.parse(text) else fail Mistake {
    message: "the score for {subject} has to be empty, or {numbers.description}",
  }

  score
}

// A part that's being filled in, in any order.
type Draft { rows: Size, codes: List<u8>, odds: List<Odd> = [], strangers: Map<Text, u32> = Map() }

fn Draft.new(reader: Reader, rows: Size) -> Draft {
  Draft { rows, codes: List.filled(reader.markings.size * rows + block.slack, u8(0)) }
}

fn Draft.put_score(edit self, reader: Reader, subject: Size, row: Size, score: Score) {
  at = subject * @rows + row
  value = score else {
    @codes[at] = absent
    return
  }

  @codes[at] = reader.markings[subject].code(value)
  if @codes[at] == odd { @odds.push(Odd { at: u32(at), value }) }
}

fn Draft.put_province(edit self, reader: Reader, row: Size, name: Str) {
  at = reader.subjects.size * @rows + row
  if reader.provinces.get(name) is some(number) {
    @codes[at] = u8(number)
  } else {
    @codes[at] = odd
    @odds.push(Odd { at: u32(at), value: @strangers.get_or_insert(name, u32(@strangers.size)) })
  }
}

fn Draft.finish(take self, reader: Reader, take ids: Ids) -> Part {
  var odds = take @odds
  if not odds.is_sorted_by(held => held.at) { odds.sort_by_int(held => held.at) }
  Part { block: Block.new(ids, reader.markings, take @codes, odds), strangers: @strangers.keys() }
}
