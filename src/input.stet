// What the readers of the input files share.

// Something that's wrong in an input file. The reader of a field or a row leaves the line out, and
// the loop over the lines adds it. It stays none if the mistake isn't on any one line.
pub data Mistake { line: Int? = none, message: Text }

pub fn Mistake.on_line(self, line: Int) -> Mistake { Mistake { line, message: @message } }

// A run of whole lines, which one thread can read by itself.
pub data Piece { text: [u8], first_line: Int }

const byte_order_mark: [u8] = [0xef, 0xbb, 0xbf]

pub fn Piece.of_file(text: [u8]) -> Piece {
  Piece { text: text.strip_prefix(byte_order_mark) else text, first_line: 1 }
}

// The last line that isn't blank has to end with a line break, or some of it may have been lost.
pub fn refuse_cut_short(text: [u8]) {
  end = text.trim_end().size
  if end > 0 and not text[end..].has('\n') {
    fail Mistake {
      message: "the file may have been cut short. If it's whole, add a line break at its end",
    }
  }
}

// Returns the first line of a CSV file, and the lines after it. Fails if the file was cut short.
pub fn Piece.cut_header(self) -> ([u8], Piece) {
  refuse_cut_short(@text)
  (header, rest) = @text.cut('\n')
  (header.trim(), Piece { text: rest else [], first_line: @first_line + 1 })
}

// Cuts the piece at the first line break after every `size` bytes.
pub fn Piece.split(self, size: Size) -> List<Piece> {
  var pieces = List<Piece>(), rest = @text, first_line = @first_line
  while not rest.is_empty() {
    from = min(size, rest.size)
    end = min(from + rest[from..].find_or_end('\n') + 1, rest.size)
    pieces.push(Piece { text: rest[..end], first_line })
    first_line += rest[..end].count(byte => byte == '\n')
    rest = rest[end..]
  }

  pieces
}

// Returns the number and text of each line that isn't blank, without the spaces around it.
pub fn Piece.lines(self) -> List<(Int, [u8])> {
  var lines = List<(Int, [u8])>(), number = @first_line
  for line in @text.split('\n') {
    trimmed = line.trim()
    if not trimmed.is_empty() { lines.push((number, trimmed)) }
    number += 1
  }

  lines
}

// The same, for some text by itself, whose lines are counted from 1.
pub fn lines_of(text: [u8]) -> List<(Int, [u8])> { Piece { text, first_line: 1 }.lines() }

// Takes a mistake that was found in the piece's text by itself, and gives it its line in the file.
pub fn Piece.locate(self, mistake: Mistake) -> Mistake {
  if mistake.line is some(line) { mistake.on_line(@first_line + line - 1) } else { mistake }
}

// Returns the lines of a CSV file after its header, which has to have just these columns.
pub fn lines_under(columns: Str, text: [u8]) -> List<(Int, [u8])> {
  from text

  (header, body) = Piece.of_file(text).cut_header()
  if header.split(',').map(name => name.trim().utf8_lossy()).join(",") != columns {
    fail Mistake { line: 1, message: "expected the header {columns}" }
  }

  body.lines()
}

// Splits a row that has to have just that many fields. They come without the spaces around them.
pub inline fn fields<count>(row: [u8]) -> [[u8]; count] {
  var all = [row[..0]; count], found = 0
  for field in row.split(',') {
    if found < count { all[found] = field.trim() }
    found += 1
  }

  check_field_count(count, found)
  all
}

pub inline fn check_field_count(expected: Int, found: Int) {
  if found != expected {
    fail Mistake { message: "expected {expected} fields, but found {found}" }
  }
}

const not_in_names = ascii_set_where(c => c < ' ' or c == 0x7f or c == '"' or c == ',')

// Reads an id or another name. These are copied into the results, so they can't hold anything that
// CSV would have to quote.
pub fn name(field: [u8], what: Str) -> Str {
  text = field.trim().utf8() else fail Mistake { message: "the {what} isn't UTF-8" }
  if text.chars.all(is_any_space) { fail Mistake { message: "the {what} is missing" } }
  if text.find_in(not_in_names) is not none or has_high_control(text) {
    fail Mistake { message: "the {what} has a quote, a comma or a control character in it" }
  }

  text
}

// The control characters beyond ASCII all start with one byte, which few names have.
fn has_high_control(text: Str) -> Bool {
  text.bytes.has(0xc2) and text.chars.any(char => char is '\u{80}'..='\u{9f}')
}

// Reads a candidate's id. Two that look the same mustn't differ by their white space.
pub fn id(field: [u8]) -> Str {
  text = name(field, "id")

  // ASCII's other spaces are control characters, which no name has.
  if not text.is_ascii() and text.chars.any(char => char != ' ' and is_any_space(char)) {
    fail Mistake { message: "the id has white space in it that isn't an ordinary space" }
  }

  text
}

// Unicode's White_Space leaves out the spaces that have no width.
pub fn is_any_space(char: Char) -> Bool {
  char.is_space() or char is '\u{180e}' | '\u{200b}' | '\u{2060}' | '\u{feff}'
}
