// The rows of a piece of a CSV file, which are read side by side, one column after another.
import masks

// There's a cursor for a whole number of vectors of rows.
pub const lanes = 8

const separators = ascii_set(",\n")

// The failure for a row that has too many fields, or too few.
pub type Misshapen {}

// Each row's cursor is at the start of its next field. Any extra cursors are at the text's end.
pub data Rows { text: [u8], cursors: List<Int>, size: Size }

pub simd fn Rows.find(text: [u8]) -> Rows {
  var cursors: List<Int> = [0]
  cursors.reserve(text.size / 32)
  for first in 0..text.size - 63 by 64 {
    bytes = text[first..first + 64]
    var breaks = masks.bitmask_x64(k => bytes[k] == '\n')
    while breaks != 0 {
      cursors.push(first + masks.first_set_bit(breaks) + 1)
      breaks = masks.clear_first_set_bit(breaks)
    }
  }

  for at in text.size.round_down(64)..text.size {
    if text[at] == '\n' { cursors.push(at + 1) }
  }

  if cursors.last() == text.size { cursors.pop() }
  size = cursors.size
  cursors.grow_to(size.round_up(lanes), text.size)
  Rows { text, cursors, size }
}

// Returns a row's next field, and passes its separator. The last line break may be missing.
pub inline fn Rows.next_field(edit self, row: Size, separator: u8) -> [u8] {
  start = @cursors[row]
  end = start + @text[start..].find_in_or_end(separators)
  if (@text.get(end) else '\n') != separator { fail Misshapen {} }
  @cursors[row] = end + 1
  @text[start..end]
}

test "the fields are those that splitting finds" (lines: List<[u8; 3]>, ended: Bool) {
  fields = lines.map(sizes => sizes.map(size => "x".repeat(size % 40)))
  text = fields.map(row => "{row.join(",")}\n").join("")
  var rows = Rows.find(if ended { text } else { text.trim_end() })
  expect rows.size == lines.size
  for column, separator in ",,\n".bytes {
    for row in 0..rows.size {
      expect rows.next_field(row, separator) == fields[row][column].bytes
    }
  }
}

test "a row can't have too many fields, or too few" {
  var rows = Rows.find("a,b\nc\nd")
  expect rows.next_field(0, '\n') fails Misshapen {}
  expect rows.next_field(each(1, 2), ',') fails Misshapen {}
}
