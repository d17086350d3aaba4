// Finds all the fields of a piece of a CSV file at once, 64 bytes at a time.
import masks

// The positions of this many separators are written at a time, needed or not, so that the
// processor seldom has to guess how many there are.
const burst = 6

// Field `column` of `row` starts at `starts[row * width + column]`, and is followed by a separator.
// There's one more start at the end.
pub data Fields { text: [u8], starts: List<u32>, width: Size, rows: Size }

// Returns none unless every line has exactly `width` fields.
pub fn Fields.find(text: [u8], width: Size) -> Fields? {
  require width >= 1

  if text.size >= u32.max_value() - 128 { return none }
  var (separators, rows) = separator_masks(text)
  if not text.ends_with("\n") {
    separators[text.size / 64] |= u64(1) << (text.size % 64)
    rows += 1
  }

  starts = starts_after(separators)
  if starts.size - 1 != rows * width { return none }
  for row in 1..rows {
    if text[starts[row * width] - 1] != '\n' { return none }
  }

  Fields { text, starts, width, rows }
}

pub inline fn Fields.at(self, row: Size, column: Size) -> [u8] {
  field = row * @width + column
  @text[@starts[field]..@starts[field + 1] - 1]
}

// Returns a bit for each comma or line break, and the number of line breaks.
simd fn separator_masks(text: [u8]) -> (List<u64>, Size) {
  var separators = List.filled(text.size / 64 + 1, u64(0)), line_breaks: Size = 0
  for at in 0..text.size / 64 {
    bytes = text[at * 64..at * 64 + 64]
    breaks = masks.bitmask_x64(k => bytes[k] == '\n')
    separators[at] = breaks | masks.bitmask_x64(k => bytes[k] == ',')
    line_breaks += breaks.count_ones()
  }

  for k, byte in text[text.size / 64 * 64..] {
    separators[text.size / 64] |= u64(byte is ',' | '\n') << k
    line_breaks += Int(byte == '\n')
  }

  (separators, line_breaks)
}

simd fn starts_after(separators: [u64]) -> List<u32> {
  var total: Size = 1
  for mask in separators { total += mask.count_ones() }

  var starts = List.filled(total + burst, u32(0)), count: Size = 1
  for at, all in separators {
    after = u32(at * 64 + 1)
    var mask = all, next = count
    count += all.count_ones()
    while next < count {
      edit slots = starts[next..next + burst]
      for k in 0..burst {
        slots[k] = after +% u32(masks.first_set_bit(mask))
        mask = masks.clear_first_set_bit(mask)
      }

      next += burst
    }
  }

  starts.truncate(total)
  starts
}

test "the fields are those that splitting finds" (lines: List<[u8; 3]>, extra: u8, ended: Bool) {
  rows = lines.map(sizes => sizes.map(size => "x".repeat(size % 40)))
  text = rows.map(row => row.join(",")).join("\n") + if ended { "\n" } else { "" }
  if not rows.is_empty() {
    found = Fields.find(text, 3) else panic("every line has three fields")
    expect List.filled_by(
      found.rows,
      row => List.filled_by(3, at => found.at(row, at).utf8_lossy()),
    ) == rows
  }

  expect Fields.find(",\n,,,\n".repeat(Int(extra) + 1) + text, 3) is none
}
