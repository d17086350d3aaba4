// The results of a few candidates, which are written one combination at a time. Each candidate has
// a line that starts as all commas, so nothing has to be written for one who is excluded.
import ./digits { Label }

// The places that are being written in this many lines stay in the fastest cache.
pub const tile_rows = 128

// A result has three commas, whether or not there's anything after them.
const commas_per_result = 3

const max_result_bytes = digits.max_total_bytes + 2 * digits.max_rank_bytes
const window = max_result_bytes + digits.slack
const commas: u64 = ',' * 0x0101_0101_0101_0101

pub data Result { total: Label = Label.blank(), national: u32 = 0, provincial: u32 = 0 }

// One combination's results for those in a block who aren't excluded, and their rows.
pub data Column { rows: List<u32>, results: List<Result> }

// `extra[row]` is how much the row's results so far have, apart from their commas.
pub type Tile { text: List<u8>, line_bytes: Size, extra: [Size; tile_rows] }

pub fn Tile.new(rows: Size, columns: Size) -> Tile {
  line_bytes = columns * max_result_bytes + digits.slack
  text = List.filled(min(rows, tile_rows) * line_bytes, u8(','))
  Tile { text, line_bytes, extra: [0; tile_rows] }
}

// Writes the next column of the tile that starts at the row `first`. Those are the results from
// `start` on, and this returns where they end.
pub simd fn Tile.put(edit self, number: Size, column: Column, first: Size, start: Size) -> Size {
  edit text = @text[number * commas_per_result..]
  (rows, results, line_bytes) = (column.rows[..], column.results[..column.rows.size], @line_bytes)
  for at in start..rows.size {
    row = rows[at] - first
    if row >= tile_rows { return at }
    place = row * line_bytes + @extra[row]
    edit out = text[place..place + window]
    var end = results[at].total.put(edit out, 1)
    end = digits.put_number(edit out, end, results[at].national)
    end = digits.put_number(edit out, end, results[at].provincial)
    out.store_le64(end, commas)
    @extra[row] += end - commas_per_result
  }

  rows.size
}

pub inline fn Tile.size_of(self, row: Size, columns: Size) -> Size {
  columns * commas_per_result + @extra[row]
}

// Moves a row's results to `out`, which has their size.
pub inline fn Tile.move_out(edit self, row: Size, edit out: [u8]) {
  edit line = @text[row * @line_bytes..row * @line_bytes + out.size]
  out.copy_from(line)
  line.fill(',')
  @extra[row] = 0
}
