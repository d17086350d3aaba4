// The results of a few candidates, which are written one combination at a time. Each candidate has
// a line that starts as all commas, so nothing has to be written for one who is excluded.
import masks
import ./digits
import ./results { Results }

// One for each bit of a mask. The places that are being written stay in the fastest cache.
pub const tile_rows = 64

// A result has three commas, whether or not there's anything after them.
const commas_per_result = 3

const max_result_bytes = digits.max_total_bytes + 2 * digits.max_rank_bytes
const window = max_result_bytes + digits.slack
const commas: u64 = ',' * 0x0101_0101_0101_0101

// One combination's results in a block. If they're all short, the ranks have been split.
pub type Column {
  ranked: List<u64>,
  totals: List<u64>,
  national: List<u32>,
  provincial: List<u32>,
  is_short: Bool,
}

pub simd fn Column.new(take results: Results) -> Column {
  proved require every rank in results.national + results.provincial { rank >= 1 }

  Results { ranked, totals, national, provincial } = take results
  var column = Column { ranked, totals, national, provincial, is_short: false }
  var least_total = u64.max_value(), worst_rank: u32 = 0
  for total in column.totals { least_total = min(least_total, total) }
  for rank in column.national { worst_rank = max(worst_rank, rank) }
  column.is_short = digits.size_of(least_total) > 0 and worst_rank < digits.rank_limit
  if column.is_short {
    for edit rank in column.national { rank = digits.split(rank) }
    for edit rank in column.provincial { rank = digits.split(rank) }
  }

  column
}

pub fn Column.size(self) -> Size { @totals.size }

// A row's next result goes at `ends[row]`, plus the commas of all the columns before it.
pub type Tile { text: List<u8>, line_bytes: Size, ends: [Int; tile_rows] }

pub fn Tile.new(rows: Size, columns: Size) -> Tile {
  line_bytes = columns * max_result_bytes + digits.slack
  var ends = [0; tile_rows]
  for row in 0..tile_rows { ends[row] = row * line_bytes }
  Tile { text: List.filled(min(rows, tile_rows) * line_bytes, u8(',')), line_bytes, ends }
}

// Writes the next column of the tile that starts at the row `first`. Those are the results from
// `start` on, and this returns where they end.
pub simd fn Tile.put(edit self, number: Size, column: Column, first: Size, start: Size) -> Size {
  rows = column.ranked[first / tile_rows]
  end = start + rows.count_ones()
  totals = column.totals[start..end]
  (national, provincial) = (column.national[start..end], column.provincial[start..end])
  if column.is_short {
    @put_each(number, rows, totals.size, (at, edit out) => {
      size = digits.put_split(edit out, digits.put_snippet(edit out, 1, totals[at]), national[at])
      digits.put_split(edit out, size, provincial[at])
    })
  } else {
    @put_each(number, rows, totals.size, (at, edit out) => {
      size = digits.put_rank(edit out, digits.put_total(edit out, 1, totals[at]), national[at])
      digits.put_rank(edit out, size, provincial[at])
    })
  }

  end
}

// `put` writes one of the results, after its first comma, and returns its size.
inline fn Tile.put_each(
  edit self,
  column: Size,
  rows: u64,
  count: Size,
  put: fn(Size, edit [u8]) -> Size,
) {
  edit text = @text[column * commas_per_result..]
  var rest = rows
  for at in 0..count {
    edit end = @ends[masks.first_set_bit(rest) % tile_rows]
    rest = masks.clear_first_set_bit(rest)
    edit out = text[end..end + window]
    size = put(at, edit out)
    out.store_le64(size, commas)
    end += size - commas_per_result
  }
}

pub inline fn Tile.size_of(self, row: Size, columns: Size) -> Size {
  columns * commas_per_result + @ends[row] - row * @line_bytes
}

// Moves a row's results to `out`, which has their size.
pub inline fn Tile.move_out(edit self, row: Size, edit out: [u8]) {
  start = row * @line_bytes
  edit line = @text[start..start + out.size]
  out.copy_from(line)
  line.fill(',')
  @ends[row] = start
}
