// The table of standings, which has a row for each candidate and three columns for each
// combination.
import ./combination { Combination }
import ./ranking { Ranks }
import ./sheet { Sheet }
import ./tile { Column, Tile, tile_rows }

// This only decides how large a buffer starts out.
const usual_result_bytes = 16

pub fn header(combinations: [Combination]) -> Text {
  var text = "id,province"
  for combination in combinations {
    name = combination.name
    text.add(",{name}_total,{name}_national,{name}_provincial")
  }

  text + "\n"
}

// Puts the lines of the candidates in one block at the start of `out`, and returns their size.
pub fn rows(
  sheet: Sheet,
  combinations: [Combination],
  ranked: [Ranks],
  block_number: Size,
  edit out: List<u8>,
) -> Size {
  proved require ranked.size == combinations.size
    and every at, ranks in ranked { ranks.are_right(sheet, combinations[at]) }

  block = sheet.blocks[block_number]
  columns = List.filled_by(ranked.size, at => {
    Column.new(ranked[at].results(sheet, combinations[at], block_number))
  })

  ids = block.ids.spell()
  var tile = Tile.new(block.size, columns.size), written = List.filled(columns.size, Size(0))
  var end: Size = 0
  if out.is_empty() {
    grow(edit out, columns.sum(column => 2 * block.size + usual_result_bytes * column.size()))
  }

  for first in 0..block.size by tile_rows {
    for at, column in columns { written[at] = tile.put(at, column, first, written[at]) }
    for row in first..min(first + tile_rows, block.size) {
      (id, province) = (ids.at(row), sheet.provinces[block.province(row)].bytes)
      size = tile.size_of(row - first, columns.size)
      line_end = end + id.size + 1 + province.size + size + 1
      if out.size < line_end { grow(edit out, line_end) }
      edit line = out[end..line_end]
      line[..id.size].copy_from(id)
      line[id.size] = ','
      line[id.size + 1..id.size + 1 + province.size].copy_from(province)
      tile.move_out(row - first, edit line[line.size - 1 - size..line.size - 1])
      line[line.size - 1] = '\n'
      end = line_end
    }
  }

  end
}

// Blocks are much alike in size, so doubling would only waste memory.
fn grow(edit out: List<u8>, size: Size) {
  out.reserve_exact(size + size / 8 - out.size)
  out.grow_to(size + size / 8, 0)
}
