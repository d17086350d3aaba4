// The table of standings, which has a row for each candidate and three columns for each
// combination.
import ./combination { Combination }
import ./digits
import ./ranking { Ranks }
import ./sheet { Sheet }
import ./tile { Tile, tile_rows }

pub fn header(combinations: [Combination]) -> Text {
  var text = "id,province"
  for combination in combinations {
    name = combination.name
    text.add(",{name}_total,{name}_national,{name}_provincial")
  }

  text + "\n"
}

// Puts the lines of the candidates in one block at the start of `out`, and returns their size.
pub fn rows(
  sheet: Sheet,
  combinations: [Combination],
  ranked: [Ranks],
  block_number: Size,
  edit out: List<u8>,
) -> Size {
  block = sheet.blocks[block_number]
  columns = List.filled_by(ranked.size, at => match ranked[at] {
    :gridded(ranks) => ranks.column(sheet, block_number)
    :listed(ranks) => ranks.column(sheet, combinations[at].total, block_number)
  })

  ids = block.ids.spell()
  var tile = Tile.new(block.size, columns.size), written = List.filled(columns.size, Size(0))
  var end: Size = 0
  for first in 0..block.size by tile_rows {
    for at, column in columns { written[at] = tile.put(at, column, first, written[at]) }
    for row in first..min(first + tile_rows, block.size) {
      (id, province) = (ids.at(row), sheet.provinces[block.province(row)])
      size = tile.size_of(row - first, columns.size)
      out.grow_to(end + id.size + province.size + size + 2 + digits.slack, 0)
      end = digits.put_text(edit out, end, id)
      out[end] = ','
      end = digits.put_text(edit out, end + 1, province)
      tile.move_out(row - first, edit out[end..end + size])
      out[end + size] = '\n'
      end += size + 1
    }
  }

  end
}
