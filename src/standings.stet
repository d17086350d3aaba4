// The table of standings, which has a row for each candidate and three columns for each
// combination.
import ./block { Block }
import ./combination { Combination }
import ./digits
import ./grid { Finder }
import ./ranking { Ranks, Result }
import ./sheet { Sheet }

pub fn header(combinations: [Combination]) -> Text {
  var text = "id,province"
  for combination in combinations {
    name = combination.name
    text.add(",{name}_total,{name}_national,{name}_provincial")
  }

  text + "\n"
}

// The most that a result takes, with its commas.
const max_result_bytes = 3 + digits.max_total_bytes + 2 * digits.max_rank_bytes

// Puts the lines of the candidates in one block at the start of `out`, and returns their size.
pub fn rows(
  sheet: Sheet,
  combinations: [Combination],
  ranked: [Ranks],
  block_number: Size,
  edit out: List<u8>,
) -> Size {
  block = sheet.blocks[block_number]
  var results = List.filled(combinations.size * block.size, Result {}), finder = Finder.new()
  for at, combination in combinations {
    edit column = results.chunk(at, block.size)
    ranked[at].fill(sheet, combination, block_number, edit finder, edit column)
  }

  write_rows(sheet, block, results, edit out)
}

// The results are in columns, one for each combination.
simd fn write_rows(sheet: Sheet, block: Block, results: [Result], edit out: List<u8>) -> Size {
  (rows, ids) = (block.size, block.ids.spell())
  room_for_results = results.size / rows * max_result_bytes + digits.slack
  var end: Size = 0
  for row in 0..rows {
    (id, province) = (ids.at(row), sheet.provinces[block.province(row)])
    out.grow_to(end + id.size + province.size + 2 + room_for_results, 0)
    edit text = out[..]
    end = digits.put_text(edit text, end, id)
    text[end] = ','
    end = digits.put_text(edit text, end + 1, province)
    for at in row..results.size by rows {
      result = results[at]
      if result.national == 0 {
        end = digits.put_text(edit text, end, ",,,")
      } else {
        end = digits.put_total(edit text, end, result.total)
        end = digits.put_rank(edit text, end, result.national)
        end = digits.put_rank(edit text, end, result.provincial)
      }
    }

    text[end] = '\n'
    end += 1
  }

  end
}
