// The table of standings, which has a row for each candidate and three columns for each
// combination.
import parallel
import ./block { Block }
import ./combination { Combination }
import ./digits
import ./numbers { Millionths }
import ./ranking { Standings }
import ./sheet { Sheet }

// Returns the standings in each combination.
pub fn rank_all(sheet: Sheet, combinations: [Combination]) -> List<Standings> {
  parallel.map(combinations, combination => ranking.rank(sheet, combination))
}

pub fn header(combinations: [Combination]) -> Text {
  var text = "id,province"
  for combination in combinations {
    name = combination.name
    text.add(",{name}_total,{name}_national,{name}_provincial")
  }

  text + "\n"
}

// A candidate's result in one combination. The ranks are 0 if they're excluded.
data Result { total: Millionths = 0, national: u32 = 0, provincial: u32 = 0 }

// The most that a result takes, with its commas.
const max_result_bytes = 3 + digits.max_total_bytes + 2 * digits.max_rank_bytes

// Puts the lines of the candidates in one block at the start of `out`, and returns their size.
pub fn rows(
  sheet: Sheet,
  combinations: [Combination],
  ranked: [Standings],
  block_number: Size,
  edit out: List<u8>,
) -> Size {
  block = sheet.blocks[block_number]
  var results = List.filled(combinations.size * block.size(), Result {})
  for at, combination in combinations {
    edit column = results.chunk(at, block.size())
    seated = block.who_sat(combination.total.subjects())
    for position, total in combination.total.values(block, seated) {
      row = seated[position]
      standing = ranked[at].of(sheet.firsts[block_number] + row)
        else panic("a candidate who has a total is ranked")
      column[row] = Result { total, national: standing.national, provincial: standing.provincial }
    }
  }

  write_rows(sheet, block, results, edit out)
}

// The results are in columns, one for each combination.
simd fn write_rows(sheet: Sheet, block: Block, results: [Result], edit out: List<u8>) -> Size {
  rows = block.size()
  room_for_results = results.size / rows * max_result_bytes + digits.slack
  var end: Size = 0
  for row in 0..rows {
    (id, province) = (block.ids.at(row), sheet.provinces[block.province(row)])
    out.grow_to(end + id.size + province.size + 2 + room_for_results, 0)
    edit text = out[..]
    end = digits.put_text(edit text, end, id)
    text[end] = ','
    end = digits.put_text(edit text, end + 1, province)
    for at in row..results.size by rows {
      result = results[at]
      if result.national == 0 {
        end = digits.put_text(edit text, end, ",,,")
      } else {
        end = digits.put_total(edit text, end, result.total)
        end = digits.put_rank(edit text, end, result.national)
        end = digits.put_rank(edit text, end, result.provincial)
      }
    }

    text[end] = '\n'
    end += 1
  }

  end
}
