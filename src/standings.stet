// The table of standings, which has a row for each candidate and three columns for each
// combination.
import parallel
import ./combination { Combination }
import ./numbers
import ./ranking { Standing, Standings }
import ./sheet { Sheet }

// Returns the standings in each combination.
pub fn rank_all(sheet: Sheet, combinations: [Combination]) -> List<Standings> {
  parallel.map(combinations, combination => ranking.rank(sheet, combination))
}

pub fn header(combinations: [Combination]) -> Text {
  var text = "id,province"
  for combination in combinations {
    name = combination.name
    text.add(",{name}_total,{name}_national,{name}_provincial")
  }

  text + "\n"
}

// Returns the lines of the candidates in one block.
pub fn rows(
  sheet: Sheet,
  combinations: [Combination],
  ranked: [Standings],
  block_number: Size,
) -> List<u8> {
  var out = List<u8>()
  block = sheet.blocks[block_number]
  for row in 0..block.size() {
    candidate = sheet.firsts[block_number] + row
    out.extend(block.ids.at(row))
    out.push(',')
    out.extend(sheet.provinces[block.province(row)])
    for at, combination in combinations {
      // These are too many lists for the processor to read ahead in by itself.
      ranked[at].prefetch_after(candidate)
      if ranked[at].of(candidate) is some(standing) {
        total =
          combination.total.value(block, row) else panic("a candidate who is ranked has a total")
        write_cells(edit out, total, standing)
      } else {
        out.extend(",,,")
      }
    }

    out.push('\n')
  }

  out
}

fn write_cells(edit out: List<u8>, total: numbers.Millionths, standing: Standing) {
  out.push(',')
  numbers.write_total(edit out, total)
  out.push(',')
  out.extend_number(standing.national, 10)
  out.push(',')
  out.extend_number(standing.provincial, 10)
}
