// The table of standings, which has a row for each candidate and three columns for each
// combination.
import parallel
import ./combination { Combination }
import ./numbers
import ./ranking { Standing, Standings }
import ./sheet { Sheet }

// Returns the standings in each combination.
pub fn rank_all(sheet: Sheet, combinations: [Combination]) -> List<Standings> {
  parallel.map(combinations, combination => ranking.rank(sheet, combination))
}

pub fn header(combinations: [Combination]) -> Text {
  var text = "id,province"
  for combination in combinations {
    name = combination.name
    text.add(",{name}_total,{name}_national,{name}_provincial")
  }

  text + "\n"
}

// Returns the lines of the candidates from `first` up to `end`.
pub fn rows(
  sheet: Sheet,
  combinations: [Combination],
  ranked: [Standings],
  first: Size,
  end: Size,
) -> List<u8> {
  var out = List<u8>()
  for candidate in first..end {
    out.extend(sheet.ids[candidate])
    out.push(',')
    out.extend(sheet.provinces[sheet.province_of[candidate]])
    for at, combination in combinations {
      // These are too many lists for the processor to read ahead in by itself.
      ranked[at].prefetch_after(candidate)
      if ranked[at].of(candidate) is some(standing) {
        total = combination.total.value(sheet.scores, candidate)
          else panic("a candidate who is ranked has a total")
        write_cells(edit out, total, standing)
      } else {
        out.extend(",,,")
      }
    }

    out.push('\n')
  }

  out
}

fn write_cells(edit out: List<u8>, total: numbers.Millionths, standing: Standing) {
  out.push(',')
  numbers.write_total(edit out, total)
  out.push(',')
  out.extend_number(standing.national, 10)
  out.push(',')
  out.extend_number(standing.provincial, 10)
}
