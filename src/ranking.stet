// Ranks the candidates in every combination, by a grid if the scores allow it, or else by a list.
import parallel
import ./combination { Combination }
import ./grid { Finder, Grid }
import ./grid_ranks { GridRanks }
import ./keys
import ./listed_ranks { ListedRanks }
import ./numbers { Millionths }
import ./sheet { Sheet }
import ./tuning { Tuning }

// A candidate's result in one combination. The ranks are 0 if they're excluded.
pub data Result { total: Millionths = 0, national: u32 = 0, provincial: u32 = 0 }

// Everyone's ranks in one combination.
pub type Ranks = gridded(GridRanks) | listed(ListedRanks)

pub fn rank_all(
  sheet: Sheet,
  combinations: [Combination],
  tuning: Tuning = Tuning {},
) -> List<Ranks> {
  combination.map_by_subjects(combinations, (subjects, family) => {
    grid = (if grid_ranks.can_rank(sheet) { Grid.new(sheet, subjects, tuning) } else { none })
      else return parallel.map(family, each => {
        Ranks.listed(ListedRanks.new(sheet, keys.words(each, sheet), tuning))
      })

    census = grid.census(sheet, tuning)
    parallel.map(family, each => {
      Ranks.gridded(GridRanks.new(sheet, keys.words(each, sheet), grid, census, tuning))
    })
  })
}

// Writes the results of those in one block who aren't excluded.
pub fn Ranks.fill(
  self,
  sheet: Sheet,
  combination: Combination,
  at: Size,
  edit finder: Finder,
  edit results: [Result],
) {
  block = sheet.blocks[at]
  rows = block.who_sat(combination.total.subjects())
  totals = combination.total.values(block, rows)
  match self {
    :listed(ranks) => for position, standing in ranks.in_block(at) {
      (national, provincial) = (standing.national, standing.provincial)
      results[rows[position]] = Result { total: totals[position], national, provincial }
    }
    :gridded(ranks) => {
      finder.find(ranks.grid, sheet, at)
      cells = finder.cells[..]
      provinces = block.codes_in(block.province_column())
      for position, ahead in ranks.in_block(at) {
        row = rows[position]
        (national, provincial) = ranks.of(cells[row], provinces[row], ahead)
        results[row] = Result { total: totals[position], national, provincial }
      }
    }
  }
}
