// Ranks the candidates in every combination, by a grid if the scores allow it, or else by a list.
import parallel
import ./combination { Combination }
import ./grid { Grid }
import ./grid_ranks { GridRanks }
import ./keys
import ./listed_ranks { ListedRanks }
import ./marking
import ./sheet { Sheet }
import ./tuning { Tuning }

// Everyone's ranks in one combination.
pub type Ranks = gridded(GridRanks) | listed(ListedRanks)

pub fn rank_all(
  sheet: Sheet,
  combinations: [Combination],
  tuning: Tuning = Tuning {},
) -> List<Ranks> {
  combination.map_by_subjects(combinations, sheet, (subjects, family) => {
    grid = grid_for(sheet, subjects, tuning)
      else return parallel.map(family, each => by_list(sheet, each, tuning))
    census = grid.census(sheet, tuning)
    parallel.map(family, each => {
      ranks =
        GridRanks.new(sheet, each, grid, census, tuning) else return by_list(sheet, each, tuning)
      Ranks.gridded(ranks)
    })
  })
}

fn grid_for(sheet: Sheet, subjects: [Size], tuning: Tuning) -> Grid? {
  // Ranking by a grid needs every province to have a code.
  if sheet.provinces.size > marking.odd { none } else { Grid.new(sheet, subjects, tuning) }
}

fn by_list(sheet: Sheet, combination: Combination, tuning: Tuning) -> Ranks {
  :listed(ListedRanks.new(sheet, keys.words(combination, sheet), tuning))
}
