// Ranks the candidates in every combination, by a grid if the scores allow it, or else by a list.
import parallel
import ./combination { Combination }
import ./family { Family }
import ./grid { Grid }
import ./grid_ranks { GridRanks }
import ./keys
import ./listed_ranks { ListedRanks }
import ./marking
import ./sheet { Sheet }
import ./tuning { Tuning }

// Everyone's ranks in one combination.
pub type Ranks = gridded(GridRanks) | listed(ListedRanks)

pub spec fn Ranks.is_for(self, sheet: Sheet) -> Bool {
  if self is :gridded(ranks) { ranks.is_for(sheet) }
}

pub fn rank_all(
  sheet: Sheet,
  combinations: [Combination],
  tuning: Tuning = Tuning {},
) -> List<Ranks> {
  claim result.size == combinations.size and every ranks in result { ranks.is_for(sheet) }

  families = family.find_all(combinations, sheet)
  found = parallel.map(families, each => rank_family(sheet, combinations, each, tuning))
  family.in_order(families, found, combinations.size)
}

fn rank_family(
  sheet: Sheet,
  combinations: [Combination],
  family: Family,
  tuning: Tuning,
) -> List<Ranks> {
  claim every ranks in result { ranks.is_for(sheet) }

  grid = grid_for(sheet, family.subjects, tuning)
    else return parallel.map(family.members, at => by_list(sheet, combinations[at], tuning))
  census = grid.census(sheet, tuning)
  parallel.map(family.members, at => {
    ranks = GridRanks.new(sheet, combinations[at], grid, census, tuning)
      else return by_list(sheet, combinations[at], tuning)
    Ranks.gridded(ranks)
  })
}

fn grid_for(sheet: Sheet, subjects: [Size], tuning: Tuning) -> Grid? {
  // Ranking by a grid needs every province to have a code.
  if sheet.provinces.size > marking.odd { none } else { Grid.new(sheet, subjects, tuning) }
}

fn by_list(sheet: Sheet, combination: Combination, tuning: Tuning) -> Ranks {
  :listed(ListedRanks.new(sheet, keys.words(combination, sheet), tuning))
}
