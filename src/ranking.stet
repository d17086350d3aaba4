// Ranks the candidates in every combination, by a grid if the scores allow it, or else by a list.
import parallel
import ./combination { Combination }
import ./family { Family }
import ./grid { Grid }
import ./grid_ranks { GridRanks }
import ./listed_ranks { ListedRanks }
import ./marking
import ./results { Results }
import ./sheet { Sheet }
import ./tuning { Tuning }

// Everyone's ranks in one combination.
pub type Ranks = gridded(GridRanks) | listed(ListedRanks)

pub spec fn Ranks.are_right(self, sheet: Sheet, combination: Combination) -> Bool {
  match self {
    :gridded(ranks) => ranks.are_right(sheet, combination)
    :listed(ranks) => ranks.are_right(sheet, combination)
  }
}

// Returns the totals and the ranks of the candidates in the block whose number is `at`.
pub fn Ranks.results(self, sheet: Sheet, combination: Combination, at: Size) -> Results {
  proved require @are_right(sheet, combination)
  claim result.are_right(sheet, combination, at)

  match self {
    :gridded(ranks) => ranks.results(sheet, combination, at)
    :listed(ranks) => ranks.results(sheet, combination, at)
  }
}

pub fn rank_all(
  sheet: Sheet,
  combinations: [Combination],
  tuning: Tuning = Tuning {},
) -> List<Ranks> {
  claim result.size == combinations.size
    and every at, ranks in result { ranks.are_right(sheet, combinations[at]) }

  families = family.find_all(combinations, sheet)
  found = parallel.map(families, each => rank_family(sheet, combinations, each, tuning))
  family.in_order(families, found, combinations.size)
}

fn rank_family(
  sheet: Sheet,
  combinations: [Combination],
  family: Family,
  tuning: Tuning,
) -> List<Ranks> {
  require family.has_subjects_of(combinations)
  claim result.size == family.members.size and every position, at in family.members {
    at < combinations.size and result[position].are_right(sheet, combinations[at])
  }

  grid = grid_for(sheet, family.subjects, tuning)
    else return parallel.map(family.members, at => by_list(sheet, combinations[at], tuning))
  census = grid.census(sheet, tuning)
  parallel.map(family.members, at => {
    ranks = GridRanks.new(sheet, combinations[at], grid, census, tuning)
      else return by_list(sheet, combinations[at], tuning)
    Ranks.gridded(ranks)
  })
}

fn grid_for(sheet: Sheet, subjects: [Size], tuning: Tuning) -> Grid? {
  // Ranking by a grid needs every province to have a code.
  if sheet.provinces.size > marking.odd { none } else { Grid.new(sheet, subjects, tuning) }
}

fn by_list(sheet: Sheet, combination: Combination, tuning: Tuning) -> Ranks {
  :listed(ListedRanks.new(sheet, combination, tuning))
}
