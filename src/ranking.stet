// Ranks the candidates in every combination.
import parallel
import ./combination { Combination }
import ./keys
import ./listed_ranks { ListedRanks }
import ./numbers { Millionths }
import ./sheet { Sheet }
import ./tuning { Tuning }

// A candidate's result in one combination. The ranks are 0 if they're excluded.
pub data Result { total: Millionths = 0, national: u32 = 0, provincial: u32 = 0 }

// Everyone's ranks in one combination.
pub type Ranks = ListedRanks

pub fn rank_all(
  sheet: Sheet,
  combinations: [Combination],
  tuning: Tuning = Tuning {},
) -> List<Ranks> {
  parallel.map(combinations, each => ListedRanks.new(sheet, keys.words(each, sheet), tuning))
}

// Writes the results of those in one block who aren't excluded.
pub fn fill(
  ranks: Ranks,
  sheet: Sheet,
  combination: Combination,
  at: Size,
  edit results: [Result],
) {
  block = sheet.blocks[at]
  rows = block.who_sat(combination.total.subjects())
  totals = combination.total.values(block, rows)
  for position, standing in ranks.in_block(at) {
    results[rows[position]] = Result {
      total: totals[position],
      national: standing.national,
      provincial: standing.provincial,
    }
  }
}
