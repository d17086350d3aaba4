// Divides a grid's occupied cells into ties, which are numbered from the best down.
part proofs/ties

import ./block { Scores }
import ./combination { Combination }
import ./grid { Grid, has_each_count }
import ./histogram { are_counts, have_word }
import ./merit { count_from }
import ./order { Order }
import ./ordering { is_arranged, who }
import ./roster { Roster }
import ./rules
import ./selection { Group, at_least, headcount }
import ./sheet { Sheet }
import ./tuning { Tuning }

// A total, and the first tie that has it.
pub data Total { first_tie: Size, value: Int }

pub data Ties { of_cell: List<u32>, sizes: List<u32>, totals: List<Total> }

// The total at that position is the tie's.
pub spec fn has_total(tie: Int, position: Int, totals: [Total]) -> Bool {
  0 <= position < totals.size
    and totals[position].first_tie <= tie
    and (position + 1 == totals.size or tie < totals[position + 1].first_tie)
}

pub spec fn Ties.describe(self, cell: Int, ahead: Int, total: Int) -> Bool {
  @of_cell.get(cell) is some(tie)
    and tie < @sizes.size
    and @sizes[..tie].sum() == ahead
    and every position, each in @totals {
      if has_total(tie, position, @totals) { each.value == total }
    }
}

pub spec fn Ties.are_right(
  self,
  grid: Grid,
  counts: [u32],
  sheet: Sheet,
  combination: Combination,
) -> Bool {
  @of_cell.size == counts.size and every cell, count in counts {
    scores = grid.scores(sheet, cell)
    own = merit.merit(combination, scores)
    if count > 0 {
      @describe(
        cell,
        count_from(rules.field(sheet, combination), combination, own + 1),
        combination.total.exact(scores),
      )
        and every other in 0..counts.size {
          if counts[other] > 0 {
            (@of_cell[other] < @of_cell[cell])
              == (merit.merit(combination, grid.scores(sheet, other)) > own)
          }
        }
    }
  }
}

pub fn Ties.find(
  sheet: Sheet,
  combination: Combination,
  grid: Grid,
  counts: [u32],
  tuning: Tuning,
) -> Ties {
  proved require grid.suits(sheet, combination)
  proved require are_counts(counts, grid.cells_in(sheet, 0, sheet.blocks.size))
  claim result.are_right(grid, counts, sheet, combination)
  claim result.sizes.is_empty() or result.totals.first()?.first_tie == 0

  roster = Roster.new(sheet, combination, :cells(grid))
  var groups = grid.groups(sheet, roster.words[0].formula, counts)
  spec (listed, order) = (groups, roster.order())
  proof roster.is_in_order()
  ordering.arrange(edit groups, tuning.few, roster)
  ties = Ties.number(groups, grid.size(), roster)
  proof {
    ordering.nobody_is_new(groups, listed)
    prove every cell, count in counts {
      count == 0 or any group in groups { group.member == cell }
    }

    prove every group in groups {
      at_least(groups, order.merit(group.member) + 1, order)
        == count_from(rules.field(sheet, combination), combination, order.merit(group.member) + 1)
    } by {
      order_does_not_matter(groups, listed, order.merit(group.member) + 1, order)
      grid.groups_count_the_field(
        sheet,
        combination,
        listed,
        counts,
        order,
        order.merit(group.member) + 1,
      )
    }
  }

  ties
}

fn Ties.number(groups: [Group], cells: Size, roster: Roster) -> Ties {
  spec order = roster.order()
  proved require is_arranged(groups, order)
    and every group in groups { group.member < order.size() }
  proved require if order.words == 1 { have_word(groups, 0, order) and ordering.descend(groups) }
  claim result.of_cell.size == cells and result.has_numbered(groups, groups.size, roster)

  word = roster.words[0]
  var ties = Ties { of_cell: List.filled(cells, u32(0)), sizes: [], totals: [] }
  ties.sizes.reserve(groups.size)

  // If keys are one word, those from this one up have the last total.
  var lowest_key = 0, first: Size = 0
  while first < groups.size {
    // The groups before `first` are whole ties, and have their numbers.
    invariant ties.of_cell.size == cells and ties.has_numbered(groups, first, roster)
    invariant first == 0 or ties.totals.last()?.value == total_of(groups[first - 1], roster)
    invariant first == 0
      or order.words > 1
      or lowest_key == groups[first - 1].key / word.radix * word.radix

    spec was = ties
    end = ordering.end_of_tie(groups, first)
    proof tie_has_one_total(groups, first, end, roster)
    proof if first > 0 and order.words == 1 {
      near_keys_have_one_total(groups[first - 1], groups[first], roster)
    }

    if first == 0 or roster.words.size > 1 or groups[first].key < lowest_key {
      value = roster.value(roster.combination.total, groups[first].member)
      if ties.totals.last()?.value != value {
        ties.totals.push(Total { first_tie: ties.sizes.size, value })
      }

      lowest_key = groups[first].key / word.radix * word.radix
    }

    ties.sizes.push(assign(groups[first..end], u32(ties.sizes.size), edit ties.of_cell))
    proof one_more_tie(was, ties, groups, first, end, roster)
    first = end
  }

  ties
}

// Gives the groups' cells that number, and returns how many candidates they have.
inline fn assign(tie: [Group], number: u32, edit of_cell: [u32]) -> u32 {
  claim result == headcount(tie) and every group in tie { of_cell.get(group.member) == number }
  claim every cell, now in of_cell {
    now == (old of_cell)[cell] or any group in tie { group.member == cell }
  }

  var size: u32 = 0
  for group in tie {
    of_cell[group.member] = number
    size += group.detail.headcount
  }

  size
}
