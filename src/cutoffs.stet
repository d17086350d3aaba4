// The cutoff for a number of places. Everyone whose rank is within the places is admitted. Fully
// tied candidates share a rank, so a tie for the last place admits all of them.
part proofs/cutoffs

import parallel
import ./block { Scores }
import ./combination { Combination }
import ./family { Family }
import ./formula { Formula }
import ./grid { Grid }
import ./histogram { are_counts }
import ./keys { Word }
import ./merit { count_from, order_of }
import ./order { Order }
import ./roster { Roster }
import ./rules { is_admitted }
import ./selection { Group, Tie, at_least, headcount, joined }
import ./sheet { Sheet, divide, end_of }
import ./tuning { Tuning }

pub type Places = Int where it >= 0

// A combination's cutoffs, one for each number of places.
pub data Cutoffs { candidates: Size, all: List<Cutoff> }

// `last` is the marks of the last candidate admitted.
pub data Cutoff { admitted: Size, last: Marks? }
pub data Marks { total: Int, tie_breakers: List<Int> }

pub spec fn Cutoffs.are_right(
  self,
  sheet: Sheet,
  combination: Combination,
  all_places: [Places],
) -> Bool {
  field = rules.field(sheet, combination)
  @candidates == field.size
    and @all.size == all_places.size
    and every at, cutoff in @all { cutoff.is_right(all_places[at], field, combination) }
}

pub spec fn Cutoff.is_right(self, places: Int, field: [Scores], combination: Combination) -> Bool {
  @admitted == field.count(mine => is_admitted(mine, places, field, combination))
    // No place stays empty while anyone is turned away.
    and @admitted >= min(places, field.size)
    and (@last is none) == (@admitted == 0)
    // Students compare themselves with the published marks. Whoever is level with them or ahead of
    // them is admitted, and nobody else is, so they can't separate a full tie.
    and if @last is some(marks) {
      any theirs in field {
        marks.are_of(theirs, combination) and every mine in field {
          is_admitted(mine, places, field, combination) == (combination.lead(mine, theirs) >= 0)
        }
      }
    }
}

pub spec fn Marks.are_of(self, scores: Scores, combination: Combination) -> Bool {
  @total == combination.total.exact(scores)
    and @tie_breakers == combination.tie_breakers.map(subject => scores.of(subject))
}

pub fn find_all(
  sheet: Sheet,
  combinations: [Combination],
  all_places: [Places],
  tuning: Tuning = Tuning {},
) -> List<Cutoffs> {
  claim result.size == combinations.size
  claim every at, cutoffs in result { cutoffs.are_right(sheet, combinations[at], all_places) }

  families = family.find_all(combinations, sheet)
  found =
    parallel.map(families, each => find_for_family(sheet, combinations, each, all_places, tuning))
  family.in_order(families, found, combinations.size)
}

fn find_for_family(
  sheet: Sheet,
  combinations: [Combination],
  family: Family,
  all_places: [Places],
  tuning: Tuning,
) -> List<Cutoffs> {
  require family.has_subjects_of(combinations)
  claim result.size == family.members.size
  claim every position, at in family.members {
    at < combinations.size and result[position].are_right(sheet, combinations[at], all_places)
  }

  grid = Grid.new(sheet, family.subjects, tuning) else return parallel.map(family.members, at => {
    find_by_list(sheet, combinations[at], all_places, tuning)
  })

  counts = grid.count(sheet, tuning)
  parallel.map(
    family.members,
    at => find_by_grid(sheet, combinations[at], all_places, grid, counts),
  )
}

fn find_by_grid(
  sheet: Sheet,
  combination: Combination,
  all_places: [Places],
  grid: Grid,
  counts: [u32],
) -> Cutoffs {
  proved require grid.suits(sheet, combination)
  proved require are_counts(counts, grid.cells_in(sheet, 0, sheet.blocks.size))
  claim result.are_right(sheet, combination, all_places)

  roster = Roster.new(sheet, combination, :cells(grid))
  words = roster.words
  shards: List<List<Group>> = [grid.groups(sheet, words[0].formula, counts)]
  spec cells = grid.all_scores(sheet)
  proof {
    prove joined(shards) == shards[0]
    order = order_of(cells, combination, words)
    prove every least: Least {
      counts_alike(shards[0], order, rules.field(sheet, combination), combination, least)
    } by {
      grid.groups_count_the_field(sheet, combination, shards[0], counts, order, least.merit)
    }
  }

  find(roster, shards, all_places)
}

fn find_by_list(
  sheet: Sheet,
  combination: Combination,
  all_places: [Places],
  tuning: Tuning,
) -> Cutoffs {
  claim result.are_right(sheet, combination, all_places)

  roster = Roster.new(sheet, combination, :candidates)
  words = roster.words
  ranges = sheet.shards(tuning.shard_size)
  shards = parallel.map(ranges, ((first, end)) => {
    list_candidates(sheet, combination, words[0].formula, first, end)
  })

  proof shards_list_the_field(sheet, combination, words[0].formula, shards, ranges, ranges.size)
  find(roster, shards, all_places)
}

// Returns a group for each candidate in a range of blocks who competes in the combination.
fn list_candidates(
  sheet: Sheet,
  combination: Combination,
  key: Formula,
  first: Size,
  end: Size,
) -> List<Group> {
  claim lists(result, rules.field_in(sheet, combination, first, end), sheet, key)

  proof sheet.lists_everyone()
  subjects = combination.total.subjects()
  seated = sheet.blocks[first..end].map(block => block.who_sat(subjects))
  var groups = List<Group>()
  groups.reserve_exact(seated.sum(rows => rows.size))
  for at in first..end {
    invariant lists(groups, rules.field_in(sheet, combination, first, at), sheet, key)

    (block, rows) = (sheet.blocks[at], seated[at - first])
    spec (earlier, own) =
      (rules.field_in(sheet, combination, first, at), rules.field_in_block(sheet, combination, at))
    proof rules.sitting_is_competing(block, combination, subjects)
    prove own.size == rows.size and every position, row in rows {
      row < block.size and identical(own[position], block.scores(row))
    }

    for position, value in key.values(block, rows) {
      invariant lists(groups, earlier + own[..position], sheet, key)

      groups.push(selection.new_group(value, u32(sheet.firsts[at] + rows[position]), size: 1))
    }
  }

  groups
}

// The groups have everyone in the field, and the first words of their keys.
fn find(roster: Roster, shards: [List<Group>], all_places: [Places]) -> Cutoffs {
  spec sheet = roster.sheet
  spec combination = roster.combination
  spec groups = joined(shards)
  spec field = rules.field(sheet, combination)
  spec scores = roster.scores()
  spec order = roster.order()
  proved require every group in groups {
    group.member < scores.size and group.key == roster.words[0].on(scores[group.member])
  }

  proved require headcount(groups) == field.size
  proved require every least: Least { counts_alike(groups, order, field, combination, least) }
  claim result.are_right(sheet, combination, all_places)

  candidates = selection.size(shards)
  var last_places: List<Size> = all_places.map(places => Size(min(places, candidates))).sorted()
  last_places.retain(place => place > 0)
  proof roster.is_in_order()
  ties = selection.ties_at(shards, last_places, roster)

  var all = List<Cutoff>()
  for done, places in all_places {
    invariant all.size == done
      and every at, cutoff in all { cutoff.is_right(all_places[at], field, combination) }

    last_place = min(places, candidates)
    if last_place == 0 {
      all.push(Cutoff { admitted: 0, last: none })
      continue
    }

    prove last_places.has(last_place)
    tie = ties[last_places.partition_point(place => place < last_place)]
    prove tie.holds(last_place, groups, 0, order)
    all.push(Cutoff { admitted: tie.end, last: Marks.of_member(tie.member, roster) })
    proof {
      prove counts_alike(groups, order, field, combination, Least {
        merit: order.merit(tie.member),
      })

      prove counts_alike(groups, order, field, combination, Least {
        merit: order.merit(tie.member) + 1,
      })

      merit.field_is_allowed(sheet, combination, 0, sheet.blocks.size)
      last_tie_is_the_cutoff(all[done], scores[tie.member], places, field, sheet, combination)
    }
  }

  Cutoffs { candidates, all }
}

pub fn Marks.of_member(member: u32, roster: Roster) -> Marks {
  proved require member < roster.scores().size
  spec scores = roster.scores()[member]
  claim result.are_of(scores, roster.combination)

  combination = roster.combination
  var tie_breakers = List<Int>()
  for subject in combination.tie_breakers {
    tie_breakers.push(roster.value(Formula.of_subject(subject), member))
  }

  Marks { total: roster.value(combination.total, member), tie_breakers }
}
