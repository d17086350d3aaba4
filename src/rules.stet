// What SPEC.md asks for, in the words that the claims use. Nothing here is compiled.
part proofs/rules

import ./block { Block, Scores }
import ./combination { Combination }
import ./merges
import ./merit { count_from }
import ./sheet { Sheet }

// The *field* is the scores of those who compete in a combination, in the order of the file.
// Anyone who missed one of its subjects is left out.
pub spec fn field(sheet: Sheet, combination: Combination) -> [Scores] {
  field_in(sheet, combination, 0, sheet.blocks.size)
}

pub spec fn field_in(sheet: Sheet, combination: Combination, first: Int, end: Int) -> [Scores] {
  range_list(first, end).flat_map(at => field_in_block(sheet, combination, at))
}

pub spec fn field_in_block(sheet: Sheet, combination: Combination, at: Int) -> [Scores] {
  block = sheet.blocks.get(at) else return []
  competing_rows(block, combination, block.size).map(row => block.scores(row))
}

pub spec fn competing_rows(block: Block, combination: Combination, end: Int) -> [Int] {
  range_list(0, end).filter(row => combination.total.covers(block, row))
}

pub spec fn from_province(province: Int, field: [Scores], sheet: Sheet) -> [Scores] {
  field.filter(scores => sheet.province_of(scores) == province)
}

// A rank is one more than the number of candidates strictly ahead.
pub spec fn rank(mine: Scores, field: [Scores], combination: Combination) -> Int {
  claim result >= 1

  1 + field.count(other => combination.lead(other, mine) > 0)
}

pub spec fn is_admitted(
  mine: Scores,
  places: Int,
  field: [Scores],
  combination: Combination,
) -> Bool {
  rank(mine, field, combination) <= places
}

// The rest is what must never happen to a candidate, whatever the rules above say. Every
// candidate's scores are ones that the sheet allows.

// Nobody is ranked behind someone who did no better in any subject.
pub proof fn better_scores_never_rank_lower(
  mine: Scores,
  theirs: Scores,
  field: [Scores],
  sheet: Sheet,
  combination: Combination,
) {
  require combination.total.fits(sheet.subjects.size), sheet.allows_all(field + [mine, theirs])
  require every term in combination.total.terms { mine.of(term.subject) >= theirs.of(term.subject) }
  claim rank(mine, field, combination) <= rank(theirs, field, combination)

  no_lead_without_a_higher_score(mine, theirs, combination, combination.tie_breakers.size)
  ranks_follow_the_lead(mine, theirs, field, sheet, combination)
}

// No tie-breaker makes up for a lower total, and only a full tie shares a rank.
pub proof fn only_a_full_tie_shares_a_rank(
  mine: Scores,
  theirs: Scores,
  field: [Scores],
  sheet: Sheet,
  combination: Combination,
) {
  require combination.total.fits(sheet.subjects.size), sheet.allows_all(field)
  require field.has(mine), field.has(theirs)

  spec my_rank = rank(mine, field, combination)
  spec their_rank = rank(theirs, field, combination)
  claim if combination.total.exact(mine) > combination.total.exact(theirs) { my_rank < their_rank }
  claim (my_rank == their_rank) == merit.are_tied(combination, mine, theirs)

  prove every count in 0..combination.tie_breakers.size + 1 {
    combination.total.exact(mine) <= combination.total.exact(theirs)
      or combination.lead_after(count, mine, theirs) > 0
  }

  ranks_follow_the_lead(mine, theirs, field, sheet, combination)
  ranks_follow_the_lead(theirs, mine, field, sheet, combination)
}

// Nobody ranks lower in their province than in the nation.
pub proof fn a_province_is_never_harder(
  mine: Scores,
  field: [Scores],
  sheet: Sheet,
  combination: Combination,
) {
  claim rank(mine, from_province(sheet.province_of(mine), field, sheet), combination)
    <= rank(mine, field, combination)
}

// Merging provinces changes neither who competes, nor anyone's total or national rank. Their
// provincial rank is among just those whose province has the same name afterwards.
pub proof fn merging_changes_only_provincial_ranks(
  was: Sheet,
  now: Sheet,
  names: [Text],
  combination: Combination,
  position: Int,
) {
  require merges.is_renamed(now, was, names), combination.total.fits(was.subjects.size)

  spec before = field(was, combination)
  spec after = field(now, combination)
  claim after.size == before.size and every at, block in now.blocks {
    competing_rows(block, combination, block.size)
      == competing_rows(was.blocks[at], combination, block.size)
  }

  claim if (before.get(position), after.get(position)) is (some(had), some(mine)) {
    neighbours = before.filter(other => share_a_name(other, had, was, names))
    combination.total.exact(mine) == combination.total.exact(had)
      and rank(mine, after, combination) == rank(had, before, combination)
      and rank(mine, from_province(now.province_of(mine), after, now), combination)
        == rank(had, neighbours, combination)
  }

  renamed_fields_pair_up(was, now, names, combination, was.blocks.size)
  if 0 <= position < before.size {
    same_scores_give_one_total(after[position], before[position], was.subjects.size, combination)
    pairs_have_the_same_ranks(
      was,
      now,
      names,
      combination,
      before,
      after,
      before[position],
      after[position],
    )
  }
}

spec fn share_a_name(a: Scores, b: Scores, sheet: Sheet, names: [Text]) -> Bool {
  names.get(sheet.province_of(a)) == names.get(sheet.province_of(b))
}
