// Lemmas about the field.
part of rules

pub proof fn sitting_is_competing(block: Block, combination: Combination, subjects: [Size]) {
  require combination.total.has_just(subjects)
  claim block.rows_with_scores(subjects, block.size)
    == competing_rows(block, combination, block.size)

  filter_same(
    range_list(0, block.size),
    row => block.has_scores(subjects, row),
    row => combination.total.covers(block, row),
  )
}

pub proof fn fields_join(sheet: Sheet, combination: Combination, middle: Int, end: Int) {
  require 0 <= middle <= end
  claim identical(
    field_in(sheet, combination, 0, end),
    field_in(sheet, combination, 0, middle) + field_in(sheet, combination, middle, end),
  )
}

pub proof fn block_is_in_the_field(sheet: Sheet, combination: Combination, at: Int) {
  require 0 <= at < sheet.blocks.size

  spec start = field_in(sheet, combination, 0, at).size
  spec own = field_in_block(sheet, combination, at)
  claim field_in(sheet, combination, 0, at + 1).size
    == start + own.size
    <= field(sheet, combination).size
  claim every position, scores in own {
    identical(field(sheet, combination)[start + position], scores)
  }

  fields_join(sheet, combination, at + 1, sheet.blocks.size)
}

pub proof fn everyone_has_a_province(sheet: Sheet, combination: Combination, end: Int) {
  require 0 <= end <= sheet.blocks.size
  claim every scores in field_in(sheet, combination, 0, end) {
    0 <= sheet.province_of(scores) < sheet.provinces.size
  }

  if end > 0 {
    own = field_in_block(sheet, combination, end - 1)
    everyone_has_a_province(sheet, combination, end - 1)

    prove every scores in own { 0 <= sheet.province_of(scores) < sheet.provinces.size }
  }
}

proof fn no_lead_without_a_higher_score(
  mine: Scores,
  theirs: Scores,
  combination: Combination,
  count: Int,
) {
  require 0 <= count <= combination.tie_breakers.size
  require every term in combination.total.terms { mine.of(term.subject) >= theirs.of(term.subject) }
  claim combination.lead_after(count, mine, theirs) >= 0

  if count > 0 {
    no_lead_without_a_higher_score(mine, theirs, combination, count - 1)
  }
}

proof fn ranks_follow_the_lead(
  mine: Scores,
  theirs: Scores,
  field: [Scores],
  sheet: Sheet,
  combination: Combination,
) {
  require combination.total.fits(sheet.subjects.size),
    sheet.allows_all(field),
    sheet.allows(mine),
    sheet.allows(theirs)

  spec lead = combination.lead(mine, theirs)
  claim if lead >= 0 {
    rank(mine, field, combination) <= rank(theirs, field, combination)
  }

  claim if lead > 0 and field.has(mine) {
    rank(mine, field, combination) < rank(theirs, field, combination)
  }

  claim (lead == 0) == merit.are_tied(combination, mine, theirs)
    and (lead < 0) == (combination.lead(theirs, mine) > 0)

  merit.merits_follow_the_rule(sheet, combination, mine, theirs)
  merit.merits_follow_the_rule(sheet, combination, theirs, mine)
  merit.rank_counts_higher_merits(sheet, combination, field, mine)
  merit.rank_counts_higher_merits(sheet, combination, field, theirs)
}

spec fn have_same_scores(a: Scores, b: Scores, subjects: Int) -> Bool {
  every subject in 0..subjects { a.of(subject) == b.of(subject) }
}

// They're one candidate's scores, before and after the provinces were renamed.
spec fn is_pair(had: Scores, mine: Scores, was: Sheet, now: Sheet, names: [Text]) -> Bool {
  have_same_scores(mine, had, was.subjects.size)
    and 0 <= now.province_of(mine) < now.provinces.size
    and now.provinces.get(now.province_of(mine)) == names.get(was.province_of(had))
}

spec fn are_pairs(
  before: [Scores],
  after: [Scores],
  was: Sheet,
  now: Sheet,
  names: [Text],
) -> Bool {
  after.size == before.size and every at, had in before { is_pair(had, after[at], was, now, names) }
}

proof fn renamed_fields_pair_up(
  was: Sheet,
  now: Sheet,
  names: [Text],
  combination: Combination,
  end: Int,
) {
  require merges.is_renamed(now, was, names), combination.total.fits(was.subjects.size)
  require 0 <= end <= was.blocks.size
  claim are_pairs(
    field_in(was, combination, 0, end),
    field_in(now, combination, 0, end),
    was,
    now,
    names,
  )
  claim every at in 0..end {
    competing_rows(now.blocks[at], combination, now.blocks[at].size)
      == competing_rows(was.blocks[at], combination, now.blocks[at].size)
  }

  if end > 0 {
    (before, after) = (was.blocks[end - 1], now.blocks[end - 1])
    (had, own) =
      (field_in_block(was, combination, end - 1), field_in_block(now, combination, end - 1))
    renamed_fields_pair_up(was, now, names, combination, end - 1)
    filter_same(
      range_list(0, after.size),
      row => combination.total.covers(after, row),
      row => combination.total.covers(before, row),
    )
    prove every row in 0..after.size {
      is_pair(before.scores(row), after.scores(row), was, now, names)
    }

    prove are_pairs(had, own, was, now, names)
    prove identical(
      field_in(was, combination, 0, end),
      field_in(was, combination, 0, end - 1) + had,
    )
    prove identical(
      field_in(now, combination, 0, end),
      field_in(now, combination, 0, end - 1) + own,
    )
  }
}

proof fn same_scores_give_one_total(a: Scores, b: Scores, subjects: Int, combination: Combination) {
  require combination.total.fits(subjects), have_same_scores(a, b, subjects)
  claim combination.total.exact(a) == combination.total.exact(b)
}

proof fn same_scores_give_one_lead(
  a: (Scores, Scores),
  b: (Scores, Scores),
  subjects: Int,
  combination: Combination,
  count: Int,
) {
  require combination.total.fits(subjects), 0 <= count <= combination.tie_breakers.size
  require have_same_scores(a.0, a.1, subjects), have_same_scores(b.0, b.1, subjects)
  claim combination.lead_after(count, a.0, b.0) == combination.lead_after(count, a.1, b.1)

  // The lead starts as the first candidate's total, less the second's.
  same_scores_give_one_total(a.0, a.1, subjects, combination)  // The first total is the same.
  same_scores_give_one_total(b.0, b.1, subjects, combination)  // So is the second.
  if count > 0 {
    same_scores_give_one_lead(a, b, subjects, combination, count - 1)
  }
}

proof fn pairs_have_the_same_ranks(
  was: Sheet,
  now: Sheet,
  names: [Text],
  combination: Combination,
  before: [Scores],
  after: [Scores],
  had: Scores,
  mine: Scores,
) {
  require combination.total.fits(was.subjects.size)
  require are_pairs(before, after, was, now, names), is_pair(had, mine, was, now, names)
  decreases before.size
  claim rank(mine, after, combination) == rank(had, before, combination)
  claim rank(mine, from_province(now.province_of(mine), after, now), combination)
    == rank(had, before.filter(other => share_a_name(other, had, was, names)), combination)

  if before.size > 0 {
    last = before.size - 1
    pairs_have_the_same_ranks(
      was,
      now,
      names,
      combination,
      before[..last],
      after[..last],
      had,
      mine,
    )
    same_scores_give_one_lead(
      (after[last], before[last]),
      (mine, had),
      was.subjects.size,
      combination,
      combination.tie_breakers.size,
    )
    prove (now.province_of(after[last]) == now.province_of(mine))
      == share_a_name(before[last], had, was, names)
    prove identical(before, before[..last] + [before[last]])
      and identical(after, after[..last] + [after[last]])
  }
}
