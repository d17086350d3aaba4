// Lemmas about the field.
part of rules

pub proof fn sitting_is_competing(block: Block, combination: Combination, subjects: [Size]) {
  require combination.total.has_just(subjects)
  claim block.rows_with_scores(subjects, block.size)
    == competing_rows(block, combination, block.size)

  filter_same(
    range_list(0, block.size),
    row => block.has_scores(subjects, row),
    row => combination.total.covers(block, row),
  )
}

pub proof fn fields_join(sheet: Sheet, combination: Combination, middle: Int, end: Int) {
  require 0 <= middle <= end
  claim identical(
    field_in(sheet, combination, 0, end),
    field_in(sheet, combination, 0, middle) + field_in(sheet, combination, middle, end),
  )
}

pub proof fn block_is_in_the_field(sheet: Sheet, combination: Combination, at: Int) {
  require 0 <= at < sheet.blocks.size

  spec start = field_in(sheet, combination, 0, at).size
  spec own = field_in_block(sheet, combination, at)
  claim field_in(sheet, combination, 0, at + 1).size
    == start + own.size
    <= field(sheet, combination).size
  claim every position, scores in own {
    identical(field(sheet, combination)[start + position], scores)
  }

  fields_join(sheet, combination, at + 1, sheet.blocks.size)
}

pub proof fn everyone_has_a_province(sheet: Sheet, combination: Combination, end: Int) {
  require 0 <= end <= sheet.blocks.size
  claim every scores in field_in(sheet, combination, 0, end) {
    0 <= sheet.province_of(scores) < sheet.provinces.size
  }

  if end > 0 {
    (block, own) = (sheet.blocks[end - 1], field_in_block(sheet, combination, end - 1))
    everyone_has_a_province(sheet, combination, end - 1)

    prove every scores in own { 0 <= sheet.province_of(scores) < sheet.provinces.size }
    prove identical(
      field_in(sheet, combination, 0, end),
      field_in(sheet, combination, 0, end - 1) + own,
    )
  }
}

proof fn no_lead_without_a_higher_score(
  mine: Scores,
  theirs: Scores,
  combination: Combination,
  count: Int,
) {
  require 0 <= count <= combination.tie_breakers.size
  require every term in combination.total.terms { mine.of(term.subject) >= theirs.of(term.subject) }
  claim combination.lead_after(count, mine, theirs) >= 0

  if count > 0 {
    no_lead_without_a_higher_score(mine, theirs, combination, count - 1)
  }
}

proof fn ranks_follow_the_lead(
  mine: Scores,
  theirs: Scores,
  field: [Scores],
  sheet: Sheet,
  combination: Combination,
) {
  require combination.total.fits(sheet.subjects.size),
    sheet.allows_all(field),
    sheet.allows(mine),
    sheet.allows(theirs)

  spec lead = combination.lead(mine, theirs)
  claim if lead >= 0 {
    rank(mine, field, combination) <= rank(theirs, field, combination)
  }

  claim if lead > 0 and field.has(mine) {
    rank(mine, field, combination) < rank(theirs, field, combination)
  }

  claim (lead == 0) == merit.are_tied(combination, mine, theirs)
    and (lead < 0) == (combination.lead(theirs, mine) > 0)

  merit.merits_follow_the_rule(sheet, combination, mine, theirs)
  merit.merits_follow_the_rule(sheet, combination, theirs, mine)
  merit.rank_counts_higher_merits(sheet, combination, field, mine)
  merit.rank_counts_higher_merits(sheet, combination, field, theirs)
}
