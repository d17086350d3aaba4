// The lemmas that take a tie among the groups to a cutoff for the field.
part of cutoffs

// A claim's `every` needs a type like this to cover merits of any size.
spec data Least { merit: Int }

spec fn counts_alike(
  groups: [Group],
  order: Order,
  field: [Scores],
  combination: Combination,
  least: Least,
) -> Bool {
  at_least(groups, least.merit, order) == count_from(field, combination, least.merit)
}

// There's a group of one for each candidate in the field.
spec fn lists(groups: [Group], field: [Scores], sheet: Sheet, key: Formula) -> Bool {
  groups.size == field.size and every at, group in groups {
    group.detail.headcount == 1
      and group.key == key.exact(field[at])
      and group.member < sheet.everyone().size
      and identical(sheet.everyone()[group.member], field[at])
  }
}

proof fn shards_list_the_field(
  sheet: Sheet,
  combination: Combination,
  key: Formula,
  shards: [List<Group>],
  ranges: [(Size, Size)],
  count: Int,
) {
  require divide(ranges, sheet.blocks.size), shards.size == ranges.size, 0 <= count <= ranges.size
  require every at, range in ranges {
    lists(shards[at], rules.field_in(sheet, combination, range.0, range.1), sheet, key)
  }

  claim lists(
    joined(shards[..count]),
    rules.field_in(sheet, combination, 0, end_of(ranges, count)),
    sheet,
    key,
  )

  if count > 0 {
    shards_list_the_field(sheet, combination, key, shards, ranges, count - 1)
    rules.fields_join(sheet, combination, ranges[count - 1].0, ranges[count - 1].1)
  }
}

proof fn higher_bars_pass_fewer(field: [Scores], combination: Combination, low: Int, high: Int) {
  claim if low <= high {
    count_from(field, combination, high) <= count_from(field, combination, low)
  }

  claim if count_from(field, combination, low + 1) < count_from(field, combination, low) {
    any scores in field { merit.merit(combination, scores) == low }
  }

  claim if any scores in field { merit.merit(combination, scores) < low } {
    count_from(field, combination, low) < field.size
  }

  if field.size > 0 {
    higher_bars_pass_fewer(field[..field.size - 1], combination, low, high)
  }
}

proof fn last_tie_is_the_cutoff(
  cutoff: Cutoff,
  last: Scores,
  places: Int,
  field: [Scores],
  sheet: Sheet,
  combination: Combination,
) {
  spec bar = merit.merit(combination, last)

  require combination.total.fits(sheet.subjects.size), sheet.allows_all(field), sheet.allows(last)
  require cutoff.last is some(marks) and marks.are_of(last, combination)
  require cutoff.admitted == count_from(field, combination, bar)
  require count_from(field, combination, bar + 1) < min(places, field.size) <= cutoff.admitted

  claim cutoff.is_right(places, field, combination)

  prove every mine in field {
    is_admitted(mine, places, field, combination) == (merit.merit(combination, mine) >= bar)
  } by {
    merit.rank_counts_higher_merits(sheet, combination, field, mine)
  }

  count_same(
    field,
    mine => is_admitted(mine, places, field, combination),
    mine => merit.merit(combination, mine) >= bar,
  )
  higher_bars_pass_fewer(field, combination, bar, bar)
  if field.first_where(theirs => merit.merit(combination, theirs) == bar) is some(theirs) {
    merit.merits_follow_the_rule(sheet, combination, theirs, last)
    prove every mine in field {
      is_admitted(mine, places, field, combination) == (combination.lead(mine, theirs) >= 0)
    } by {
      merit.merits_follow_the_rule(sheet, combination, mine, theirs)
    }
  }
}
