// What each stage of ranking by a list has done, and the lemmas that join the stages.
part of listed_ranks

spec fn are_starts(starts: [Size], sheet: Sheet, combination: Combination, blocks: Int) -> Bool {
  starts.size == blocks + 1
    and every at, start in starts { start == field_in(sheet, combination, 0, at).size }
}

// Where each candidate is counted in the histogram.
spec fn slots_of(field: [Scores], sheet: Sheet, key: Formula, scale: Scale) -> [Int] {
  field.map(
    scores => scale.bin_of(key.exact(scores)) * sheet.provinces.size + sheet.province_of(scores)
  )
}

spec fn are_ahead(ahead: [u32], slots: [Int], bins: Int, width: Int) -> Bool {
  width >= 1 and every bin in 0..bins {
    every province in 0..width {
      ahead.get(bin * width + province) is some(count)
        and count == count_above(slots, bin, province, width)
    }
  }
}

spec fn members_in(field: [Scores], end: Int, key: Formula, scale: Scale, bin: Int) -> [Int] {
  range_list(0, end)
    .filter(member => field.get(member) is some(scores) and scale.bin_of(key.exact(scores)) == bin)
}

// The crowd is those of the first `end` members who belong in the bin.
spec fn is_bin(
  crowd: [Competitor],
  field: [Scores],
  end: Int,
  sheet: Sheet,
  key: Formula,
  scale: Scale,
  bin: Int,
) -> Bool {
  crowd.map(entry => Int(entry.member)) == members_in(field, end, key, scale, bin)
    and every entry in crowd {
      entry.member < field.size
        and entry.key == key.exact(field[entry.member])
        and entry.detail.province == sheet.province_of(field[entry.member])
        and scale.bin_of(entry.key) == bin
    }
}

spec fn are_dealt(
  crowds: [List<Competitor>],
  field: [Scores],
  end: Int,
  sheet: Sheet,
  key: Formula,
  scale: Scale,
) -> Bool {
  0 <= end <= field.size
    and (every member in 0..end { 0 <= scale.bin_of(key.exact(field[member])) < crowds.size })
    and every bin, crowd in crowds { is_bin(crowd, field, end, sheet, key, scale, bin) }
}

proof fn bin_has_member(
  crowd: [Competitor],
  field: [Scores],
  key: Formula,
  scale: Scale,
  bin: Int,
  member: Int,
) {
  require crowd.map(entry => Int(entry.member)) == members_in(field, field.size, key, scale, bin)
  require 0 <= member < field.size, scale.bin_of(key.exact(field[member])) == bin
  claim any entry in crowd { entry.member == member }

  prove members_in(field, field.size, key, scale, bin).has(member)
}

spec fn Standing.ranks(self) -> (Int, Int) { (Int(@national), Int(@provincial)) }

spec fn have_ranks(standings: [Standing], sheet: Sheet, combination: Combination) -> Bool {
  field = rules.field(sheet, combination)
  every standing in standings {
    standing.member < field.size
      and standing.ranks() == ranks_of(field[standing.member], field, sheet, combination)
  }
}

spec fn is_ranked(
  standings: [Standing],
  dealt: [Competitor],
  sheet: Sheet,
  combination: Combination,
) -> Bool {
  have_ranks(standings, sheet, combination) and every was in dealt {
    any standing in standings { standing.member == was.member }
  }
}

spec fn count_better(crowd: [(u32, Home)], merit: Int, order: Order) -> Int {
  crowd.sum(other => Int(order.merit(other.0) > merit))
}

spec fn count_better_from(province: Int, crowd: [(u32, Home)], merit: Int, order: Order) -> Int {
  crowd.sum(other => Int(other.1.province == province and order.merit(other.0) > merit))
}

// `ahead` has how many from each province are ahead of the whole crowd.
spec fn ranks_in_crowd(
  member: Int,
  province: Int,
  crowd: [(u32, Home)],
  ahead: [u32],
  order: Order,
) -> (Int, Int) {
  (
    1 + ahead.sum(count => Int(count)) + count_better(crowd, order.merit(member), order),
    1
      + (ahead.get(province) else 0)
      + count_better_from(province, crowd, order.merit(member), order),
  )
}

// They're the standings of the first `end` who are arranged.
spec fn are_placed(
  standings: [Standing],
  arranged: [Competitor],
  end: Int,
  ahead: [u32],
  order: Order,
) -> Bool {
  standings.size == end <= arranged.size and every at, standing in standings {
    was = arranged[at]
    standing.member == was.member
      and standing.ranks()
        == ranks_in_crowd(was.member, was.detail.province, who(arranged), ahead, order)
  }
}

spec fn has_counted(provincial: [u32], ahead: [u32], arranged: [Competitor], end: Int) -> Bool {
  provincial.size == ahead.size
    and 0 <= end <= arranged.size
    and every province, count in provincial {
      count == ahead[province] + arranged[..end].count(entry => entry.detail.province == province)
    }
}

proof fn tie_has_one_rank(
  arranged: [Competitor],
  first: Int,
  end: Int,
  ahead: [u32],
  order: Order,
) {
  require ordering.is_arranged(arranged, order), 0 <= first < end <= arranged.size
  require first == 0 or arranged[first - 1].key != arranged[first].key
  require every at in first..end { arranged[at].key == arranged[first].key }
  require end == arranged.size or arranged[end].key != arranged[first].key
  claim every at in first..end {
    own = arranged[at]
    ranks_in_crowd(own.member, own.detail.province, who(arranged), ahead, order)
      == (
        1 + ahead.sum(count => Int(count)) + first,
        1
          + (ahead.get(own.detail.province) else 0)
          + arranged[..first].count(entry => entry.detail.province == own.detail.province),
      )
  }

  ordering.run_is_a_tie(arranged, first, end, order)
  merit = order.merit(arranged[first].member)
  prove every at in first..end {
    count_better(who(arranged), merit, order) == first
      and count_better_from(arranged[at].detail.province, who(arranged), merit, order)
        == arranged[..first].count(entry => entry.detail.province == arranged[at].detail.province)
  } by {
    the_better_come_first(arranged, first, arranged[at].detail.province, merit, order)
  }
}

proof fn the_better_come_first(
  arranged: [Competitor],
  first: Int,
  province: Int,
  merit: Int,
  order: Order,
) {
  require 0 <= first <= arranged.size,
    every at, entry in arranged { (order.merit(entry.member) > merit) == (at < first) }
  claim count_better(who(arranged), merit, order) == first
  claim count_better_from(province, who(arranged), merit, order)
    == arranged[..first].count(entry => entry.detail.province == province)

  if arranged.size > 0 {
    the_better_come_first(
      arranged[..arranged.size - 1],
      min(first, arranged.size - 1),
      province,
      merit,
      order,
    )
  }
}

// Everyone in an earlier bin is ahead, and nobody in a later one is.
proof fn bin_ranks_are_right(
  crowd: [Competitor],
  bin: Int,
  scale: Scale,
  ahead: [u32],
  roster: Roster,
  own: Competitor,
) {
  spec sheet = roster.sheet
  spec combination = roster.combination
  spec key = roster.words[0].formula
  spec field = rules.field(sheet, combination)
  spec width = sheet.provinces.size

  require roster.members is :competitors(_), width >= 1, ahead.size == width
  require is_bin(crowd, field, field.size, sheet, key, scale, bin), crowd.has(own)
  require every scores in field { scale.bin_of(key.exact(scores)) >= 0 }
  require every province, count in ahead {
    count == count_above(slots_of(field, sheet, key, scale), bin, province, width)
  }

  claim ranks_in_crowd(own.member, own.detail.province, who(crowd), ahead, roster.order())
    == ranks_of(field[own.member], field, sheet, combination)

  (order, mine) = (roster.order(), field[own.member])
  bar = order.merit(own.member)
  roster.is_in_order()
  rules.everyone_has_a_province(sheet, combination, sheet.blocks.size)
  merit.rank_counts_higher_merits(sheet, combination, field, mine)
  merit.rank_counts_higher_merits(
    sheet,
    combination,
    from_province(own.detail.province, field, sheet),
    mine,
  )
  prove every member, scores in field {
    (scale.bin_of(key.exact(scores)) >= bin or order.merit(member) > bar)
      and (scale.bin_of(key.exact(scores)) <= bin or order.merit(member) < bar)
  } by {
    order.compare(0, member, own.member)
    histogram.earlier_bins_are_ahead(scale, key.exact(scores), own.key)
    histogram.earlier_bins_are_ahead(scale, own.key, key.exact(scores))
  }

  counts_split_at_bin(
    crowd, field, field.size, bin, own.detail.province, bar, scale, key, sheet, combination, order,
  )
  slots = slots_of(field, sheet, key, scale)
  columns_add_up(ahead, slots, bin, width, width)
}

proof fn columns_add_up(ahead: [u32], slots: [Int], bin: Int, width: Int, columns: Int) {
  require width >= 1, 0 <= columns <= ahead.size
  require every province, count in ahead { count == count_above(slots, bin, province, width) }
  claim ahead[..columns].sum(count => Int(count)) == count_left_of(slots, bin, columns, width)

  if columns > 0 { columns_add_up(ahead, slots, bin, width, columns - 1) }
}

spec fn count_left_of(slots: [Int], bin: Int, column: Int, width: Int) -> Int {
  require width >= 1

  slots.count(slot => slot >= 0 and slot / width < bin and slot % width < column)
}

proof fn counts_split_at_bin(
  crowd: [Competitor],
  field: [Scores],
  end: Int,
  bin: Int,
  province: Int,
  bar: Int,
  scale: Scale,
  key: Formula,
  sheet: Sheet,
  combination: Combination,
  order: Order,
) {
  spec width = sheet.provinces.size

  require width >= 1, 0 <= end <= field.size, is_bin(crowd, field, end, sheet, key, scale, bin)
  require every member, scores in field {
    own = scale.bin_of(key.exact(scores))
    own >= 0
      and 0 <= sheet.province_of(scores) < width
      and order.merit(member) == merit.merit(combination, scores)
      and (own >= bin or order.merit(member) > bar)
      and (own <= bin or order.merit(member) < bar)
  }

  decreases end

  spec slots = slots_of(field[..end], sheet, key, scale)
  claim count_from(field[..end], combination, bar + 1)
    == count_left_of(slots, bin, width, width) + count_better(who(crowd), bar, order)
  claim count_from(from_province(province, field[..end], sheet), combination, bar + 1)
    == count_above(slots, bin, province, width)
      + count_better_from(province, who(crowd), bar, order)

  if end > 0 {
    last = field[end - 1]
    own = scale.bin_of(key.exact(last))
    index_splits(own, sheet.province_of(last), width)
    prove members_in(field, end, key, scale, bin)
      == members_in(field, end - 1, key, scale, bin) + if own == bin { [end - 1] } else { [] }
    prove slots
      == slots_of(field[..end - 1], sheet, key, scale) + [own * width + sheet.province_of(last)]
    counts_split_at_bin(
      crowd[..crowd.size - Int(own == bin)],
      field,
      end - 1,
      bin,
      province,
      bar,
      scale,
      key,
      sheet,
      combination,
      order,
    )
  }
}
