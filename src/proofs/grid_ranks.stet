// The lemmas that join the ties, the tally and the stretches.
part of grid_ranks

spec fn is_place_of(
  tie: Int,
  place: u32,
  stretches: [Stretch],
  ties: Ties,
  band_ends: [Size],
  provinces: Int,
) -> Bool {
  0 <= tie < ties.sizes.size
    and stretches.get(place / 65_536) is some(stretch)
    and stretch.best_rank + place % 65_536 == 1 + ties.sizes[..tie].sum()
    and (any band in 0..band_ends.size + 1 {
      is_in_band(tie, band, band_ends) and stretch.band == band * provinces
    })
    and any position, total in ties.totals {
      has_total(tie, position, ties.totals) and digits.is_packed(stretch.total, total.value)
    }
}

// Those in earlier ties are those who are ahead.
proof fn earlier_ties_are_ahead(
  placing: u32,
  mine: Scores,
  placings: [u32],
  field: [Scores],
  grid: Grid,
  counts: [u32],
  ties: Ties,
  sheet: Sheet,
  combination: Combination,
) {
  require ties.are_right(grid, counts, sheet, combination)
  require grid.are_placings_of(placings, field, counts, sheet, combination),
    grid.is_placing_of(placing, mine, counts, sheet, combination)
  claim tally.count_ahead(placing, placings, ties.of_cell) == count_from(
    from_province(sheet.province_of(mine), field, sheet),
    combination,
    merit.merit(combination, mine) + 1,
  )

  if placings.last() is some(last) {
    theirs = field[field.size - 1]
    merit.alike_scores_have_one_merit(combination, grid.scores(sheet, last / 256), theirs)
    earlier_ties_are_ahead(
      placing,
      mine,
      placings[..placings.size - 1],
      field[..field.size - 1],
      grid,
      counts,
      ties,
      sheet,
      combination,
    )
  }
}

spec fn GridRanks.is_made_of(
  self,
  census: Census,
  ties: Ties,
  bands: Bands,
  tie_places: [u32],
  sheet: Sheet,
  combination: Combination,
) -> Bool {
  @grid.suits(sheet, combination)
    and census.is_of(@grid, sheet, 0, sheet.blocks.size)
    and sheet.provinces.size <= marking.odd
    and combination.total.fits(sheet.subjects.size)
    and ties.are_right(@grid, census.counts, sheet, combination)
    and @bands == bands.earlier
    and tie_places.size == ties.sizes.size
    and (every tie, own in tie_places {
      is_place_of(tie, own, @stretches, ties, bands.ends, sheet.provinces.size)
    })
    and @places.size == ties.of_cell.size
    and (tie_places.is_empty()
      or every cell, own in @places { tie_places.get(ties.of_cell[cell]) == own })
}

proof fn block_has_results(
  ranks: GridRanks,
  census: Census,
  ties: Ties,
  bands: Bands,
  tie_places: [u32],
  sheet: Sheet,
  combination: Combination,
  at: Int,
) {
  require ranks.is_made_of(census, ties, bands, tie_places, sheet, combination),
    0 <= at < sheet.blocks.size
  require at < ranks.ahead_in_band.size, ranks.ahead_in_band[at].size == census.placings[at].size
  require every position, placing in census.placings[at] {
    bands.add_up(
      placing,
      ranks.ahead_in_band[at][position],
      tally.joined(census.placings),
      ties.of_cell,
      sheet.provinces.size,
    )
  }

  spec own = field_in_block(sheet, combination, at)
  claim census.placings[at].size == own.size and every position, mine in own {
    ranks.has_results(
      mine,
      census.placings[at][position],
      ranks.ahead_in_band[at][position],
      sheet,
      combination,
    )
  }

  ranks.grid.census_lists_a_block(census, sheet, combination, at)
  rules.block_is_in_the_field(sheet, combination, at)
  merit.field_is_allowed(sheet, combination, 0, sheet.blocks.size)
  prove every position, mine in own {
    ranks.has_results(
      mine,
      census.placings[at][position],
      ranks.ahead_in_band[at][position],
      sheet,
      combination,
    )
  } by {
    candidate_has_results(
      ranks,
      census,
      ties,
      bands,
      tie_places,
      sheet,
      combination,
      mine,
      census.placings[at][position],
      ranks.ahead_in_band[at][position],
    )
  }
}

proof fn candidate_has_results(
  ranks: GridRanks,
  census: Census,
  ties: Ties,
  bands: Bands,
  tie_places: [u32],
  sheet: Sheet,
  combination: Combination,
  mine: Scores,
  placing: u32,
  in_band: u8,
) {
  require ranks.is_made_of(census, ties, bands, tie_places, sheet, combination)
  require sheet.allows(mine),
    ranks.grid.is_placing_of(placing, mine, census.counts, sheet, combination)
  require bands.add_up(
    placing,
    in_band,
    tally.joined(census.placings),
    ties.of_cell,
    sheet.provinces.size,
  )
  claim ranks.has_results(mine, placing, in_band, sheet, combination)

  (grid, field, cell) = (ranks.grid, rules.field(sheet, combination), Int(placing) / 256)
  merit.field_is_allowed(sheet, combination, 0, sheet.blocks.size)
  merit.alike_scores_have_one_merit(combination, grid.scores(sheet, cell), mine)
  merit.rank_counts_higher_merits(
    sheet,
    combination,
    from_province(sheet.province_of(mine), field, sheet),
    mine,
  )
  grid.census_lists_the_field(census, sheet, combination, sheet.blocks.size)
  earlier_ties_are_ahead(
    placing,
    mine,
    tally.joined(census.placings),
    field,
    grid,
    census.counts,
    ties,
    sheet,
    combination,
  )
}
