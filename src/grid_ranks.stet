// Ranks the candidates in a combination whose subjects have a grid.
// 1. The grid's merged counts are subdivided by their keys into ties, and accumulated. That gives
//    each cell its national rank.
// 2. The candidates are tallied by their ties and their provinces, which gives each their
//    provincial rank, as a band's count plus a byte.
part proofs/grid_ranks

import cpu/simd
import ./block { Scores }
import ./combination { Combination }
import ./digits
import ./grid { Census, Grid, are_equal, cell_of, province_of }
import ./marking
import ./merit { count_from }
import ./results { Results }
import ./rules { field_in_block, from_province, rank }
import ./sheet { Sheet }
import ./tally { Bands, is_in_band }
import ./ties { Ties, Total, has_total }
import ./tuning { Tuning }

// Tables are read for this many candidates at a time.
const lanes = 16

pub type GridRanks {
  grid: Grid,
  // For each cell.
  places: List<u32>,
  stretches: List<Stretch>,
  // For each band and each province, how many are in earlier bands.
  bands: List<u32>,
  // For each candidate who isn't excluded, how many from their province are ahead in their band.
  // There's a list for each block.
  ahead_in_band: List<List<u8>>,
}

pub spec fn GridRanks.are_right(self, sheet: Sheet, combination: Combination) -> Bool {
  @grid.suits(sheet, combination)
    and @ahead_in_band.size == sheet.blocks.size
    and every at, block in sheet.blocks {
      (own, placings) =
        (field_in_block(sheet, combination, at), @grid.placings_in_block(sheet, at, block.size))
      placings.size == own.size
        and @ahead_in_band[at].size == own.size
        and every position, mine in own {
          @has_results(mine, placings[position], @ahead_in_band[at][position], sheet, combination)
        }
    }
}

// The tables give this candidate their total and their two ranks.
spec fn GridRanks.has_results(
  self,
  mine: Scores,
  placing: Int,
  in_band: u8,
  sheet: Sheet,
  combination: Combination,
) -> Bool {
  field = rules.field(sheet, combination)
  @places.get(placing / 256) is some(place)
    and @stretches.get(place / 65_536) is some(stretch)
    and digits.is_packed(stretch.total, combination.total.exact(mine))
    and stretch.best_rank + place % 65_536 == rank(mine, field, combination)
    and @bands.get(stretch.band + placing % 256) is some(earlier)
    and earlier + in_band + 1
      == rank(mine, from_province(sheet.province_of(mine), field, sheet), combination)
}

// Some ties that have the same total, which is packed, and the same band. `band` is where that
// band's counts start.
data Stretch { total: u64, best_rank: u32, band: u32 }

// A place is a stretch's number, and how many are ahead in it. That's at most 255 from each of 254
// provinces.
inline fn place(stretch: u16, ahead: u16) -> u32 {
  claim result / 65_536 == stretch and result % 65_536 == ahead

  (u32(stretch) << 16) | ahead
}

// Returns none if there are too many different totals.
pub fn GridRanks.new(
  sheet: Sheet,
  combination: Combination,
  grid: Grid,
  census: Census,
  tuning: Tuning,
) -> GridRanks? {
  proved require grid.suits(sheet, combination) and census.is_of(grid, sheet, 0, sheet.blocks.size)
  proved require sheet.provinces.size <= marking.odd
  claim if result is some(ranks) { ranks.are_right(sheet, combination) }

  found = Ties.find(sheet, combination, grid, census.counts, tuning)
  spec ties = found
  proof grid.census_lists_the_field(census, sheet, combination, sheet.blocks.size)
  tallied = tally.find_bands(census.placings, found.of_cell, found.sizes.size, sheet.provinces.size)
  spec bands = tallied
  (stretches, tie_places) = try find_stretches(found, tallied.ends, sheet.provinces.size)
  var places = take found.of_cell
  if not tie_places.is_empty() { look_up(tie_places, edit places) }
  ranks = GridRanks {
    grid,
    places,
    stretches,
    bands: take tallied.earlier,
    ahead_in_band: take tallied.ahead_in_band,
  }

  prove every at, block in sheet.blocks {
    (own, placings) =
      (field_in_block(sheet, combination, at), grid.placings_in_block(sheet, at, block.size))
    placings.size == own.size
      and ranks.ahead_in_band[at].size == own.size
      and every position, mine in own {
        ranks.has_results(
          mine,
          placings[position],
          ranks.ahead_in_band[at][position],
          sheet,
          combination,
        )
      }
  } by {
    block_has_results(ranks, census, ties, bands, tie_places, sheet, combination, at)
  }

  ranks
}

// Accumulates the ties' sizes. Returns the stretches, and each tie's place.
fn find_stretches(ties: Ties, band_ends: [Size], provinces: Size) -> (List<Stretch>, List<u32>)? {
  proved require ties.sizes.is_empty() or ties.totals.first()?.first_tie == 0
  claim if result is some((stretches, places)) {
    places.size == ties.sizes.size
      and every tie, own in places { is_place_of(tie, own, stretches, ties, band_ends, provinces) }
  }

  var stretches = List<Stretch>(), places = List<u32>()
  places.reserve_exact(ties.sizes.size)
  var band: Size = 0, total: Size = 0, ahead: u32 = 0
  while places.size < ties.sizes.size {
    invariant places.size <= ties.sizes.size and ahead == ties.sizes[..places.size].sum()
    invariant band <= band_ends.size and (band == 0 or band_ends[band - 1] <= places.size)
      or places.size == ties.sizes.size
    invariant ties.totals.get(total) is some(each) and each.first_tie <= places.size
      or places.size == ties.sizes.size
    invariant every tie, own in places {
      is_place_of(tie, own, stretches, ties, band_ends, provinces)
    }

    stretch = try u16.of(stretches.size)
    packed = digits.pack_total(ties.totals[total].value)
    stretches.push(Stretch { total: packed, best_rank: ahead + 1, band: u32(band * provinces) })

    total_end = ties.totals.get(total + 1)?.first_tie else ties.sizes.size
    band_end = band_ends.get(band) else ties.sizes.size
    first = places.size
    var in_stretch: u32 = 0
    for done, size in ties.sizes[first..min(total_end, band_end)] {
      invariant places.size == first + done
        and ahead + in_stretch == ties.sizes[..first + done].sum()

      places.push(place(stretch, u16(in_stretch)))
      in_stretch += size
    }

    ahead += in_stretch
    if places.size == total_end { total += 1 }
    if places.size == band_end { band += 1 }
  }

  stretches.shrink_to_fit()
  (stretches, places)
}

// These tables are too large for the cache. So each is read in a short loop of its own, in which
// the processor can wait for many reads at once.
pub simd fn GridRanks.results(self, sheet: Sheet, _combination: Combination, at: Size) -> Results {
  proved require @are_right(sheet, _combination)
  claim result.are_right(sheet, _combination, at)

  ahead_in_band = @ahead_in_band[at]
  size = ahead_in_band.size

  // Each list is worked on in place, and is named for what it ends up with.
  var provincial = List.filled(size, u32(0))
  (ranked, _) = @grid.place(sheet, at, edit provincial)
  spec (own, placings) = (field_in_block(sheet, _combination, at), provincial)
  prove own.size == size and every position, mine in own {
    @has_results(mine, placings[position], ahead_in_band[position], sheet, _combination)
  }

  var national = provincial.map(placing => cell_of(placing))
  look_up(@places, edit national)

  var totals = List.filled(size, u64(0))
  @look_up_stretches(edit totals, edit national, edit provincial)
  look_up(@bands, edit provincial)
  for position in 0..size { provincial[position] += u32(ahead_in_band[position]) + 1 }
  Results { ranked, totals, national, provincial }
}

// Replaces each position with what the table has there.
simd fn look_up(table: [u32], edit items: [u32]) {
  claim every at, item in items { table.get((old items)[at]) == item }

  simd.enable_gathers()
  for number in 0..items.size / lanes {
    invariant every at, item in items {
      if at < number * lanes { table.get((old items)[at]) == item } else { item == (old items)[at] }
    }

    edit own = items[number * lanes..number * lanes + lanes]
    var positions = [u32(0); lanes], found = [u32(0); lanes]
    for k in 0..lanes { positions[k] = own[k] }
    for k in 0..lanes { found[k] = table[Int(positions[k])] }
    for k in 0..lanes { own[k] = found[k] }
  }

  for at in items.size.round_down(lanes)..items.size { items[at] = table[items[at]] }
}

// Turns places into national ranks, and placings into positions in the bands.
simd fn GridRanks.look_up_stretches(
  self,
  edit totals: [u64],
  edit places: [u32],
  edit placings: [u32],
) {
  require places.size == totals.size, placings.size == totals.size
  claim every at in 0..totals.size {
    @stretches.get((old places)[at] / 65_536) is some(stretch)
      and totals[at] == stretch.total
      and places[at] == stretch.best_rank + (old places)[at] % 65_536
      and placings[at] == stretch.band + (old placings)[at] % 256
  }

  stretches = @stretches[..]
  for at in 0..totals.size {
    stretch = stretches[places[at] >> 16]
    totals[at] = stretch.total
    places[at] = stretch.best_rank + (places[at] & 0xffff)
    placings[at] = stretch.band + province_of(placings[at])
  }
}
