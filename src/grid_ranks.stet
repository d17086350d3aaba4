// Ranks the candidates in a combination whose subjects have a grid.
// 1. The grid's merged counts are subdivided by their keys into ties, and accumulated. That gives
//    each cell its national rank.
// 2. The candidates are tallied by their ties and their provinces, which gives each their
//    provincial rank, as a band's count plus a byte.
import cpu/simd
import ./combination { Combination }
import ./digits
import ./grid { Census, Grid, cell_of, province_of }
import ./marking
import ./ordering
import ./results { Results }
import ./roster { Roster }
import ./sheet { Sheet }
import ./tally
import ./tile { Column }
import ./tuning { Tuning }

// Tables are read for this many candidates at a time.
const lanes = 16

pub type GridRanks {
  grid: Grid,
  // For each cell.
  places: List<u32>,
  stretches: List<Stretch>,
  // For each band and each province, how many are in earlier bands.
  bands: List<u32>,
  // For each candidate who isn't excluded, how many from their province are ahead in their band.
  // There's a list for each block.
  ahead_in_band: List<List<u8>>,
}

pub spec fn GridRanks.is_for(self, sheet: Sheet) -> Bool { @grid.is_for(sheet) }

// Some ties that have the same total, which is packed, and the same band. `band` is where that
// band's counts start.
data Stretch { total: u64, best_rank: u32, band: u32 }

// A place is a stretch's number, and how many are ahead in it. That's at most 255 from each of 254
// provinces.
inline fn place(stretch: u16, ahead: u16) -> u32 { (u32(stretch) << 16) | ahead }

// Returns none if there are too many different totals.
pub fn GridRanks.new(
  sheet: Sheet,
  combination: Combination,
  grid: Grid,
  census: Census,
  tuning: Tuning,
) -> GridRanks? {
  proved require grid.suits(sheet, combination) and census.is_of(grid, sheet, 0, sheet.blocks.size)
  proved require sheet.provinces.size <= marking.odd
  claim if result is some(ranks) { ranks.is_for(sheet) }

  ties = Ties.find(sheet, combination, grid, census.counts, tuning)
  proof grid.census_lists_the_field(census, sheet, combination, sheet.blocks.size)
  bands = tally.find_bands(census.placings, ties.of_cell, ties.sizes.size, sheet.provinces.size)
  (stretches, tie_places) = try ties.place(bands.ends, sheet.provinces.size)

  var places = take ties.of_cell
  for cell in ties.cells { places[cell] = tie_places[places[cell]] }
  GridRanks {
    grid,
    places,
    stretches,
    bands: take bands.earlier,
    ahead_in_band: take bands.ahead_in_band,
  }
}

// The ties are numbered from the best down. `cells` are those that anyone is in, and `totals` has
// the first tie with each total.
type Ties { of_cell: List<u32>, cells: List<u32>, sizes: List<u32>, totals: List<(Size, Int)> }

fn Ties.find(
  sheet: Sheet,
  combination: Combination,
  grid: Grid,
  counts: [u32],
  tuning: Tuning,
) -> Ties {
  proved require grid.is_for(sheet)

  roster = Roster.new(sheet, combination, :cells(grid))
  words = roster.words
  var groups = grid.groups(sheet, words[0].formula, counts)
  var of_cell = List.filled(grid.size(), u32(0)), sizes = List<u32>(), totals = List<(Size, Int)>()
  sizes.reserve(groups.size)
  proof roster.is_in_order()
  ordering.arrange(edit groups, tuning.few, roster)

  // Keys from this one up have the last total.
  var lowest_key = Int.max_value(), first: Size = 0
  while first < groups.size {
    tie = groups[first..ordering.end_of_tie(groups, first)]
    if tie[0].key < lowest_key {
      total = roster.value(combination.total, tie[0].member)
      if totals.last()?.1 != total { totals.push((sizes.size, total)) }
      if words.size == 1 { lowest_key = tie[0].key.round_down(words[0].radix) }
    }

    var size: u32 = 0
    for group in tie {
      of_cell[group.member] = u32(sizes.size)
      size += group.tag
    }

    sizes.push(size)
    first += tie.size
  }

  Ties { of_cell, cells: groups.map(group => group.member), sizes, totals }
}

// Accumulates the ties' sizes. Returns the stretches, and each tie's place.
fn Ties.place(self, band_ends: [Size], provinces: Size) -> (List<Stretch>, List<u32>)? {
  var stretches = List<Stretch>(), places = List<u32>()
  places.reserve_exact(@sizes.size)
  var band: Size = 0, total: Size = 0, ahead: u32 = 0
  while places.size < @sizes.size {
    stretch = try u16.of(stretches.size)
    packed = digits.pack_total(@totals[total].1)
    stretches.push(Stretch { total: packed, best_rank: ahead + 1, band: u32(band * provinces) })

    total_end = @totals.get(total + 1)?.0 else @sizes.size
    band_end = band_ends.get(band) else @sizes.size
    var in_stretch: u32 = 0
    for size in @sizes[places.size..min(total_end, band_end)] {
      places.push(place(stretch, u16(in_stretch)))
      in_stretch += size
    }

    ahead += in_stretch
    if places.size == total_end { total += 1 }
    if places.size == band_end { band += 1 }
  }

  stretches.shrink_to_fit()
  (stretches, places)
}

// These tables are too large for the cache. So each is read in a short loop of its own, in which
// the processor can wait for many reads at once.
pub simd fn GridRanks.column(self, sheet: Sheet, at: Size) -> Column {
  require at < sheet.blocks.size
  proved require @is_for(sheet)

  ahead_in_band = @ahead_in_band[at]
  size = ahead_in_band.size

  // Each list is worked on in place, and is named for what it ends up with.
  var provincial = List.filled(size, u32(0))
  (ranked, _) = @grid.place(sheet, at, edit provincial)
  var national = provincial.map(placing => cell_of(placing))
  look_up(@places, edit national)

  var totals = List.filled(size, u64(0))
  @look_up_stretches(edit totals, edit national, edit provincial)
  look_up(@bands, edit provincial)
  for position in 0..size { provincial[position] += u32(ahead_in_band[position]) + 1 }
  Column.new(Results { ranked, totals, national, provincial })
}

// Replaces each position with what the table has there.
simd fn look_up(table: [u32], edit items: [u32]) {
  simd.enable_gathers()
  for number in 0..items.size / lanes {
    edit own = items[number * lanes..number * lanes + lanes]
    var positions = [u32(0); lanes], found = [u32(0); lanes]
    for k in 0..lanes { positions[k] = own[k] }
    for k in 0..lanes { found[k] = table[Int(positions[k])] }
    for k in 0..lanes { own[k] = found[k] }
  }

  for edit item in items[items.size.round_down(lanes)..] { item = table[item] }
}

// Turns places into national ranks, and placings into positions in the bands.
simd fn GridRanks.look_up_stretches(
  self,
  edit totals: [u64],
  edit places: [u32],
  edit placings: [u32],
) {
  require places.size == totals.size, placings.size == totals.size

  stretches = @stretches[..]
  for at in 0..totals.size {
    stretch = stretches[places[at] >> 16]
    totals[at] = stretch.total
    places[at] = stretch.best_rank + (places[at] & 0xffff)
    placings[at] = stretch.band + province_of(placings[at])
  }
}
