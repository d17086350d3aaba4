// Ranks the candidates in a combination whose subjects have a grid.
// 1. The grid's merged counts are subdivided by their keys into ties, and accumulated. That gives
//    each cell its national rank.
// 2. The candidates are counted into a histogram with a row for each tie and a column for each
//    province, which is accumulated down its columns.
//
// That histogram has only a byte for each count. So the ties are divided into *bands*, in which
// nobody has over 255 from their own province ahead of them. Only the bands have full counts.
import masks
import cpu/simd
import ./combination { Combination }
import ./digits
import ./grid { Census, Grid, cell_of, province_of }
import ./ordering
import ./results { Results }
import ./roster { Roster }
import ./sheet { Sheet }
import ./tile { Column }
import ./tuning { Tuning }

// The histogram's rows are padded to a whole number of vectors.
const vector_bytes = 32

// Tables are read for this many candidates at a time.
const lanes = 16

pub type GridRanks {
  grid: Grid,
  // For each cell.
  places: List<u32>,
  stretches: List<Stretch>,
  // For each band and each province, how many are in earlier bands.
  bands: List<u32>,
  // For each candidate who isn't excluded, how many from their province are ahead in their band.
  // There's a list for each block.
  ahead_in_band: List<List<u8>>,
}

pub spec fn GridRanks.is_for(self, sheet: Sheet) -> Bool { @grid.is_for(sheet) }

// Some ties that have the same total, which is packed, and the same band. `band` is where that
// band's counts start.
data Stretch { total: u64, best_rank: u32, band: u32 }

// A place is a stretch's number, and how many are ahead in it. That's at most 255 from each of 254
// provinces.
inline fn place(stretch: u16, ahead: u16) -> u32 { (u32(stretch) << 16) | ahead }

// Returns none if there are too many different totals.
pub fn GridRanks.new(
  sheet: Sheet,
  combination: Combination,
  grid: Grid,
  census: Census,
  tuning: Tuning,
) -> GridRanks? {
  proved require grid.is_for(sheet)
  claim if result is some(ranks) { ranks.is_for(sheet) }

  ties = Ties.find(sheet, combination, grid, census.counts, tuning)
  var tally = Tally.new(ties.sizes.size, sheet.provinces.size)
  for placings in census.placings { tally.count(placings, ties.of_cell) }
  (band_ends, bands) = tally.accumulate()
  (stretches, tie_places) = try ties.place(band_ends, sheet.provinces.size)
  ahead_in_band = census.placings.map(placings => tally.look_up(placings, ties.of_cell))

  var places = take ties.of_cell
  for cell in ties.cells { places[cell] = tie_places[places[cell]] }
  GridRanks { grid, places, stretches, bands, ahead_in_band }
}

// The ties are numbered from the best down. `cells` are those that anyone is in, and `totals` has
// the first tie with each total.
type Ties { of_cell: List<u32>, cells: List<u32>, sizes: List<u32>, totals: List<(Size, Int)> }

fn Ties.find(
  sheet: Sheet,
  combination: Combination,
  grid: Grid,
  counts: [u32],
  tuning: Tuning,
) -> Ties {
  proved require grid.is_for(sheet)

  roster = Roster.new(sheet, combination, :cells(grid))
  words = roster.words
  var groups = grid.groups(sheet, words[0].formula, counts)
  var of_cell = List.filled(grid.size(), u32(0)), sizes = List<u32>(), totals = List<(Size, Int)>()
  sizes.reserve(groups.size)
  proof roster.is_in_order()
  ordering.arrange(edit groups, tuning.few, roster)

  // Keys from this one up have the last total.
  var lowest_key = Int.max_value(), first: Size = 0
  while first < groups.size {
    tie = groups[first..ordering.end_of_tie(groups, first)]
    if tie[0].key < lowest_key {
      total = roster.value(combination.total, tie[0].member)
      if totals.last()?.1 != total { totals.push((sizes.size, total)) }
      if words.size == 1 { lowest_key = tie[0].key.round_down(words[0].radix) }
    }

    var size: u32 = 0
    for group in tie {
      of_cell[group.member] = u32(sizes.size)
      size += group.tag
    }

    sizes.push(size)
    first += tie.size
  }

  Ties { of_cell, cells: groups.map(group => group.member), sizes, totals }
}

// Accumulates the ties' sizes. Returns the stretches, and each tie's place.
fn Ties.place(self, band_ends: [Size], provinces: Size) -> (List<Stretch>, List<u32>)? {
  var stretches = List<Stretch>(), places = List<u32>()
  places.reserve_exact(@sizes.size)
  var band: Size = 0, total: Size = 0, ahead: u32 = 0
  while places.size < @sizes.size {
    stretch = try u16.of(stretches.size)
    packed = digits.pack_total(@totals[total].1)
    stretches.push(Stretch { total: packed, best_rank: ahead + 1, band: u32(band * provinces) })

    total_end = @totals.get(total + 1)?.0 else @sizes.size
    band_end = band_ends.get(band) else @sizes.size
    var in_stretch: u32 = 0
    for size in @sizes[places.size..min(total_end, band_end)] {
      places.push(place(stretch, u16(in_stretch)))
      in_stretch += size
    }

    ahead += in_stretch
    if places.size == total_end { total += 1 }
    if places.size == band_end { band += 1 }
  }

  stretches.shrink_to_fit()
  (stretches, places)
}

// These tables are too large for the cache. So each is read in a short loop of its own, in which
// the processor can wait for many reads at once.
pub simd fn GridRanks.column(self, sheet: Sheet, at: Size) -> Column {
  require at < sheet.blocks.size
  proved require @is_for(sheet)

  ahead_in_band = @ahead_in_band[at]
  size = ahead_in_band.size

  // Each list is worked on in place, and is named for what it ends up with.
  var provincial = List.filled(size, u32(0))
  (ranked, _) = @grid.place(sheet, at, edit provincial)
  var national = provincial.map(placing => cell_of(placing))
  look_up(@places, edit national)

  var totals = List.filled(size, u64(0))
  @look_up_stretches(edit totals, edit national, edit provincial)
  look_up(@bands, edit provincial)
  for position in 0..size { provincial[position] += u32(ahead_in_band[position]) + 1 }
  Column.new(Results { ranked, totals, national, provincial })
}

// Replaces each position with what the table has there.
simd fn look_up(table: [u32], edit items: [u32]) {
  simd.enable_gathers()
  for number in 0..items.size / lanes {
    edit own = items[number * lanes..number * lanes + lanes]
    var positions = [u32(0); lanes], found = [u32(0); lanes]
    for k in 0..lanes { positions[k] = own[k] }
    for k in 0..lanes { found[k] = table[Int(positions[k])] }
    for k in 0..lanes { own[k] = found[k] }
  }

  for edit item in items[items.size.round_down(lanes)..] { item = table[item] }
}

// Turns places into national ranks, and placings into positions in the bands.
simd fn GridRanks.look_up_stretches(
  self,
  edit totals: [u64],
  edit places: [u32],
  edit placings: [u32],
) {
  require places.size == totals.size, placings.size == totals.size

  stretches = @stretches[..]
  for at in 0..totals.size {
    stretch = stretches[places[at] >> 16]
    totals[at] = stretch.total
    places[at] = stretch.best_rank + (places[at] & 0xffff)
    placings[at] = stretch.band + province_of(placings[at])
  }
}

type Width = Size where it <= 256

// A count that passes 255 starts again, and its position is added to `carries`.
type Tally { counts: List<u8>, carries: List<u32>, provinces: Width, width: Width }

fn Tally.new(ties: Size, provinces: Size) -> Tally {
  width = provinces.round_up(vector_bytes)
  Tally { counts: List.filled(ties * width, u8(0)), carries: [], provinces, width }
}

inline fn position(candidate: u32, tie_of: [u32], width: Width) -> Size {
  Int(tie_of[cell_of(candidate)]) * width + province_of(candidate)
}

fn Tally.count(edit self, candidates: [u32], tie_of: [u32]) {
  width = @width
  edit counts = @counts[..]
  for candidate in candidates {
    at = position(candidate, tie_of, width)
    counts[at] = counts[at] +% 1
    if counts[at] == 0 { @carries.push(u32(at)) }
  }
}

fn Tally.look_up(self, placings: [u32], tie_of: [u32]) -> List<u8> {
  placings.map(placing => @counts[position(placing, tie_of, @width)])
}

// Replaces each count with the sum of those above it in its band. Returns how many ties there are
// up to the end of each band but the last, and the bands' counts.
simd fn Tally.accumulate(edit self) -> (List<Size>, List<u32>) {
  @carries.sort_by_int(at => at)
  var ends = List<Size>(), bands = List.filled(@provinces, u32(0))
  var sums = List.filled(@width, u8(0)), carried: Size = 0
  for first in 0..@counts.size by max(@width, 1) {
    edit row = @counts[first..first + @width]
    has_wrapped = add_row(edit row, edit sums)
    if not has_wrapped and not (@carries.get(carried) is some(at) and at < first + @width) {
      continue
    }

    // The next band starts after this tie.
    for province in 0..@provinces {
      count = sums[province] -% row[province]
      bands.push(bands[bands.size - @provinces] + row[province] + count)
    }

    while @carries.get(carried) is some(at) and at < first + @width {
      bands[bands.size - @provinces + at - first] += 256
      carried += 1
    }

    ends.push(first / @width + 1)
    sums.fill(0)
  }

  bands.shrink_to_fit()
  (ends, bands)
}

// Swaps the row's counts for the sums so far, and adds them to the sums. Returns true if a sum
// passed 255, and so wrapped.
inline fn add_row(edit row: [u8], edit sums: [u8]) -> Bool {
  var wrapped: u32 = 0
  for first in 0..row.size by vector_bytes {
    edit counts = row[first..first + vector_bytes]
    edit totals = sums[first..first + vector_bytes]
    var before = [u8(0); vector_bytes], after = [u8(0); vector_bytes]
    for k in 0..vector_bytes { before[k] = totals[k] }
    for k in 0..vector_bytes { after[k] = before[k] +% counts[k] }
    for k in 0..vector_bytes { counts[k] = before[k] }
    for k in 0..vector_bytes { totals[k] = after[k] }
    wrapped |= masks.bitmask_x32(k => after[k] < before[k])
  }

  wrapped != 0
}
