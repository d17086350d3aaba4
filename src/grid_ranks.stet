// Ranks the candidates in a combination whose subjects have a grid.
// 1. The grid's merged counts are subdivided by their keys into ties, and accumulated. That gives
//    each cell its national rank.
// 2. The candidates are counted into a histogram with a row for each tie and a column for each
//    province, which is accumulated down its columns.
//
// That histogram has only a byte for each count. So the ties are divided into *bands*, in which
// nobody has over 255 from their own province ahead of them. Only the bands have full counts.
import masks
import ./grid { Census, Grid, Placed }
import ./keys { Word }
import ./marking
import ./ordering
import ./sheet { Sheet }
import ./tuning { Tuning }

// Rows are padded to a whole number of vectors.
const lanes = 32

pub type GridRanks {
  pub readonly grid: Grid,
  // For each cell, its band in the high half. The low half is how many in the band are ahead.
  places: List<u32>,
  // For each band, how many from each province are in earlier bands, and then how many in all.
  bands: List<u32>,
  band_width: Size,
  // For each candidate who isn't excluded, how many from their province are ahead in their band.
  ahead_in_band: List<u8>,
  // Where each block starts in that list.
  starts: List<Size>,
}

// Every province has to have a code. A band ends only once it has 256 candidates, so with this
// many its number fits in half of a place.
pub fn can_rank(sheet: Sheet) -> Bool {
  sheet.provinces.size <= marking.odd and sheet.size < 1 << 24
}

pub fn GridRanks.in_block(self, at: Size) -> [u8] { @ahead_in_band[@starts[at]..@starts[at + 1]] }

// Returns the national and provincial rank.
pub inline fn GridRanks.of(self, cell: u32, province: u8, ahead_in_band: u8) -> (u32, u32) {
  place = @places[cell]
  band = Int(place >> 16) * @band_width
  (
    @bands[band + @band_width - 1] + (place & 0xffff) + 1,
    @bands[band + province] + ahead_in_band + 1,
  )
}

pub fn GridRanks.new(
  sheet: Sheet,
  words: [Word],
  grid: Grid,
  census: Census,
  tuning: Tuning,
) -> GridRanks {
  var groups = grid.groups(sheet, words[0].formula, census.counts)
  var tie_of = List.filled(grid.size(), u32(0)), tie_sizes = List<u32>()
  ordering.each_tie(
    edit groups,
    words.size,
    tuning.few,
    (cell, word) => { grid.value(sheet, words[word].formula, cell) },
    tie => {
      var size: u32 = 0
      for group in tie {
        tie_of[group.member] = u32(tie_sizes.size)
        size += group.tag
      }

      tie_sizes.push(size)
    },
  )

  var tally = Tally.new(tie_sizes.size, sheet.provinces.size)
  for shard in census.candidates { tally.count(shard, tie_of) }
  (tie_places, bands) = tally.accumulate(tie_sizes)

  var ahead_in_band = List.filled(census.candidates.sum(shard => shard.size), u8(0)), done = 0
  for shard in census.candidates {
    tally.look_up(shard, tie_of, edit ahead_in_band[done..done + shard.size])
    done += shard.size
  }

  for group in groups { tie_of[group.member] = tie_places[tie_of[group.member]] }
  GridRanks {
    grid,
    places: tie_of,
    bands,
    band_width: sheet.provinces.size + 1,
    ahead_in_band,
    starts: census.starts,
  }
}

// A count that passes 255 starts again, and its position is added to `carries`.
type Tally { counts: List<u8>, carries: List<u32>, provinces: Size, width: Size }

fn Tally.new(ties: Size, provinces: Size) -> Tally {
  width = provinces.round_up(lanes)
  Tally { counts: List.filled(ties * width, u8(0)), carries: [], provinces, width }
}

inline fn position(candidate: Placed, tie_of: [u32], width: Size) -> Size {
  Int(tie_of[candidate.cell()]) * width + candidate.province()
}

fn Tally.count(edit self, candidates: [Placed], tie_of: [u32]) {
  width = @width
  edit counts = @counts[..]
  for candidate in candidates {
    at = position(candidate, tie_of, width)
    counts[at] = counts[at] +% 1
    if counts[at] == 0 { @carries.push(u32(at)) }
  }
}

fn Tally.look_up(self, candidates: [Placed], tie_of: [u32], edit found: [u8]) {
  require found.size == candidates.size

  for at, candidate in candidates { found[at] = @counts[position(candidate, tie_of, @width)] }
}

// Replaces each count with the sum of those above it in its band. Returns each tie's place, and the
// bands.
simd fn Tally.accumulate(edit self, tie_sizes: [u32]) -> (List<u32>, List<u32>) {
  @carries.sort_by_int(at => at)
  var places = List.filled(tie_sizes.size, u32(0)), bands = List.filled(@provinces + 1, u32(0))
  var sums = List.filled(@width, u8(0)), band: u32 = 0, in_band: u32 = 0, carried: Size = 0
  for tie, size in tie_sizes {
    places[tie] = (band << 16) | in_band
    in_band += size
    edit row = @counts.chunk(tie, @width)
    has_overflowed = add_row(edit row, edit sums)
    row_end = (tie + 1) * @width
    if not has_overflowed and not (@carries.get(carried) is some(at) and at < row_end) { continue }

    // The next band starts after this tie.
    for province in 0..@provinces {
      count = sums[province] -% row[province]
      bands.push(bands[bands.size - @provinces - 1] + row[province] + count)
    }

    while @carries.get(carried) is some(at) and at < row_end {
      bands[bands.size - @provinces + at % @width] += 256
      carried += 1
    }

    bands.push(bands[bands.size - @provinces - 1] + in_band)
    sums.fill(0)
    (band, in_band) = (band + 1, 0)
  }

  bands.shrink_to_fit()
  (places, bands)
}

// Swaps the row's counts for the sums so far, and adds them to the sums. Returns true if a sum
// passed 255, and so wrapped.
inline fn add_row(edit row: [u8], edit sums: [u8]) -> Bool {
  var wrapped: u32 = 0
  for first in 0..row.size by lanes {
    edit counts = row[first..first + lanes]
    edit totals = sums[first..first + lanes]
    var before = [u8(0); lanes], after = [u8(0); lanes]
    for k in 0..lanes { before[k] = totals[k] }
    for k in 0..lanes { after[k] = before[k] +% counts[k] }
    for k in 0..lanes { counts[k] = before[k] }
    for k in 0..lanes { totals[k] = after[k] }
    wrapped |= masks.bitmask_x32(k => after[k] < before[k])
  }

  wrapped != 0
}
