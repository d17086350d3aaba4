// Counts candidates into a histogram with a row for each tie and a column for each province, and
// accumulates it down its columns.
//
// The histogram has only a byte for each count. So the ties are divided into *bands*, in which
// nobody has over 255 from their own province ahead of them. Only the bands have full counts.
part proofs/tally

import masks
import ./grid { cell_of, province_of }
import ./histogram { count_above }

// The histogram's rows are padded to a whole number of vectors.
const vector_bytes = 32

pub data Bands {
  // How many ties there are up to the end of each band but the last.
  ends: List<Size>,
  // For each band and each province, how many are in earlier bands.
  earlier: List<u32>,
  // For each placing, how many from its province are ahead in its band.
  ahead_in_band: List<List<u8>>,
}

pub spec fn is_in_band(tie: Int, band: Int, ends: [Size]) -> Bool {
  0 <= band <= ends.size
    and (band == 0 or ends[band - 1] <= tie)
    and (band == ends.size or tie < ends[band])
}

pub spec fn tie_at(placing: u32, tie_of: [u32]) -> Int { tie_of.get(placing / 256) else 0 }

// How many of the placings are from the same province, and in an earlier tie.
pub spec fn count_ahead(mine: u32, placings: [u32], tie_of: [u32]) -> Int {
  placings.count(
    other => other % 256 == mine % 256 and tie_at(other, tie_of) < tie_at(mine, tie_of)
  )
}

pub spec fn joined(blocks: [List<u32>]) -> [u32] { blocks.flat_map(placings => placings) }

// A band's count and a byte add up to the true count, however often any byte wrapped.
pub spec fn Bands.add_up(
  self,
  mine: u32,
  in_band: u8,
  all: [u32],
  tie_of: [u32],
  provinces: Int,
) -> Bool {
  every band in 0..@ends.size + 1 {
    if is_in_band(tie_at(mine, tie_of), band, @ends) {
      @earlier.get(band * provinces + mine % 256) is some(count)
        and count + in_band == count_ahead(mine, all, tie_of)
    }
  }
}

// `tie_of` has the number of each cell's tie, counting from the best.
pub fn find_bands(blocks: [List<u32>], tie_of: [u32], ties: Size, provinces: Size) -> Bands {
  spec all = joined(blocks)
  proved require every placing in all { placing % 256 < provinces }
  claim result.ahead_in_band.size == blocks.size and every at, placings in blocks {
    result.ahead_in_band[at].size == placings.size and every position, mine in placings {
      result.add_up(mine, result.ahead_in_band[at][position], all, tie_of, provinces)
    }
  }

  var tally = Tally.new(ties, provinces)
  for done, placings in blocks {
    spec before = slots_of(joined(blocks[..done]), tie_of, tally.width)
    tally.count(placings, tie_of, proof_only(Slots { all: before }))
  }

  spec slots = slots_of(all, tie_of, tally.width)
  (ends, earlier) = tally.accumulate(proof_only(Slots { all: slots }))
  ahead_in_band = blocks.map(placings => tally.look_up(placings, tie_of))
  bands = Bands { ends, earlier, ahead_in_band }
  prove every at, placings in blocks {
    every position, mine in placings {
      bands.add_up(mine, bands.ahead_in_band[at][position], all, tie_of, provinces)
    }
  } by {
    prove all.has(mine)
    slots_count_the_placings(mine, all, tie_of, tally.width)
    quotient_bound(slot_of(mine, tie_of, tally.width), tally.width, ties)
    index_splits(tie_at(mine, tie_of), mine % 256, tally.width)
    prove is_accumulated(
      tally.counts,
      bands.ends,
      bands.earlier,
      tie_at(mine, tie_of),
      slots,
      provinces,
      tally.width,
    )
  }

  bands
}

type Width = Size where it <= 256

// A count that passes 255 starts again, and its position is added to `carries`.
type Tally { counts: List<u8>, carries: List<u32>, ties: Size, provinces: Width, width: Width }
  claim @counts.size == @ties * @width and @provinces <= @width and @width % vector_bytes == 0

fn Tally.new(ties: Size, provinces: Size) -> Tally {
  width = provinces.round_up(vector_bytes)
  Tally { counts: List.filled(ties * width, u8(0)), carries: [], ties, provinces, width }
}

inline fn position(placing: u32, tie_of: [u32], width: Width) -> Size {
  claim result == slot_of(placing, tie_of, width)

  Int(tie_of[cell_of(placing)]) * width + province_of(placing)
}

fn Tally.count(edit self, placings: [u32], tie_of: [u32], _before: ProofOnly<Slots>) {
  proved require @has_counted(_before.all)
  claim @has_counted(_before.all + slots_of(placings, tie_of, @width))

  width = @width
  edit counts = @counts[..]
  for done, placing in placings {
    invariant every slot, count in counts {
      count + 256 * carries_at(@carries, slot)
        == _before.all.count_of(slot) + slots_of(placings[..done], tie_of, width).count_of(slot)
    }

    at = position(placing, tie_of, width)
    counts[at] = counts[at] +% 1
    if counts[at] == 0 { @carries.push(u32(at)) }
  }
}

fn Tally.look_up(self, placings: [u32], tie_of: [u32]) -> List<u8> {
  claim result.size == placings.size and every at, placing in placings {
    @counts.get(slot_of(placing, tie_of, @width)) == result[at]
  }

  placings.map(placing => @counts[position(placing, tie_of, @width)])
}

// Replaces each count with the sum of those above it in its band. Returns the bands' ends and their
// counts.
simd fn Tally.accumulate(edit self, _slots: ProofOnly<Slots>) -> (List<Size>, List<u32>) {
  proved require @has_counted(_slots.all)
  claim every tie in 0..@ties {
    is_accumulated(@counts, result.0, result.1, tie, _slots.all, @provinces, @width)
  }

  @carries.sort_by_int(at => at)
  spec counted = @counts
  var ends = List<Size>(), bands = List.filled(@provinces, u32(0))
  var sums = List.filled(@width, u8(0)), carried: Size = 0

  for tie in 0..@ties {
    invariant @counts.size == counted.size
      and every at in tie * @width..counted.size { @counts[at] == counted[at] }
    invariant sums.size == @width
      and bands.size == (ends.size + 1) * @provinces
      and every end in ends { end <= tie }

    // The carries before `carried` are those of earlier ties, and are in the bands already.
    invariant carried <= @carries.size
      and every i, at in @carries { (at < tie * @width) == (i < carried) }

    // The last band and the sums add up to everyone above this tie.
    invariant every province in 0..@provinces {
      bands[bands.size - @provinces + province] + sums[province]
        == count_above(_slots.all, tie, province, @width)
    }

    invariant every done in 0..tie {
      is_accumulated(@counts, ends, bands, done, _slots.all, @provinces, @width)
    }

    first = tie * @width
    has_wrapped = add_row(edit @counts[first..first + @width], edit sums)
    prove every province in 0..@provinces {
      count_above(_slots.all, tie + 1, province, @width)
        == count_above(_slots.all, tie, province, @width)
          + counted[first + province]
          + 256 * carries_at(@carries, first + province)
    } by {
      histogram.one_more_row(_slots.all, tie, province, @width)
    }

    if has_wrapped or (@carries.get(carried) is some(at) and at < first + @width) {
      // The next band starts after this tie.
      start_band(edit bands, @counts[first..first + @width], sums, @provinces)
      carried = add_carries(edit bands, @provinces, @carries, carried, first, first + @width)
      ends.push(tie + 1)
      sums.fill(0)
    }
  }

  bands.shrink_to_fit()
  (ends, bands)
}

// Adds a row of counts to the bands. `before` and `after` are the sums on each side of the last
// tie.
inline fn start_band(edit bands: List<u32>, before: [u8], after: [u8], provinces: Size) {
  spec size = old bands.size
  proved require provinces <= bands.size and provinces <= before.size and provinces <= after.size
  claim bands.size == size + provinces and (old bands).is_prefix_of(bands)
  claim every province in 0..provinces {
    bands[size + province]
      == bands[size - provinces + province]
        + before[province]
        + (after[province] -% before[province])
  }

  for province in 0..provinces {
    count = after[province] -% before[province]
    bands.push(bands[bands.size - provinces] + before[province] + count)
  }
}

// Adds the carries from `first` up to `end` to the last band. Returns how many have been added in
// all.
inline fn add_carries(
  edit bands: [u32],
  provinces: Size,
  carries: [u32],
  carried: Size,
  first: Size,
  end: Size,
) -> Size {
  spec last = old bands.size - provinces
  proved require provinces <= bands.size and first + provinces <= end and ascend(carries)
  proved require carried <= carries.size
    and every i, at in carries { (at < first) == (i < carried) }
  claim result <= carries.size and every i, at in carries { (at < end) == (i < result) }
  claim every at, count in bands {
    count
      == (old bands)[at] + if at < last { 0 } else { 256 * carries_at(carries, first + at - last) }
  }

  var next = carried
  while carries.get(next) is some(at) and at < end {
    bands[bands.size - provinces + at - first] += 256
    next += 1
  }

  next
}

// Swaps the row's counts for the sums so far, and adds them to the sums. Returns true if a sum
// passed 255, and so wrapped.
inline fn add_row(edit row: [u8], edit sums: [u8]) -> Bool {
  proved require row.size == sums.size and row.size % vector_bytes == 0
  claim every at in 0..row.size { is_added(at, old row, old sums, row, sums, result) }

  var wrapped: u32 = 0
  for first in 0..row.size by vector_bytes {
    mask = add_vector(edit row[first..first + vector_bytes], edit sums[first..first + vector_bytes])
    wrapped |= mask
  }

  wrapped != 0
}

// Returns a mask of the sums that wrapped.
inline fn add_vector(edit counts: [u8], edit sums: [u8]) -> u32 {
  proved require counts.size == vector_bytes and sums.size == vector_bytes
  claim every k in 0..vector_bytes { is_added(k, old counts, old sums, counts, sums, result != 0) }

  var before = [u8(0); vector_bytes], after = [u8(0); vector_bytes]
  for k in 0..vector_bytes { before[k] = sums[k] }
  for k in 0..vector_bytes { after[k] = before[k] +% counts[k] }
  for k in 0..vector_bytes { counts[k] = before[k] }
  for k in 0..vector_bytes { sums[k] = after[k] }
  masks.bitmask_x32(k => after[k] < before[k])
}
