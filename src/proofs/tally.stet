// What the tally's bytes, carries and bands stand for.
part of tally

// Positions in the histogram, one for each candidate who has been counted.
spec data Slots { all: List<Int> }

spec fn slot_of(placing: u32, tie_of: [u32], width: Int) -> Int {
  tie_at(placing, tie_of) * width + placing % 256
}

spec fn slots_of(placings: [u32], tie_of: [u32], width: Int) -> [Int] {
  placings.map(placing => slot_of(placing, tie_of, width))
}

spec fn carries_at(carries: [u32], slot: Int) -> Int { carries.count(at => at == slot) }

spec fn ascend(carries: [u32]) -> Bool {
  every j in 0..carries.size {
    every i in 0..j { carries[i] <= carries[j] }
  }
}

spec fn Tally.has_counted(self, slots: [Int]) -> Bool {
  every slot, count in @counts {
    count + 256 * carries_at(@carries, slot) == slots.count_of(slot)
  }
}

spec fn is_added(
  at: Int,
  row: [u8],
  sums: [u8],
  new_row: [u8],
  new_sums: [u8],
  has_wrapped: Bool,
) -> Bool {
  0 <= at < min(min(row.size, sums.size), min(new_row.size, new_sums.size))
    and new_row[at] == sums[at]
    and new_sums[at] == sums[at] +% row[at]
    and (has_wrapped or new_sums[at] == sums[at] + row[at])
}

// The tie's bytes and its band's counts add up to those who are above it.
spec fn is_accumulated(
  counts: [u8],
  ends: [Size],
  bands: [u32],
  tie: Int,
  slots: [Int],
  provinces: Int,
  width: Int,
) -> Bool {
  provinces <= width and every band in 0..ends.size + 1 {
    every province in 0..provinces {
      if is_in_band(tie, band, ends) {
        bands.get(band * provinces + province) is some(earlier)
          and counts.get(tie * width + province) is some(in_band)
          and earlier + in_band == count_above(slots, tie, province, width)
      }
    }
  }
}

proof fn slots_count_the_placings(mine: u32, placings: [u32], tie_of: [u32], width: Int) {
  require width >= 1, every placing in placings { placing % 256 < width }
  claim count_above(slots_of(placings, tie_of, width), tie_at(mine, tie_of), mine % 256, width)
    == count_ahead(mine, placings, tie_of)

  if placings.last() is some(last) {
    index_splits(tie_at(last, tie_of), last % 256, width)
    slots_count_the_placings(mine, placings[..placings.size - 1], tie_of, width)
  }
}
