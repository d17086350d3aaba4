// Counting candidates into bins by their keys. No key is compared with another.
part proofs/histogram

import ./order { Order }

// This is as fine as a histogram can be while it stays in the fastest cache.
pub const max_bins = 4096

// What's dealt into the bins. `key` is one word of the member's key, as keys.stet explains.
// `detail` is the caller's own record of what else it needs about them, and is only carried along.
pub data Entry<D> { key: Int, member: u32, detail: D }

// The entries have that word of their keys, and are tied in the words before it.
pub spec fn have_word<D: Plain + Equal>(entries: [Entry<D>], word: Int, order: Order) -> Bool {
  0 <= word < order.words and every a in entries {
    a.member < order.size()
      and a.key == order.key(a.member, word)
      and every b in entries { order.agree_before(word, a.member, b.member) }
  }
}

type Shift = Int where 0 <= it < 64

// Divides a range of keys into bins of equal width. Bin 0 has the highest keys, so everyone in an
// earlier bin is strictly ahead.
pub type Scale { highest: Int, shift: Shift, pub readonly bins: Size }

// Makes the bins as narrow as it can. If there are two bins or more, `lowest` and `highest` are in
// different ones.
pub fn Scale.new(lowest: Int, highest: Int, most_bins: Size) -> Scale {
  require 0 <= lowest <= highest, most_bins >= 1

  span = highest - lowest
  shift = (span / most_bins).bit_width()
  Scale { highest, shift, bins: (span >> shift) + 1 }
}

pub inline fn Scale.bin(self, key: Int) -> Int {
  claim result == @bin_of(key)

  (@highest - key) >> @shift
}

pub spec fn Scale.bin_of(self, key: Int) -> Int { (@highest - key) >> @shift }

// Bins never separate equal keys, or put a lower key before a higher one.
pub proof fn earlier_bins_are_ahead(scale: Scale, a: Int, b: Int) {
  claim if scale.bin_of(a) < scale.bin_of(b) { a > b }
}

// Adds one histogram to another.
pub simd fn merge(edit total: [u32], part: [u32]) {
  require total.size == part.size
  claim every at in 0..total.size { total[at] == (old total)[at] + part[at] }

  for at in 0..total.size { total[at] += part[at] }
}

// Replaces each count with the number of candidates in earlier bins.
pub inline fn accumulate(edit counts: [u32]) {
  claim every bin in 0..counts.size { counts[bin] == (old counts)[..bin].sum() }

  var ahead: u32 = 0
  for bin in 0..counts.size { ahead += replace(edit counts[bin], ahead) }
}

// The same, down each column of a histogram that has a row of `width` counts for each bin.
pub inline fn accumulate_columns(edit counts: [u32], rows: Size, width: Size) {
  require counts.size == rows * width
  claim every row in 0..rows {
    every column in 0..width {
      counts[row * width + column] == sum_above(old counts, row, column, width)
    }
  }

  var ahead = List.filled(width, u32(0))
  for row in 0..rows {
    invariant ahead.size == width
      and every column, sum in ahead { sum == sum_above(old counts, row, column, width) }
    invariant every at in row * width..counts.size { counts[at] == (old counts)[at] }

    spec (was, before) = (counts, ahead)
    first = row * width
    for column in 0..width {
      invariant ahead.size == width and every each, sum in ahead {
        sum == before[each] + if each < column { Int(was[first + each]) } else { 0 }
      }

      invariant every at, count in counts {
        count == if first <= at < first + column { before[at - first] } else { was[at] }
      }

      ahead[column] += replace(edit counts[first + column], ahead[column])
    }
  }
}

pub spec fn sum_above(counts: [u32], row: Int, column: Int, width: Int) -> Int {
  range_list(0, row).sum(each => Int(counts.get(each * width + column) else 0))
}

// `counts` says how often each number comes up among the items.
pub spec fn are_counts(counts: [u32], items: [Int]) -> Bool {
  every number, count in counts { count == items.count_of(number) }
}

// The items are positions in a histogram. This is how many are in that column, above that row.
pub spec fn count_above(items: [Int], row: Int, column: Int, width: Int) -> Int {
  require width >= 1

  items.count(item => item >= 0 and item / width < row and item % width == column)
}

// Groups the entries by their bins, and otherwise keeps their order. `ends` starts as zeros, and
// is left with where each bin ends.
pub inline fn deal<D: Plain + Equal>(
  entries: [Entry<D>],
  scale: Scale,
  edit ends: [u32],
  edit dealt: [Entry<D>],
) {
  proved require dealt.size == entries.size and every end in ends { end == 0 }
  claim is_permutation(dealt, entries) and start_of(entries, scale, ends.size) == dealt.size
  claim start_of(entries, scale, 0) == 0 and every bin, end in ends {
    end == start_of(entries, scale, bin + 1)
      and start_of(entries, scale, bin) <= end <= dealt.size
      and every at in start_of(entries, scale, bin)..end { scale.bin_of(dealt[at].key) == bin }
  }

  for done, entry in entries {
    invariant every bin, end in ends { end == in_bin(entries[..done], scale, bin).size }
    invariant every at in 0..done { 0 <= scale.bin_of(entries[at].key) < ends.size }

    ends[scale.bin(entry.key)] += 1
  }

  prove start_of(entries, scale, 0) == 0 and start_of(entries, scale, ends.size) == entries.size
  prove every bin in 0..ends.size + 1 { ends[..bin].sum() == start_of(entries, scale, bin) } by {
    bins_follow_on(entries, scale, bin - 1, bin, 0)
  }

  accumulate(edit ends)
  for done, entry in entries {
    invariant every bin, end in ends { is_dealt(entries, scale, done, bin, end, dealt) }

    spec (own, was, was_ends) = (scale.bin_of(entry.key), dealt, ends)
    edit slot = ends[scale.bin(entry.key)]
    dealt[slot] = entry
    slot += 1
    prove every bin, end in ends { is_dealt(entries, scale, done + 1, bin, end, dealt) } by {
      prove is_dealt(entries, scale, done, bin, was_ends[bin], was)
        and is_dealt(entries, scale, done, own, was_ends[own], was)
      bins_follow_on(entries, scale, bin, own, done + 1)
      bins_follow_on(entries, scale, own, bin, done + 1)
    }
  }

  prove every bin, end in ends { end == start_of(entries, scale, bin + 1) } by {
    bins_follow_on(entries, scale, bin, bin, 0)
  }

  proof bins_hold_everyone(entries, scale, ends, dealt, ends.size)
}

// How many of the entries are in earlier bins.
pub spec fn start_of<D: Plain + Equal>(entries: [Entry<D>], scale: Scale, bin: Int) -> Int {
  claim 0 <= result <= entries.size

  entries.count(entry => scale.bin_of(entry.key) < bin)
}

pub spec fn in_bin<D: Plain + Equal>(entries: [Entry<D>], scale: Scale, bin: Int) -> [Entry<D>] {
  entries.filter(entry => scale.bin_of(entry.key) == bin)
}
