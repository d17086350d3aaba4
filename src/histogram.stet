// Counting candidates into bins by their keys. No key is compared with another.
import ./order { Order }

// This is as fine as a histogram can be while it stays in the fastest cache.
pub const max_bins = 4096

// `key` is one word of a key. `member` says whose it is, and `tag` is one more fact about them.
pub data Entry { key: Int, member: u32, tag: u32 }

// The entries have that word of their keys, and are tied in the words before it.
pub spec fn have_word(entries: [Entry], word: Int, order: Order) -> Bool {
  0 <= word < order.words and every a in entries {
    a.member < order.size()
      and a.key == order.key(a.member, word)
      and every b in entries { order.agree_before(word, a.member, b.member) }
  }
}

type Shift = Int where 0 <= it < 64

// Divides a range of keys into bins of equal width. Bin 0 has the highest keys, so everyone in an
// earlier bin is strictly ahead.
pub type Scale { highest: Int, shift: Shift, pub readonly bins: Size }

// Makes the bins as narrow as it can. If there are two bins or more, `lowest` and `highest` are in
// different ones.
pub fn Scale.new(lowest: Int, highest: Int, most_bins: Size) -> Scale {
  require 0 <= lowest <= highest, most_bins >= 1

  span = highest - lowest
  shift = (span / most_bins).bit_width()
  Scale { highest, shift, bins: (span >> shift) + 1 }
}

pub inline fn Scale.bin(self, key: Int) -> Int {
  claim result == @bin_of(key)

  (@highest - key) >> @shift
}

pub spec fn Scale.bin_of(self, key: Int) -> Int { (@highest - key) >> @shift }

// Bins never separate equal keys, or put a lower key before a higher one.
pub proof fn earlier_bins_are_ahead(scale: Scale, a: Int, b: Int) {
  claim if scale.bin_of(a) < scale.bin_of(b) { a > b }
}

// Adds one histogram to another.
pub simd fn merge(edit total: [u32], part: [u32]) {
  require total.size == part.size
  claim every at in 0..total.size { total[at] == (old total)[at] + part[at] }

  for at in 0..total.size { total[at] += part[at] }
}

// Replaces each count with the number of candidates in earlier bins.
pub inline fn accumulate(edit counts: [u32]) {
  claim every bin in 0..counts.size { counts[bin] == (old counts)[..bin].sum() }

  var ahead: u32 = 0
  for bin in 0..counts.size {
    invariant ahead == (old counts)[..bin].sum()

    ahead += replace(edit counts[bin], ahead)
  }
}

// The same, down each column of a histogram that has a row of `width` counts for each bin.
pub inline fn accumulate_columns(edit counts: [u32], width: Size) {
  require width >= 1

  for column in 0..width {
    var ahead: u32 = 0
    for at in column..counts.size by width { ahead += replace(edit counts[at], ahead) }
  }
}

// Groups the entries by their bins, and otherwise keeps their order. `ends` starts as zeros, and
// is left with where each bin ends.
pub inline fn deal(entries: [Entry], scale: Scale, edit ends: [u32], edit dealt: [Entry]) {
  for entry in entries { ends[scale.bin(entry.key)] += 1 }
  accumulate(edit ends)
  for entry in entries {
    edit slot = ends[scale.bin(entry.key)]
    dealt[slot] = entry
    slot += 1
  }
}
