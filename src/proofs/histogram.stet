// Lemmas about dealing entries into bins, and about the columns of a histogram.
part of histogram

// The bin has its share of the first `done` entries.
spec fn is_dealt<D: Plain + Equal>(
  entries: [Entry<D>],
  scale: Scale,
  done: Int,
  bin: Int,
  end: Int,
  dealt: [Entry<D>],
) -> Bool {
  start = start_of(entries, scale, bin)
  0 <= done <= entries.size
    and start <= end <= dealt.size
    and dealt[start..end] == in_bin(entries[..done], scale, bin)
}

proof fn bins_follow_on<D: Plain + Equal>(
  entries: [Entry<D>],
  scale: Scale,
  bin: Int,
  later: Int,
  done: Int,
) {
  require 0 <= done <= entries.size
  claim start_of(entries, scale, bin + 1)
    == start_of(entries, scale, bin) + in_bin(entries, scale, bin).size
  claim if bin < later {
    start_of(entries, scale, bin + 1) <= start_of(entries, scale, later)
  }

  claim in_bin(entries[..done], scale, bin).size <= in_bin(entries, scale, bin).size

  if entries.size > 0 {
    bins_follow_on(entries[..entries.size - 1], scale, bin, later, min(done, entries.size - 1))
  }
}

proof fn bins_hold_everyone<D: Plain + Equal>(
  entries: [Entry<D>],
  scale: Scale,
  ends: [u32],
  dealt: [Entry<D>],
  count: Int,
) {
  require 0 <= count <= ends.size, dealt.size == entries.size, start_of(entries, scale, 0) == 0
  require every bin, end in ends {
    is_dealt(entries, scale, entries.size, bin, end, dealt)
      and end == start_of(entries, scale, bin + 1)
  }

  spec earlier = entries.filter(entry => scale.bin_of(entry.key) < count)
  claim is_permutation(dealt[..start_of(entries, scale, count)], earlier)

  if count > 0 { bins_hold_everyone(entries, scale, ends, dealt, count - 1) }
}

pub proof fn one_more_row(items: [Int], row: Int, column: Int, width: Int) {
  require row >= 0, 0 <= column < width
  claim count_above(items, 0, column, width) == 0
  claim count_above(items, row + 1, column, width)
    == count_above(items, row, column, width) + items.count_of(row * width + column)

  if items.size > 0 { one_more_row(items[..items.size - 1], row, column, width) }
}

pub proof fn sums_count_the_items(counts: [u32], items: [Int], row: Int, column: Int, width: Int) {
  require row >= 0, 0 <= column < width, row * width <= counts.size
  require every at in 0..row * width { counts[at] == items.count_of(at) }
  claim sum_above(counts, row, column, width) == count_above(items, row, column, width)

  one_more_row(items, max(row - 1, 0), column, width)
  if row > 0 { sums_count_the_items(counts, items, row - 1, column, width) }
}
