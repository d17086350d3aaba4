// Ranks the candidates in any combination, by listing each with their key. It has three stages.
// 1. Each thread takes a shard of the candidates, and counts them into a private histogram that has
//    a row for each bin of keys and a column for each province.
// 2. The histograms are merged and accumulated, which gives the number in each province who are in
//    earlier bins. A row's sum is that number for the nation.
// 3. The candidates are dealt into their bins. Each thread takes a bin, and subdivides its crowd
//    with finer histograms until only ties remain.
//
// No thread writes to anything that another can see, and the work is divided by the size of the
// input alone, so the number of threads can't matter.
part proofs/listed_ranks

import parallel
import ./block { Scores }
import ./combination { Combination }
import ./digits
import ./formula { Formula }
import ./histogram { Entry, Scale, count_above, have_word }
import ./keys
import ./merit { count_from }
import ./order { Order }
import ./ordering { who }
import ./rank_pairs { RankPairs }
import ./results { Results }
import ./roster { Roster, are_positions }
import ./rules { field_in, field_in_block, from_province, rank }
import ./sheet { Sheet, end_of }
import ./tuning { Tuning }

// A shard's histogram has about this many counts, unless there are more provinces.
const max_counts = 1 << 16

// How many items ahead to start fetching from memory.
const prefetch_distance = 32

// The ranks of the field, and where each block's start.
pub type ListedRanks { pairs: RankPairs, starts: List<Size> }

// Someone in the field, before and after they're ranked. The member is their position in it.
type Competitor = Entry<Home>
data Home { province: u32 }
data Standing { member: u32, national: u32, provincial: u32 }

pub spec fn ListedRanks.are_right(self, sheet: Sheet, combination: Combination) -> Bool {
  field = rules.field(sheet, combination)
  are_starts(@starts, sheet, combination, sheet.blocks.size) and every member, mine in field {
    @pairs.pair(member) == ranks_of(mine, field, sheet, combination)
  }
}

pub spec fn ranks_of(
  mine: Scores,
  field: [Scores],
  sheet: Sheet,
  combination: Combination,
) -> (Int, Int) {
  (
    rank(mine, field, combination),
    rank(mine, from_province(sheet.province_of(mine), field, sheet), combination),
  )
}

pub simd fn ListedRanks.results(self, sheet: Sheet, combination: Combination, at: Size) -> Results {
  proved require @are_right(sheet, combination)
  claim result.are_right(sheet, combination, at)

  block = sheet.blocks[at]
  rows = competing_rows(sheet, combination, at)
  spec (field, own) = (rules.field(sheet, combination), field_in_block(sheet, combination, at))
  proof rules.block_is_in_the_field(sheet, combination, at)
  var national = List.filled(rows.size, u32(0)), provincial = List.filled(rows.size, u32(0))
  start = @starts[at]
  for position in 0..rows.size {
    invariant national.size == rows.size and provincial.size == rows.size
    invariant every done in 0..position {
      (Int(national[done]), Int(provincial[done])) == ranks_of(own[done], field, sheet, combination)
    }

    prove identical(field[start + position], own[position])
    (national[position], provincial[position]) = @pairs.get(start + position)
  }

  totals = combination.total.values(block, rows).map(sum => digits.pack_total(sum))
  Results { ranked: bits_for(rows, block.size), totals, national, provincial }
}

// Returns the rows of a block's part of the field.
fn competing_rows(sheet: Sheet, combination: Combination, at: Size) -> List<u32> {
  require at < sheet.blocks.size
  spec block = sheet.blocks[at]
  spec own = field_in_block(sheet, combination, at)
  claim result.size == own.size and every position, row in result {
    row < block.size and identical(own[position], block.scores(row))
  }

  claim every row in 0..block.size {
    combination.total.covers(block, row) == any each in result { each == row }
  }

  subjects = combination.total.subjects()
  proof rules.sitting_is_competing(block, combination, subjects)
  rows = sheet.blocks[at].who_sat(subjects)
  prove every row in 0..block.size {
    combination.total.covers(block, row)
      == rules.competing_rows(block, combination, block.size).has(row)
  }

  rows
}

inline fn bits_for(rows: [u32], size: Size) -> List<u64> {
  claim result.size == size.ceil_div(64) and every group, bits in result {
    every k in 0..64 {
      has_bit(bits, k) == any row in rows { row == group * 64 + k }
    }
  }

  var groups = List.filled(size.ceil_div(64), u64(0))
  for row in rows { groups[row / 64] |= u64(1) << (row % 64) }

  groups
}

pub fn ListedRanks.new(sheet: Sheet, combination: Combination, tuning: Tuning) -> ListedRanks {
  claim result.are_right(sheet, combination)

  if sheet.blocks.is_empty() {
    return ListedRanks { pairs: RankPairs.new(0, 0), starts: [0] }
  }

  is_long = keys.words(combination, sheet).size > 1
  positions = if is_long { positions_in_file(sheet, combination) } else { [] }
  roster = Roster.new(sheet, combination, :competitors(positions))
  (word, width) = (roster.words[0], sheet.provinces.size)
  scale = Scale.new(0, word.highest, min(max_counts, sheet.size).ceil_div(width))
  ahead = count_ahead(sheet, combination, word.formula, scale, tuning)
  var (crowds, starts) = deal(sheet, combination, word.formula, scale, ahead)
  spec dealt = crowds
  var ranked = List.filled(crowds.size, List<Standing>())
  parallel.each_index(crowds.size, bin => {
    invariant crowds.size == dealt.size
      and ranked.size == dealt.size
      and every each, crowd in dealt {
        if each < bin {
          is_ranked(ranked[each], crowd, sheet, combination)
        } else {
          crowds[each] == crowd
        }
      }

    // Each crowd is freed as it's ranked, so that the standings can use its memory.
    ranked[bin] = rank_bin(replace(edit crowds[bin], []), bin, scale, ahead, tuning.few, roster)
  })

  var pairs = RankPairs.new(starts[sheet.blocks.size], ahead.max() else 0)
  spec field = rules.field(sheet, combination)
  for bin, standings in ranked {
    invariant pairs.size == field.size and every member, mine in field {
      if scale.bin_of(word.formula.exact(mine)) < bin {
        pairs.pair(member) == ranks_of(mine, field, sheet, combination)
      }
    }

    put_all(edit pairs, standings, sheet, combination)
    prove every member, mine in field {
      if scale.bin_of(word.formula.exact(mine)) == bin {
        any standing in standings { standing.member == member }
      }
    } by {
      bin_has_member(dealt[bin], field, word.formula, scale, bin, member)
    }
  }

  ListedRanks { pairs, starts }
}

fn put_all(edit pairs: RankPairs, standings: [Standing], _sheet: Sheet, _combination: Combination) {
  spec field = rules.field(_sheet, _combination)
  proved require pairs.size == field.size and have_ranks(standings, _sheet, _combination)
  claim every member, mine in field {
    pairs.pair(member)
      == if any standing in standings { standing.member == member } {
        ranks_of(mine, field, _sheet, _combination)
      } else {
        (old pairs).pair(member)
      }
  }

  for at, standing in standings {
    invariant pairs.size == field.size and every member, mine in field {
      pairs.pair(member)
        == if any done in 0..at { standings[done].member == member } {
          ranks_of(mine, field, _sheet, _combination)
        } else {
          (old pairs).pair(member)
        }
    }

    if standings.get(at + prefetch_distance) is some(later) { pairs.prefetch(later.member) }
    pairs.put(standing.member, standing.national, standing.provincial)
  }
}

fn positions_in_file(sheet: Sheet, combination: Combination) -> List<u32> {
  spec field = rules.field(sheet, combination)
  claim are_positions(result, field, sheet)

  proof sheet.lists_everyone()
  var positions = List<u32>()
  for at in 0..sheet.blocks.size {
    invariant positions.size == field_in(sheet, combination, 0, at).size
      and are_positions(positions, field, sheet)

    proof rules.block_is_in_the_field(sheet, combination, at)
    for row in competing_rows(sheet, combination, at) {
      positions.push(u32(sheet.firsts[at] + row))
    }
  }

  positions
}

// Returns the key and the province of each candidate in a block's part of the field.
inline fn keys_and_provinces(
  sheet: Sheet,
  combination: Combination,
  key: Formula,
  at: Size,
) -> (List<Int>, List<u32>) {
  spec own = field_in_block(sheet, combination, at)
  claim result.0.size == own.size and result.1.size == own.size and every position, scores in own {
    result.0[position] == key.exact(scores) and result.1[position] == sheet.province_of(scores)
  }

  block = sheet.blocks[at]
  var rows = competing_rows(sheet, combination, at)
  values = key.values(block, rows)
  block.replace_with_provinces(edit rows, sheet.provinces.size)
  (values, rows)
}

// Returns how many from each province are ahead of each bin, and then how many there are.
fn count_ahead(
  sheet: Sheet,
  combination: Combination,
  key: Formula,
  scale: Scale,
  tuning: Tuning,
) -> List<u32> {
  require sheet.provinces.size >= 1
  spec slots = slots_of(rules.field(sheet, combination), sheet, key, scale)
  claim result.size == (scale.bins + 1) * sheet.provinces.size
  claim are_ahead(result, slots, scale.bins, sheet.provinces.size)

  (ranges, width) = (sheet.shards(tuning.shard_size), sheet.provinces.size)
  shards =
    parallel.map(ranges, ((first, end)) => count_shard(sheet, combination, key, scale, first, end))
  var ahead = List.filled((scale.bins + 1) * width, u32(0))
  for done, counts in shards {
    invariant ahead.size == (scale.bins + 1) * width and every slot in 0..scale.bins * width {
      ahead[slot]
        == slots_of(field_in(sheet, combination, 0, end_of(ranges, done)), sheet, key, scale)
          .count_of(slot)
    }

    proof rules.fields_join(sheet, combination, ranges[done].0, ranges[done].1)
    histogram.merge(edit ahead[..counts.size], counts)
  }

  prove every bin in 0..scale.bins {
    every province in 0..width {
      histogram.sum_above(ahead, bin, province, width) == count_above(slots, bin, province, width)
    }
  } by {
    histogram.sums_count_the_items(ahead, slots, bin, province, width)
  }

  histogram.accumulate_columns(edit ahead, scale.bins + 1, width)
  ahead
}

fn count_shard(
  sheet: Sheet,
  combination: Combination,
  key: Formula,
  scale: Scale,
  first: Size,
  end: Size,
) -> List<u32> {
  claim result.size == scale.bins * sheet.provinces.size
  claim histogram.are_counts(
    result,
    slots_of(field_in(sheet, combination, first, end), sheet, key, scale),
  )

  width = sheet.provinces.size
  var counts = List.filled(scale.bins * width, u32(0))
  for at in first..end {
    spec earlier = slots_of(field_in(sheet, combination, first, at), sheet, key, scale)

    invariant counts.size == scale.bins * width and histogram.are_counts(counts, earlier)

    spec own = slots_of(field_in_block(sheet, combination, at), sheet, key, scale)
    (values, provinces) = keys_and_provinces(sheet, combination, key, at)
    for position, value in values {
      invariant counts.size == scale.bins * width and every slot, count in counts {
        count == earlier.count_of(slot) + own[..position].count_of(slot)
      }

      counts[scale.bin(value) * width + provinces[position]] += 1
    }

    prove slots_of(field_in(sheet, combination, first, at + 1), sheet, key, scale) == earlier + own
  }

  counts
}

// Returns each bin's entries, and how many come before each block.
fn deal(
  sheet: Sheet,
  combination: Combination,
  key: Formula,
  scale: Scale,
  ahead: [u32],
) -> (List<List<Competitor>>, List<Size>) {
  spec field = rules.field(sheet, combination)
  claim result.0.size == scale.bins and are_dealt(result.0, field, field.size, sheet, key, scale)
  claim are_starts(result.1, sheet, combination, sheet.blocks.size)

  width = sheet.provinces.size
  var crowds = List.filled_by(scale.bins, bin => {
    room_for(ahead.chunk(bin + 1, width).sum() - ahead.chunk(bin, width).sum())
  })

  var starts: List<Size> = [0], member: u32 = 0
  for at in 0..sheet.blocks.size {
    invariant are_starts(starts, sheet, combination, at) and member == starts[at]
    invariant crowds.size == scale.bins and are_dealt(crowds, field, member, sheet, key, scale)

    proof rules.block_is_in_the_field(sheet, combination, at)
    (values, provinces) = keys_and_provinces(sheet, combination, key, at)
    for position, value in values {
      invariant member == starts[at] + position
      invariant crowds.size == scale.bins and are_dealt(crowds, field, member, sheet, key, scale)

      prove identical(field[member], field_in_block(sheet, combination, at)[position])
      crowds[scale.bin(value)].push(Competitor {
        key: value,
        member,
        detail: Home { province: provinces[position] },
      })

      member += 1
    }

    starts.push(member)
  }

  (crowds, starts)
}

fn room_for(size: Int) -> List<Competitor> {
  claim result.is_empty()

  var crowd = List<Competitor>()
  crowd.reserve_exact(size)
  crowd
}

fn rank_bin(
  take crowd: List<Competitor>,
  bin: Size,
  scale: Scale,
  ahead: [u32],
  few: Size,
  roster: Roster,
) -> List<Standing> {
  spec sheet = roster.sheet
  spec key = roster.words[0].formula
  spec field = rules.field(sheet, roster.combination)
  proved require roster.members is :competitors(_)
    and sheet.provinces.size >= 1
    and bin < scale.bins
  proved require is_bin(crowd, field, field.size, sheet, key, scale, bin)
  proved require every scores in field { scale.bin_of(key.exact(scores)) >= 0 }
  proved require are_ahead(
    ahead,
    slots_of(field, sheet, key, scale),
    scale.bins,
    sheet.provinces.size,
  )
  claim is_ranked(result, old crowd, sheet, roster.combination)

  if crowd.is_empty() { return [] }
  proof roster.is_in_order()
  earlier = ahead.chunk(bin, roster.sheet.provinces.size)
  standings = place(crowd, earlier, few, roster)
  prove every entry in old crowd {
    ranks_in_crowd(entry.member, entry.detail.province, who(old crowd), earlier, roster.order())
      == ranks_of(field[entry.member], field, sheet, roster.combination)
  } by {
    bin_ranks_are_right(old crowd, bin, scale, earlier, roster, entry)
  }

  standings
}

// Works down through one bin, and keeps count of how many are ahead of all who aren't placed yet.
fn place(take crowd: List<Competitor>, ahead: [u32], few: Size, roster: Roster) -> List<Standing> {
  spec order = roster.order()
  proved require order.is_keyed() and have_word(crowd, 0, order)
  claim every was in old crowd {
    any standing in result { standing.member == was.member }
  }

  claim every standing in result {
    any was in old crowd {
      was.member == standing.member
        and standing.ranks()
          == ranks_in_crowd(was.member, was.detail.province, who(old crowd), ahead, order)
    }
  }

  ordering.arrange(edit crowd, few, roster)
  before = ahead.sum(count => Int(count))
  var standings = List<Standing>(), provincial = copy ahead
  standings.reserve_exact(crowd.size)
  var first: Size = 0
  while first < crowd.size {
    invariant first <= crowd.size
      and (first == 0 or first == crowd.size or crowd[first - 1].key != crowd[first].key)
    invariant are_placed(standings, crowd, first, ahead, order)
      and has_counted(provincial, ahead, crowd, first)

    end = ordering.end_of_tie(crowd, first)
    proof tie_has_one_rank(crowd, first, end, ahead, order)
    national = u32(before + first + 1)
    for at in first..end {
      invariant are_placed(standings, crowd, at, ahead, order)

      own = crowd[at]
      standings.push(Standing {
        member: own.member,
        national,
        provincial: provincial[own.detail.province] + 1,
      })
    }

    // Those in a tie aren't ahead of each other, so they're only counted once all are placed.
    for at in first..end { provincial[crowd[at].detail.province] += 1 }

    first = end
  }

  proof {
    ordering.nobody_is_new(old crowd, crowd)
    ordering.nobody_is_new(crowd, old crowd)
    prove every entry in crowd {
      ranks_in_crowd(entry.member, entry.detail.province, who(crowd), ahead, order)
        == ranks_in_crowd(entry.member, entry.detail.province, who(old crowd), ahead, order)
    }
  }

  standings
}
