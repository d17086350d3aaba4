// Ranks the candidates in one combination, in three stages.
// 1. Each thread takes a shard of the candidates, and counts them into a private histogram that has
//    a row for each bin of keys and a column for each province.
// 2. The histograms are merged and accumulated, which gives the number in each province who are in
//    earlier bins. A row's sum is that number for the nation.
// 3. Each thread takes a bin, and subdivides its crowd with finer histograms until only ties
//    remain.
//
// No thread writes to anything that another can see, and the work is divided by the size of the
// input alone, so the number of threads can't matter.
import parallel
import ./combination { Combination }
import ./histogram { Bins, Entry, Scale }
import ./keys { Word }
import ./sheet { Sheet }
import ./tuning { Tuning }

// How many items ahead to start fetching from memory.
const prefetch_distance = 32

pub type Rank = u32 where it >= 1
pub data Standing { national: Rank, provincial: Rank }

// Every candidate's standing. A `Standing?` would take half as much room again, so the two ranks
// are kept as plain numbers, which are 0 for a candidate who is excluded.
pub type Standings { ranks: List<(u32, u32)> }

// Returns none for a candidate who is excluded.
pub inline fn Standings.of(self, candidate: Size) -> Standing? {
  (national, provincial) = @ranks[candidate]
  if national == 0 { none } else { Standing { national, provincial } }
}

type Shard { counts: List<u32>, bins: Bins }

pub fn rank(sheet: Sheet, combination: Combination, tuning: Tuning = Tuning {}) -> Standings {
  if sheet.size == 0 { return Standings { ranks: [] } }

  words = keys.words(combination, sheet)
  width = sheet.provinces.size
  shard_size = min(tuning.shard_size, sheet.size)

  // A shard's histogram has about as many counts as the shard has candidates.
  scale = Scale.new(0, words[0].highest, shard_size.ceil_div(width))
  shards = parallel.map(sheet.shards(shard_size), ((first, end)) => {
    Shard.count(sheet, words[0], scale, first, end)
  })

  var ahead = List.filled(scale.bins * width, u32(0))
  for shard in shards { histogram.merge(edit ahead, shard.counts) }
  histogram.accumulate(edit ahead, width)

  crowds = parallel.filled_by(scale.bins, bin => {
    var crowd = List<Entry>()
    for shard in shards { crowd.extend(shard.bins.at(bin)) }
    var tally = Tally.new(ahead.chunk(bin, width), crowd.size, tuning.few)
    tally.place(crowd, words[1..], sheet)
    tally.placed
  })

  var ranks = List.filled(sheet.size, (u32(0), u32(0)))
  for placed in crowds {
    for at, (candidate, standing) in placed {
      if placed.get(at + prefetch_distance) is some((later, _)) { ranks.prefetch(later) }
      ranks[candidate] = (standing.national, standing.provincial)
    }
  }

  Standings { ranks }
}

fn Shard.count(sheet: Sheet, word: Word, scale: Scale, first: Size, end: Size) -> Shard {
  width = sheet.provinces.size
  var counts = List.filled(scale.bins * width, u32(0)), entries = List<Entry>()
  for at in first..end {
    block = sheet.blocks[at]
    rows = block.who_sat(word.formula.subjects())
    for position, key in word.formula.values(block, rows) {
      province = block.province(rows[position])
      counts[scale.bin(key) * width + province] += 1
      entries.push(Entry { key, candidate: u32(sheet.firsts[at] + rows[position]), province })
    }
  }

  Shard { counts, bins: Bins.deal(entries, scale) }
}

// Works down through one bin, from its best candidates to its worst, and keeps count of how many
// are ahead of all those who aren't placed yet.
type Tally { national: u32, provincial: List<u32>, placed: List<(u32, Standing)>, few: Size }

fn Tally.new(ahead: [u32], crowd_size: Size, few: Size) -> Tally {
  var placed = List<(u32, Standing)>()
  placed.reserve(crowd_size)
  Tally { national: u32(ahead.sum()), provincial: copy ahead, placed, few }
}

// Places a crowd that's ahead of everyone else who is left. `later` has the words of their keys
// that come after the one in their entries.
fn Tally.place(edit self, crowd: [Entry], later: [Word], sheet: Sheet) {
  if crowd.size <= 1 { return @place_tied(crowd) }
  if crowd.size <= @few and later.is_empty() { return @place_few(crowd) }

  var lowest = crowd[0].key, highest = lowest
  for entry in crowd {
    (lowest, highest) = (min(lowest, entry.key), max(highest, entry.key))
  }

  if lowest < highest {
    scale = Scale.new(lowest, highest, crowd.size)
    bins = Bins.deal(crowd, scale)
    for bin in 0..scale.bins {
      part = bins.at(bin)
      if not part.is_empty() { @place(part, later, sheet) }
    }
  } else if later.is_empty() {
    @place_tied(crowd)
  } else {
    @place(crowd.map(entry => with_key(entry, later[0], sheet)), later[1..], sheet)
  }
}

fn with_key(entry: Entry, word: Word, sheet: Sheet) -> Entry {
  seat = sheet.seat(entry.candidate)
  key = word.formula.value(sheet.blocks[seat.block], seat.row)
    else panic("the first word excludes anyone who missed a subject")
  Entry { ..entry, key }
}

fn Tally.place_tied(edit self, crowd: [Entry]) {
  for entry in crowd { @record(entry, 0, 0) }
  @pass(crowd)
}

fn Tally.place_few(edit self, crowd: [Entry]) {
  for entry in crowd {
    var national: u32 = 0, provincial: u32 = 0
    for other in crowd {
      is_ahead = other.key > entry.key
      national += u32(is_ahead)
      provincial += u32(is_ahead & (other.province == entry.province))
    }

    @record(entry, national, provincial)
  }

  @pass(crowd)
}

// The counts are of those in the entry's own crowd who are strictly ahead of it.
inline fn Tally.record(edit self, entry: Entry, national: u32, provincial: u32) {
  standing = Standing {
    national: 1 + @national + national,
    provincial: 1 + @provincial[entry.province] + provincial,
  }

  @placed.push((entry.candidate, standing))
}

inline fn Tally.pass(edit self, crowd: [Entry]) {
  @national += u32(crowd.size)
  for entry in crowd { @provincial[entry.province] += 1 }
}
