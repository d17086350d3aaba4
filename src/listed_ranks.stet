// Ranks the candidates in any combination, by listing each with their key. It has three stages.
// 1. Each thread takes a shard of the candidates, and counts them into a private histogram that has
//    a row for each bin of keys and a column for each province.
// 2. The histograms are merged and accumulated, which gives the number in each province who are in
//    earlier bins. A row's sum is that number for the nation.
// 3. The candidates are dealt into their bins. Each thread takes a bin, and subdivides its crowd
//    with finer histograms until only ties remain.
//
// No thread writes to anything that another can see, and the work is divided by the size of the
// input alone, so the number of threads can't matter.
import parallel
import ./block { Block }
import ./digits
import ./formula { Formula }
import ./histogram { Entry, Scale }
import ./keys { Word }
import ./marking
import ./ordering
import ./sheet { Sheet }
import ./tile { Column }
import ./tuning { Tuning }

// A shard's histogram has about this many counts, unless there are more provinces.
const max_counts = 1 << 16

// How many items ahead to start fetching from memory.
const prefetch_distance = 32

// Each pair of ranks takes only as many bytes as the largest need.
type Standings { bytes: List<u8>, width: Width, national_bits: Bits, provincial_bits: Bits }
type Width = Size where it <= 8
type Bits = Int where 0 <= it <= 32

fn Standings.new(size: Size, largest_province: u32) -> Standings {
  (national_bits, provincial_bits) = (size.bit_width(), largest_province.bit_width())
  width = (national_bits + provincial_bits).ceil_div(8)
  Standings { bytes: List.filled(size * width + 8, u8(0)), width, national_bits, provincial_bits }
}

// Each pair is put only once.
inline fn Standings.put(edit self, at: u32, national: u32, provincial: u32) {
  bits = u64(national) | (u64(provincial) << @national_bits)
  @bytes.store_le64(at * @width, @bytes.load_le64(at * @width) | bits)
}

inline fn Standings.at(self, at: Size) -> (u32, u32) {
  bits = @bytes.load_le64(at * @width)
  (low_bits(bits, @national_bits), low_bits(bits >> @national_bits, @provincial_bits))
}

inline fn low_bits(bits: u64, count: Bits) -> u32 { u32(bits & ((u64(1) << count) - 1)) }

// The standings of those who aren't excluded, in the order of the file, and where each block's
// start. An entry's member is its position here, and its tag is its province.
pub type ListedRanks { standings: Standings, starts: List<Size> }

pub simd fn ListedRanks.column(self, sheet: Sheet, total: Formula, at: Size) -> Column {
  block = sheet.blocks[at]
  rows = block.who_sat(total.subjects())
  var ranked = List.filled(block.size.ceil_div(64), u64(0))
  var national = List.filled(rows.size, u32(0)), provincial = List.filled(rows.size, u32(0))
  for position, row in rows {
    ranked[row / 64] |= u64(1) << (row % 64)
    (national[position], provincial[position]) = @standings.at(@starts[at] + position)
  }

  totals = total.values(block, rows).map(sum => digits.pack_total(sum))
  Column.new(ranked, totals, national, provincial)
}

pub fn ListedRanks.new(sheet: Sheet, words: [Word], tuning: Tuning) -> ListedRanks {
  if sheet.size == 0 {
    return ListedRanks { standings: Standings.new(0, 0), starts: [0] }
  }

  (key, width) = (words[0].formula, sheet.provinces.size)
  scale = Scale.new(0, words[0].highest, min(max_counts, sheet.size).ceil_div(width))
  ahead = count_ahead(sheet, key, scale, tuning)
  var (crowds, starts) = deal(sheet, key, scale, ahead)
  seated: List<List<u32>> = if words.size == 1 {
    []
  } else {
    sheet.blocks.map(block => block.who_sat(key.subjects()))
  }

  crowds.parallel_each((bin, edit crowd) => {
    place(edit crowd, ahead.chunk(bin, width), words.size, tuning.few, (member, word) => {
      at = starts.partition_point(start => start <= member) - 1
      words[word].formula.value(sheet.blocks[at], seated[at][member - starts[at]])
        else panic("the first word excludes anyone who missed a subject")
    })
  })

  var standings = Standings.new(starts[sheet.blocks.size], ahead.max() else 0)
  for crowd in crowds {
    for at, entry in crowd {
      if crowd.get(at + prefetch_distance) is some(later) {
        standings.bytes.prefetch(later.member * standings.width)
      }

      standings.put(entry.member, u32(entry.key), entry.tag)
    }
  }

  ListedRanks { standings, starts }
}

// Calls `visit` with the key and the province of each candidate in a block who isn't excluded.
inline fn each_key(block: Block, key: Formula, subjects: [Size], visit: fn(Int, u32)) {
  rows = block.who_sat(subjects)
  provinces = block.codes_in(block.province_column())
  for at, value in key.values(block, rows) {
    code = provinces[rows[at]]
    visit(value, if code == marking.odd { block.province(rows[at]) } else { code })
  }
}

// Returns how many from each province are ahead of each bin, and then how many there are.
fn count_ahead(sheet: Sheet, key: Formula, scale: Scale, tuning: Tuning) -> List<u32> {
  (subjects, width) = (key.subjects(), sheet.provinces.size)
  shards = parallel.map(sheet.shards(tuning.shard_size), ((first, end)) => {
    var counts = List.filled(scale.bins * width, u32(0))
    for block in sheet.blocks[first..end] {
      each_key(block, key, subjects, (value, province) => {
        counts[scale.bin(value) * width + province] += 1
      })
    }

    counts
  })

  var ahead = List.filled((scale.bins + 1) * width, u32(0))
  for counts in shards { histogram.merge(edit ahead[..counts.size], counts) }
  histogram.accumulate_columns(edit ahead, width)
  ahead
}

// Returns each bin's entries, and how many come before each block.
fn deal(sheet: Sheet, key: Formula, scale: Scale, ahead: [u32]) -> (List<List<Entry>>, List<Size>) {
  (subjects, width) = (key.subjects(), sheet.provinces.size)
  var crowds = List.filled(scale.bins, List<Entry>())
  for bin, edit crowd in crowds {
    crowd.reserve_exact(ahead.chunk(bin + 1, width).sum() - ahead.chunk(bin, width).sum())
  }

  var starts: List<Size> = [0], member: u32 = 0
  for block in sheet.blocks {
    each_key(block, key, subjects, (value, province) => {
      crowds[scale.bin(value)].push(Entry { key: value, member, tag: province })
      member += 1
    })

    starts.push(member)
  }

  (crowds, starts)
}

// Works down through one bin, and keeps count of how many are ahead of all who aren't placed yet.
// Each entry ends up with its national rank as its key, and its provincial rank as its tag.
fn place(edit crowd: [Entry], ahead: [u32], words: Size, few: Size, key_of: fn(u32, Size) -> Int) {
  if crowd.is_empty() { return }
  var national = ahead.sum(count => Int(count)), provincial = copy ahead, ranks = List<u32>()
  ordering.each_tie(edit crowd, words, few, key_of, (edit tie) => {
    ranks.clear()
    for entry in tie { ranks.push(provincial[entry.tag] + 1) }
    for at, edit entry in tie {
      provincial[entry.tag] += 1
      (entry.key, entry.tag) = (national + 1, ranks[at])
    }

    national += tie.size
  })
}
