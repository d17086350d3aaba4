// Ranks the candidates in any combination, by listing each with their key. It has three stages.
// 1. Each thread takes a shard of the candidates, and counts them into a private histogram that has
//    a row for each bin of keys and a column for each province.
// 2. The histograms are merged and accumulated, which gives the number in each province who are in
//    earlier bins. A row's sum is that number for the nation.
// 3. Each thread takes a bin, and subdivides its crowd with finer histograms until only ties
//    remain.
//
// No thread writes to anything that another can see, and the work is divided by the size of the
// input alone, so the number of threads can't matter.
import parallel
import ./block { Block }
import ./digits
import ./formula { Formula }
import ./histogram { Bins, Entry, Scale }
import ./keys { Word }
import ./ordering
import ./sheet { Sheet }
import ./tile { Column }
import ./tuning { Tuning }

// How many items ahead to start fetching from memory.
const prefetch_distance = 32

data Standing { national: u32, provincial: u32 }

// The standings of those who aren't excluded, in the order of the file, and where each block's
// start. An entry's member is its position here, and its tag is its province.
pub type ListedRanks { standings: List<Standing>, starts: List<Size> }

pub simd fn ListedRanks.column(self, sheet: Sheet, total: Formula, at: Size) -> Column {
  rows = sheet.blocks[at].who_sat(total.subjects())
  totals = total.values(sheet.blocks[at], rows)
  standings = @standings[@starts[at]..@starts[at + 1]]
  var ranked = List.filled(sheet.blocks[at].size.ceil_div(64), u64(0))
  for row in rows { ranked[row / 64] |= u64(1) << (row % 64) }
  Column.new(
    ranked,
    totals.map(sum => digits.pack_total(sum)),
    standings.map(standing => standing.national),
    standings.map(standing => standing.provincial),
  )
}

type Shard { counts: List<u32>, bins: Bins }

pub fn ListedRanks.new(sheet: Sheet, words: [Word], tuning: Tuning) -> ListedRanks {
  subjects = words[0].formula.subjects()
  seated = parallel.map(sheet.blocks, block => block.who_sat(subjects))
  var starts: List<Size> = [0]
  for at, rows in seated { starts.push(starts[at] + rows.size) }
  size = starts[seated.size]
  if size == 0 { return ListedRanks { standings: [], starts } }

  // A shard's histogram has about as many counts as the shard has candidates.
  width = sheet.provinces.size
  scale = Scale.new(0, words[0].highest, min(tuning.shard_size, sheet.size).ceil_div(width))
  shards = parallel.map(sheet.shards(tuning.shard_size), ((first, end)) => {
    var entries = List<Entry>()
    entries.reserve_exact(starts[end] - starts[first])
    for at in first..end {
      list_block(sheet.blocks[at], seated[at], words[0].formula, starts[at], edit entries)
    }

    Shard.count(entries, scale, width)
  })

  var ahead = List.filled(scale.bins * width, u32(0))
  for shard in shards { histogram.merge(edit ahead, shard.counts) }
  histogram.accumulate(edit ahead, width)

  crowds = parallel.filled_by(scale.bins, bin => {
    var crowd = List<Entry>()
    crowd.reserve_exact(shards.sum(shard => shard.bins.at(bin).size))
    for shard in shards { crowd.extend(shard.bins.at(bin)) }
    place(crowd, ahead.chunk(bin, width), words.size, tuning.few, (member, word) => {
      at = starts.partition_point(start => start <= member) - 1
      words[word].formula.value(sheet.blocks[at], seated[at][member - starts[at]])
        else panic("the first word excludes anyone who missed a subject")
    })
  })

  var standings = List.filled(size, Standing { national: 0, provincial: 0 })
  for placed in crowds {
    for at, (member, standing) in placed {
      if placed.get(at + prefetch_distance) is some((later, _)) { standings.prefetch(later) }
      standings[member] = standing
    }
  }

  ListedRanks { standings, starts }
}

fn list_block(block: Block, rows: [u32], key: Formula, start: Size, edit entries: List<Entry>) {
  for at, value in key.values(block, rows) {
    entries.push(Entry { key: value, member: u32(start + at), tag: block.province(rows[at]) })
  }
}

fn Shard.count(entries: [Entry], scale: Scale, width: Size) -> Shard {
  var counts = List.filled(scale.bins * width, u32(0))
  for entry in entries { counts[scale.bin(entry.key) * width + entry.tag] += 1 }
  Shard { counts, bins: Bins.deal(entries, scale) }
}

// Works down through one bin, and keeps count of how many are ahead of all who aren't placed yet.
fn place(
  take entries: List<Entry>,
  ahead: [u32],
  words: Size,
  few: Size,
  key_of: fn(u32, Size) -> Int,
) -> List<(u32, Standing)> {
  var crowd = entries, national = u32(ahead.sum()), provincial = copy ahead
  var placed = List<(u32, Standing)>()
  placed.reserve_exact(crowd.size)
  ordering.each_tie(edit crowd, words, few, key_of, tie => {
    for entry in tie {
      standing = Standing { national: national + 1, provincial: provincial[entry.tag] + 1 }
      placed.push((entry.member, standing))
    }

    national += u32(tie.size)
    for entry in tie { provincial[entry.tag] += 1 }
  })

  placed
}
