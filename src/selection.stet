// Finds who holds some places in an order of merit, without ranking anyone else. Threads count
// their shards into private histograms, which are merged and accumulated. Only the bins that hold
// one of the places are subdivided.
import parallel
import ./histogram { Entry, Scale }

// Some fully tied candidates, whose number is the tag. Other groups may be tied with them too.
pub type Group = Entry

// A whole tie, and how many candidates are in it or ahead of it.
pub data Tie { member: u32, end: Size }

// Returns the tie that holds each place. The places ascend, from 1 to the number of candidates.
// The groups have the first of `words` words, and `key_of(member, word)` returns the others.
pub fn ties_at(
  shards: [List<Group>],
  places: [Size],
  words: Size,
  key_of: fn(u32, Size) -> Int,
) -> List<Tie> {
  var search = Search { places, words, found: [] }
  if not places.is_empty() { search.descend(shards, 0, 0, key_of) }
  search.found
}

type Search { places: [Size], words: Size, found: List<Tie> }

// Finds the next places, as far as they're in a crowd that has `ahead` candidates ahead of it.
fn Search.descend(
  edit self,
  crowd: [List<Group>],
  word: Size,
  ahead: Size,
  key_of: fn(u32, Size) -> Int,
) {
  (lowest, highest) = key_range(crowd)
  if lowest < highest {
    scale = Scale.new(lowest, highest, min(crowd.sum(shard => shard.size), histogram.max_bins))
    for (start, groups) in deal_wanted(crowd, scale, ahead, @places[@found.size..]) {
      @descend([groups], word, start, key_of)
    }
  } else if word + 1 < @words {
    rekeyed = crowd.map(shard => shard.map(group => {
      Group { ..group, key: key_of(group.member, word + 1) }
    }))

    @descend(rekeyed, word + 1, ahead, key_of)
  } else {
    shard = crowd.first_where(shard => not shard.is_empty()) else panic("someone holds the place")
    tie = Tie { member: shard[0].member, end: ahead + size(crowd) }
    while @places.get(@found.size) is some(place) and place <= tie.end { @found.push(tie) }
  }
}

// Returns the number of candidates.
pub fn size(crowd: [List<Group>]) -> Size { crowd.sum(shard => shard.sum(group => Int(group.tag))) }

fn key_range(crowd: [List<Group>]) -> (Int, Int) {
  var lowest = Int.max_value(), highest = 0
  for shard in crowd {
    for group in shard {
      (lowest, highest) = (min(lowest, group.key), max(highest, group.key))
    }
  }

  (lowest, highest)
}

// For each bin that holds one of the places, returns how many are ahead of it, and its groups.
fn deal_wanted(
  crowd: [List<Group>],
  scale: Scale,
  ahead: Size,
  places: [Size],
) -> List<(Size, List<Group>)> {
  // The extra bin is empty, and so accumulates the whole crowd.
  var earlier = List.filled(scale.bins + 1, u32(0))
  for counts in parallel.map(crowd, shard => count(shard, scale)) {
    histogram.merge(edit earlier[..scale.bins], counts)
  }

  histogram.accumulate(edit earlier, 1)

  var wanted = List<(Size, List<Group>)>(), position_of = List<u16?>.filled(scale.bins, none)
  for place in places {
    bin = earlier.partition_point(count => ahead + count < place) - 1
    if bin == scale.bins { break }
    if position_of[bin] is none {
      position_of[bin] = u16(wanted.size)
      wanted.push((ahead + earlier[bin], []))
    }
  }

  for shard in crowd {
    for group in shard {
      if position_of[scale.bin(group.key)] is some(at) { wanted[at].1.push(group) }
    }
  }

  wanted
}

fn count(shard: [Group], scale: Scale) -> List<u32> {
  var counts = List.filled(scale.bins, u32(0))
  for group in shard { counts[scale.bin(group.key)] += group.tag }
  counts
}
