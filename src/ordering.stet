// Subdivides a crowd with finer and finer histograms, until only ties remain.
import ./histogram { Entry, Scale }

// Calls `visit` with each set of fully tied entries, from the best down. The entries have the first
// of `words` words of their keys, and `key_of(member, word)` returns the others.
pub inline fn each_tie(
  edit crowd: [Entry],
  words: Size,
  few: Size,
  key_of: fn(u32, Size) -> Int,
  visit: fn(edit [Entry]),
) {
  var dealer = Dealer { few, spare: [], next: [] }
  dealer.arrange(edit crowd)
  if words > 1 { dealer.break_ties(edit crowd, 1, words, key_of) }

  var first: Size = 0
  while first < crowd.size {
    end = end_of_tie(crowd, first)
    visit(edit crowd[first..end])
    first = end
  }
}

inline fn end_of_tie(arranged: [Entry], first: Size) -> Size {
  var end = first + 1
  while end < arranged.size and arranged[end].key == arranged[first].key { end += 1 }
  end
}

// `next` is a stack of histograms, one for each crowd that's being subdivided.
type Dealer { few: Size, spare: List<Entry>, next: List<u32> }

// Puts higher keys first.
fn Dealer.arrange(edit self, edit crowd: [Entry]) {
  if crowd.size <= max(@few, 1) { return arrange_few(edit crowd) }

  var lowest = crowd[0].key, highest = lowest, rises = 0
  for at in 1..crowd.size {
    (lowest, highest) = (min(lowest, crowd[at].key), max(highest, crowd[at].key))
    rises += Int(crowd[at - 1].key < crowd[at].key)
  }

  if rises == 0 { return }
  scale = Scale.new(lowest, highest, min(crowd.size, histogram.max_bins))
  base = @next.size
  @next.grow_by(scale.bins, 0)
  @spare.clear()
  @spare.extend(crowd)
  histogram.deal(@spare, scale, edit @next[base..], edit crowd)

  var first: Size = 0
  for bin in base..base + scale.bins {
    end = @next[bin]
    if end > first + 1 { @arrange(edit crowd[first..end]) }
    first = end
  }

  @next.truncate(base)
}

inline fn arrange_few(edit crowd: [Entry]) {
  for next in 1..crowd.size {
    entry = crowd[next]
    var at = next
    while at > 0 and crowd[at - 1].key < entry.key {
      crowd[at] = crowd[at - 1]
      at -= 1
    }

    crowd[at] = entry
  }
}

// Arranges each tie by its later words. Afterward, two neighbors have the same key only if they're
// fully tied.
fn Dealer.break_ties(
  edit self,
  edit arranged: [Entry],
  word: Size,
  words: Size,
  key_of: fn(u32, Size) -> Int,
) {
  var first: Size = 0, number = 0
  while first < arranged.size {
    end = end_of_tie(arranged, first)
    edit tie = arranged[first..end]
    if tie.size > 1 {
      for edit entry in tie { entry.key = key_of(entry.member, word) }
      @arrange(edit tie)
      if word + 1 < words { @break_ties(edit tie, word + 1, words, key_of) }
    }

    var last_key = -1
    for edit entry in tie {
      number += Int(entry.key != last_key)
      last_key = replace(edit entry.key, number)
    }

    first = end
  }
}

type Small = u8 where it < 4

test "ties come whole, from the best down" (keys: List<[Small; 3]>, few: Small, shift: u8) {
  var crowd = List.filled_by(keys.size, at => {
    Entry { key: Int(keys[at][0]) << (at % 2 * shift % 60), member: u32(at), tag: 0 }
  })

  merits = crowd.map(entry => (entry.key, keys[entry.member][1], keys[entry.member][2]))
  var ties = List<List<(Int, Small, Small)>>()
  each_tie(
    edit crowd,
    3,
    few,
    (member, word) => keys[member][word],
    (edit tie) => { ties.push(tie.map(entry => merits[entry.member])) },
  )

  expect ties == merits.sorted().reversed().chunks_by(merit => merit).map(tie => tie.list())
}
