// Subdivides a crowd with finer and finer histograms, until only ties remain.
part proofs/ordering

import ./histogram { Entry, Scale, have_word, start_of }
import ./order { Keyed, Order }

// The entries without their keys.
pub spec fn who<D: Plain + Equal>(entries: [Entry<D>]) -> [(u32, D)] {
  entries.map(entry => (entry.member, entry.detail))
}

// They go from the best down, and two neighbors have the same key exactly if they're fully tied.
pub spec fn is_arranged<D: Plain + Equal>(entries: [Entry<D>], order: Order) -> Bool {
  (every j in 0..entries.size {
    every i in 0..j {
      order.merit(entries[i].member) >= order.merit(entries[j].member)
    }
  })
    and every at in 1..entries.size {
      (entries[at - 1].key == entries[at].key)
        == (order.merit(entries[at - 1].member) == order.merit(entries[at].member))
    }
}

// Puts the best first. The entries come with the first words of their keys. If keys have more
// words, each `key` is then only good for `end_of_tie`: neighbors have the same one just if they're
// tied.
pub inline fn arrange<D: Plain + Equal>(edit crowd: [Entry<D>], few: Size, keyed: any Keyed) {
  spec order = keyed.order()
  proved require order.is_keyed() and have_word(crowd, 0, order)
  claim is_arranged(crowd, order) and is_permutation(who(crowd), who(old crowd))
  claim if order.words == 1 { have_word(crowd, 0, order) and descend(crowd) }

  var dealer = Dealer<D> { few, spare: [], next: [] }
  dealer.arrange(edit crowd)
  if keyed.word_count() > 1 { _ = dealer.break_ties(edit crowd, 0, 0, keyed) }
}

// Returns where the run of equal keys that starts at `first` ends.
pub inline fn end_of_tie<D: Plain + Equal>(arranged: [Entry<D>], first: Size) -> Size {
  require first < arranged.size
  claim first < result <= arranged.size
  claim every at in first..result { arranged[at].key == arranged[first].key }
  claim result == arranged.size or arranged[result].key != arranged[first].key

  var end = first + 1
  while end < arranged.size and arranged[end].key == arranged[first].key { end += 1 }
  end
}

pub spec fn descend<D: Plain + Equal>(entries: [Entry<D>]) -> Bool {
  every j in 0..entries.size {
    every i in 0..j { entries[i].key >= entries[j].key }
  }
}

// `next` is a stack of histograms, one for each crowd that's being subdivided.
type Dealer<D: Plain + Equal> { few: Size, spare: List<Entry<D>>, next: List<u32> }

// Puts higher keys first.
fn Dealer.arrange(edit self, edit crowd: [Entry<D>]) {
  claim descend(crowd) and is_permutation(crowd, old crowd)
  claim @next == old @next

  if crowd.size <= max(@few, 1) { return arrange_few(edit crowd) }

  var lowest = crowd[0].key, highest = lowest, rises = 0
  for at in 1..crowd.size {
    (lowest, highest) = (min(lowest, crowd[at].key), max(highest, crowd[at].key))
    rises += Int(crowd[at - 1].key < crowd[at].key)
  }

  if rises == 0 { return }
  scale = Scale.new(lowest, highest, min(crowd.size, histogram.max_bins))
  base = @next.size
  @next.grow_by(scale.bins, 0)
  @spare.clear()
  @spare.extend(crowd)
  histogram.deal(@spare, scale, edit @next[base..], edit crowd)

  spec (dealt, stack) = (crowd, @next)
  var first: Size = 0
  for bin in 0..scale.bins {
    invariant @next == stack and first == start_of(old crowd, scale, bin)
    invariant crowd[first..] == dealt[first..] and is_permutation(crowd, dealt)

    // The earlier bins are done, and have only higher keys than those that are left.
    invariant descend(crowd[..first]) and every at in 0..first { scale.bin_of(crowd[at].key) < bin }

    end = @next[base + bin]
    spec was = crowd
    if end > first + 1 { @arrange(edit crowd[first..end]) }
    proof bin_is_arranged(was, crowd, first, end, scale, bin)
    first = end
  }

  @next.truncate(base)
}

inline fn arrange_few<D: Plain + Equal>(edit crowd: [Entry<D>]) {
  claim descend(crowd) and is_permutation(crowd, old crowd)

  for next in 1..crowd.size {
    invariant descend(crowd[..min(next, crowd.size)]) and is_permutation(crowd, old crowd)

    entry = crowd[next]
    var at = next
    while at > 0 and crowd[at - 1].key < entry.key {
      invariant 0 <= at <= next and is_permutation(crowd.with_item_at(at, entry), old crowd)

      // Apart from the gap at `at`, the keys are in order.
      invariant every j in 0..next + 1 {
        every i in 0..j { i == at or j == at or crowd[i].key >= crowd[j].key }
      }

      crowd[at] = crowd[at - 1]
      at -= 1
    }

    crowd[at] = entry
  }
}

// Takes entries that are in the order of that word of their keys, and arranges each tie by the
// later words. The full ties get keys from `last + 1` up. Returns the last of those.
fn Dealer.break_ties(
  edit self,
  edit crowd: [Entry<D>],
  word: Size,
  last: Int,
  keyed: any Keyed,
) -> Int {
  spec order = keyed.order()
  proved require order.is_keyed() and have_word(crowd, word, order) and descend(crowd)
  claim is_arranged(crowd, order) and is_permutation(who(crowd), who(old crowd))
  claim crowd.is_empty() or (crowd[0].key == last + 1 and crowd[crowd.size - 1].key == result)

  spec sorted = crowd
  var first: Size = 0, number = last
  while first < crowd.size {
    // The ties before `first` are done.
    invariant is_arranged(crowd[..first], order)
    invariant if first == 0 {
      number == last
    } else {
      crowd[0].key == last + 1 and crowd[first - 1].key == number
    }

    end = end_of_tie(crowd, first)
    spec was = crowd
    proof run_is_tied_so_far(sorted, was, first, end, word, order)
    number = @break_tie(edit crowd[first..end], word + 1, number, keyed)
    proof tie_is_in_place(was, crowd, first, end, order)
    first = end
  }

  number
}

// The same, for entries that are all tied before that word.
fn Dealer.break_tie(
  edit self,
  edit tie: [Entry<D>],
  word: Size,
  last: Int,
  keyed: any Keyed,
) -> Int {
  spec order = keyed.order()
  proved require order.is_keyed()
    and word <= order.words
    and tie.size > 0
    and are_tied_before(tie, word, order)
  claim is_arranged(tie, order) and is_permutation(who(tie), who(old tie))
  claim tie[0].key == last + 1 and tie[tie.size - 1].key == result

  if tie.size == 1 or word == keyed.word_count() {
    // With no word left, the tie is a full one. Without this step, the proof takes a long search.
    proof if tie.size > 1 { no_word_is_left(tie, order) }
    for at in 0..tie.size { tie[at].key = last + 1 }

    // Only the keys have changed. This step also keeps the search short.
    prove who(tie) == who(old tie)
    return last + 1
  }

  for at in 0..tie.size { tie[at].key = keyed.key(tie[at].member, word) }

  prove who(tie) == who(old tie)
  @arrange(edit tie)
  @break_ties(edit tie, word, last, keyed)
}
