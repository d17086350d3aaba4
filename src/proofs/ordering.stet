// The lemmas that put arranged pieces of a crowd together.
part of ordering

// Only the entries from `first` up to `end` differ.
spec fn differ_within<D: Plain + Equal>(
  was: [Entry<D>],
  now: [Entry<D>],
  first: Int,
  end: Int,
) -> Bool {
  0 <= first <= end <= was.size
    and now.size == was.size
    and now[..first] == was[..first]
    and now[end..] == was[end..]
}

proof fn bin_is_arranged<D: Plain + Equal>(
  was: [Entry<D>],
  now: [Entry<D>],
  first: Int,
  end: Int,
  scale: Scale,
  bin: Int,
) {
  require differ_within(was, now, first, end)
  require descend(now[first..end]),
    is_permutation(now[first..end], was[first..end]),
    descend(was[..first])
  require every at in 0..first { scale.bin_of(was[at].key) < bin }
  require every at in first..end { scale.bin_of(was[at].key) == bin }
  claim is_permutation(now, was) and descend(now[..end])
  claim every at in 0..end { scale.bin_of(now[at].key) <= bin }
}

spec fn are_tied_before<D: Plain + Equal>(entries: [Entry<D>], word: Int, order: Order) -> Bool {
  every a in entries {
    a.member < order.size() and every b in entries { order.agree_before(word, a.member, b.member) }
  }
}

proof fn no_word_is_left<D: Plain + Equal>(tie: [Entry<D>], order: Order) {
  require order.is_keyed(), are_tied_before(tie, order.words, order)
  claim every a in tie {
    every b in tie { order.merit(a.member) == order.merit(b.member) }
  }
}

spec fn is_ahead_of_rest<D: Plain + Equal>(crowd: [Entry<D>], end: Int, order: Order) -> Bool {
  0 <= end <= crowd.size and every j in end..crowd.size {
    every i in 0..end { order.merit(crowd[i].member) > order.merit(crowd[j].member) }
  }
}

proof fn run_is_tied_so_far<D: Plain + Equal>(
  sorted: [Entry<D>],
  crowd: [Entry<D>],
  first: Int,
  end: Int,
  word: Int,
  order: Order,
) {
  require order.is_keyed(), have_word(sorted, word, order), descend(sorted)
  require 0 <= first < end <= crowd.size,
    crowd.size == sorted.size,
    crowd[first..] == sorted[first..]
  require every at in first..end { crowd[at].key == crowd[first].key }
  require end == crowd.size or crowd[end].key != crowd[first].key
  require is_ahead_of_rest(crowd, first, order)
  claim are_tied_before(crowd[first..end], word + 1, order) and is_ahead_of_rest(crowd, end, order)
}

// Everyone in `now` is somewhere in `was`.
pub proof fn nobody_is_new<D: Plain + Equal>(was: [Entry<D>], now: [Entry<D>]) {
  require is_permutation(who(now), who(was))
  claim now.size == was.size
  claim every entry in now {
    any earlier in was {
      earlier.member == entry.member and earlier.detail == entry.detail
    }
  }
}

proof fn tie_is_in_place<D: Plain + Equal>(
  was: [Entry<D>],
  now: [Entry<D>],
  first: Int,
  end: Int,
  order: Order,
) {
  require first < end, differ_within(was, now, first, end)
  require is_arranged(was[..first], order), is_arranged(now[first..end], order)
  require is_permutation(who(now[first..end]), who(was[first..end]))
  require is_ahead_of_rest(was, first, order), is_ahead_of_rest(was, end, order)
  require first == 0 or now[first].key != was[first - 1].key
  claim is_permutation(who(now), who(was))
  claim is_arranged(now[..end], order) and is_ahead_of_rest(now, end, order)

  prove who(now) == who(now[..first]) + who(now[first..end]) + who(now[end..])
  prove who(was) == who(was[..first]) + who(was[first..end]) + who(was[end..])

  nobody_is_new(was[first..end], now[first..end])
}

// A run of equal keys is a whole tie.
pub proof fn run_is_a_tie<D: Plain + Equal>(
  arranged: [Entry<D>],
  first: Int,
  end: Int,
  order: Order,
) {
  require is_arranged(arranged, order), 0 <= first < end <= arranged.size
  require first == 0 or arranged[first - 1].key != arranged[first].key
  require every at in first..end { arranged[at].key == arranged[first].key }
  require end == arranged.size or arranged[end].key != arranged[first].key

  spec merit = order.merit(arranged[first].member)
  claim every at, entry in arranged {
    (order.merit(entry.member) > merit) == (at < first)
      and (order.merit(entry.member) < merit) == (at >= end)
  }
}
