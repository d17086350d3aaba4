// What a bin holds, and the lemmas that carry a tie from a bin up to its whole crowd.
part of selection

spec fn before_bin(groups: [Group], scale: Scale, bin: Int) -> Int {
  groups.sum(group => if scale.bin_of(group.key) < bin { Int(group.detail.headcount) } else { 0 })
}

spec fn count_in_bin(groups: [Group], scale: Scale, bin: Int) -> Int {
  groups.sum(group => if scale.bin_of(group.key) == bin { Int(group.detail.headcount) } else { 0 })
}

spec fn Bin.end(self) -> Int { @ahead + headcount(@groups) }

spec fn Bin.is_from(self, all: [Group], scale: Scale, ahead: Int) -> Bool {
  @ahead == ahead + before_bin(all, scale, @number) and @groups == in_bin(all, scale, @number)
}

// Everyone in an earlier bin is ahead of a tie, and everyone in a later one is behind it.
proof fn holds_in_crowd(
  tie: Tie,
  place: Int,
  bin: Bin,
  all: [Group],
  scale: Scale,
  ahead: Int,
  word: Int,
  order: Order,
) {
  require order.is_keyed(), have_word(all, word, order), bin.is_from(all, scale, ahead)
  require tie.holds(place, bin.groups, bin.ahead, order)
  claim tie.holds(place, all, ahead, order)

  merit = order.merit(tie.member)
  if bin.groups.first_where(group => group.member == tie.member) is some(own) {
    prove all.has(own) and scale.bin_of(own.key) == bin.number
    prove every group in all {
      (scale.bin_of(group.key) >= bin.number or order.merit(group.member) > merit)
        and (scale.bin_of(group.key) <= bin.number or order.merit(group.member) < merit)
    } by {
      order.compare(word, group.member, own.member)
    }

    count_splits_at_bin(all, scale, bin.number, merit, order)
    count_splits_at_bin(all, scale, bin.number, merit + 1, order)
  }
}

proof fn count_splits_at_bin(all: [Group], scale: Scale, bin: Int, merit: Int, order: Order) {
  require every group in all {
    (scale.bin_of(group.key) >= bin or order.merit(group.member) >= merit)
      and (scale.bin_of(group.key) <= bin or order.merit(group.member) < merit)
  }

  claim at_least(all, merit, order)
    == before_bin(all, scale, bin) + at_least(in_bin(all, scale, bin), merit, order)

  if all.size > 0 {
    count_splits_at_bin(all[..all.size - 1], scale, bin, merit, order)
  }
}

spec fn have_same_members(a: [Group], b: [Group]) -> Bool {
  a.size == b.size and every at in 0..a.size {
    a[at].member == b[at].member and a[at].detail.headcount == b[at].detail.headcount
  }
}

proof fn rekeying_keeps_members(
  crowd: [List<Group>],
  rekeyed: [List<Group>],
  word: Int,
  order: Order,
) {
  require rekeyed.size == crowd.size
  require every at in 0..crowd.size { have_same_members(crowd[at], rekeyed[at]) }
  require every shard in rekeyed {
    every group in shard { group.key == order.key(group.member, word) }
  }

  claim have_same_members(joined(crowd), joined(rekeyed))
  claim every group in joined(rekeyed) { group.key == order.key(group.member, word) }

  if crowd.size > 0 {
    rekeying_keeps_members(crowd[..crowd.size - 1], rekeyed[..crowd.size - 1], word, order)
  }
}
