// Finds who holds some places in an order of merit, without ranking anyone else. Threads count
// their shards into private histograms, which are merged and accumulated. Only the bins that hold
// one of the places are subdivided.
part proofs/selection

import parallel
import ./histogram { Entry, Scale, have_word, in_bin }
import ./order { Keyed, Order }

// Some fully tied candidates. Other groups may be tied with them too.
pub type Group = Entry<GroupSize>
pub data GroupSize { headcount: u32 }

pub inline fn new_group(key: Int, member: u32, size: u32) -> Group {
  Group { key, member, detail: GroupSize { headcount: size } }
}

// A whole tie, and how many candidates are in it or ahead of it.
pub data Tie { member: u32, end: Size }

pub spec fn joined(shards: [List<Group>]) -> [Group] { shards.flat_map(shard => shard) }

pub spec fn headcount(groups: [Group]) -> Int {
  claim result >= 0

  groups.sum(group => Int(group.detail.headcount))
}

// How many candidates have that merit or a higher one.
pub spec fn at_least(groups: [Group], merit: Int, order: Order) -> Int {
  groups.sum(group => if order.merit(group.member) >= merit {
    Int(group.detail.headcount)
  } else {
    0
  })
}

// The tie ends where it says, and the place is inside it. `ahead` others come before all the
// groups.
pub spec fn Tie.holds(self, place: Int, groups: [Group], ahead: Int, order: Order) -> Bool {
  merit = order.merit(@member)
  (any group in groups { group.member == @member })
    and @end == ahead + at_least(groups, merit, order)
    and ahead + at_least(groups, merit + 1, order) < place <= @end
}

spec fn ascend(places: [Size]) -> Bool {
  every j in 0..places.size {
    every i in 0..j { places[i] <= places[j] }
  }
}

// Returns the tie that holds each place. The groups have the first words of their keys.
pub fn ties_at(shards: [List<Group>], places: [Size], keyed: any Keyed) -> List<Tie> {
  spec order = keyed.order()
  proved require order.is_keyed() and have_word(joined(shards), 0, order)
  proved require ascend(places)
    and every place in places { 1 <= place <= headcount(joined(shards)) }
  claim result.size == places.size
  claim every at, tie in result { tie.holds(places[at], joined(shards), 0, order) }

  if places.is_empty() { return [] }
  descend(shards, places, 0, 0, keyed)
}

// Returns the ties that hold the first of the places, as far as those are in a crowd that has
// `ahead` candidates ahead of it.
fn descend(
  crowd: [List<Group>],
  places: [Size],
  ahead: Size,
  word: Size,
  keyed: any Keyed,
) -> List<Tie> {
  spec order = keyed.order()
  spec all = joined(crowd)
  proved require order.is_keyed() and have_word(all, word, order)
  proved require ascend(places) and every place in places { place > ahead }
  claim result.size <= places.size
  claim every at, tie in result { tie.holds(places[at], all, ahead, order) }
  claim every at in result.size..places.size { places[at] > ahead + headcount(all) }

  (lowest, highest) = key_range(crowd)
  if lowest < highest {
    scale = Scale.new(lowest, highest, min(crowd.sum(shard => shard.size), histogram.max_bins))
    bins = deal_wanted(crowd, scale, ahead, places)
    var found = List<Tie>()
    for done, bin in bins {
      invariant every at in found.size..places.size {
        every earlier in 0..done { places[at] > bins[earlier].end() }
      }

      spec rest = places[found.size..]
      prove bin.is_from(all, scale, ahead)
      prove every place in rest { place > bin.ahead }
      shards: List<List<Group>> = [bin.groups]
      prove joined(shards) == bin.groups
      ties = descend(shards, places[found.size..], bin.ahead, word, keyed)
      prove every at, tie in ties { tie.holds(rest[at], all, ahead, order) } by {
        holds_in_crowd(tie, rest[at], bin, all, scale, ahead, word, order)
      }

      found.extend(ties)
    }

    return found
  }

  if word + 1 < keyed.word_count() {
    var rekeyed = List<List<Group>>()
    for done, shard in crowd {
      invariant rekeyed.size == done and every at, each in rekeyed {
        have_same_members(crowd[at], each)
          and every group in each { group.key == order.key(group.member, word + 1) }
      }

      var groups = List<Group>()
      groups.reserve_exact(shard.size)
      for next, group in shard {
        invariant have_same_members(shard[..next], groups)
        invariant every each in groups { each.key == order.key(each.member, word + 1) }

        groups.push(Group { ..group, key: keyed.key(group.member, word + 1) })
      }

      rekeyed.push(groups)
    }

    proof rekeying_keeps_members(crowd, rekeyed, word + 1, order)
    ties = descend(rekeyed, places, ahead, word + 1, keyed)

    return ties
  }

  shard = crowd.first_where(shard => not shard.is_empty()) else panic("someone holds the place")
  tie = Tie { member: shard[0].member, end: ahead + size(crowd) }
  prove all.has(shard[0])
  prove every group in all { order.merit(group.member) == order.merit(tie.member) }

  List.filled(places.partition_point(place => place <= tie.end), tie)
}

// Returns the number of candidates.
pub fn size(crowd: [List<Group>]) -> Size {
  claim result == headcount(joined(crowd))

  proof sum_by_pieces(joined(crowd), crowd, group => Int(group.detail.headcount))
  crowd.sum(shard => shard.sum(group => Int(group.detail.headcount)))
}

fn key_range(crowd: [List<Group>]) -> (Int, Int) {
  claim every group in joined(crowd) { result.0 <= group.key <= result.1 }

  var lowest = Int.max_value(), highest = 0
  for done, shard in crowd {
    for next, group in shard {
      invariant every each in joined(crowd[..done]) + shard[..next] {
        lowest <= each.key <= highest
      }

      (lowest, highest) = (min(lowest, group.key), max(highest, group.key))
    }
  }

  (lowest, highest)
}

// One bin of a crowd, and how many candidates are ahead of it.
data Bin { number: Size, ahead: Size, groups: List<Group> }

// Returns the bins that hold any of the places, in order.
fn deal_wanted(crowd: [List<Group>], scale: Scale, ahead: Size, places: [Size]) -> List<Bin> {
  spec all = joined(crowd)
  proved require ascend(places)
  claim every bin in result {
    bin.is_from(all, scale, ahead) and bin.ahead <= ahead + headcount(all)
  }

  claim every j in 0..result.size {
    every i in 0..j { result[i].ahead <= result[j].ahead }
  }

  claim every place in places {
    place > ahead + headcount(all) or any bin in result { bin.ahead < place <= bin.end() }
  }

  earlier = count_earlier(crowd, scale)
  var wanted = List<Bin>(), position_of = List<u16?>.filled(scale.bins, none)
  for done, place in places {
    invariant every at, bin in wanted {
      bin.number < scale.bins
        and position_of[bin.number] == at
        and bin.groups.is_empty()
        and bin.ahead == ahead + earlier[bin.number]
        and every later in done..places.size { bin.ahead < places[later] }
    }

    invariant every number, position in position_of {
      if position is some(at) { at < wanted.size and wanted[at].number == number }
    }

    invariant every at in 0..done {
      places[at] > ahead + earlier[scale.bins]
        or any bin in wanted { bin.ahead < places[at] <= ahead + earlier[bin.number + 1] }
    }

    number = earlier.partition_point(count => ahead + count < place) - 1
    if number == scale.bins { break }
    if position_of[number] is none {
      position_of[number] = u16(wanted.size)
      wanted.push(Bin { number, ahead: ahead + earlier[number], groups: [] })
    }
  }

  prove every place in places {
    place > ahead + earlier[scale.bins]
      or any bin in wanted { bin.ahead < place <= ahead + earlier[bin.number + 1] }
  }

  spec empty = wanted
  for done, shard in crowd {
    invariant wanted.size == empty.size and every at, bin in wanted {
      bin.number == empty[at].number
        and bin.ahead == empty[at].ahead
        and bin.groups == in_bin(joined(crowd[..done]), scale, bin.number)
    }

    for next, group in shard {
      invariant wanted.size == empty.size and every at, bin in wanted {
        bin.number == empty[at].number
          and bin.ahead == empty[at].ahead
          and bin.groups
            == in_bin(joined(crowd[..done]), scale, bin.number)
              + in_bin(shard[..next], scale, bin.number)
      }

      if position_of[scale.bin(group.key)] is some(at) { wanted[at].groups.push(group) }
    }
  }

  prove every bin in wanted { bin.end() == ahead + earlier[bin.number + 1] }

  wanted
}

// Returns how many candidates come before each bin, and then how many there are.
fn count_earlier(crowd: [List<Group>], scale: Scale) -> List<u32> {
  spec all = joined(crowd)
  claim result.size == scale.bins + 1 and result[scale.bins] == headcount(all)
  claim every bin, count in result { count == before_bin(all, scale, bin) }
  claim every j in 0..result.size {
    every i in 0..j { result[i] <= result[j] }
  }

  // The extra bin is empty, and so accumulates the whole crowd.
  var earlier = List.filled(scale.bins + 1, u32(0))
  for done, counts in parallel.map(crowd, shard => count(shard, scale)) {
    invariant every group in joined(crowd[..done]) { 0 <= scale.bin_of(group.key) < scale.bins }
    invariant every bin in 0..scale.bins {
      earlier[bin] == count_in_bin(joined(crowd[..done]), scale, bin)
    }

    histogram.merge(edit earlier[..scale.bins], counts)
  }

  prove before_bin(all, scale, 0) == 0 and before_bin(all, scale, scale.bins) == headcount(all)
  prove every bin in 0..scale.bins + 1 { earlier[..bin].sum() == before_bin(all, scale, bin) }

  histogram.accumulate(edit earlier)
  earlier
}

fn count(shard: [Group], scale: Scale) -> List<u32> {
  claim result.size == scale.bins
    and every group in shard { 0 <= scale.bin_of(group.key) < scale.bins }
  claim every bin, count in result { count == count_in_bin(shard, scale, bin) }

  var counts = List.filled(scale.bins, u32(0))
  for group in shard { counts[scale.bin(group.key)] += group.detail.headcount }
  counts
}
