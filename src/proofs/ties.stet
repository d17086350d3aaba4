// What numbering the ties has done so far, and the lemmas that take it one tie further.
part of ties

spec fn total_of(group: Group, roster: Roster) -> Int {
  scores = roster.scores().get(group.member) else return 0
  roster.combination.total.exact(scores)
}

spec fn Ties.has_numbered(self, groups: [Group], end: Int, roster: Roster) -> Bool {
  order = roster.order()
  0 <= end <= groups.size
    and @sizes.sum() == headcount(groups[..end])
    and (if end == 0 {
      @sizes.is_empty() and @totals.is_empty()
    } else {
      @totals.first()?.first_tie == 0
    })
    and (every total in @totals { total.first_tie < @sizes.size })
    and (every at in 0..end {
      @describe(
        groups[at].member,
        at_least(groups, order.merit(groups[at].member) + 1, order),
        total_of(groups[at], roster),
      )
    })
    and every a in 0..end {
      every b in 0..end {
        (@of_cell[groups[a].member] < @of_cell[groups[b].member])
          == (order.merit(groups[a].member) > order.merit(groups[b].member))
      }
    }
}

proof fn order_does_not_matter(a: [Group], b: [Group], least: Int, order: Order) {
  require is_permutation(who(a), who(b))
  claim at_least(a, least, order) == at_least(b, least, order)

  prove at_least(a, least, order)
    == who(a).sum(each => if order.merit(each.0) >= least { Int(each.1.headcount) } else { 0 })
}

spec fn is_a_tie(groups: [Group], first: Int, end: Int, roster: Roster) -> Bool {
  order = roster.order()
  0 <= first < end <= groups.size and every at, group in groups {
    (order.merit(group.member) > order.merit(groups[first].member)) == (at < first)
      and (order.merit(group.member) < order.merit(groups[first].member)) == (at >= end)
      and (at < first or at >= end or total_of(group, roster) == total_of(groups[first], roster))
  }
}

proof fn tie_has_one_total(groups: [Group], first: Int, end: Int, roster: Roster) {
  require is_arranged(groups, roster.order()), 0 <= first < end <= groups.size
  require every group in groups { group.member < roster.order().size() }
  require first == 0 or groups[first - 1].key != groups[first].key
  require every at in first..end { groups[at].key == groups[first].key }
  require end == groups.size or groups[end].key != groups[first].key
  claim is_a_tie(groups, first, end, roster)

  ordering.run_is_a_tie(groups, first, end, roster.order())
  roster.is_in_order()
  prove every at in first..end {
    total_of(groups[at], roster) == total_of(groups[first], roster)
  } by {
    merit.merits_follow_the_rule(
      roster.sheet,
      roster.combination,
      roster.scores()[groups[at].member],
      roster.scores()[groups[first].member],
    )
  }
}

proof fn near_keys_have_one_total(higher: Group, lower: Group, roster: Roster) {
  spec order = roster.order()
  spec radix = roster.words[0].radix

  require higher.member < order.size(), lower.member < order.size(), higher.key >= lower.key
  require higher.key == order.key(higher.member, 0), lower.key == order.key(lower.member, 0)

  claim if lower.key >= higher.key / radix * radix {
    lower.key / radix == higher.key / radix and total_of(higher, roster) == total_of(lower, roster)
  }

  roster.is_in_order()
}

proof fn the_better_come_first(groups: [Group], first: Int, least: Int, order: Order) {
  require 0 <= first <= groups.size,
    every at, group in groups { (order.merit(group.member) >= least) == (at < first) }
  claim at_least(groups, least, order) == headcount(groups[..first])

  if groups.size > 0 {
    the_better_come_first(groups[..groups.size - 1], min(first, groups.size - 1), least, order)
  }
}

proof fn one_more_tie(was: Ties, now: Ties, groups: [Group], first: Int, end: Int, roster: Roster) {
  spec number = was.sizes.size

  require was.has_numbered(groups, first, roster), is_a_tie(groups, first, end, roster)
  require now.sizes.size == number + 1,
    was.sizes.is_prefix_of(now.sizes),
    now.sizes[number] == headcount(groups[first..end])
  require now.totals.last()?.value == total_of(groups[first], roster)
  require now.totals == was.totals
    or (now.totals.size == was.totals.size + 1
      and was.totals.is_prefix_of(now.totals)
      and now.totals[was.totals.size].first_tie == number)
  require now.of_cell.size == was.of_cell.size,
    every group in groups[first..end] {
      now.of_cell.get(group.member) is some(tie) and tie == number
    }

  require every cell, tie in now.of_cell {
    tie == was.of_cell[cell] or any group in groups[first..end] { group.member == cell }
  }

  claim now.has_numbered(groups, end, roster)

  order = roster.order()
  the_better_come_first(groups, first, order.merit(groups[first].member) + 1, order)
  prove every at in 0..first {
    now.of_cell.get(groups[at].member) == was.of_cell.get(groups[at].member)
  }
}
