// What holds between the steps of deferred acceptance, and why each step keeps it.
part of matching

spec fn Intake.is_overfull(self) -> Bool {
  @ties.size > 0 and @held - @ties[@ties.size - 1].size >= @places
}

// How many of the programme's ties haven't been turned away.
spec fn Matching.open_ties(self, programme: Int) -> Int {
  if 0 <= programme < @intakes.size { @intakes[programme].ties.size } else { 0 }
}

spec fn Matching.is_open_at(self, lists: [Applications], candidate: Int, position: Int) -> Bool {
  application_at(lists, candidate, position) is some(own) and own.tie < @open_ties(own.programme)
}

spec fn Matching.has_to_move(self, candidate: Int, lists: [Applications]) -> Bool {
  0 <= candidate < min(lists.size, @positions.size)
    and @positions[candidate] != lists[candidate].size
    and not @is_open_at(lists, candidate, @positions[candidate])
}

spec fn Matching.is_sound(self, lists: [Applications], offers: [Offer]) -> Bool {
  @fits(lists, offers)
    and @passed_only_refusals(lists)
    and @counts_are_right(lists, offers)
    and @knows_everyone(lists)
    and @refusals_are_needed(lists, offers)
}

spec fn Matching.fits(self, lists: [Applications], offers: [Offer]) -> Bool {
  are_offered(lists, offers)
    and @positions.size == lists.size
    and lists.size <= 1 << 32
    and @intakes.size == offers.size
    and (every candidate, position in @positions { -1 <= position <= lists[candidate].size })
    and every programme, intake in @intakes {
      intake.places == offers[programme].places
        and (intake.ties.size == offers[programme].ties or intake.held >= intake.places)
    }
}

spec fn Matching.passed_only_refusals(self, lists: [Applications]) -> Bool {
  opaque

  every candidate, got in @positions {
    every position in 0..got { not @is_open_at(lists, candidate, position) }
  }
}

spec fn Intake.has_counts(self, positions: [Int], lists: [Applications], programme: Int) -> Bool {
  @held == ahead(positions, lists, programme, @ties.size) and every tie, members in @ties {
    members.size
      == ahead(positions, lists, programme, tie + 1) - ahead(positions, lists, programme, tie)
  }
}

spec fn Matching.counts_are_right(self, lists: [Applications], _offers: [Offer]) -> Bool {
  opaque

  every programme, intake in @intakes { intake.has_counts(@positions, lists, programme) }
}

spec fn is_among(members: [u32], candidate: Int) -> Bool {
  any member in members { member == candidate }
}

spec fn Matching.knows(self, candidate: Int, lists: [Applications]) -> Bool {
  if @has_to_move(candidate, lists) { return is_among(@waiting, candidate) }
  own = application_at(lists, candidate, @positions.get(candidate) else -1) else return true
  own.tie < @open_ties(own.programme) and is_among(@intakes[own.programme].ties[own.tie], candidate)
}

// Everyone is in their tie, or is waiting, or has come to the end of their list.
spec fn Matching.knows_everyone(self, lists: [Applications]) -> Bool {
  opaque

  every candidate in 0..lists.size { @knows(candidate, lists) }
}

// The outcome admits nobody who has been turned away.
spec fn Matching.refuses_none_of(self, outcome: [Int], lists: [Applications]) -> Bool {
  every candidate, got in outcome {
    application_at(lists, candidate, got) is none or @is_open_at(lists, candidate, got)
  }
}

spec fn Matching.refusals_are_needed(self, lists: [Applications], offers: [Offer]) -> Bool {
  opaque

  every other: List<Int> {
    if is_stable(other, lists, offers) { @refuses_none_of(other, lists) }
  }
}

// The candidate has gone from a choice that doesn't hold them to their next.
spec fn has_moved(was: Matching, now: Matching, candidate: Int, lists: [Applications]) -> Bool {
  was.has_to_move(candidate, lists)
    and now.positions == was.positions.with_item_at(candidate, was.positions[candidate] + 1)
    and now.waiting == was.waiting
}

proof fn a_move_changes_counts_by_one(
  was: [Int],
  now: [Int],
  mover: Int,
  lists: [Applications],
  programme: Int,
  tie: Int,
) {
  require 0 <= mover < lists.size,
    was.size == lists.size,
    now == was.with_item_at(mover, was[mover] + 1)
  claim ahead(now, lists, programme, tie) - Int(is_ahead_in(now, lists, mover, programme, tie))
    == ahead(was, lists, programme, tie) - Int(is_ahead_in(was, lists, mover, programme, tie))

  count_differs_at(
    range_list(0, lists.size),
    mover,
    candidate => is_ahead_in(now, lists, candidate, programme, tie),
    candidate => is_ahead_in(was, lists, candidate, programme, tie),
  )
}

proof fn Matching.starts_well(self, lists: [Applications], offers: [Offer]) {
  require are_offered(lists, offers), lists.size <= 1 << 32
  require @positions.size == lists.size, every position in @positions { position == -1 }
  require @waiting.size == lists.size, every at, candidate in @waiting { candidate == at }
  require @intakes.size == offers.size,
    every programme, intake in @intakes {
      intake.places == offers[programme].places
        and intake.held == 0
        and intake.ties.size == (if intake.places == 0 { 0 } else { offers[programme].ties })
        and every members in intake.ties { members.size == 0 }
    }

  claim @is_sound(lists, offers)
}

proof fn settled_need_not_wait(
  was: Matching,
  now: Matching,
  lists: [Applications],
  offers: [Offer],
) {
  require was.is_sound(lists, offers), was.waiting.size > 0
  require not was.has_to_move(was.waiting[was.waiting.size - 1], lists)
  require identical(now.positions, was.positions), identical(now.intakes, was.intakes)
  require now.waiting == was.waiting[..was.waiting.size - 1]
  claim now.is_sound(lists, offers)
}

proof fn passing_is_sound(
  was: Matching,
  now: Matching,
  mover: Int,
  lists: [Applications],
  offers: [Offer],
) {
  require was.is_sound(lists, offers), has_moved(was, now, mover, lists)
  require identical(now.intakes, was.intakes),
    not now.is_open_at(lists, mover, now.positions[mover])
  claim now.is_sound(lists, offers)

  prove every programme, intake in now.intakes {
    intake.has_counts(now.positions, lists, programme)
  }
}

proof fn holding_is_sound(
  was: Matching,
  now: Matching,
  mover: u32,
  own: Application,
  lists: [Applications],
  offers: [Offer],
) {
  require was.is_sound(lists, offers), has_moved(was, now, mover, lists)
  require application_at(lists, mover, now.positions[mover]) == own,
    own.tie < was.open_ties(own.programme)
  require now.intakes.size == was.intakes.size,
    every programme, intake in now.intakes {
      programme == own.programme or identical(intake, was.intakes[programme])
    }

  spec before = was.intakes[own.programme]
  spec after = now.intakes[own.programme]

  require after.places == before.places, after.held == before.held + 1
  require identical(after.ties, before.ties.with_item_at(own.tie, before.ties[own.tie] + [mover]))

  claim now.is_sound(lists, offers)

  prove every programme: Int { now.open_ties(programme) == was.open_ties(programme) }
  prove every programme, intake in now.intakes {
    intake.has_counts(now.positions, lists, programme)
  } by {
    prove every tie in 0..intake.ties.size + 1 {
      ahead(now.positions, lists, programme, tie)
        == ahead(was.positions, lists, programme, tie)
          + Int(programme == own.programme and own.tie < tie)
    } by {
      a_move_changes_counts_by_one(was.positions, now.positions, mover, lists, programme, tie)
    }
  }
}

// In a stable outcome, those who are held ahead of a tie are admitted, or else lose to others.
proof fn enough_stay_ahead(
  held: [Int],
  other: [Int],
  own: Application,
  lists: [Applications],
  offers: [Offer],
) {
  require is_stable(other, lists, offers), held.size == lists.size
  require every candidate, got in held { got <= other[candidate] }
  require not has_room(held, lists, offers, own)
  claim not has_room(other, lists, offers, own)

  if has_room(other, lists, offers, own) {
    prove every candidate in 0..lists.size {
      if is_ahead_in(held, lists, candidate, own.programme, own.tie) {
        is_ahead_in(other, lists, candidate, own.programme, own.tie)
      }
    }
  }
}

proof fn turning_away_is_sound(
  was: Matching,
  now: Matching,
  full: Int,
  lists: [Applications],
  offers: [Offer],
) {
  require was.is_sound(lists, offers), 0 <= full < offers.size, was.intakes[full].is_overfull()
  require identical(now.positions, was.positions)
  require now.intakes.size == was.intakes.size,
    every programme, intake in now.intakes {
      programme == full or identical(intake, was.intakes[programme])
    }

  spec before = was.intakes[full]
  spec after = now.intakes[full]
  spec last = before.ties.size - 1

  require after.places == before.places, after.held == before.held - before.ties[last].size
  require identical(after.ties, before.ties[..last]), now.waiting == was.waiting + before.ties[last]

  claim now.is_sound(lists, offers)

  prove every other: List<Int> {
    if is_stable(other, lists, offers) { now.refuses_none_of(other, lists) }
  } by {
    prove every candidate, got in other {
      application_at(lists, candidate, got) is none or now.is_open_at(lists, candidate, got)
    } by {
      if application_at(lists, candidate, got) is some(own)
          and own.programme == full
          and own.tie == last {
        enough_stay_ahead(was.positions, other, own, lists, offers)
      }
    }
  }
}

proof fn Matching.ends_well(self, lists: [Applications], offers: [Offer]) {
  require @is_sound(lists, offers), @waiting.size == 0
  require every intake in @intakes { not intake.is_overfull() }
  claim is_stable(@positions, lists, offers)
  claim every other: List<Int> {
    if is_stable(other, lists, offers) {
      every candidate, got in @positions { got <= other[candidate] }
    }
  }

  prove every candidate in 0..lists.size {
    every position in 0..lists[candidate].size {
      if application_at(lists, candidate, position) is some(own) {
        has_room(@positions, lists, offers, own) == @is_open_at(lists, candidate, position)
      }
    }
  } by {
    if application_at(lists, candidate, position) is some(own) {
      prove @intakes[own.programme].has_counts(@positions, lists, own.programme)
    }
  }
}
