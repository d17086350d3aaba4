// Matches candidates to programmes by deferred acceptance. Each candidate goes down their list
// until a programme holds them. Once a programme can fill its places without its lowest tie, it
// turns that whole tie away for good, and those candidates go on down their lists.
part proofs/matching

// A programme's applicants are divided into full ties, which are numbered from the best down.
pub data Application { programme: u32, tie: u32 }

// One for each of a candidate's choices, or none for one that they aren't eligible for.
pub type Applications = List<Application?>

// How many places a programme has, and how many ties its applicants make.
pub data Offer { places: Size, ties: Size }

pub spec fn are_offered(lists: [Applications], offers: [Offer]) -> Bool {
  every candidate in 0..lists.size {
    every position in 0..lists[candidate].size {
      if application_at(lists, candidate, position) is some(own) {
        own.programme < offers.size and own.tie < offers[own.programme].ties
      }
    }
  }
}

pub spec fn application_at(lists: [Applications], candidate: Int, position: Int) -> Application? {
  if 0 <= candidate < lists.size and 0 <= position < lists[candidate].size {
    lists[candidate][position]
  } else {
    none
  }
}

// An *outcome* has a position in each candidate's list.
pub spec fn is_ahead_in(
  outcome: [Int],
  lists: [Applications],
  candidate: Int,
  programme: Int,
  tie: Int,
) -> Bool {
  0 <= candidate < outcome.size
    and application_at(lists, candidate, outcome[candidate]) is some(own)
    and own.programme == programme
    and own.tie < tie
}

// How many are in the programme, strictly ahead of that tie.
pub spec fn ahead(outcome: [Int], lists: [Applications], programme: Int, tie: Int) -> Int {
  claim result >= 0

  range_list(0, lists.size)
    .count(candidate => is_ahead_in(outcome, lists, candidate, programme, tie))
}

pub spec fn has_room(
  outcome: [Int],
  lists: [Applications],
  offers: [Offer],
  own: Application,
) -> Bool {
  own.programme < offers.size
    and ahead(outcome, lists, own.programme, own.tie) < offers[own.programme].places
}

// Each candidate gets the first of their applications that has room for them, if any has.
pub spec fn is_stable(outcome: [Int], lists: [Applications], offers: [Offer]) -> Bool {
  outcome.size == lists.size and every candidate, got in outcome {
    0 <= got <= lists[candidate].size
      and (got == lists[candidate].size
        or (application_at(lists, candidate, got) is some(own)
          and has_room(outcome, lists, offers, own)))
      and every position in 0..got {
        if application_at(lists, candidate, position) is some(own) {
          not has_room(outcome, lists, offers, own)
        }
      }
  }
}

// Returns the position in each candidate's list of the choice that they get, or the list's size if
// they get none.
pub fn settle(lists: [Applications], offers: [Offer]) -> List<Int> {
  proved require are_offered(lists, offers)
  claim is_stable(result, lists, offers)
  claim every other: List<Int> {
    if is_stable(other, lists, offers) {
      every candidate, got in result { got <= other[candidate] }
    }
  }

  var matching = Matching {
    positions: List.filled(lists.size, -1),
    intakes: offers.map(offer => Intake.new(offer)),
    waiting: List.filled_by(lists.size, candidate => u32(candidate)),
  }

  proof matching.starts_well(lists, offers)
  while matching.waiting.last() is some(candidate) {
    // Nobody has been turned away who is admitted in any stable outcome.
    invariant matching.is_sound(lists, offers)

    // No programme holds a tie that it has no room for.
    invariant every programme in 0..offers.size { not matching.intakes[programme].is_overfull() }

    spec was = matching
    if matching.is_settled(candidate, lists) {
      matching.waiting.pop()
      proof settled_need_not_wait(was, matching, lists, offers)
    } else if matching.try_next_choice(candidate, lists, offers) is some(programme) {
      while matching.intakes[programme].is_full_without_last_tie() {
        invariant every other in 0..offers.size {
          other == programme or not matching.intakes[other].is_overfull()
        }

        matching.turn_away_last_tie(programme, lists, offers)
      }
    }
  }

  proof matching.ends_well(lists, offers)
  matching.positions
}

// `ties` has those who are held in each tie that hasn't been turned away, and `held` counts them.
data Intake { places: Size, ties: List<List<u32>>, held: Int }

fn Intake.new(offer: Offer) -> Intake {
  ties = if offer.places == 0 { 0 } else { offer.ties }
  Intake { places: offer.places, ties: List.filled(ties, List<u32>()), held: 0 }
}

fn Intake.is_full_without_last_tie(self) -> Bool {
  claim result == @is_overfull()

  @ties.last() is some(last) and @held - last.size >= @places
}

data Matching {
  // The last choice that each candidate has tried, or -1 before their first.
  positions: List<Int>,
  intakes: List<Intake>,
  // Everyone who isn't settled is here, and so are some who are.
  waiting: List<u32>,
}

// They're held by a programme, or have come to the end of their list.
fn Matching.is_settled(self, candidate: u32, lists: [Applications]) -> Bool {
  claim result == not @has_to_move(candidate, lists)

  (list, position) = (lists[candidate], @positions[candidate])
  position == list.size or (position >= 0 and list[position] is some(tried) and @is_open(tried))
}

fn Matching.is_open(self, application: Application) -> Bool {
  application.tie < @intakes[application.programme].ties.size
}

// Returns the programme, if it now holds them.
fn Matching.try_next_choice(
  edit self,
  candidate: u32,
  lists: [Applications],
  _offers: [Offer],
) -> u32? {
  proved require @is_sound(lists, _offers)
    and @has_to_move(candidate, lists)
    and @waiting.has(candidate)
  claim @is_sound(lists, _offers)
  claim if result is some(programme) { programme < _offers.size }
  claim every other in 0.._offers.size {
    (result is some(programme) and programme == other)
      or identical(@intakes[other], (old self).intakes[other])
  }

  spec was = self
  @positions[candidate] += 1
  if lists[candidate].get(@positions[candidate]) is some(some(application))
      and @is_open(application) {
    edit intake = @intakes[application.programme]
    intake.ties[application.tie].push(candidate)
    intake.held += 1
    proof holding_is_sound(was, self, candidate, application, lists, _offers)
    return application.programme
  }

  proof passing_is_sound(was, self, candidate, lists, _offers)
  none
}

fn Matching.turn_away_last_tie(
  edit self,
  programme: u32,
  _lists: [Applications],
  _offers: [Offer],
) {
  proved require @is_sound(_lists, _offers)
    and programme < _offers.size
    and @intakes[programme].is_overfull()
  claim @is_sound(_lists, _offers)
  claim every other in 0.._offers.size {
    other == programme or identical(@intakes[other], (old self).intakes[other])
  }

  spec was = self
  edit intake = @intakes[programme]
  last = intake.ties.pop() else panic("there's a tie to turn away")
  intake.held -= last.size
  @waiting.extend(last)
  proof turning_away_is_sound(was, self, programme, _lists, _offers)
}
