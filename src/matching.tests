import random

fn to(programme: u32, tie: u32) -> Application? { Application { programme, tie } }

test "a full tie for the last place is held whole, and turned away whole" {
  tied: List<Applications> = [[to(0, 1)], [to(0, 1)]]
  offers = [Offer { places: 1, ties: 2 }]
  expect settle(tied, offers) == [0, 0]
  expect settle(tied + [[to(0, 0)]], offers) == [1, 1, 0]
}

test "of two outcomes that keep the rules, the candidates get the one that they prefer" {
  // Each is ahead in the programme that the other wants most.
  lists: List<Applications> = [[to(0, 1), to(1, 0)], [to(1, 1), to(0, 0)]]
  offers = List.filled(2, Offer { places: 1, ties: 2 })
  expect keeps_the_rules([1, 1], lists, offers) and settle(lists, offers) == [0, 0]
}

// Checks by counting that each candidate is eligible for what they got, that fewer are strictly
// ahead of them in it than it has places, and that no choice that they'd prefer has such room for
// them.
fn keeps_the_rules(outcome: [Int], lists: [Applications], offers: [Offer]) -> Bool {
  admitted =
    List.filled_by(lists.size, who => lists[who].get(outcome[who]) else none).filter_map(got => got)
  for who, list in lists {
    for position, choice in list {
      mine = choice else {
        if position == outcome[who] { return false }
        continue
      }

      ahead = admitted.count(other => other.programme == mine.programme and other.tie < mine.tie)
      has_room = ahead < offers[mine.programme].places
      if position <= outcome[who] and has_room != (position == outcome[who]) { return false }
    }
  }

  true
}

fn every_outcome(lists: [Applications]) -> List<List<Int>> {
  var outcomes: List<List<Int>> = [[]]
  for list in lists {
    outcomes = outcomes.flat_map(start => List.filled_by(list.size + 1, got => start + [got]))
  }

  outcomes
}

test "nobody does better in any other outcome that keeps the rules" (seed: Int) {
  var rng = random.new(seed)
  offers = List.filled_by(3, _ => Offer { places: [0, 1, 1, 1, 2][rng.below(5)], ties: 4 })
  lists = List<Applications>.filled_by(2 + rng.below(4), _ => {
    var order: List<u32> = [0, 1, 2]
    rng.shuffle(edit order)
    order[..[0, 2, 3, 3][rng.below(4)]].map(programme => {
      if rng.chance(0.1) { none } else { to(programme, u32(rng.below(4))) }
    })
  })

  settled = settle(lists, offers)
  allowed = every_outcome(lists).filter(outcome => keeps_the_rules(outcome, lists, offers))
  expect allowed.has(settled)
  for other in allowed {
    for who, position in settled { expect position <= other[who] }
  }
}
