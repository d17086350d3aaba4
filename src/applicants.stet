// Lines up each programme's eligible applicants in its combination's order. Nobody else is ranked
// there, so the work doesn't grow with the number of combinations.
part proofs/applicants

import parallel
import ./block { Seat }
import ./contest { Contest }
import ./histogram { Entry }
import ./merit
import ./numbers
import ./order { Order }
import ./ordering { is_arranged, who }
import ./roster { Roster }
import ./tuning { Tuning }

// Threads take this many runs of candidates, and list the applicants in each separately.
const shard_count = 16

// The member is a candidate's position in the scores, and the detail is the programme's position in
// their choices. Once they're lined up, the key is the number of their full tie, from 0 for the
// best.
pub type Applicant = Entry<Choice>
pub data Choice { position: u32 }

pub spec fn has_application(listed: [Applicant], candidate: Int, position: Int) -> Bool {
  any applicant in listed {
    applicant.member == candidate and applicant.detail.position == position
  }
}

// They're the programme's applicants among the candidates from `first` up to `end`, and no others.
pub spec fn are_applicants(
  listed: [Applicant],
  contest: Contest,
  programme: Int,
  first: Int,
  end: Int,
) -> Bool {
  (every applicant in listed {
    contest.applies(applicant.member, applicant.detail.position, programme)
  })
    and every candidate in max(first, 0)..min(end, contest.choices.size) {
      every position in 0..contest.choices[candidate].size {
        if contest.applies(candidate, position, programme) {
          has_application(listed, candidate, position)
        }
      }
    }
}

spec fn is_queue(queue: [Applicant], contest: Contest, programme: Int) -> Bool {
  are_applicants(queue, contest, programme, 0, contest.sheet.size) and every one in queue {
    0 <= one.key <= queue[queue.size - 1].key and every other in queue {
      (one.key < other.key) == contest.is_ahead(programme, one.member, other.member)
    }
  }
}

pub spec fn are_queues(queues: [List<Applicant>], contest: Contest) -> Bool {
  queues.size == contest.programmes.size
    and every programme, queue in queues { is_queue(queue, contest, programme) }
}

// Returns each programme's applicants, from the best down.
pub fn line_up_all(contest: Contest) -> List<List<Applicant>> {
  claim are_queues(result, contest) and contest.fits()

  sheet = contest.sheet
  rosters =
    contest.programmes.map(programme => Roster.new(sheet, programme.combination, :candidates))
  shards = parallel.filled_by(shard_count, shard => {
    (first, end) = (sheet.size * shard / shard_count, sheet.size * (shard + 1) / shard_count)
    list_applicants(contest, rosters, first, end)
  })

  parallel.filled_by(rosters.size, at => {
    listed = shards.flat_map(shard => shard[at])
    proof shards_join(shards, shard_count, contest, at, rosters[at])
    line_up(listed, rosters[at], contest, at)
  })
}

// Lists each programme's applicants among a run of candidates, with the first words of their keys.
fn list_applicants(
  contest: Contest,
  rosters: [Roster],
  first: Size,
  end: Size,
) -> List<List<Applicant>> {
  proved require rosters.size == contest.programmes.size
    and every programme, roster in rosters { is_roster_of(roster, contest, programme) }
  claim result.size == rosters.size and every programme, listed in result {
    have_keys(listed, rosters[programme]) and are_applicants(listed, contest, programme, first, end)
  }

  var lists = List.filled(rosters.size, List<Applicant>())
  for candidate in first..end {
    invariant lists.size == rosters.size and every programme, listed in lists {
      have_keys(listed, rosters[programme])
        and are_applicants(listed, contest, programme, first, candidate)
    }

    seat = contest.sheet.seat(candidate)
    for position, chosen in contest.choices[candidate] {
      invariant lists.size == rosters.size and every programme, listed in lists {
        have_keys(listed, rosters[programme])
          and are_applicants(listed, contest, programme, first, candidate)
      }

      invariant every programme, listed in lists {
        every earlier in 0..position {
          if contest.applies(candidate, earlier, programme) {
            has_application(listed, candidate, earlier)
          }
        }
      }

      if key_if_eligible(contest, seat, chosen, rosters[chosen]) is some(key) {
        lists[chosen].push(Applicant {
          key,
          member: u32(candidate),
          detail: Choice { position: u32(position) },
        })
      }
    }
  }

  lists
}

fn key_if_eligible(contest: Contest, seat: Seat, programme: Size, roster: Roster) -> Int? {
  proved require seat.block < contest.sheet.blocks.size and is_roster_of(roster, contest, programme)
  spec candidate = contest.sheet.firsts[seat.block] + seat.row
  claim (result is not none) == contest.is_eligible(candidate, programme)
  claim if result is some(key) {
    key == roster.words[0].on(contest.sheet.scores_of(candidate))
  }

  (block, wanted) = (contest.sheet.blocks[seat.block], contest.programmes[programme])
  if seat.row >= block.size { panic("every candidate has a seat") }
  proof contest.sheet.seat_is_the_candidates(seat.block, seat.row, wanted.combination)
  if wanted.province is some(province) and block.province(seat.row) != province { return none }
  total = try wanted.combination.total.value(block, seat.row)
  if wanted.floor is some(floor) and total < Int(floor) * numbers.one { return none }
  key = roster.words[0].formula.value(block, seat.row)
    else panic("a candidate who has a total has a key")
  key
}

fn line_up(
  take listed: List<Applicant>,
  roster: Roster,
  _contest: Contest,
  _programme: Size,
) -> List<Applicant> {
  proved require is_roster_of(roster, _contest, _programme) and have_keys(listed, roster)
  proved require are_applicants(listed, _contest, _programme, 0, _contest.sheet.size)
  claim is_queue(result, _contest, _programme)

  spec (was, order) = (listed, roster.order())
  proof {
    roster.is_in_order()
    roster.sheet.lists_everyone()
  }

  ordering.arrange(edit listed, Tuning {}.few, roster)
  number_ties(edit listed, roster)
  proof order_changes_no_applicant(was, listed, _contest, _programme)
  prove every one in listed {
    every other in listed {
      (order.merit(one.member) > order.merit(other.member))
        == _contest.is_ahead(_programme, one.member, other.member)
    }
  } by {
    merit.merits_follow_the_rule(
      roster.sheet,
      roster.combination,
      roster.sheet.scores_of(one.member),
      roster.sheet.scores_of(other.member),
    )
  }

  listed
}

// Replaces each key with the number of its tie.
fn number_ties(edit arranged: [Applicant], _roster: Roster) {
  spec order = _roster.order()
  proved require is_arranged(arranged, order)
  claim who(arranged) == who(old arranged)
  claim every one in arranged {
    0 <= one.key <= arranged[arranged.size - 1].key and every other in arranged {
      (one.key < other.key) == (order.merit(one.member) > order.merit(other.member))
    }
  }

  spec was = arranged
  var tie = 0, last_key = 0
  for at in 0..arranged.size {
    invariant tie >= 0
      and (at == 0 or (last_key == was[at - 1].key and tie == arranged[at - 1].key))
    invariant every i in 0..at {
      0 <= arranged[i].key <= tie and every j in 0..at {
        (arranged[i].key < arranged[j].key)
          == (order.merit(was[i].member) > order.merit(was[j].member))
      }
    }

    if at > 0 and arranged[at].key != last_key { tie += 1 }
    last_key = replace(edit arranged[at].key, tie)
  }
}
