// Lines up each programme's eligible applicants in its combination's order. Nobody else is ranked
// there, so the work doesn't grow with the number of combinations.
part proofs/applicants

import parallel
import ./block { Seat }
import ./contest { Contest }
import ./histogram { Entry }
import ./merit
import ./numbers
import ./order { Order }
import ./ordering { is_arranged, who }
import ./roster { Roster }
import ./tuning { Tuning }

// Threads take this many runs of candidates, and list the applicants in each separately.
const shard_count = 16

// `candidate` is their position in the scores, and `position` is the programme's in their choices.
// A programme's full ties are numbered from 0 for the best.
pub data Applicant { candidate: u32, position: u32, tie: u32 }

// An applicant who isn't lined up yet. The member is the candidate.
type Request = Entry<Choice>
data Choice { position: u32 }

pub spec fn has_application(queue: [Applicant], candidate: Int, position: Int) -> Bool {
  any applicant in queue {
    applicant.candidate == candidate and applicant.position == position
  }
}

// They're all of the programme's applicants, and no others.
pub spec fn are_applicants(queue: [Applicant], contest: Contest, programme: Int) -> Bool {
  (every applicant in queue {
    contest.applies(applicant.candidate, applicant.position, programme)
  })
    and every candidate in 0..contest.choices.size {
      every position in 0..contest.choices[candidate].size {
        if contest.applies(candidate, position, programme) {
          has_application(queue, candidate, position)
        }
      }
    }
}

spec fn is_queue(queue: [Applicant], contest: Contest, programme: Int) -> Bool {
  are_applicants(queue, contest, programme) and every one in queue {
    one.tie <= queue[queue.size - 1].tie and every other in queue {
      (one.tie < other.tie) == contest.is_ahead(programme, one.candidate, other.candidate)
    }
  }
}

pub spec fn are_queues(queues: [List<Applicant>], contest: Contest) -> Bool {
  queues.size == contest.programmes.size
    and every programme, queue in queues { is_queue(queue, contest, programme) }
}

// Returns each programme's applicants, from the best down.
pub fn line_up_all(contest: Contest) -> List<List<Applicant>> {
  claim are_queues(result, contest) and contest.fits()

  sheet = contest.sheet
  rosters =
    contest.programmes.map(programme => Roster.new(sheet, programme.combination, :candidates))
  shards = parallel.filled_by(shard_count, shard => {
    (first, end) = (sheet.size * shard / shard_count, sheet.size * (shard + 1) / shard_count)
    list_requests(contest, rosters, first, end)
  })

  parallel.filled_by(rosters.size, at => {
    listed = shards.flat_map(shard => shard[at])
    proof shards_join(shards, shard_count, contest, at, rosters[at])
    line_up(listed, rosters[at], contest, at)
  })
}

// Lists each programme's requests from a run of candidates, with the first words of their keys.
fn list_requests(
  contest: Contest,
  rosters: [Roster],
  first: Size,
  end: Size,
) -> List<List<Request>> {
  proved require rosters.size == contest.programmes.size
    and every programme, roster in rosters { is_roster_of(roster, contest, programme) }
  claim result.size == rosters.size and every programme, listed in result {
    have_keys(listed, rosters[programme]) and are_requests(listed, contest, programme, first, end)
  }

  var lists = List.filled(rosters.size, List<Request>())
  for candidate in first..end {
    invariant lists.size == rosters.size and every programme, listed in lists {
      have_keys(listed, rosters[programme])
        and are_requests(listed, contest, programme, first, candidate)
    }

    seat = contest.sheet.seat(candidate)
    for position, chosen in contest.choices[candidate] {
      invariant lists.size == rosters.size and every programme, listed in lists {
        have_keys(listed, rosters[programme])
          and are_requests(listed, contest, programme, first, candidate)
      }

      invariant every programme, listed in lists {
        every earlier in 0..position {
          if contest.applies(candidate, earlier, programme) {
            has_request(listed, candidate, earlier)
          }
        }
      }

      if key_if_eligible(contest, seat, chosen, rosters[chosen]) is some(key) {
        lists[chosen].push(Request {
          key,
          member: u32(candidate),
          detail: Choice { position: u32(position) },
        })
      }
    }
  }

  lists
}

fn key_if_eligible(contest: Contest, seat: Seat, programme: Size, roster: Roster) -> Int? {
  proved require seat.block < contest.sheet.blocks.size and is_roster_of(roster, contest, programme)
  spec candidate = contest.sheet.firsts[seat.block] + seat.row
  claim (result is not none) == contest.is_eligible(candidate, programme)
  claim if result is some(key) {
    key == roster.words[0].on(contest.sheet.scores_of(candidate))
  }

  (block, wanted) = (contest.sheet.blocks[seat.block], contest.programmes[programme])
  if seat.row >= block.size { panic("every candidate has a seat") }
  proof contest.sheet.seat_is_the_candidates(seat.block, seat.row, wanted.combination)
  if wanted.province is some(province) and block.province(seat.row) != province { return none }
  total = try wanted.combination.total.value(block, seat.row)
  if wanted.floor is some(floor) and total < Int(floor) * numbers.one { return none }
  key = roster.words[0].formula.value(block, seat.row)
    else panic("a candidate who has a total has a key")
  key
}

fn line_up(
  take listed: List<Request>,
  roster: Roster,
  _contest: Contest,
  _programme: Size,
) -> List<Applicant> {
  proved require is_roster_of(roster, _contest, _programme) and have_keys(listed, roster)
  proved require are_requests(listed, _contest, _programme, 0, _contest.sheet.size)
  claim is_queue(result, _contest, _programme)

  spec (was, order) = (listed, roster.order())
  proof {
    roster.is_in_order()
    roster.sheet.lists_everyone()
  }

  ordering.arrange(edit listed, Tuning {}.few, roster)
  queue = number_ties(listed, roster)
  proof order_changes_no_applicant(was, listed, queue, _contest, _programme)
  prove every one in queue {
    every other in queue {
      (order.merit(one.candidate) > order.merit(other.candidate))
        == _contest.is_ahead(_programme, one.candidate, other.candidate)
    }
  } by {
    merit.merits_follow_the_rule(
      roster.sheet,
      roster.combination,
      roster.sheet.scores_of(one.candidate),
      roster.sheet.scores_of(other.candidate),
    )
  }

  queue
}

fn number_ties(arranged: [Request], _roster: Roster) -> List<Applicant> {
  spec order = _roster.order()
  proved require is_arranged(arranged, order)
  claim are_made_from(result, arranged)
  claim every one in result {
    one.tie <= result[result.size - 1].tie and every other in result {
      (one.tie < other.tie) == (order.merit(one.candidate) > order.merit(other.candidate))
    }
  }

  var queue = List<Applicant>(), tie: u32 = 0
  queue.reserve_exact(arranged.size)
  for at, request in arranged {
    invariant are_made_from(queue, arranged[..at]) and (at == 0 or tie == queue[at - 1].tie)

    // So far, one tie has a lower number than another just if it's ahead.
    invariant every i in 0..at {
      queue[i].tie <= tie and every j in 0..at {
        (queue[i].tie < queue[j].tie)
          == (order.merit(arranged[i].member) > order.merit(arranged[j].member))
      }
    }

    if at > 0 and request.key != arranged[at - 1].key { tie += 1 }
    queue.push(Applicant { candidate: request.member, position: request.detail.position, tie })
  }

  queue
}
