// Why each programme's queue has just its applicants, in its combination's order.
part of applicants

spec fn is_roster_of(roster: Roster, contest: Contest, programme: Int) -> Bool {
  0 <= programme < contest.programmes.size
    and identical(roster.sheet, contest.sheet)
    and identical(roster.combination, contest.programmes[programme].combination)
    and roster.members is :candidates
}

spec fn has_request(listed: [Request], candidate: Int, position: Int) -> Bool {
  any request in listed {
    request.member == candidate and request.detail.position == position
  }
}

// They're the programme's requests from the candidates from `first` up to `end`, and no others.
spec fn are_requests(
  listed: [Request],
  contest: Contest,
  programme: Int,
  first: Int,
  end: Int,
) -> Bool {
  (every request in listed {
    contest.applies(request.member, request.detail.position, programme)
  })
    and every candidate in max(first, 0)..min(end, contest.choices.size) {
      every position in 0..contest.choices[candidate].size {
        if contest.applies(candidate, position, programme) {
          has_request(listed, candidate, position)
        }
      }
    }
}

// They have the first words of their keys.
spec fn have_keys(listed: [Request], roster: Roster) -> Bool {
  every request in listed {
    request.key == roster.words[0].on(roster.sheet.scores_of(request.member))
  }
}

spec fn shard_start(size: Int, shard: Int) -> Int { size * shard / shard_count }

proof fn shards_join(
  shards: [List<List<Request>>],
  count: Int,
  contest: Contest,
  programme: Int,
  roster: Roster,
) {
  require 0 <= count <= shards.size, programme >= 0
  require every at, shard in shards {
    programme < shard.size
      and have_keys(shard[programme], roster)
      and are_requests(
        shard[programme],
        contest,
        programme,
        shard_start(contest.sheet.size, at),
        shard_start(contest.sheet.size, at + 1),
      )
  }

  spec joined = shards[..count].flat_map(shard => shard.get(programme) else [])
  claim have_keys(joined, roster)
  claim are_requests(joined, contest, programme, 0, shard_start(contest.sheet.size, count))

  if count > 0 { shards_join(shards, count - 1, contest, programme, roster) }
}

// There's an applicant for each request, in the same order.
spec fn are_made_from(queue: [Applicant], requests: [Request]) -> Bool {
  queue.size == requests.size and every at, request in requests {
    queue[at].candidate == request.member and queue[at].position == request.detail.position
  }
}

proof fn order_changes_no_applicant(
  listed: [Request],
  arranged: [Request],
  queue: [Applicant],
  contest: Contest,
  programme: Int,
) {
  require is_permutation(who(arranged), who(listed)), are_made_from(queue, arranged)
  require are_requests(listed, contest, programme, 0, contest.sheet.size)
  claim are_applicants(queue, contest, programme)

  prove every request in listed {
    has_application(queue, request.member, request.detail.position)
  }
}
