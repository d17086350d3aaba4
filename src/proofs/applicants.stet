// Why each programme's queue has just its applicants, in its combination's order.
part of applicants

spec fn is_roster_of(roster: Roster, contest: Contest, programme: Int) -> Bool {
  0 <= programme < contest.programmes.size
    and identical(roster.sheet, contest.sheet)
    and identical(roster.combination, contest.programmes[programme].combination)
    and roster.members is :candidates
}

// They have the first words of their keys.
spec fn have_keys(listed: [Applicant], roster: Roster) -> Bool {
  every applicant in listed {
    applicant.key == roster.words[0].on(roster.sheet.scores_of(applicant.member))
  }
}

spec fn shard_start(size: Int, shard: Int) -> Int { size * shard / shard_count }

proof fn shards_join(
  shards: [List<List<Applicant>>],
  count: Int,
  contest: Contest,
  programme: Int,
  roster: Roster,
) {
  require 0 <= count <= shards.size, programme >= 0
  require every at, shard in shards {
    programme < shard.size
      and have_keys(shard[programme], roster)
      and are_applicants(
        shard[programme],
        contest,
        programme,
        shard_start(contest.sheet.size, at),
        shard_start(contest.sheet.size, at + 1),
      )
  }

  spec joined = shards[..count].flat_map(shard => shard.get(programme) else [])
  claim have_keys(joined, roster)
  claim are_applicants(joined, contest, programme, 0, shard_start(contest.sheet.size, count))

  if count > 0 { shards_join(shards, count - 1, contest, programme, roster) }
}

proof fn order_changes_no_applicant(
  was: [Applicant],
  now: [Applicant],
  contest: Contest,
  programme: Int,
) {
  require is_permutation(who(now), who(was)),
    are_applicants(was, contest, programme, 0, contest.sheet.size)
  claim are_applicants(now, contest, programme, 0, contest.sheet.size)

  prove every applicant in was {
    has_application(now, applicant.member, applicant.detail.position)
  }
}
