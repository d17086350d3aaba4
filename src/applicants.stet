// Lines up each programme's eligible applicants in its combination's order. Nobody else is ranked
// there, so the work doesn't grow with the number of combinations.
import parallel
import ./contest { Contest }
import ./histogram { Entry }
import ./ordering
import ./roster { Roster }
import ./tuning { Tuning }

// Threads take this many runs of candidates, and list the applicants in each separately.
const shard_count = 16

// The member is a candidate's position in the scores, and the tag is the programme's position in
// their choices. Once they're lined up, the key is the number of their full tie, from 0 for the
// best.
pub type Applicant = Entry

// Returns each programme's applicants, from the best down.
pub fn line_up_all(contest: Contest) -> List<List<Applicant>> {
  sheet = contest.sheet
  rosters =
    contest.programmes.map(programme => Roster.new(sheet, programme.combination, :candidates))
  shards = parallel.filled_by(shard_count, shard => {
    (first, end) = (sheet.size * shard / shard_count, sheet.size * (shard + 1) / shard_count)
    list_applicants(contest, rosters, first, end)
  })

  parallel.filled_by(rosters.size, at => line_up(shards.flat_map(shard => shard[at]), rosters[at]))
}

// Lists each programme's applicants among a run of candidates, with the first words of their keys.
fn list_applicants(
  contest: Contest,
  rosters: [Roster],
  first: Size,
  end: Size,
) -> List<List<Applicant>> {
  var listed = List.filled(rosters.size, List<Applicant>())
  for candidate in first..end {
    seat = contest.sheet.seat(candidate)
    block = contest.sheet.blocks[seat.block]
    for position, chosen in contest.choices[candidate] {
      if not contest.programmes[chosen].accepts(block, seat.row) { continue }
      key = rosters[chosen].words[0].formula.value(block, seat.row)
        else panic("a candidate who is eligible sat every subject")
      listed[chosen].push(Applicant { key, member: u32(candidate), tag: u32(position) })
    }
  }

  listed
}

fn line_up(take applicants: List<Applicant>, roster: Roster) -> List<Applicant> {
  ordering.arrange(edit applicants, Tuning {}.few, roster)
  var tie = 0, last_key = applicants.first()?.key
  for edit applicant in applicants {
    if last_key != applicant.key { tie += 1 }
    last_key = replace(edit applicant.key, tie)
  }

  applicants
}
