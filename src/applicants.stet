// Lines up each programme's eligible applicants in its combination's order. Nobody else is ranked
// there, so the work doesn't grow with the number of combinations.
import parallel
import ./choices { Choices }
import ./histogram { Entry }
import ./ordering
import ./programme { Programme }
import ./roster { Roster }
import ./sheet { Sheet }
import ./tuning { Tuning }

// Threads take this many runs of candidates, and list the applicants in each separately.
const shard_count = 16

// The member is a candidate's position in the scores, and the tag is the programme's position in
// their choices. Once they're lined up, the key is the number of their full tie, from 0 for the
// best.
pub type Applicant = Entry

// Returns each programme's applicants, from the best down.
pub fn line_up_all(
  sheet: Sheet,
  programmes: [Programme],
  choices: [Choices],
) -> List<List<Applicant>> {
  rosters = programmes.map(programme => Roster.new(sheet, programme.combination, :candidates))
  shards = parallel.filled_by(shard_count, shard => {
    (first, end) = (sheet.size * shard / shard_count, sheet.size * (shard + 1) / shard_count)
    list_applicants(sheet, programmes, choices, rosters, first, end)
  })

  parallel.filled_by(
    programmes.size,
    at => line_up(shards.flat_map(shard => shard[at]), rosters[at]),
  )
}

// Lists each programme's applicants among a run of candidates, with the first words of their keys.
fn list_applicants(
  sheet: Sheet,
  programmes: [Programme],
  choices: [Choices],
  rosters: [Roster],
  first: Size,
  end: Size,
) -> List<List<Applicant>> {
  var listed = List.filled(programmes.size, List<Applicant>())
  for candidate in first..end {
    seat = sheet.seat(candidate)
    block = sheet.blocks[seat.block]
    for position, chosen in choices[candidate] {
      if not programmes[chosen].accepts(block, seat.row) { continue }
      key = rosters[chosen].words[0].formula.value(block, seat.row)
        else panic("a candidate who is eligible sat every subject")
      listed[chosen].push(Applicant { key, member: u32(candidate), tag: u32(position) })
    }
  }

  listed
}

fn line_up(take applicants: List<Applicant>, roster: Roster) -> List<Applicant> {
  ordering.arrange(edit applicants, Tuning {}.few, roster)
  var tie = 0, last_key = applicants.first()?.key
  for edit applicant in applicants {
    if last_key != applicant.key { tie += 1 }
    last_key = replace(edit applicant.key, tie)
  }

  applicants
}
