// The tables that say who was admitted where.
import parallel
import ./admission { Admissions }
import ./applicants { are_queues }
import ./contest { Contest }
import ./cutoffs { Marks }
import ./cutoffs_table
import ./numbers
import ./roster { Roster }

pub const candidates_header = "id,province,programme,choice,total\n"

// Returns the lines of the candidates in one block.
pub fn candidate_rows(contest: Contest, admissions: Admissions, block_number: Size) -> List<u8> {
  sheet = contest.sheet
  block = sheet.blocks[block_number]
  ids = block.ids.spell()
  var out = List<u8>()
  for row in 0..block.size {
    candidate = sheet.firsts[block_number] + row
    position = admissions.positions[candidate]
    out.extend(ids.at(row))
    out.extend(",{sheet.provinces[block.province(row)]},")
    if contest.choices[candidate].get(position) is some(chosen) {
      programme = contest.programmes[chosen]
      total = programme.combination.total.value(block, row)
        else panic("a candidate who is admitted sat every subject")
      out.extend("{programme.name},{position + 1},")
      numbers.write_total(edit out, total)
    } else {
      out.extend(",,")
    }

    out.push('\n')
  }

  out
}

pub const programmes_header = "programme,places,applicants,admitted,total,tie_breakers\n"

pub fn programme_rows(contest: Contest, admissions: Admissions) -> List<List<u8>> {
  proved require are_queues(admissions.applicants, contest)

  parallel.filled_by(contest.programmes.size, at => programme_row(contest, admissions, at))
}

fn programme_row(contest: Contest, admissions: Admissions, at: Size) -> List<u8> {
  proved require are_queues(admissions.applicants, contest)

  (sheet, programme) = (contest.sheet, contest.programmes[at])
  applicants = admissions.applicants[at]
  admitted =
    applicants.filter(applicant => admissions.positions[applicant.candidate] == applicant.position)
  roster = Roster.new(sheet, programme.combination, :candidates)
  proof sheet.lists_everyone()
  lowest = admitted.last().map(applicant => Marks.of_member(applicant.candidate, roster))

  var out = List<u8>()
  out.extend("{programme.name},{programme.places_text},{applicants.size},{admitted.size},")
  cutoffs_table.write_marks(edit out, sheet, programme.combination, lowest)
  out.push('\n')
  out
}
