// Appeals correct the scores. Each round of them is a CSV file with the header id,subject,score.
import ./block { Seat }
import ./candidate_rows { CandidateRows, Row }
import ./reader { Score }
import ./sheet { Sheet }

// A candidate's new score in one subject, or none if they now count as absent. The line is in its
// round's file. There may be millions of these, so the positions are kept small.
pub data Appeal { line: Int, block: u32, row: u32, subject: u32, score: Score }

pub fn Appeal.seat(self) -> Seat { Seat { block: @block, row: @row } }

// Of several bad lines, the first is reported.
pub fn parse_all(text: [u8], sheet: Sheet) -> List<Appeal> {
  rows = CandidateRows.new("id,subject,score", text, sheet)
  rows.parse_each<3, Appeal>((_, row) => parse(row, sheet))
}

fn parse(row: Row<3>, sheet: Sheet) -> Appeal {
  [_, subject_name, score] = row.fields
  subject = sheet.subject_named(subject_name)
  Appeal {
    line: row.line,
    block: u32(row.seat.block),
    row: u32(row.seat.row),
    subject: u32(subject),
    score: reader.parse_score(score, sheet.subjects[subject]),
  }
}

spec fn last_appeal(appeals: [Appeal], at: Int, subject: Int, row: Int) -> Appeal? {
  appeals.last_where(
    appeal => appeal.block == at and appeal.row == row and appeal.subject == subject
  )
}

pub fn apply(rounds: [List<Appeal>], edit sheet: Sheet) {
  // Each score is that of its last appeal, in the last round that has one. Nothing else changes.
  claim sheet.blocks.size == old sheet.blocks.size and every at, block in sheet.blocks {
    was = (old sheet.blocks)[at]
    block.size == was.size
      and identical(block.ids, was.ids)
      and every column in 0..sheet.markings.size {
        every row in 0..block.size {
          match last_appeal(rounds.flat_map(round => round), at, column, row) {
            some(appeal) => block.holds(column, row, appeal.score)
            none => block.agrees_with(was, column, row, row)
          }
        }
      }
  }

  sheet.set_scores(share_out(rounds, sheet.blocks.size))
}

// Each block has its own candidates' appeals, in their order.
spec fn are_shared_out(appeals: [Appeal], by_block: [List<Appeal>]) -> Bool {
  every at, own in by_block { own == appeals.filter(appeal => appeal.block == at) }
}

fn share_out(rounds: [List<Appeal>], blocks: Size) -> List<List<Appeal>> {
  claim result.size == blocks and are_shared_out(rounds.flat_map(round => round), result)

  var by_block = List.filled(blocks, List<Appeal>())
  for number, round in rounds {
    invariant are_shared_out(rounds[..number].flat_map(each => each), by_block)

    for done, appeal in round {
      invariant are_shared_out(rounds[..number].flat_map(each => each) + round[..done], by_block)

      by_block[appeal.block].push(appeal)
    }
  }

  by_block
}
