// Corrections to the scores, from a CSV file with the header id,subject,score.
import parallel
import ./block { Seat }
import ./input { Mistake }
import ./reader { Score }
import ./sheet { Sheet }

pub data Correction { line: Int, seat: Seat, subject: Size, score: Score }

// Applies the lines in order, so the last appeal of a score stands. An empty score makes the
// candidate absent. Returns what was applied.
pub fn apply(edit corrected: Sheet, text: [u8]) -> List<Correction> {
  lines = input.lines_under("id,subject,score", text)
  seats = corrected.seats_of(lines.map(((_, appeal)) => appeal.cut(',').0.trim()))
  corrections = parallel.filled_by(lines.size, at => {
    (line, appeal) = lines[at]
    Correction.parse(appeal, line, seats[at], corrected)
  })

  for correction in corrections {
    corrected.correct(correction.subject, correction.seat, correction.score)
  }

  corrections
}

// `found` is the candidate whom the appeal's first field names.
fn Correction.parse(appeal: [u8], line: Int, found: Seat?, sheet: Sheet) -> Correction {
  fields = appeal.split(',').list()
  [id_field, subject_name, score] = fields
    else fail Mistake { line, message: "expected 3 fields, but found {fields.size}" }

  id = input.name(id_field, "id", line)
  seat = found else fail Mistake { line, message: "the scores have no candidate {id}" }
  subject = sheet.subject_named(subject_name, line)
  Correction {
    line,
    seat,
    subject,
    score: reader.parse_score(score, sheet.subjects[subject], line),
  }
}
