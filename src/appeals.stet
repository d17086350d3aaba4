// Corrections to the scores, from a CSV file with the header id,subject,score.
import parallel
import ./block { Seat }
import ./input { Mistake }
import ./reader
import ./sheet { Correction, Sheet }

// An empty score makes the candidate absent. Of several bad lines, the first is reported.
pub fn parse_all(text: [u8], sheet: Sheet) -> List<Correction> {
  lines = input.lines_under("id,subject,score", text)
  seats = sheet.seats_of(lines.map(((_, appeal)) => appeal.cut(',').0.trim()))
  parallel.filled_by(lines.size, at => {
    (line, appeal) = lines[at]
    parse(appeal, line, seats[at], sheet)
  })
}

// `found` is the candidate whom the appeal's first field names.
fn parse(appeal: [u8], line: Int, found: Seat?, sheet: Sheet) -> Correction {
  fields = appeal.split(',').list()
  [id_field, subject_name, score] = fields
    else fail Mistake { line, message: "expected 3 fields, but found {fields.size}" }

  id = input.id(id_field, line)
  seat = found else fail Mistake { line, message: "the scores have no candidate {id}" }
  subject = sheet.subject_named(subject_name, line)
  Correction {
    line,
    seat,
    subject,
    score: reader.parse_score(score, sheet.subjects[subject], line),
  }
}
