// Corrections to the scores, from a CSV file with the header id,subject,score.
import ./input { Mistake, Piece }
import ./sheet { Sheet }

// Applies the lines in order, so the last appeal of a score stands. An empty score makes the
// candidate absent. After a mistake, the sheet has only some of the corrections.
pub fn apply(edit corrected: Sheet, text: [u8]) {
  (header, body) = Piece.of_file(text).cut_header()
  if header.split(',').list().map(name => name.trim().utf8_lossy()) != ["id", "subject", "score"] {
    fail Mistake { line: 1, message: "expected the header id,subject,score" }
  }

  for (line, appeal) in body.lines() {
    fields = appeal.split(',').list()
    [id, subject_name, score] = fields
      else fail Mistake { line, message: "expected 3 fields, but found {fields.size}" }

    candidate = corrected.candidate_named(id, line)
    subject = corrected.subject_named(subject_name, line)
    corrected.correct(
      subject,
      candidate,
      sheet.parse_score(score, corrected.subjects[subject], line),
    )
  }
}
