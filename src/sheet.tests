// Reads a sheet back, for the tests of the modules that make or change one.
import ./numbers { Thousandths }
import ./plain { Candidate }
import ./reader { Score }

// Returns what the sheet holds, in the plain version's form.
pub fn candidates_of(sheet: Sheet) -> List<Candidate> {
  sheet.blocks.flat_map(block => List.filled_by(block.size, row => Candidate {
    id: block.ids.text(row).utf8_lossy(),
    province: sheet.provinces[block.province(row)],
    scores: List.filled_by(sheet.subjects.size, subject => {
      block.value(subject, row).map(score => Thousandths(score))
    }),
  }))
}

pub fn ids_of(sheet: Sheet) -> List<Text> { candidates_of(sheet).map(candidate => candidate.id) }

pub fn column_of(sheet: Sheet, subject: Size) -> List<Score> {
  candidates_of(sheet).map(candidate => candidate.scores[subject])
}
