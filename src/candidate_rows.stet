// The rows of a CSV file that each start with a candidate's id, as the appeals and the choices do.
import parallel
import ./block { Seat }
import ./input { Mistake }
import ./sheet { Sheet }

// `seats` has each line's candidate, or none if the scores don't have its id.
pub type CandidateRows { lines: List<(Int, [u8])>, pub readonly seats: List<Seat?> }

// A row that has the right number of fields, of which the first is some candidate's id.
pub data Row<count> { line: Int, id: Str, seat: Seat, fields: [[u8]; count] }

// The header has to have just those columns. All of the ids are looked up at once.
pub fn CandidateRows.new(columns: Str, text: [u8], sheet: Sheet) -> CandidateRows {
  from text

  lines = input.lines_under(columns, text)
  seats = sheet.seats_of(lines.map(((_, row)) => row.cut(',').0.trim()))
  CandidateRows { lines, seats }
}

// Calls `parse` with each row's position and the row, on all cores. Of several bad lines, the first
// is reported.
pub fn CandidateRows.parse_each<count, T: Owned>(
  self,
  parse: pure fn(Size, Row<count>) -> T fails Mistake,
) -> List<T> {
  parallel.filled_by(@lines.size, at => {
    parse(at, @row<count>(at)) catch e { fail e.on_line(@lines[at].0) }
  })
}

inline fn CandidateRows.row<count>(self, at: Size) -> Row<count> {
  (line, text) = @lines[at]
  fields = input.fields<count>(text)
  id = input.id(fields[0])
  seat = @seats[at] else fail Mistake { message: "the scores have no candidate {id}" }
  Row { line, id, seat, fields }
}
