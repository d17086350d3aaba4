// The programmes that each candidate wants, from a CSV file with the header id,choices.
import ./candidate_rows { CandidateRows }
import ./input { Mistake }
import ./programme { Programme }
import ./sheet { Sheet }

// Positions in the file of programmes, with the most wanted first.
pub type Choices = List<u32>

// Returns everyone's choices, in the order of the scores. Of several bad lines, the first is
// reported.
pub fn parse_all(text: [u8], sheet: Sheet, programmes: [Programme]) -> List<Choices> {
  rows = CandidateRows.new("id,choices", text, sheet)

  // Which of the rows is each candidate's first.
  var firsts = List<Size?>.filled(sheet.size, none)
  for at, found in reverse rows.seats {
    if found is some(seat) { firsts[sheet.position(seat)] = at }
  }

  var numbers = Map<[u8], u32>()
  for number, programme in programmes { numbers[programme.name.bytes] = u32(number) }

  var lists = rows.parse_each<2, Choices>((at, row) => {
    if firsts[sheet.position(row.seat)] != at {
      fail Mistake { message: "candidate {row.id} is listed twice" }
    }

    parse_list(row.fields[1], numbers)
  })

  firsts.map(first => if first is some(at) { replace(edit lists[at], []) } else { [] })
}

fn parse_list(list: [u8], numbers: Map<[u8], u32>) -> Choices {
  if list.is_empty() { return [] }
  var chosen = Set<u32>()
  for field in list.split(';') {
    if numbers.get(field.trim()) is some(number) and chosen.add(number) { continue }
    name = input.name(field, "choice")
    if numbers.has(name.bytes) { fail Mistake { message: "{name} is chosen twice" } }
    fail Mistake { message: "there's no programme {name}" }
  }

  chosen.keys()
}
