// The programmes that each candidate wants, from a CSV file with the header id,choices.
import parallel
import ./input { Mistake }
import ./programme { Programme }
import ./sheet { Sheet }

// Positions in the file of programmes, with the most wanted first.
pub type Choices = List<u32>

// Returns everyone's choices, in the order of the scores. Of several bad lines, the first is
// reported.
pub fn parse_all(text: [u8], sheet: Sheet, programmes: [Programme]) -> List<Choices> {
  lines = input.lines_under("id,choices", text)
  seats = sheet.seats_of(lines.map(((_, row)) => row.cut(',').0.trim()))

  // Which of the lines is each candidate's first.
  var firsts = List<Size?>.filled(sheet.size, none)
  for at, found in reverse seats {
    if found is some(seat) { firsts[sheet.position(seat)] = at }
  }

  var numbers = Map<[u8], u32>()
  for number, programme in programmes { numbers[programme.name.bytes] = u32(number) }

  var lists = parallel.filled_by(lines.size, at => {
    (line, row) = lines[at]
    (id, list) = cut_fields(row) catch e { fail e.on_line(line) }
    seat = seats[at] else fail Mistake { line, message: "the scores have no candidate {id}" }
    if firsts[sheet.position(seat)] != at {
      fail Mistake { line, message: "candidate {id} is listed twice" }
    }

    parse_list(list, numbers) catch e { fail e.on_line(line) }
  })

  firsts.map(first => if first is some(at) { replace(edit lists[at], []) } else { [] })
}

fn cut_fields(row: [u8]) -> (Str, [u8]) {
  fields = row.split(',').list()
  [id, list] = fields else fail Mistake { message: "expected 2 fields, but found {fields.size}" }
  (input.id(id), list)
}

fn parse_list(list: [u8], numbers: Map<[u8], u32>) -> Choices {
  if list.is_empty() { return [] }
  var chosen = Set<u32>()
  for field in list.split(';') {
    if numbers.get(field.trim()) is some(number) and chosen.add(number) { continue }
    name = input.name(field, "choice")
    if numbers.has(name.bytes) { fail Mistake { message: "{name} is chosen twice" } }
    fail Mistake { message: "there's no programme {name}" }
  }

  chosen.keys()
}
