// The tables that say who was admitted where.
import ./admission { Admissions }
import ./choices { Choices }
import ./numbers
import ./programme { Programme }
import ./sheet { Sheet }

pub const candidates_header = "id,province,programme,choice,total\n"

// Returns the lines of the candidates in one block.
pub fn candidate_rows(
  sheet: Sheet,
  programmes: [Programme],
  choices: [Choices],
  admissions: Admissions,
  block_number: Size,
) -> List<u8> {
  block = sheet.blocks[block_number]
  ids = block.ids.spell()
  var out = List<u8>()
  for row in 0..block.size {
    candidate = sheet.firsts[block_number] + row
    position = admissions.positions[candidate]
    out.extend(ids.at(row))
    out.extend(",{sheet.provinces[block.province(row)]},")
    if choices[candidate].get(position) is some(chosen) {
      programme = programmes[chosen]
      total = programme.combination.total.value(block, row)
        else panic("a candidate who is admitted sat every subject")
      out.extend("{programme.name},{position + 1},")
      numbers.write_total(edit out, total)
    } else {
      out.extend(",,")
    }

    out.push('\n')
  }

  out
}
