// The cutoff for a number of places. Everyone whose rank is within the places is admitted. Fully
// tied candidates share a rank, so a tie for the last place admits all of them.
import parallel
import ./block { Block }
import ./combination { Combination }
import ./keys { Word }
import ./numbers
import ./selection { Group }
import ./sheet { Sheet }

pub type Places = Int where it >= 0

const shard_size = 1 << 16

pub const header = "combination,places,candidates,admitted,total,tie_breakers\n"

// Returns a line for each number of places. With a province, only its candidates compete for them.
pub fn rows(
  sheet: Sheet,
  combination: Combination,
  province: Size?,
  all_places: [Places],
) -> List<u8> {
  words = keys.words(combination, sheet)
  shards = parallel.map(sheet.shards(shard_size), ((first, end)) => {
    competitors(sheet, words[0], province, first, end)
  })

  candidates = selection.size(shards)
  var last_places: List<Size> = all_places.map(places => Size(min(places, candidates))).sorted()
  last_places.retain(place => place > 0)
  ties = selection.ties_at(shards, last_places, words.size, (candidate, word) => {
    seat = sheet.seat(candidate)
    words[word].formula.value(sheet.blocks[seat.block], seat.row)
      else panic("the first word excludes anyone who missed a subject")
  })

  var out = List<u8>()
  for places in all_places {
    out.extend("{combination.name},{places},{candidates},")
    last_place = min(places, candidates)
    if last_place == 0 {
      out.extend("0,,")
    } else {
      tie = ties[last_places.partition_point(place => place < last_place)]
      out.extend("{tie.end},")
      seat = sheet.seat(tie.member)
      write_scores(edit out, sheet, combination, sheet.blocks[seat.block], seat.row)
    }

    out.push('\n')
  }

  out
}

fn competitors(sheet: Sheet, word: Word, province: Size?, first: Size, end: Size) -> List<Group> {
  var groups = List<Group>()
  for at in first..end {
    block = sheet.blocks[at]
    var rows = block.who_sat(word.formula.subjects())
    if province is some(only) { rows.retain(row => block.province(row) == only) }
    for position, key in word.formula.values(block, rows) {
      groups.push(Group { key, member: u32(sheet.firsts[at] + rows[position]), size: 1 })
    }
  }

  groups
}

fn write_scores(
  edit out: List<u8>,
  sheet: Sheet,
  combination: Combination,
  block: Block,
  row: Size,
) {
  total = combination.total.value(block, row) else panic("a candidate who is ranked has a total")
  numbers.write_total(edit out, total)
  out.push(',')
  for at, subject in combination.tie_breakers {
    score = block.value(subject, row) else panic("a candidate who is ranked sat every subject")
    if at > 0 { out.push(';') }
    out.extend("{sheet.subjects[subject]}=")
    numbers.write_score(edit out, numbers.Thousandths(score))
  }
}
