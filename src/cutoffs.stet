// The cutoff for a number of places. Everyone whose rank is within the places is admitted. Fully
// tied candidates share a rank, so a tie for the last place admits all of them.
import parallel
import ./combination { Combination }
import ./family
import ./formula { Formula }
import ./grid { Grid }
import ./keys { Word }
import ./numbers
import ./selection { Group }
import ./sheet { Sheet }
import ./tuning { Tuning }

pub type Places = Int where it >= 0

pub const header = "combination,places,candidates,admitted,total,tie_breakers\n"

// Returns the lines of each combination, one for each number of places.
pub fn rows(
  sheet: Sheet,
  combinations: [Combination],
  all_places: [Places],
  tuning: Tuning = Tuning {},
) -> List<List<u8>> {
  families = family.find_all(combinations, sheet)
  found = parallel.map(families, each => {
    grid = Grid.new(sheet, each.subjects, tuning) else return parallel.map(
      each.members,
      at => rows_by_list(sheet, combinations[at], all_places, tuning),
    )
    counts = grid.count(sheet, tuning)
    parallel.map(
      each.members,
      at => rows_by_grid(sheet, combinations[at], all_places, grid, counts),
    )
  })

  family.in_order(families, found, combinations.size)
}

fn rows_by_grid(
  sheet: Sheet,
  combination: Combination,
  all_places: [Places],
  grid: Grid,
  counts: [u32],
) -> List<u8> {
  proved require grid.is_for(sheet)

  words = keys.words(combination, sheet)
  shards: List<List<Group>> = [grid.groups(sheet, words[0].formula, counts)]
  lines(sheet, combination, all_places, words, shards, (formula, cell) => {
    grid.value(sheet, formula, cell)
  })
}

fn rows_by_list(
  sheet: Sheet,
  combination: Combination,
  all_places: [Places],
  tuning: Tuning,
) -> List<u8> {
  words = keys.words(combination, sheet)
  shards = parallel.map(sheet.shards(tuning.shard_size), ((first, end)) => {
    list_candidates(sheet, words[0].formula, first, end)
  })

  lines(sheet, combination, all_places, words, shards, (formula, candidate) => {
    seat = sheet.seat(candidate)
    formula.value(sheet.blocks[seat.block], seat.row)
      else panic("a candidate who is ranked sat every subject")
  })
}

// Returns a group for each candidate in a range of blocks who sat all of the key's subjects.
fn list_candidates(sheet: Sheet, key: Formula, first: Size, end: Size) -> List<Group> {
  subjects = key.subjects()
  seated = sheet.blocks[first..end].map(block => block.who_sat(subjects))
  var groups = List<Group>()
  groups.reserve_exact(seated.sum(rows => rows.size))
  for at in first..end {
    rows = seated[at - first]
    for position, value in key.values(sheet.blocks[at], rows) {
      groups.push(Group { key: value, member: u32(sheet.firsts[at] + rows[position]), tag: 1 })
    }
  }

  groups
}

// `value_of` works out a formula for a member of one of the groups.
fn lines(
  sheet: Sheet,
  combination: Combination,
  all_places: [Places],
  words: [Word],
  shards: [List<Group>],
  value_of: fn(Formula, u32) -> Int,
) -> List<u8> {
  candidates = selection.size(shards)
  var last_places: List<Size> = all_places.map(places => Size(min(places, candidates))).sorted()
  last_places.retain(place => place > 0)
  ties = selection.ties_at(shards, last_places, words.size, (member, word) => {
    value_of(words[word].formula, member)
  })

  var out = List<u8>()
  for places in all_places {
    out.extend("{combination.name},{places},{candidates},")
    last_place = min(places, candidates)
    if last_place == 0 {
      out.extend("0,,")
    } else {
      tie = ties[last_places.partition_point(place => place < last_place)]
      out.extend("{tie.end},")
      write_scores(edit out, sheet, combination, formula => value_of(formula, tie.member))
    }

    out.push('\n')
  }

  out
}

fn write_scores(
  edit out: List<u8>,
  sheet: Sheet,
  combination: Combination,
  value_of: fn(Formula) -> Int,
) {
  numbers.write_total(edit out, value_of(combination.total))
  out.push(',')
  for at, subject in combination.tie_breakers {
    if at > 0 { out.push(';') }
    out.extend("{sheet.subjects[subject]}=")
    score = value_of(Formula.of_subject(subject))
    numbers.write_score(edit out, numbers.Thousandths(score))
  }
}
