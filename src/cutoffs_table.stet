// The table of cutoffs, which has a row for each combination and each number of places.
import parallel
import ./combination { Combination }
import ./cutoffs { Cutoffs, Marks, Places }
import ./numbers
import ./sheet { Sheet }

pub const header = "combination,places,candidates,admitted,total,tie_breakers\n"

// Returns the lines of each combination, one for each number of places.
pub fn rows(
  sheet: Sheet,
  combinations: [Combination],
  all_places: [Places],
  found: [Cutoffs],
) -> List<List<u8>> {
  parallel.filled_by(found.size, at => lines(sheet, combinations[at], all_places, found[at]))
}

fn lines(
  sheet: Sheet,
  combination: Combination,
  all_places: [Places],
  cutoffs: Cutoffs,
) -> List<u8> {
  var out = List<u8>()
  for at, cutoff in cutoffs.all {
    out.extend("{combination.name},{all_places[at]},{cutoffs.candidates},{cutoff.admitted},")
    write_marks(edit out, sheet, combination, cutoff.last)
    out.push('\n')
  }

  out
}

// Writes the cells for the total and the tie-breakers, which are empty if nobody is admitted.
pub fn write_marks(edit out: List<u8>, sheet: Sheet, combination: Combination, last: Marks?) {
  marks = last else return out.push(',')
  numbers.write_total(edit out, marks.total)
  out.push(',')
  for at, subject in combination.tie_breakers {
    if at > 0 { out.push(';') }
    out.extend("{sheet.subjects[subject]}=")
    numbers.write_score(edit out, numbers.Thousandths(marks.tie_breakers[at]))
  }
}
