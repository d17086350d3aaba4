// Packs a candidate's total and tie-breaking scores into Ints, like the digits of a number, so that
// the candidate with the larger key is ahead.
//
// A total and three tie-breakers out of 10 fit in one word. What doesn't fit goes in further words,
// which only matter between candidates whose earlier words are equal.
import ./combination { Combination }
import ./formula { Formula }
import ./sheet { Sheet }

// No candidate's value is above `highest`. In the first word, the tie-breakers make up less than
// `radix`.
pub data Word { formula: Formula, highest: Int, radix: Int = 1 }

// Returns at least one word. The first has no value for a candidate who is excluded.
pub fn words(combination: Combination, sheet: Sheet) -> List<Word> {
  var full = List<Word>(), word = total_word(combination.total, sheet)
  for subject in combination.tie_breakers {
    radix = Int(sheet.highest[subject]) + 1
    if (word.highest + 1).checked_mul(radix) is none {
      full.push(word)
      word = Word { formula: Formula { terms: [] }, highest: 0 }
    }

    word.append_digit(subject, radix)
  }

  full.push(word)
  full
}

// Dividing the weights by their common factor keeps the order, and leaves room for tie-breakers.
fn total_word(total: Formula, sheet: Sheet) -> Word {
  var common = 0
  for term in total.terms { common = common.gcd(term.factor) }

  var word = Word { formula: Formula { terms: [] }, highest: 0 }
  for term in total.terms {
    // A subject in which nobody scored adds nothing, and its factor could overflow as digits are
    // appended, since `highest` doesn't grow with it.
    highest = Int(sheet.highest[term.subject])
    factor = if highest == 0 { 0 } else { term.factor / common }
    word.formula.add(term.subject, factor)
    word.highest += factor * highest
  }

  word
}

fn Word.append_digit(edit self, subject: Size, radix: Int) {
  for edit term in @formula.terms { term.factor *= radix }
  @formula.add(subject, 1)
  @highest = @highest * radix + (radix - 1)
  @radix *= radix
}
