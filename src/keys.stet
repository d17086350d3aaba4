// Packs a candidate's total and tie-breaking scores into Ints, like the digits of a number, so that
// the candidate with the larger key is ahead.
//
// A total and several tie-breakers out of 10 fit in one word. What doesn't fit goes in further
// words, which only matter between candidates whose earlier words are equal.
import ./combination { Combination }
import ./formula { Formula }
import ./sheet { Sheet, Spread }

// No candidate's value is above `highest`, and two that differ are at least `gap` apart. In the
// first word, two values have the same total if they round down to the same multiple of `radix`.
pub data Word { formula: Formula, highest: Int, gap: Int, radix: Int }

// Returns at least one word. The first has no value for a candidate who is excluded.
pub fn words(combination: Combination, sheet: Sheet) -> List<Word> {
  var full = List<Word>(), word = total_word(combination.total, sheet)
  for subject in combination.tie_breakers {
    if not word.append_digit(subject, sheet.spreads[subject]) {
      full.push(word)
      word = Word { formula: Formula { terms: [] }, highest: 0, gap: 1, radix: 1 }
      if not word.append_digit(subject, sheet.spreads[subject]) { panic("a word holds any score") }
    }
  }

  full.push(word)
  full
}

// Dividing the weights by their common factor keeps the order, and leaves room for tie-breakers.
fn total_word(total: Formula, sheet: Sheet) -> Word {
  var common = 0
  for term in total.terms { common = common.gcd(term.factor) }

  var formula = Formula { terms: [] }, highest = 0, gap = 0
  for term in total.terms {
    // A subject in which nobody scored adds nothing, and its factor could overflow as digits are
    // appended, since `highest` doesn't grow with it.
    spread = sheet.spreads[term.subject]
    factor = if spread.highest == 0 { 0 } else { term.factor / common }
    formula.add(term.subject, factor)
    highest += factor * spread.highest
    gap = gap.gcd(factor * spread.unit)
  }

  Word { formula, highest, gap: max(gap, 1), radix: max(gap, 1) }
}

// Widens the gaps just enough to hold the subject's scores. The closer the keys are, the fewer
// histograms it takes to tell them apart. Returns false if the word is too full.
fn Word.append_digit(edit self, subject: Size, spread: Spread) -> Bool {
  scale = (Int(spread.highest) + spread.unit).ceil_div(@gap)
  end = (@highest + @gap).checked_mul(scale) else return false
  for edit term in @formula.terms { term.factor *= scale }
  @formula.add(subject, 1)
  (@highest, @gap, @radix) = (end - spread.unit, spread.unit, @radix * scale)
  true
}
