// A candidate's *key* stands for their total and their tie-breaking scores in one combination. Of
// two candidates, the one with the higher key is ahead, and equal keys are a full tie. So the
// histograms need to know nothing about subjects.
//
// A key is a list of *words*, which are Ints, and the first word that differs decides. The first
// has the total in its highest digits, and then as many tie-breakers as fit, which is usually all
// of them. With whole scores from 0 to 9, the key for `math + art; math` is 10 * (math + art) +
// math.
import ./block { Scores }
import ./combination { Combination }
import ./formula { Formula, sum_of }
import ./multiples
import ./sheet { Sheet }

// How to work out one word of anyone's key. No candidate's value is above `highest`, and two that
// differ are at least `gap` apart. In the first word, two values have the same total if they round
// down to the same multiple of `radix`.
pub data Word { formula: Formula, highest: Int, gap: Int where it >= 1, radix: Int where it >= 1 }

pub spec fn Word.on(self, scores: Scores) -> Int { @formula.exact(scores) }

// The difference in the first word that differs, or 0 if none does.
pub spec fn lead(words: [Word], a: Scores, b: Scores) -> Int {
  last = words.last() else return 0
  so_far = lead(words[..words.size - 1], a, b)
  if so_far != 0 { so_far } else { last.on(a) - last.on(b) }
}

pub spec fn have_same_sign(a: Int, b: Int) -> Bool { (a > 0) == (b > 0) and (a < 0) == (b < 0) }

// These words order any scores that the sheet allows just as the combination does.
pub spec fn are_keys(words: [Word], combination: Combination, sheet: Sheet) -> Bool {
  words.size >= 1
    and combination.total.fits(sheet.subjects.size)
    and (every subject: Size {
      words[0].formula.has_subject(subject) == combination.total.has_subject(subject)
    })
    and (every word in words { word.is_within(combination.total) and word.is_sound(sheet) })
    and words[0].leads_with(combination.total, sheet)
    and every a: Scores {
      every b: Scores {
        if sheet.allows(a) and sheet.allows(b) {
          have_same_sign(lead(words, a, b), combination.lead(a, b))
        }
      }
    }
}

pub spec fn Word.is_within(self, total: Formula) -> Bool {
  every subject: Size {
    if @formula.has_subject(subject) { total.has_subject(subject) }
  }
}

// What `highest` and `gap` mean, and that there's room for a gap below the next multiple of
// `radix`.
pub spec fn Word.is_sound(self, sheet: Sheet) -> Bool {
  every a: Scores {
    if sheet.allows(a) {
      0 <= @on(a) <= @highest and @on(a) % @radix + @gap <= @radix and every b: Scores {
        if sheet.allows(b) and @on(a) > @on(b) { @on(a) - @on(b) >= @gap }
      }
    }
  }
}

pub spec fn Word.leads_with(self, total: Formula, sheet: Sheet) -> Bool {
  every a: Scores {
    every b: Scores {
      if sheet.allows(a) and sheet.allows(b) and @on(a) / @radix == @on(b) / @radix {
        total.exact(a) == total.exact(b)
      }
    }
  }
}

// Returns at least one word. The first has no value for a candidate who is excluded.
pub fn words(combination: Combination, sheet: Sheet) -> List<Word> {
  claim are_keys(result, combination, sheet)

  var full = List<Word>(), word = total_word(combination.total, sheet)
  for done, subject in combination.tie_breakers {
    invariant every a: Scores {
      every b: Scores {
        if sheet.allows(a) and sheet.allows(b) {
          have_same_sign(lead(full + [word], a, b), combination.lead_after(done, a, b))
        }
      }
    }

    if not word.append_digit(subject, sheet) {
      full.push(word)
      word = Word { formula: Formula.empty(), highest: 0, gap: 1, radix: 1 }
      if not word.append_digit(subject, sheet) { panic("a word holds any score") }
    }
  }

  full.push(word)
  full
}

// Dividing the weights by their common factor keeps the order, and leaves room for tie-breakers.
fn total_word(total: Formula, sheet: Sheet) -> Word {
  claim every subject: Size {
    result.formula.has_subject(subject) == total.has_subject(subject)
  }

  claim total.fits(sheet.subjects.size)
    and result.is_sound(sheet)
    and result.leads_with(total, sheet)
  claim every a: Scores {
    every b: Scores {
      if sheet.allows(a) and sheet.allows(b) {
        have_same_sign(result.on(a) - result.on(b), total.exact(a) - total.exact(b))
      }
    }
  }

  common = common_factor(total)
  var formula = Formula.empty(), highest = 0, gap = 0
  for done, term in total.terms {
    invariant every subject: Size {
      formula.has_subject(subject)
        == any earlier in 0..done { total.terms[earlier].subject == subject }
    }

    invariant gap >= 0 and every a: Scores {
      if sheet.allows(a) {
        0 <= formula.exact(a) <= highest
          and multiples.divides(gap, formula.exact(a))
          and common * formula.exact(a) == sum_of(total.terms[..done], a)
      }
    }

    // A subject in which nobody scored adds nothing, and its factor could overflow as digits are
    // appended, since `highest` doesn't grow with it.
    spread = sheet.spreads[term.subject]
    factor = if spread.highest == 0 { 0 } else { term.factor / common }
    spec (was, was_gap) = (formula, gap)
    formula.add(term.subject, factor)
    highest += factor * spread.highest
    gap = gap.gcd(factor * spread.unit)
    prove every a: Scores {
      if sheet.allows(a) {
        0 <= factor * a.of(term.subject) <= factor * spread.highest
          and common * (factor * a.of(term.subject)) == term.factor * a.of(term.subject)
          and multiples.divides(gap, formula.exact(a))
      }
    } by {
      prove spread.holds(a.of(term.subject))
      mul_monotonic(a.of(term.subject), spread.highest, factor)
      multiples.divides_sum(gap, was_gap, was.exact(a), factor, spread.unit, a.of(term.subject))
    }
  }

  prove every a: Scores {
    every b: Scores {
      if sheet.allows(a) and sheet.allows(b) {
        have_same_sign(formula.exact(a) - formula.exact(b), total.exact(a) - total.exact(b))
          and multiples.are_apart(formula.exact(a), formula.exact(b), max(gap, 1))
      }
    }
  } by {
    scaling_keeps_order(formula.exact(a), formula.exact(b), common)
    multiples.multiples_are_apart(formula.exact(a), formula.exact(b), max(gap, 1))
  }

  Word { formula, highest, gap: max(gap, 1), radix: max(gap, 1) }
}

fn common_factor(total: Formula) -> Int {
  claim result >= 1 and every term in total.terms { term.factor % result == 0 }

  var common = 0
  for done, term in total.terms {
    invariant common >= 0
      and every at in 0..done { multiples.divides(common, total.terms[at].factor) }

    common = common.gcd(term.factor)
  }

  max(common, 1)
}

// Widens the gaps just enough to hold the subject's scores. The closer the keys are, the fewer
// histograms it takes to tell them apart. Returns false if the word is too full.
fn Word.append_digit(edit self, subject: Size, sheet: Sheet) -> Bool {
  proved require @is_sound(sheet)
  spec was = old self
  claim result or identical(self, was)
  claim @is_sound(sheet)
  claim if result {
    every other: Size {
      @formula.has_subject(other) == (other == subject or was.formula.has_subject(other))
    }
  }

  claim every a: Scores {
    if sheet.allows(a) { @on(a) / @radix == was.on(a) / was.radix }
  }

  claim every a: Scores {
    every b: Scores {
      if result and sheet.allows(a) and sheet.allows(b) {
        have_same_sign(
          @on(a) - @on(b),
          if was.on(a) != was.on(b) {
            was.on(a) - was.on(b)
          } else {
            a.of(subject) - b.of(subject)
          },
        )
      }
    }
  }

  spread = sheet.spreads[subject]
  scale = (Int(spread.highest) + spread.unit).ceil_div(@gap)
  end = (@highest + @gap).checked_mul(scale) else return false
  @formula.scale(scale)
  @formula.add(subject, 1)
  (@highest, @gap, @radix) = (end - spread.unit, spread.unit, @radix * scale)
  prove every a: Scores {
    if sheet.allows(a) {
      0 <= @on(a) <= @highest
        and @on(a) % @radix + @gap <= @radix
        and @on(a) / @radix == was.on(a) / was.radix
    }
  } by {
    digit_fits(was.on(a), a.of(subject), was.highest, was.gap, was.radix, scale, spread.unit)
  }

  prove every a: Scores {
    every b: Scores {
      if sheet.allows(a) and sheet.allows(b) {
        if was.on(a) > was.on(b) or (was.on(a) == was.on(b) and a.of(subject) > b.of(subject)) {
          @on(a) - @on(b) >= @gap
        }
      }
    }
  } by {
    prove spread.holds(a.of(subject)) and spread.holds(b.of(subject))
    multiples.multiples_are_apart(a.of(subject), b.of(subject), spread.unit)
    if was.on(a) > was.on(b) { mul_monotonic(was.gap, was.on(a) - was.on(b), scale) }
  }

  true
}

proof fn digit_fits(
  value: Int,
  digit: Int,
  highest: Int,
  gap: Int,
  radix: Int,
  scale: Int,
  unit: Int,
) {
  require gap >= 1, radix >= 1, scale >= 1, unit >= 1
  require 0 <= value <= highest, value % radix + gap <= radix, 0 <= digit <= gap * scale - unit

  spec appended = scale * value + digit
  claim 0 <= appended <= (highest + gap) * scale - unit
  claim appended / (radix * scale) == value / radix
  claim appended % (radix * scale) + unit <= radix * scale
}
