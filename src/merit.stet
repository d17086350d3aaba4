// Ties the rules to the order that the histograms work with. Nothing here is compiled.
//
// A *merit* is one number of any size, whose digits are a total and then the tie-breaking scores.
import ./block { Scores }
import ./combination { Combination }
import ./keys { Word, are_keys, have_same_sign }
import ./order { Order }
import ./rules { field_in }
import ./sheet { Sheet }

pub spec fn merit(combination: Combination, scores: Scores) -> Int {
  merit_after(combination, combination.tie_breakers.size, scores)
}

spec fn merit_after(combination: Combination, count: Int, scores: Scores) -> Int {
  require 0 <= count <= combination.tie_breakers.size

  if count == 0 { return combination.total.exact(scores) }
  merit_after(combination, count - 1, scores) * 1_000_000_000
    + scores.of(combination.tie_breakers[count - 1])
}

pub spec fn count_from(field: [Scores], combination: Combination, least: Int) -> Int {
  field.count(scores => merit(combination, scores) >= least)
}

// The two have the same total, and the same score in each tie-breaker.
pub spec fn are_tied(combination: Combination, a: Scores, b: Scores) -> Bool {
  combination.total.exact(a) == combination.total.exact(b)
    and every subject in combination.tie_breakers { a.of(subject) == b.of(subject) }
}

pub proof fn merits_follow_the_rule(sheet: Sheet, combination: Combination, a: Scores, b: Scores) {
  require combination.total.fits(sheet.subjects.size), sheet.allows(a), sheet.allows(b)
  claim have_same_sign(merit(combination, a) - merit(combination, b), combination.lead(a, b))
  claim (combination.lead(a, b) == 0) == are_tied(combination, a, b)

  digits_follow_the_rule(sheet, combination, combination.tie_breakers.size, a, b)
}

proof fn digits_follow_the_rule(
  sheet: Sheet,
  combination: Combination,
  count: Int,
  a: Scores,
  b: Scores,
) {
  require combination.total.fits(sheet.subjects.size), sheet.allows(a), sheet.allows(b)
  require 0 <= count <= combination.tie_breakers.size

  spec lead = combination.lead_after(count, a, b)
  claim have_same_sign(
    merit_after(combination, count, a) - merit_after(combination, count, b),
    lead,
  )
  claim (lead == 0)
    == (combination.total.exact(a) == combination.total.exact(b) and every at in 0..count {
      a.of(combination.tie_breakers[at]) == b.of(combination.tie_breakers[at])
    })

  if count > 0 { digits_follow_the_rule(sheet, combination, count - 1, a, b) }
}

pub proof fn rank_counts_higher_merits(
  sheet: Sheet,
  combination: Combination,
  field: [Scores],
  mine: Scores,
) {
  require combination.total.fits(sheet.subjects.size), sheet.allows(mine), sheet.allows_all(field)
  claim rules.rank(mine, field, combination)
    == 1 + count_from(field, combination, merit(combination, mine) + 1)

  if field.last() is some(last) {
    merits_follow_the_rule(sheet, combination, last, mine)
    rank_counts_higher_merits(sheet, combination, field[..field.size - 1], mine)
  }
}

// The two have the same score in each of the combination's subjects.
pub spec fn are_alike(combination: Combination, a: Scores, b: Scores) -> Bool {
  every term in combination.total.terms { a.of(term.subject) == b.of(term.subject) }
}

pub proof fn alike_scores_have_one_merit(combination: Combination, a: Scores, b: Scores) {
  require are_alike(combination, a, b)
  claim merit(combination, a) == merit(combination, b) and are_tied(combination, a, b)
}

pub proof fn field_is_allowed(sheet: Sheet, combination: Combination, first: Int, end: Int) {
  decreases end - first
  claim sheet.allows_all(field_in(sheet, combination, first, end))

  if first < end { field_is_allowed(sheet, combination, first, end - 1) }
}

// The order of some members who have these scores.
pub spec fn order_of(members: [Scores], combination: Combination, words: [Word]) -> Order {
  claim result.size() == members.size and result.words == words.size
  claim every member, scores in members {
    result.merit(member) == merit(combination, scores)
      and every at, word in words { result.key(member, at) == word.on(scores) }
  }

  Order {
    merits: members.map(scores => merit(combination, scores)),
    keys: members.map(scores => words.map(word => word.on(scores))),
    words: words.size,
  }
}

pub proof fn order_is_keyed(
  members: [Scores],
  sheet: Sheet,
  combination: Combination,
  words: [Word],
) {
  require are_keys(words, combination, sheet), sheet.allows_all(members)

  spec order = order_of(members, combination, words)
  claim order.is_keyed()

  prove every a in 0..members.size {
    every b in 0..members.size { order.keys_decide(a, b) }
  } by {
    merits_follow_the_rule(sheet, combination, members[a], members[b])
    first_difference_leads(words, members[a], members[b])
  }
}

proof fn first_difference_leads(words: [Word], a: Scores, b: Scores) {
  claim (keys.lead(words, a, b) == 0) == every word in words { word.on(a) == word.on(b) }
  claim every at, word in words {
    if (every earlier in 0..at { words[earlier].on(a) == words[earlier].on(b) })
        and word.on(a) > word.on(b) {
      keys.lead(words, a, b) > 0
    }
  }

  if words.size > 0 { first_difference_leads(words[..words.size - 1], a, b) }
}
