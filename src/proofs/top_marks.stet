// Lemmas about the totals that the top marks allow.
part of top_marks

// Every subject that's added has a top mark.
spec fn are_marked(terms: [Term], marks: [Mark]) -> Bool {
  every term in terms { term.factor == 0 or marks.get(term.subject) is some(some(_)) }
}

spec fn top_sum(terms: [Term], marks: [Mark]) -> Int { sum_of(terms, best_scores(marks, 0)) }

// Someone who has each top mark, and `unmarked` in any subject that has none.
spec fn best_scores(marks: [Mark], unmarked: Int) -> Scores {
  claim every subject, top in marks {
    result.of(subject) == if top is some(mark) { Int(mark) } else { unmarked }
  }

  Scores { all: marks.map(top => if top is some(mark) { Int(mark) } else { unmarked }) }
}

proof fn top_total_is_the_limit(total: Formula, marks: [Mark], least: Int) {
  require total.fits(marks.size)
  claim can_reach(least, total, marks)
    == (not are_marked(total.terms, marks) or least <= top_sum(total.terms, marks))

  if not are_marked(total.terms, marks) { unmarked_has_no_limit(total.terms, marks, max(least, 0)) }
}

proof fn unmarked_has_no_limit(terms: [Term], marks: [Mark], unmarked: Int) {
  require unmarked >= 0, every term in terms { term.subject < marks.size }
  claim sum_of(terms, best_scores(marks, unmarked))
    >= if are_marked(terms, marks) { 0 } else { unmarked }

  if terms.size > 0 {
    unmarked_has_no_limit(terms[..terms.size - 1], marks, unmarked)
  }
}
