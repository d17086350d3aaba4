// A weighted sum of a candidate's scores. It's the one place that decides who is excluded.
import ./sheet { Score }

pub data Term { subject: Size, factor: Int where it >= 0 }
pub data Formula { terms: List<Term> }

spec fn score_for(term: Term, scores: [List<Score>], candidate: Size) -> Score {
  if term.subject < scores.size and candidate < scores[term.subject].size {
    scores[term.subject][candidate]
  } else {
    none
  }
}

// Returns none if the candidate missed any of the subjects, even one whose factor is 0.
pub fn Formula.value(self, scores: [List<Score>], candidate: Size) -> Int? {
  claim (result is none) == @terms.any(term => score_for(term, scores, candidate) is none)
  claim if result is some(value) {
    value == @terms.sum(term => term.factor * (score_for(term, scores, candidate) else 0))
  }

  var sum = 0
  for term in @terms { sum += term.factor * try scores[term.subject][candidate] }
  sum
}

// Gives the subject one term, however often it's added.
pub fn Formula.add(edit self, subject: Size, factor: Int) {
  require factor >= 0

  if edit @terms.first_where(term => term.subject == subject) is some(term) {
    term.factor += factor
  } else {
    @terms.push(Term { subject, factor })
  }
}
