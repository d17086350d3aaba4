// A weighted sum of a candidate's scores. It's the one place that decides who is excluded.
import ./sheet { Score }

pub data Term { subject: Size, factor: Int where it >= 0 }
pub data Formula { terms: List<Term> }

// Returns none if the candidate missed any of the subjects, even one whose factor is 0.
pub fn Formula.value(self, scores: [List<Score>], candidate: Size) -> Int? {
  claim (result is none) == @terms.any(term => scores[term.subject][candidate] is none)

  var sum = 0
  for term in @terms { sum += term.factor * try scores[term.subject][candidate] }
  sum
}

// Gives the subject one term, however often it's added.
pub fn Formula.add(edit self, subject: Size, factor: Int) {
  require factor >= 0

  if edit @terms.first_where(term => term.subject == subject) is some(term) {
    term.factor += factor
  } else {
    @terms.push(Term { subject, factor })
  }
}
