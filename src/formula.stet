// A weighted sum of a candidate's scores.
import ./block { Block }

pub data Term { subject: Size, factor: Int where it >= 0 }
pub data Formula { terms: List<Term> }

// Returns none if the candidate missed any of the subjects, even one whose factor is 0.
pub fn Formula.value(self, block: Block, row: Size) -> Int? {
  claim (result is none) == @terms.any(term => block.value(term.subject, row) is none)
  claim if result is some(value) {
    value == @terms.sum(term => term.factor * (block.value(term.subject, row) else 0))
  }

  var sum = 0
  for at, term in @terms {
    invariant every done in 0..at { block.value(@terms[done].subject, row) is not none }

    sum += term.factor * try block.value(term.subject, row)
  }

  sum
}

pub inline fn Formula.factor(self, subject: Size) -> Int {
  @terms.first_where(term => term.subject == subject)?.factor else 0
}

pub fn Formula.subjects(self) -> List<Size> { @terms.map(term => term.subject) }

// Returns the value for each of the rows, which have to have sat all of the subjects.
pub fn Formula.values(self, block: Block, rows: [u32]) -> List<Int> {
  var sums = List.filled(block.size, 0)
  for term in @terms {
    if term.factor != 0 { block.add_values(term.subject, term.factor, edit sums) }
  }

  rows.map(row => sums[row])
}

// Gives the subject one term, however often it's added.
pub fn Formula.add(edit self, subject: Size, factor: Int) {
  require factor >= 0

  if edit @terms.first_where(term => term.subject == subject) is some(term) {
    term.factor += factor
  } else {
    @terms.push(Term { subject, factor })
  }
}
