// A weighted sum of a candidate's scores.
import ./block { Block }

pub data Term { subject: Size, factor: Int where it >= 0 }
pub data Formula { terms: List<Term> }

// The candidate sat every subject, even one whose factor is 0.
pub spec fn Formula.covers(self, block: Block, row: Int) -> Bool {
  every term in @terms { block.has_score(term.subject, row) }
}

// The sum, with no rounding and no limit.
pub spec fn Formula.exact(self, block: Block, row: Int) -> Int {
  @terms.sum(term => term.factor * block.score(term.subject, row))
}

pub spec fn Formula.fits(self, columns: Int) -> Bool {
  every term in @terms { term.subject < columns }
}

// Returns none if the candidate missed any of the subjects, even one whose factor is 0.
pub fn Formula.value(self, block: Block, row: Size) -> Int? {
  claim (result is not none) == @covers(block, row)
  claim if result is some(value) { value == @exact(block, row) }

  var sum = 0
  for at, term in @terms {
    invariant every done in 0..at { block.has_score(@terms[done].subject, row) }

    sum += term.factor * try block.value(term.subject, row)
  }

  sum
}

pub inline fn Formula.factor(self, subject: Size) -> Int {
  @terms.first_where(term => term.subject == subject)?.factor else 0
}

pub fn Formula.subjects(self) -> List<Size> { @terms.map(term => term.subject) }

// Returns the value for each of the rows, which have to have sat all of the subjects.
pub fn Formula.values(self, block: Block, rows: [u32]) -> List<Int> {
  claim result.size == rows.size and every at, row in rows { result[at] == @exact(block, row) }

  var sums = List.filled(block.size, 0)
  for at, term in @terms {
    invariant sums.size == block.size
    invariant every row in 0..block.size {
      sums[row] == Formula { terms: @terms[..at] }.exact(block, row)
    }

    if term.factor != 0 { block.add_values(term.subject, term.factor, edit sums) }
  }

  rows.map(row => sums[row])
}

// Gives the subject one term, however often it's added.
pub fn Formula.add(edit self, subject: Size, factor: Int) {
  require factor >= 0

  if edit @terms.first_where(term => term.subject == subject) is some(term) {
    term.factor += factor
  } else {
    @terms.push(Term { subject, factor })
  }
}
