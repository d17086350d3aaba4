// A weighted sum of a candidate's scores.
import ./block { Block, Scores }

pub data Term { subject: Size, factor: Int where it >= 0 }

pub type Formula { pub readonly terms: List<Term> }
  claim every j in 0..@terms.size {
    every i in 0..j { @terms[i].subject != @terms[j].subject }
  }

pub fn Formula.empty() -> Formula { Formula { terms: [] } }

pub fn Formula.of_subject(subject: Size) -> Formula {
  claim every scores: Scores { result.exact(scores) == scores.of(subject) }

  Formula { terms: [Term { subject, factor: 1 }] }
}

pub spec fn Formula.has_subject(self, subject: Int) -> Bool {
  any term in @terms { term.subject == subject }
}

// The candidate sat every subject, even one whose factor is 0.
pub spec fn Formula.covers(self, block: Block, row: Int) -> Bool {
  every term in @terms { block.has_score(term.subject, row) }
}

// The sum, with no rounding and no limit.
pub spec fn Formula.exact(self, scores: Scores) -> Int { sum_of(@terms, scores) }

pub spec fn sum_of(terms: [Term], scores: Scores) -> Int {
  terms.sum(term => term.factor * scores.of(term.subject))
}

pub spec fn Formula.fits(self, columns: Int) -> Bool {
  every term in @terms { term.subject < columns }
}

// Returns none if the candidate missed any of the subjects, even one whose factor is 0.
pub fn Formula.value(self, block: Block, row: Size) -> Int? {
  claim (result is not none) == @covers(block, row)
  claim if result is some(value) { value == @exact(block.scores(row)) }

  var sum = 0
  for term in @terms { sum += term.factor * try block.value(term.subject, row) }

  sum
}

pub inline fn Formula.factor(self, subject: Size) -> Int {
  claim result == @factor_of(subject)

  @terms.first_where(term => term.subject == subject)?.factor else 0
}

pub spec fn Formula.factor_of(self, subject: Int) -> Int {
  @terms.first_where(term => term.subject == subject)?.factor else 0
}

pub proof fn Formula.changing_a_score(self, scores: Scores, subject: Int, score: Int) {
  require 0 <= subject < scores.all.size

  spec changed = scores.having(subject, score)
  claim @exact(changed) == @exact(scores) + @factor_of(subject) * (score - scores.of(subject))
}

pub fn Formula.subjects(self) -> List<Size> {
  claim @has_just(result)

  @terms.map(term => term.subject)
}

pub spec fn Formula.has_just(self, subjects: [Size]) -> Bool {
  (every subject in subjects { @has_subject(subject) })
    and every term in @terms { subjects.has(term.subject) }
}

// Returns the value for each of the rows, which have to have sat all of the subjects.
pub fn Formula.values(self, block: Block, rows: [u32]) -> List<Int> {
  claim result.size == rows.size
    and every at, row in rows { result[at] == @exact(block.scores(row)) }

  var sums = List.filled(block.size, 0)
  for at, term in @terms {
    invariant every row in 0..block.size { sums[row] == sum_of(@terms[..at], block.scores(row)) }

    if term.factor != 0 { block.add_values(term.subject, term.factor, edit sums) }
  }

  rows.map(row => sums[row])
}

// Gives the subject one term, however often it's added.
pub fn Formula.add(edit self, subject: Size, factor: Int) {
  require factor >= 0
  claim every scores: Scores {
    @exact(scores) == (old self).exact(scores) + factor * scores.of(subject)
  }

  claim every other: Size {
    @has_subject(other) == (other == subject or (old self).has_subject(other))
  }

  if edit @terms.first_where(term => term.subject == subject) is some(term) {
    term.factor += factor
  } else {
    @terms.push(Term { subject, factor })
  }
}

pub fn Formula.scale(edit self, factor: Int) {
  require factor >= 0
  claim every scores: Scores { @exact(scores) == factor * (old self).exact(scores) }
  claim every subject: Size { @has_subject(subject) == (old self).has_subject(subject) }

  for edit term in @terms { term.factor *= factor }
  prove every scores: Scores { @exact(scores) == factor * (old self).exact(scores) } by {
    sum_is_scaled(old @terms, @terms, factor, scores)
  }
}

proof fn sum_is_scaled(terms: [Term], scaled: [Term], factor: Int, scores: Scores) {
  require scaled.size == terms.size
  require every at, term in terms {
    scaled[at].subject == term.subject and scaled[at].factor == term.factor * factor
  }

  claim sum_of(scaled, scores) == factor * sum_of(terms, scores)

  if terms.size > 0 {
    sum_is_scaled(terms[..terms.size - 1], scaled[..terms.size - 1], factor, scores)
  }
}
