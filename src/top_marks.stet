// The highest score that each paper can give, as --top-mark states it.
part proofs/top_marks

import parallel
import ./block { Block, Scores, Seat }
import ./formula { Formula, Term, sum_of }
import ./numbers { Millionths, Thousandths }
import ./refusal { wrong_option }
import ./sheet { Sheet }

// It's none for a subject whose top mark isn't stated.
pub type Mark = Thousandths?

pub type TopMarks { general: Mark = none, by_subject: Map<Text, Thousandths> = Map() }

// Each option is a mark, or a subject, an equals sign and a mark.
pub fn TopMarks.parse(options: [Text]) -> TopMarks {
  var marks = TopMarks {}
  for option in options {
    // A subject's name may have an equals sign in it.
    (before, after) = option.cut_last('=')
    mark = numbers.parse((after else before).trim())
      else fail wrong_option("a top mark has to be {numbers.description}")
    if after is none {
      if marks.general is not none {
        fail wrong_option("--top-mark was given twice without a subject")
      }

      marks.general = mark
    } else {
      subject = before.trim()
      if marks.by_subject.has(subject) {
        fail wrong_option("--top-mark was given twice for {subject}")
      }

      marks.by_subject[subject] = mark
    }
  }

  marks
}

// A subject's own mark overrides the general one.
pub fn TopMarks.of_each(self, subjects: [Text]) -> List<Mark> {
  for subject, _ in @by_subject {
    if not subjects.has(subject) {
      fail wrong_option("--top-mark names {subject}, but the scores have no such subject")
    }
  }

  subjects.map(subject => @by_subject.get(subject) else @general)
}

// None of the scores is above its subject's top mark.
spec fn allow(marks: [Mark], scores: Scores) -> Bool {
  every subject, top in marks {
    if top is some(mark) { scores.of(subject) <= mark }
  }
}

// Someone could have that total or more, with no score above a top mark.
pub spec fn can_reach(least: Int, total: Formula, marks: [Mark]) -> Bool {
  any scores: Scores { allow(marks, scores) and total.exact(scores) >= least }
}

// Returns the highest total that the marks allow, or none if a subject that's added has no mark.
pub fn top_total(total: Formula, marks: [Mark]) -> Millionths? {
  require every term in total.terms { term.subject < marks.size }
  claim every least: Int {
    can_reach(least, total, marks) == (least <= (result else least))
  } by {
    top_total_is_the_limit(total, marks, least)
  }

  var sum = 0
  for at, term in total.terms {
    invariant are_marked(total.terms[..at], marks) and sum == top_sum(total.terms[..at], marks)

    // A subject that only breaks ties has a factor of 0.
    if term.factor > 0 { sum += term.factor * try marks[term.subject] }
  }

  sum
}

// A score that's above its top mark.
pub data Excess { seat: Seat, subject: Size, score: Thousandths, mark: Thousandths }

// An absence has a score of 0 here, so it's never above a mark.
spec fn is_above(block: Block, marks: [Mark], subject: Int, row: Int) -> Bool {
  0 <= subject < marks.size and marks[subject] is some(mark) and block.score(subject, row) > mark
}

// Nobody in the first `rows` has a score above its mark.
spec fn is_within(block: Block, marks: [Mark], rows: Int) -> Bool {
  every row in 0..rows {
    every subject in 0..marks.size { not is_above(block, marks, subject, row) }
  }
}

spec fn is_first_above(block: Block, marks: [Mark], subject: Int, row: Int) -> Bool {
  0 <= row < block.size
    and is_above(block, marks, subject, row)
    and is_within(block, marks, row)
    and every earlier in 0..subject { not is_above(block, marks, earlier, row) }
}

// Finds the earliest candidate who has a score above its mark, and their earliest such subject.
pub fn first_above(sheet: Sheet, marks: [Mark]) -> Excess? {
  require marks.size == sheet.subjects.size
  claim if result is some(excess) {
    sheet.blocks.get(excess.seat.block) is some(block)
      and is_first_above(block, marks, excess.subject, excess.seat.row)
      and excess.score == block.score(excess.subject, excess.seat.row)
      and marks[excess.subject] == excess.mark
      and every earlier in sheet.blocks[..excess.seat.block] {
        is_within(earlier, marks, earlier.size)
      }
  } else {
    every block in sheet.blocks { is_within(block, marks, block.size) }
  }

  // A spread can only clear a subject, since it still covers the scores that appeals replaced.
  in_doubt = List<Mark>.filled_by(marks.size, subject => {
    if marks[subject] is some(mark) and sheet.spreads[subject].highest > mark { mark } else { none }
  })

  if in_doubt.all(mark => mark is none) { return none }
  found =
    parallel.filled_by(sheet.blocks.size, at => first_in_block(sheet.blocks[at], at, in_doubt))
  found[try found.find_where(excess => excess is not none)]
}

fn first_in_block(block: Block, at: Size, marks: [Mark]) -> Excess? {
  require marks.size < block.markings.size
  claim if result is some(excess) {
    excess.seat.block == at
      and is_first_above(block, marks, excess.subject, excess.seat.row)
      and excess.score == block.score(excess.subject, excess.seat.row)
      and marks[excess.subject] == excess.mark
  } else {
    is_within(block, marks, block.size)
  }

  for row in 0..block.size {
    for subject, top in marks {
      if top is some(mark) and block.value(subject, row) is some(score) and score > mark {
        return Excess { seat: Seat { block: at, row }, subject, score: Thousandths(score), mark }
      }
    }
  }

  none
}

pub fn Excess.describe(self, sheet: Sheet) -> Text {
  id = sheet.blocks[@seat.block].ids.text(@seat.row).utf8_lossy()
  "candidate {id} has {numbers.score_text(@score)} in {sheet.subjects[@subject]}, "
    + "above its top mark of {numbers.score_text(@mark)}"
}
