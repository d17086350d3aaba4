// The range of each subject's scores, which says how much room the subject needs in a key.
import parallel
import ./appeals { Appeal }
import ./block { Block }
import ./marking { Marking }
import ./numbers { Thousandths }

// Every score is a multiple of `unit`, and none is above `highest`.
pub data Spread { highest: Thousandths, unit: Thousandths where it >= 1 }

pub spec fn Spread.holds(self, score: Int) -> Bool { 0 <= score <= @highest and score % @unit == 0 }

pub spec fn Spread.holds_levels(self, marking: Marking) -> Bool {
  every level in 0..marking.levels { @holds(level * marking.step) }
}

pub spec fn Spread.holds_column(self, block: Block, subject: Int) -> Bool {
  every row in 0..block.size { @holds(block.score(subject, row)) }
}

fn Spread.include(edit self, score: Thousandths) {
  claim @holds(score)
  claim every other: Int {
    if (old self).holds(other) { @holds(other) }
  }

  @highest = max(@highest, score)
  if score % @unit != 0 { @unit = Thousandths(Int(@unit).gcd(score)) }
}

// Returns the spread of each subject that has one of the markings.
pub fn find_all(markings: [Marking], blocks: [Block]) -> List<Spread> {
  proved require every block in blocks { markings.is_prefix_of(block.markings) }
  claim result.size == markings.size
  claim every subject, spread in result { spread.holds_levels(markings[subject]) }
  claim every subject, spread in result {
    every block in blocks { spread.holds_column(block, subject) }
  }

  parallel.filled_by(
    markings.size,
    subject => Spread.of_subject(subject, markings[subject], blocks),
  )
}

fn Spread.of_subject(subject: Size, marking: Marking, blocks: [Block]) -> Spread {
  proved require every block in blocks { block.markings.get(subject) == marking }
  claim result.holds_levels(marking)
    and every block in blocks { result.holds_column(block, subject) }

  var spread = Spread { highest: marking.highest(), unit: marking.step }

  for block in blocks {
    spec before = spread
    odds = block.odds_in(subject)
    for held in odds {
      invariant every score: Int {
        if before.holds(score) { spread.holds(score) }
      }

      spread.include(Thousandths(held.value))
    }

    prove every row in 0..block.size { spread.holds(block.score(subject, row)) } by {
      block.scores_are_known(subject, row)
    }
  }

  spread
}

// Has each spread cover the appeals' scores, as well as those that it did.
pub fn widen(edit spreads: [Spread], by_block: [List<Appeal>]) {
  claim are_wider(spreads, old spreads) and every own in by_block { cover(spreads, own) }

  for own in by_block {
    for appeal in own {
      edit spread = spreads[appeal.subject]
      if appeal.score is some(score) { spread.include(score) }
    }
  }
}

pub spec fn are_wider(spreads: [Spread], were: [Spread]) -> Bool {
  spreads.size == were.size and every subject, spread in spreads {
    every score: Int {
      if were[subject].holds(score) { spread.holds(score) }
    }
  }
}

pub spec fn cover(spreads: [Spread], appeals: [Appeal]) -> Bool {
  every appeal in appeals {
    appeal.subject < spreads.size and spreads[appeal.subject].holds(appeal.score else 0)
  }
}
