// Lemmas about a block's codes and its odd values.
part of block

spec fn odds_ascend(odds: [Odd]) -> Bool {
  every j in 0..odds.size {
    every i in 0..j { odds[i].at < odds[j].at }
  }
}

spec fn is_held(odds: [Odd], at: Int) -> Bool {
  any held in odds { held.at == at }
}

// If any odd code has no value, there are more of those codes than values.
proof fn count_finds_lost_values(codes: [u8], odds: [Odd]) {
  require odds_ascend(odds), every held in odds { held.at < codes.size and codes[held.at] == odd }
  decreases codes.size
  claim codes.count(code => code == odd) >= odds.size
  claim every at in 0..codes.size {
    if codes[at] == odd and not is_held(odds, at) { codes.count(code => code == odd) > odds.size }
  }

  if codes.size > 0 {
    last = codes.size - 1
    is_last_held = odds.size > 0 and odds[odds.size - 1].at == last
    count_finds_lost_values(codes[..last], odds[..odds.size - Int(is_last_held)])
  }
}

spec fn are_odds_before(end: Int, odds: [Odd], codes: [u8], values: [u32]) -> Bool {
  0 <= end <= codes.size
    and values.size == codes.size
    and odds_ascend(odds)
    and (every held in odds { held.at < end and codes[held.at] == odd })
    and every at in 0..end {
      if codes[at] == odd { is_held(odds, at) and odd_score(odds, at) == values[at] }
    }
}

// The code stands for the value, with the help of `held` if it's odd.
spec fn stands_for(code: u8, held: u32, marking: Marking, value: u32?) -> Bool {
  score = value else return code == absent
  if code == odd { held == score } else { code < marking.levels and code * marking.step == score }
}

spec fn is_copy(codes: [u8], odds: [Odd], at: Int, block: Block, column: Int, row: Int) -> Bool {
  0 <= at < codes.size
    and codes[at] == block.code(column, row)
    and (codes[at] != odd or odd_score(odds, at) == block.score(column, row))
}

pub proof fn Block.copies_have_one_record(self, other: Block, row: Int, other_row: Int) {
  require @markings.size == other.markings.size
  require every column in 0..@markings.size { @agrees_with(other, column, row, other_row) }
  claim identical(@record(row), other.record(other_row))
}

// Every score is a level of its marking or one of the column's odd values.
pub proof fn Block.scores_are_known(self, column: Size, row: Int) {
  require column < @markings.size
  claim if @code(column, row) == odd {
    any held in @odds_in(column) {
      held.at == column * @size + row and held.value == @score(column, row)
    }
  }

  claim @markings[column].has_code(@code(column, row))
}

proof fn is_every_odd_row(block: Block, subjects: [Size], rows: [Size], end: Int) {
  require end >= 0,
    every j in 0..rows.size {
      every i in 0..j { rows[i] < rows[j] }
    }

  require every row in rows { row < end and block.sat_oddly(subjects, row) }
  require every row in 0..end {
    if block.sat_oddly(subjects, row) { rows.has(row) }
  }

  decreases end
  claim rows == block.rows_sat_oddly(subjects, end)

  if end > 0 {
    is_every_odd_row(
      block,
      subjects,
      rows[..rows.size - Int(block.sat_oddly(subjects, end - 1))],
      end - 1,
    )
  }
}
