// How a grid numbers its cells, and the lemmas about that.
part of grid

spec fn size_of(sheet: Sheet, at: Int) -> Int { sheet.blocks.get(at)?.size else 0 }

// There's such a candidate, and they sat all of the subjects.
spec fn is_seat(sheet: Sheet, subjects: [Size], at: Int, row: Int) -> Bool {
  sheet.blocks.get(at) is some(block) and 0 <= row < block.size and block.has_scores(subjects, row)
}

spec fn are_columns(subjects: [Size], columns: Int) -> Bool {
  every j in 0..subjects.size {
    subjects[j] < columns and every i in 0..j { subjects[i] != subjects[j] }
  }
}

// What `Grid.new` establishes.
pub spec fn Grid.is_for(self, sheet: Sheet) -> Bool {
  are_columns(@subjects, sheet.subjects.size)
    and @regular_cells == cell_count(sheet.markings, @subjects)
    and @cell_total() <= max_cells
    and @odd_starts.size == sheet.blocks.size + 1
    and (every seat in @odd_seats { is_seat(sheet, @subjects, seat.block, seat.row) })
    and every at in 0..sheet.blocks.size {
      lists_odd_rows(sheet, @subjects, at, @odd_seats, @odd_starts[at])
    }
}

spec fn lists_odd_rows(
  sheet: Sheet,
  subjects: [Size],
  at: Int,
  seats: [Seat],
  start: Size,
) -> Bool {
  block = sheet.blocks.get(at) else return false
  rows = block.rows_sat_oddly(subjects, block.size)
  start + rows.size <= seats.size and every position, row in rows {
    seats[start + position].block == at and seats[start + position].row == row
  }
}

pub spec fn Grid.cell(self, sheet: Sheet, at: Int, row: Int) -> Int {
  block = sheet.blocks.get(at) else return 0
  if block.has_odd_score(@subjects, row) {
    @odd_cell(sheet, at, row)
  } else {
    number_of(block, @subjects, row)
  }
}

// The cell of the first odd candidate from that row on.
spec fn Grid.odd_cell(self, sheet: Sheet, at: Int, row: Int) -> Int {
  block = sheet.blocks.get(at) else return 0
  @regular_cells + (@odd_starts.get(at) else 0) + block.rows_sat_oddly(@subjects, row).size
}

// The scores that a cell stands for.
pub spec fn Grid.scores(self, sheet: Sheet, cell: Int) -> Scores {
  if @odd_seats.get(cell - @regular_cells) is some(seat)
      and sheet.blocks.get(seat.block) is some(block) {
    return block.scores(seat.row)
  }

  regular_scores(sheet.markings, @subjects, max(cell, 0))
}

spec fn levels_in(markings: [Marking], subject: Int) -> Int {
  claim 1 <= result <= odd

  markings.get(subject)?.levels else 1
}

spec fn cell_count(markings: [Marking], subjects: [Size]) -> Int {
  claim result >= 1

  last = subjects.last() else return 1
  cell_count(markings, subjects[..subjects.size - 1]) * levels_in(markings, last)
}

spec fn number_of(block: Block, subjects: [Size], row: Int) -> Int {
  claim result >= 0

  last = subjects.last() else return 0
  number_of(block, subjects[..subjects.size - 1], row) * levels_in(block.markings, last)
    + block.code(last, row)
}

// Any subject that isn't the grid's has a score of 0.
spec fn regular_scores(markings: [Marking], subjects: [Size], cell: Int) -> Scores {
  require cell >= 0
  claim result.all.size == markings.size

  last = subjects.last() else return Scores { all: markings.map(_ => 0) }
  others = regular_scores(markings, subjects[..subjects.size - 1], cell / levels_in(markings, last))
  marking = markings.get(last) else return others
  others.having(last, cell % marking.levels * marking.step)
}

proof fn others_score_nothing(markings: [Marking], subjects: [Size], cell: Int, subject: Size) {
  require cell >= 0, not subjects.has(subject)
  claim regular_scores(markings, subjects, cell).of(subject) == 0

  if subjects.last() is some(last) {
    others_score_nothing(
      markings,
      subjects[..subjects.size - 1],
      cell / levels_in(markings, last),
      subject,
    )
  }
}

proof fn last_digit_adds(formula: Formula, markings: [Marking], subjects: [Size], cell: Int) {
  require cell >= 0, subjects.size > 0, are_columns(subjects, markings.size)

  spec last = subjects[subjects.size - 1]
  spec marking = markings[last]
  spec others = regular_scores(markings, subjects[..subjects.size - 1], cell / marking.levels)
  claim formula.exact(regular_scores(markings, subjects, cell))
    == formula.exact(others) + formula.factor_of(last) * (cell % marking.levels * marking.step)

  others_score_nothing(markings, subjects[..subjects.size - 1], cell / marking.levels, last)
  formula.changing_a_score(others, last, cell % marking.levels * marking.step)
}

proof fn along_a_run(
  formula: Formula,
  markings: [Marking],
  subjects: [Size],
  number: Int,
  level: Int,
) {
  require subjects.size > 0, are_columns(subjects, markings.size)

  spec last = subjects[subjects.size - 1]
  spec marking = markings[last]

  require number >= 0, 0 <= level < marking.levels

  claim formula.exact(regular_scores(markings, subjects, number * marking.levels + level))
    == formula.exact(regular_scores(markings, subjects, number * marking.levels))
      + level * (formula.factor_of(last) * marking.step)

  index_splits(number, level, marking.levels)
  index_splits(number, 0, marking.levels)
  last_digit_adds(formula, markings, subjects, number * marking.levels + level)
  last_digit_adds(formula, markings, subjects, number * marking.levels)
}

proof fn digits_read_back(block: Block, subjects: [Size], row: Int) {
  require are_columns(subjects, block.markings.size)
  require block.has_scores(subjects, row), not block.has_odd_score(subjects, row)

  spec cell = number_of(block, subjects, row)
  claim cell < cell_count(block.markings, subjects)
  claim every subject in subjects {
    regular_scores(block.markings, subjects, cell).of(subject) == block.score(subject, row)
  }

  if subjects.last() is some(last) {
    (others, levels) = (subjects[..subjects.size - 1], block.markings[last].levels)
    digits_read_back(block, others, row)
    block.scores_are_known(last, row)
    index_splits(number_of(block, others, row), block.code(last, row), levels)
    scaling_keeps_order(number_of(block, others, row), cell_count(block.markings, others), levels)
  }
}

proof fn fewer_subjects_have_fewer_cells(markings: [Marking], subjects: [Size], count: Int) {
  require 0 <= count <= subjects.size
  claim cell_count(markings, subjects[..count]) <= cell_count(markings, subjects)

  if count < subjects.size {
    fewer_subjects_have_fewer_cells(markings, subjects[..subjects.size - 1], count)
  }
}

// What `find_cells` knows of a row, after some of the subjects.
spec fn is_tallied(block: Block, subjects: [Size], row: Int, number: u32, highest: u8) -> Bool {
  (highest != absent) == block.has_scores(subjects, row)
    and (highest == absent or (highest == odd) == block.has_odd_score(subjects, row))
    and (highest >= odd or number == number_of(block, subjects, row))
}

proof fn one_more_digit(block: Block, subjects: [Size], row: Int, number: u32, highest: u8) {
  require subjects.size > 0, are_columns(subjects, block.markings.size)
  require cell_count(block.markings, subjects) <= max_cells
  require is_tallied(block, subjects[..subjects.size - 1], row, number, highest)

  spec last = subjects[subjects.size - 1]
  spec code = block.code(last, row)
  claim is_tallied(
    block,
    subjects,
    row,
    number *% u32(block.markings[last].levels) +% u32(code),
    max(highest, code),
  )

  if max(highest, code) < odd { digits_read_back(block, subjects, row) }
}

proof fn odd_row_is_listed(block: Block, subjects: [Size], row: Int, end: Int) {
  require 0 <= row < end, block.sat_oddly(subjects, row)
  decreases end
  claim block.rows_sat_oddly(subjects, end).get(block.rows_sat_oddly(subjects, row).size) == row

  if row + 1 < end { odd_row_is_listed(block, subjects, row, end - 1) }
}

// Rows that have no seat add nothing, and the next one adds itself if it has one.
proof fn Grid.skip_to_seat(self, sheet: Sheet, at: Int, first: Int, from: Int, to: Int) {
  require first >= 0, 0 <= from <= to, every k in from..to { not @has_seat(sheet, at, first + k) }
  decreases to

  spec (start, end) = (first + from, first + to)
  claim @cells_in_block(sheet, at, end) == @cells_in_block(sheet, at, start)
  claim @placings_in_block(sheet, at, end) == @placings_in_block(sheet, at, start)
  claim if @has_seat(sheet, at, end) {
    @cells_in_block(sheet, at, end + 1)
        == @cells_in_block(sheet, at, start) + [@cell(sheet, at, end)]
      and @placings_in_block(sheet, at, end + 1)
        == @placings_in_block(sheet, at, start) + [@placing(sheet, at, end)]
  }

  if from < to { @skip_to_seat(sheet, at, first, from, to - 1) }
}

proof fn Grid.cells_join(self, sheet: Sheet, middle: Int, end: Int) {
  require 0 <= middle <= end
  claim @cells_in(sheet, 0, end) == @cells_in(sheet, 0, middle) + @cells_in(sheet, middle, end)

  range_list_join(0, middle, end)
}

proof fn clearing_counts_down(mask: u64) {
  claim (mask == 0) == (mask.count_ones() == 0)
  claim if mask != 0 {
    masks.clear_first_set_bit(mask).count_ones() == mask.count_ones() - 1
  }
}
