// How a grid numbers its cells, and the lemmas about that.
part of grid

spec fn size_of(sheet: Sheet, at: Int) -> Int { sheet.blocks.get(at)?.size else 0 }

// There's such a candidate, and they sat all of the subjects.
spec fn is_seat(sheet: Sheet, subjects: [Size], at: Int, row: Int) -> Bool {
  sheet.blocks.get(at) is some(block) and 0 <= row < block.size and block.has_scores(subjects, row)
}

spec fn are_columns(subjects: [Size], columns: Int) -> Bool {
  every j in 0..subjects.size {
    subjects[j] < columns and every i in 0..j { subjects[i] != subjects[j] }
  }
}

// What `Grid.new` establishes.
pub spec fn Grid.is_for(self, sheet: Sheet) -> Bool {
  are_columns(@subjects, sheet.subjects.size)
    and @regular_cells == cell_count(sheet.markings, @subjects)
    and @cell_total() <= max_cells
    and @odd_starts.size == sheet.blocks.size + 1
    and (every seat in @odd_seats { is_seat(sheet, @subjects, seat.block, seat.row) })
    and every at in 0..sheet.blocks.size {
      lists_odd_rows(sheet, @subjects, at, @odd_seats, @odd_starts[at])
    }
}

spec fn lists_odd_rows(
  sheet: Sheet,
  subjects: [Size],
  at: Int,
  seats: [Seat],
  start: Size,
) -> Bool {
  block = sheet.blocks.get(at) else return false
  rows = block.rows_sat_oddly(subjects, block.size)
  start + rows.size <= seats.size and every position, row in rows {
    seats[start + position].block == at and seats[start + position].row == row
  }
}

pub spec fn Grid.cell(self, sheet: Sheet, at: Int, row: Int) -> Int {
  block = sheet.blocks.get(at) else return 0
  if block.has_odd_score(@subjects, row) {
    @odd_cell(sheet, at, row)
  } else {
    number_of(block, @subjects, row)
  }
}

// The cell of the first odd candidate from that row on.
spec fn Grid.odd_cell(self, sheet: Sheet, at: Int, row: Int) -> Int {
  block = sheet.blocks.get(at) else return 0
  @regular_cells + (@odd_starts.get(at) else 0) + block.rows_sat_oddly(@subjects, row).size
}

// The scores that a cell stands for.
pub spec fn Grid.scores(self, sheet: Sheet, cell: Int) -> Scores {
  if @odd_seats.get(cell - @regular_cells) is some(seat)
      and sheet.blocks.get(seat.block) is some(block) {
    return block.scores(seat.row)
  }

  regular_scores(sheet.markings, @subjects, max(cell, 0))
}

spec fn levels_in(markings: [Marking], subject: Int) -> Int {
  claim 1 <= result <= odd

  markings.get(subject)?.levels else 1
}

spec fn cell_count(markings: [Marking], subjects: [Size]) -> Int {
  claim result >= 1

  last = subjects.last() else return 1
  cell_count(markings, subjects[..subjects.size - 1]) * levels_in(markings, last)
}

spec fn number_of(block: Block, subjects: [Size], row: Int) -> Int {
  claim result >= 0

  last = subjects.last() else return 0
  number_of(block, subjects[..subjects.size - 1], row) * levels_in(block.markings, last)
    + block.code(last, row)
}

// Any subject that isn't the grid's has a score of 0.
spec fn regular_scores(markings: [Marking], subjects: [Size], cell: Int) -> Scores {
  require cell >= 0
  claim result.all.size == markings.size

  last = subjects.last() else return Scores { all: markings.map(_ => 0) }
  others = regular_scores(markings, subjects[..subjects.size - 1], cell / levels_in(markings, last))
  marking = markings.get(last) else return others
  others.having(last, cell % marking.levels * marking.step)
}

proof fn others_score_nothing(markings: [Marking], subjects: [Size], cell: Int, subject: Size) {
  require cell >= 0, not subjects.has(subject)
  claim regular_scores(markings, subjects, cell).of(subject) == 0

  if subjects.last() is some(last) {
    others_score_nothing(
      markings,
      subjects[..subjects.size - 1],
      cell / levels_in(markings, last),
      subject,
    )
  }
}

proof fn last_digit_adds(formula: Formula, markings: [Marking], subjects: [Size], cell: Int) {
  require cell >= 0, subjects.size > 0, are_columns(subjects, markings.size)

  spec last = subjects[subjects.size - 1]
  spec marking = markings[last]
  spec others = regular_scores(markings, subjects[..subjects.size - 1], cell / marking.levels)
  claim formula.exact(regular_scores(markings, subjects, cell))
    == formula.exact(others) + formula.factor_of(last) * (cell % marking.levels * marking.step)

  others_score_nothing(markings, subjects[..subjects.size - 1], cell / marking.levels, last)
  formula.changing_a_score(others, last, cell % marking.levels * marking.step)
}

proof fn along_a_run(
  formula: Formula,
  markings: [Marking],
  subjects: [Size],
  number: Int,
  level: Int,
) {
  require subjects.size > 0, are_columns(subjects, markings.size)

  spec last = subjects[subjects.size - 1]
  spec marking = markings[last]

  require number >= 0, 0 <= level < marking.levels

  claim formula.exact(regular_scores(markings, subjects, number * marking.levels + level))
    == formula.exact(regular_scores(markings, subjects, number * marking.levels))
      + level * (formula.factor_of(last) * marking.step)

  last_digit_adds(formula, markings, subjects, number * marking.levels + level)
  last_digit_adds(formula, markings, subjects, number * marking.levels)
}

proof fn digits_read_back(block: Block, subjects: [Size], row: Int) {
  require are_columns(subjects, block.markings.size)
  require block.has_scores(subjects, row), not block.has_odd_score(subjects, row)

  spec cell = number_of(block, subjects, row)
  claim cell < cell_count(block.markings, subjects)
  claim every subject in subjects {
    regular_scores(block.markings, subjects, cell).of(subject) == block.score(subject, row)
  }

  if subjects.last() is some(last) {
    (others, levels) = (subjects[..subjects.size - 1], block.markings[last].levels)
    digits_read_back(block, others, row)
    block.scores_are_known(last, row)
  }
}

proof fn fewer_subjects_have_fewer_cells(markings: [Marking], subjects: [Size], count: Int) {
  require 0 <= count <= subjects.size
  claim cell_count(markings, subjects[..count]) <= cell_count(markings, subjects)

  if count < subjects.size {
    fewer_subjects_have_fewer_cells(markings, subjects[..subjects.size - 1], count)
  }
}

// What `find_cells` knows of a row, after some of the subjects.
spec fn is_tallied(block: Block, subjects: [Size], row: Int, number: u32, highest: u8) -> Bool {
  (highest != absent) == block.has_scores(subjects, row)
    and (highest == absent or (highest == odd) == block.has_odd_score(subjects, row))
    and (highest >= odd or number == number_of(block, subjects, row))
}

proof fn one_more_digit(block: Block, subjects: [Size], row: Int, number: u32, highest: u8) {
  require subjects.size > 0, are_columns(subjects, block.markings.size)
  require cell_count(block.markings, subjects) <= max_cells
  require is_tallied(block, subjects[..subjects.size - 1], row, number, highest)

  spec last = subjects[subjects.size - 1]
  spec code = block.code(last, row)
  claim is_tallied(
    block,
    subjects,
    row,
    number *% u32(block.markings[last].levels) +% u32(code),
    max(highest, code),
  )

  if max(highest, code) < odd { digits_read_back(block, subjects, row) }
}

proof fn odd_row_is_listed(block: Block, subjects: [Size], row: Int, end: Int) {
  require 0 <= row < end, block.sat_oddly(subjects, row)
  decreases end
  claim block.rows_sat_oddly(subjects, end).get(block.rows_sat_oddly(subjects, row).size) == row

  if row + 1 < end { odd_row_is_listed(block, subjects, row, end - 1) }
}

// Rows that have no seat add nothing, and the next one adds itself if it has one.
proof fn Grid.skip_to_seat(self, sheet: Sheet, at: Int, first: Int, from: Int, to: Int) {
  require first >= 0, 0 <= from <= to, every k in from..to { not @has_seat(sheet, at, first + k) }
  decreases to

  spec (start, end) = (first + from, first + to)
  claim @cells_in_block(sheet, at, end) == @cells_in_block(sheet, at, start)
  claim @placings_in_block(sheet, at, end) == @placings_in_block(sheet, at, start)
  claim if @has_seat(sheet, at, end) {
    @cells_in_block(sheet, at, end + 1)
        == @cells_in_block(sheet, at, start) + [@cell(sheet, at, end)]
      and @placings_in_block(sheet, at, end + 1)
        == @placings_in_block(sheet, at, start) + [@placing(sheet, at, end)]
  }

  if from < to { @skip_to_seat(sheet, at, first, from, to - 1) }
}

proof fn Grid.cells_join(self, sheet: Sheet, middle: Int, end: Int) {
  require 0 <= middle <= end
  claim @cells_in(sheet, 0, end) == @cells_in(sheet, 0, middle) + @cells_in(sheet, middle, end)

  range_list_join(0, middle, end)
}

proof fn clearing_counts_down(mask: u64) {
  claim (mask == 0) == (mask.count_ones() == 0)
  claim if mask != 0 {
    masks.clear_first_set_bit(mask).count_ones() == mask.count_ones() - 1
  }
}

pub proof fn Grid.cells_are_allowed(self, sheet: Sheet) {
  require @is_for(sheet)
  claim sheet.allows_all(@all_scores(sheet))

  prove every cell in 0..@cell_total() { sheet.allows(@scores(sheet, cell)) } by {
    regular_scores_are_allowed(sheet, @subjects, cell)
  }
}

proof fn regular_scores_are_allowed(sheet: Sheet, subjects: [Size], cell: Int) {
  require cell >= 0, are_columns(subjects, sheet.subjects.size)
  claim sheet.allows(regular_scores(sheet.markings, subjects, cell))

  if subjects.last() is some(last) {
    regular_scores_are_allowed(
      sheet,
      subjects[..subjects.size - 1],
      cell / sheet.markings[last].levels,
    )
    prove sheet.spreads[last].holds(cell % sheet.markings[last].levels * sheet.markings[last].step)
  }
}

// These are the cells of the field, one for one.
pub spec fn Grid.stand_for(
  self,
  sheet: Sheet,
  combination: Combination,
  cells: [Int],
  field: [Scores],
) -> Bool {
  cells.size == field.size and every at, cell in cells {
    0 <= cell < @cell_total() and are_alike(combination, @scores(sheet, cell), field[at])
  }
}

pub proof fn Grid.same_rows_compete(self, sheet: Sheet, combination: Combination, at: Int) {
  require @suits(sheet, combination), 0 <= at < sheet.blocks.size

  spec block = sheet.blocks[at]
  claim range_list(0, block.size).filter(row => @has_seat(sheet, at, row))
    == rules.competing_rows(block, combination, block.size)

  filter_same(
    range_list(0, block.size),
    row => @has_seat(sheet, at, row),
    row => combination.total.covers(block, row),
  )
}

pub proof fn Grid.cells_stand_for_the_field(
  self,
  sheet: Sheet,
  combination: Combination,
  end: Int,
) {
  require @suits(sheet, combination), 0 <= end <= sheet.blocks.size
  claim @stand_for(
    sheet,
    combination,
    @cells_in(sheet, 0, end),
    rules.field_in(sheet, combination, 0, end),
  )

  if end > 0 {
    (at, block) = (end - 1, sheet.blocks[end - 1])
    @cells_stand_for_the_field(sheet, combination, at)
    @same_rows_compete(sheet, combination, at)
    prove every row in rules.competing_rows(block, combination, block.size) {
      0 <= @cell(sheet, at, row) < @cell_total()
        and are_alike(combination, @scores(sheet, @cell(sheet, at, row)), block.scores(row))
    } by {
      @cell_has_scores(sheet, at, row)
    }

    prove @stand_for(
      sheet,
      combination,
      @cells_in_block(sheet, at, block.size),
      rules.field_in_block(sheet, combination, at),
    )
  }
}

// Adding up the groups of some cells counts everyone who is in those cells.
pub proof fn groups_count_their_cells(
  groups: [Group],
  counts: [u32],
  cells: [Int],
  end: Int,
  is_wanted: fn(Int) -> Bool,
) {
  require has_each_count(groups, counts, end), are_counts(counts, cells)
  decreases end
  claim groups.sum(group => if is_wanted(group.member) { Int(group.detail.headcount) } else { 0 })
    == cells.count(cell => 0 <= cell < end and is_wanted(cell))

  if end > 0 {
    has_last = groups.size > 0 and groups[groups.size - 1].member == end - 1
    groups_count_their_cells(
      groups[..groups.size - Int(has_last)],
      counts,
      cells,
      end - 1,
      is_wanted,
    )
    one_more_cell(cells, end - 1, is_wanted)
  }
}

proof fn one_more_cell(cells: [Int], last: Int, is_wanted: fn(Int) -> Bool) {
  require last >= 0
  claim cells.count(cell => 0 <= cell < last + 1 and is_wanted(cell))
    == cells.count(cell => 0 <= cell < last and is_wanted(cell))
      + if is_wanted(last) { cells.count_of(last) } else { 0 }
}

pub proof fn Grid.groups_count_the_field(
  self,
  sheet: Sheet,
  combination: Combination,
  groups: [Group],
  counts: [u32],
  order: Order,
  least: Int,
) {
  spec cells = @cells_in(sheet, 0, sheet.blocks.size)
  spec field = rules.field(sheet, combination)

  require @suits(sheet, combination), counts.size == @cell_total()
  require has_each_count(groups, counts, counts.size), are_counts(counts, cells)
  require every cell in 0..counts.size {
    order.merit(cell) == merit.merit(combination, @scores(sheet, cell))
  }

  claim at_least(groups, least, order) == merit.count_from(field, combination, least)
  claim headcount(groups) == field.size

  @cells_stand_for_the_field(sheet, combination, sheet.blocks.size)
  groups_count_their_cells(groups, counts, cells, counts.size, cell => order.merit(cell) >= least)
  groups_count_their_cells(groups, counts, cells, counts.size, _ => true)
  prove every at in 0..cells.size {
    order.merit(cells[at]) == merit.merit(combination, field[at])
  } by {
    merit.alike_scores_have_one_merit(combination, @scores(sheet, cells[at]), field[at])
  }

  prove every n in 0..cells.size + 1 {
    cells[..n].count(cell => 0 <= cell < counts.size and order.merit(cell) >= least)
      == merit.count_from(field[..n], combination, least)
  }
}

proof fn Grid.placings_have_cells(self, sheet: Sheet, at: Int) {
  require @is_for(sheet), 0 <= at < sheet.blocks.size

  spec placings = @placings_in_block(sheet, at, sheet.blocks[at].size)
  spec cells = @cells_in_block(sheet, at, sheet.blocks[at].size)
  claim placings.size == cells.size
    and every position, cell in cells { cell >= 0 and placings[position] / 256 == cell }
}

// The placing has the candidate's province, and a cell that has their scores and isn't empty.
pub spec fn Grid.is_placing_of(
  self,
  placing: u32,
  scores: Scores,
  counts: [u32],
  sheet: Sheet,
  combination: Combination,
) -> Bool {
  cell = Int(placing) / 256
  cell < counts.size
    and counts[cell] > 0
    and are_alike(combination, @scores(sheet, cell), scores)
    and placing % 256 == sheet.province_of(scores)
    and placing % 256 < sheet.provinces.size
}

pub spec fn Grid.are_placings_of(
  self,
  placings: [u32],
  field: [Scores],
  counts: [u32],
  sheet: Sheet,
  combination: Combination,
) -> Bool {
  placings.size == field.size and every at, placing in placings {
    @is_placing_of(placing, field[at], counts, sheet, combination)
  }
}

pub proof fn Grid.census_lists_a_block(
  self,
  census: Census,
  sheet: Sheet,
  combination: Combination,
  at: Int,
) {
  require @suits(sheet, combination), census.is_of(self, sheet, 0, sheet.blocks.size)
  require sheet.provinces.size <= odd, 0 <= at < sheet.blocks.size

  spec own = rules.field_in_block(sheet, combination, at)
  claim @are_placings_of(census.placings[at], own, census.counts, sheet, combination)

  block = sheet.blocks[at]
  rows = rules.competing_rows(block, combination, block.size)
  @same_rows_compete(sheet, combination, at)
  prove block.has_provinces(sheet.provinces.size) and block.markings.size == sheet.subjects.size + 1
  prove are_equal(census.placings[at], rows.map(row => @placing(sheet, at, row)))
  @cells_join(sheet, at + 1, sheet.blocks.size)
  prove @cells_in(sheet, 0, at + 1)
    == @cells_in(sheet, 0, at) + rows.map(row => @cell(sheet, at, row))
  prove every position, row in rows {
    @is_placing_of(
      census.placings[at][position],
      block.scores(row),
      census.counts,
      sheet,
      combination,
    )
  } by {
    @cell_has_scores(sheet, at, row)
    prove rows.map(each => @cell(sheet, at, each))[position] == @cell(sheet, at, row)
    prove @cells_in(sheet, 0, sheet.blocks.size).has(@cell(sheet, at, row))
    count_of_positive(@cells_in(sheet, 0, sheet.blocks.size), @cell(sheet, at, row))
    prove census.placings[at][position]
      == @cell(sheet, at, row) * 256 + block.score(sheet.subjects.size, row)
  }
}

pub proof fn Grid.census_lists_the_field(
  self,
  census: Census,
  sheet: Sheet,
  combination: Combination,
  end: Int,
) {
  require @suits(sheet, combination), census.is_of(self, sheet, 0, sheet.blocks.size)
  require sheet.provinces.size <= odd, 0 <= end <= sheet.blocks.size

  spec all = census.placings[..end].flat_map(placings => placings)
  claim @are_placings_of(
    all,
    rules.field_in(sheet, combination, 0, end),
    census.counts,
    sheet,
    combination,
  )

  if end > 0 {
    @census_lists_the_field(census, sheet, combination, end - 1)
    @census_lists_a_block(census, sheet, combination, end - 1)
  }
}
