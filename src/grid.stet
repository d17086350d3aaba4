// A grid has a cell for every way to get regular scores in a few subjects, and one more for each
// candidate who has an odd score in them. Everyone in a cell is fully tied in any combination of
// those subjects. So once the candidates are counted into the cells, only the cells need keys.
part proofs/grid

import masks
import parallel
import ./block { Block, Scores, Seat }
import ./combination { Combination }
import ./formula { Formula }
import ./histogram { are_counts }
import ./marking { Marking, absent, odd }
import ./merit { are_alike }
import ./order { Order }
import ./rules
import ./selection { Group, at_least, headcount }
import ./sheet { Sheet, end_of }
import ./tuning { Tuning }

// A larger histogram doesn't stay in a core's cache.
const max_cells = 1 << 19

// A cell's number has a digit for each subject's code. The odd candidates' cells come after those.
pub type Grid {
  pub readonly subjects: List<Size>,
  regular_cells: Size,
  odd_seats: List<Seat>,
  // Where each block's odd seats start, and then where the last ones end.
  odd_starts: List<Size>,
}

// Returns none if the scores are too varied for a grid.
pub fn Grid.new(sheet: Sheet, subjects: [Size], tuning: Tuning) -> Grid? {
  require every j in 0..subjects.size {
    subjects[j] < sheet.subjects.size and every i in 0..j { subjects[i] != subjects[j] }
  }

  claim if result is some(grid) { grid.is_for(sheet) and grid.subjects == subjects }

  (most_regular, most_odd) = match tuning.grids {
    :if_quicker => (min(sheet.size, max_cells / 2), min(sheet.size / 16, max_cells / 2))
    :if_possible => (max_cells / 2, max_cells / 2)
    :not_at_all => return none
  }

  var regular_cells: Size = 1
  for done, subject in subjects {
    invariant regular_cells == cell_count(sheet.markings, subjects[..done])
      and regular_cells <= max_cells / 2

    regular_cells *= sheet.markings[subject].levels
    if regular_cells > most_regular { return none }
  }

  var odd_seats = List<Seat>(), odd_starts: List<Size> = [0]
  for at, block in sheet.blocks {
    invariant odd_starts.size == at + 1 and odd_starts[at] == odd_seats.size <= max_cells / 2

    odd_seats.extend(block.who_sat_oddly(subjects).map(row => Seat { block: at, row }))
    if odd_seats.size > most_odd { return none }
    odd_starts.push(odd_seats.size)
  }

  Grid { subjects: subjects.list(), regular_cells, odd_seats, odd_starts }
}

pub fn Grid.size(self) -> Size {
  claim result == @cell_total()

  @regular_cells + @odd_seats.size
}

pub spec fn Grid.cell_total(self) -> Int { @regular_cells + @odd_seats.size }

// The cell of each candidate in a range of blocks who sat every subject, in the order of the file.
pub spec fn Grid.cells_in(self, sheet: Sheet, first: Int, end: Int) -> [Int] {
  range_list(first, end).flat_map(at => @cells_in_block(sheet, at, size_of(sheet, at)))
}

pub spec fn Grid.cells_in_block(self, sheet: Sheet, at: Int, end: Int) -> [Int] {
  range_list(0, end).filter(row => @has_seat(sheet, at, row)).map(row => @cell(sheet, at, row))
}

pub spec fn Grid.has_seat(self, sheet: Sheet, at: Int, row: Int) -> Bool {
  is_seat(sheet, @subjects, at, row)
}

// Whoever is counted into a cell has the scores that the cell stands for.
pub proof fn Grid.cell_has_scores(self, sheet: Sheet, at: Int, row: Int) {
  require @is_for(sheet), @has_seat(sheet, at, row)

  spec cell = @cell(sheet, at, row)
  claim 0 <= cell < @cell_total() <= max_cells
  claim every subject in @subjects {
    @scores(sheet, cell).of(subject) == sheet.blocks[at].score(subject, row)
  }

  block = sheet.blocks[at]
  if block.has_odd_score(@subjects, row) {
    odd_row_is_listed(block, @subjects, row, block.size)
  } else {
    digits_read_back(block, @subjects, row)
  }
}

// It's for this sheet, and for just the combination's subjects.
pub spec fn Grid.suits(self, sheet: Sheet, combination: Combination) -> Bool {
  @is_for(sheet) and combination.total.has_just(@subjects)
}

pub spec fn Grid.all_scores(self, sheet: Sheet) -> [Scores] {
  claim result.size == @cell_total()
    and every cell, scores in result { identical(scores, @scores(sheet, cell)) }

  range_list(0, @cell_total()).map(cell => @scores(sheet, cell))
}

// Returns a mask of those who sat every subject, among 64 rows of the block whose number is `at`,
// and puts their cells in `cells`. `next_odd` is the cell for the next odd candidate.
inline fn Grid.find_cells(
  self,
  sheet: Sheet,
  at: Size,
  first: Size,
  edit next_odd: u32,
  edit cells: [u32; 64],
) -> u64 {
  proved require @is_for(sheet) and at < sheet.blocks.size and first < sheet.blocks[at].size
  proved require next_odd == @odd_cell(sheet, at, first)
  claim next_odd == @odd_cell(sheet, at, min(first + 64, sheet.blocks[at].size))
  claim every k in 0..64 { has_bit(result, k) == @has_seat(sheet, at, first + k) }
  claim every k in 0..64 {
    if has_bit(result, k) { cells[k] == @cell(sheet, at, first + k) }
  }

  // A block's columns are too short for the processor to read ahead in by itself.
  (block, next) = (sheet.blocks[at], sheet.blocks[min(at + 1, sheet.blocks.size - 1)])

  // Only the number of a row with an odd score or an absence can wrap, and that isn't used.
  var numbers = [u32(0); 64], highest = [u8(0); 64]
  for done, subject in @subjects {
    invariant every k in 0..64 {
      if first + k < block.size {
        is_tallied(block, @subjects[..done], first + k, numbers[k], highest[k])
      }
    }

    spec (was, was_highest) = (numbers, highest)
    next.prefetch(subject, first)
    (codes, radix) = (block.group(subject, first), u32(block.markings[subject].levels))
    for k in 0..64 { numbers[k] = numbers[k] *% radix +% u32(codes[k]) }
    for k in 0..64 { highest[k] = max(highest[k], codes[k]) }
    prove every k in 0..64 {
      if first + k < block.size {
        is_tallied(block, @subjects[..done + 1], first + k, numbers[k], highest[k])
      }
    } by {
      fewer_subjects_have_fewer_cells(sheet.markings, @subjects, done + 1)
      one_more_digit(block, @subjects[..done + 1], first + k, was[k], was_highest[k])
    }
  }

  for k in 0..64 { cells[k] = numbers[k] }
  sat = masks.bitmask_x64(k => highest[k] != absent) & block.rows_in_group(first)
  var oddly = masks.bitmask_x64(k => highest[k] == odd) & sat
  prove every k in 0..64 { has_bit(sat, k) == @has_seat(sheet, at, first + k) }
  spec var from = 0
  while oddly != 0 {
    invariant 0 <= from <= 64 and first + from <= block.size
    invariant every k in 0..64 {
      has_bit(oddly, k)
        == (k >= from and first + k < block.size and block.sat_oddly(@subjects, first + k))
    }

    invariant next_odd == @odd_cell(sheet, at, first + from)
    invariant every k in 0..64 {
      if has_bit(sat, k) and not has_bit(oddly, k) { cells[k] == @cell(sheet, at, first + k) }
    }

    spec bit = masks.first_set_bit(oddly)
    prove every k in from..bit + 1 { @odd_cell(sheet, at, first + k) == next_odd }
    spec from = bit + 1
    cells[masks.first_set_bit(oddly)] = next_odd
    next_odd += 1
    oddly = masks.clear_first_set_bit(oddly)
  }

  prove every k in from..min(64, block.size - first) + 1 {
    @odd_cell(sheet, at, first + k) == next_odd
  }

  sat
}

inline fn Grid.first_odd(self, at: Size) -> u32 { u32(@regular_cells + @odd_starts[at]) }

// Returns how many candidates are in each cell. Each thread counts a shard of them into a private
// histogram, and those are merged.
pub fn Grid.count(self, sheet: Sheet, tuning: Tuning) -> List<u32> {
  proved require @is_for(sheet)
  claim result.size == @cell_total() and are_counts(result, @cells_in(sheet, 0, sheet.blocks.size))

  ranges = sheet.shards(tuning.shard_size)
  shards = parallel.map(ranges, ((first, end)) => @count_shard(sheet, first, end))
  var counts = List.filled(@size(), u32(0))
  for done, shard in shards {
    invariant counts.size == @cell_total()
      and are_counts(counts, @cells_in(sheet, 0, end_of(ranges, done)))

    proof @cells_join(sheet, ranges[done].0, ranges[done].1)
    histogram.merge(edit counts, shard)
  }

  counts
}

simd fn Grid.count_shard(self, sheet: Sheet, first: Size, end: Size) -> List<u32> {
  proved require @is_for(sheet) and first <= end <= sheet.blocks.size
  claim result.size == @cell_total() and are_counts(result, @cells_in(sheet, first, end))

  var counts = List.filled(@size(), u32(0))
  for at in first..end { @count_block(sheet, at, edit counts) }

  counts
}

inline fn Grid.count_block(self, sheet: Sheet, at: Size, edit counts: [u32]) {
  proved require @is_for(sheet) and at < sheet.blocks.size
  claim every cell, count in counts {
    count == (old counts)[cell] + @cells_in_block(sheet, at, size_of(sheet, at)).count_of(cell)
  }

  size = sheet.blocks[at].size
  var cells = [u32(0); 64], next_odd = @first_odd(at)
  for first in 0..size by 64 {
    var rest = @find_cells(sheet, at, first, edit next_odd, edit cells)
    spec var from = 0
    while rest != 0 {
      invariant 0 <= from <= 64 and first + from <= size
      invariant every k in 0..64 {
        has_bit(rest, k) == (k >= from and @has_seat(sheet, at, first + k))
      }

      invariant every cell, count in counts {
        count == (old counts)[cell] + @cells_in_block(sheet, at, first + from).count_of(cell)
      }

      spec bit = masks.first_set_bit(rest)
      proof @skip_to_seat(sheet, at, first, from, bit)
      spec from = bit + 1
      counts[cells[masks.first_set_bit(rest)]] += 1
      rest = masks.clear_first_set_bit(rest)
    }

    proof @skip_to_seat(sheet, at, first, from, min(64, size - first))
  }
}

// A *placing* is a candidate's cell and the code of their province.
pub inline fn cell_of(placing: u32) -> u32 { placing >> 8 }
pub inline fn province_of(placing: u32) -> u32 { placing & 0xff }

// The placing of each candidate in a block who sat every subject.
pub spec fn Grid.placings_in_block(self, sheet: Sheet, at: Int, end: Int) -> [Int] {
  range_list(0, end).filter(row => @has_seat(sheet, at, row)).map(row => @placing(sheet, at, row))
}

pub spec fn Grid.placing(self, sheet: Sheet, at: Int, row: Int) -> Int {
  block = sheet.blocks.get(at) else return 0
  @cell(sheet, at, row) * 256 + block.code(sheet.subjects.size, row)
}

pub spec fn are_equal(found: [u32], wanted: [Int]) -> Bool {
  found.size == wanted.size and every at, item in found { item == wanted[at] }
}

// Puts the placings of those in a block who sat every subject at the start of `placings`. Returns a
// bit for each of their rows, and how many there are.
pub simd fn Grid.place(self, sheet: Sheet, at: Size, edit placings: [u32]) -> (List<u64>, Size) {
  proved require @is_for(sheet) and at < sheet.blocks.size
  claim result.1 <= placings.size
  claim are_equal(placings[..result.1], @placings_in_block(sheet, at, size_of(sheet, at)))
  claim result.0.size == size_of(sheet, at).ceil_div(64)
  claim every group, sat in result.0 {
    every k in 0..64 { has_bit(sat, k) == @has_seat(sheet, at, group * 64 + k) }
  }

  block = sheet.blocks[at]
  var rows = List.filled(block.size.ceil_div(64), u64(0)), size: Size = 0
  var cells = [u32(0); 64], next_odd = @first_odd(at)
  for group in 0..rows.size {
    first = group * 64
    sat = @find_cells(sheet, at, first, edit next_odd, edit cells)
    provinces = block.group(block.province_column(), first)
    spec found = cells
    for k in 0..64 { cells[k] = placing_of(cells[k], provinces[k]) }
    prove every k in 0..64 {
      if has_bit(sat, k) { cells[k] == @placing(sheet, at, first + k) }
    } by {
      @cell_has_scores(sheet, at, first + k)
    }

    rows[group] = sat
    size = @pack(sheet, at, first, sat, cells, size, edit placings)
  }

  (rows, size)
}

inline fn placing_of(cell: u32, province: u8) -> u32 {
  claim if cell < max_cells { result == cell * 256 + province }

  (cell <<% 8) | u32(province)
}

// Adds the placings that `sat` picks from a group to the `size` that there are. Returns their end.
inline fn Grid.pack(
  self,
  _sheet: Sheet,
  _at: Size,
  _first: Size,
  sat: u64,
  group: [u32; 64],
  size: Size,
  edit placings: [u32],
) -> Size {
  proved require _first < size_of(_sheet, _at) and size <= placings.size
  proved require every k in 0..64 { has_bit(sat, k) == @has_seat(_sheet, _at, _first + k) }
  proved require every k in 0..64 {
    if has_bit(sat, k) { group[k] == @placing(_sheet, _at, _first + k) }
  }

  proved require are_equal(placings[..size], @placings_in_block(_sheet, _at, _first))
  claim result <= placings.size
  claim are_equal(
    placings[..result],
    @placings_in_block(_sheet, _at, min(_first + 64, size_of(_sheet, _at))),
  )

  end = size + sat.count_ones()
  var rest = sat
  spec var from = 0
  for done, edit placing in placings[size..end] {
    invariant 0 <= from <= 64
      and _first + from <= size_of(_sheet, _at)
      and rest.count_ones() == end - size - done
    invariant every k in 0..64 {
      has_bit(rest, k) == (k >= from and @has_seat(_sheet, _at, _first + k))
    }

    invariant are_equal(placings[..size + done], @placings_in_block(_sheet, _at, _first + from))

    spec bit = masks.first_set_bit(rest)
    proof clearing_counts_down(rest)
    proof @skip_to_seat(_sheet, _at, _first, from, bit)
    spec from = bit + 1
    placing = group[masks.first_set_bit(rest) % 64]
    rest = masks.clear_first_set_bit(rest)
  }

  proof clearing_counts_down(rest)
  proof @skip_to_seat(_sheet, _at, _first, from, min(64, size_of(_sheet, _at) - _first))
  end
}

// The counts, and the placings of each block.
pub data Census { counts: List<u32>, placings: List<List<u32>> }

// It has the counts and the placings of a range of blocks.
pub spec fn Census.is_of(self, grid: Grid, sheet: Sheet, first: Int, end: Int) -> Bool {
  @counts.size == grid.cell_total()
    and are_counts(@counts, grid.cells_in(sheet, first, end))
    and @placings.size == end - first
    and every at, placings in @placings {
      are_equal(placings, grid.placings_in_block(sheet, first + at, size_of(sheet, first + at)))
    }
}

// Like `count`, and also lists the candidates.
pub fn Grid.census(self, sheet: Sheet, tuning: Tuning) -> Census {
  proved require @is_for(sheet)
  claim result.is_of(self, sheet, 0, sheet.blocks.size)

  ranges = sheet.shards(tuning.shard_size)
  if ranges.is_empty() { return @list_shard(sheet, 0, 0) }
  var shards = parallel.map(ranges, ((first, end)) => @list_shard(sheet, first, end))
  var all = shards.remove(0)
  for done, shard in take shards {
    invariant all.is_of(self, sheet, 0, end_of(ranges, done + 1))

    proof @cells_join(sheet, ranges[done + 1].0, ranges[done + 1].1)
    histogram.merge(edit all.counts, shard.counts)
    all.placings.append(take shard.placings)
  }

  all
}

fn Grid.list_shard(self, sheet: Sheet, first: Size, end: Size) -> Census {
  proved require @is_for(sheet) and first <= end <= sheet.blocks.size
  claim result.is_of(self, sheet, first, end)

  var census = Census { counts: List.filled(@size(), u32(0)), placings: [] }, room = List<u32>()
  for at in first..end {
    invariant census.is_of(self, sheet, first, at)

    room.grow_to(sheet.blocks[at].size, 0)
    (_, size) = @place(sheet, at, edit room)
    spec cells = @cells_in_block(sheet, at, sheet.blocks[at].size)
    prove cells == room[..size].map(placing => placing / 256) by { @placings_have_cells(sheet, at) }
    count_cells(room[..size], edit census.counts)
    census.placings.push(room[..size].list())
    prove @cells_in(sheet, first, at + 1) == @cells_in(sheet, first, at) + cells
  }

  census
}

inline fn count_cells(placings: [u32], edit counts: [u32]) {
  spec cells = placings.map(placing => Int(placing) / 256)
  claim every cell, count in counts { count == (old counts)[cell] + cells.count_of(cell) }

  for placing in placings { counts[cell_of(placing)] += 1 }
}

// Returns the value that everyone in the cell has. The formula's subjects are among the grid's.
pub fn Grid.value(self, sheet: Sheet, formula: Formula, cell: Size) -> Int {
  proved require @is_for(sheet)
  claim cell < @cell_total() and result == formula.exact(@scores(sheet, cell))

  if cell >= @regular_cells {
    seat = @odd_seats[cell - @regular_cells]
    return formula.value(sheet.blocks[seat.block], seat.row)
      else panic("an odd candidate sat every subject")
  }

  var value = 0, rest = u32(cell)
  for at, subject in reverse @subjects {
    invariant value + formula.exact(regular_scores(sheet.markings, @subjects[..at], rest))
      == formula.exact(@scores(sheet, cell))

    proof last_digit_adds(formula, sheet.markings, @subjects[..at + 1], rest)
    marking = sheet.markings[subject]
    value += formula.factor(subject) * (Int(rest % u32(marking.levels)) * marking.step)
    rest /= u32(marking.levels)
  }

  value
}

// The groups are for cells before `end`, in order. Only an empty cell may have none.
pub spec fn has_each_count(groups: [Group], counts: [u32], end: Int) -> Bool {
  0 <= end <= counts.size
    and (every j, group in groups {
      group.member < end
        and group.detail.headcount == counts[group.member]
        and every i in 0..j { groups[i].member < group.member }
    })
    and every cell in 0..end {
      counts[cell] == 0 or any group in groups { group.member == cell }
    }
}

// Returns a group for each cell that has any candidates, with the formula's value as its key.
pub fn Grid.groups(self, sheet: Sheet, formula: Formula, counts: [u32]) -> List<Group> {
  require counts.size == @size()
  proved require @is_for(sheet)
  claim has_each_count(result, counts, counts.size)
  claim every group in result { group.key == formula.exact(@scores(sheet, group.member)) }

  var groups = List<Group>()
  groups.reserve_exact(counts.count(size => size > 0))

  // Along a run of cells, only the last subject's score changes.
  last = @subjects[@subjects.size - 1]
  run = sheet.markings[last].levels
  rise = if run > 1 { formula.factor(last) * sheet.markings[last].step } else { 0 }
  for number in 0..@regular_cells / run {
    first = number * run
    sizes = counts[first..first + run]
    if sizes.all(size => size == 0) { continue }

    start = @value(sheet, formula, first)
    for level, size in sizes {
      invariant has_each_count(groups, counts, first + level)

      proof along_a_run(formula, sheet.markings, @subjects, number, level)
      if size > 0 {
        groups.push(selection.new_group(start + level * rise, u32(first + level), size))
      }
    }
  }

  for cell in @regular_cells..@size() {
    invariant has_each_count(groups, counts, cell)

    groups.push(selection.new_group(@value(sheet, formula, cell), u32(cell), size: counts[cell]))
  }

  groups
}
