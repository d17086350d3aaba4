// A grid has a cell for every way to get regular scores in a few subjects, and one more for each
// candidate who has an odd score in them. Everyone in a cell is fully tied in any combination of
// those subjects. So once the candidates are counted into the cells, only the cells need keys.
import masks
import parallel
import ./block { Seat }
import ./formula { Formula }
import ./histogram
import ./marking { absent, odd }
import ./selection { Group }
import ./sheet { Sheet }
import ./tuning { Tuning }

// A larger histogram doesn't stay in a core's cache.
const max_cells = 1 << 19

// A cell's number has a digit for each subject's code. The odd candidates' cells come after those.
pub type Grid {
  subjects: List<Size>,
  regular_cells: Size,
  odd_seats: List<Seat>,
  // Where each block's odd seats start, and then where the last ones end.
  odd_starts: List<Size>,
}

// Returns none if the scores are too varied for a grid.
pub fn Grid.new(sheet: Sheet, subjects: [Size], tuning: Tuning) -> Grid? {
  (most_regular, most_odd) = match tuning.grids {
    :if_quicker => (min(sheet.size, max_cells / 2), min(sheet.size / 16, max_cells / 2))
    :if_possible => (max_cells / 2, max_cells / 2)
    :not_at_all => return none
  }

  var regular_cells: Size = 1
  for subject in subjects {
    regular_cells *= sheet.markings[subject].levels
    if regular_cells > most_regular { return none }
  }

  var odd_seats = List<Seat>(), odd_starts: List<Size> = [0]
  for at, block in sheet.blocks {
    for row in block.who_sat_oddly(subjects) { odd_seats.push(Seat { block: at, row }) }
    if odd_seats.size > most_odd { return none }
    odd_starts.push(odd_seats.size)
  }

  Grid { subjects: subjects.list(), regular_cells, odd_seats, odd_starts }
}

pub fn Grid.size(self) -> Size { @regular_cells + @odd_seats.size }

// Calls `visit` for each group of 64 rows in the block whose number is `at`. It gets the first row,
// a mask of those who sat every subject, and their cells.
inline fn Grid.each_group(self, sheet: Sheet, at: Size, visit: fn(Size, u64, edit [u32; 64])) {
  // A block's columns are too short for the processor to read ahead in by itself.
  (block, next) = (sheet.blocks[at], sheet.blocks[min(at + 1, sheet.blocks.size - 1)])
  var cells = [u32(0); 64], next_odd = u32(@regular_cells + @odd_starts[at])
  for first in 0..block.size by 64 {
    // Only the number of a row with an odd score or an absence can wrap, and that isn't used.
    var numbers = [u32(0); 64], highest = [u8(0); 64]
    for subject in @subjects {
      next.prefetch(subject, first)
      (codes, radix) = (block.group(subject, first), u32(block.markings[subject].levels))
      for k in 0..64 { numbers[k] = numbers[k] *% radix +% u32(codes[k]) }
      for k in 0..64 { highest[k] = max(highest[k], codes[k]) }
    }

    for k in 0..64 { cells[k] = numbers[k] }
    sat = masks.bitmask_x64(k => highest[k] != absent) & block.rows_in_group(first)
    var oddly = masks.bitmask_x64(k => highest[k] == odd) & sat
    while oddly != 0 {
      cells[masks.first_set_bit(oddly)] = next_odd
      next_odd += 1
      oddly = masks.clear_first_set_bit(oddly)
    }

    visit(first, sat, edit cells)
  }
}

// Returns how many candidates are in each cell. Each thread counts a shard of them into a private
// histogram, and those are merged.
pub fn Grid.count(self, sheet: Sheet, tuning: Tuning) -> List<u32> {
  shards = parallel.map(sheet.shards(tuning.shard_size), ((first, end)) => {
    @count_shard(sheet, first, end)
  })

  var counts = List.filled(@size(), u32(0))
  for shard in shards { histogram.merge(edit counts, shard) }
  counts
}

simd fn Grid.count_shard(self, sheet: Sheet, first: Size, end: Size) -> List<u32> {
  var counts = List.filled(@size(), u32(0))
  edit slots = counts[..]
  for at in first..end {
    @each_group(sheet, at, (_, sat, edit cells) => {
      var rest = sat
      while rest != 0 {
        slots[cells[masks.first_set_bit(rest)]] += 1
        rest = masks.clear_first_set_bit(rest)
      }
    })
  }

  counts
}

// A *placing* is a candidate's cell and the code of their province.
pub inline fn cell_of(placing: u32) -> u32 { placing >> 8 }
pub inline fn province_of(placing: u32) -> u32 { placing & 0xff }

// Puts the placings of those in a block who sat every subject at the start of `placings`. Returns a
// bit for each of their rows.
pub simd fn Grid.place(self, sheet: Sheet, at: Size, edit placings: [u32]) -> List<u64> {
  block = sheet.blocks[at]
  var rows = List.filled(block.size.ceil_div(64), u64(0)), size: Size = 0
  @each_group(sheet, at, (first, sat, edit cells) => {
    provinces = block.group(block.province_column(), first)
    for k in 0..64 { cells[k] = (cells[k] <<% 8) | u32(provinces[k]) }
    rows[first / 64] = sat
    var rest = sat
    for edit placing in placings[size..size + sat.count_ones()] {
      placing = cells[masks.first_set_bit(rest) % 64]
      rest = masks.clear_first_set_bit(rest)
    }

    size += sat.count_ones()
  })

  rows
}

// The counts, and the placings of each block.
pub data Census { counts: List<u32>, placings: List<List<u32>> }

// Like `count`, and also lists the candidates.
pub fn Grid.census(self, sheet: Sheet, tuning: Tuning) -> Census {
  shards = parallel.map(sheet.shards(tuning.shard_size), ((first, end)) => {
    @list_shard(sheet, first, end)
  })

  var all = Census { counts: [], placings: [] }
  for shard in take shards {
    if all.counts.is_empty() {
      all.counts = take shard.counts
    } else {
      histogram.merge(edit all.counts, shard.counts)
    }

    all.placings.append(take shard.placings)
  }

  all.counts.grow_to(@size(), 0)
  all
}

fn Grid.list_shard(self, sheet: Sheet, first: Size, end: Size) -> Census {
  var counts = List.filled(@size(), u32(0)), room = List<u32>()
  placings = List.filled_by(end - first, at => {
    room.grow_to(sheet.blocks[first + at].size, 0)
    size = @place(sheet, first + at, edit room).sum(rows => rows.count_ones())
    for placing in room[..size] { counts[cell_of(placing)] += 1 }
    room[..size].list()
  })

  Census { counts, placings }
}

// Returns the value that everyone in the cell has. The formula's subjects are among the grid's.
pub fn Grid.value(self, sheet: Sheet, formula: Formula, cell: Size) -> Int {
  if cell >= @regular_cells {
    seat = @odd_seats[cell - @regular_cells]
    return formula.value(sheet.blocks[seat.block], seat.row)
      else panic("an odd candidate sat every subject")
  }

  var value = 0, rest = u32(cell)
  for subject in reverse @subjects {
    marking = sheet.markings[subject]
    value += formula.factor(subject) * (Int(rest % u32(marking.levels)) * marking.step)
    rest /= u32(marking.levels)
  }

  value
}

// Returns a group for each cell that has any candidates, with the formula's value as its key.
pub fn Grid.groups(self, sheet: Sheet, formula: Formula, counts: [u32]) -> List<Group> {
  var groups = List<Group>()
  groups.reserve_exact(counts.count(size => size > 0))

  // Along a run of cells, only the last subject's score changes.
  run = sheet.markings[@subjects[@subjects.size - 1]].levels
  rise = if run > 1 { @value(sheet, formula, 1) } else { 0 }
  for first in 0..@regular_cells by run {
    sizes = counts[first..first + run]
    if sizes.all(size => size == 0) { continue }
    start = @value(sheet, formula, first)
    for level, size in sizes {
      if size > 0 {
        groups.push(Group { key: start + level * rise, member: u32(first + level), tag: size })
      }
    }
  }

  for cell in @regular_cells..@size() {
    groups.push(Group { key: @value(sheet, formula, cell), member: u32(cell), tag: counts[cell] })
  }

  groups
}
