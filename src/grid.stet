// A grid has a cell for every way to get regular scores in a few subjects, and one more for each
// candidate who has an odd score in them. Everyone in a cell is fully tied in any combination of
// those subjects. So once the candidates are counted into the cells, only the cells need keys.
import masks
import parallel
import ./block { Block, Seat }
import ./formula { Formula }
import ./histogram
import ./marking { absent }
import ./selection { Group }
import ./sheet { Sheet }
import ./tuning { Tuning }

// A larger histogram doesn't stay in a core's cache.
const max_cells = 1 << 19

// A cell's number has a digit for each subject's code. The odd candidates' cells come after those.
pub type Grid {
  subjects: List<Size>,
  regular_cells: Size,
  odd_seats: List<Seat>,
  // Where each block's odd seats start, and then where the last ones end.
  odd_starts: List<Size>,
}

// Returns none if the scores are too varied for a grid.
pub fn Grid.new(sheet: Sheet, subjects: [Size], tuning: Tuning) -> Grid? {
  (most_regular, most_odd) = match tuning.grids {
    :if_quicker => (min(sheet.size, max_cells / 2), min(sheet.size / 16, max_cells / 2))
    :if_possible => (max_cells / 2, max_cells / 2)
    :not_at_all => return none
  }

  var regular_cells: Size = 1
  for subject in subjects {
    regular_cells *= sheet.markings[subject].levels
    if regular_cells > most_regular { return none }
  }

  var odd_seats = List<Seat>(), odd_starts: List<Size> = [0]
  for at, block in sheet.blocks {
    for row in block.who_sat_oddly(subjects) { odd_seats.push(Seat { block: at, row }) }
    if odd_seats.size > most_odd { return none }
    odd_starts.push(odd_seats.size)
  }

  Grid { subjects: subjects.list(), regular_cells, odd_seats, odd_starts }
}

pub fn Grid.size(self) -> Size { @regular_cells + @odd_seats.size }

// Room to work out the cells of one block after another.
pub type Finder { pub readonly cells: List<u32> = [], highest: List<u8> = [] }

pub fn Finder.new() -> Finder { Finder {} }

// Calls `visit` with the row and the cell of each candidate in the block who sat every subject.
inline fn Finder.each(edit self, grid: Grid, sheet: Sheet, at: Size, visit: fn(Size, u32)) {
  @find(grid, sheet, at)
  for first in 0..@highest.size by 64 {
    (highest, cells) = (@highest[first..first + 64], @cells[first..first + 64])
    var sat = masks.bitmask_x64(k => highest[k] != absent)
    while sat != 0 {
      k = masks.first_set_bit(sat)
      visit(first + k, cells[k])
      sat = masks.clear_first_set_bit(sat)
    }
  }
}

// Sets the cell of each row of a block. It means nothing for a candidate who missed a subject.
pub simd fn Finder.find(edit self, grid: Grid, sheet: Sheet, at: Size) {
  block = sheet.blocks[at]
  rows = block.size

  // The extra rows make up a whole mask.
  @highest.clear()
  @highest.grow_to(rows, 0)
  @highest.grow_to(rows.round_up(64), absent)
  @cells.grow_to(@highest.size, 0)
  for position, subject in grid.subjects {
    // The first digit replaces what an earlier block left.
    radix = if position == 0 { 0 } else { u32(block.markings[subject].levels) }
    append_digits(edit @cells[..rows], edit @highest[..rows], radix, block.codes_in(subject))
  }

  for number in grid.odd_starts[at]..grid.odd_starts[at + 1] {
    @cells[grid.odd_seats[number].row] = u32(grid.regular_cells + number)
  }
}

// Only the cell of a row with an odd score or an absence can wrap, and that isn't used.
inline fn append_digits(edit cells: [u32], edit highest: [u8], radix: u32, codes: [u8]) {
  require cells.size == codes.size, highest.size == codes.size

  for row in 0..codes.size { cells[row] = cells[row] *% radix +% u32(codes[row]) }
  for row in 0..codes.size { highest[row] = max(highest[row], codes[row]) }
}

// Returns how many candidates are in each cell. Each thread counts a shard of them into a private
// histogram, and those are merged.
pub fn Grid.count(self, sheet: Sheet, tuning: Tuning) -> List<u32> {
  shards = parallel.map(sheet.shards(tuning.grid_shard_size), ((first, end)) => {
    @count_shard(sheet, first, end)
  })

  var counts = List.filled(@size(), u32(0))
  for shard in shards { histogram.merge(edit counts, shard) }
  counts
}

simd fn Grid.count_shard(self, sheet: Sheet, first: Size, end: Size) -> List<u32> {
  var counts = List.filled(@size(), u32(0)), finder = Finder.new()
  for at in first..end {
    finder.each(self, sheet, at, (_, cell) => { counts[cell] += 1 })
  }

  counts
}

// A candidate's cell and the code of their province.
pub type Placed { bits: u32 }

pub inline fn Placed.cell(self) -> u32 { @bits >> 8 }
pub inline fn Placed.province(self) -> u8 { u8(@bits & 0xff) }

// The counts, and the candidates of each shard who were counted. `starts` has how many of them come
// before each block, and then how many there are.
pub data Census { counts: List<u32>, candidates: List<List<Placed>>, starts: List<Size> }

// Like `count`, and also lists the candidates.
pub fn Grid.census(self, sheet: Sheet, tuning: Tuning) -> Census {
  shards = parallel.map(sheet.shards(tuning.grid_shard_size), ((first, end)) => {
    @list_shard(sheet, first, end)
  })

  var all = Census { counts: List.filled(@size(), u32(0)), candidates: [], starts: [0] }
  for shard in take shards {
    histogram.merge(edit all.counts, shard.counts)
    for size in shard.block_sizes { all.starts.push(all.starts[all.starts.size - 1] + size) }
    all.candidates.push(take shard.candidates)
  }

  all
}

data Shard { counts: List<u32>, candidates: List<Placed>, block_sizes: List<Size> }

simd fn Grid.list_shard(self, sheet: Sheet, first: Size, end: Size) -> Shard {
  var counts = List.filled(@size(), u32(0)), finder = Finder.new()
  var candidates = List<Placed>(), block_sizes = List<Size>()
  candidates.reserve_exact(sheet.blocks[first..end].sum(block => block.size))
  for at in first..end {
    provinces = sheet.blocks[at].codes_in(sheet.subjects.size)
    before = candidates.size
    finder.each(self, sheet, at, (row, cell) => {
      counts[cell] += 1
      candidates.push(Placed { bits: (cell << 8) | provinces[row] })
    })

    block_sizes.push(candidates.size - before)
  }

  Shard { counts, candidates, block_sizes }
}

// Returns the value that everyone in the cell has. The formula's subjects are among the grid's.
pub fn Grid.value(self, sheet: Sheet, formula: Formula, cell: Size) -> Int {
  if cell >= @regular_cells {
    seat = @odd_seats[cell - @regular_cells]
    return formula.value(sheet.blocks[seat.block], seat.row)
      else panic("an odd candidate sat every subject")
  }

  var value = 0, rest = u32(cell)
  for subject in reverse @subjects {
    marking = sheet.markings[subject]
    value += formula.factor(subject) * (Int(rest % u32(marking.levels)) * marking.step)
    rest /= u32(marking.levels)
  }

  value
}

// Returns a group for each cell that has any candidates, with the formula's value as its key.
pub fn Grid.groups(self, sheet: Sheet, formula: Formula, counts: [u32]) -> List<Group> {
  var groups = List<Group>()
  groups.reserve_exact(counts.count(size => size > 0))

  // Along a run of cells, only the last subject's score changes.
  run = sheet.markings[@subjects[@subjects.size - 1]].levels
  rise = if run > 1 { @value(sheet, formula, 1) } else { 0 }
  for first in 0..@regular_cells by run {
    sizes = counts[first..first + run]
    if sizes.all(size => size == 0) { continue }
    start = @value(sheet, formula, first)
    for level, size in sizes {
      if size > 0 {
        groups.push(Group { key: start + level * rise, member: u32(first + level), tag: size })
      }
    }
  }

  for cell in @regular_cells..@size() {
    groups.push(Group { key: @value(sheet, formula, cell), member: u32(cell), tag: counts[cell] })
  }

  groups
}
