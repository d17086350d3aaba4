// A run of candidates, with a byte for each score. There's a column for each subject, and then one
// for the number of the candidate's province.
part proofs/block

import masks
import cpu/simd512
import ./appeals { Appeal }
import ./ids { Counted, Ids }
import ./marking { Marking, absent, odd }

// Codes are read in groups of 64, so there are that many more after the last column.
pub const slack = 64

// Where a candidate is in a list of blocks.
pub data Seat { block: Size, row: Size }
Seat is Ordered

// A value whose code is `odd`, and the position of that code.
pub data Odd { at: u32, value: u32 }

pub type Block {
  pub readonly size: Size,
  pub readonly ids: Ids,
  pub readonly markings: List<Marking>,
  codes: List<u8>,  // One column after another, and then the slack.
  odds: List<Odd>,  // In the order of their codes.
}
  claim @codes.size >= @markings.size * @size
  claim odds_ascend(@odds)
  claim every held in @odds { held.at < @markings.size * @size and @codes[held.at] == odd }
  claim every at in 0..@markings.size * @size { @codes[at] != odd or is_held(@odds, at) }
  claim every column, marking in @markings {
    every at in column * @size..(column + 1) * @size { marking.has_code(@codes[at]) }
  }

// What the codes mean. Every claim about a total, a rank or a cutoff comes down to `has_score` and
// `score`. There's no score outside of the block.
pub spec fn Block.code(self, column: Int, row: Int) -> u8 {
  if 0 <= column < @markings.size and 0 <= row < @size {
    @codes[column * @size + row]
  } else {
    absent
  }
}

pub spec fn Block.has_score(self, column: Int, row: Int) -> Bool { @code(column, row) != absent }

pub spec fn Block.score(self, column: Int, row: Int) -> Int {
  claim result >= 0

  code = @code(column, row)
  if code == absent { return 0 }
  if code == odd { odd_score(@odds, column * @size + row) } else { code * @markings[column].step }
}

// The score in `row` is the one that the other block has in `other_row`, or both are absences.
pub spec fn Block.agrees_with(self, other: Block, column: Int, row: Int, other_row: Int) -> Bool {
  @code(column, row) == other.code(column, other_row)
    and @score(column, row) == other.score(column, other_row)
}

// At most one of the odd values is at any position.
spec fn odd_score(odds: [Odd], at: Int) -> Int {
  claim result >= 0

  odds.sum(held => if held.at == at { Int(held.value) } else { 0 })
}

// Someone's score in each column, whether or not they exist.
pub spec data Scores { all: List<Int> }

pub spec fn Scores.of(self, subject: Int) -> Int { @all.get(subject) else 0 }

pub spec fn Scores.having(self, subject: Int, score: Int) -> Scores {
  require 0 <= subject < @all.size
  claim result.all.size == @all.size
  claim every other: Int {
    result.of(other) == if other == subject { score } else { @of(other) }
  }

  Scores { all: @all.with_item_at(subject, score) }
}

pub spec fn Block.scores(self, row: Int) -> Scores {
  claim every column: Int { result.of(column) == @score(column, row) }

  Scores { all: range_list(0, @markings.size).map(column => @score(column, row)) }
}

// All that's known of a candidate but their id.
pub spec data Record { scores: Scores, sat: List<Bool> }

pub spec fn Block.record(self, row: Int) -> Record {
  claim identical(result.scores, @scores(row))
  claim every column: Int { (result.sat.get(column) == true) == @has_score(column, row) }

  Record {
    scores: @scores(row),
    sat: range_list(0, @markings.size).map(column => @has_score(column, row)),
  }
}

pub spec fn Block.records(self, end: Int) -> [Record] {
  range_list(0, end).map(row => @record(row))
}

pub spec fn Block.has_scores(self, subjects: [Size], row: Int) -> Bool {
  every subject in subjects { @has_score(subject, row) }
}

pub spec fn Block.has_odd_score(self, subjects: [Size], row: Int) -> Bool {
  any subject in subjects { @code(subject, row) == odd }
}

pub fn Block.new(
  take ids: Ids,
  markings: [Marking],
  take codes: List<u8>,
  take odds: List<Odd>,
) -> Block {
  require codes.size == markings.size * ids.size() + slack
  require every i in 1..odds.size { odds[i - 1].at < odds[i].at }
  require every held in odds { held.at < codes.size - slack and codes[held.at] == odd }
  require codes.count(code => code == odd) == odds.size
  require every column, marking in markings { marking.has_codes(codes.chunk(column, ids.size())) }

  proof count_finds_lost_values(codes, odds)
  Block { size: ids.size(), ids, markings: markings.list(), codes, odds }
}

// Returns a block of just the candidates in those seats, with numbers in place of their ids.
pub fn Block.gather(blocks: [Block], seats: [Seat], markings: [Marking]) -> Block {
  proved require every block in blocks { block.markings == markings }
  proved require every seat in seats { seat.block < blocks.size }
  claim result.size == seats.size and result.markings == markings
  claim every column in 0..markings.size {
    every row, seat in seats {
      result.agrees_with(blocks[seat.block], column, row, seat.row)
    }
  }

  var codes = List<u8>(), odds = List<Odd>()
  for column in 0..markings.size {
    for row, seat in seats {
      invariant codes.size == column * seats.size + row
        and every held in odds { held.at < codes.size }
      invariant every c in 0..column {
        every r, each in seats {
          is_copy(codes, odds, c * seats.size + r, blocks[each.block], c, each.row)
        }
      }

      invariant every r in 0..row {
        is_copy(codes, odds, column * seats.size + r, blocks[seats[r].block], column, seats[r].row)
      }

      block = blocks[seat.block]
      code = block.codes_in(column)[seat.row]
      if code == odd {
        odds.push(Odd {
          at: u32(codes.size),
          value: block.odd_value(column * block.size + seat.row),
        })
      }

      codes.push(code)
    }
  }

  codes.grow_by(slack, 0)
  Block.new(:counted(Counted { first: 0, size: seats.size, width: 10 }), markings, codes, odds)
}

pub inline fn Block.province_column(self) -> Size { @markings.size - 1 }
pub inline fn Block.codes_in(self, column: Size) -> [u8] { @codes.chunk(column, @size) }

// Returns 64 codes, of which only those in `rows_in_group` belong to the column.
pub inline fn Block.group(self, column: Size, first: Size) -> [u8] {
  claim result.size == 64
  claim every k in 0..64 {
    if column < @markings.size and first + k < @size { result[k] == @code(column, first + k) }
  }

  @codes[column * @size + first..column * @size + first + 64]
}

pub inline fn Block.prefetch(self, column: Size, row: Size) {
  @codes.prefetch(column * @size + row)
}

pub inline fn Block.rows_in_group(self, first: Size) -> u64 {
  claim every k in 0..64 { has_bit(result, k) == (first + k < @size) }

  u64.max_value() >> (64 - min(@size - first, 64))
}

pub fn Block.odds_in(self, column: Size) -> [Odd] {
  require column < @markings.size
  claim every held in result {
    column * @size <= held.at < (column + 1) * @size and @odds.has(held)
  }

  claim every held in @odds {
    if column * @size <= held.at < (column + 1) * @size { result.has(held) }
  }

  claim every at in column * @size..(column + 1) * @size {
    odd_score(result, at) == odd_score(@odds, at)
  }

  @odds[@odds_before(column * @size)..@odds_before((column + 1) * @size)]
}

inline fn Block.odds_before(self, at: Size) -> Size {
  claim result <= @odds.size and every i, held in @odds { (held.at < at) == (i < result) }

  @odds.partition_point(held => held.at < at)
}

// Returns none for an absence.
pub inline fn Block.value(self, column: Size, row: Size) -> u32? {
  require column < @markings.size
  claim (result is not none) == @has_score(column, row) and (result else 0) == @score(column, row)

  code = @codes_in(column)[row]
  if code < odd { return code * @markings[column].step }
  if code == absent { none } else { @odd_value(column * @size + row) }
}

fn Block.odd_value(self, at: Size) -> u32 {
  claim result == odd_score(@odds, at)

  held = @odds[@odds_before(at)]
  if held.at != at { panic("every odd code has a value") }
  held.value
}

pub inline fn Block.province(self, row: Size) -> u32 {
  @value(@province_column(), row) else panic("everyone has a province")
}

pub inline fn Block.replace_with_provinces(self, edit rows: [u32], _count: Size) {
  proved require @has_provinces(_count)
  claim every at, province in rows { province == @score(@markings.size - 1, (old rows)[at]) }

  codes = @codes_in(@province_column())
  for edit row in rows {
    row = if codes[row] == odd { @province(row) } else { codes[row] }
  }
}

// Everyone has one of that many provinces, whose number is its code if there are codes enough.
pub spec fn Block.has_provinces(self, count: Int) -> Bool {
  column = @markings.size - 1
  column >= 0 and @markings[column].step == 1 and every row in 0..@size {
    @score(column, row) < count and @code(column, row) == min(@score(column, row), odd)
  }
}

pub fn Block.provinces_are_below(self, count: Size) -> Bool {
  claim if result { @has_provinces(count) }

  column = @province_column()
  (codes, numbers) = (@codes_in(column), Marking { step: 1, levels: count.clamp(1, odd) })

  (@size == 0 or count > 0)
    and @markings[column].step == 1
    and numbers.has_codes(codes)
    and codes.find(absent) is none
    and @odds_in(column).all(held => odd <= held.value < count)
}

// Its score there is the value, or it has none there if the value is none.
pub spec fn Block.holds(self, column: Int, row: Int, value: u32?) -> Bool {
  @has_score(column, row) == (value is not none) and @score(column, row) == (value else 0)
}

spec fn last_appeal(appeals: [Appeal], column: Int, row: Int) -> Appeal? {
  appeals.last_where(appeal => appeal.subject == column and appeal.row == row)
}

// It's the other block with each score as its last appeal has it, and nothing else changed.
pub spec fn Block.is_corrected(self, was: Block, appeals: [Appeal]) -> Bool {
  @size == was.size
    and @markings == was.markings
    and identical(@ids, was.ids)
    and every column in 0..@markings.size {
      every row in 0..@size {
        match last_appeal(appeals, column, row) {
          some(appeal) => @holds(column, row, appeal.score)
          none => @agrees_with(was, column, row, row)
        }
      }
    }
}

// Takes all of the block's appeals at once, since each one by itself could shift every odd value.
pub fn Block.correct(edit self, appeals: [Appeal]) {
  require every appeal in appeals { appeal.subject < @markings.size and appeal.row < @size }
  claim @is_corrected(old self, appeals)

  var values = spread_out(@odds, @markings.size * @size)
  for done, appeal in appeals {
    invariant every column in 0..@markings.size {
      every row in 0..@size {
        at = column * @size + row
        match last_appeal(appeals[..done], column, row) {
          some(last) => stands_for(@codes[at], values[at], @markings[column], last.score)
          none => @codes[at] == (old @codes)[at] and values[at] == odd_score(old @odds, at)
        }
      }
    }

    at = appeal.subject * @size + appeal.row
    @codes[at] = absent
    if appeal.score is some(value) {
      (@codes[at], values[at]) = (@markings[appeal.subject].code(value), value)
    }
  }

  @odds = odds_among(@codes[..values.size], values)
}

// Returns a list that has each odd value at the position of its code.
fn spread_out(odds: [Odd], size: Size) -> List<u32> {
  proved require odds_ascend(odds)
  claim result.size == size and every at, value in result { value == odd_score(odds, at) }

  var values = List.filled(size, u32(0))
  for held in odds { values[held.at] = held.value }

  values
}

// Returns the values whose codes are odd.
fn odds_among(codes: [u8], values: [u32]) -> List<Odd> {
  require values.size == codes.size
  claim are_odds_before(codes.size, result, codes, values)

  var odds = List<Odd>(), at = codes.find_or_end(odd)
  while at < codes.size {
    invariant at <= codes.size and (at == codes.size or codes[at] == odd)

    // The list is complete as far as `at`.
    invariant are_odds_before(at, odds, codes, values)

    odds.push(Odd { at: u32(at), value: values[at] })
    at += 1 + codes[at + 1..].find_or_end(odd)
  }

  odds
}

// Gives each odd value in the province column a new number.
pub fn Block.renumber_odd_provinces(edit self, number_of: fn(u32) -> u32) {
  column = @province_column()
  pending = @odds.split_off(@odds_before(column * @size))
  prove every held in pending { column * @size <= held.at < (column + 1) * @size }
  for done, held in pending {
    invariant every kept in @odds {
      kept.at < @markings.size * @size
        and @codes[kept.at] == odd
        and every later in done..pending.size { kept.at < pending[later].at }
    }

    invariant every at in 0..@markings.size * @size {
      @codes[at] != odd
        or is_held(@odds, at)
        or any later in done..pending.size { pending[later].at == at }
    }

    value = number_of(held.value)
    @codes[held.at] = @markings[column].code(value)
    if @codes[held.at] == odd { @odds.push(Odd { ..held, value }) }
  }
}

// It's the other block with everyone's province renumbered, and nothing else changed.
pub spec fn Block.is_moved(self, was: Block, numbers: [u32]) -> Bool {
  column = @markings.size - 1
  @size == was.size
    and @markings == was.markings
    and identical(@ids, was.ids)
    and (every subject in 0..column {
      every row in 0..@size { @agrees_with(was, subject, row, row) }
    })
    and every row in 0..@size {
      numbers.get(was.score(column, row)) is some(number)
        and @score(column, row) == number
        and @code(column, row) == min(number, odd)
    }
}

// Moves everyone from province n to province `numbers[n]`.
pub fn Block.move_provinces(edit self, numbers: [u32]) {
  proved require @has_provinces(numbers.size)
  require @markings[@province_column()].levels == odd
  claim @is_moved(old self, numbers)

  column = @province_column()
  var provinces = List.filled_by(@size, row => u32(row))
  @replace_with_provinces(edit provinces, numbers.size)
  @odds.truncate(@odds_before(column * @size))
  spec kept = @odds
  prove every at in 0..column * @size { odd_score(kept, at) == odd_score(old @odds, at) }
  for row, province in provinces {
    invariant every held in @odds { held.at < column * @size + row and @codes[held.at] == odd }
    invariant every at in 0..column * @size {
      @codes[at] == (old @codes)[at] and odd_score(@odds, at) == odd_score(kept, at)
    }

    invariant every done in 0..row {
      number = numbers[provinces[done]]
      @codes[column * @size + done] == min(number, odd)
        and (number < odd or odd_score(@odds, column * @size + done) == number)
    }

    (at, value) = (column * @size + row, numbers[province])
    @codes[at] = u8(min(value, odd))
    if value >= odd { @odds.push(Odd { at: u32(at), value }) }
  }
}

// Returns the rows of a province's candidates.
pub fn Block.who_is_from(self, province: u32, _count: Size) -> List<Size> {
  proved require @has_provinces(_count)
  claim result == @rows_from(province, @size)

  codes = @codes_in(@province_column())
  code = @markings[@province_column()].code(province)
  prove every at in 0..@size {
    @score(@markings.size - 1, at) != province or codes[at] == code
  } by {
    @scores_are_known(@markings.size - 1, at)
  }

  var rows = List<Size>(), row = codes.find_or_end(code)
  prove every skipped in 0..row + 1 { @rows_from(province, skipped) == rows }
  while row < codes.size {
    invariant row <= @size and rows == @rows_from(province, row)

    if @province(row) == province { rows.push(row) }
    spec next = row + 1
    row += 1 + codes[row + 1..].find_or_end(code)
    prove every skipped in next..row + 1 { @rows_from(province, skipped) == rows }
  }

  rows
}

pub spec fn Block.rows_from(self, province: Int, end: Int) -> [Int] {
  range_list(0, end).filter(row => @score(@markings.size - 1, row) == province)
}

// Returns the rows of those who sat all of the subjects.
pub simd fn Block.who_sat(self, subjects: [Size]) -> List<u32> {
  require every subject in subjects { subject < @markings.size }
  claim result.map(row => Int(row)) == @rows_with_scores(subjects, @size)

  var rows = List.filled(@size, u32(0)), count: Size = 0
  for first in 0..@size by 64 {
    invariant count <= rows.size
    invariant rows[..count].map(row => Int(row)) == @rows_with_scores(subjects, min(first, @size))

    var sat = @who_sat_in_group(subjects, first)
    spec var from = 0
    while sat != 0 {
      invariant 0 <= from <= 64 and first + from <= @size and count <= rows.size
      invariant every k in 0..64 {
        has_bit(sat, k) == (k >= from and first + k < @size and @has_scores(subjects, first + k))
      }

      invariant rows[..count].map(row => Int(row)) == @rows_with_scores(subjects, first + from)

      spec next = masks.first_set_bit(sat)
      prove every k in from..next + 1 {
        @rows_with_scores(subjects, first + k) == @rows_with_scores(subjects, first + from)
      }

      spec from = next + 1
      rows[count] = u32(first + masks.first_set_bit(sat))
      count += 1
      sat = masks.clear_first_set_bit(sat)
    }

    prove every k in from..min(64, @size - first) + 1 {
      @rows_with_scores(subjects, first + k) == @rows_with_scores(subjects, first + from)
    }
  }

  rows.truncate(count)
  rows
}

pub spec fn Block.rows_with_scores(self, subjects: [Size], end: Int) -> [Int] {
  range_list(0, end).filter(row => @has_scores(subjects, row))
}

inline fn Block.who_sat_in_group(self, subjects: [Size], first: Size) -> u64 {
  proved require first < @size, every subject in subjects { subject < @markings.size }
  claim every k in 0..64 {
    has_bit(result, k) == (first + k < @size and @has_scores(subjects, first + k))
  }

  var sat = @rows_in_group(first)
  for subject in subjects {
    codes = @group(subject, first)
    sat &= masks.bitmask_x64(k => codes[k] != absent)
  }

  sat
}

// Returns the rows of those who sat all of the subjects, and have an odd score in any of them.
pub fn Block.who_sat_oddly(self, subjects: [Size]) -> List<Size> {
  require every subject in subjects { subject < @markings.size }
  claim result == @rows_sat_oddly(subjects, @size)

  var rows = List<Size>()
  for done, subject in subjects {
    invariant every row in rows { row < @size and @sat_oddly(subjects, row) }
    invariant every row in 0..@size {
      if @has_scores(subjects, row) and @has_odd_score(subjects[..done], row) { rows.has(row) }
    }

    spec before = rows
    odds = @odds_in(subject)
    for next, held in odds {
      invariant every row in before { rows.has(row) }
      invariant every at in 0..next {
        if @has_scores(subjects, odds[at].at - subject * @size) {
          rows.has(odds[at].at - subject * @size)
        }
      }

      row = held.at - subject * @size
      if subjects.all(other => @code_at(other, row) != absent) { rows.push(row) }
    }
  }

  rows.sort()
  rows.dedup()
  proof is_every_odd_row(self, subjects, rows, @size)
  rows
}

inline fn Block.code_at(self, column: Size, row: Size) -> u8 {
  claim if column < @markings.size { result == @code(column, row) }

  @codes_in(column)[row]
}

pub spec fn Block.sat_oddly(self, subjects: [Size], row: Int) -> Bool {
  @has_scores(subjects, row) and @has_odd_score(subjects, row)
}

pub spec fn Block.rows_sat_oddly(self, subjects: [Size], end: Int) -> [Int] {
  range_list(0, end).filter(row => @sat_oddly(subjects, row))
}

// Adds a multiple of each row's value to its sum, or nothing for an absence.
pub simd fn Block.add_values(self, column: Size, factor: Int, edit sums: [Int]) {
  require sums.size == @size, factor >= 0, column < @markings.size
  claim every row in 0..@size { sums[row] == (old sums)[row] + factor * @score(column, row) }

  simd512.enable()
  codes = @codes_in(column)[..sums.size]
  per_step = factor * @markings[column].step
  if 0 <= per_step < 1 << 55 {
    // This is the same loop, but its products need no guard.
    add_steps(codes, per_step, edit sums)
  } else {
    add_steps(codes, per_step, edit sums)
  }

  spec regular = sums
  odds = @odds_in(column)
  for done, held in odds {
    invariant every row in 0..@size {
      sums[row] == regular[row] + factor * odd_score(odds[..done], column * @size + row)
    }

    sums[held.at - column * @size] += factor * held.value
  }
}

inline fn add_steps(codes: [u8], per_step: Int, edit sums: [Int]) {
  claim every row in 0..sums.size { sums[row] == (old sums)[row] + per_step * steps(codes[row]) }

  for row in 0..sums.size { sums[row] += per_step * steps(codes[row]) }
}

inline fn steps(code: u8) -> u8 {
  if code < odd { code } else { 0 }
}
