// Every candidate's scores, in the order of their file. Provinces and subjects are known by their
// positions. Only the `set_` methods at the foot change a sheet. What they're given is worked out
// in appeals.stet, merges.stet and narrowing.stet.
part proofs/sheet

import ./appeals { Appeal }
import ./block { Block, Record, Scores, Seat }
import ./combination { Combination }
import ./directory { Directory }
import ./input { Mistake }
import ./marking { Marking }
import ./province_names
import ./spread { Spread }

pub type Sheet {
  pub readonly subjects: List<Text>,
  pub readonly markings: List<Marking>,
  // For each subject.
  pub readonly spreads: List<Spread>,
  pub readonly provinces: List<Text>,
  // None of them is empty.
  pub readonly blocks: List<Block>,
  // How many candidates come before each block.
  pub readonly firsts: List<Size>,
  pub readonly size: Size,
  // It's none once the blocks that it described have been replaced.
  directory: Directory?,
}
  claim @markings.size == @subjects.size + 1 and @spreads.size == @subjects.size
  claim every block in @blocks { block.markings == @markings and block.size > 0 }
  claim every subject, spread in @spreads {
    every block in @blocks { spread.holds_column(block, subject) }
  }
  claim every subject, spread in @spreads { spread.holds_levels(@markings[subject]) }
  claim every block in @blocks { block.has_provinces(@provinces.size) }
  claim are_distinct(@provinces)
  claim @firsts.size == @blocks.size
  claim every at, first in @firsts { first == @blocks[..at].sum(block => block.size) }
  claim @size == @blocks.sum(block => block.size)

pub spec fn are_distinct(names: [Text]) -> Bool {
  every j in 0..names.size {
    every i in 0..j { names[i] != names[j] }
  }
}

pub spec fn Sheet.province_of(self, scores: Scores) -> Int { scores.of(@subjects.size) }

// These scores are within the spreads, as every candidate's are.
pub spec fn Sheet.allows(self, scores: Scores) -> Bool {
  every subject, spread in @spreads { spread.holds(scores.of(subject)) }
}

pub spec fn Sheet.allows_all(self, all: [Scores]) -> Bool {
  every scores in all { @allows(scores) }
}

// Each candidate's scores, by their position in the file.
pub spec fn Sheet.everyone(self) -> [Scores] { scores_in(@blocks) }

pub spec fn Sheet.scores_of(self, candidate: Int) -> Scores {
  @everyone().get(candidate) else Scores { all: [] }
}

// The candidate at that position sat all of the combination's subjects and tie-breakers.
pub spec fn Sheet.is_ranked(self, candidate: Int, combination: Combination) -> Bool {
  records_in(@blocks).get(candidate) is some(record) and has_sat(record, combination)
}

spec fn scores_in(blocks: [Block]) -> [Scores] {
  blocks.flat_map(block => range_list(0, block.size).map(row => block.scores(row)))
}

pub spec fn records_in(blocks: [Block]) -> [Record] {
  blocks.flat_map(block => block.records(block.size))
}

pub spec fn has_sat(record: Record, combination: Combination) -> Bool {
  every term in combination.total.terms { record.sat.get(term.subject) == true }
}

// `markings` has one for each subject and then one for the provinces, which the blocks know by
// their positions in `provinces`. Fails if an id is repeated, or a province has two spellings.
pub fn Sheet.new(
  subjects: [Text],
  markings: [Marking],
  take provinces: List<Text>,
  take blocks: List<Block>,
) -> Sheet {
  proved require markings.size == subjects.size + 1 and are_distinct(provinces)
  proved require every block in blocks { block.markings == markings and block.size > 0 }

  if not blocks.all(block => block.provinces_are_below(provinces.size)) {
    panic("every province has been numbered")
  }

  (firsts, size) = number_candidates(blocks)
  if size > u32.max_value() {
    fail Mistake { message: "there are too many candidates to rank" }
  }

  directory = Directory.new(blocks)
  if directory.first_repeat(blocks) is some(seat) {
    id = blocks[seat.block].ids.text(seat.row).utf8_lossy()
    fail Mistake { message: "candidate {id} is listed twice" }
  }

  province_names.refuse_two_spellings(provinces, blocks)

  Sheet {
    subjects,
    markings,
    spreads: spread.find_all(markings[..subjects.size], blocks),
    provinces,
    blocks,
    firsts,
    size,
    directory,
  }
}

// Returns how many candidates come before each block, and how many there are.
fn number_candidates(blocks: [Block]) -> (List<Size>, Size) {
  claim result.0.size == blocks.size and result.1 == blocks.sum(block => block.size)
  claim every at, first in result.0 { first == blocks[..at].sum(block => block.size) }

  var firsts = List<Size>(), size: Size = 0
  for block in blocks {
    firsts.push(size)
    size += block.size
  }

  (firsts, size)
}

// Finds a candidate by their position in the file.
pub fn Sheet.seat(self, candidate: Size) -> Seat {
  claim result.block < @blocks.size and @firsts[result.block] + result.row == candidate

  block = @firsts.partition_point(first => first <= candidate) - 1
  Seat { block, row: candidate - @firsts[block] }
}

pub fn Sheet.position(self, seat: Seat) -> Size { @firsts[seat.block] + seat.row }

// Divides the blocks into runs of about `size` candidates, and returns the range of each run.
pub fn Sheet.shards(self, size: Size) -> List<(Size, Size)> {
  require size >= 1
  claim divide(result, @blocks.size)

  count = min(@size.ceil_div(size), @blocks.size)

  List.filled_by(count, at => (at * @blocks.size / count, (at + 1) * @blocks.size / count))
}

// Each range starts where the last one ended, from 0 to `size`.
pub spec fn divide(ranges: [(Size, Size)], size: Int) -> Bool {
  end_of(ranges, ranges.size) == size
    and every at, range in ranges { range.0 == end_of(ranges, at) and range.0 <= range.1 <= size }
}

pub spec fn end_of(ranges: [(Size, Size)], count: Int) -> Int { ranges.get(count - 1)?.1 else 0 }

// Finds a subject that another file names.
pub fn Sheet.subject_named(self, field: [u8]) -> Size {
  name = input.name(field, "subject")
  @subjects.find_where(subject => subject == name)
    else fail Mistake { message: "the scores have no subject {name}" }
}

// Returns the seat of the candidate with each id, if there is one.
pub fn Sheet.seats_of(self, ids: [[u8]]) -> List<Seat?> {
  known = @directory else panic("ids are only looked up before a sheet is narrowed")
  known.find_all(@blocks, ids)
}

// Takes a list of appeals for each block.
pub fn Sheet.set_scores(edit self, by_block: [List<Appeal>]) {
  claim @blocks.size == old @blocks.size
    and every at, block in @blocks { block.is_corrected((old @blocks)[at], by_block[at]) }

  spread.widen(edit @spreads, by_block)
  @blocks.parallel_each((at, edit block) => {
    invariant every done in 0..at {
      @blocks[done].is_corrected((old @blocks)[done], by_block[done])
    }

    if not by_block[at].is_empty() { block.correct(by_block[at]) }
  })

  prove every block in @blocks {
    every subject, spread in @spreads { spread.holds_column(block, subject) }
  }
}

// Moves everyone from province n to province `numbers[n]`, which is a position in `names`.
pub fn Sheet.set_provinces(edit self, take names: List<Text>, numbers: [u32]) {
  proved require are_distinct(names) and numbers.size == @provinces.size
  proved require every number in numbers { number < names.size }
  claim @provinces == old names and @blocks.size == old @blocks.size
  claim every at, block in @blocks { block.is_moved((old @blocks)[at], numbers) }

  @blocks.parallel_each((at, edit block) => block.move_provinces(numbers))

  @provinces = names
}

pub spec fn Sheet.can_hold(self, block: Block) -> Bool {
  block.markings == @markings
    and block.has_provinces(@provinces.size)
    and every subject, spread in @spreads { spread.holds_column(block, subject) }
}

// Replaces all of the candidates, who can then no longer be found by their ids.
pub fn Sheet.set_blocks(edit self, take blocks: List<Block>) {
  proved require every block in blocks { block.size > 0 and @can_hold(block) }
  claim identical(@blocks, old blocks)

  (@firsts, @size) = number_candidates(blocks)
  (@blocks, @directory) = (blocks, none)
}
