// Every candidate's scores, as read from a CSV file. The candidates are in the order of the file.
// Provinces and subjects are known by their positions.
import parallel
import ./block { Block, Seat }
import ./directory
import ./input { Mistake, Piece }
import ./marking { Marking }
import ./numbers { Thousandths }
import ./reader { Part, Reader, Score }

// A piece's text, and the lists that are made from it, fit in a core's cache.
pub const usual_piece_bytes = 1 << 17

// The sample is the starts of this many pieces, from all through the file.
const sampled_pieces = 32

// A province's candidates in this many blocks make one new block.
const blocks_to_gather = 32

// Every score is a multiple of `unit`, and none is above `highest`.
pub data Spread { highest: Thousandths, unit: Thousandths where it >= 1 }

fn Spread.include(edit self, score: Thousandths) {
  @highest = max(@highest, score)
  if score % @unit != 0 { @unit = Thousandths(Int(@unit).gcd(score)) }
}

pub type Sheet {
  pub readonly subjects: List<Text>,
  pub readonly markings: List<Marking>,
  // For each subject.
  pub readonly spreads: List<Spread>,
  pub readonly provinces: List<Text>,
  // None of them is empty.
  pub readonly blocks: List<Block>,
  // How many candidates come before each block.
  pub readonly firsts: List<Size>,
  pub readonly size: Size,
  ids_ascend: Bool,
}

// Threads read pieces of about `piece_bytes` each. Of several bad lines, the first is reported.
pub fn Sheet.parse(text: [u8], piece_bytes: Size = usual_piece_bytes) -> Sheet {
  (header, body) = Piece.of_file(text).cut_header()
  pieces = body.split(piece_bytes)
  sample = sampled(pieces.size).map(at => sample_of(pieces[at].text))
  reader = Reader.new(header, sample)
  Sheet.join(reader, parallel.map(pieces, piece => reader.read(piece)))
}

pub fn sampled(pieces: Size) -> List<Size> {
  count = min(pieces, sampled_pieces)
  List.filled_by(count, at => Size(at * pieces / count))
}

pub fn sample_bytes(piece_bytes: Size) -> Size { piece_bytes.ceil_div(sampled_pieces) }

fn sample_of(piece: [u8]) -> [u8] {
  size = sample_bytes(piece.size)
  piece[..size + piece[size..].find_or_end('\n')]
}

// Takes the parts in the order of the file.
pub fn Sheet.join(reader: Reader, take parts: List<Part>) -> Sheet {
  var provinces = copy reader.provinces, blocks = List<Block>()
  for part in take parts {
    numbers = part.strangers.map(name => provinces.get_or_insert(name, u32(provinces.size)))
    var block = take part.block
    block.renumber_odd_provinces(stranger => numbers[stranger])
    if block.size > 0 { blocks.push(block) }
  }

  (firsts, size) = number_candidates(blocks)
  if size > u32.max_value() {
    fail Mistake { line: none, message: "there are too many candidates to rank" }
  }

  ids_ascend = directory.ids_ascend(blocks)
  if not ids_ascend and directory.first_repeat(blocks) is some(seat) {
    id = blocks[seat.block].ids.text(seat.row).utf8_lossy()
    fail Mistake { line: none, message: "candidate {id} is listed twice" }
  }

  Sheet {
    subjects: reader.subjects,
    markings: reader.markings,
    spreads: spreads(reader.markings[..reader.subjects.size], blocks),
    provinces: provinces.keys(),
    blocks,
    firsts,
    size,
    ids_ascend,
  }
}

// Returns how many candidates come before each block, and how many there are.
fn number_candidates(blocks: [Block]) -> (List<Size>, Size) {
  var firsts = List<Size>(), size: Size = 0
  for block in blocks {
    firsts.push(size)
    size += block.size
  }

  (firsts, size)
}

fn spreads(markings: [Marking], blocks: [Block]) -> List<Spread> {
  parallel.filled_by(markings.size, subject => {
    var spread = Spread { highest: markings[subject].highest(), unit: markings[subject].step }
    for block in blocks {
      for held in block.odds_in(subject) { spread.include(Thousandths(held.value)) }
    }

    spread
  })
}

// Leaves only the candidates from one province, who can no longer be found by their ids.
pub fn Sheet.keep_province(edit self, province: Size) {
  var kept = parallel.map(@blocks.chunks(blocks_to_gather).list(), blocks => {
    var seats = List<Seat>()
    for at, block in blocks {
      for row in block.who_is_from(u32(province)) { seats.push(Seat { block: at, row }) }
    }

    Block.gather(blocks, seats, @markings)
  })

  kept.retain(block => block.size > 0)
  (@firsts, @size) = number_candidates(kept)
  @blocks = kept
}

// Finds a candidate by their position in the file.
pub fn Sheet.seat(self, candidate: Size) -> Seat {
  block = @firsts.partition_point(first => first <= candidate) - 1
  Seat { block, row: candidate - @firsts[block] }
}

// Divides the blocks into runs of about `size` candidates, and returns the range of each run.
pub fn Sheet.shards(self, size: Size) -> List<(Size, Size)> {
  require size >= 1

  count = min(@size.ceil_div(size), @blocks.size)
  List.filled_by(count, at => (at * @blocks.size / count, (at + 1) * @blocks.size / count))
}

// Finds a subject that another file names on the given line.
pub fn Sheet.subject_named(self, field: [u8], line: Int) -> Size {
  name = input.name(field, "subject", line)
  @subjects.find_where(subject => subject == name)
    else fail Mistake { line, message: "the scores have no subject {name}" }
}

// Returns the seat of the candidate with each id, if there is one.
pub fn Sheet.seats_of(self, ids: [[u8]]) -> List<Seat?> {
  if not @ids_ascend { return directory.scan(@blocks, ids) }
  directory.search(@blocks, ids)
}

pub fn Sheet.correct(edit self, subject: Size, seat: Seat, score: Score) {
  @blocks[seat.block].set(subject, seat.row, score)
  if score is some(sat) { @spreads[subject].include(sat) }
}
