// Reads the file of scores into a sheet. The file is cut into pieces, which threads read at the
// same time, once a sample of them has shown the reader what to expect.
import cores
import io
import parallel
import ./block { Block }
import ./input { Mistake, Piece }
import ./reader { Part, Reader }
import ./sheet { Sheet }

// A piece's text, and the lists that are made from it, fit in a core's cache.
const usual_piece_bytes = 1 << 17

// The sample is the starts of this many pieces, from all through the file.
const sampled_pieces = 32

// How far to read past a piece, at first, for the end of its last line.
const margin = 256

// Takes the whole text of the file. Of several bad lines, the first is reported.
pub fn parse(text: [u8], piece_bytes: Size = usual_piece_bytes) -> Sheet {
  (header, body) = Piece.of_file(text).cut_header()
  pieces = body.split(piece_bytes)
  sample = sampled(pieces.size).map(at => sample_of(pieces[at].text))
  reader = Reader.new(header, sample)
  join(reader, parallel.map(pieces, piece => {
    reader.read(piece.text) catch e { fail piece.locate(e) }
  }))
}

// Reads a large file a piece at a time, so its text is never all in memory. Returns none if the
// file is small or is a pipe, and if anything goes wrong. It's then to be read whole and given to
// `parse`, which finds a mistake's line.
pub fn read_in_pieces(path: Path, piece_bytes: Size = usual_piece_bytes) -> Sheet? {
  require piece_bytes >= 1

  stat = try (io.stat(path) catch _ { none })
  if stat.kind is not :file or stat.size <= piece_bytes { return none }
  file = io.open(path) catch _ { return none }
  file.fail_if_changed(() => read_pieces(file, piece_bytes)) catch _ { none }
}

fn read_pieces(file: io.File, piece_bytes: Size) -> Sheet {
  // The file may have been replaced just before it was opened.
  size = file.size()
  if size <= piece_bytes { fail file.error(:changed) }

  first_line = read_lines(file, size, 0, 1)
  (header, _) = Piece.of_file(first_line.text()).cut_header()

  body = first_line.text().size
  starts = List.filled_by((size - body).ceil_div(piece_bytes), at => body + at * piece_bytes)
  sample = sampled(starts.size).map(at => {
    read_lines(file, size, starts[at], sample_bytes(piece_bytes))
  })

  reader = Reader.new(header, sample.map(lines => lines.text()))
  join(reader, cores.map(starts, start => {
    lines = read_lines(file, size, start, piece_bytes)
    input.refuse_cut_short(lines.text())
    reader.read(lines.text())
  }))
}

// Returns the positions of the pieces that are sampled.
fn sampled(pieces: Size) -> List<Size> {
  count = min(pieces, sampled_pieces)
  List.filled_by(count, at => Size(at * pieces / count))
}

fn sample_bytes(piece_bytes: Size) -> Size { piece_bytes.ceil_div(sampled_pieces) }

fn sample_of(piece: [u8]) -> [u8] {
  size = sample_bytes(piece.size)
  piece[..size + piece[size..].find_or_end('\n')]
}

// Takes the parts in the order of the file, and numbers the provinces that weren't in the sample.
fn join(reader: Reader, take parts: List<Part>) -> Sheet {
  require reader.markings.size == reader.subjects.size + 1
  require every part in parts { part.block.markings == reader.markings }

  var provinces = copy reader.provinces, blocks = List<Block>()
  for part in take parts {
    numbers = part.strangers.map(name => provinces.get_or_insert(name, u32(provinces.size)))
    var block = take part.block
    block.renumber_odd_provinces(stranger => numbers[stranger])
    if block.size > 0 { blocks.push(block) }
  }

  Sheet.new(reader.subjects, reader.markings, provinces.keys(), blocks)
}

type Lines { bytes: List<u8>, start: Size, end: Size }

fn Lines.text(self) -> [u8] { @bytes[@start..@end] }

// Returns the lines that start within `count` bytes of `from`.
fn read_lines(file: io.File, size: Size, from: Size, count: Size) -> Lines {
  // The byte before tells whether a line starts at `from`.
  at = max(from - 1, 0)
  last = min(from + count, size) - 1 - at
  var bytes = read_up_to(file, size, at, last + margin)
  start = if from == 0 { 0 } else { bytes[..last].find_or_end('\n') + 1 }
  if start > last and from > 0 { return Lines { bytes: [], start: 0, end: 0 } }

  var end = last + bytes[last..].find_or_end('\n')
  while end == bytes.size and at + end < size {
    bytes.append(read_up_to(file, size, at + end, end))
    end += bytes[end..].find_or_end('\n')
  }

  Lines { start, end: min(end + 1, bytes.size), bytes }
}

fn read_up_to(file: io.File, size: Size, at: Size, count: Size) -> List<u8> {
  file.read_exact(at, min(count, size - at)) else fail file.error(:changed)
}
