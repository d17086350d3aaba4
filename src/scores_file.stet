// Reads a large file of scores on all cores, a piece at a time, so its text is never all in memory.
import cores
import io
import ./input { Mistake, Piece }
import ./reader { Reader }
import ./sheet { Sheet }

// How far to read past a piece, at first, for the end of its last line.
const margin = 256

// Returns none if the file is small or is a pipe, and if anything goes wrong. It's then to be read
// whole, which finds a mistake's line, and starts again if the file changes.
pub fn read_in_pieces(path: Path, piece_bytes: Size = sheet.usual_piece_bytes) -> Sheet? {
  require piece_bytes >= 1

  stat = try (io.stat(path) catch _ { none })
  if stat.kind is not :file or stat.size <= piece_bytes { return none }
  file = io.open(path) catch _ { return none }
  file.fail_if_changed(() => read_pieces(file, piece_bytes)) catch _ { none }
}

fn read_pieces(file: io.File, piece_bytes: Size) -> Sheet {
  // The file may have been replaced just before it was opened.
  size = file.size()
  if size <= piece_bytes { fail file.error(:changed) }

  first_line = read_lines(file, size, 0, 1)
  (header, _) = Piece.of_file(first_line.text()).cut_header()

  body = first_line.text().size
  starts = List.filled_by((size - body).ceil_div(piece_bytes), at => body + at * piece_bytes)
  sample = sheet.sampled(starts.size).map(at => {
    read_lines(file, size, starts[at], sheet.sample_bytes(piece_bytes))
  })

  reader = Reader.new(header, sample.map(lines => lines.text()))
  Sheet.join(reader, cores.map(starts, start => {
    lines = read_lines(file, size, start, piece_bytes)
    piece = Piece { text: lines.text(), first_line: 0 }
    piece.refuse_cut_short()
    reader.read(piece)
  }))
}

type Lines { bytes: List<u8>, start: Size, end: Size }

fn Lines.text(self) -> [u8] { @bytes[@start..@end] }

// Returns the lines that start within `count` bytes of `from`.
fn read_lines(file: io.File, size: Size, from: Size, count: Size) -> Lines {
  // The byte before tells whether a line starts at `from`.
  at = max(from - 1, 0)
  last = min(from + count, size) - 1 - at
  var bytes = read_up_to(file, size, at, last + margin)
  start = if from == 0 { 0 } else { bytes[..last].find_or_end('\n') + 1 }
  if start > last and from > 0 { return Lines { bytes: [], start: 0, end: 0 } }

  var end = last + bytes[last..].find_or_end('\n')
  while end == bytes.size and at + end < size {
    bytes.append(read_up_to(file, size, at + end, end))
    end += bytes[end..].find_or_end('\n')
  }

  Lines { start, end: min(end + 1, bytes.size), bytes }
}

fn read_up_to(file: io.File, size: Size, at: Size, count: Size) -> List<u8> {
  file.read_exact(at, min(count, size - at)) else fail file.error(:changed)
}
