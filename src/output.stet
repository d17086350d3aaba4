// Writes a long table, whose rows are formatted on all cores.
import io
import parallel

const batch_size = 32

// `format(block)` returns the lines of one block of rows. A file is replaced whole or not at
// all. With no file, the table is printed.
pub fn write_table(out: Path?, header: [u8], block_count: Size, format: pure fn(Size) -> List<u8>) {
  io.save_or_print(out, add => {
    add(header)
    for start in 0..block_count by batch_size {
      blocks = parallel.filled_by(min(batch_size, block_count - start), at => format(start + at))
      for block in blocks { add(block) }
    }
  })
}
