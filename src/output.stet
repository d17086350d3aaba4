// Writes a long table, whose rows are formatted on all cores.
import io
import parallel

const block_rows = 1024
const batch_rows = 32 * block_rows

// `format(first, end)` returns the lines for that range of rows. A file is replaced whole or not at
// all. With no file, the table is printed.
pub fn write_table(
  out: Path?,
  header: [u8],
  row_count: Size,
  format: pure fn(Size, Size) -> List<u8>,
) {
  io.save_or_print(out, add => {
    add(header)
    for start in 0..row_count by batch_rows {
      end = min(start + batch_rows, row_count)
      blocks = parallel.filled_by((end - start).ceil_div(block_rows), block => {
        first = start + block * block_rows
        format(first, min(first + block_rows, end))
      })

      for block in blocks { add(block) }
    }
  })
}
