// Writes a table. A file is replaced whole or not at all. With no file, the table is printed.
import file_changes { Writer }
import io

const batch_size = 8

// The system is quicker to take writes that start and end at multiples of this.
const alignment = 1 << 18

// Writes a short table, whose rows are all at hand.
pub fn write_short_table(out: Path?, header: Str, rows: [List<u8>]) {
  io.save_or_print(out, add => {
    add(header)
    for lines in rows { add(lines) }
  })
}

// One thread writes a batch of rows while the others format the next. `format(block, edit buffer)`
// puts the lines of one block of rows at the start of a buffer that's used again and again, and
// returns their size.
pub fn write_long_table(
  out: Path?,
  header: [u8],
  block_count: Size,
  format: pure fn(Size, edit List<u8>) -> Size,
) {
  if out is some(path) and is_plain_file(path) {
    file_changes.save_by_writer(path, (edit writer) => {
      writer.add(header)
      overlap(block_count, format, text => add_aligned(edit writer, text))
    })
  } else if out is none {
    io.with_stdout(add => {
      add(header)
      overlap(block_count, format, text => print(text))
    })
  } else {
    // This `add` can't be called while other threads work.
    io.save_or_print(out, add => {
      add(header)
      var batch = List.filled(batch_size, Lines {})
      for number in 0..block_count.ceil_div(batch_size) {
        fill(edit batch, number, block_count, format)
        for lines in batch { add(lines.text()) }
      }
    })
  }
}

// `Stdout.write` doesn't say when output is lost, and the runtime stops a program that goes on
// losing it. `busy` only means that the reader is slow.
fn print(text: [u8]) {
  Stdout.write(text)
  if Stdout.flush() is :failed(reason) and reason is not :busy {
    fail io.Error { path: "standard output", reason }
  }
}

// Is it a regular file or a free name, and not a link, a pipe or a device?
fn is_plain_file(path: Path) -> Bool {
  stat = io.stat_no_follow(path) catch _ { return false }
  stat is none or stat?.kind == :file
}

fn add_aligned(edit writer: Writer, text: [u8]) {
  start = writer.position().round_up(alignment) - writer.position()
  if start > text.size { return writer.add(text) }
  writer.add(text[..start])
  writer.flush()

  // What's left over waits in the writer's buffer.
  end = start + (text.size - start).round_down(alignment)
  writer.add(text[start..end])
  writer.flush()
  writer.add(text[end..])
}

data Lines { buffer: List<u8> = [], size: Size = 0 }

fn Lines.text(self) -> [u8] { @buffer[..@size] }

fn overlap(
  block_count: Size,
  format: pure fn(Size, edit List<u8>) -> Size,
  write: nonblocking fn([u8]) fails io.Error,
) {
  var batches = List.filled(2, List.filled(batch_size, Lines {}))
  _ = batches.pipeline(
    block_count.ceil_div(batch_size),
    (number, edit batch) => {
      fill(edit batch, number, block_count, format)
      true
    },
    (_, edit batch) => {
      for lines in batch { write(lines.text()) }
    },
  )
}

fn fill(
  edit batch: [Lines],
  number: Size,
  block_count: Size,
  format: pure fn(Size, edit List<u8>) -> Size,
) {
  batch.parallel_each((at, edit lines) => {
    block = number * batch_size + at
    lines.size = if block < block_count { format(block, edit lines.buffer) } else { 0 }
  })
}
