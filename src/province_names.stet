// A province that's spelled in two ways would be ranked as two.
import parallel
import unicode
import xxh
import ./block { Block, Seat }
import ./input { Mistake }

// Reports the first candidate whose province an earlier one has in another spelling.
pub fn refuse_two_spellings(names: [Text], blocks: [Block]) {
  // The candidates are only visited if two folded names may be the same.
  var hashes = parallel.map(names, name => xxh.xxh64(fold(name)))
  parallel.sort_with(edit hashes, (a, b) => a < b)
  hashes.dedup()
  if hashes.size == names.size { return }

  folded = parallel.map(names, name => fold(name))
  var firsts = Map<Str, Seat>()
  for at, block in blocks {
    for row in 0..block.size {
      (seat, province) = (Seat { block: at, row }, block.province(row))
      first = firsts.get_or_insert(folded[province], seat)
      if blocks[first.block].province(first.row) != province {
        (earlier, later) = (describe(first, names, blocks), describe(seat, names, blocks))
        fail Mistake { message: "one province is spelled {earlier}, and {later}" }
      }
    }
  }
}

// Names fold to the same text if they differ only in case, white space or how accents were typed.
// The spaces go first, since one may be between a letter and its accent.
fn fold(name: Str) -> Text {
  var unspaced = ""
  for char in name.chars {
    if not input.is_any_space(char) { unspaced.push_char(char) }
  }

  unicode.name_key(unspaced)
}

// The spellings may look the same on a screen, so each comes with an id.
fn describe(seat: Seat, names: [Text], blocks: [Block]) -> Text {
  block = blocks[seat.block]
  "\"{names[block.province(seat.row)]}\" for candidate {block.ids.text(seat.row).utf8_lossy()}"
}
