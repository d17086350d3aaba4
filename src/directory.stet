// Searches the candidates' ids. They usually ascend, and then need no table.
import parallel
import xxh
import ./block { Block, Seat }
import ./ids

pub type Directory = ascending | hashed(Table)

pub fn Directory.new(blocks: [Block]) -> Directory {
  if ids_ascend(blocks) { :ascending } else { :hashed(Table.new(blocks)) }
}

fn ids_ascend(blocks: [Block]) -> Bool {
  for at in 1..blocks.size {
    earlier = blocks[at - 1]
    if not ids.precedes(earlier.ids.text(earlier.size - 1), blocks[at].ids.text(0)) { return false }
  }

  parallel.find_where(blocks, block => not block.ids.ascend()) is none
}

// Returns the first candidate whose id an earlier one has.
pub fn Directory.first_repeat(self, blocks: [Block]) -> Seat? {
  :hashed(table) = self else return none
  var repeats = List<Seat>()
  for at, entry in table.entries {
    for earlier in reverse table.entries[..at] {
      if earlier.hash != entry.hash { break }
      if earlier.id(blocks) == entry.id(blocks) {
        repeats.push(entry.seat())
        break
      }
    }
  }

  repeats.min()
}

// Finds each of the wanted ids.
pub fn Directory.find_all(self, blocks: [Block], wanted: [[u8]]) -> List<Seat?> {
  if self is :hashed(table) { return parallel.map(wanted, id => table.find(blocks, id)) }
  firsts = blocks.map(block => block.ids.text(0))
  parallel.map(wanted, id => {
    block = try Size.of(firsts.partition_point(first => not ids.precedes(id, first)) - 1)
    some(Seat { block, row: try blocks[block].ids.find(id) })
  })
}

// There's an entry for each candidate, in the order of their ids' hashes and then of their seats.
// A *bucket* is the few entries whose hashes are the same after the shift.
pub type Table { entries: List<Entry>, shift: Size, bucket_starts: List<u32> }

const usual_bucket_size = 16

type Entry { hash: u32, block: u32, row: u32 }

fn Entry.seat(self) -> Seat { Seat { block: @block, row: @row } }
fn Entry.id(self, blocks: [Block]) -> List<u8> { blocks[@block].ids.text(@row) }
fn hash_of(id: [u8]) -> u32 { u32.wrap(xxh.xxh64(id)) }

fn Table.new(blocks: [Block]) -> Table {
  by_block = parallel.filled_by(blocks.size, block => {
    listed = blocks[block].ids.spell()
    List.filled_by(listed.size, row => {
      Entry { hash: hash_of(listed.at(row)), block: u32(block), row: u32(row) }
    })
  })

  var entries = by_block.join([])
  parallel.sort_by_int(edit entries, entry => entry.hash)

  bits = (entries.size / usual_bucket_size).bit_width()
  shift = 32 - bits
  bucket_starts = parallel.filled_by((1 << bits) + 1, bucket => {
    u32(entries.partition_point(entry => Int(entry.hash) >> shift < bucket))
  })

  Table { entries, shift, bucket_starts }
}

fn Table.find(self, blocks: [Block], id: [u8]) -> Seat? {
  hash = hash_of(id)
  bucket = Int(hash) >> @shift
  for entry in @entries[@bucket_starts[bucket]..@bucket_starts[bucket + 1]] {
    if entry.hash == hash and entry.id(blocks) == id { return entry.seat() }
  }

  none
}
