// Searches the candidates' ids. They usually ascend, and then need no table.
import parallel
import ./block { Block, Seat }
import ./ids

// Ids in no order are checked in this many separate sets, each small enough for a core's cache.
const set_count = 32

pub fn ids_ascend(blocks: [Block]) -> Bool {
  for at in 1..blocks.size {
    earlier = blocks[at - 1].ids
    if not ids.precedes(earlier.at(earlier.size - 1), blocks[at].ids.at(0)) { return false }
  }

  parallel.find_where(blocks, block => not block.ids.ascend()) is none
}

// Returns the first candidate whose id an earlier one has.
pub fn first_repeat(blocks: [Block]) -> Seat? {
  sets =
    parallel.map(blocks, block => List.filled_by(block.size(), row => set_of(block.ids.at(row))))
  repeats = parallel.filled_by(set_count, set => first_repeat_in(u8(set), blocks, sets))
  repeats.filter_map(repeat => repeat).min()
}

fn set_of(id: [u8]) -> u8 {
  var hash: u32 = 0
  for byte in id { hash = (hash +% u32(byte)) *% 0x9e37_79b1 }
  u8((hash >> 24) % set_count)
}

fn first_repeat_in(set: u8, blocks: [Block], sets: [List<u8>]) -> Seat? {
  var seen = Set<[u8]>()
  for at, block in blocks {
    var row = sets[at].find_or_end(set)
    while row < block.size() {
      known = seen.size
      seen.add(block.ids.at(row))
      if seen.size == known { return Seat { block: at, row } }
      row += 1 + sets[at][row + 1..].find_or_end(set)
    }
  }

  none
}

// The ids have to ascend.
pub fn search(blocks: [Block], id: [u8]) -> Seat? {
  after = blocks.partition_point(block => not ids.precedes(id, block.ids.at(0)))
  if after == 0 { return none }
  listed = blocks[after - 1].ids
  row = listed.size.partition_point(row => ids.precedes(listed.at(row), id))
  if row < listed.size and listed.at(row) == id { Seat { block: after - 1, row } } else { none }
}

// Finds each of the wanted ids, in one pass over ids that are in any order.
pub fn scan(blocks: [Block], wanted: [[u8]]) -> List<Seat?> {
  var seats = Map<[u8], Seat?>()
  for id in wanted { seats[id] = none }
  found = parallel.map(blocks, block => {
    var rows = List<Size>()
    for row in 0..block.size() {
      if seats.has(block.ids.at(row)) { rows.push(row) }
    }

    rows
  })

  for block, rows in found {
    for row in rows { seats[blocks[block].ids.at(row)] = Seat { block, row } }
  }

  wanted.map(id => seats[id])
}
