// Searches the candidates' ids. They usually ascend, and then need no table.
import parallel
import ./block { Block, Seat }
import ./ids { Spelled }

// Ids in no order are checked in this many separate sets, each small enough for a core's cache.
const set_count = 32

pub fn ids_ascend(blocks: [Block]) -> Bool {
  for at in 1..blocks.size {
    earlier = blocks[at - 1]
    if not ids.precedes(earlier.ids.text(earlier.size - 1), blocks[at].ids.text(0)) { return false }
  }

  parallel.find_where(blocks, block => not block.ids.ascend()) is none
}

// Returns the first candidate whose id an earlier one has.
pub fn first_repeat(blocks: [Block]) -> Seat? {
  all = parallel.map(blocks, block => block.ids.spell())
  sets = parallel.map(all, listed => List.filled_by(listed.size, row => set_of(listed.at(row))))
  repeats = parallel.filled_by(set_count, set => first_repeat_in(u8(set), all, sets))
  repeats.filter_map(repeat => repeat).min()
}

fn set_of(id: [u8]) -> u8 {
  var hash: u32 = 0
  for byte in id { hash = (hash +% u32(byte)) *% 0x9e37_79b1 }
  u8((hash >> 24) % set_count)
}

fn first_repeat_in(set: u8, all: [Spelled], sets: [List<u8>]) -> Seat? {
  var seen = Set<[u8]>()
  for block, listed in all {
    var row = sets[block].find_or_end(set)
    while row < listed.size {
      known = seen.size
      seen.add(listed.at(row))
      if seen.size == known { return Seat { block, row } }
      row += 1 + sets[block][row + 1..].find_or_end(set)
    }
  }

  none
}

// Finds each of the wanted ids, among ids that ascend.
pub fn search(blocks: [Block], wanted: [[u8]]) -> List<Seat?> {
  firsts = blocks.map(block => block.ids.text(0))
  parallel.map(wanted, id => {
    block = try Size.of(firsts.partition_point(first => not ids.precedes(id, first)) - 1)
    some(Seat { block, row: try blocks[block].ids.find(id) })
  })
}

// Finds each of the wanted ids, in one pass over ids that are in any order.
pub fn scan(blocks: [Block], wanted: [[u8]]) -> List<Seat?> {
  var seats = Map<[u8], Seat?>()
  for id in wanted { seats[id] = none }
  found = parallel.map(blocks, block => {
    listed = block.ids.spell()
    var rows = List<(Size, Int)>()
    for row in 0..listed.size {
      if seats.position(listed.at(row)) is some(position) { rows.push((row, position)) }
    }

    rows
  })

  for block, rows in found {
    for (row, position) in rows { seats.value_at(position) = Seat { block, row } }
  }

  wanted.map(id => seats[id])
}
