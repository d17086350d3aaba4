// Narrows a sheet to one province, so that `cutoffs --province` can treat it as the whole nation.
part proofs/narrowing

import parallel
import ./block { Block, Record, Scores, Seat }
import ./combination { Combination }
import ./rules
import ./sheet { Sheet, has_sat, records_in }

// A province's candidates in this many blocks make one new block.
const blocks_to_gather = 32

// Leaves only the candidates from one province, who can no longer be found by their ids.
pub fn keep_province(edit sheet: Sheet, province: Size) {
  claim every combination: Combination {
    identical(
      rules.field(sheet, combination),
      rules.from_province(province, rules.field(old sheet, combination), old sheet),
    )
  }

  spec was = sheet
  runs = sheet.blocks.size.ceil_div(blocks_to_gather)
  gathered = parallel.filled_by(runs, run => {
    first = run * blocks_to_gather
    gather_province(sheet, province, first, min(first + blocks_to_gather, sheet.blocks.size))
  })

  var kept = List<Block>()
  for run, block in take gathered {
    invariant identical(
      records_in(kept),
      records_from(sheet, province, 0, min(run * blocks_to_gather, sheet.blocks.size)),
    )

    proof range_list_join(
      0,
      run * blocks_to_gather,
      min((run + 1) * blocks_to_gather, sheet.blocks.size),
    )
    if block.size > 0 { kept.push(block) }
  }

  sheet.set_blocks(kept)
  prove every combination: Combination {
    identical(
      rules.field(sheet, combination),
      rules.from_province(province, rules.field(was, combination), was),
    )
  } by {
    field_is_from_the_province(was, sheet, province, combination)
  }
}

fn gather_province(sheet: Sheet, province: Size, first: Size, end: Size) -> Block {
  require first < end <= sheet.blocks.size
  claim sheet.can_hold(result)
    and identical(result.records(result.size), records_from(sheet, province, first, end))

  var seats = List<Seat>()
  for at in first..end {
    invariant every seat in seats {
      seat.block < sheet.blocks.size and seat.row < sheet.blocks[seat.block].size
    }

    invariant identical(records_at(sheet, seats), records_from(sheet, province, first, at))

    rows = sheet.blocks[at].who_is_from(u32(province), sheet.provinces.size)
    added = rows.map(row => Seat { block: at, row })
    seats.extend(added)
  }

  gathered = Block.gather(sheet.blocks, seats, sheet.markings)
  prove every row, seat in seats {
    gathered.agrees_with(sheet.blocks[seat.block], sheet.subjects.size, row, seat.row)
      and sheet.blocks[seat.block].has_provinces(sheet.provinces.size)
      and identical(gathered.record(row), sheet.blocks[seat.block].record(seat.row))
  } by {
    gathered.copies_have_one_record(sheet.blocks[seat.block], row, seat.row)
  }

  prove sheet.blocks[first].has_provinces(sheet.provinces.size)
  prove identical(gathered.records(gathered.size), records_at(sheet, seats))
  gathered
}
