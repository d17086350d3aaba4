// Lemmas about the list of all the candidates.
part of sheet

pub proof fn Sheet.lists_everyone(self) {
  claim @everyone().size == @size and @allows_all(@everyone())
  claim every at, block in @blocks {
    every row in 0..block.size {
      @everyone().get(@firsts[at] + row) is some(scores) and identical(scores, block.scores(row))
    }
  }

  blocks_are_listed(self, @blocks.size)
}

proof fn blocks_are_listed(sheet: Sheet, count: Int) {
  require 0 <= count <= sheet.blocks.size

  spec listed = scores_in(sheet.blocks[..count])
  claim listed.size == sheet.blocks[..count].sum(block => block.size) and sheet.allows_all(listed)
  claim every at in 0..count {
    every row in 0..sheet.blocks[at].size {
      listed.get(sheet.firsts[at] + row) is some(scores)
        and identical(scores, sheet.blocks[at].scores(row))
    }
  }

  if count > 0 { blocks_are_listed(sheet, count - 1) }
}

pub proof fn Sheet.seat_is_the_candidates(self, at: Int, row: Int, combination: Combination) {
  require 0 <= at < @blocks.size, 0 <= row < @blocks[at].size
  claim identical(@scores_of(@firsts[at] + row), @blocks[at].scores(row))
  claim @is_ranked(@firsts[at] + row, combination) == combination.total.covers(@blocks[at], row)

  @lists_everyone()
  record_is_listed(@blocks, at, row)
}

proof fn record_is_listed(blocks: [Block], at: Int, row: Int) {
  require 0 <= at < blocks.size, 0 <= row < blocks[at].size
  claim records_in(blocks).get(blocks[..at].sum(block => block.size) + row) is some(record)
    and identical(record, blocks[at].record(row))

  records_are_counted(blocks[..at])
  prove identical(blocks, blocks[..at] + [blocks[at]] + blocks[at + 1..])
}

proof fn records_are_counted(blocks: [Block]) {
  claim records_in(blocks).size == blocks.sum(block => block.size)
}
