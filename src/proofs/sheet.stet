// Lemmas about the list of all the candidates.
part of sheet

pub proof fn Sheet.lists_everyone(self) {
  claim @everyone().size == @size and @allows_all(@everyone())
  claim every at, block in @blocks {
    every row in 0..block.size {
      @everyone().get(@firsts[at] + row) is some(scores) and identical(scores, block.scores(row))
    }
  }

  blocks_are_listed(self, @blocks.size)
}

proof fn blocks_are_listed(sheet: Sheet, count: Int) {
  require 0 <= count <= sheet.blocks.size

  spec listed = scores_in(sheet.blocks[..count])
  claim listed.size == sheet.blocks[..count].sum(block => block.size) and sheet.allows_all(listed)
  claim every at in 0..count {
    every row in 0..sheet.blocks[at].size {
      listed.get(sheet.firsts[at] + row) is some(scores)
        and identical(scores, sheet.blocks[at].scores(row))
    }
  }

  if count > 0 { blocks_are_listed(sheet, count - 1) }
}
