// Lemmas about the list of all the candidates, and of those from one province.
part of sheet

pub proof fn Sheet.lists_everyone(self) {
  claim @everyone().size == @size and @allows_all(@everyone())
  claim every at, block in @blocks {
    every row in 0..block.size {
      @everyone().get(@firsts[at] + row) is some(scores) and identical(scores, block.scores(row))
    }
  }

  blocks_are_listed(self, @blocks.size)
}

proof fn blocks_are_listed(sheet: Sheet, count: Int) {
  require 0 <= count <= sheet.blocks.size

  spec listed = scores_in(sheet.blocks[..count])
  claim listed.size == sheet.blocks[..count].sum(block => block.size) and sheet.allows_all(listed)
  claim every at in 0..count {
    every row in 0..sheet.blocks[at].size {
      listed.get(sheet.firsts[at] + row) is some(scores)
        and identical(scores, sheet.blocks[at].scores(row))
    }
  }

  if count > 0 { blocks_are_listed(sheet, count - 1) }
}

pub proof fn Sheet.seat_is_the_candidates(self, at: Int, row: Int, combination: Combination) {
  require 0 <= at < @blocks.size, 0 <= row < @blocks[at].size
  claim identical(@scores_of(@firsts[at] + row), @blocks[at].scores(row))
  claim @is_ranked(@firsts[at] + row, combination) == combination.total.covers(@blocks[at], row)

  @lists_everyone()
  record_is_listed(@blocks, at, row)
}

proof fn record_is_listed(blocks: [Block], at: Int, row: Int) {
  require 0 <= at < blocks.size, 0 <= row < blocks[at].size
  claim records_in(blocks).get(blocks[..at].sum(block => block.size) + row) is some(record)
    and identical(record, blocks[at].record(row))

  records_are_counted(blocks[..at])
  prove identical(blocks, blocks[..at] + [blocks[at]] + blocks[at + 1..])
}

proof fn records_are_counted(blocks: [Block]) {
  claim records_in(blocks).size == blocks.sum(block => block.size)
}

spec fn Sheet.can_hold(self, block: Block) -> Bool {
  block.markings == @markings
    and block.has_provinces(@provinces.size)
    and every subject, spread in @spreads { spread.holds_column(block, subject) }
}

spec fn records_in(blocks: [Block]) -> [Record] {
  blocks.flat_map(block => block.records(block.size))
}

spec fn Sheet.record_at(self, seat: Seat) -> Record {
  block = @blocks.get(seat.block) else return Record { scores: Scores { all: [] }, sat: [] }
  block.record(seat.row)
}

spec fn Sheet.records_at(self, seats: [Seat]) -> [Record] { seats.map(seat => @record_at(seat)) }

spec fn Sheet.records_from(self, province: Int, first: Int, end: Int) -> [Record] {
  range_list(first, end).flat_map(at => @records_from_block(province, at))
}

spec fn Sheet.records_from_block(self, province: Int, at: Int) -> [Record] {
  block = @blocks.get(at) else return []
  block.rows_from(province, block.size).map(row => block.record(row))
}

spec fn field_of(records: [Record], combination: Combination) -> [Scores] {
  records.filter(record => has_sat(record, combination)).map(record => record.scores)
}

spec fn has_sat(record: Record, combination: Combination) -> Bool {
  every term in combination.total.terms { record.sat.get(term.subject) == true }
}

proof fn fields_of_records_join(a: [Record], b: [Record], combination: Combination) {
  claim identical(field_of(a + b, combination), field_of(a, combination) + field_of(b, combination))
}

proof fn records_give_a_blocks_field(
  sheet: Sheet,
  block: Block,
  province: Int,
  combination: Combination,
  end: Int,
) {
  require end >= 0, block.markings.size == sheet.subjects.size + 1
  decreases end

  spec field = rules.competing_rows(block, combination, end).map(row => block.scores(row))
  claim identical(field_of(block.records(end), combination), field)
  claim identical(
    field_of(block.rows_from(province, end).map(row => block.record(row)), combination),
    rules.from_province(province, field, sheet),
  )

  if end > 0 {
    last = block.record(end - 1)
    records_give_a_blocks_field(sheet, block, province, combination, end - 1)
    prove has_sat(last, combination) == combination.total.covers(block, end - 1)
    fields_of_records_join(block.records(end - 1), [last], combination)
    fields_of_records_join(
      block.rows_from(province, end - 1).map(row => block.record(row)),
      [last],
      combination,
    )
  }
}

proof fn records_give_the_field(sheet: Sheet, province: Int, combination: Combination, end: Int) {
  require 0 <= end <= sheet.blocks.size

  spec field = rules.field_in(sheet, combination, 0, end)
  claim identical(field_of(records_in(sheet.blocks[..end]), combination), field)
  claim identical(
    field_of(sheet.records_from(province, 0, end), combination),
    rules.from_province(province, field, sheet),
  )

  if end > 0 {
    (at, block) = (end - 1, sheet.blocks[end - 1])
    records_give_the_field(sheet, province, combination, at)
    records_give_a_blocks_field(sheet, block, province, combination, block.size)
    fields_of_records_join(records_in(sheet.blocks[..at]), block.records(block.size), combination)
    fields_of_records_join(
      sheet.records_from(province, 0, at),
      sheet.records_from_block(province, at),
      combination,
    )
    prove identical(
      field,
      rules.field_in(sheet, combination, 0, at) + rules.field_in_block(sheet, combination, at),
    )
  }
}

proof fn field_is_from_the_province(
  was: Sheet,
  now: Sheet,
  province: Int,
  combination: Combination,
) {
  require identical(records_in(now.blocks), was.records_from(province, 0, was.blocks.size))
  claim identical(
    rules.field(now, combination),
    rules.from_province(province, rules.field(was, combination), was),
  )

  records_give_the_field(was, province, combination, was.blocks.size)
  records_give_the_field(now, province, combination, now.blocks.size)
}
