// Why the records that are gathered from a province are its part of any combination's field.
part of narrowing

spec fn record_at(sheet: Sheet, seat: Seat) -> Record {
  block = sheet.blocks.get(seat.block) else return Record { scores: Scores { all: [] }, sat: [] }
  block.record(seat.row)
}

spec fn records_at(sheet: Sheet, seats: [Seat]) -> [Record] {
  seats.map(seat => record_at(sheet, seat))
}

spec fn records_from(sheet: Sheet, province: Int, first: Int, end: Int) -> [Record] {
  range_list(first, end).flat_map(at => records_from_block(sheet, province, at))
}

spec fn records_from_block(sheet: Sheet, province: Int, at: Int) -> [Record] {
  block = sheet.blocks.get(at) else return []
  block.rows_from(province, block.size).map(row => block.record(row))
}

spec fn field_of(records: [Record], combination: Combination) -> [Scores] {
  records.filter(record => has_sat(record, combination)).map(record => record.scores)
}

proof fn fields_of_records_join(a: [Record], b: [Record], combination: Combination) {
  claim identical(field_of(a + b, combination), field_of(a, combination) + field_of(b, combination))
}

proof fn records_give_a_blocks_field(
  sheet: Sheet,
  block: Block,
  province: Int,
  combination: Combination,
  end: Int,
) {
  require end >= 0, block.markings.size == sheet.subjects.size + 1
  decreases end

  spec field = rules.competing_rows(block, combination, end).map(row => block.scores(row))
  claim identical(field_of(block.records(end), combination), field)
  claim identical(
    field_of(block.rows_from(province, end).map(row => block.record(row)), combination),
    rules.from_province(province, field, sheet),
  )

  if end > 0 {
    last = block.record(end - 1)
    records_give_a_blocks_field(sheet, block, province, combination, end - 1)
    prove has_sat(last, combination) == combination.total.covers(block, end - 1)
    fields_of_records_join(block.records(end - 1), [last], combination)
    fields_of_records_join(
      block.rows_from(province, end - 1).map(row => block.record(row)),
      [last],
      combination,
    )
  }
}

proof fn records_give_the_field(sheet: Sheet, province: Int, combination: Combination, end: Int) {
  require 0 <= end <= sheet.blocks.size

  spec field = rules.field_in(sheet, combination, 0, end)
  claim identical(field_of(records_in(sheet.blocks[..end]), combination), field)
  claim identical(
    field_of(records_from(sheet, province, 0, end), combination),
    rules.from_province(province, field, sheet),
  )

  if end > 0 {
    (at, block) = (end - 1, sheet.blocks[end - 1])
    records_give_the_field(sheet, province, combination, at)
    records_give_a_blocks_field(sheet, block, province, combination, block.size)
    fields_of_records_join(records_in(sheet.blocks[..at]), block.records(block.size), combination)
    fields_of_records_join(
      records_from(sheet, province, 0, at),
      records_from_block(sheet, province, at),
      combination,
    )
    prove identical(
      field,
      rules.field_in(sheet, combination, 0, at) + rules.field_in_block(sheet, combination, at),
    )
  }
}

proof fn field_is_from_the_province(
  was: Sheet,
  now: Sheet,
  province: Int,
  combination: Combination,
) {
  require identical(records_in(now.blocks), records_from(was, province, 0, was.blocks.size))
  claim identical(
    rules.field(now, combination),
    rules.from_province(province, rules.field(was, combination), was),
  )

  records_give_the_field(was, province, combination, was.blocks.size)
  records_give_the_field(now, province, combination, now.blocks.size)
}
