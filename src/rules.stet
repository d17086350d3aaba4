// What SPEC.md asks for, in the words that the claims use. Nothing here is compiled.
import ./block { Block, Scores }
import ./combination { Combination }
import ./sheet { Sheet }

// The *field* is the scores of those who compete in a combination, in the order of the file.
// Anyone who missed one of its subjects is left out.
pub spec fn field(sheet: Sheet, combination: Combination) -> [Scores] {
  field_in(sheet, combination, 0, sheet.blocks.size)
}

pub spec fn field_in(sheet: Sheet, combination: Combination, first: Int, end: Int) -> [Scores] {
  range_list(first, end).flat_map(at => field_in_block(sheet, combination, at))
}

pub spec fn field_in_block(sheet: Sheet, combination: Combination, at: Int) -> [Scores] {
  block = sheet.blocks.get(at) else return []
  competing_rows(block, combination, block.size).map(row => block.scores(row))
}

pub spec fn competing_rows(block: Block, combination: Combination, end: Int) -> [Int] {
  range_list(0, end).filter(row => combination.total.covers(block, row))
}

pub spec fn from_province(province: Int, field: [Scores], sheet: Sheet) -> [Scores] {
  field.filter(scores => sheet.province_of(scores) == province)
}

// A rank is one more than the number of candidates strictly ahead.
pub spec fn rank(mine: Scores, field: [Scores], combination: Combination) -> Int {
  claim result >= 1

  1 + field.count(other => combination.lead(other, mine) > 0)
}

pub spec fn is_admitted(
  mine: Scores,
  places: Int,
  field: [Scores],
  combination: Combination,
) -> Bool {
  rank(mine, field, combination) <= places
}

pub proof fn sitting_is_competing(block: Block, combination: Combination, subjects: [Size]) {
  require combination.total.has_just(subjects)
  claim block.rows_with_scores(subjects, block.size)
    == competing_rows(block, combination, block.size)

  filter_same(
    range_list(0, block.size),
    row => block.has_scores(subjects, row),
    row => combination.total.covers(block, row),
  )
}

pub proof fn fields_join(sheet: Sheet, combination: Combination, middle: Int, end: Int) {
  require 0 <= middle <= end
  claim identical(
    field_in(sheet, combination, 0, end),
    field_in(sheet, combination, 0, middle) + field_in(sheet, combination, middle, end),
  )

  range_list_join(0, middle, end)
}

pub proof fn block_is_in_the_field(sheet: Sheet, combination: Combination, at: Int) {
  require 0 <= at < sheet.blocks.size

  spec start = field_in(sheet, combination, 0, at).size
  spec own = field_in_block(sheet, combination, at)
  claim field_in(sheet, combination, 0, at + 1).size
    == start + own.size
    <= field(sheet, combination).size
  claim every position, scores in own {
    identical(field(sheet, combination)[start + position], scores)
  }

  fields_join(sheet, combination, at + 1, sheet.blocks.size)
  prove identical(
    field_in(sheet, combination, 0, at + 1),
    field_in(sheet, combination, 0, at) + own,
  )
}

pub proof fn everyone_has_a_province(sheet: Sheet, combination: Combination, end: Int) {
  require 0 <= end <= sheet.blocks.size
  claim every scores in field_in(sheet, combination, 0, end) {
    0 <= sheet.province_of(scores) < sheet.provinces.size
  }

  if end > 0 {
    (block, own) = (sheet.blocks[end - 1], field_in_block(sheet, combination, end - 1))
    everyone_has_a_province(sheet, combination, end - 1)
    prove block.has_provinces(sheet.provinces.size)
      and block.markings.size == sheet.subjects.size + 1
    prove every row in 0..block.size {
      0 <= sheet.province_of(block.scores(row)) < sheet.provinces.size
    }

    prove every scores in own { 0 <= sheet.province_of(scores) < sheet.provinces.size }
    prove identical(
      field_in(sheet, combination, 0, end),
      field_in(sheet, combination, 0, end - 1) + own,
    )
  }
}
