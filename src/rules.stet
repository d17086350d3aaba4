// What SPEC.md asks for, in the words that the claims use. Nothing here is compiled.
import ./block { Block, Scores }
import ./combination { Combination }
import ./sheet { Sheet }

// The *field* is the scores of those who compete in a combination, in the order of the file.
// Anyone who missed one of its subjects is left out.
pub spec fn field(sheet: Sheet, combination: Combination) -> [Scores] {
  field_in(sheet, combination, 0, sheet.blocks.size)
}

pub spec fn field_in(sheet: Sheet, combination: Combination, first: Int, end: Int) -> [Scores] {
  range_list(first, end).flat_map(at => field_in_block(sheet, combination, at))
}

pub spec fn field_in_block(sheet: Sheet, combination: Combination, at: Int) -> [Scores] {
  block = sheet.blocks.get(at) else return []
  competing_rows(block, combination, block.size).map(row => block.scores(row))
}

pub spec fn competing_rows(block: Block, combination: Combination, end: Int) -> [Int] {
  range_list(0, end).filter(row => combination.total.covers(block, row))
}

// A rank is one more than the number of candidates strictly ahead.
pub spec fn rank(mine: Scores, field: [Scores], combination: Combination) -> Int {
  1 + field.count(other => combination.lead(other, mine) > 0)
}

pub spec fn is_admitted(
  mine: Scores,
  places: Int,
  field: [Scores],
  combination: Combination,
) -> Bool {
  rank(mine, field, combination) <= places
}

pub proof fn sitting_is_competing(block: Block, combination: Combination, subjects: [Size]) {
  require combination.total.has_just(subjects)
  claim block.rows_with_scores(subjects, block.size)
    == competing_rows(block, combination, block.size)

  filter_same(
    range_list(0, block.size),
    row => block.has_scores(subjects, row),
    row => combination.total.covers(block, row),
  )
}

pub proof fn fields_join(sheet: Sheet, combination: Combination, middle: Int, end: Int) {
  require 0 <= middle <= end
  claim identical(
    field_in(sheet, combination, 0, end),
    field_in(sheet, combination, 0, middle) + field_in(sheet, combination, middle, end),
  )

  range_list_join(0, middle, end)
}
