// Looks up the keys and the scores of a crowd's members, in one combination.
import ./block { Scores }
import ./combination { Combination }
import ./formula { Formula }
import ./grid { Grid }
import ./keys { Word, are_keys }
import ./merit { order_of }
import ./order { Keyed, Order }
import ./rules
import ./sheet { Sheet }

// What the members are numbers of: a grid's cells, positions in the file, or positions in the
// field. The last has their positions in the file, or none if no member will be looked up.
pub type Members = cells(read Grid) | candidates | competitors([u32])

pub type Roster {
  pub readonly sheet: read Sheet,
  pub readonly combination: read Combination,
  pub readonly members: Members,
  pub readonly words: List<Word>,
}
  claim are_keys(@words, @combination, @sheet) and @members.are_of(@sheet, @combination)

pub fn Roster.new(sheet: Sheet, combination: Combination, members: Members) -> Roster {
  proved require members.are_of(sheet, combination)
  claim identical(result.sheet, sheet) and identical(result.combination, combination)
  claim identical(result.members, members)

  Roster { sheet, combination, members, words: keys.words(combination, sheet) }
}

pub spec fn Members.are_of(self, sheet: Sheet, combination: Combination) -> Bool {
  match self {
    :cells(grid) => grid.is_for(sheet)
    :candidates => true
    :competitors(positions) => are_positions(positions, rules.field(sheet, combination), sheet)
  }
}

pub spec fn are_positions(positions: [u32], field: [Scores], sheet: Sheet) -> Bool {
  positions.size <= field.size and every at, position in positions {
    position < sheet.everyone().size and identical(sheet.everyone()[position], field[at])
  }
}

pub spec fn Roster.scores(self) -> [Scores] {
  match @members {
    :cells(grid) => grid.all_scores(@sheet)
    :candidates => @sheet.everyone()
    :competitors(_) => rules.field(@sheet, @combination)
  }
}

pub proof fn Roster.is_in_order(self) {
  claim @sheet.allows_all(@scores()) and order_of(@scores(), @combination, @words).is_keyed()

  if @members is :cells(grid) { grid.cells_are_allowed(@sheet) } else { @sheet.lists_everyone() }
  merit.field_is_allowed(@sheet, @combination, 0, @sheet.blocks.size)
  merit.order_is_keyed(@scores(), @sheet, @combination, @words)
}

// The member has to have sat all of the formula's subjects.
pub fn Roster.value(self, formula: Formula, member: u32) -> Int {
  claim @scores().get(member) is some(scores) and result == formula.exact(scores)

  if @members is :cells(grid) { return grid.value(@sheet, formula, member) }
  proof @sheet.lists_everyone()
  seat = @sheet.seat(if @members is :competitors(positions) { positions[member] } else { member })
  block = @sheet.blocks[seat.block]
  if seat.row >= block.size { panic("every member is a candidate") }
  formula.value(block, seat.row) else panic("a candidate who is ranked sat every subject")
}

pub Roster is Keyed {
  spec fn order(self) -> Order { order_of(@scores(), @combination, @words) }
  fn word_count(self) -> Size { @words.size }
  fn key(self, member: u32, word: Size) -> Int { @value(@words[word].formula, member) }
}
