// All that decides who is admitted where.
import ./choices { Choices }
import ./programme { Programme }
import ./sheet { Sheet }

// Candidates are known by their positions in the scores, and programmes by theirs in their file.
pub data Contest { sheet: read Sheet, programmes: [Programme], choices: [Choices] }
  where choices.size == sheet.size

// Returns the programme at that position in the candidate's list, or -1 if there's none.
pub spec fn Contest.choice(self, candidate: Int, position: Int) -> Int {
  list = @choices.get(candidate) else return -1
  if list.get(position) is some(programme) { programme } else { -1 }
}

pub spec fn Contest.is_eligible(self, candidate: Int, programme: Int) -> Bool {
  wanted = @programmes.get(programme) else return false
  scores = @sheet.scores_of(candidate)
  @sheet.is_ranked(candidate, wanted.combination)
    and (if wanted.floor is some(floor) { wanted.combination.total.exact(scores) >= floor * 1000 })
    and if wanted.province is some(province) { @sheet.province_of(scores) == province }
}

// Is `one` strictly ahead of `other`, in the programme's combination?
pub spec fn Contest.is_ahead(self, programme: Int, one: Int, other: Int) -> Bool {
  wanted = @programmes.get(programme) else return false
  wanted.combination.lead(@sheet.scores_of(one), @sheet.scores_of(other)) > 0
}

// They listed the programme at that position, and are eligible for it.
pub spec fn Contest.applies(self, candidate: Int, position: Int, programme: Int) -> Bool {
  @choice(candidate, position) == programme and @is_eligible(candidate, programme)
}
