// All that decides who is admitted where.
import ./choices { Choices }
import ./programme { Programme }
import ./sheet { Sheet }

// Candidates are known by their positions in the scores, and programmes by theirs in their file.
pub data Contest { sheet: read Sheet, programmes: [Programme], choices: [Choices] }
  where choices.size == sheet.size

// Returns the programme at that position in the candidate's list, or -1 if there's none.
pub spec fn Contest.choice(self, candidate: Int, position: Int) -> Int {
  list = @choices.get(candidate) else return -1
  if list.get(position) is some(programme) { programme } else { -1 }
}

pub spec fn Contest.is_eligible(self, candidate: Int, programme: Int) -> Bool {
  wanted = @programmes.get(programme) else return false
  scores = @sheet.scores_of(candidate)
  @sheet.is_ranked(candidate, wanted.combination)
    and (if wanted.floor is some(floor) { wanted.combination.total.exact(scores) >= floor * 1000 })
    and if wanted.province is some(province) { @sheet.province_of(scores) == province }
}

// Is `one` strictly ahead of `other`, in the programme's combination?
pub spec fn Contest.is_ahead(self, programme: Int, one: Int, other: Int) -> Bool {
  wanted = @programmes.get(programme) else return false
  wanted.combination.lead(@sheet.scores_of(one), @sheet.scores_of(other)) > 0
}

// They listed the programme at that position, and are eligible for it.
pub spec fn Contest.applies(self, candidate: Int, position: Int, programme: Int) -> Bool {
  @choice(candidate, position) == programme and @is_eligible(candidate, programme)
}

// An *outcome* gives each candidate a position in their choices, or the list's size for no place.
// So a lower number is better. Returns their programme, or -1.
pub spec fn Contest.place_of(self, candidate: Int, outcome: [Int]) -> Int {
  @choice(candidate, outcome.get(candidate) else -1)
}

pub spec fn Contest.places(self, programme: Int) -> Int {
  @programmes.get(programme)?.places else 0
}

// How many are admitted to the programme strictly ahead of the candidate.
pub spec fn Contest.admitted_ahead(self, candidate: Int, programme: Int, outcome: [Int]) -> Int {
  range_list(0, @choices.size).count(other => {
    @place_of(other, outcome) == programme and @is_ahead(programme, other, candidate)
  })
}

// They get one programme at most, which they listed and are eligible for, and in which fewer are
// strictly ahead of them than it has places.
pub spec fn Contest.deserves_place(self, candidate: Int, outcome: [Int]) -> Bool {
  (some(list), some(got)) = (@choices.get(candidate), outcome.get(candidate)) else return false
  programme = @choice(candidate, got)
  got == list.size
    or (@is_eligible(candidate, programme)
      and @admitted_ahead(candidate, programme, outcome) < @places(programme))
}

// They miss a choice that they'd prefer only if those ahead of them fill it, or they aren't
// eligible.
pub spec fn Contest.misses_fairly(self, candidate: Int, outcome: [Int]) -> Bool {
  every position in 0..(outcome.get(candidate) else 0) {
    programme = @choice(candidate, position)
    if @is_eligible(candidate, programme) {
      @admitted_ahead(candidate, programme, outcome) >= @places(programme)
    }
  }
}

pub spec fn Contest.allows(self, outcome: [Int]) -> Bool {
  outcome.size == @choices.size and every candidate in 0..outcome.size {
    @deserves_place(candidate, outcome) and @misses_fairly(candidate, outcome)
  }
}

// What must never happen to me, whatever the rules above say, is to be refused a programme while it
// has a place free or admits someone who isn't strictly ahead of me. So no full tie is separated.
pub spec fn Contest.may_refuse(self, me: Int, programme: Int, outcome: [Int]) -> Bool {
  range_list(0, @choices.size).count(other => @place_of(other, outcome) == programme)
      >= @places(programme)
    and every other in 0..@choices.size {
      if @place_of(other, outcome) == programme { @is_ahead(programme, other, me) }
    }
}

pub spec fn Contest.wrongs_nobody(self, outcome: [Int]) -> Bool {
  every me, got in outcome {
    every preferred in 0..got {
      programme = @choice(me, preferred)
      if @is_eligible(me, programme) { @may_refuse(me, programme, outcome) }
    }
  }
}

// The combinations use only subjects that the scores have.
pub spec fn Contest.fits(self) -> Bool {
  every programme in @programmes { programme.combination.total.fits(@sheet.subjects.size) }
}
