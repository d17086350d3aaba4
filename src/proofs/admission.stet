// Why a matching by the numbers of ties is an admission by the rules.
part of admission

// The application is a copy of what the programme's queue says about that candidate.
spec fn is_from_queue(
  own: Application,
  candidate: Int,
  position: Int,
  queues: [List<Applicant>],
) -> Bool {
  own.programme < queues.size and any applicant in queues[own.programme] {
    applicant.candidate == candidate and applicant.position == position and applicant.tie == own.tie
  }
}

spec fn are_from_queues(
  lists: [Applications],
  choices: [Choices],
  queues: [List<Applicant>],
) -> Bool {
  lists.size == choices.size and every candidate, list in lists {
    list.size == choices[candidate].size and every position, slot in list {
      if slot is some(own) { is_from_queue(own, candidate, position, queues) }
    }
  }
}

spec fn has_everyone_in(queue: [Applicant], lists: [Applications]) -> Bool {
  every applicant in queue {
    application_at(lists, applicant.candidate, applicant.position) is not none
  }
}

// The lists and the offers say all that the contest does.
spec fn describe(lists: [Applications], offers: [Offer], contest: Contest) -> Bool {
  lists.size == contest.choices.size
    and offers.size == contest.programmes.size
    and (every programme, offer in offers { offer.places == contest.places(programme) })
    and (every candidate, list in lists { list.size == contest.choices[candidate].size })
    and describe_choices(lists, contest)
    and describe_order(lists, contest)
}

spec fn describe_choices(lists: [Applications], contest: Contest) -> Bool {
  every candidate, list in lists {
    every position in 0..list.size {
      programme = contest.choice(candidate, position)
      match application_at(lists, candidate, position) {
        some(own) => own.programme == programme and contest.is_eligible(candidate, programme)
        none => not contest.is_eligible(candidate, programme)
      }
    }
  }
}

spec fn describe_order(lists: [Applications], contest: Contest) -> Bool {
  opaque

  every one, list in lists {
    every position in 0..list.size {
      every other, other_list in lists {
        every other_position in 0..other_list.size {
          are_in_order(lists, contest, one, position, other, other_position)
        }
      }
    }
  }
}

spec fn are_in_order(
  lists: [Applications],
  contest: Contest,
  one: Int,
  position: Int,
  other: Int,
  other_position: Int,
) -> Bool {
  first = application_at(lists, one, position) else return true
  second = application_at(lists, other, other_position) else return true
  first.programme != second.programme
    or (first.tie < second.tie) == contest.is_ahead(first.programme, one, other)
}

proof fn queues_describe_the_contest(
  lists: [Applications],
  queues: [List<Applicant>],
  contest: Contest,
) {
  require are_queues(queues, contest), are_from_queues(lists, contest.choices, queues)
  require every queue in queues { has_everyone_in(queue, lists) }
  claim describe_choices(lists, contest) and describe_order(lists, contest)

  prove every one, list in lists {
    every position in 0..list.size {
      every other, other_list in lists {
        every other_position in 0..other_list.size {
          are_in_order(lists, contest, one, position, other, other_position)
        }
      }
    }
  }
}

// Nobody has a choice that they made no application for.
spec fn has_only_applications(outcome: [Int], lists: [Applications]) -> Bool {
  outcome.size == lists.size and every candidate, got in outcome {
    got == lists[candidate].size or application_at(lists, candidate, got) is not none
  }
}

proof fn ties_count_who_is_ahead(
  outcome: [Int],
  candidate: Int,
  position: Int,
  lists: [Applications],
  offers: [Offer],
  contest: Contest,
) {
  require describe(lists, offers, contest), has_only_applications(outcome, lists)
  claim if application_at(lists, candidate, position) is some(own) {
    matching.ahead(outcome, lists, own.programme, own.tie)
      == contest.admitted_ahead(candidate, own.programme, outcome)
  }

  if application_at(lists, candidate, position) is some(own) {
    prove every other in 0..lists.size {
      matching.is_ahead_in(outcome, lists, other, own.programme, own.tie)
        == (contest.place_of(other, outcome) == own.programme
          and contest.is_ahead(own.programme, other, candidate))
    }
  }
}

proof fn stable_is_allowed(
  outcome: [Int],
  lists: [Applications],
  offers: [Offer],
  contest: Contest,
) {
  require describe(lists, offers, contest), matching.is_stable(outcome, lists, offers)
  claim contest.allows(outcome)

  prove every candidate, got in outcome { contest.deserves_place(candidate, outcome) } by {
    ties_count_who_is_ahead(outcome, candidate, got, lists, offers, contest)
  }

  prove every candidate, got in outcome {
    every position in 0..got {
      programme = contest.choice(candidate, position)
      if contest.is_eligible(candidate, programme) {
        contest.admitted_ahead(candidate, programme, outcome) >= contest.places(programme)
      }
    }
  } by {
    ties_count_who_is_ahead(outcome, candidate, position, lists, offers, contest)
  }
}

proof fn allowed_is_stable(
  outcome: [Int],
  lists: [Applications],
  offers: [Offer],
  contest: Contest,
) {
  require describe(lists, offers, contest), contest.allows(outcome)
  claim matching.is_stable(outcome, lists, offers)

  prove every candidate, got in outcome {
    every position in 0..got + 1 {
      if application_at(lists, candidate, position) is some(own) {
        matching.has_room(outcome, lists, offers, own) == (position == got)
      }
    }
  } by {
    ties_count_who_is_ahead(outcome, candidate, position, lists, offers, contest)
  }
}

proof fn the_rules_wrong_nobody(outcome: [Int], contest: Contest) {
  require contest.fits(), contest.allows(outcome)
  claim contest.wrongs_nobody(outcome)

  prove every me, got in outcome {
    every preferred in 0..got {
      programme = contest.choice(me, preferred)
      if contest.is_eligible(me, programme) { contest.may_refuse(me, programme, outcome) }
    }
  } by {
    if contest.is_eligible(me, contest.choice(me, preferred)) {
      filled_ahead_may_refuse(me, contest.choice(me, preferred), outcome, contest)
    }
  }
}

proof fn filled_ahead_may_refuse(me: Int, programme: Int, outcome: [Int], contest: Contest) {
  require contest.fits(), contest.allows(outcome)
  require 0 <= me < outcome.size, 0 <= programme < contest.programmes.size
  require contest.admitted_ahead(me, programme, outcome) >= contest.places(programme)
  claim contest.may_refuse(me, programme, outcome)

  prove every other in 0..outcome.size {
    if contest.place_of(other, outcome) == programme { contest.is_ahead(programme, other, me) }
  } by {
    if not contest.is_ahead(programme, other, me) {
      no_fewer_are_ahead(other, me, programme, outcome, contest)
    }
  }
}

proof fn no_fewer_are_ahead(one: Int, me: Int, programme: Int, outcome: [Int], contest: Contest) {
  spec sheet = contest.sheet

  require 0 <= one < sheet.size, 0 <= me < sheet.size, 0 <= programme < contest.programmes.size
  require contest.fits(), not contest.is_ahead(programme, one, me)

  claim contest.admitted_ahead(one, programme, outcome)
    >= contest.admitted_ahead(me, programme, outcome)

  combination = contest.programmes[programme].combination
  sheet.lists_everyone()
  merit.merits_follow_the_rule(sheet, combination, sheet.scores_of(one), sheet.scores_of(me))
  prove every other in 0..sheet.size {
    if contest.is_ahead(programme, other, me) { contest.is_ahead(programme, other, one) }
  } by {
    merit.merits_follow_the_rule(sheet, combination, sheet.scores_of(other), sheet.scores_of(me))
    merit.merits_follow_the_rule(sheet, combination, sheet.scores_of(other), sheet.scores_of(one))
  }
}
