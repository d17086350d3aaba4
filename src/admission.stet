// Admits each candidate to at most one programme, by their own choices.
part proofs/admission

import parallel
import ./applicants { Applicant, are_queues }
import ./choices { Choices }
import ./contest { Contest }
import ./matching { Application, Applications, Offer, application_at }
import ./merit

pub data Admissions {
  // Where each candidate's programme is in their choices. It's past the last if they have none.
  positions: List<Int>,
  // Each programme's, from the best down.
  applicants: List<List<Applicant>>,
}

pub fn admit(contest: Contest) -> Admissions {
  claim contest.allows(result.positions) and contest.wrongs_nobody(result.positions)

  // Every candidate does at least as well as in any other outcome that keeps the rules.
  claim every other: List<Int> {
    if contest.allows(other) {
      every candidate, got in result.positions { got <= other[candidate] }
    }
  }

  claim are_queues(result.applicants, contest)

  queues = applicants.line_up_all(contest)
  lists = applications(contest.choices, queues)
  offers = List.filled_by(queues.size, at => Offer {
    places: contest.programmes[at].places,
    ties: if queues[at].last() is some(last) { Int(last.tie) + 1 } else { 0 },
  })

  positions = matching.settle(lists, offers)
  proof {
    queues_describe_the_contest(lists, queues, contest)
    stable_is_allowed(positions, lists, offers, contest)
    the_rules_wrong_nobody(positions, contest)
    prove every other: List<Int> {
      if contest.allows(other) { matching.is_stable(other, lists, offers) }
    } by {
      allowed_is_stable(other, lists, offers, contest)
    }
  }

  Admissions { positions, applicants: queues }
}

// Tells each candidate which tie they're in, for each choice that they're eligible for.
fn applications(choices: [Choices], queues: [List<Applicant>]) -> List<Applications> {
  claim are_from_queues(result, choices, queues)
  claim every queue in queues { has_everyone_in(queue, result) }

  var lists = parallel.map(choices, chosen => Applications.filled(chosen.size, none))
  for programme, queue in queues {
    for at, applicant in queue {
      invariant are_from_queues(lists, choices, queues) and has_everyone_in(queue[..at], lists)
      invariant every earlier in 0..programme { has_everyone_in(queues[earlier], lists) }

      lists[applicant.candidate][applicant.position] = Application {
        programme: u32(programme),
        tie: applicant.tie,
      }
    }
  }

  lists
}
