// Admits each candidate to at most one programme, by their own choices.
import parallel
import ./applicants { Applicant, are_queues }
import ./choices { Choices }
import ./contest { Contest }
import ./matching { Application, Applications, Offer }

pub data Admissions {
  // Where each candidate's programme is in their choices. It's past the last if they have none.
  positions: List<Int>,
  // Each programme's, from the best down.
  applicants: List<List<Applicant>>,
}

pub fn admit(contest: Contest) -> Admissions {
  claim are_queues(result.applicants, contest)

  queues = applicants.line_up_all(contest)
  offers = List.filled_by(queues.size, at => Offer {
    places: contest.programmes[at].places,
    ties: if queues[at].last() is some(last) { last.key + 1 } else { 0 },
  })

  Admissions {
    positions: matching.settle(applications(contest.choices, queues), offers),
    applicants: queues,
  }
}

// Tells each candidate which tie they're in, for each choice that they're eligible for.
fn applications(choices: [Choices], queues: [List<Applicant>]) -> List<Applications> {
  var lists = parallel.map(choices, chosen => Applications.filled(chosen.size, none))
  for programme, queue in queues {
    for applicant in queue {
      lists[applicant.member][applicant.tag] = Application {
        programme: u32(programme),
        tie: u32(applicant.key),
      }
    }
  }

  lists
}
