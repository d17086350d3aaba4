// The cutoff for a number of places. Everyone whose rank is within the places is admitted. Fully
// tied candidates share a rank, so a tie for the last place admits all of them.
import ./combination { Combination }
import ./numbers
import ./ranking { Rank, Standings }
import ./sheet { Sheet }

pub type Places = Int where it >= 0

// `last` is one of the lowest-ranked candidates who are admitted. Their scores are the cutoff.
type Cutoff { admitted: Size, last: Size? }

pub const header = "combination,places,candidates,admitted,total,tie_breakers\n"

// Returns a line for each number of places. With a province, only its candidates compete for them.
pub fn rows(
  sheet: Sheet,
  combination: Combination,
  province: Size?,
  all_places: [Places],
) -> List<u8> {
  ranks = ranks_in(province, ranking.rank(sheet, combination), sheet.province_of)
  candidates = ranks.count(rank => rank is not none)
  var out = List<u8>()
  for places in all_places {
    cutoff = find(ranks, places)
    out.extend("{combination.name},{places},{candidates},{cutoff.admitted},")
    if cutoff.last is some(last) {
      write_scores(edit out, sheet, combination, last)
    } else {
      out.push(',')
    }

    out.push('\n')
  }

  out
}

fn ranks_in(province: Size?, standings: Standings, province_of: [u32]) -> List<Rank?> {
  List.filled_by(province_of.size, candidate => {
    only = province else return standings.of(candidate)?.national
    if province_of[candidate] == only { standings.of(candidate)?.provincial } else { none }
  })
}

spec fn is_within(rank: Rank?, limit: Int) -> Bool { rank is some(held) and held <= limit }

// A candidate who has no rank isn't competing.
fn find(ranks: [Rank?], places: Places) -> Cutoff {
  claim result.admitted == ranks.count(rank => is_within(rank, places))
  claim (result.last is none) == (result.admitted == 0)

  // Students compare themselves with the published cutoff. Whoever is level with it or ahead of it
  // is admitted, and nobody else is, so it can't separate two who share a rank.
  claim if result.last is some(last) {
    last < ranks.size
      and ranks[last] is some(cutoff)
      and every rank in ranks { is_within(rank, places) == is_within(rank, cutoff) }
  }

  var admitted = 0, last: Size? = none, last_rank = 0
  for candidate, rank in ranks {
    invariant if last is some(at) {
      at < candidate and ranks[at] is some(held) and held == last_rank and held <= places
    } else {
      last_rank == 0
    }

    if rank is some(held) and held <= places {
      admitted += 1
      if held > last_rank { (last, last_rank) = (candidate, held) }
    }
  }

  Cutoff { admitted, last }
}

fn write_scores(edit out: List<u8>, sheet: Sheet, combination: Combination, candidate: Size) {
  total = combination.total.value(sheet.scores, candidate)
    else panic("a candidate who is ranked has a total")
  numbers.write_total(edit out, total)
  out.push(',')
  for at, subject in combination.tie_breakers {
    score =
      sheet.scores[subject][candidate] else panic("a candidate who is ranked sat every subject")
    if at > 0 { out.push(';') }
    out.extend("{sheet.subjects[subject]}=")
    numbers.write_score(edit out, score)
  }
}
