import random
import ./combination
import ./model { Candidate, Mark, Province, Rule }
import ./programme
import ./scores_file

data Course { rule: Rule, places: u8 where it < 4, floor: Mark, province: Province? }

// Returns the candidate's merit in the course, if they're eligible for it.
fn Course.merit(self, candidate: Candidate) -> List<Int>? {
  merit = try @rule.merit(candidate)
  if @floor.thousandths is some(floor) and merit[0] < floor * 1000 { return none }
  if @province is none or @province == candidate.province { merit } else { none }
}

fn positions_for(candidates: [Candidate], courses: [Course], lists: [Choices]) -> List<Int> {
  scores = scores_file.parse(model.scores_text(candidates), 64)
  var definitions = "", text = "programme,combination,places,floor,province\n"
  for at, course in courses {
    definitions.add(course.rule.definition("C{at}"))
    text.add("P{at},C{at},{course.places},{course.floor.text},{course.province?.name else ""}\n")
  }

  combinations = combination.parse_all(definitions, scores)
  programmes = programme.parse_all(text, scores, combinations, [none; 4])
  admit(Contest { sheet: scores, programmes, choices: lists }).positions
}

test "nobody is refused for a free place, or for someone who isn't ahead" (
  drawn: List<Candidate>,
  courses: [Course; 3],
  seed: Int,
) {
  // Every province has a candidate, and a few candidates have a twin.
  candidates = drawn
    + drawn.first_items(4)
    + Province.all.map(province => Candidate { province, marks: [:one; 4] })
  var rng = random.new(seed)
  lists = List<Choices>.filled_by(candidates.size, _ => {
    var order: Choices = [0, 1, 2]
    rng.shuffle(edit order)
    order.first_items(rng.below(6)).list()
  })

  positions = positions_for(candidates, courses, lists)
  var admitted = List.filled(3, List<List<Int>>())
  for who, position in positions {
    course = lists[who].get(position) else continue
    admitted[course].push(courses[course].merit(candidates[who]) else panic("they aren't eligible"))
  }

  for who, list in lists {
    for position, course in list {
      mine = courses[course].merit(candidates[who]) else continue
      (others, places) = (admitted[course], courses[course].places)
      if position == positions[who] { expect others.count(other => other > mine) < places }
      if position < positions[who] {
        expect others.size >= places and others.all(other => other > mine)
      }
    }
  }
}
