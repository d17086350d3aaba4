// Matches candidates to programmes by deferred acceptance. Each candidate goes down their list
// until a programme holds them. Once a programme can fill its places without its lowest tie, it
// turns that whole tie away for good, and those candidates go on down their lists.

// A programme's applicants are divided into full ties, which are numbered from the best down.
pub data Application { programme: u32, tie: u32 }

// One for each of a candidate's choices, or none for one that they aren't eligible for.
pub type Applications = List<Application?>

// How many places a programme has, and how many ties its applicants make.
pub data Offer { places: Size, ties: Size }

// Returns the position in each candidate's list of the choice that they get, or the list's size if
// they get none.
pub fn settle(lists: [Applications], offers: [Offer]) -> List<Int> {
  var matching = Matching {
    positions: List.filled(lists.size, -1),
    intakes: offers.map(offer => Intake.new(offer)),
    waiting: List.filled_by(lists.size, candidate => u32(candidate)),
  }

  while matching.waiting.last() is some(candidate) {
    if matching.is_settled(candidate, lists) {
      matching.waiting.pop()
    } else if matching.try_next_choice(candidate, lists) is some(programme) {
      while matching.intakes[programme].is_full_without_last_tie() {
        matching.turn_away_last_tie(programme)
      }
    }
  }

  matching.positions
}

// `ties` has those who are held in each tie that hasn't been turned away, and `held` counts them.
data Intake { places: Size, ties: List<List<u32>>, held: Int }

fn Intake.new(offer: Offer) -> Intake {
  ties = if offer.places == 0 { 0 } else { offer.ties }
  Intake { places: offer.places, ties: List.filled(ties, List<u32>()), held: 0 }
}

fn Intake.is_full_without_last_tie(self) -> Bool {
  @ties.last() is some(last) and @held - last.size >= @places
}

data Matching {
  // The last choice that each candidate has tried, or -1 before their first.
  positions: List<Int>,
  intakes: List<Intake>,
  // Everyone who isn't settled is here, and so are some who are.
  waiting: List<u32>,
}

// They're held by a programme, or have come to the end of their list.
fn Matching.is_settled(self, candidate: u32, lists: [Applications]) -> Bool {
  (list, position) = (lists[candidate], @positions[candidate])
  position == list.size or (position >= 0 and list[position] is some(tried) and @is_open(tried))
}

fn Matching.is_open(self, application: Application) -> Bool {
  application.tie < @intakes[application.programme].ties.size
}

// Returns the programme, if it now holds them.
fn Matching.try_next_choice(edit self, candidate: u32, lists: [Applications]) -> u32? {
  @positions[candidate] += 1
  application = try try lists[candidate].get(@positions[candidate])
  if not @is_open(application) { return none }
  edit intake = @intakes[application.programme]
  intake.ties[application.tie].push(candidate)
  intake.held += 1
  application.programme
}

fn Matching.turn_away_last_tie(edit self, programme: u32) {
  edit intake = @intakes[programme]
  last = intake.ties.pop() else panic("there's a tie to turn away")
  intake.held -= last.size
  @waiting.extend(last)
}
