// Makes up a file of scores that's shaped like a real exam's: scores move in coarse steps and bunch
// in the middle, provinces differ in size, and most candidates sit only six of the nine subjects.
import random
import ./numbers { Thousandths }

const province_count = 63
const chance_of_illness = 0.01

type Track = everyone | sciences | humanities

table Subject | track: Track | steps: Int | mean: F64 {
  math        | :everyone    | 50         | 6.4
  literature  | :everyone    | 40         | 6.8
  english     | :everyone    | 50         | 5.5
  physics     | :sciences    | 40         | 6.6
  chemistry   | :sciences    | 40         | 6.7
  biology     | :sciences    | 40         | 6.2
  history     | :humanities  | 40         | 6.3
  geography   | :humanities  | 40         | 7.0
  civics      | :humanities  | 40         | 8.0
}

pub fn header() -> Text {
  "id,province,{Subject.all.map(subject => subject.name).join(",")}\n"
}

// Returns the lines of the candidates from `first` up to `end`. Each candidate has a random stream
// of their own, so it doesn't matter how the file is divided among threads.
pub fn rows(seed: Int, first: Size, end: Size) -> List<u8> {
  var out = List<u8>()
  for candidate in first..end { write_row(edit out, seed, candidate) }
  out
}

fn write_row(edit out: List<u8>, seed: Int, candidate: Size) {
  var rng = random.stream(seed, candidate)
  province = 1 + min(rng.below(province_count), rng.below(province_count))
  out.extend("{(candidate + 1).zero_pad(8)},P{province.zero_pad(2)}")

  // A few candidates sit every subject.
  track: Track = if rng.chance(0.1) {
    :everyone
  } else if rng.chance(0.5) {
    :sciences
  } else {
    :humanities
  }

  ability = rng.normal()
  for subject in Subject.all {
    out.push(',')
    is_entered = track == :everyone or subject.track == :everyone or subject.track == track
    if is_entered and not rng.chance(chance_of_illness) {
      numbers.write_score(edit out, score(subject, subject.mean + 1.1 * ability + rng.normal()))
    }
  }

  out.push('\n')
}

// Returns the nearest score that the subject's paper can give, from 0 to 10.
fn score(subject: Subject, points: F64) -> Thousandths {
  steps = (points / 10.0 * F64(subject.steps)).round().to_int_clamped(0, subject.steps)
  Thousandths(steps * 10 * numbers.one / subject.steps)
}

test "the rows don't depend on how they're divided" (seed: Int) {
  expect rows(seed, 0, 3) + rows(seed, 3, 5) == rows(seed, 0, 5)
}

expect rows(1, 0, 5) != rows(2, 0, 5)
