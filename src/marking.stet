// A paper's scores usually move in coarse steps, such as quarters of a point, so nearly all of them
// fit in a byte, as a number of steps. The few that don't are *odd*, and are kept separately.
import ./numbers { Thousandths }

// The codes that aren't a number of steps.
pub const odd: u8 = 254
pub const absent: u8 = 255

// The regular scores are the first `levels` multiples of `step`, from 0.
pub data Marking { step: Thousandths where it >= 1, levels: Size where 1 <= it <= odd }

pub inline fn Marking.code(self, score: u32) -> u8 {
  if score % @step == 0 and score / @step < @levels { u8(score / @step) } else { odd }
}

// No regular code is above the highest level.
pub spec fn Marking.has_code(self, code: u8) -> Bool { code < @levels or code >= odd }

// Adding 2 wraps `odd` and `absent` below the regular codes, so that one maximum tests them all.
pub simd fn Marking.has_codes(self, codes: [u8]) -> Bool {
  claim result == every code in codes { @has_code(code) }

  var highest: u8 = 0
  for code in codes { highest = max(highest, code +% 2) }
  highest < @levels + 2
}

pub fn Marking.highest(self) -> Thousandths { Thousandths(@step * (@levels - 1)) }

// Guesses the marking from how often each score comes up in a sample. A bad guess only costs time.
pub fn Marking.guess(sample: Map<Thousandths, Int>) -> Marking {
  // The rarest scores have no say, or one corrected score could make the steps far finer.
  var step = 0, usual_top = 0, left = sample.values().sum() * 19 / 20
  for entry in sample.entry_list().sorted_by(entry => -entry.value) {
    if left < 0 { break }
    (step, usual_top) = (step.gcd(entry.key), max(usual_top, entry.key))
    left -= entry.value
  }

  step = max(step, 1)
  top = sample.keys().filter(score => score % step == 0 and score <= 2 * usual_top).max() else 0
  Marking { step: Thousandths(step), levels: min(top / step + 1, odd) }
}

test "a marking is guessed from the usual scores" {
  sample = Map<Thousandths, Int>.of_pairs([(750, 50), (1000, 50), (1250, 1), (330, 1), (9000, 1)])
  marking = Marking.guess(sample)
  expect marking == Marking { step: 250, levels: 6 }
  expect [0, 330, 1250, 1500].map(score => marking.code(u32(score))) == [0, odd, 5, odd]
  expect Marking.guess(Map()) == Marking { step: 1, levels: 1 }
}
