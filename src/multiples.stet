// Lemmas about multiples, for the proofs that scores and keys move in whole steps.

// Only 0 is a multiple of 0.
pub spec fn divides(divisor: Int, number: Int) -> Bool {
  if divisor == 0 { number == 0 } else { number % divisor == 0 }
}

pub proof fn divides_sum(divisor: Int, gap: Int, sum: Int, factor: Int, unit: Int, score: Int) {
  require divisor >= 0, gap >= 0, sum >= 0, factor >= 0, unit >= 1, score >= 0
  require divides(gap, sum),
    score % unit == 0,
    divides(divisor, gap),
    divides(divisor, factor * unit)
  claim divides(divisor, sum + factor * score)
}

pub spec fn are_apart(a: Int, b: Int, unit: Int) -> Bool {
  unit >= 1 and (a == b or ((a - b >= unit or b - a >= unit) and a / unit != b / unit))
}

pub proof fn multiples_are_apart(a: Int, b: Int, unit: Int) {
  require a >= 0, b >= 0, unit >= 1, a % unit == 0, b % unit == 0
  claim are_apart(a, b, unit)
}
