// Lemmas about multiples, for the proofs that scores and keys move in whole steps.

pub proof fn divisor_divides(number: Int, unit: Int, divisor: Int) {
  require number >= 0, unit >= 1, divisor >= 1, number % unit == 0, unit % divisor == 0
  claim number % divisor == 0

  division_is_unique(number, divisor, number / unit * (unit / divisor), 0)
}
