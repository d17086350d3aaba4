// Exact decimal numbers. Nothing is ever rounded, so two totals tie only if they're truly equal.

// Scores and weights are counted in thousandths. They're below a million, so that the product of
// two of them fits in an Int.
pub const one = 1000
pub type Thousandths = u32 where it < 1_000_000_000

// For messages about text that `parse` refuses.
pub const description = "a number from 0 to 999999.999 with at most three decimal places"

// A total is a sum of weights times scores, so it's counted in millionths.
pub type Millionths = Int where it >= 0

// Reads a number such as 7, 7.5 or 7.125. It has no sign, and needs a digit on each side of a
// point.
pub fn parse(text: [u8]) -> Thousandths? {
  (whole_digits, decimals) = text.cut('.')
  whole = try whole_digits.parse_digits_max(10, 999_999)
  digits = decimals else return Thousandths.of(whole * one)
  if digits.size > 3 { return none }
  fraction = try digits.parse_digits(10)
  Thousandths.of(whole * one + fraction * 10.pow(3 - digits.size))
}

// Writes two decimal places, or as many more as it takes to be exact.
pub fn write_total(edit out: List<u8>, total: Millionths) {
  out.extend_number(total / 1_000_000, 10)
  hundredths = total / 10_000 % 100
  out.extend(['.', u8('0' + hundredths / 10), u8('0' + hundredths % 10)])
  var rest = total % 10_000
  while rest != 0 {
    out.push(u8('0' + rest / 1000))
    rest = rest % 1000 * 10
  }
}

pub fn write_score(edit out: List<u8>, score: Thousandths) {
  write_total(edit out, Int(score) * one)
}

pub fn total_text(total: Millionths) -> Text {
  var digits = List<u8>()
  write_total(edit digits, total)
  digits.utf8_lossy()
}

pub fn score_text(score: Thousandths) -> Text { total_text(Int(score) * one) }
