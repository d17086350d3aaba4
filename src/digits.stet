// Writes numbers into a buffer eight bytes at a time. Each function returns where its text ends,
// and may overwrite the eight bytes after that.
import ./numbers { Millionths }

// A total has up to twelve digits before its point, and six after.
pub const max_total_bytes = 19
pub const max_rank_bytes = 10
pub const slack = 8

// The text of each number below 1000, with leading zeros, and with its first digit in the low byte.
const triples: List<u32> =
  List.filled_by(1000, n => n.zero_pad(3).bytes.load_le64_padded()).map(text => u32(text))

const zeros: u64 = 0x3030_3030_3030

inline fn six_digits(number: u32) -> u64 {
  require number < 1_000_000

  u64(triples[number / 1000]) | (u64(triples[number % 1000]) << 24)
}

// Writes a comma, and then the rank.
pub inline fn put_rank(edit out: [u8], at: Size, rank: u32) -> Size {
  if rank == 0 or rank >= 1_000_000 { return put_plainly(edit out, at, ",{rank}") }
  text = six_digits(rank)
  leading_zeros = (text ^ zeros).trailing_zeros() / 8
  out.store_le64(at, ((text >> (8 * leading_zeros)) <<% 8) | ',')
  at + 7 - leading_zeros
}

// Writes a comma, and then what `numbers.write_total` would.
pub inline fn put_total(edit out: [u8], at: Size, total: Millionths) -> Size {
  if total >= 1_000_000_000 { return put_large_total(edit out, at, total) }
  whole = u64(triples[total / 1_000_000])
  leading_zeros = ((whole ^ 0x3030) | 0x1_0000).trailing_zeros() / 8
  out.store_le64(at, (((whole | (u64('.') << 24)) >> (8 * leading_zeros)) <<% 8) | ',')

  point = at + 4 - leading_zeros
  decimals = six_digits(u32(total % 1_000_000))
  out.store_le64(point + 1, decimals)
  point + 1 + (((decimals ^ zeros) | 0x100).bit_width() + 7) / 8
}

fn put_large_total(edit out: [u8], at: Size, total: Millionths) -> Size {
  var text: List<u8> = [',']
  numbers.write_total(edit text, total)
  put_plainly(edit out, at, text)
}

fn put_plainly(edit out: [u8], at: Size, text: [u8]) -> Size {
  out[at..at + text.size].copy_from(text)
  at + text.size
}

// Writes any text, with no call if it's short.
pub inline fn put_text(edit out: [u8], at: Size, text: [u8]) -> Size {
  if text.size > 8 { return put_plainly(edit out, at, text) }
  out.store_le64(at, text.load_le64_padded())
  at + text.size
}
