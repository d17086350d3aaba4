// Writes numbers into a buffer eight bytes at a time. Each function returns where its text ends,
// and may overwrite the eight bytes after that.
import ./numbers { Millionths }

// With its comma, a total has up to twelve digits before its point, and six after.
pub const max_total_bytes = 20
pub const max_rank_bytes = 11
pub const slack = 8

// Up to seven bytes of text, with their number in the top byte.
fn pack(text: [u8]) -> u64 { text.load_le64_padded() | (u64(text.size) << 56) }

inline fn put_packed(edit out: [u8], at: Size, packed: u64) -> Size {
  out.store_le64(at, packed)
  at + Int(packed >> 56)
}

// A number is written in two parts. The first is a comma and its thousands, if it has any.
const thousands: List<u64> = List.filled_by(1000, n => pack(if n == 0 { "," } else { ",{n}" }))

// The second has leading zeros, in the first half of this table, unless there are no thousands.
const units: List<u64> = List.filled_by(2000, n => {
  pack(if n < 1000 { n.zero_pad(3) } else { "{n - 1000}" })
})

// Writes a comma, and then the number.
pub inline fn put_number(edit out: [u8], at: Size, number: u32) -> Size {
  if number >= 1_000_000 { return put_millions(edit out, at, number) }
  end = put_packed(edit out, at, thousands[number / 1000])
  put_packed(edit out, end, units[number % 1000 + 1000 * u32(number < 1000)])
}

fn put_millions(edit out: [u8], at: Size, number: u32) -> Size {
  put_packed(edit out, put_number(edit out, at, number / 1000), units[number % 1000])
}

// A total that's ready to write. It's packed text if that fits, and otherwise has its top bit set.
pub type Label { bits: u64 }

const too_long: u64 = 1 << 63

pub fn Label.blank() -> Label { Label { bits: 0 } }

pub inline fn Label.of(total: Millionths) -> Label {
  if total >= 1000 * 1_000_000 { return Label { bits: too_long | u64(total) } }
  whole = units[1000 + total / 1_000_000]
  fraction = total % 1_000_000
  decimals = (units[fraction / 1000] & 0xff_ffff) | ((units[fraction % 1000] & 0xff_ffff) << 24)
  places = (((decimals ^ 0x3030_3030_3030) | 0x100).bit_width() + 7) / 8
  point = Int(whole >> 56)
  if point + 1 + places > 7 { return Label { bits: too_long | u64(total) } }
  text = whole | ((decimals << 8 | '.') <<% (8 * point))
  Label { bits: (text & ((1 << 56) - 1)) | (u64(point + 1 + places) << 56) }
}

// Writes what `numbers.write_total` would.
pub inline fn Label.put(self, edit out: [u8], at: Size) -> Size {
  if @bits >= too_long { return put_long_total(edit out, at, Int(@bits - too_long)) }
  put_packed(edit out, at, @bits)
}

fn put_long_total(edit out: [u8], at: Size, total: Millionths) -> Size {
  var text = List<u8>()
  text.reserve(max_total_bytes)
  numbers.write_total(edit text, total)
  put_plainly(edit out, at, text)
}

fn put_plainly(edit out: [u8], at: Size, text: [u8]) -> Size {
  out[at..at + text.size].copy_from(text)
  at + text.size
}

// Writes any text, with no call if it's short.
pub inline fn put_text(edit out: [u8], at: Size, text: [u8]) -> Size {
  if text.size > 8 { return put_plainly(edit out, at, text) }
  out.store_le64(at, text.load_le64_padded())
  at + text.size
}
