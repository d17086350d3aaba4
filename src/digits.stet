// Writes numbers from tables of *snippets*. A snippet is a u64 that has up to seven bytes of text,
// from its lowest byte up, and their number in its top three bits. So it's written with one store.
import ./numbers { Millionths }

// With its comma, a total has up to twelve digits before its point, and six after.
pub const max_total_bytes = 20
pub const max_rank_bytes = 11

// Writing may overwrite this many bytes after the text.
pub const slack = 8

fn snippet_of(text: [u8]) -> u64 { text.load_le64_padded() | (u64(text.size) << 61) }

pub inline fn size_of(snippet: u64) -> Int { Int(snippet >> 61) }

// Returns where the text ends, as the other functions that write do.
pub inline fn put_snippet(edit out: [u8], at: Size, snippet: u64) -> Size {
  out.store_le64(at, snippet)
  at + size_of(snippet)
}

// A rank is written in two parts. The first is a comma and its thousands, if it has any.
const thousands: List<u64> =
  List.filled_by(1 << 13, n => snippet_of(if n == 0 { "," } else { ",{n}" }))

// The second has leading zeros, unless there are no thousands. Those snippets start at `alone`.
const alone = 1 << 10

const units: List<u64> = List.filled_by(2 * alone, n => {
  snippet_of(if n < alone { n.zero_pad(3) } else { "{n - alone}" })
})

pub const rank_limit = 1000 << 13

// Returns the positions of a rank's two snippets, for `put_split`.
pub inline fn split(rank: u32) -> u32 {
  require rank < rank_limit

  if rank < 1000 { rank + alone } else { ((rank / 1000) << 19) | (rank % 1000) }
}

pub inline fn put_split(edit out: [u8], at: Size, parts: u32) -> Size {
  put_snippet(
    edit out,
    put_snippet(edit out, at, thousands[parts >> 19]),
    units[parts % (2 * alone)],
  )
}

// Writes a comma, and then any rank.
pub fn put_rank(edit out: [u8], at: Size, rank: u32) -> Size {
  if rank < rank_limit { return put_split(edit out, at, split(rank)) }
  put_snippet(edit out, put_split(edit out, at, split(rank / 1000)), units[rank % 1000])
}

// Returns the snippet for what `numbers.write_total` would write. If that's too long, it returns
// the total itself, which has a size of 0.
pub inline fn pack_total(total: Millionths) -> u64 {
  claim is_packed(result, total)

  total_snippet(total)
}

pub spec fn is_packed(snippet: u64, total: Int) -> Bool {
  opaque

  0 <= total < 1 << 61 and total_snippet(total) == snippet
}

inline fn total_snippet(total: Millionths) -> u64 {
  require total < 1 << 61

  if total >= 1000 * 1_000_000 { return u64(total) }
  (whole, fraction) = (units[alone + u32(total) / 1_000_000], u32(total) % 1_000_000)
  decimals = three_digits(fraction / 1000) | (three_digits(fraction % 1000) << 24)
  size = size_of(whole) + 1 + places_needed(decimals)
  if size > 7 { return u64(total) }

  // The point and the decimals go after the whole part, and then the new size replaces its own.
  text = whole | (((decimals << 8) | '.') <<% (8 * size_of(whole)))
  (text & ((1 << 56) - 1)) | (u64(size) << 61)
}

// The text of a number below 1000, with leading zeros and without a snippet's size.
inline fn three_digits(number: u32) -> u64 { units[number] & 0xff_ffff }

// How many of six digits are left without the zeros at their end, but at least two.
inline fn places_needed(decimals: u64) -> Int {
  // 0x30 is '0', so this clears just the bytes that are zeros. The 0x100 marks the second digit.
  marked = (decimals ^ 0x3030_3030_3030) | 0x100
  (marked.bit_width() + 7) / 8
}

pub fn put_total(edit out: [u8], at: Size, packed: u64) -> Size {
  if size_of(packed) > 0 { return put_snippet(edit out, at, packed) }
  var text = List<u8>()
  text.reserve(max_total_bytes)
  numbers.write_total(edit text, Int(packed))
  out[at..at + text.size].copy_from(text)
  at + text.size
}
