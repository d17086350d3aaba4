// Finds the code that a block keeps for a score or a province. A column has few different fields,
// so they're looked up by their bytes, and not parsed.
import cpu/simd
import ./marking { odd }
import ./rows { Rows, lanes }

// A *pattern* is the bytes of a field and its separator. A slot has a pattern, and a code in its
// top byte.
const max_pattern_bytes = 7
const pattern_bits: u64 = (1 << (8 * max_pattern_bytes)) - 1

const each_byte: u64 = 0x0101_0101_0101_0101

// No pattern has anything after its separator.
const empty_slot: u64 = ',' + ('\n' << 8) + (1 << 16)

const slots_per_pattern = 16
const multipliers_to_try = 32

type Shift = Int where 1 <= it < 64

// Of two patterns that hash to the same slot, only the first is kept.
pub type FieldCodes { pub readonly separator: u8, slots: List<u64>, multiplier: u64, shift: Shift }

// Takes fields and their codes, with the most common first.
pub fn FieldCodes.new(known: [([u8], u8)], separator: u8) -> FieldCodes {
  entries = known.filter(((field, _)) => field.size < max_pattern_bytes).map(((field, code)) => {
    field.load_le64_padded() | (u64(separator) << (8 * field.size)) | (u64(code) << 56)
  })

  bits = max(entries.size * slots_per_pattern, 1).bit_width()
  var best = List<u64>(), best_multiplier: u64 = 0, most_kept = -1
  var multiplier: u64 = 0x9e37_79b9_7f4a_7c15
  for _ in 0..multipliers_to_try {
    var slots = List.filled(1 << bits, empty_slot), kept = 0
    for entry in entries {
      edit slot = slots[home(entry & pattern_bits, multiplier, 64 - bits)]
      if slot == empty_slot { (slot, kept) = (entry, kept + 1) }
    }

    if kept > most_kept {
      (best, best_multiplier, most_kept) = (slots, multiplier, kept)
    }

    if kept == entries.size { break }
    multiplier = multiplier *% 0xd134_2543_de82_ef95
  }

  FieldCodes { separator, slots: best, multiplier: best_multiplier, shift: 64 - bits }
}

inline fn home(pattern: u64, multiplier: u64, shift: Shift) -> Int {
  Int((pattern *% multiplier) >> shift)
}

// Writes the code of each row's next field, and passes it. If the field isn't known, the code is
// `odd`, and the cursor stays.
pub simd fn FieldCodes.look_up(self, edit rows: Rows, edit codes: [u8]) {
  require codes.size == rows.cursors.size

  simd.enable_gathers()
  (text, slots, multiplier, shift) = (rows.text, @slots[..], @multiplier, @shift)
  if text.size < 8 { return codes.fill(odd) }
  last_start = text.size - 8
  separators = u64(@separator) * each_byte
  for group in 0..codes.size / lanes {
    edit cursors = rows.cursors[group * lanes..group * lanes + lanes]
    var starts = [0; lanes], patterns = [u64(0); lanes], kept = [u64(0); lanes]
    for k in 0..lanes { starts[k] = min(max(cursors[k], 0), last_start) }
    for k in 0..lanes { patterns[k] = text.load_le64(starts[k]) }
    for k in 0..lanes {
      kept[k] = through_first_zero_byte(patterns[k] ^ separators) & pattern_bits
    }

    for k in 0..lanes { patterns[k] &= kept[k] }

    var homes = [0; lanes], found = [u64(0); lanes], passed = [0; lanes]
    for k in 0..lanes { homes[k] = home(patterns[k], multiplier, shift) }
    for k in 0..lanes { found[k] = slots[homes[k]] }
    for k in 0..lanes {
      // A field that starts in the last few bytes wasn't the one that was loaded.
      is_known = (found[k] & pattern_bits == patterns[k]) & (starts[k] == cursors[k])
      size = Int(((kept[k] & each_byte) *% each_byte) >> 56)
      passed[k] = if is_known { starts[k] + size } else { cursors[k] }
      found[k] = if is_known { found[k] >> 56 } else { odd }
    }

    for k in 0..lanes { cursors[k] = passed[k] }
    edit out = codes[group * lanes..group * lanes + lanes]
    for k in 0..lanes { out[k] = u8.wrap(found[k]) }
  }
}

// Returns a mask of the bytes up to and including the first that's 0, or of all eight.
inline fn through_first_zero_byte(bytes: u64) -> u64 {
  zeros = (bytes -% each_byte) & ~bytes & (0x80 * each_byte)
  zeros ^ (zeros -% 1)
}

test "only a whole field that's known has a code" {
  table = FieldCodes.new(
    [("7.5", 30), ("", 255), ("7.50000", 1)].map(((field, code)) => (field.bytes, u8(code))),
    ',',
  )
  text = concat(["7.5,a\n,a\n7.50,a\n7.50000,a\n7.5\n", [u8(0); 7], ",a\n7.5,abcd\n7.5,a"])
  var rows = Rows.find(text), codes = [u8(0); 8]
  starts = copy rows.cursors
  table.look_up(edit rows, edit codes)
  expect codes == [30, 255, odd, odd, odd, odd, 30, odd]
  expect List.filled_by(8, row => rows.cursors[row] - starts[row]) == [4, 1, 0, 0, 0, 0, 4, 0]
}
