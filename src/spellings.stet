// A column has few different fields, so they're looked up by their bytes, and not parsed.
import ./marking { odd }

// A *word* is the bytes of a field and its separator. A slot has a word, and a code in its top
// byte.
const max_word_bytes = 7

// No word has two separators.
const empty_slot: u64 = ',' * 0x101

const slots_per_word = 16
const multipliers_to_try = 32

type Shift = Int where 0 <= it < 64

// Of two words that hash to the same slot, only the first is kept.
pub type Spellings { slots: List<u64>, multiplier: u64, shift: Shift }

// Takes the fields with their separators, and their codes, with the most common first.
pub fn Spellings.new(known: [(List<u8>, u8)]) -> Spellings {
  entries = known
    .filter(((field, _)) => field.size <= max_word_bytes)
    .map(((field, code)) => { field.load_le64_padded() | (u64(code) << 56) })

  bits = max(entries.size * slots_per_word, 1).bit_width()
  var (best, fewest_lost) = Spellings.fill(entries, bits, 0x9e37_79b9_7f4a_7c15)
  var multiplier = best.multiplier
  for _ in 1..multipliers_to_try {
    if fewest_lost == 0 { break }
    multiplier = multiplier *% 0xd134_2543_de82_ef95
    (other, lost) = Spellings.fill(entries, bits, multiplier)
    if lost < fewest_lost { (best, fewest_lost) = (other, lost) }
  }

  best
}

// Also returns how many entries were lost.
fn Spellings.fill(entries: [u64], bits: Int, multiplier: u64) -> (Spellings, Int) {
  var table = Spellings { slots: List.filled(1 << bits, empty_slot), multiplier, shift: 64 - bits }
  var lost = 0
  for entry in entries {
    at = table.slot_of(entry <<% 8 >> 8)
    if table.slots[at] == empty_slot { table.slots[at] = entry } else { lost += 1 }
  }

  (table, lost)
}

inline fn Spellings.slot_of(self, word: u64) -> Int { Int.wrap((word *% @multiplier) >> @shift) }

// Writes the codes of every `stride`th field, or `odd` for one that isn't known.
pub simd fn Spellings.look_up(self, text: [u8], starts: [u32], stride: Size, edit codes: [u8]) {
  var field: Size = 0
  for edit code in codes {
    bounds = starts[field..field + 2]
    field += stride
    if bounds[0] > text.size - 8 {
      code = odd
      continue
    }

    // A longer field is cut off before its separator, so it matches no word.
    size = min(bounds[1] -% bounds[0], max_word_bytes)
    word = text.load_le64(bounds[0]) & ((u64(1) << (8 * size)) - 1)
    slot = @slots[@slot_of(word)]
    code = if (slot ^ word) <<% 8 == 0 { u8(slot >> 56) } else { odd }
  }
}

test "only a whole field that's known has a code" {
  table = Spellings.new([(concat(["7.5,"]), 30), (concat([","]), 255), (concat(["7.50000,"]), 1)])
  text = concat(["7.5,,7.50,7.50000,", [u8(0); 7], ",7.5,padding."])
  var codes = [u8(0); 6]
  table.look_up(text, [0, 4, 5, 10, 18, 26, 30], 1, edit codes)
  expect codes == [30, 255, odd, odd, odd, 30]
}
