// What's written for the candidates of one block, in one combination.
import ./combination { Combination }
import ./digits
import ./rules { rank }
import ./sheet { Sheet }

// `ranked` has a bit for each row that isn't excluded, and the other lists have an item for each of
// those. The totals are packed.
pub data Results {
  ranked: List<u64>,
  totals: List<u64>,
  national: List<u32>,
  provincial: List<u32>,
}

pub spec fn Results.are_right(self, sheet: Sheet, combination: Combination, at: Int) -> Bool {
  block = sheet.blocks.get(at) else return false
  (field, own) = (rules.field(sheet, combination), rules.field_in_block(sheet, combination, at))
  @ranked.size == block.size.ceil_div(64)
    and (every group, bits in @ranked {
      every k in 0..64 {
        has_bit(bits, k)
          == (group * 64 + k < block.size and combination.total.covers(block, group * 64 + k))
      }
    })
    and @totals.size == own.size
    and @national.size == own.size
    and @provincial.size == own.size
    and every position, mine in own {
      digits.is_packed(@totals[position], combination.total.exact(mine))
        and @national[position] == rank(mine, field, combination)
        and @provincial[position]
          == rank(mine, rules.from_province(sheet.province_of(mine), field, sheet), combination)
    }
}
