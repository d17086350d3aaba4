// A list of national and provincial ranks. Each pair takes only as many bytes as the largest need.

pub type RankPairs {
  pub readonly size: Size,
  bytes: List<u8>,
  width: Width,
  national_bits: Bits,
  provincial_bits: Bits,
}
  claim @bytes.size == @size * @width + 8 and @national_bits + @provincial_bits <= 8 * @width

type Width = Size where 1 <= it <= 8
type Bits = Int where 0 <= it <= 32

pub fn RankPairs.new(size: Size, largest_province: u32) -> RankPairs {
  claim result.size == size

  (national_bits, provincial_bits) = (size.bit_width(), largest_province.bit_width())
  width = max((national_bits + provincial_bits).ceil_div(8), 1)
  RankPairs {
    size,
    bytes: List.filled(size * width + 8, u8(0)),
    width,
    national_bits,
    provincial_bits,
  }
}

pub spec fn RankPairs.pair(self, at: Int) -> (Int, Int) {
  opaque

  if not (0 <= at < @size) { return (0, 0) }
  bits = eight_bytes_at(@bytes, at * @width) & mask_of(@width)
  (Int(low_bits(bits, @national_bits)), Int(low_bits(bits >> @national_bits, @provincial_bits)))
}

pub inline fn RankPairs.put(edit self, at: u32, national: u32, provincial: u32) {
  require at < @size, u64(national) >> @national_bits == 0, u64(provincial) >> @provincial_bits == 0
  claim @pair(at) == (Int(national), Int(provincial))
  claim every other in 0..@size { other == at or @pair(other) == (old self).pair(other) }

  bits = u64(national) | (u64(provincial) << @national_bits)
  proof packing_reads_back(national, provincial, @national_bits, @provincial_bits, @width)
  store(edit @bytes, at * @width, @width, bits)
  prove every other in 0..@size { other == at or @pair(other) == (old self).pair(other) } by {
    same_bytes_read_alike(@bytes, old @bytes, other * @width, @width)
  }
}

pub inline fn RankPairs.get(self, at: Size) -> (u32, u32) {
  require at < @size
  claim (Int(result.0), Int(result.1)) == @pair(at)

  bits = @bytes.load_le64(at * @width) & mask_of(@width)
  (low_bits(bits, @national_bits), low_bits(bits >> @national_bits, @provincial_bits))
}

pub inline fn RankPairs.prefetch(self, at: u32) { @bytes.prefetch(at * @width) }

inline fn low_bits(bits: u64, count: Bits) -> u32 { u32(bits & ((u64(1) << count) - 1)) }
inline fn mask_of(width: Width) -> u64 { u64.max_value() >> (64 - 8 * width) }

spec fn eight_bytes_at(bytes: [u8], at: Int) -> u64 {
  if 0 <= at <= bytes.size - 8 { u64(little_endian(bytes[at..at + 8])) } else { 0 }
}

// Writes a number of `width` bytes with one store.
inline fn store(edit bytes: [u8], at: Size, width: Width, bits: u64) {
  proved require bits & mask_of(width) == bits
  claim eight_bytes_at(bytes, at) & mask_of(width) == bits
  claim every other in 0..bytes.size {
    at <= other < at + width or bytes[other] == (old bytes)[other]
  }

  was = bytes.load_le64(at)
  now = (was & ~mask_of(width)) | bits
  prove every k in 0..8 {
    k < width or (now >> (8 * k)) & 0xff == (was >> (8 * k)) & 0xff
  } by bits

  bytes.store_le64(at, now)
}

proof fn packing_reads_back(
  national: u32,
  provincial: u32,
  national_bits: Bits,
  provincial_bits: Bits,
  width: Width,
) {
  require u64(national) >> national_bits == 0, u64(provincial) >> provincial_bits == 0
  require national_bits + provincial_bits <= 8 * width

  spec bits = u64(national) | (u64(provincial) <<% national_bits)
  claim bits & mask_of(width) == bits
  claim low_bits(bits, national_bits) == national
  claim low_bits(bits >> national_bits, provincial_bits) == provincial
}

proof fn same_bytes_read_alike(a: [u8], b: [u8], at: Int, width: Width) {
  require a.size == b.size, 0 <= at <= a.size - 8
  claim if every each in at..at + width { a[each] == b[each] } {
    eight_bytes_at(a, at) & mask_of(width) == eight_bytes_at(b, at) & mask_of(width)
  }
}
