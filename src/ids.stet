// The ids of a run of candidates, packed end to end.

// `starts` is empty if every id has the same width, as is usual.
pub type Ids {
  pub readonly size: Size = 0,
  text: List<u8> = [],
  width: Size = 0,
  starts: List<u32> = [],
}

pub fn Ids.new() -> Ids { Ids {} }

// The text is `size` ids of the same width.
pub fn Ids.of_width(width: Size, size: Size, take text: List<u8>) -> Ids {
  require text.size == width * size

  Ids { size, text, width }
}

pub fn Ids.push(edit self, id: [u8]) {
  if @size == 0 { @width = id.size }
  if @starts.is_empty() and id.size != @width {
    @starts = List.filled_by(@size, at => u32(at * @width))
  }

  if not @starts.is_empty() { @starts.push(u32(@text.size)) }
  @text.extend(id)
  @size += 1
}

pub inline fn Ids.at(self, row: Size) -> [u8] {
  if @starts.is_empty() { return @text.chunk(row, @width) }
  @text[@starts[row]..if row + 1 < @size { @starts[row + 1] } else { @text.size }]
}

// Shorter ids come first, so numbers ascend with or without leading zeros.
pub inline fn precedes(a: [u8], b: [u8]) -> Bool {
  if a.size != b.size { return a.size < b.size }
  if a.size >= 8 and a.load_be64(0) != b.load_be64(0) { return a.load_be64(0) < b.load_be64(0) }
  a.less(b)
}

pub fn Ids.ascend(self) -> Bool {
  for row in 1..@size {
    if not precedes(@at(row - 1), @at(row)) { return false }
  }

  true
}

test "ids read back as they were pushed" (all: List<List<u8>>) {
  var ids = Ids.new()
  for id in all { ids.push(id) }
  expect List.filled_by(ids.size, row => ids.at(row).list()) == all
}

test "ids are ordered by their sizes and then their bytes" (a: List<u8>, b: List<u8>, same: u8) {
  prefix = List.filled(same % 10, u8('0'))
  expect precedes(prefix + a, prefix + b) == ((a.size, a) < (b.size, b))
}
