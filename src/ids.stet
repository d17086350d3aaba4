// The ids of a run of candidates. They're usually consecutive numbers, and then take no room.

pub type Ids = counted(Counted) | spelled(Spelled)

// Numbers from `first` up, with leading zeros to make up the width.
pub data Counted { first: Size, size: Size, width: Size }

// Any number of this many digits is a Size.
pub const max_counted_width = 16

pub inline fn Ids.size(self) -> Size {
  match self {
    :counted(counted) => counted.size
    :spelled(spelled) => spelled.size
  }
}

pub fn Ids.text(self, row: Size) -> List<u8> {
  match self {
    :counted(counted) => (counted.first + row).zero_pad(counted.width).into_bytes()
    :spelled(spelled) => spelled.at(row).list()
  }
}

pub fn Ids.spell(self) -> Spelled {
  counted = match self {
    :counted(counted) => counted
    :spelled(spelled) => return spelled
  }

  var id = @text(0), text = List<u8>()
  text.reserve_exact(counted.size * id.size)
  for _ in 0..counted.size {
    text.extend(id)
    for edit digit in reverse id {
      digit = if digit == '9' { '0' } else { digit + 1 }
      if digit != '0' { break }
    }
  }

  Spelled { size: counted.size, text, width: id.size }
}

// Shorter ids come first, so numbers ascend with or without leading zeros.
pub inline fn precedes(a: [u8], b: [u8]) -> Bool {
  if a.size != b.size { return a.size < b.size }
  if a.size >= 8 and a.load_be64(0) != b.load_be64(0) { return a.load_be64(0) < b.load_be64(0) }
  a.less(b)
}

pub fn Ids.ascend(self) -> Bool {
  :spelled(spelled) = self else return true
  for row in 1..spelled.size {
    if not precedes(spelled.at(row - 1), spelled.at(row)) { return false }
  }

  true
}

// The ids have to ascend.
pub fn Ids.find(self, id: [u8]) -> Size? {
  match self {
    :counted(counted) => {
      row = (try id.parse_digits(10)) - counted.first
      if id.size == counted.width and 0 <= row < counted.size { row } else { none }
    }
    :spelled(spelled) => {
      row = spelled.size.partition_point(at => precedes(spelled.at(at), id))
      if row < spelled.size and spelled.at(row) == id { row } else { none }
    }
  }
}

// Ids that are packed end to end. `starts` is empty if they all have the same width.
pub type Spelled {
  pub readonly size: Size = 0,
  text: List<u8> = [],
  width: Size = 0,
  starts: List<u32> = [],
}

pub fn Spelled.new() -> Spelled { Spelled {} }

pub fn Spelled.push(edit self, id: [u8]) {
  if @size == 0 { @width = id.size }
  if @starts.is_empty() and id.size != @width {
    @starts = List.filled_by(@size, at => u32(at * @width))
  }

  if not @starts.is_empty() { @starts.push(u32(@text.size)) }
  @text.extend(id)
  @size += 1
}

pub inline fn Spelled.at(self, row: Size) -> [u8] {
  if @starts.is_empty() { return @text.chunk(row, @width) }
  @text[@starts[row]..if row + 1 < @size { @starts[row + 1] } else { @text.size }]
}
