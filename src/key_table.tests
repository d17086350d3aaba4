// Keys that are written out, for the tests of the histograms.
import ./order { Keyed, Order }

pub data KeyTable { keys: List<List<Int>>, words: Size }

pub KeyTable is Keyed {
  spec fn order(self) -> Order {
    Order { merits: @keys.map(key => merit_of(key)), keys: @keys, words: @words }
  }

  fn word_count(self) -> Size { @words }
  fn key(self, member: u32, word: Size) -> Int { @keys[member][word] }
}

// The words are the digits of one large number.
spec fn merit_of(key: [Int]) -> Int {
  last = key.last() else return 0
  merit_of(key[..key.size - 1]) * (1 << 63) + last
}
