// Keys that are written out, for the tests of the histograms.
import ./order { Keyed, Order }

pub data KeyTable { keys: List<List<Int>>, words: Size }

pub KeyTable is Keyed {
  spec fn order(self) -> Order { Order { merits: [], keys: @keys, words: @words } }
  fn word_count(self) -> Size { @words }
  fn key(self, member: u32, word: Size) -> Int { @keys[member][word] }
}
