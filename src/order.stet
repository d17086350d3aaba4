// An order of merit, as the histograms and their proofs see it.

// Where a histogram gets the later words of the keys, when the first doesn't settle the order.
pub trait Keyed {
  spec order(self) -> Order

  word_count(self) -> Size
    claim result == @order().words

  key(self, member: u32, word: Size) -> Int
    claim result == @order().key(member, word)
}

// The *members* are numbered from 0, and are candidates or the cells of a grid. Each has a merit,
// which is higher for one who is ahead, and a key of several words that the code goes by.
pub spec data Order { merits: List<Int>, keys: List<List<Int>>, words: Int }

pub spec fn Order.size(self) -> Int { @merits.size }
pub spec fn Order.merit(self, member: Int) -> Int { @merits.get(member) else 0 }

pub spec fn Order.key(self, member: Int, word: Int) -> Int {
  if @keys.get(member) is some(key) { key.get(word) else 0 } else { 0 }
}

pub spec fn Order.agree_before(self, word: Int, a: Int, b: Int) -> Bool {
  every earlier in 0..word { @key(a, earlier) == @key(b, earlier) }
}

// The first word that differs decides, and if none does, it's a full tie.
pub spec fn Order.is_keyed(self) -> Bool {
  opaque

  @words >= 1 and every a in 0..@size() {
    every b in 0..@size() { @keys_decide(a, b) }
  }
}

pub spec fn Order.keys_decide(self, a: Int, b: Int) -> Bool {
  (not @agree_before(@words, a, b) or @merit(a) == @merit(b)) and every word in 0..@words {
    @key(a, word) >= 0
      and if @agree_before(word, a, b) and @key(a, word) > @key(b, word) { @merit(a) > @merit(b) }
  }
}

pub proof fn Order.compare(self, word: Int, a: Int, b: Int) {
  require @is_keyed(), 0 <= word < @words, 0 <= a < @size(), 0 <= b < @size()
  require @agree_before(word, a, b)
  claim @key(a, word) >= 0
  claim if @key(a, word) > @key(b, word) { @merit(a) > @merit(b) }
  claim if @key(a, word) < @key(b, word) { @merit(a) < @merit(b) }
  claim if @key(a, word) == @key(b, word) and word + 1 == @words { @merit(a) == @merit(b) }
}
