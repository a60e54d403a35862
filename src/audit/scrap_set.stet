// A set with a bit for each scrap.
import ../sheet/sheet { Scrap }

pub type ScrapSet { words: List<u64> }

// It has room for the scraps below `limit`.
pub fn ScrapSet.new(limit: Size) -> ScrapSet {
  claim every scrap: Int { not result.holds(scrap) }

  ScrapSet { words: List.filled(limit.ceil_div(64), u64(0)) }
}

pub spec fn ScrapSet.holds(self, scrap: Int) -> Bool {
  opaque
  0 <= scrap and scrap / 64 < @words.size and has_bit(@words[scrap / 64], scrap % 64)
}

type Bit = Int where 0 <= it < 64

inline fn has_bit(word: u64, bit: Bit) -> Bool { (word >> bit) & 1 == 1 }

inline fn with_bit(word: u64, bit: Bit) -> u64 {
  claim every other in 0..64 {
    has_bit(result, other) == (has_bit(word, other) or other == bit)
  }

  word | (u64(1) << bit)
}

inline fn with_bits(word: u64, more: u64) -> u64 {
  claim every bit in 0..64 {
    has_bit(result, bit) == (has_bit(word, bit) or has_bit(more, bit))
  }

  word | more
}

inline fn is_full(word: u64) -> Bool {
  claim if result {
    every bit in 0..64 { has_bit(word, bit) }
  }

  word == u64.max_value()
}

pub inline fn ScrapSet.add(edit self, scrap: Scrap) {
  claim every other: Int { @holds(other) == ((old self).holds(other) or other == scrap) }

  @words[scrap / 64] = with_bit(@words[scrap / 64], scrap % 64)
}

pub fn ScrapSet.add_all(edit self, more: ScrapSet) {
  require more.words.size == @words.size
  claim every scrap: Int {
    @holds(scrap) == ((old self).holds(scrap) or more.holds(scrap))
  }

  for index, word in more.words { @words[index] = with_bits(@words[index], word) }
}

pub fn ScrapSet.has(self, scrap: Scrap) -> Bool {
  claim result == @holds(scrap)

  has_bit(@words[scrap / 64], scrap % 64)
}

pub fn ScrapSet.has_all(self, first: Scrap, count: Size) -> Bool {
  claim result == every scrap in first..first + count { @holds(scrap) }

  var next = Int(first)
  while next < first + count {
    if not @has(u32(next)) { return false }
    next += if is_full(@words[next / 64]) { 64 - next % 64 } else { 1 }
  }

  true
}
