// A word as a set of small numbers.

pub const word_size = 64

pub spec fn has_bit(word: u64, bit: Int) -> Bool {
  opaque

  claim if word == 0 { not result }

  0 <= bit < word_size and ((word >> bit) & 1) == 1
}

pub inline fn is_set(word: u64, bit: Int) -> Bool {
  require 0 <= bit < word_size

  claim result == has_bit(word, bit)

  ((word >> bit) & 1) == 1
}

pub inline fn union(one: u64, other: u64) -> u64 {
  claim every bit: Int {
    has_bit(result, bit) == (has_bit(one, bit) or has_bit(other, bit))
  }

  one | other
}

pub inline fn only(at: Int) -> u64 {
  require 0 <= at < word_size

  claim every bit: Int { has_bit(result, bit) == (bit == at) }

  u64(1) << at
}
