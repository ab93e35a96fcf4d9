// A gram is 16 bytes in a row. If the text has one that the pattern lacks, no window that covers it
// can match. So a long pattern can leap over nearly its own length after one look at the text, even
// if it has every byte value, which defeats the bad-byte table.

import ./direction { is_word_at, word_size }
import ./span { Span, Tally }

const gram_size = 2 * word_size

// One look takes in this many bytes. It tries several grams, since the set has false positives.
pub const sample_size = 48

// A shorter pattern's leaps would touch nearly every cache line, and be no faster than the sieve.
pub const min_pattern_size = 200

const hash_bits = 14
const word_count = (1 << hash_bits) / 64

type Hash = Int where 0 <= it < 1 << hash_bits

// A bit for the hash of each of the pattern's grams. It serves both directions.
pub type Grams { words: [u64; word_count], pub readonly pattern: ProofOnly<List<u8>> }
  claim has_grams(@words, @pattern, @pattern.size)

// The set has each gram in the pattern's first `size` bytes.
spec fn has_grams(words: [u64; word_count], pattern: [u8], size: Int) -> Bool {
  size <= pattern.size and every at in 0..=size - gram_size {
    has_hash(words, hash(word_at(pattern, at), word_at(pattern, at + word_size)))
  }
}

spec fn has_hash(words: [u64; word_count], bit: Int) -> Bool {
  0 <= bit < 64 * word_count and has_bit(words[bit / 64], bit % 64)
}

// The eight bytes from a position on, with zeros for any that are outside.
spec fn word_at(bytes: [u8], at: Int) -> u64 {
  opaque

  var word: u64 = 0
  for k in 0..word_size {
    if 0 <= at + k < bytes.size { word |= u64(bytes[at + k]) << (8 * k) }
  }

  word
}

// Returns none if the pattern is too short to leap. Otherwise it reads each byte once.
pub fn of(pattern: [u8]) -> Grams? {
  claim if result is some(grams) { grams.pattern == pattern }
  claim (result is none) == (pattern.size < min_pattern_size)

  if pattern.size < min_pattern_size { return none }

  var words = [u64(0); word_count], low: u64 = 0, high: u64 = 0
  for at, byte in pattern {
    invariant low == word_at(pattern, at - gram_size) and high == word_at(pattern, at - word_size)
    invariant has_grams(words, pattern, at)

    proof words_roll(pattern, at)
    (low, high) = ((low >> 8) | (high <<% 56), (high >> 8) | (u64(byte) << 56))
    if at + 1 < gram_size { continue }
    add_hash(edit words, hash(low, high))
  }

  Grams { words, pattern: proof_only(pattern) }
}

inline fn add_hash(edit words: [u64; word_count], bit: Hash) {
  claim every other in 0..64 * word_count {
    has_hash(words, other) == (other == bit or has_hash(old words, other))
  }

  words[bit / 64] |= u64(1) << (bit % 64)
}

// Returns true only if the sample is nowhere in the pattern.
pub inline fn Grams.rule_out(self, sample: Span, edit tally: Tally) -> Bool {
  require sample.size() == sample_size
  spec bytes = sample.view(:forward)
  claim if result {
    every at in 0..@pattern.size { not appears_at(@pattern, bytes, at) }
  }

  claim old tally.examined <= tally.examined <= old tally.examined + sample_size

  var low = sample.word(:forward, 0, edit tally)
  for at in word_size..sample_size by word_size {
    high = sample.word(:forward, at, edit tally)
    bit = hash(low, high)
    if (@words[bit / 64] >> (bit % 64)) & 1 == 0 {
      prove every place in 0..@pattern.size { not appears_at(@pattern, bytes, place) } by {
        same_word(@pattern, bytes, place, at - word_size, low)
        same_word(@pattern, bytes, place, at, high)
      }

      return true
    }

    low = high
  }

  false
}

inline fn hash(low: u64, high: u64) -> Hash {
  Int((low *% 0x9e37_79b9_7f4a_7c15 +% high *% 0xc2b2_ae3d_27d4_eb4f) >> (64 - hash_bits))
}

proof fn words_roll(bytes: [u8], at: Int) {
  require 0 <= at < bytes.size

  spec (low, high) = (word_at(bytes, at - gram_size), word_at(bytes, at - word_size))
  claim word_at(bytes, at + 1 - gram_size) == (low >> 8) | (high <<% 56)
  claim word_at(bytes, at + 1 - word_size) == (high >> 8) | (u64(bytes[at]) << 56)
}

proof fn same_word(pattern: [u8], sample: [u8], place: Int, at: Int, word: u64) {
  require is_word_at(word, sample, at)
  claim if appears_at(pattern, sample, place) { word == word_at(pattern, place + at) }
}
