// A gram is 16 bytes in a row. If the text has one that the pattern lacks, no window that covers it
// can match. So a long pattern can leap over nearly its own length after one look at the text, even
// if it has every byte value, which defeats the bad-byte table.

import ./direction { word_size }
import ./span { Span, Tally }

const gram_size = 2 * word_size

// One look takes in this many bytes. It tries several grams, since the set has false positives.
pub const sample_size = 48

// A shorter pattern's leaps would touch nearly every cache line, and be no faster than the sieve.
pub const min_pattern_size = 200

const hash_bits = 14

// A bit for the hash of each of the pattern's grams. It serves both directions.
pub type Grams { words: [u64; (1 << hash_bits) / 64] }

// Returns none if the pattern is too short to leap. Otherwise it reads each byte once.
pub fn of(pattern: [u8]) -> Grams? {
  if pattern.size < min_pattern_size { return none }

  var grams = Grams { words: [0; (1 << hash_bits) / 64] }, low: u64 = 0, high: u64 = 0
  for at, byte in pattern {
    (low, high) = ((low >> 8) | (high <<% 56), (high >> 8) | (u64(byte) << 56))
    if at + 1 < gram_size { continue }
    bit = hash(low, high)
    grams.words[bit / 64] |= u64(1) << (bit % 64)
  }

  grams
}

// Returns true only if the sample is nowhere in the pattern.
pub inline fn Grams.rule_out(self, sample: Span, edit tally: Tally) -> Bool {
  require sample.size() == sample_size

  var low = sample.word(:forward, 0, edit tally)
  for at in word_size..sample_size by word_size {
    high = sample.word(:forward, at, edit tally)
    bit = hash(low, high)
    if (@words[bit / 64] >> (bit % 64)) & 1 == 0 { return true }
    low = high
  }

  false
}

inline fn hash(low: u64, high: u64) -> Int {
  Int((low *% 0x9e37_79b9_7f4a_7c15 +% high *% 0xc2b2_ae3d_27d4_eb4f) >> (64 - hash_bits))
}
