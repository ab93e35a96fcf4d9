import random

test "no part of the pattern is ruled out" (seed: u64, extra: u8) {
  var rng = random.new(seed), examined = 0
  pattern = rng.bytes(min_pattern_size + Int(extra))
  grams = of(pattern) else panic("the pattern is long enough")
  for at in 0..=pattern.size - sample_size {
    expect not grams.rule_out(pattern[at..at + sample_size], edit examined)
  }
}

test "nearly all other samples are, even of only 0s and 1s" {
  var rng = random.new(1), examined = 0, missed = 0
  grams = of(rng.bytes(4096).map(byte => byte & 1)) else panic("the pattern is long enough")
  for _ in 0..1000 {
    missed += Int(not grams.rule_out(rng.bytes(sample_size).map(byte => byte & 1), edit examined))
  }

  expect missed <= 10
}
