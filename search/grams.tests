import random

test "no part of the pattern is ruled out" (seed: u64, extra: u8) {
  var rng = random.new(seed), tally = Tally()
  pattern = rng.bytes(min_pattern_size + Int(extra))
  grams = of(pattern) else panic("the pattern is long enough")
  for at in 0..=pattern.size - sample_size {
    expect not grams.rule_out(Span(pattern[at..at + sample_size]), edit tally)
  }
}

test "nearly all other samples are, even of only 0s and 1s" {
  var rng = random.new(1), tally = Tally(), missed = 0
  grams = of(rng.bytes(4096).map(byte => byte & 1)) else panic("the pattern is long enough")
  for _ in 0..1000 {
    sample = rng.bytes(sample_size).map(byte => byte & 1)
    missed += Int(not grams.rule_out(Span(sample), edit tally))
  }

  expect missed <= 10
}

test "a look counts the words up to the first gram that the pattern lacks" {
  grams = of(List.filled(min_pattern_size, u8(0))) else panic("the pattern is long enough")
  (flaw, expected) = each((0, 16), (15, 16), (16, 24), (47, 48), (48, 48))
  sample = List.filled_by(sample_size, at => u8(at == flaw))
  var tally = Tally()
  expect grams.rule_out(Span(sample), edit tally) == (flaw < sample_size)
  expect tally.examined == expected
}
