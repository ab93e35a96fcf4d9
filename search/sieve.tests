import random

// Sifts once from the first window, and returns the result with the bytes examined.
fn sift_text(pattern: [u8], direction: Direction, text: [u8], limits: Limits) -> (Sifted, Int) {
  sieve = Sieve(pattern, direction, pattern.size / 2)
  var sifted = Sifted { candidates: [u64.max_value(); max_blocks] }, tally = Tally()
  run = Span(text).rest(direction, sieve.start)
  sieve.sift(direction, run, 0, limits, edit sifted, edit tally)
  (sifted, tally.examined)
}

test "every match passes, nothing else passes if it's exact, and it keeps to its limits" (
  seed: u64,
) {
  var rng = random.new(seed)
  direction = each(Direction.all)
  value_count = 1 + rng.below(20)
  unit = List.filled_by(1 + rng.below(100), _ => u8(rng.below(value_count)))
  var text = List.filled_by(3000, i => unit[i % unit.size])
  for _ in 0..rng.below(30) { text[rng.below(text.size)] = u8(rng.below(value_count)) }
  pattern = text[rng.below(2000)..][..1 + rng.below(100)]

  limits = Limits {
    windows: 64 + rng.below(2800),
    reach: rng.below(3000),
    credit: 128 + rng.below(10_000),
  }

  (sifted, examined) = sift_text(pattern, direction, text, limits)
  expect sifted.end <= limits.windows and examined <= 2 * sifted.start + limits.credit
  for window in 0..sifted.end {
    is_match = direction.part(text, window, pattern.size) == pattern
    has_passed = window >= sifted.start and sifted.next_candidate(window) == window
    expect has_passed == is_match or (has_passed and not sifted.is_exact)
  }
}

fn sift_repeats(pattern: [u8]) -> (Bool, Int) {
  limits = Limits { windows: 640, reach: 640, credit: 10_000 }
  (sifted, examined) = sift_text(pattern, :forward, pattern.repeat(800), limits)
  (sifted.is_exact, examined)
}

test "planes are exact for up to 64 bytes with up to 16 values, at a reading for each four" {
  expect sift_repeats("abcd") == (true, 128 + 704)
  expect sift_repeats("0123456789abcdef".repeat(4)) == (true, 128 + 4 * 704)
  expect sift_repeats("0123456789abcdefg") == (false, 128 + 2 * 704)
  expect sift_repeats("a".repeat(65)) == (false, 128 + 704)
}

test "the rarest values that aren't filler are tested first" {
  sieve = Sieve([0x00, 7, 7, 7, 5, 0xff, 6, 6], :forward, 0)
  expect sieve.probes == [Probe { offset: 4, value: 5 }, Probe { offset: 7, value: 6 }]
  expect sieve.slots[..5].map(slot => slot.value) == [5, 6, 7, 0x00, 0xff]
}
