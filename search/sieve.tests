import random

// The windows of the first `count` blocks that pass.
fn passing(sieve: Sieve, direction: Direction, text: [u8], count: BlockCount) -> List<Int> {
  var sifted = Sifted { end: count * block_size }, examined = 0, windows = List<Int>()
  run = direction.rest(text, sieve.start)
  sifted.blocks = sieve.sift(direction, run, count, edit sifted.candidates, edit examined)
  for window in 0..sifted.end {
    if sifted.next_candidate(window) == window { windows.push(window) }
  }

  windows
}

test "every match passes, and nothing else passes an exact sieve" (seed: u64) {
  var rng = random.new(seed)
  direction = each(Direction.all)
  value_count = 1 + rng.below(12)
  unit = List.filled_by(1 + rng.below(100), _ => u8(rng.below(value_count)))
  count = 1 + rng.below(max_blocks)
  var text = List.filled_by((count + 3) * block_size, i => unit[i % unit.size])
  for _ in 0..count { text[rng.below(text.size)] = u8(rng.below(value_count)) }
  pattern = text[rng.below(100)..][..1 + rng.below(100)]

  sieve = Sieve(pattern, direction, rng.below(pattern.size))
  passed = passing(sieve, direction, text, count)
  matches = List
    .filled_by(count * block_size, i => i)
    .filter(window => direction.part(text, window, pattern.size) == pattern)
  expect if sieve.is_exact { passed == matches } else { Set.of(passed).has_all(Set.of(matches)) }
}

test "a sieve is exact for up to 64 bytes with up to eight values" {
  expect Sieve("abcdefgh".repeat(8), :forward, 7).is_exact
  expect not Sieve("abcdefghi", :forward, 8).is_exact
  expect not Sieve("a".repeat(65), :forward, 0).is_exact
}

test "the rarest values that aren't filler are tested first" {
  expect Sieve([0x00, 7, 7, 7, 5, 0xff, 6, 6], :forward, 0).values[..5] == [5, 6, 7, 0x00, 0xff]
}
