// Tests how many bytes a search examines.

import gapsearch { GapBuffer, Searcher }
import random
import ./helpers { binary_strings, with_gap }
import ./limits { prepare_limit, search_limit }
import ./samples { awkward_sample, costly_sample, fibonacci_word }

// What a search may examine beyond the limit for the bytes that it passes, while it looks ahead of
// a match.
const read_ahead = 4096

// Runs a whole pass in each direction, and returns the larger count.
fn examined_by_pass(searcher: Searcher, buffer: GapBuffer) -> Int {
  var forward = searcher.matches(buffer), backward = searcher.matches_backward(buffer)
  while forward.next() is not none {}
  while backward.next() is not none {}
  max(forward.examined(), backward.examined())
}

fn check_linear(searcher: Searcher, buffer: GapBuffer) {
  expect searcher.examined() <= prepare_limit * searcher.pattern.size
  expect examined_by_pass(searcher, buffer) <= search_limit * buffer.size()
}

test "every short search is linear" {
  buffers = binary_strings(10).map(text => with_gap(text, text.size / 2, [0]))
  for pattern in binary_strings(6) {
    searcher = Searcher(pattern)
    for buffer in buffers { check_linear(searcher, buffer) }
  }
}

test "awkward samples are linear" (seed: u64) {
  var rng = random.new(seed)
  for _ in 0..20 {
    sample = awkward_sample(edit rng, 4000)
    check_linear(Searcher(sample.pattern), with_gap(sample.text, sample.gap, sample.pattern))
  }
}

test "a repeating pattern with one flaw is linear, wherever the flaw is" {
  unit = each("a", "ab", "aab", "abcdefghi").bytes
  size = each(1, 2, 3, 9, 17, 70, 1000)
  text = unit.repeat(20_000 / unit.size)
  buffer = with_gap(text, 10_001, unit)
  for flaw in [0, size / 3, size / 2, size - 1] {
    for byte in "abz".bytes {
      var pattern = text[..size].list()
      pattern[flaw] = byte
      check_linear(Searcher(pattern), buffer)
    }
  }
}

test "runs that each end just short of a match are linear" {
  size = each(2, 3, 10, 100, 1000)
  text = concat(["a".repeat(size - 1), "b"]).repeat(20_000 / size)
  check_linear(Searcher("a".repeat(size).bytes), with_gap(text, 10_001, "a"))
}

test "a Fibonacci word is linear" {
  text = fibonacci_word(20_000)
  check_linear(Searcher(text[..each(5, 54, 55, 986, 987)]), with_gap(text, 10_001, [0]))
}

test "overlapping matches read each byte about once" {
  buffer = with_gap(List.filled(20_000, u8(0)), 10_001, [0])
  expect 20_000 <= examined_by_pass(Searcher(List.filled(1000, u8(0))), buffer) <= 21_000
}

test "a search for one match doesn't read far past it" {
  buffer = with_gap("a needle in hay ".repeat(2000), 16_005, "needle")
  searcher = Searcher("needle".bytes)
  var forward = searcher.matches(buffer, 16_000)
  var backward = searcher.matches_backward(buffer, 16_000)
  expect forward.next() == 16_002 and 6 <= forward.examined() <= 200
  expect backward.next() == 15_986 and 6 <= backward.examined() <= 200
}

test "reaching a match costs in proportion to its distance, and not to the buffer" (seed: u64) {
  var rng = random.new(seed)
  sample = awkward_sample(edit rng, 50_000)
  buffer = with_gap(sample.text, sample.gap, sample.pattern)
  searcher = Searcher(sample.pattern)
  allowance = search_limit * sample.pattern.size + read_ahead
  for _ in 0..10 {
    cursor = rng.below(buffer.size() + 1)
    var forward = searcher.matches(buffer, cursor)
    next = forward.next() else buffer.size()
    expect forward.examined() <= search_limit * (next - cursor) + allowance

    var backward = searcher.matches_backward(buffer, cursor)
    previous = backward.next() else 0
    expect backward.examined() <= search_limit * (cursor - previous) + allowance
  }
}

test "so does reaching one by wrapping around" (seed: u64) {
  var rng = random.new(seed)
  sample = awkward_sample(edit rng, 50_000)
  buffer = with_gap(sample.text, sample.gap, sample.pattern)
  searcher = Searcher(sample.pattern)
  allowance = search_limit * sample.pattern.size + read_ahead

  // Each cursor is just past the last match in its direction.
  size = buffer.size()
  first = searcher.find_next(buffer) else return
  last = searcher.find_previous(buffer) else panic("there's a first match")
  limit = search_limit * (size - last + first) + allowance
  var forward = searcher.wrapping_matches(buffer, last + 1)
  expect forward.next() == first and forward.examined() <= limit

  var backward = searcher.wrapping_matches_backward(buffer, first)
  expect backward.next() == last and backward.examined() <= limit
}

test "preparing counts each of its readings of the pattern" {
  // In each direction, a run takes two scans for the cut, the table, the sieve's segment of up to
  // 64 bytes, and one byte for the cycle. A long one is read once more, for its grams.
  expect Searcher(List.filled(10, u8(0))).examined() == 2 * (2 * 9 + 10 + 10 + 1)
  expect Searcher(List.filled(200, u8(0))).examined() == 2 * (2 * 199 + 200 + 64 + 1) + 200

  // This has no cycle. Its left part is checked too, which is three bytes forwards and one
  // backwards.
  expect Searcher("aaab".bytes).examined() == 2 * (2 * 3 + 4 + 4) + 3 + 1
}

test "bytes that a long pattern lacks are mostly skipped" {
  buffer = with_gap(List.filled(100_000, u8(0)), 50_001, [1])

  // Each of the 100 stretches that the pattern could fill has to be looked at.
  expect examined_by_pass(Searcher("0123456789".repeat(100).bytes), buffer) == 100
}

test "so is most of a text that has all of a long pattern's values" {
  var rng = random.new(1)
  buffer = with_gap(rng.bytes(100_000).map(byte => byte & 1), 50_001, [1])
  expect examined_by_pass(Searcher(rng.bytes(512).map(byte => byte & 1)), buffer) <= 10_000
}

test "large awkward samples are linear" (seed: u64) {
  var rng = random.new(seed)
  sample = awkward_sample(edit rng, 50_000)
  check_linear(Searcher(sample.pattern), with_gap(sample.text, sample.gap, sample.pattern))
}

test "a leap counts a whole sample where it can't rule one out" {
  // Each sample is in the pattern, so the lookup, the sample and the sieve's glance all count.
  buffer = with_gap(List.filled(263, u8(0)), 0, [1])
  pattern = concat([List.filled(100, u8(0)), [1], List.filled(99, u8(0))])
  expect examined_by_pass(Searcher(pattern), buffer) == 1 + 48 + 1 + 2 * 64
}

test "a search that spends nearly all of its credit stays within the limit" {
  sample = costly_sample(2986)
  examined = examined_by_pass(Searcher(sample.pattern), with_gap(sample.text, sample.gap, [0]))
  expect 49 * sample.text.size / 10 <= examined <= search_limit * sample.text.size
}
