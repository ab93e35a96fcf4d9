import gapsearch { GapBuffer, Searcher }
import random
import ./helpers { binary_strings, plain_matches, with_gap }
import ./samples { awkward_sample }

test "matches may overlap and straddle the gap" {
  buffer = with_gap("abababa-aba", each(0..=11), "aba")
  searcher = Searcher("aba".bytes)
  expect searcher.matches(buffer).list() == [0, 2, 4, 8]
  expect searcher.find_next(buffer) == 0 and searcher.find_next(buffer, 5) == 8
  expect searcher.find_next(buffer, 9) is none
}

test "the previous match starts before the cursor, and may reach past it" {
  buffer = with_gap("abababa-aba", each(0..=11), "aba")
  searcher = Searcher("aba".bytes)
  expect searcher.matches_backward(buffer).list() == [8, 4, 2, 0]
  expect searcher.find_previous(buffer) == 8
  expect searcher.find_previous(buffer, 5) == 4 and searcher.find_previous(buffer, 4) == 2
  expect searcher.find_previous(buffer, 0) is none
}

test "deleted bytes aren't found" {
  var buffer = GapBuffer("a secret b".bytes)
  buffer.delete(2, 7)
  expect Searcher("secret".bytes).find_next(buffer) is none
  expect Searcher("a b".bytes).find_next(buffer) == 0
}

test "an empty pattern matches at every position" {
  searcher = Searcher([])
  expect searcher.matches(with_gap("abc", 1, "x")).list() == [0, 1, 2, 3]
  expect searcher.matches_backward(with_gap("abc", 1, "x")).list() == [3, 2, 1, 0]
  expect searcher.matches(GapBuffer()).list() == [0]

  text = List.filled(5000, u8(0))
  check_searches(searcher, with_gap(text, 100, "x"), plain_matches(text, []), 2049)
}

test "a search may start outside the buffer" {
  buffer = with_gap("abab", 1, "ab")
  searcher = Searcher("ab".bytes)
  expect searcher.find_next(buffer, Int.min_value()) == 0
  expect searcher.find_next(buffer, Int.max_value()) is none
  expect searcher.find_previous(buffer, Int.min_value()) is none
  expect searcher.find_previous(buffer, Int.max_value()) == 2
}

test "a search that has ended stays ended" {
  buffer = with_gap("aaa", 1, "aa")
  searcher = Searcher("aa".bytes)
  var found = searcher.matches(buffer)
  expect [found.next(), found.next(), found.next(), found.next()] == [0, 1, none, none]
}

test "a search leaves the bytes and the gap as they were" {
  buffer = with_gap("abababa", 3, "ab")
  expect Searcher("aba".bytes).matches(buffer).count() == 3
  expect Searcher("aba".bytes).matches_backward(buffer).count() == 3
  expect buffer.before_gap() == "aba" and buffer.after_gap() == "baba"
}

test "a searcher can be kept across edits" {
  var buffer = with_gap("ab-ab", each(0..=5), "ab")
  searcher = Searcher("ab".bytes)
  expect searcher.matches(buffer).list() == [0, 3]
  buffer.insert(2, "ab")
  expect searcher.matches(buffer).list() == [0, 2, 5]
  buffer.overwrite(3, "x")
  expect searcher.matches(buffer).list() == [0, 5]
  buffer.delete(3, 2)
  expect buffer.list() == "abaab" and searcher.matches(buffer).list() == [0, 3]
}

test "two passes of one searcher can take turns" {
  buffer = with_gap("aaaa", each(0..=4), "aa")
  searcher = Searcher("aa".bytes)
  var forward = searcher.matches(buffer), backward = searcher.matches_backward(buffer)
  expect forward.next() == 0 and backward.next() == 2
  expect forward.next() == 1 and backward.next() == 1
  expect forward.next() == 2 and backward.next() == 0
  expect forward.next() is none and backward.next() is none
}

// Compares each kind of search from a cursor with the plain one's matches.
fn check_searches(searcher: Searcher, buffer: GapBuffer, expected: [Int], cursor: Int) {
  later = expected.filter(at => at >= cursor)
  expect searcher.matches(buffer).list() == expected
  expect searcher.matches(buffer, cursor).list() == later
  expect searcher.find_next(buffer, cursor) == later.first()

  earlier = expected.filter(at => at < cursor).reversed()
  expect searcher.matches_backward(buffer).list() == expected.reversed()
  expect searcher.matches_backward(buffer, cursor).list() == earlier
  expect searcher.find_previous(buffer, cursor) == earlier.first()
}

test "every short text, pattern and gap agrees with a plain search" {
  texts = binary_strings(8)
  for pattern in binary_strings(5) {
    searcher = Searcher(pattern)
    for text in texts {
      expected = plain_matches(text, pattern)
      for gap in 0..=text.size {
        check_searches(searcher, with_gap(text, gap, pattern), expected, text.size - gap)
      }
    }
  }
}

test "any bytes and cursor agree with a plain search" (
  before: List<u8>,
  after: List<u8>,
  pattern: List<u8>,
  cursor: Int,
) {
  text = concat([before, pattern, after, pattern])
  buffer = with_gap(text, before.size + pattern.size / 2, pattern)
  check_searches(Searcher(pattern), buffer, plain_matches(text, pattern), cursor)
}

test "awkward samples agree with a plain search" (seed: u64) {
  var rng = random.new(seed)
  for _ in 0..20 {
    sample = awkward_sample(edit rng, 1500)
    buffer = with_gap(sample.text, sample.gap, sample.pattern)
    cursor = rng.below(sample.text.size + 3) - 1
    check_searches(
      Searcher(sample.pattern),
      buffer,
      plain_matches(sample.text, sample.pattern),
      cursor,
    )
  }
}

test "a lone match is found at each place around the gap and the ends" {
  pattern = each("x", "xy", "x.....y", "{"x".repeat(70)}y").bytes
  for at in 0..=400 - pattern.size {
    var text = List.filled(400, u8('.'))
    text[at..at + pattern.size].copy_from(pattern)
    check_searches(Searcher(pattern), with_gap(text, 200, pattern), [at], at)
  }
}

test "a run of overlapping matches ends where the repeats do" {
  period = each(1, 2, 3, 7, 33, 64, 65)
  repeats = List.filled_by(1400, i => u8(i % period))
  pattern = repeats[..each(period, period + 1, 2 * period + 1, 150)]
  searcher = Searcher(pattern)
  for flaw in 900..970 {
    var text = copy repeats
    text[flaw] = 0xff
    check_searches(searcher, with_gap(text, 400, pattern), plain_matches(text, pattern), 600)
  }
}

test "a long pattern doesn't leap over its match, wherever that is" {
  var rng = random.new(1)
  pattern = rng.bytes(200).map(byte => byte % 4)
  searcher = Searcher(pattern)
  filler: u8 = each(0, 9)  // The pattern has the first of these, and lacks the second.
  for at in 0..=700 {
    var text = List.filled(900, filler)
    text[at..at + 200].copy_from(pattern)
    check_searches(searcher, with_gap(text, at * 7 % 900, pattern), [at], at % 300)
  }
}

test "a pattern may be longer than the bad-byte table's longest move" {
  pattern = concat([[1], List.filled(70_000, u8(2)), [3]])
  at = each(0, 65_534, 65_535, 65_536, 70_001, 70_002)
  padding = List.filled(at, u8(each(0, 1, 3)))
  buffer = with_gap(concat([padding, pattern, padding]), at / 2, [2])
  check_searches(Searcher(pattern), buffer, [at], at)
}

test "large awkward samples agree with a plain search" (seed: u64) {
  var rng = random.new(seed)
  sample = awkward_sample(edit rng, 50_000)
  buffer = with_gap(sample.text, sample.gap, sample.pattern)
  check_searches(
    Searcher(sample.pattern),
    buffer,
    plain_matches(sample.text, sample.pattern),
    sample.gap,
  )
}
