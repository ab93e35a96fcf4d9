import gapsearch { GapBuffer, Searcher, Selection }
import random
import ./helpers { binary_strings, plain_selected, with_gap }
import ./samples { awkward_sample }

test "a find only carries on from the far end if it's asked to" {
  buffer = with_gap("ab-ab-ab", each(0..=8), "ab")
  searcher = Searcher("ab".bytes)
  expect searcher.find_next(buffer, 2, wrap: true) == 3
  expect searcher.find_next(buffer, 8, wrap: true) == 0
  expect searcher.find_previous(buffer, 3, wrap: true) == 0
  expect searcher.find_previous(buffer, 0, wrap: true) == 6
  expect searcher.find_next(buffer, 8) is none and searcher.find_previous(buffer, 0) is none
}

test "a search wraps within its selection" {
  buffer = with_gap("ab-ab-ab-ab", each(0..=11), "ab")
  searcher = Searcher("ab".bytes)
  expect searcher.find_next(buffer, 8, Selection(2, 9), wrap: true) == 3
  expect searcher.find_previous(buffer, 3, Selection(2, 9), wrap: true) == 6
  expect searcher.find_next(buffer, 8, Selection(7, 2), wrap: true) is none
  expect searcher.find_previous(buffer, 3, Selection(7, 2), wrap: true) is none
}

test "a find wraps around to a lone match, even one that the cursor is in" {
  buffer = with_gap("--ab--", each(0..=6), "ab")
  searcher = Searcher("ab".bytes)
  expect searcher.find_next(buffer, each(3, 5), wrap: true) == 2
  expect searcher.find_previous(buffer, 2, wrap: true) == 2
}

test "no match runs off the end and onto the start" {
  buffer = with_gap("b-a", each(0..=3), "ab")
  searcher = Searcher("ab".bytes)
  expect searcher.find_next(buffer, 1, wrap: true) is none
  expect searcher.find_previous(buffer, 1, wrap: true) is none
}

// Compares each kind of wrapping search with the plain one's matches.
fn check_wrapping(searcher: Searcher, buffer: GapBuffer, selection: Selection?, cursor: Int) {
  part = selection else Selection(0, buffer.size())
  all = plain_selected(buffer.list(), searcher.pattern, part)
  (earlier, later) = (all.filter(at => at < cursor), all.filter(at => at >= cursor))

  forward = later + earlier
  expect searcher.find_next(buffer, cursor, selection, wrap: true) == forward.first()

  backward = earlier.reversed() + later.reversed()
  expect searcher.find_previous(buffer, cursor, selection, wrap: true) == backward.first()
}

test "every short text, pattern, gap and cursor wraps as a plain search would" {
  searcher = Searcher(each(binary_strings(3)))
  for text in binary_strings(6) {
    for gap in 0..=text.size {
      buffer = with_gap(text, gap, searcher.pattern)
      for cursor in -1..=text.size + 1 { check_wrapping(searcher, buffer, none, cursor) }
    }
  }
}

test "a search wraps in any selection, from any cursor" {
  numbers = [Int.min_value(), -1, 0, 1, 2, 3, 4, 5, 6, Int.max_value()]
  searcher = Searcher(each("", "a", "ab", "aba", "ababab").bytes)
  buffer = with_gap("ababa", each(0..=5), "ab")
  for start in numbers {
    for end in numbers {
      for cursor in numbers {
        check_wrapping(searcher, buffer, Selection(start, end), cursor)
      }
    }
  }
}

test "a long pattern's lone match is found from each cursor" {
  pattern = random.new(1).bytes(200)
  buffer = with_gap(concat([List.filled(300, u8(0)), pattern, List.filled(300, u8(0))]), 400, [0])
  searcher = Searcher(pattern)
  for cursor in 0..=buffer.size() { check_wrapping(searcher, buffer, none, cursor) }
}

test "awkward samples wrap as a plain search would" (seed: u64) {
  var rng = random.new(seed)
  for _ in 0..5 {
    sample = awkward_sample(edit rng, 10_000)
    buffer = with_gap(sample.text, sample.gap, sample.pattern)
    searcher = Searcher(sample.pattern)
    check_wrapping(searcher, buffer, none, sample.gap)

    start = rng.below(buffer.size() + 1)
    selection = Selection(start, start + rng.below(buffer.size() + 1))
    check_wrapping(searcher, buffer, selection, rng.below(buffer.size() + 1))
  }
}
