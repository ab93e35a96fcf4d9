import gapsearch { GapBuffer, Searcher, Selection }
import random
import ./helpers { binary_strings, plain_selected, plain_selected_size, run_pass, with_gap }
import ./samples { awkward_sample }

test "a find only carries on from the far end if it's asked to" {
  buffer = with_gap("ab-ab-ab", each(0..=8), "ab")
  searcher = Searcher("ab".bytes)
  expect searcher.find_next(buffer, 2, wrap: true) == 3
  expect searcher.find_next(buffer, 8, wrap: true) == 0
  expect searcher.find_previous(buffer, 3, wrap: true) == 0
  expect searcher.find_previous(buffer, 0, wrap: true) == 6
  expect searcher.find_next(buffer, 8) is none and searcher.find_previous(buffer, 0) is none
}

test "a pass yields the matches ahead of the cursor, and then the others" {
  buffer = with_gap("ab-ab-ab", each(0..=8), "ab")
  searcher = Searcher("ab".bytes)
  expect searcher.wrapping_matches(buffer, 3).list() == [3, 6, 0]
  expect searcher.wrapping_matches_backward(buffer, 3).list() == [0, 6, 3]
  for cursor in [-5, 99] {
    expect searcher.wrapping_matches(buffer, cursor).list() == [0, 3, 6]
    expect searcher.wrapping_matches_backward(buffer, cursor).list() == [6, 3, 0]
  }
}

test "a search wraps within its selection" {
  buffer = with_gap("ab-ab-ab-ab", each(0..=11), "ab")
  searcher = Searcher("ab".bytes)
  expect searcher.find_next(buffer, 8, Selection(2, 9), wrap: true) == 3
  expect searcher.find_previous(buffer, 3, Selection(2, 9), wrap: true) == 6
  expect searcher.find_next(buffer, 8, Selection(7, 2), wrap: true) is none
  expect searcher.find_previous(buffer, 3, Selection(7, 2), wrap: true) is none
  expect searcher.wrapping_matches(buffer, 6, Selection(2, 9)).list() == [6, 3]
  expect searcher.wrapping_matches(buffer, 6, Selection(7, 2)).list() == []
  expect searcher.wrapping_matches_backward(buffer, 6, Selection(7, 2)).list() == []
}

test "a find wraps around to a lone match, even one that the cursor is in" {
  buffer = with_gap("--ab--", each(0..=6), "ab")
  searcher = Searcher("ab".bytes)
  expect searcher.find_next(buffer, each(3, 5), wrap: true) == 2
  expect searcher.find_previous(buffer, 2, wrap: true) == 2
}

test "no match runs off the end and onto the start" {
  buffer = with_gap("b-a", each(0..=3), "ab")
  searcher = Searcher("ab".bytes)
  expect searcher.find_next(buffer, 1, wrap: true) is none
  expect searcher.find_previous(buffer, 1, wrap: true) is none
  expect searcher.wrapping_matches(buffer, 1).list() == []
  expect searcher.wrapping_matches_backward(buffer, 1).list() == []
}

test "an empty pattern wraps, once at each position" {
  buffer = with_gap("abc", each(0..=3), "x")
  searcher = Searcher([])
  expect searcher.wrapping_matches(buffer, 2).list() == [2, 3, 0, 1]
  expect searcher.wrapping_matches_backward(buffer, 2).list() == [1, 0, 3, 2]
}

test "an empty pattern wraps to an empty buffer's one position" {
  buffer = with_gap("", 0, each("", "a"))
  searcher = Searcher([])
  expect searcher.wrapping_matches(buffer, 5).list() == [0]
  expect searcher.wrapping_matches_backward(buffer, 5).list() == [0]
}

test "a pass counts the reads of both of its parts" {
  // Every byte is a match, so each has to be read.
  buffer = with_gap("aaaaaaaa", 5, "a")
  searcher = Searcher("a".bytes)
  var pass = searcher.wrapping_matches(buffer, 3), counts = List<Int>()
  while pass.next() is not none { counts.push(pass.examined()) }
  expect counts.is_sorted() and pass.examined() >= 8
}

// Compares each kind of wrapping search with the plain one's matches.
fn check_wrapping(searcher: Searcher, buffer: GapBuffer, selection: Selection?, cursor: Int) {
  part = selection else Selection(0, buffer.size())
  all = plain_selected(buffer.list(), searcher.pattern, part)
  size = plain_selected_size(buffer.size(), part)
  (earlier, later) = (all.filter(at => at < cursor), all.filter(at => at >= cursor))

  forward = later + earlier
  expect searcher.find_next(buffer, cursor, selection, wrap: true) == forward.first()
  expect run_pass(searcher.wrapping_matches(buffer, cursor, selection), size) == forward

  backward = earlier.reversed() + later.reversed()
  expect searcher.find_previous(buffer, cursor, selection, wrap: true) == backward.first()
  expect run_pass(searcher.wrapping_matches_backward(buffer, cursor, selection), size) == backward
}

test "every short text, pattern, gap and cursor wraps as a plain search would" {
  searcher = Searcher(each(binary_strings(3)))
  for text in binary_strings(6) {
    for gap in 0..=text.size {
      buffer = with_gap(text, gap, searcher.pattern)
      for cursor in -1..=text.size + 1 { check_wrapping(searcher, buffer, none, cursor) }
    }
  }
}

test "a search wraps in any selection, from any cursor" {
  numbers = [Int.min_value(), -1, 0, 1, 2, 3, 4, 5, 6, Int.max_value()]
  searcher = Searcher(each("", "a", "ab", "aba", "ababab").bytes)
  buffer = with_gap("ababa", each(0..=5), "ab")
  for start in numbers {
    for end in numbers {
      for cursor in numbers {
        check_wrapping(searcher, buffer, Selection(start, end), cursor)
      }
    }
  }
}

test "a long pattern's lone match is found from each cursor" {
  pattern = random.new(1).bytes(200)
  buffer = with_gap(concat([List.filled(300, u8(0)), pattern, List.filled(300, u8(0))]), 400, [0])
  searcher = Searcher(pattern)
  for cursor in 0..=buffer.size() { check_wrapping(searcher, buffer, none, cursor) }
}

test "a run of overlapping matches is cut at the cursor, and then finished" {
  unit = each("a", "ab", "aab").bytes
  text = unit.repeat(600 / unit.size)
  buffer = with_gap(text, 301, unit)
  searcher = Searcher(text[..each(3, 70, 450, 600)])
  for cursor in 0..=buffer.size() by 7 { check_wrapping(searcher, buffer, none, cursor) }
}

test "awkward samples wrap as a plain search would" (seed: u64) {
  var rng = random.new(seed)
  for _ in 0..5 {
    sample = awkward_sample(edit rng, 10_000)
    buffer = with_gap(sample.text, sample.gap, sample.pattern)
    searcher = Searcher(sample.pattern)
    check_wrapping(searcher, buffer, none, sample.gap)

    selection = sample.selection_from_anywhere(edit rng)
    check_wrapping(searcher, buffer, selection, rng.below(buffer.size() + 1))
  }
}
