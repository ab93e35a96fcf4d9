import gapsearch { GapBuffer, Searcher, Selection }
import random
import ./helpers { binary_strings, plain_selected, plain_selected_size, run_pass, with_gap }
import ./samples { awkward_sample }

test "only the matches that are wholly inside a selection count" {
  buffer = with_gap("ababa-aba", each(0..=9), "aba")
  searcher = Searcher("aba".bytes)
  expect searcher.matches(buffer, selection: Selection(1, 9)).list() == [2, 6]
  expect searcher.matches_backward(buffer, selection: Selection(1, 9)).list() == [6, 2]
  expect searcher.matches(buffer, selection: Selection(1, 8)).list() == [2]
  expect searcher.find_next(buffer, 3, Selection(1, 8)) is none
  expect searcher.find_previous(buffer, 9, Selection(1, 8)) == 2
  expect searcher.matches(buffer, selection: Selection(-5, 99)).list() == [0, 2, 6]
  expect searcher.matches(buffer, selection: Selection(7, 2)).list() == []
}

test "an empty pattern matches at each of the buffer's positions from start to end" {
  buffer = with_gap("ababa-aba", each(0..=9), "aba")
  searcher = Searcher([])
  expect searcher.matches(buffer, selection: Selection(2, 4)).list() == [2, 3, 4]
  expect searcher.matches(buffer, selection: Selection(4, 4)).list() == [4]
  expect searcher.matches(buffer, selection: Selection(-5, 0)).list() == [0]
  expect searcher.matches(buffer, selection: Selection(9, 99)).list() == [9]
  for selection in [Selection(4, 3), Selection(-5, -1), Selection(10, 99)] {
    expect searcher.find_next(buffer, selection: selection) is none
    expect searcher.find_previous(buffer, selection: selection) is none
  }
}

// Compares each kind of search of a selection with the plain one's matches.
fn check_selection(searcher: Searcher, buffer: GapBuffer, selection: Selection, cursor: Int) {
  expected = plain_selected(buffer.list(), searcher.pattern, selection)
  size = plain_selected_size(buffer.size(), selection)

  later = expected.filter(at => at >= cursor)
  expect run_pass(searcher.matches(buffer, selection: selection), size) == expected
  expect run_pass(searcher.matches(buffer, cursor, selection), size) == later
  expect searcher.find_next(buffer, cursor, selection) == later.first()

  earlier = expected.filter(at => at < cursor).reversed()
  expect run_pass(searcher.matches_backward(buffer, selection: selection), size)
    == expected.reversed()
  expect run_pass(searcher.matches_backward(buffer, cursor, selection), size) == earlier
  expect searcher.find_previous(buffer, cursor, selection) == earlier.first()
}

test "every short text, pattern, gap and selection agrees with a plain search" {
  searcher = Searcher(each("", "\u{0}", "\u{0}\u{0}", "\u{0}\u{1}", "\u{0}\u{1}\u{0}").bytes)
  for text in binary_strings(5) {
    for gap in 0..=text.size {
      buffer = with_gap(text, gap, searcher.pattern)
      for start in -1..=text.size + 1 {
        for end in -1..=text.size + 1 {
          check_selection(searcher, buffer, Selection(start, end), text.size - gap)
        }
      }
    }
  }
}

test "a selection and a cursor may be any numbers" {
  numbers = [Int.min_value(), -1, 0, 2, 4, 5, Int.max_value()]
  searcher = Searcher(each("", "ab").bytes)
  buffer = with_gap("abab", 1, "ab")
  for start in numbers {
    for end in numbers {
      for cursor in numbers {
        check_selection(searcher, buffer, Selection(start, end), cursor)
      }
    }
  }
}

test "selections of awkward samples agree with a plain search" (seed: u64) {
  var rng = random.new(seed)
  for _ in 0..10 {
    sample = awkward_sample(edit rng, 5000)
    buffer = with_gap(sample.text, sample.gap, sample.pattern)
    selection = sample.selection_from_anywhere(edit rng)
    check_selection(Searcher(sample.pattern), buffer, selection, rng.below(sample.text.size + 1))
  }
}
