import gapsearch { GapBuffer, Matches, Searcher, Selection }
import random
import ./helpers {
  binary_strings, finish_pass, plain_matches, plain_selected, plain_separate, with_gap,
}
import ./samples { awkward_sample }

test "separate matches depend on the direction, the selection and the cursor" {
  buffer = with_gap("aaaaaaa", each(0..=7), "aa")
  searcher = Searcher("aa".bytes)
  expect searcher.matches(buffer).separate().list() == [0, 2, 4]
  expect searcher.matches_backward(buffer).separate().list() == [5, 3, 1]
  expect searcher.matches(buffer, selection: Selection(1, 6)).separate().list() == [1, 3]
  expect searcher.matches_backward(buffer, 3).separate().list() == [2, 0]
}

test "an empty pattern still matches once at each position" {
  buffer = with_gap("ababa-aba", each(0..=9), "aba")
  searcher = Searcher([])
  selection = Selection(2, 4)
  expect searcher.matches(buffer, 0, selection).separate().list() == [2, 3, 4]
  expect searcher.matches_backward(buffer, 9, selection).separate().list() == [4, 3, 2]
}

// Takes these matches from a pass, and only then asks it for separate ones.
fn separate_after(take pass: Matches, taken: [Int]) -> List<Int> {
  for at in taken { expect pass.next() == at }
  pass.separate().list()
}

test "a separate match doesn't overlap one that was yielded before they were asked for" {
  searcher = Searcher("aa".bytes)
  five = with_gap("aaaaa", each(0..=5), "aa")
  expect separate_after(searcher.matches(five), [0]) == [2]
  expect separate_after(searcher.matches_backward(five), [3]) == [1]

  seven = with_gap("aaaaaaa", each(0..=7), "aa")
  expect separate_after(searcher.matches(seven), [0, 1]) == [3, 5]
  expect separate_after(searcher.matches_backward(seven), [5, 4]) == [2, 0]
}

test "a pass that's under way only leaves out the matches that overlap" {
  buffer = with_gap("ababa-aba", each(0..=9), "aba")
  searcher = Searcher("aba".bytes)
  expect separate_after(searcher.matches(buffer), [0]) == [6]
  expect separate_after(searcher.matches_backward(buffer), [6]) == [2]
  expect separate_after(searcher.matches_backward(buffer), [6, 2]).is_empty()

  var ended = searcher.matches(buffer)
  while ended.next() is not none {}
  expect ended.separate().count() == 0
}

test "a pass that's under way keeps to its selection" {
  buffer = with_gap("aaaaaaaaaa", each(0..=10), "aaa")
  searcher = Searcher("aaa".bytes)
  selection = Selection(1, 9)
  expect separate_after(searcher.matches(buffer, 2, selection), [2]) == [5]
  expect separate_after(searcher.matches(buffer, 4, selection), [4]).is_empty()
  expect separate_after(searcher.matches_backward(buffer, 7, selection), [6]) == [3]
}

test "separate matches can be asked for in the middle of a long run" {
  gap = each(0, 1, 2048, 4997, 4998, 4999, 5000, 5001, 5002, 5003, 9999, 10_000)
  buffer = with_gap("a".repeat(10_000), gap, "aaa")
  searcher = Searcher("aaa".bytes)
  expect separate_after(searcher.matches(buffer), List.filled_by(5000, i => i))
    == List.filled_by(1666, i => 5002 + 3 * i)
  expect separate_after(searcher.matches_backward(buffer), List.filled_by(5000, i => 9997 - i))
    == List.filled_by(1666, i => 4995 - 3 * i)
}

test "an empty pattern goes on from the next position" {
  buffer = with_gap("abc", each(0..=3), "z")
  searcher = Searcher([])
  expect separate_after(searcher.matches(buffer), [0]) == [1, 2, 3]
}

// Compares a pass's separate matches with the plain ones, and checks its count of reads.
fn check_separate(take pass: Matches, all: [Int], pattern_size: Int, selected_size: Int) {
  var separate = pass.separate()
  found = finish_pass(edit separate, selected_size)
  expect found == plain_separate(all, pattern_size)
  expect found.size * pattern_size <= separate.examined()
}

test "the separate matches of every short text and pattern agree with a plain search" {
  for pattern in binary_strings(4) {
    searcher = Searcher(pattern)
    for text in binary_strings(9) {
      buffer = with_gap(text, text.size / 2, pattern)
      all = plain_matches(text, pattern)
      check_separate(searcher.matches(buffer), all, pattern.size, text.size)
      check_separate(searcher.matches_backward(buffer), all.reversed(), pattern.size, text.size)
    }
  }
}

test "the separate matches of awkward samples agree with a plain search" (seed: u64) {
  var rng = random.new(seed)
  for _ in 0..10 {
    sample = awkward_sample(edit rng, 5000)
    buffer = with_gap(sample.text, sample.gap, sample.pattern)
    searcher = Searcher(sample.pattern)
    selection = sample.selection_around_gap(edit rng)
    size = selection.end - selection.start
    cursor = rng.below(buffer.size() + 1)
    all = plain_selected(sample.text, sample.pattern, selection)

    later = all.filter(at => at >= cursor)
    check_separate(searcher.matches(buffer, cursor, selection), later, sample.pattern.size, size)
    earlier = all.filter(at => at < cursor).reversed()
    check_separate(
      searcher.matches_backward(buffer, cursor, selection),
      earlier,
      sample.pattern.size,
      size,
    )
  }
}

// After some steps, a separate pass has to yield just the matches that overlap no earlier one.
fn check_partway(take pass: Matches, all: [Int], steps: Int, pattern_size: Int) {
  var yielded = all[..steps].list()
  for at in all[steps..] {
    if yielded.all(earlier => (at - earlier).abs() >= pattern_size) { yielded.push(at) }
  }

  expect separate_after(pass, all[..steps]) == yielded[steps..]
}

test "every short pass can be asked for separate matches at any point" {
  for pattern in binary_strings(4) {
    searcher = Searcher(pattern)
    for text in binary_strings(8) {
      buffer = with_gap(text, text.size / 2, pattern)
      all = plain_matches(text, pattern)
      for steps in 0..=all.size {
        check_partway(searcher.matches(buffer), all, steps, pattern.size)
        check_partway(searcher.matches_backward(buffer), all.reversed(), steps, pattern.size)
      }
    }
  }
}

test "a pass over an awkward sample can be asked for separate matches at any point" (seed: u64) {
  var rng = random.new(seed)
  for _ in 0..10 {
    sample = awkward_sample(edit rng, 2000)
    buffer = with_gap(sample.text, sample.gap, sample.pattern)
    (searcher, size) = (Searcher(sample.pattern), sample.pattern.size)
    selection = sample.selection_around_gap(edit rng)
    all = plain_selected(sample.text, sample.pattern, selection)
    steps = rng.below(all.size + 1)
    check_partway(searcher.matches(buffer, selection: selection), all, steps, size)
    check_partway(
      searcher.matches_backward(buffer, selection: selection),
      all.reversed(),
      steps,
      size,
    )
  }
}
