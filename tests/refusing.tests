// Tests replace all when it's given a largest size.

import gapsearch { Searcher, Selection }
import random
import sim
import tasks
import ./helpers { binary_strings, with_gap }
import ./limits { try_replace_limit }
import ./samples { awkward_sample }

test "a result of exactly the largest size is allowed" {
  var buffer = with_gap("ab-ab-ab", each(0..=8), "ab")
  attempt = Searcher("ab".bytes).try_replace_all(edit buffer, "XYZ", 11)
  expect not attempt.is_refused and attempt.count == 3 and attempt.end == 11
  expect buffer.list() == "XYZ-XYZ-XYZ" and buffer.gap_position() == 11
}

test "a longer one is refused, and nothing changes" {
  gap = each(0..=8)
  var buffer = with_gap("ab-ab-ab", gap, "ab")
  attempt = Searcher("ab".bytes).try_replace_all(edit buffer, "XYZ", each(10, 0, -1))
  expect attempt.is_refused and attempt.count == 0 and attempt.end == 8
  expect buffer.list() == "ab-ab-ab" and buffer.gap_position() == gap
}

test "only the separate matches count toward the size" {
  var buffer = with_gap("aaaaa", each(0..=5), "aa")
  searcher = Searcher("aa".bytes)
  expect searcher.try_replace_all(edit buffer, "aaa", 6).is_refused
  expect searcher.try_replace_all(edit buffer, "aaa", 7).count == 2
  expect buffer.list() == "aaaaaaa"
}

test "the largest size is of the whole buffer, even with a selection" {
  var buffer = with_gap("ab-ab-ab-ab", each(0..=11), "ab")
  searcher = Searcher("ab".bytes)
  refused = searcher.try_replace_all(edit buffer, "XYZ", 12, Selection(1, 10))
  expect refused.is_refused and refused.end == 10

  allowed = searcher.try_replace_all(edit buffer, "XYZ", 13, Selection(1, 10))
  expect not allowed.is_refused and allowed.count == 2 and allowed.end == 12
  expect buffer.list() == "ab-XYZ-XYZ-ab" and buffer.gap_position() == 10
}

test "a job that doesn't lengthen the contents is never refused" {
  (pattern, replacement, expected, count) = each(
    ("ab", "XY", "XY-XY-XY", 3),
    ("ab", "Z", "Z-Z-Z", 3),
    ("zz", "XYZ", "ab-ab-ab", 0),
    ("", "XYZ", "ab-ab-ab", 0),
  )

  var buffer = with_gap("ab-ab-ab", each(0..=8), "ab")
  attempt = Searcher(pattern.bytes).try_replace_all(edit buffer, replacement, 0)
  expect not attempt.is_refused and attempt.count == count and buffer.list() == expected
}

test "a job in an empty buffer is never refused" {
  var buffer = with_gap("", 0, each("", "a"))
  attempt = Searcher("a".bytes).try_replace_all(edit buffer, "bb", -1)
  expect not attempt.is_refused and (attempt.count, attempt.end, attempt.examined) == (0, 0, 0)
}

test "nor is one in an empty selection" {
  gap = each(0..=4)
  var buffer = with_gap("abab", gap, "ab")
  attempt = Searcher("ab".bytes).try_replace_all(edit buffer, "XYZ", 0, Selection(2, 2))
  expect not attempt.is_refused and (attempt.count, attempt.end, attempt.examined) == (0, 2, 0)
  expect buffer.list() == "abab" and buffer.gap_position() == gap
}

test "a bad selection panics, even if the job would be refused" {
  sim.allow_panics(1)
  selection = each(Selection(0, 4), Selection(2, 1), Selection(-1, 2), Selection(4, 4))
  searcher = Searcher(each("b", "z", "").bytes)
  expect tasks.isolated(() => {
    var buffer = with_gap("abc", 1, "z")
    searcher.try_replace_all(edit buffer, "xy", 0, selection).count
  }) fails tasks.StopReport { .. }
}

test "it counts the reads of measuring the job, as well as those of doing it" {
  // A pass over this reads each byte once, and the first of each window once more.
  var buffer = with_gap("abab", 1, "ab")
  searcher = Searcher("ab".bytes)
  expect searcher.try_replace_all(edit buffer, "XYZ", 5).examined == 6
  expect searcher.try_replace_all(edit buffer, "XYZ", 6).examined == 12
}

// Does a job with no largest size, and compares that with the sizes where the answer could change.
fn check_sizes(searcher: Searcher, text: [u8], gap: Int, replacement: [u8], selection: Selection) {
  var wanted = with_gap(text, gap, searcher.pattern)
  replaced = searcher.replace_all(edit wanted, replacement, selection)
  size = wanted.size()
  for max_size in [Int.min_value(), text.size - 1, text.size, size - 1, size, Int.max_value()] {
    var buffer = with_gap(text, gap, searcher.pattern)
    attempt = searcher.try_replace_all(edit buffer, replacement, max_size, selection)
    expect attempt.is_refused == (size > text.size and size > max_size)
    expect attempt.examined <= try_replace_limit * (selection.end - selection.start)
    if attempt.is_refused {
      expect buffer.list() == text and buffer.gap_position() == gap
      expect attempt.count == 0 and attempt.end == selection.end
      expect attempt.examined >= searcher.pattern.size
    } else {
      expect buffer.list() == wanted.list() and buffer.gap_position() == wanted.gap_position()
      expect attempt.count == replaced.count and attempt.end == replaced.end
      expect attempt.examined >= replaced.examined
    }
  }
}

test "every short job is refused exactly when it doesn't fit" {
  replacement = List.filled(each(0, 1, 2, 5), u8(0))
  for pattern in binary_strings(3) {
    searcher = Searcher(pattern)
    for text in binary_strings(5) {
      for end in 0..=text.size {
        for start in 0..=end {
          check_sizes(searcher, text, text.size / 2, replacement, Selection(start, end))
        }
      }
    }
  }
}

test "awkward samples are refused exactly when they don't fit" (seed: u64) {
  var rng = random.new(seed)
  for _ in 0..3 {
    sample = awkward_sample(edit rng, 10_000)
    replacement = sample.pattern.repeat(3)[..rng.below(3 * sample.pattern.size + 1)].list()
    selection = sample.selection_around_middle(edit rng)
    check_sizes(Searcher(sample.pattern), sample.text, sample.gap, replacement, selection)
  }
}
