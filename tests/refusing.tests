// Tests replace all when it's given a largest size.

import gapsearch { Searcher, Selection }
import ./helpers { with_gap }

test "a result of exactly the largest size is allowed" {
  var buffer = with_gap("ab-ab-ab", each(0..=8), "ab")
  attempt = Searcher("ab".bytes).try_replace_all(edit buffer, "XYZ", 11)
  expect not attempt.is_refused and attempt.count == 3 and attempt.end == 11
  expect buffer.list() == "XYZ-XYZ-XYZ" and buffer.gap_position() == 11
}

test "a longer one is refused, and nothing changes" {
  gap = each(0..=8)
  var buffer = with_gap("ab-ab-ab", gap, "ab")
  attempt = Searcher("ab".bytes).try_replace_all(edit buffer, "XYZ", each(10, 0, -1))
  expect attempt.is_refused and attempt.count == 0 and attempt.end == 8
  expect buffer.list() == "ab-ab-ab" and buffer.gap_position() == gap
}

test "only the separate matches count toward the size" {
  var buffer = with_gap("aaaaa", each(0..=5), "aa")
  searcher = Searcher("aa".bytes)
  expect searcher.try_replace_all(edit buffer, "aaa", 6).is_refused
  expect searcher.try_replace_all(edit buffer, "aaa", 7).count == 2
  expect buffer.list() == "aaaaaaa"
}

test "the largest size is of the whole buffer, even with a selection" {
  var buffer = with_gap("ab-ab-ab-ab", each(0..=11), "ab")
  searcher = Searcher("ab".bytes)
  refused = searcher.try_replace_all(edit buffer, "XYZ", 12, Selection(1, 10))
  expect refused.is_refused and refused.end == 10

  allowed = searcher.try_replace_all(edit buffer, "XYZ", 13, Selection(1, 10))
  expect not allowed.is_refused and allowed.count == 2 and allowed.end == 12
  expect buffer.list() == "ab-XYZ-XYZ-ab" and buffer.gap_position() == 10
}

test "a job that doesn't lengthen the contents is never refused" {
  (pattern, replacement, expected, count) = each(
    ("ab", "XY", "XY-XY-XY", 3),
    ("ab", "Z", "Z-Z-Z", 3),
    ("zz", "XYZ", "ab-ab-ab", 0),
    ("", "XYZ", "ab-ab-ab", 0),
  )

  var buffer = with_gap("ab-ab-ab", each(0..=8), "ab")
  attempt = Searcher(pattern.bytes).try_replace_all(edit buffer, replacement, 0)
  expect not attempt.is_refused and attempt.count == count and buffer.list() == expected
}
