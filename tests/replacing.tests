import gapsearch { GapBuffer, Searcher, Selection }
import random
import sim
import tasks
import ./helpers { binary_strings, plain_selected, plain_separate, with_gap }
import ./limits { replace_limit }
import ./samples { awkward_sample, costly_sample }

test "a match that the replacing creates is left alone" {
  var longer = with_gap("aaaaa", each(0..=5), "aa")
  expect Searcher("aa".bytes).replace_all(edit longer, "aaa").count == 2
  expect longer.list() == "aaaaaaa" and longer.gap_position() == 6

  var shorter = with_gap("aabb-ab", each(0..=7), "ab")
  expect Searcher("ab".bytes).replace_all(edit shorter, "").count == 2
  expect shorter.list() == "ab-" and shorter.gap_position() == 3
}

test "a replacement of the same length leaves the gap where it is" {
  var buffer = with_gap("ab-ab-ab-ab", 4, "ab")
  replaced = Searcher("ab".bytes).replace_all(edit buffer, "XY", Selection(1, 10))
  expect replaced.count == 2 and replaced.end == 10
  expect buffer.list() == "ab-XY-XY-ab" and buffer.gap_position() == 4
}

test "one of another length moves the gap and the selection's end" {
  var buffer = with_gap("ab-ab-ab-ab", 4, "ab")
  replaced = Searcher("ab".bytes).replace_all(edit buffer, "Z", Selection(1, 10))
  expect replaced.count == 2 and replaced.end == 8
  expect buffer.list() == "ab-Z-Z-ab" and buffer.gap_position() == 6
}

test "the end that's returned can be used to undo the replacing" {
  var buffer = with_gap("ab-ab-ab-ab", each(0..=11), "ab")
  expect Searcher("ab".bytes).replace_all(edit buffer, "XYZ", Selection(1, 10)).end == 12
  undone = Searcher("XYZ".bytes).replace_all(edit buffer, "ab", Selection(1, 12))
  expect undone.count == 2 and undone.end == 10
  expect buffer.list() == "ab-ab-ab-ab" and buffer.gap_position() == 8
}

test "an editor's Replace button finds with wrapping, replaces that match and goes on" {
  var buffer = with_gap("ab-ab-ab", each(0..=8), "ab"), cursor = 4
  searcher = Searcher("ab".bytes)
  for at in [6, 0, 2] {
    expect searcher.find_next(buffer, cursor, wrap: true) == at
    cursor = searcher.replace_all(edit buffer, "Z", Selection(at, at + 2)).end
  }

  expect searcher.find_next(buffer, cursor, wrap: true) is none
  expect buffer.list() == "Z-Z-Z" and buffer.gap_position() == 3
}

test "an absent or empty pattern replaces nothing" {
  var buffer = with_gap("abc", 1, "z")
  replaced = Searcher(each("z", "").bytes).replace_all(edit buffer, "xy")
  expect replaced.count == 0 and replaced.end == 3
  expect buffer.list() == "abc" and buffer.gap_position() == 1
}

test "a selection that's reversed or reaches outside the buffer panics" {
  sim.allow_panics(1)
  selection = each(Selection(0, 4), Selection(2, 1), Selection(-1, 2), Selection(4, 4))
  searcher = Searcher(each("b", "z", "").bytes)
  expect tasks.isolated(() => {
    var buffer = with_gap("abc", 1, "z")
    searcher.replace_all(edit buffer, "xy", selection).count
  }) fails tasks.StopReport { .. }
}

// Replaces in a buffer, and compares all that it does with building the result afresh.
fn check_replace(
  searcher: Searcher,
  text: [u8],
  gap: Int,
  replacement: [u8],
  selection: Selection,
) {
  size = searcher.pattern.size
  matches = if size == 0 {
    List<Int>()
  } else {
    plain_separate(plain_selected(text, searcher.pattern, selection), size)
  }

  var written = List<u8>(), done = 0
  for at in matches {
    written.extend(text[done..at])
    written.extend(replacement)
    done = at + size
  }

  var buffer = with_gap(text, gap, searcher.pattern)
  replaced = searcher.replace_all(edit buffer, replacement, selection)
  expect buffer.list() == concat([written, text[done..]])
  expect replaced.count == matches.size
  expect buffer.size() - replaced.end == text.size - selection.end
  expect buffer.gap_position()
    == if matches.is_empty() or replacement.size == size { gap } else { written.size }
  expect matches.size * size
    <= replaced.examined
    <= replace_limit * (selection.end - selection.start)
}

test "every short text, pattern, gap and selection agrees with a plain replace" {
  replacement = each("", "\u{0}", "\u{1}\u{0}", "\u{0}\u{0}\u{1}").bytes
  for pattern in binary_strings(3) {
    searcher = Searcher(pattern)
    for text in binary_strings(5) {
      for gap in 0..=text.size {
        for end in 0..=text.size {
          for start in 0..=end {
            check_replace(searcher, text, gap, replacement, Selection(start, end))
          }
        }
      }
    }
  }
}

test "awkward samples agree with a plain replace" (seed: u64) {
  var rng = random.new(seed)
  for _ in 0..5 {
    sample = awkward_sample(edit rng, 20_000)

    // The replacement is made of the pattern's own bytes, so it often creates matches.
    length = if rng.chance(0.3) {
      sample.pattern.size
    } else {
      rng.below(2 * sample.pattern.size + 2)
    }

    replacement = sample.pattern.repeat(4)[rng.below(2)..][..length].list()
    selection = sample.selection_around_middle(edit rng)
    check_replace(Searcher(sample.pattern), sample.text, sample.gap, replacement, selection)
  }
}

// It's searched in stretches of 512 patterns' lengths, which the next two tests cross.
test "a run of matches is replaced wherever it meets the end of a stretch" {
  pattern = each("a", "aaa", "aba").bytes
  replacement = each("", "a", "bab", "aaaaa").bytes
  for lead in 512 * pattern.size - 8..512 * pattern.size + 2 {
    text = concat([".".repeat(lead), pattern[..min(pattern.size, 2)].repeat(1700)])
    check_replace(Searcher(pattern), text, lead, replacement, Selection(0, text.size))
  }
}

test "a match isn't created across the end of a stretch" {
  for lead in 1018..1028 {
    text = concat([".".repeat(lead), "aabbb"])
    for replacement in ["", "a", "ba", "bba"] {
      check_replace(Searcher("ab".bytes), text, 0, replacement, Selection(0, text.size))
    }
  }
}

test "it counts the reads of every stretch" {
  // Each byte is read once by a comparison, and the first of each window once more by the table.
  var short = with_gap("abab", 1, "ab")
  expect Searcher("ab".bytes).replace_all(edit short, "").examined == 6

  // No byte can be ruled out without a look.
  var long = with_gap(List.filled(20_000, u8(0)), 10_001, [1])
  expect Searcher([1]).replace_all(edit long, "").examined >= 20_000
}

test "contents that spend nearly all of a search's credit stay within the limit" {
  sample = costly_sample(200_000)
  check_replace(Searcher(sample.pattern), sample.text, sample.gap, "", Selection(0, 200_000))
}
