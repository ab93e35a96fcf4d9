// Rules about many calls, such as a whole pass. Nothing calls these functions. They use the package
// as a program would, so that their claims can be proved of it.

import ./gapsearch { GapBuffer, Searcher, Selection }
import ./search/direction { Direction }
import ./search/model {
  has_no_repeat, is_selected_match, is_sooner_before, is_sooner_from, matches_before, matches_from,
  selected, selected_size, wrapped_before, wrapped_from,
}
import ./search/proofs/cursor
import ./search/proofs/separate
import ./search/reader { Reader }
import ./search/span { Span }
import ./search/two_way { Search }

// A loop over `matches` meets every selected match from the cursor on, once each, in order, and
// nothing else.
pub fn all_forward(
  text: GapBuffer,
  take pattern: List<u8>,
  from: Int,
  selection: Selection?,
) -> List<Int> {
  claim terminates
  claim every at: Int {
    result.has(at) == (at >= from and is_selected_match(text.contents(), pattern, selection, at))
  }

  claim every i in 1..result.size { result[i - 1] < result[i] }

  proof cursor.all_from(text.contents(), pattern, from, selection)
  searcher = Searcher(pattern)
  searcher.matches(text, from, selection).list()
}

pub fn all_backward(
  text: GapBuffer,
  take pattern: List<u8>,
  before: Int,
  selection: Selection?,
) -> List<Int> {
  claim terminates
  claim every at: Int {
    result.has(at) == (at < before and is_selected_match(text.contents(), pattern, selection, at))
  }

  claim every i in 1..result.size { result[i - 1] > result[i] }

  proof cursor.all_before(text.contents(), pattern, before, selection)
  searcher = Searcher(pattern)
  searcher.matches_backward(text, before, selection).list()
}

// Wherever the cursor is, a wrapping pass yields each match once, and then stops. They come in the
// order that going on from the cursor meets them.
pub fn all_wrapping(
  text: GapBuffer,
  searcher: Searcher,
  from: Int,
  selection: Selection?,
) -> List<Int> {
  spec bytes = text.contents()
  claim terminates
  claim every at: Int {
    result.has(at) == is_selected_match(bytes, searcher.pattern, selection, at)
  }

  claim has_no_repeat(result)
  claim every i in 1..result.size { is_sooner_from(from, result[i - 1], result[i]) }

  proof cursor.all_from(bytes, searcher.pattern, from, selection)
  proof cursor.all_wrapped_from(bytes, searcher.pattern, from, selection, 0)
  spec ahead =
    selected(matches_from(bytes, searcher.pattern, from), searcher.pattern.size, selection)
  proof cursor.joined(ahead, wrapped_from(bytes, searcher.pattern, from, selection))
  searcher.wrapping_matches(text, from, selection).list()
}

pub fn all_wrapping_backward(
  text: GapBuffer,
  searcher: Searcher,
  before: Int,
  selection: Selection?,
) -> List<Int> {
  spec bytes = text.contents()
  claim terminates
  claim every at: Int {
    result.has(at) == is_selected_match(bytes, searcher.pattern, selection, at)
  }

  claim has_no_repeat(result)
  claim every i in 1..result.size { is_sooner_before(before, result[i - 1], result[i]) }

  proof cursor.all_before(bytes, searcher.pattern, before, selection)
  proof cursor.all_wrapped_before(bytes, searcher.pattern, before, selection, bytes.size + 1)
  spec ahead =
    selected(matches_before(bytes, searcher.pattern, before), searcher.pattern.size, selection)
  proof cursor.joined(ahead, wrapped_before(bytes, searcher.pattern, before, selection))
  searcher.wrapping_matches_backward(text, before, selection).list()
}

// If a wrapping find says "none", no find gives a match, from any cursor and in either direction.
pub proof fn none_is_final(
  text: GapBuffer,
  searcher: Searcher,
  selection: Selection?,
  place: Int,
  other: Int,
  wrap: Bool,
) {
  claim if searcher.find_next(text, place, selection, wrap: true) is none
      or searcher.find_previous(text, place, selection, wrap: true) is none {
    searcher.find_next(text, other, selection, wrap) is none
      and searcher.find_previous(text, other, selection, wrap) is none
  }
}

// A pass takes `steps` matches, which may be none, and is then asked for separate ones. Those are
// real matches, come in order and share no byte with each other or with any that was taken. A match
// is only left out if it overlaps one that was yielded. This returns the taken and the separate
// ones.
pub fn all_separate(
  text: GapBuffer,
  searcher: Searcher,
  direction: Direction,
  place: Int,
  selection: Selection?,
  steps: Int,
) -> (List<Int>, List<Int>) {
  spec bytes = text.contents()
  spec size = searcher.pattern.size
  spec all = if direction is :forward {
    selected(matches_from(bytes, searcher.pattern, place), size, selection)
  } else {
    selected(matches_before(bytes, searcher.pattern, place), size, selection)
  }

  claim terminates
  claim result.0 == all[..min(max(steps, 0), all.size)]
  claim every at in result.1 {
    (at >= place) == (direction is :forward)
      and is_selected_match(bytes, searcher.pattern, selection, at)
  }

  claim every at in result.1 {
    every earlier in result.0 { separate.distance(direction, earlier, at) >= max(size, 1) }
  }

  claim every i in 1..result.1.size {
    separate.distance(direction, result.1[i - 1], result.1[i]) >= max(size, 1)
  }

  claim every at: Int {
    if (at >= place) == (direction is :forward)
        and is_selected_match(bytes, searcher.pattern, selection, at) {
      result.0.any(kept => separate.covers(direction, kept, at, size))
        or result.1.any(kept => separate.covers(direction, kept, at, size))
    }
  }

  var pass = if direction is :forward {
    searcher.matches(text, place, selection)
  } else {
    searcher.matches_backward(text, place, selection)
  }

  proof cursor.all_from(bytes, searcher.pattern, place, selection)
  proof cursor.all_before(bytes, searcher.pattern, place, selection)
  var taken = List<Int>()
  for step in 0..steps {
    // What has been taken is the start of the whole pass.
    invariant taken + pass.remaining() == all and taken.size == min(step, all.size)
    invariant pass.last_yielded() == taken.last() or pass.remaining() == []

    if pass.next() is some(at) { taken.push(at) }
  }

  proof separate.are_nearest_after(direction, all, taken, pass.remaining(), size)
  (taken, pass.separate().list())
}

// No contents can make a pass crawl, in either direction, wherever it starts or stops.
pub fn examined_after(
  searcher: Searcher,
  text: GapBuffer,
  is_forward: Bool,
  cursor: Int,
  selection: Selection?,
  steps: Int,
  separate_steps: Int?,
) -> Int {
  claim result <= 5 * selected_size(text.contents(), selection)

  var found = if is_forward {
    searcher.matches(text, cursor, selection)
  } else {
    searcher.matches_backward(text, cursor, selection)
  }

  for _ in 0..steps { _ = found.next() }
  more_steps = separate_steps else return found.examined()

  var apart = found.separate()
  for _ in 0..more_steps { _ = apart.next() }
  apart.examined()
}

// A pass that wraps has the same limit, for both of its parts together.
pub fn examined_after_wrapping(
  searcher: Searcher,
  text: GapBuffer,
  is_forward: Bool,
  cursor: Int,
  selection: Selection?,
  steps: Int,
) -> Int {
  claim result <= 5 * selected_size(text.contents(), selection)

  var found = if is_forward {
    searcher.wrapping_matches(text, cursor, selection)
  } else {
    searcher.wrapping_matches_backward(text, cursor, selection)
  }

  for _ in 0..steps { _ = found.next() }
  found.examined()
}

// No kind of search goes around the count. Each only gets the buffer's bytes as spans, and only
// reads those in the one method whose reads are proved to stay within the limit. A new method that
// gives out a buffer's bytes needs a line here too.
pub fn search_every_way(
  searcher: Searcher,
  edit text: GapBuffer,
  cursor: Int,
  selection: Selection?,
  wrap: Bool,
) {
  claim never uses GapBuffer.get
  claim never uses GapBuffer.list
  claim never uses GapBuffer.before_gap except [Reader.new]
  claim never uses GapBuffer.after_gap except [Reader.new]
  claim never uses Span.read except [Search.next_batch]

  _ = searcher.find_next(text, cursor, selection, wrap)
  _ = searcher.find_previous(text, cursor, selection, wrap)
  _ = searcher.matches(text, cursor, selection).count()
  _ = searcher.matches_backward(text, cursor, selection).count()
  _ = searcher.matches(text, cursor, selection).separate().count()
  _ = searcher.wrapping_matches(text, cursor, selection).count()
  _ = searcher.wrapping_matches_backward(text, cursor, selection).count()
  _ = searcher.replace_all(edit text, "x", selection)
  _ = searcher.try_replace_all(edit text, "xy", 100, selection)
}
