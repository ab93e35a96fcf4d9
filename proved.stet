// Rules about many calls, such as a whole pass. Nothing calls these functions. They use the package
// as a program would, so that their claims can be proved of it.

import ./gapsearch { GapBuffer, Matches, Searcher, Selection, WrappingMatches }
import ./search/direction { Direction }
import ./search/model {
  has_no_repeat, is_selected_match, is_sooner_before, is_sooner_from, matches_before, matches_from,
  selected, selected_size, wrapped_before, wrapped_from,
}
import ./search/proofs/cursor as cursors
import ./search/proofs/separate { covers, distance }
import ./search/reader { Reader }
import ./search/span { Span }
import ./search/two_way { Search }

// A loop over a pass meets every selected match from the cursor on, once each, in order, and
// nothing else.
pub fn all_matches(
  text: GapBuffer,
  take pattern: List<u8>,
  direction: Direction,
  cursor: Int,
  selection: Selection?,
) -> List<Int> {
  spec bytes = text.contents()
  claim terminates
  claim every at: Int {
    result.has(at)
      == (is_ahead(direction, cursor, at) and is_selected_match(bytes, pattern, selection, at))
  }

  claim every i in 1..result.size { distance(direction, result[i - 1], result[i]) > 0 }

  proof cursors.all_from(bytes, pattern, cursor, selection)
  proof cursors.all_before(bytes, pattern, cursor, selection)
  searcher = Searcher(pattern)
  start_pass(text, searcher, direction, cursor, selection).list()
}

// Wherever the cursor is, a wrapping pass yields each match once, and then stops. They come in the
// order that going on from the cursor meets them.
pub fn all_wrapping(
  text: GapBuffer,
  searcher: Searcher,
  direction: Direction,
  cursor: Int,
  selection: Selection?,
) -> List<Int> {
  spec bytes = text.contents()
  spec pattern = searcher.pattern
  claim terminates
  claim every at: Int {
    result.has(at) == is_selected_match(bytes, pattern, selection, at)
  }

  claim has_no_repeat(result)
  claim every i in 1..result.size { is_sooner(direction, cursor, result[i - 1], result[i]) }

  spec ahead = matches_ahead(bytes, pattern, direction, cursor, selection)
  proof if direction is :forward {
    cursors.all_from(bytes, pattern, cursor, selection)
    cursors.all_wrapped_from(bytes, pattern, cursor, selection, 0)
    cursors.joined(ahead, wrapped_from(bytes, pattern, cursor, selection))
  } else {
    cursors.all_before(bytes, pattern, cursor, selection)
    cursors.all_wrapped_before(bytes, pattern, cursor, selection, bytes.size + 1)
    cursors.joined(ahead, wrapped_before(bytes, pattern, cursor, selection))
  }

  start_wrapping_pass(text, searcher, direction, cursor, selection).list()
}

// If a wrapping find says "none", no find gives a match, from any cursor and in either direction.
pub proof fn none_is_final(
  text: GapBuffer,
  searcher: Searcher,
  direction: Direction,
  cursor: Int,
  selection: Selection?,
  other_direction: Direction,
  other_cursor: Int,
  wrap: Bool,
) {
  claim if find(text, searcher, direction, cursor, selection, wrap: true) is none {
    find(text, searcher, other_direction, other_cursor, selection, wrap) is none
  }
}

// A pass takes `steps` matches, which may be none, and is then asked for separate ones. Those are
// real matches, come in order and share no byte with each other or with any that was taken. A match
// is only left out if it overlaps one that was yielded. This returns the taken and the separate
// ones.
pub fn all_separate(
  text: GapBuffer,
  searcher: Searcher,
  direction: Direction,
  cursor: Int,
  selection: Selection?,
  steps: Int,
) -> (List<Int>, List<Int>) {
  spec bytes = text.contents()
  spec size = searcher.pattern.size
  spec all = matches_ahead(bytes, searcher.pattern, direction, cursor, selection)
  claim terminates
  claim result.0 == all[..min(max(steps, 0), all.size)]
  claim every at in result.1 {
    is_ahead(direction, cursor, at) and is_selected_match(bytes, searcher.pattern, selection, at)
  }

  claim every at in result.1 {
    every earlier in result.0 { distance(direction, earlier, at) >= max(size, 1) }
  }

  claim every i in 1..result.1.size {
    distance(direction, result.1[i - 1], result.1[i]) >= max(size, 1)
  }

  claim every at: Int {
    if is_ahead(direction, cursor, at)
        and is_selected_match(bytes, searcher.pattern, selection, at) {
      result.0.any(other => covers(direction, other, at, size))
        or result.1.any(other => covers(direction, other, at, size))
    }
  }

  var pass = start_pass(text, searcher, direction, cursor, selection)
  proof cursors.all_from(bytes, searcher.pattern, cursor, selection)
  proof cursors.all_before(bytes, searcher.pattern, cursor, selection)
  var taken = List<Int>()
  for step in 0..steps {
    // What has been taken is the start of the whole pass.
    invariant taken + pass.remaining() == all and taken.size == min(step, all.size)
    invariant pass.last_yielded() == taken.last() or pass.remaining() == []
    invariant pass.pattern_size() == size

    if pass.next() is some(at) { taken.push(at) }
  }

  proof separate.are_nearest_after(direction, all, taken, pass.remaining(), size)
  (taken, pass.separate().list())
}

// `separate_after` takes this many matches before it asks for separate ones.
pub type PassKind = plain | separate_after(Int) | wrapping

// No contents can make any kind of pass crawl, wherever it starts or stops. One that wraps has the
// same limit for both of its parts together.
pub fn examined_after(
  text: GapBuffer,
  searcher: Searcher,
  direction: Direction,
  cursor: Int,
  selection: Selection?,
  kind: PassKind,
  steps: Int,
) -> Int {
  claim result <= 5 * selected_size(text.contents(), selection)

  match kind {
    :plain => advanced(start_pass(text, searcher, direction, cursor, selection), steps).examined()
    :separate_after(taken) => {
      pass = advanced(start_pass(text, searcher, direction, cursor, selection), taken)
      advanced(pass.separate(), steps).examined()
    }
    :wrapping => {
      advanced(start_wrapping_pass(text, searcher, direction, cursor, selection), steps).examined()
    }
  }
}

fn advanced<Pass: Iterator of Int>(take pass: Pass, steps: Int) -> Pass {
  for _ in 0..steps { _ = pass.next() }
  pass
}

// No kind of search goes around the count. Each only gets the buffer's bytes as spans, and only
// reads those in the one method whose reads are proved to stay within the limit. A new method that
// gives out a buffer's bytes needs a line here too.
pub fn search_every_way(
  edit text: GapBuffer,
  searcher: Searcher,
  cursor: Int,
  selection: Selection?,
  wrap: Bool,
) {
  claim never uses GapBuffer.get
  claim never uses GapBuffer.list
  claim never uses GapBuffer.before_gap except [Reader.new]
  claim never uses GapBuffer.after_gap except [Reader.new]
  claim never uses Span.read except [Search.next_batch]

  _ = searcher.find_next(text, cursor, selection, wrap)
  _ = searcher.find_previous(text, cursor, selection, wrap)
  _ = searcher.matches(text, cursor, selection).count()
  _ = searcher.matches_backward(text, cursor, selection).count()
  _ = searcher.matches(text, cursor, selection).separate().count()
  _ = searcher.wrapping_matches(text, cursor, selection).count()
  _ = searcher.wrapping_matches_backward(text, cursor, selection).count()
  _ = searcher.replace_all(edit text, "x", selection)
  _ = searcher.try_replace_all(edit text, "xy", 100, selection)
}

// The package has a call for each direction. These choose one, so that a rule is stated just once.
fn find(
  text: GapBuffer,
  searcher: Searcher,
  direction: Direction,
  cursor: Int,
  selection: Selection?,
  wrap: Bool,
) -> Int? {
  match direction {
    :forward => searcher.find_next(text, cursor, selection, wrap)
    :backward => searcher.find_previous(text, cursor, selection, wrap)
  }
}

fn start_pass(
  text: GapBuffer,
  searcher: Searcher,
  direction: Direction,
  cursor: Int,
  selection: Selection?,
) -> Matches {
  spec bytes = text.contents()
  claim result.remaining() == matches_ahead(bytes, searcher.pattern, direction, cursor, selection)
  claim result.pattern_size() == searcher.pattern.size and result.last_yielded() is none
  claim result.text_size() == selected_size(bytes, selection)

  match direction {
    :forward => searcher.matches(text, cursor, selection)
    :backward => searcher.matches_backward(text, cursor, selection)
  }
}

fn start_wrapping_pass(
  text: GapBuffer,
  searcher: Searcher,
  direction: Direction,
  cursor: Int,
  selection: Selection?,
) -> WrappingMatches {
  claim result.text_size() == selected_size(text.contents(), selection)

  match direction {
    :forward => searcher.wrapping_matches(text, cursor, selection)
    :backward => searcher.wrapping_matches_backward(text, cursor, selection)
  }
}

// What the byte-by-byte search finds from the cursor on, without wrapping.
spec fn matches_ahead(
  text: [u8],
  pattern: [u8],
  direction: Direction,
  cursor: Int,
  selection: Selection?,
) -> [Int] {
  match direction {
    :forward => selected(matches_from(text, pattern, cursor), pattern.size, selection)
    :backward => selected(matches_before(text, pattern, cursor), pattern.size, selection)
  }
}

// A search comes to this position without wrapping.
spec fn is_ahead(direction: Direction, cursor: Int, at: Int) -> Bool {
  if direction is :forward { at >= cursor } else { at < cursor }
}

// A search that wraps comes to one position before another.
spec fn is_sooner(direction: Direction, cursor: Int, at: Int, other: Int) -> Bool {
  match direction {
    :forward => is_sooner_from(cursor, at, other)
    :backward => is_sooner_before(cursor, at, other)
  }
}
