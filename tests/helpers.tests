// The plain models that the package has to agree with, and the helpers that the tests share.

import gapsearch { GapBuffer, Selection }
import ../search/matches { Matches, SeparateMatches, WrappingMatches }
import ./limits { search_limit }

// The byte-by-byte search that the real one has to agree with.
pub fn plain_matches(text: [u8], pattern: [u8]) -> List<Int> {
  var found = List<Int>()
  for at in 0..=text.size - pattern.size {
    if text[at..at + pattern.size] == pattern { found.push(at) }
  }

  found
}

// Those that are wholly inside a selection.
pub fn plain_selected(text: [u8], pattern: [u8], selection: Selection) -> List<Int> {
  plain_matches(text, pattern)
    .filter(at => selection.start <= at and at + pattern.size <= selection.end)
}

// The first match, and then each time the nearest one that shares no byte with the last one kept.
pub fn plain_separate(matches: [Int], size: Int) -> List<Int> {
  var kept = List<Int>()
  for at in matches {
    if kept.last() is some(last) and max(at, last) < min(at, last) + size { continue }
    kept.push(at)
  }

  kept
}

// How many of a buffer's bytes a selection has. It may be reversed, or reach outside the buffer.
pub fn plain_selected_size(buffer_size: Int, selection: Selection) -> Int {
  var size = 0
  for at in 0..buffer_size { size += Int(selection.start <= at < selection.end) }
  size
}

// Any kind of pass. Its member can't be called `examined`, since each of them has such a method.
pub trait Pass: Iterator of Int { reads(self) -> Int }

pub Matches is Pass {
  fn reads(self) -> Int { @examined() }
}

pub SeparateMatches is Pass {
  fn reads(self) -> Int { @examined() }
}

pub WrappingMatches is Pass {
  fn reads(self) -> Int { @examined() }
}

// Returns the matches of a whole pass, which has to stay ended and keep to the limit.
pub fn run_pass<P: Pass>(take pass: P, selected_size: Int) -> List<Int> {
  finish_pass(edit pass, selected_size)
}

// The same, for a test that has more to ask of the pass afterward.
pub fn finish_pass<P: Pass>(edit pass: P, selected_size: Int) -> List<Int> {
  var found = List<Int>()
  while pass.next() is some(at) { found.push(at) }
  expect pass.next() is none and pass.reads() <= search_limit * selected_size
  found
}

// The gap holds the leftover bytes, as it does after a delete, so a search that strayed into it
// would find matches there.
pub fn with_gap(text: [u8], gap: Int, leftover: [u8]) -> GapBuffer {
  var buffer = GapBuffer(concat([text[..gap], leftover, text[gap..]]))
  buffer.delete(gap, leftover.size)
  buffer
}

// Every string of 0s and 1s with at most this many bytes, including the empty one.
pub fn binary_strings(max_size: Int) -> List<List<u8>> {
  var strings = List<List<u8>>()
  for size in 0..=max_size {
    for bits in 0..1 << size { strings.push(List.filled_by(size, i => u8((bits >> i) & 1))) }
  }

  strings
}
