// Rules about a whole pass, which takes many calls. Nothing calls these functions. They use the
// package as a program would, so that their claims can be proved of it.

import ./gapsearch { GapBuffer, Searcher }
import ./search/proofs/cursor

// A loop over `matches` meets every match from the cursor on, once each, in order, and nothing
// else.
pub fn all_forward(text: GapBuffer, take pattern: List<u8>, from: Int) -> List<Int> {
  claim terminates
  claim every at: Int {
    result.has(at) == (at >= from and appears_at(text.contents(), pattern, at))
  }

  claim every i in 1..result.size { result[i - 1] < result[i] }

  proof cursor.all_from(text.contents(), pattern, from)
  searcher = Searcher(pattern)
  searcher.matches(text, from).list()
}

pub fn all_backward(text: GapBuffer, take pattern: List<u8>, before: Int) -> List<Int> {
  claim terminates
  claim every at: Int {
    result.has(at) == (at < before and appears_at(text.contents(), pattern, at))
  }

  claim every i in 1..result.size { result[i - 1] > result[i] }

  proof cursor.all_before(text.contents(), pattern, before)
  searcher = Searcher(pattern)
  searcher.matches_backward(text, before).list()
}

// No contents can make a pass crawl, in either direction, wherever it starts or stops.
pub fn examined_after(
  searcher: Searcher,
  text: GapBuffer,
  is_forward: Bool,
  cursor: Int,
  steps: Int,
) -> Int {
  claim result <= 5 * text.size()

  var found = if is_forward {
    searcher.matches(text, cursor)
  } else {
    searcher.matches_backward(text, cursor)
  }

  for _ in 0..steps { _ = found.next() }
  found.examined()
}
