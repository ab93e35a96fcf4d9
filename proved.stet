// Rules about many calls, such as a whole pass. Nothing calls these functions. They use the package
// as a program would, so that their claims can be proved of it.

import ./gapsearch { GapBuffer, Searcher }
import ./search/proofs/cursor
import ./search/reader { Reader }
import ./search/span { Span }
import ./search/two_way { Search }

// A loop over `matches` meets every match from the cursor on, once each, in order, and nothing
// else.
pub fn all_forward(text: GapBuffer, take pattern: List<u8>, from: Int) -> List<Int> {
  claim terminates
  claim every at: Int {
    result.has(at) == (at >= from and appears_at(text.contents(), pattern, at))
  }

  claim every i in 1..result.size { result[i - 1] < result[i] }

  proof cursor.all_from(text.contents(), pattern, from)
  searcher = Searcher(pattern)
  searcher.matches(text, from).list()
}

pub fn all_backward(text: GapBuffer, take pattern: List<u8>, before: Int) -> List<Int> {
  claim terminates
  claim every at: Int {
    result.has(at) == (at < before and appears_at(text.contents(), pattern, at))
  }

  claim every i in 1..result.size { result[i - 1] > result[i] }

  proof cursor.all_before(text.contents(), pattern, before)
  searcher = Searcher(pattern)
  searcher.matches_backward(text, before).list()
}

// No contents can make a pass crawl, in either direction, wherever it starts or stops.
pub fn examined_after(
  searcher: Searcher,
  text: GapBuffer,
  is_forward: Bool,
  cursor: Int,
  steps: Int,
) -> Int {
  claim result <= 5 * text.size()

  var found = if is_forward {
    searcher.matches(text, cursor)
  } else {
    searcher.matches_backward(text, cursor)
  }

  for _ in 0..steps { _ = found.next() }
  found.examined()
}

// No kind of search goes around the count. Each only gets the buffer's bytes as spans, and only
// reads those in the one method whose reads are proved to stay within the limit. A new method that
// gives out a buffer's bytes needs a line here too.
pub fn search_every_way(searcher: Searcher, text: GapBuffer, cursor: Int) {
  claim never uses GapBuffer.get
  claim never uses GapBuffer.list
  claim never uses GapBuffer.before_gap except [Reader.new]
  claim never uses GapBuffer.after_gap except [Reader.new]
  claim never uses Span.read except [Search.next_batch]

  _ = searcher.find_next(text, cursor)
  _ = searcher.find_previous(text, cursor)
  _ = searcher.matches(text, cursor).count()
  _ = searcher.matches_backward(text, cursor).count()
}
