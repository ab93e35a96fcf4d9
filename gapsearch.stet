// A gap buffer for a hex editor, and a searcher that takes linear time and constant space on it,
// however repetitive its contents are.
//
// A match is named by the position of its first byte. Matches may overlap. An empty pattern matches
// at every position, from 0 to the buffer's size.

pub module

import ./buffer
import ./search/matches
import ./search/plan { Plan }

pub type GapBuffer = buffer.GapBuffer
pub type Matches = matches.Matches

// A pattern that's ready to search for. It isn't tied to a buffer, so it can be kept across edits.
pub type Searcher { pub readonly pattern: List<u8>, forward: Plan }

pub fn Searcher.new(take pattern: List<u8>) -> Searcher {
  claim never allocates

  forward = Plan(pattern, :forward)
  Searcher { pattern, forward }
}

// Returns the first match at or after `from`, which may be any number.
//
// To visit many matches, use `matches`. Each call of this reads its match afresh, so a loop of them
// is slow where long matches overlap.
pub fn Searcher.find_next(self, text: GapBuffer, from: Int = 0) -> Int? {
  claim never allocates

  @matches(text, from).first()
}

// Yields each match at or after `from`, in rising order.
pub fn Searcher.matches(self, text: GapBuffer, from: Int = 0) -> Matches {
  claim never allocates

  matches.start(text, @pattern, @forward, max(from, 0))
}
