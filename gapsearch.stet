// A gap buffer for a hex editor, and a searcher that takes linear time and constant space on it,
// however repetitive its contents are.
//
// A match is named by the position of its first byte. Matches may overlap. An empty pattern matches
// at every position, from 0 to the buffer's size.

pub module

import ./buffer
import ./search/grams { Grams }
import ./search/matches
import ./search/model { matches_before, matches_from }
import ./search/plan { Plan }
import ./search/proofs/cursor
import ./search/span { Tally }
import ./search/two_way { Search, are_prepared }

pub type GapBuffer = buffer.GapBuffer
pub type Matches = matches.Matches

// A pattern that's ready to search for. It isn't tied to a buffer, so it can be kept across edits.
pub type Searcher { pub readonly pattern: List<u8>, forward: Plan, backward: Plan, grams: Grams? }
  claim @forward.direction is :forward and are_prepared(@pattern, @forward, @grams)
  claim @backward.direction is :backward and are_prepared(@pattern, @backward, @grams)

pub fn Searcher.new(take pattern: List<u8>) -> Searcher {
  claim never allocates
  claim never panics
  claim terminates
  claim result.pattern == pattern

  forward = Plan(pattern, :forward)
  backward = Plan(pattern, :backward)
  Searcher { grams: grams.of(pattern), pattern, forward, backward }
}

// The comparisons and lookups of the pattern's bytes that preparing both directions took.
pub fn Searcher.examined(self) -> Int {
  claim never panics
  claim 0 <= result <= 15 * @pattern.size

  @forward.examined + @backward.examined + if @grams is none { 0 } else { @pattern.size }
}

// Returns the first match at or after `from`, which may be any number.
//
// To visit many matches, use `matches`. Each call of this reads its match afresh, so a loop of them
// is slow where long matches overlap.
pub fn Searcher.find_next(self, text: GapBuffer, from: Int = 0) -> Int? {
  claim never allocates
  claim never panics
  claim terminates
  spec bytes = text.contents()
  claim result == matches_from(bytes, @pattern, from).first()

  // It never points at other bytes, and never passes over a match.
  claim if result is some(at) { at >= from and appears_at(bytes, @pattern, at) }
  claim every at in from..(result else bytes.size + 1) { not appears_at(bytes, @pattern, at) }

  // One counter has all of its reads, and that stays within the limit.
  claim Tally.new.calls.size <= 1
  claim every Search.next_batch(search) returned _ { search.examined() <= 5 * text.size() }

  proof cursor.first_from(bytes, @pattern, from)
  @search_from(text, from).first()
}

// Returns the last match that starts before `before`, which may be any number. The match itself may
// reach past it. To visit many matches, use `matches_backward`.
pub fn Searcher.find_previous(self, text: GapBuffer, before: Int = Int.max_value()) -> Int? {
  claim never allocates
  claim never panics
  claim terminates
  spec bytes = text.contents()
  claim result == matches_before(bytes, @pattern, before).first()

  // It never points at other bytes, and never passes over a match.
  claim if result is some(at) { at < before and appears_at(bytes, @pattern, at) }
  claim every at in (result else -1) + 1..before { not appears_at(bytes, @pattern, at) }

  // One counter has all of its reads, and that stays within the limit.
  claim Tally.new.calls.size <= 1
  claim every Search.next_batch(search) returned _ { search.examined() <= 5 * text.size() }

  proof cursor.first_before(bytes, @pattern, before)
  @search_before(text, before).first()
}

// Yields each match at or after `from`, in rising order.
pub fn Searcher.matches(self, text: GapBuffer, from: Int = 0) -> Matches {
  claim never allocates
  claim never panics
  claim terminates
  claim result.remaining() == matches_from(text.contents(), @pattern, from)
  claim result.text_size() == text.size()
  claim Tally.new.calls.size <= 1

  matches.of(@search_from(text, from))
}

// Yields each match that starts before `before`, in falling order.
pub fn Searcher.matches_backward(self, text: GapBuffer, before: Int = Int.max_value()) -> Matches {
  claim never allocates
  claim never panics
  claim terminates
  claim result.remaining() == matches_before(text.contents(), @pattern, before)
  claim result.text_size() == text.size()
  claim Tally.new.calls.size <= 1

  matches.of(@search_before(text, before))
}

inline fn Searcher.search_from(self, text: GapBuffer, from: Int) -> Search {
  claim result.is_valid() and result.remaining() == matches_from(text.contents(), @pattern, from)

  proof cursor.forward_from(text.contents(), @pattern, from)
  Search(text, @pattern, @forward, @grams, from.clamp(0, @place_count(text)))
}

inline fn Searcher.search_before(self, text: GapBuffer, before: Int) -> Search {
  claim result.is_valid()
    and result.remaining() == matches_before(text.contents(), @pattern, before)

  proof cursor.backward_from(text.contents(), @pattern, before)

  // The search passes over the places that are too late for a match to start.
  place_count = @place_count(text)
  Search(text, @pattern, @backward, @grams, place_count - before.clamp(0, place_count))
}

// The number of positions where the pattern fits in the text.
fn Searcher.place_count(self, text: GapBuffer) -> Int { max(text.size() - @pattern.size + 1, 0) }
