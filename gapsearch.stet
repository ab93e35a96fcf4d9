// A gap buffer for a hex editor, and a searcher that takes linear time and constant space on it,
// however repetitive its contents are.
//
// A match is named by the position of its first byte. Matches may overlap. An empty pattern matches
// at every position, from 0 to the buffer's size.
//
// Each search may be given a selection, and then only the matches that are wholly inside it count.
// Positions still count from the buffer's start. Any part that's outside the buffer is ignored.
//
// A search that wraps goes on from the far end of the selection, or else of the buffer, until it's
// back at its cursor. No match runs off one end and onto the other.

pub module

part replace

import ./buffer
import ./search/grams { Grams }
import ./search/matches
import ./search/model {
  end_of, is_selected_match, is_sooner_before, is_sooner_from, matches_before, matches_from,
  rewritten, selected, selected_size, spliced, to_replace, wrapped_before, wrapped_from,
}
import ./search/plan { Plan }
import ./search/proofs/cursor
import ./search/proofs/stretches { are_in_order, hops }
import ./search/selection as selections { Scope }
import ./search/span { Tally }
import ./search/two_way { Search, are_prepared }

pub type GapBuffer = buffer.GapBuffer
pub type Matches = matches.Matches
pub type SeparateMatches = matches.SeparateMatches
pub type WrappingMatches = matches.WrappingMatches
pub type Selection = selections.Selection

// A pattern that's ready to search for. It isn't tied to a buffer, so it can be kept across edits.
pub type Searcher { pub readonly pattern: List<u8>, forward: Plan, backward: Plan, grams: Grams? }
  claim @forward.direction is :forward and are_prepared(@pattern, @forward, @grams)
  claim @backward.direction is :backward and are_prepared(@pattern, @backward, @grams)

pub fn Searcher.new(take pattern: List<u8>) -> Searcher {
  claim never allocates
  claim never panics
  claim terminates
  claim result.pattern == pattern

  forward = Plan(pattern, :forward)
  backward = Plan(pattern, :backward)
  Searcher { grams: grams.of(pattern), pattern, forward, backward }
}

// The comparisons and lookups of the pattern's bytes that preparing both directions took.
pub fn Searcher.examined(self) -> Int {
  claim never panics
  claim 0 <= result <= 15 * @pattern.size

  @forward.examined + @backward.examined + if @grams is none { 0 } else { @pattern.size }
}

// Returns the first match at or after `from`, which may be any number. If there's none, and it's
// asked to wrap, it returns the first of all.
//
// To visit many matches, use `matches`. Each call of this reads its match afresh, so a loop of them
// is slow where long matches overlap.
pub fn Searcher.find_next(
  self,
  text: GapBuffer,
  from: Int = 0,
  selection: Selection? = none,
  wrap: Bool = false,
) -> Int? {
  claim never allocates
  claim never panics
  claim terminates
  spec bytes = text.contents()
  spec ahead = selected(matches_from(bytes, @pattern, from), @pattern.size, selection)
  spec wrapped = if wrap { wrapped_from(bytes, @pattern, from, selection) } else { [] }
  claim result == (ahead + wrapped).first()

  // It never points at other bytes, and never passes over a match.
  claim if result is some(at) {
    (wrap or at >= from) and is_selected_match(bytes, @pattern, selection, at)
  }

  claim every at: Int {
    if (wrap or at >= from) and is_selected_match(bytes, @pattern, selection, at) {
      result is some(found) and not is_sooner_from(from, at, found)
    }
  }

  // One counter has all of its reads, and that stays within the limit.
  claim Tally.new.calls.size <= 1
  claim every Search.next_batch(search) returned _ {
    search.examined() <= 5 * selected_size(bytes, selection)
  }

  proof cursor.all_from(bytes, @pattern, from, selection)
  proof cursor.all_wrapped_from(bytes, @pattern, from, selection, 0)
  @search_from(text, from, selection, wrap).first()
}

// Returns the last match that starts before `before`, which may be any number. The match itself may
// reach past it. If there's none, and it's asked to wrap, it returns the last of all.
//
// To visit many matches, use `matches_backward`.
pub fn Searcher.find_previous(
  self,
  text: GapBuffer,
  before: Int = Int.max_value(),
  selection: Selection? = none,
  wrap: Bool = false,
) -> Int? {
  claim never allocates
  claim never panics
  claim terminates
  spec bytes = text.contents()
  spec ahead = selected(matches_before(bytes, @pattern, before), @pattern.size, selection)
  spec wrapped = if wrap { wrapped_before(bytes, @pattern, before, selection) } else { [] }
  claim result == (ahead + wrapped).first()

  // It never points at other bytes, and never passes over a match.
  claim if result is some(at) {
    (wrap or at < before) and is_selected_match(bytes, @pattern, selection, at)
  }

  claim every at: Int {
    if (wrap or at < before) and is_selected_match(bytes, @pattern, selection, at) {
      result is some(found) and not is_sooner_before(before, at, found)
    }
  }

  // One counter has all of its reads, and that stays within the limit.
  claim Tally.new.calls.size <= 1
  claim every Search.next_batch(search) returned _ {
    search.examined() <= 5 * selected_size(bytes, selection)
  }

  proof cursor.all_before(bytes, @pattern, before, selection)
  proof cursor.all_wrapped_before(bytes, @pattern, before, selection, bytes.size + 1)
  @search_before(text, before, selection, wrap).first()
}

// Yields each match at or after `from`, in rising order. For matches that don't overlap, call
// `separate` on either pass.
pub fn Searcher.matches(
  self,
  text: GapBuffer,
  from: Int = 0,
  selection: Selection? = none,
) -> Matches {
  claim never allocates
  claim never panics
  claim terminates
  spec bytes = text.contents()
  claim result.remaining()
    == selected(matches_from(bytes, @pattern, from), @pattern.size, selection)
  claim result.text_size() == selected_size(bytes, selection)
  claim result.pattern_size() == @pattern.size and result.last_yielded() is none
  claim Tally.new.calls.size <= 1

  matches.of(@search_from(text, from, selection))
}

// Yields each match that starts before `before`, in falling order.
pub fn Searcher.matches_backward(
  self,
  text: GapBuffer,
  before: Int = Int.max_value(),
  selection: Selection? = none,
) -> Matches {
  claim never allocates
  claim never panics
  claim terminates
  spec bytes = text.contents()
  claim result.remaining()
    == selected(matches_before(bytes, @pattern, before), @pattern.size, selection)
  claim result.text_size() == selected_size(bytes, selection)
  claim result.pattern_size() == @pattern.size and result.last_yielded() is none
  claim Tally.new.calls.size <= 1

  matches.of(@search_before(text, before, selection))
}

// Yields each match at or after `from`, and then each that starts before it, both in rising order.
pub fn Searcher.wrapping_matches(
  self,
  text: GapBuffer,
  from: Int,
  selection: Selection? = none,
) -> WrappingMatches {
  claim never allocates
  claim never panics
  claim terminates
  spec bytes = text.contents()
  spec ahead = selected(matches_from(bytes, @pattern, from), @pattern.size, selection)
  claim result.remaining() == ahead + wrapped_from(bytes, @pattern, from, selection)
  claim result.text_size() == selected_size(bytes, selection)
  claim Tally.new.calls.size <= 1

  matches.wrapping(@search_from(text, from, selection, wrap: true))
}

// Yields each match that starts before `before`, and then the rest, both in falling order.
pub fn Searcher.wrapping_matches_backward(
  self,
  text: GapBuffer,
  before: Int,
  selection: Selection? = none,
) -> WrappingMatches {
  claim never allocates
  claim never panics
  claim terminates
  spec bytes = text.contents()
  spec ahead = selected(matches_before(bytes, @pattern, before), @pattern.size, selection)
  claim result.remaining() == ahead + wrapped_before(bytes, @pattern, before, selection)
  claim result.text_size() == selected_size(bytes, selection)
  claim Tally.new.calls.size <= 1

  matches.wrapping(@search_before(text, before, selection, wrap: true))
}

inline fn Searcher.search_from(
  self,
  text: GapBuffer,
  from: Int,
  selection: Selection?,
  wrap: Bool = false,
) -> Search {
  spec bytes = text.contents()
  claim result.is_valid() and result.text_size() == selected_size(bytes, selection)
  claim result.remaining()
    == selected(matches_from(bytes, @pattern, from), @pattern.size, selection)
  claim result.after_wrap()
    == if wrap { wrapped_from(bytes, @pattern, from, selection) } else { [] }

  scope = Scope(selection, text.size())
  proof cursor.forward_from(bytes, @pattern, from, selection, scope)
  proof cursor.forward_wrap(bytes, @pattern, from, selection, scope, 0)
  Search(text, scope, @pattern, @forward, @grams, scope.passed_forward(from, @pattern.size), wrap)
}

inline fn Searcher.search_before(
  self,
  text: GapBuffer,
  before: Int,
  selection: Selection?,
  wrap: Bool = false,
) -> Search {
  spec bytes = text.contents()
  claim result.is_valid() and result.text_size() == selected_size(bytes, selection)
  claim result.remaining()
    == selected(matches_before(bytes, @pattern, before), @pattern.size, selection)
  claim result.after_wrap()
    == if wrap { wrapped_before(bytes, @pattern, before, selection) } else { [] }

  scope = Scope(selection, text.size())
  proof cursor.backward_from(bytes, @pattern, before, selection, scope)
  proof cursor.backward_wrap(bytes, @pattern, before, selection, scope, bytes.size + 1)
  window = scope.passed_backward(before, @pattern.size)
  Search(text, scope, @pattern, @backward, @grams, window, wrap)
}
