// Ties a search's windows to the caller's cursor and selection, and to positions in the buffer.

import ../batch { mirror, shift }
import ../direction { Direction }
import ../model { is_selected_match, matches_before, matches_from, selected }
import ../selection { Scope, Selection }

spec fn is_scope_of(scope: Scope, text: [u8], selection: Selection?) -> Bool {
  start = if selection is some(given) { max(given.start, 0) } else { 0 }
  end = if selection is some(given) { min(given.end, text.size) } else { text.size }
  scope.is_void == (start > end)
    and scope.start == (if scope.is_void { 0 } else { start })
    and scope.end == if scope.is_void { 0 } else { end }
}

pub proof fn forward_from(
  text: [u8],
  pattern: [u8],
  from: Int,
  selection: Selection?,
  scope: Scope,
) {
  require is_scope_of(scope, text, selection)

  spec place_count = max(scope.end - scope.start - pattern.size + 1, 0)
  spec window = if scope.is_void {
    place_count
  } else {
    min(max(from - scope.start, 0), place_count)
  }

  spec seen = Direction.forward.view(text[scope.start..scope.end])
  spec windows = matches_from(seen, Direction.forward.view(pattern), window)

  decreases text.size + 1 - from

  claim shift(windows, scope.start)
    == selected(matches_from(text, pattern, from), pattern.size, selection)

  if from + pattern.size <= text.size {
    forward_from(text, pattern, from + 1, selection, scope)
    prove is_selected_match(text, pattern, selection, from)
      == (not scope.is_void
        and appears_at(seen, Direction.forward.view(pattern), from - scope.start))
  }
}

pub proof fn backward_from(
  text: [u8],
  pattern: [u8],
  before: Int,
  selection: Selection?,
  scope: Scope,
) {
  require is_scope_of(scope, text, selection)

  spec place_count = max(scope.end - scope.start - pattern.size + 1, 0)
  spec window = if scope.is_void {
    place_count
  } else {
    place_count - min(max(before - scope.start, 0), place_count)
  }

  spec seen = Direction.backward.view(text[scope.start..scope.end])
  spec windows = matches_from(seen, Direction.backward.view(pattern), window)

  decreases before

  claim mirror(windows, scope.end - pattern.size)
    == selected(matches_before(text, pattern, before), pattern.size, selection)

  if before > 0 { backward_from(text, pattern, before - 1, selection, scope) }
}

// The two lists begin with the nearest match, if there is one.
pub proof fn first_from(text: [u8], pattern: [u8], from: Int, selection: Selection?) {
  spec first = selected(matches_from(text, pattern, from), pattern.size, selection).first()

  decreases text.size + 1 - from

  claim if first is some(at) {
    at >= from and is_selected_match(text, pattern, selection, at)
  }

  claim every at in from..(first else text.size + 1) {
    not is_selected_match(text, pattern, selection, at)
  }

  if from + pattern.size <= text.size { first_from(text, pattern, from + 1, selection) }
}

pub proof fn first_before(text: [u8], pattern: [u8], before: Int, selection: Selection?) {
  spec first = selected(matches_before(text, pattern, before), pattern.size, selection).first()

  decreases before

  claim if first is some(at) {
    at < before and is_selected_match(text, pattern, selection, at)
  }

  claim every at in (first else -1) + 1..before {
    not is_selected_match(text, pattern, selection, at)
  }

  if before > 0 { first_before(text, pattern, before - 1, selection) }
}

// They have each match on their side of the cursor, in order, and nothing else.
pub proof fn all_from(text: [u8], pattern: [u8], from: Int, selection: Selection?) {
  spec found = selected(matches_from(text, pattern, from), pattern.size, selection)

  decreases text.size + 1 - from

  claim every at in found { at >= from }
  claim every at: Int {
    found.has(at) == (at >= from and is_selected_match(text, pattern, selection, at))
  }

  claim every i in 1..found.size { found[i - 1] < found[i] }

  if from + pattern.size <= text.size { all_from(text, pattern, from + 1, selection) }
}

pub proof fn all_before(text: [u8], pattern: [u8], before: Int, selection: Selection?) {
  spec found = selected(matches_before(text, pattern, before), pattern.size, selection)

  decreases before

  claim every at in found { at < before }
  claim every at: Int {
    found.has(at) == (at < before and is_selected_match(text, pattern, selection, at))
  }

  claim every i in 1..found.size { found[i - 1] > found[i] }

  if before > 0 { all_before(text, pattern, before - 1, selection) }
}
