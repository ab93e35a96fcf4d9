// Ties a search's windows to the caller's cursor and selection, and to positions in the buffer.

import ../batch { mirror, shift }
import ../direction { Direction }
import ../model { has_no_repeat, is_selected_match, matches_before, matches_from, selected }
import ../selection { Scope, Selection }

spec fn is_scope_of(scope: Scope, text: [u8], selection: Selection?) -> Bool {
  start = if selection is some(given) { max(given.start, 0) } else { 0 }
  end = if selection is some(given) { min(given.end, text.size) } else { text.size }
  scope.is_void == (start > end)
    and scope.start == (if scope.is_void { 0 } else { start })
    and scope.end == if scope.is_void { 0 } else { end }
}

pub proof fn forward_from(
  text: [u8],
  pattern: [u8],
  from: Int,
  selection: Selection?,
  scope: Scope,
) {
  require is_scope_of(scope, text, selection)

  spec place_count = max(scope.end - scope.start - pattern.size + 1, 0)
  spec window = if scope.is_void {
    place_count
  } else {
    min(max(from - scope.start, 0), place_count)
  }

  spec seen = Direction.forward.view(text[scope.start..scope.end])
  spec windows = matches_from(seen, Direction.forward.view(pattern), window)

  decreases text.size + 1 - from

  claim shift(windows, scope.start)
    == selected(matches_from(text, pattern, from), pattern.size, selection)

  if from + pattern.size <= text.size {
    forward_from(text, pattern, from + 1, selection, scope)
    prove is_selected_match(text, pattern, selection, from)
      == (not scope.is_void
        and appears_at(seen, Direction.forward.view(pattern), from - scope.start))
  }
}

pub proof fn backward_from(
  text: [u8],
  pattern: [u8],
  before: Int,
  selection: Selection?,
  scope: Scope,
) {
  require is_scope_of(scope, text, selection)

  spec place_count = max(scope.end - scope.start - pattern.size + 1, 0)
  spec window = if scope.is_void {
    place_count
  } else {
    place_count - min(max(before - scope.start, 0), place_count)
  }

  spec seen = Direction.backward.view(text[scope.start..scope.end])
  spec windows = matches_from(seen, Direction.backward.view(pattern), window)

  decreases before

  claim mirror(windows, scope.end - pattern.size)
    == selected(matches_before(text, pattern, before), pattern.size, selection)

  if before > 0 { backward_from(text, pattern, before - 1, selection, scope) }
}

// The windows that a search skips at first are the matches that it has to wrap around to. This says
// so of those from `at` on.
pub proof fn forward_wrap(
  text: [u8],
  pattern: [u8],
  from: Int,
  selection: Selection?,
  scope: Scope,
  at: Int,
) {
  require is_scope_of(scope, text, selection)

  spec place_count = max(scope.end - scope.start - pattern.size + 1, 0)
  spec first = min(max(from - scope.start, 0), place_count)
  spec seen = Direction.forward.view(text[scope.start..scope.end])
  spec windows =
    matches_from(seen, Direction.forward.view(pattern), min(max(at - scope.start, 0), place_count))
  spec found = selected(matches_from(text, pattern, at), pattern.size, selection)

  decreases text.size + 1 - at

  claim found.filter(other => other < from)
    == if scope.is_void { [] } else { shift(windows.filter(other => other < first), scope.start) }

  if at + pattern.size <= text.size {
    forward_wrap(text, pattern, from, selection, scope, at + 1)
    prove is_selected_match(text, pattern, selection, at)
      == (not scope.is_void and appears_at(seen, Direction.forward.view(pattern), at - scope.start))
  }
}

// This says so of those before `at`.
pub proof fn backward_wrap(
  text: [u8],
  pattern: [u8],
  before: Int,
  selection: Selection?,
  scope: Scope,
  at: Int,
) {
  require is_scope_of(scope, text, selection)

  spec place_count = max(scope.end - scope.start - pattern.size + 1, 0)
  spec first = place_count - min(max(before - scope.start, 0), place_count)
  spec seen = Direction.backward.view(text[scope.start..scope.end])
  spec window = place_count - min(max(at - scope.start, 0), place_count)
  spec windows = matches_from(seen, Direction.backward.view(pattern), window)
  spec found = selected(matches_before(text, pattern, at), pattern.size, selection)

  decreases at

  claim found.filter(other => other >= before)
    == if scope.is_void {
      []
    } else {
      mirror(windows.filter(other => other < first), scope.end - pattern.size)
    }

  if at > 0 {
    backward_wrap(text, pattern, before, selection, scope, at - 1)
    spec last = scope.end - pattern.size
    prove is_selected_match(text, pattern, selection, at - 1)
      == (not scope.is_void and appears_at(seen, Direction.backward.view(pattern), last - (at - 1)))
  }
}

// The byte-by-byte search lists each match on its side of the cursor, and nothing else. They're in
// order, so the first is the nearest.
pub proof fn all_from(text: [u8], pattern: [u8], from: Int, selection: Selection?) {
  spec found = selected(matches_from(text, pattern, from), pattern.size, selection)

  decreases text.size + 1 - from

  claim every at in found { at >= from }
  claim every at: Int {
    found.has(at) == (at >= from and is_selected_match(text, pattern, selection, at))
  }

  claim every i in 1..found.size { found[i - 1] < found[i] }
  claim has_no_repeat(found)
  claim every at in found { found[0] <= at }

  if from + pattern.size <= text.size { all_from(text, pattern, from + 1, selection) }
}

pub proof fn all_before(text: [u8], pattern: [u8], before: Int, selection: Selection?) {
  spec found = selected(matches_before(text, pattern, before), pattern.size, selection)

  decreases before

  claim every at in found { at < before }
  claim every at: Int {
    found.has(at) == (at < before and is_selected_match(text, pattern, selection, at))
  }

  claim every i in 1..found.size { found[i - 1] > found[i] }
  claim has_no_repeat(found)
  claim every at in found { found[0] >= at }

  if before > 0 { all_before(text, pattern, before - 1, selection) }
}

// What a search wraps around to is each match on the other side of its cursor, in order.
pub proof fn all_wrapped_from(
  text: [u8],
  pattern: [u8],
  from: Int,
  selection: Selection?,
  start: Int,
) {
  spec found =
    selected(matches_from(text, pattern, start), pattern.size, selection).filter(at => at < from)

  decreases text.size + 1 - start

  claim every at in found { start <= at < from }
  claim every at: Int {
    found.has(at) == (start <= at < from and is_selected_match(text, pattern, selection, at))
  }

  claim every i in 1..found.size { found[i - 1] < found[i] }
  claim has_no_repeat(found)
  claim every at in found { found[0] <= at }

  if start + pattern.size <= text.size {
    all_wrapped_from(text, pattern, from, selection, start + 1)
  }
}

pub proof fn all_wrapped_before(
  text: [u8],
  pattern: [u8],
  before: Int,
  selection: Selection?,
  end: Int,
) {
  spec found =
    selected(matches_before(text, pattern, end), pattern.size, selection).filter(at => at >= before)

  decreases end

  claim every at in found { before <= at < end }
  claim every at: Int {
    found.has(at) == (before <= at < end and is_selected_match(text, pattern, selection, at))
  }

  claim every i in 1..found.size { found[i - 1] > found[i] }
  claim has_no_repeat(found)
  claim every at in found { found[0] >= at }

  if end > 0 {
    all_wrapped_before(text, pattern, before, selection, end - 1)
  }
}

// A wrapping pass has just the matches of its two parts, and has none twice.
pub proof fn joined(ahead: [Int], wrapped: [Int]) {
  require has_no_repeat(ahead), has_no_repeat(wrapped)
  require every at in wrapped { not ahead.has(at) }

  claim every at: Int {
    (ahead + wrapped).has(at) == (ahead.has(at) or wrapped.has(at))
  }

  claim has_no_repeat(ahead + wrapped)
}
