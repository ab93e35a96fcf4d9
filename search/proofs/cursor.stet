// Ties a search's windows to the caller's cursor, and to positions in the buffer.

import ../batch { mirror }
import ../direction { Direction }
import ../model { matches_before, matches_from }

pub proof fn forward_from(text: [u8], pattern: [u8], from: Int) {
  spec window = from.clamp(0, max(text.size - pattern.size + 1, 0))
  claim matches_from(Direction.forward.view(text), Direction.forward.view(pattern), window)
    == matches_from(text, pattern, from)
}

pub proof fn backward_from(text: [u8], pattern: [u8], before: Int) {
  spec place_count = max(text.size - pattern.size + 1, 0)
  spec window = place_count - min(max(before, 0), place_count)
  spec windows =
    matches_from(Direction.backward.view(text), Direction.backward.view(pattern), window)

  decreases before

  claim mirror(windows, text.size - pattern.size) == matches_before(text, pattern, before)

  if before > 0 { backward_from(text, pattern, before - 1) }
}

// The two lists begin with the nearest match, if there is one.
pub proof fn first_from(text: [u8], pattern: [u8], from: Int) {
  spec first = matches_from(text, pattern, from).first()

  decreases text.size + 1 - from

  claim if first is some(at) { at >= from and appears_at(text, pattern, at) }
  claim every at in from..(first else text.size + 1) { not appears_at(text, pattern, at) }

  if from + pattern.size <= text.size { first_from(text, pattern, from + 1) }
}

pub proof fn first_before(text: [u8], pattern: [u8], before: Int) {
  spec first = matches_before(text, pattern, before).first()

  decreases before

  claim if first is some(at) { at < before and appears_at(text, pattern, at) }
  claim every at in (first else -1) + 1..before { not appears_at(text, pattern, at) }

  if before > 0 { first_before(text, pattern, before - 1) }
}

// They have each match on their side of the cursor, in order, and nothing else.
pub proof fn all_from(text: [u8], pattern: [u8], from: Int) {
  spec found = matches_from(text, pattern, from)

  decreases text.size + 1 - from

  claim every at in found { at >= from }
  claim every at: Int {
    found.has(at) == (at >= from and appears_at(text, pattern, at))
  }

  claim every i in 1..found.size { found[i - 1] < found[i] }

  if from + pattern.size <= text.size { all_from(text, pattern, from + 1) }
}

pub proof fn all_before(text: [u8], pattern: [u8], before: Int) {
  spec found = matches_before(text, pattern, before)

  decreases before

  claim every at in found { at < before }
  claim every at: Int {
    found.has(at) == (at < before and appears_at(text, pattern, at))
  }

  claim every i in 1..found.size { found[i - 1] > found[i] }

  if before > 0 { all_before(text, pattern, before - 1) }
}
