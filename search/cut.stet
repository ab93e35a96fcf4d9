// Cuts a pattern at a critical point, by Crochemore and Perrin's method. "Left" and "right" are as
// the direction sees the pattern.

part proofs/cut

import ./direction { Direction }
import ./model { has_period, repeats }
import ./suffix {
  Order, Suffix, greatest_suffix, is_greatest, is_shortest_period, loses, pass_equal,
}

// Any repetition across the cut is a period of the whole pattern, and is longer than the left part.
pub spec fn is_critical(pattern: [u8], cut: Int) -> Bool {
  opaque

  0 <= cut < pattern.size and every period in 1..=pattern.size {
    if repeats_across(pattern, cut, period) { has_period(pattern, period) and cut < period }
  }
}

pub spec fn repeats_across(pattern: [u8], cut: Int, period: Int) -> Bool {
  repeats(pattern, period, max(cut, period), min(cut + period, pattern.size))
}

pub spec fn has_no_period_below(pattern: [u8], limit: Int) -> Bool {
  opaque

  every period in 1..limit { not has_period(pattern, period) }
}

// If the pattern is periodic, `shift` is its shortest period. Otherwise that's at least `shift`.
pub data Cut { at: Size, shift: Size, is_periodic: Bool }

pub fn Cut.new(pattern: [u8], direction: Direction, edit examined: Int) -> Cut {
  require not pattern.is_empty()
  spec seen = direction.view(pattern)
  claim is_critical(seen, result.at) and has_no_period_below(seen, result.shift)
  claim result.at < result.shift <= pattern.size
  claim if result.is_periodic {
    has_period(seen, result.shift) and result.at + result.shift <= pattern.size
  } else {
    2 * result.shift > pattern.size
  }

  claim old examined <= examined <= old examined + 2 * pattern.size + 3 * result.at

  // Of the greatest suffixes under two opposite orders, the shorter begins at a critical cut.
  rising = greatest_suffix(pattern, direction, :rising, edit examined)
  falling = greatest_suffix(pattern, direction, :falling, edit examined)
  right = if rising.start > falling.start { rising } else { falling }
  at = right.start
  proof later_suffix_is_critical(seen, rising.start, falling.start)

  // If the left part keeps to the right part's period, that's the whole pattern's. Otherwise the
  // pattern's period is longer than either part, and it's enough to know that.
  is_periodic = left_part_repeats(pattern, direction, right, edit examined)
  proof shift_is_safe(seen, at, right.period)
  shift = if is_periodic { right.period } else { max(at, pattern.size - at) + 1 }
  Cut { at, shift, is_periodic }
}

fn left_part_repeats(
  pattern: [u8],
  direction: Direction,
  right: Suffix,
  edit examined: Int,
) -> Bool {
  require 0 <= right.start, 0 < right.period <= pattern.size - right.start
  spec seen = direction.view(pattern)
  claim result == repeats(seen, right.period, right.period, right.start + right.period)
  claim old examined <= examined <= old examined + right.start

  for offset in 0..right.start {
    invariant repeats(seen, right.period, right.period, offset + right.period)

    examined += 1
    if direction.byte(pattern, offset) != direction.byte(pattern, offset + right.period) {
      return false
    }
  }

  true
}
