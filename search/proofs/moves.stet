// Why each of the search's moves passes no match.

import masks
import ../batch { bit_list, run_list }
import ../cut { has_no_period_below, is_critical, repeats_across }
import ../cycle { is_cycle_of }
import ../direction { Direction }
import ../model { agrees, begins_at, has_no_match, has_period, matches_from }
import ../plan { Plan }
import ./plain { pass_over }

// A match that began within the part that agreed would make a repetition across the cut. That's a
// period of the whole pattern, so that match would differ at the same byte.
pub proof fn after_difference(text: [u8], plan: Plan, window: Int, difference: Int) {
  spec pattern = plan.pattern()

  require plan.cut <= difference < pattern.size, agrees(text, window, pattern, plan.cut, difference)
  require text[window + difference] != pattern[difference]

  claim every other in window..window + difference - plan.cut + 1 {
    not appears_at(text, pattern, other)
  } by {
    if other > window and appears_at(text, pattern, other) {
      overlap_is_period(text, plan, window, other - window, difference)
    }
  }
}

pub proof fn after_right_part(text: [u8], plan: Plan, window: Int) {
  spec pattern = plan.pattern()

  require pattern.size > 0, agrees(text, window, pattern, plan.cut, pattern.size)

  claim every other in window + 1..window + plan.shift { not appears_at(text, pattern, other) } by {
    if appears_at(text, pattern, other) {
      overlap_is_period(text, plan, window, other - window, pattern.size)
    }
  }

  claim begins_at(text, pattern, window + plan.shift, plan.overlap)
}

proof fn overlap_is_period(text: [u8], plan: Plan, window: Int, distance: Int, end: Int) {
  spec pattern = plan.pattern()

  require agrees(text, window, pattern, plan.cut, end), appears_at(text, pattern, window + distance)
  require 0 < distance <= pattern.size, end >= min(plan.cut + distance, pattern.size)

  claim has_period(pattern, distance) and plan.cut < distance

  // Both windows agree with the text just after the cut, and the cut is critical.
  prove repeats_across(pattern, plan.cut, distance)
}

pub proof fn after_last_byte(text: [u8], plan: Plan, window: Int) {
  spec pattern = plan.pattern()

  require pattern.size > 0, 0 <= window <= text.size - pattern.size

  spec byte = text[window + pattern.size - 1]
  claim plan.skips[byte] <= pattern.size
  claim every other in window..window + plan.skips[byte] { not appears_at(text, pattern, other) }
}

// Each window from this one up to the sample covers it, and the pattern has no such bytes.
pub proof fn after_sample(
  text: [u8],
  pattern: [u8],
  direction: Direction,
  window: Int,
  sample: [u8],
) {
  spec lead = pattern.size - sample.size

  require sample.size > 0, lead >= 0, appears_at(text, direction.view(sample), window + lead)
  require every at in 0..pattern.size { not appears_at(pattern, sample, at) }

  claim every other in window..window + lead + 1 {
    not appears_at(text, direction.view(pattern), other)
  } by {
    spec offset = window + lead - other
    spec at = if direction is :forward { offset } else { lead - offset }
    if appears_at(text, direction.view(pattern), other) { prove appears_at(pattern, sample, at) }
  }
}

// There are `count` matches, a step apart, from this window on.
pub spec fn is_run(text: [u8], pattern: [u8], window: Int, step: Int, count: Int) -> Bool {
  decreases count

  count <= 0
    or appears_at(text, pattern, window) and is_run(text, pattern, window + step, step, count - 1)
}

// Each period that follows what's known completes another match.
pub proof fn after_cycle(text: [u8], plan: Plan, window: Int, count: Int) {
  spec pattern = plan.pattern()

  require pattern.size > 0,
    plan.is_periodic(),
    begins_at(text, pattern, window, plan.overlap),
    count >= 0
  require is_cycle_of(text[window + plan.overlap..], pattern[plan.overlap..], count * plan.shift)
  decreases count

  claim is_run(text, pattern, window, plan.shift, count)
  claim begins_at(text, pattern, window + count * plan.shift, plan.overlap)

  if count > 0 { after_cycle(text, plan, window + plan.shift, count - 1) }
}

// A run has no other matches between its own.
pub proof fn run_is_listed(text: [u8], plan: Plan, window: Int, count: Int) {
  spec (pattern, end) = (plan.pattern(), window + count * plan.shift)

  require count >= 0, is_run(text, pattern, window, plan.shift, count)
  decreases count

  claim matches_from(text, pattern, window)
    == run_list(end - plan.shift, plan.shift, count) + matches_from(text, pattern, end)
  claim count == 0 or end - plan.shift + pattern.size <= text.size

  if count > 0 {
    if pattern.size > 0 { after_right_part(text, plan, window) }
    pass_over(text, pattern, window + 1, window + plan.shift)
    run_is_listed(text, plan, window + plan.shift, count - 1)
  }
}

pub proof fn empty_pattern_runs(text: [u8], window: Int, count: Int) {
  require window >= 0, window + count <= text.size + 1
  decreases count
  claim is_run(text, [], window, 1, count)

  if count > 0 { empty_pattern_runs(text, window + 1, count - 1) }
}

// The bits stand for just the matches from `start` to the end of their block.
spec fn are_matches(text: [u8], pattern: [u8], start: Int, origin: Int, bits: u64) -> Bool {
  every k in 0..64 {
    has_bit(bits, k) == (origin + k >= start and appears_at(text, pattern, origin + k))
  }
}

pub proof fn block_is_listed(text: [u8], pattern: [u8], start: Int, origin: Int, bits: u64) {
  require start <= origin + 64, has_no_match(text, pattern, start, origin)
  require are_matches(text, pattern, start, origin, bits)

  decreases bits
  claim matches_from(text, pattern, start)
    == bit_list(origin, 1, bits) + matches_from(text, pattern, origin + 64)

  spec first = origin + masks.first_set_bit(bits)

  pass_over(text, pattern, start, first)
  if bits != 0 {
    block_is_listed(text, pattern, first + 1, origin, masks.clear_first_set_bit(bits))
  }
}

pub proof fn last_match_in_block(text: [u8], pattern: [u8], start: Int, origin: Int, bits: u64) {
  spec last = origin + 63 - bits.leading_zeros()

  require bits != 0, are_matches(text, pattern, start, origin, bits)

  claim max(start, origin) <= last and appears_at(text, pattern, last)
  claim every window in last + 1..origin + 64 { not appears_at(text, pattern, window) }
}
