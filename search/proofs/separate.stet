// What is true of the matches that `separated` keeps, said without its steps.

import ../direction { Direction }
import ../model { separated }

// How far a pass goes from one position to reach another.
pub spec fn distance(direction: Direction, from: Int, to: Int) -> Int {
  if direction is :forward { to - from } else { from - to }
}

// The match at `at` is the one at `kept`, or else comes after it and shares a byte with it.
pub spec fn covers(direction: Direction, kept: Int, at: Int, size: Int) -> Bool {
  0 <= distance(direction, kept, at) < max(size, 1)
}

// Each is a match, none overlaps the one before it, and no match is left out without a reason.
pub proof fn are_nearest(direction: Direction, matches: [Int], size: Int, last: Int?) {
  require size >= 0,
    every i in 1..matches.size { distance(direction, matches[i - 1], matches[i]) > 0 }
  require if last is some(at) and matches.size > 0 { distance(direction, at, matches[0]) > 0 }

  spec kept = separated(matches, size, last)

  decreases matches.size

  claim every at in kept { matches.has(at) }
  claim if last is some(at) and kept.size > 0 { distance(direction, at, kept[0]) >= max(size, 1) }
  claim every i in 1..kept.size { distance(direction, kept[i - 1], kept[i]) >= max(size, 1) }
  claim every at in matches {
    last is some(other) and covers(direction, other, at, size)
      or kept.any(other => covers(direction, other, at, size))
  }

  if matches.size > 0 {
    are_nearest(direction, matches[1..], size, last)
    are_nearest(direction, matches[1..], size, matches[0])
  }
}

// The same holds of the rest of a pass, since a match that's clear of the last one taken is clear
// of them all.
pub proof fn are_nearest_after(
  direction: Direction,
  matches: [Int],
  taken: [Int],
  rest: [Int],
  size: Int,
) {
  require size >= 0,
    matches == taken + rest,
    every i in 1..matches.size { distance(direction, matches[i - 1], matches[i]) > 0 }

  spec kept = separated(rest, size, taken.last())

  claim every at in kept { matches.has(at) }
  claim every at in kept {
    every earlier in taken { distance(direction, earlier, at) >= max(size, 1) }
  }

  claim every i in 1..kept.size { distance(direction, kept[i - 1], kept[i]) >= max(size, 1) }
  claim every at in matches {
    taken.any(other => covers(direction, other, at, size))
      or kept.any(other => covers(direction, other, at, size))
  }

  last_is_farthest(direction, taken)
  are_nearest(direction, rest, size, taken.last())
}

proof fn last_is_farthest(direction: Direction, matches: [Int]) {
  require every i in 1..matches.size { distance(direction, matches[i - 1], matches[i]) > 0 }
  decreases matches.size
  claim every at in matches { distance(direction, at, matches[matches.size - 1]) >= 0 }

  if matches.size > 0 { last_is_farthest(direction, matches[..matches.size - 1]) }
}
