// Prepares a pattern for searching in one direction, by Crochemore and Perrin's two-way algorithm.
// "Left" and "right" are as that direction sees the pattern.

import ./direction { Direction }
import ./sieve { Probe }

pub type Plan {
  pub readonly direction: Direction,

  // Where the right part begins. The cut is critical, which means that no repetition across it is
  // shorter than the whole pattern's period. So a mismatch in the right part rules out every window
  // whose cut is at or before the byte that differed.
  pub readonly cut: Int,

  // How far the window moves once the right part has matched.
  pub readonly shift: Int,

  // How many bytes at the start of the window are then known to match already.
  pub readonly overlap: Int,

  // The bad-byte table: how far a window that ends with each byte can move without passing a match.
  // It's 0 only for the pattern's own last byte.
  pub readonly skips: [Size; 256],

  // The two bytes that the sieve tests. Their offsets differ unless the pattern has only one byte,
  // and an empty pattern has none.
  pub readonly probes: [Probe; 2]?,

  // The comparisons and lookups that preparing took.
  pub readonly examined: Int,
} where shift > 0

pub fn Plan.new(pattern: [u8], direction: Direction) -> Plan {
  if pattern.is_empty() {
    return Plan {
      direction,
      cut: 0,
      shift: 1,
      overlap: 0,
      skips: [0; 256],
      probes: none,
      examined: 0,
    }
  }

  // Of the greatest suffixes under two opposite orders, the shorter begins at a critical cut.
  var examined = 0
  rising = greatest_suffix(pattern, direction, (a, b) => a < b, edit examined)
  falling = greatest_suffix(pattern, direction, (a, b) => a > b, edit examined)
  right = if rising.start > falling.start { rising } else { falling }
  cut = right.start

  // If the left part keeps to the right part's period, that's the whole pattern's. Otherwise the
  // pattern's period is longer than either part, and it's enough to know that.
  is_periodic = left_part_repeats(pattern, direction, right, edit examined)
  shift = if is_periodic { right.period } else { max(cut, pattern.size - cut) + 1 }
  overlap = if is_periodic { pattern.size - shift } else { 0 }

  var skips: [Size; 256] = [pattern.size; 256], counts = [0; 256]
  for offset in 0..pattern.size {
    byte = direction.byte(pattern, offset)
    examined += 1
    skips[byte] = pattern.size - 1 - offset
    counts[byte] += 1
  }

  probes = choose_probes(pattern.size, skips, counts)
  Plan { direction, cut, shift, overlap, skips, probes, examined }
}

// Any choice finds the same matches. The sieve is fastest if few windows pass, so this takes two
// different values where it can, since no run of one byte has both.
fn choose_probes(size: Int, skips: [Size; 256], counts: [Int; 256]) -> [Probe; 2] {
  rarest = rarest_byte(counts, none) else panic("the pattern isn't empty")
  first = Probe { offset: size - 1 - skips[rarest], byte: rarest }
  other = rarest_byte(counts, rarest) else return [first, Probe { offset: 0, byte: rarest }]
  [first, Probe { offset: size - 1 - skips[other], byte: other }]
}

// Guesses which of the pattern's bytes the text has least of.
fn rarest_byte(counts: [Int; 256], excluded: u8?) -> u8? {
  var rarest: u8? = none
  for value, count in counts {
    byte = u8(value)
    if count == 0 or byte == excluded { continue }
    if rarest is some(best) and (is_filler(best), counts[best]) <= (is_filler(byte), count) {
      continue
    }

    rarest = byte
  }

  rarest
}

// Unused space on a disk or a flash chip is full of these.
fn is_filler(byte: u8) -> Bool { byte is 0x00 | 0xff }

type Suffix { start: Int, period: Int }

// Finds the suffix that sorts last, in fewer than two comparisons for each byte.
fn greatest_suffix(
  pattern: [u8],
  direction: Direction,
  is_less: fn(u8, u8) -> Bool,
  edit examined: Int,
) -> Suffix {
  // The suffix at `rival` agrees with the best one so far for `agreed` bytes.
  var start = 0, period = 1, rival = 1, agreed = 0
  while rival + agreed < pattern.size {
    invariant 0 <= start < rival and 0 <= agreed < period <= rival - start
    decreases (pattern.size - start, pattern.size - rival - agreed)

    best_byte = direction.byte(pattern, start + agreed)
    rival_byte = direction.byte(pattern, rival + agreed)
    examined += 1
    if rival_byte == best_byte {
      agreed += 1
      if agreed == period { (rival, agreed) = (rival + period, 0) }
    } else if is_less(rival_byte, best_byte) {
      (rival, agreed) = (rival + agreed + 1, 0)
      period = rival - start
    } else {
      (start, period, rival, agreed) = (rival, 1, rival + 1, 0)
    }
  }

  Suffix { start, period }
}

fn left_part_repeats(
  pattern: [u8],
  direction: Direction,
  right: Suffix,
  edit examined: Int,
) -> Bool {
  for offset in 0..right.start {
    examined += 1
    if direction.byte(pattern, offset) != direction.byte(pattern, offset + right.period) {
      return false
    }
  }

  true
}
