// Prepares a pattern for searching in one direction, by Crochemore and Perrin's two-way algorithm.
// "Left" and "right" are as that direction sees the pattern.

import ./cut { Cut, has_no_period_below, is_critical }
import ./cycle { Cycle, max_period }
import ./direction { Direction, block_size }
import ./model { has_period }
import ./sieve { Sieve }

// The bad-byte table holds no longer move than this, which keeps it small.
pub const max_skip = 0xffff

pub type Plan {
  pub readonly direction: Direction,

  // Where the right part begins. The cut is critical, which means that no repetition across it is
  // shorter than the whole pattern's period. So a mismatch in the right part rules out every window
  // whose cut is at or before the byte that differed.
  pub readonly cut: Int,

  // How far the window moves once the right part has matched.
  pub readonly shift: Int,

  // How many bytes at the start of the window are then known to match already.
  pub readonly overlap: Int,

  // This is only there if the shift is the pattern's period, and is short.
  pub readonly cycle: Cycle?,

  // The bad-byte table: how far a window that ends with each byte can move without passing a match.
  // It's 0 only for the pattern's own last byte.
  pub readonly skips: [u16; 256],

  pub readonly sieve: Sieve,

  // The comparisons and lookups that preparing took.
  pub readonly examined: Int,
} where shift > 0
  claim if @pattern().size == 0 {
    @cut == 0 and @shift == 1 and @overlap == 0 and @cycle is none
  } else {
    is_critical(@pattern(), @cut)
      and has_no_period_below(@pattern(), @shift)
      and 0 <= @cut < @shift <= @pattern().size
      and (@is_periodic() or @overlap == 0 and 2 * @shift > @pattern().size)
  }
  claim if @cycle is some(cycle) {
    @is_periodic()
      and @shift <= max_period
      and 0 <= @overlap
      and cycle.direction == @direction
      and cycle.unit == @pattern()[@overlap..]
  }
  claim are_safe_skips(@skips, @pattern(), 0)
  claim 0 <= @examined <= 7 * @pattern().size

// The pattern that it was made for, as its direction sees it.
pub spec fn Plan.pattern(self) -> [u8] { @sieve.pattern }

pub spec fn Plan.is_periodic(self) -> Bool {
  @overlap == @pattern().size - @shift and has_period(@pattern(), @shift)
}

// The pattern has no byte nearer to its end than that byte's skip, apart from its last `from`
// bytes.
pub spec fn are_safe_skips(skips: [u16; 256], pattern: [u8], from: Int) -> Bool {
  (every skip in skips { skip <= pattern.size })
    and every at in 0..pattern.size - max(from, 0) { skips[pattern[at]] <= pattern.size - 1 - at }
}

pub fn Plan.new(pattern: [u8], direction: Direction) -> Plan {
  claim result.direction == direction and result.pattern() == direction.view(pattern)

  if pattern.is_empty() {
    return Plan {
      direction,
      cut: 0,
      shift: 1,
      overlap: 0,
      cycle: none,
      skips: [0; 256],
      sieve: Sieve(pattern, direction, 0),
      examined: 0,
    }
  }

  var examined = 0
  Cut { at: cut, shift, is_periodic } = Cut(pattern, direction, edit examined)
  overlap = if is_periodic { pattern.size - shift } else { 0 }
  cycle = if is_periodic and shift <= max_period { Cycle(pattern, direction, shift) } else { none }

  longest = min(pattern.size, max_skip)
  var skips = [u16(longest); 256], counts = [u16(0); 256]
  for distance in reverse 0..longest {
    invariant are_safe_skips(skips, direction.view(pattern), distance)
    invariant every skip in skips { skip <= longest }
    invariant every byte in 0..256 { counts[byte] == 0 or skips[byte] < longest }

    byte = direction.byte(pattern, pattern.size - 1 - distance)
    skips[byte] = u16(distance)
    counts[byte] += 1
  }

  sieve = Sieve(pattern, direction, telling_offset(pattern.size, cut, skips, counts))

  // These are the bytes that the table, the sieve and the cycle read.
  examined += longest + min(pattern.size, block_size) + if cycle is none { 0 } else { shift }
  Plan { direction, cut, shift, overlap, cycle, skips, sieve, examined }
}

// Guesses where the pattern is least like the text, for the sieve to test. That's at a byte which
// is rare in it, or else at the cut, where it's least repetitive. Any guess finds the same matches.
fn telling_offset(size: Size, cut: Size, skips: [u16; 256], counts: [u16; 256]) -> Size {
  proved require every byte in 0..256 { counts[byte] == 0 or skips[byte] < size }

  if size <= block_size { return cut }

  var offset = cut, fewest = min(size, max_skip) / block_size + 1
  for byte, count in counts {
    if 0 < count < fewest { (offset, fewest) = (size - 1 - skips[byte], Int(count)) }
  }

  offset
}
