// Tests up to 2,048 windows at a time against a segment of the pattern, with vector instructions.
//
// It first reads the text into a plane for each of the segment's byte values, with a bit for each
// byte that has the value. Shifting a plane by an offset then tests that byte of the segment in
// every window at once. So the text is read once or twice, however many bytes have to be tested.

import masks
import ./direction { Direction, block_size }

pub const max_blocks = 32
pub const max_windows = max_blocks * block_size

// One reading of the text makes this many planes.
const group_size = 4
pub const max_groups = 2
const max_values = group_size * max_groups

pub type BlockCount = Int where 1 <= it <= max_blocks

// A word for each block of 64 windows, with a bit for each window, from the lowest up.
pub type Candidates = [u64; max_blocks]

// The windows in start..end that passed. `blocks` has a bit for each block that has any.
pub data Sifted {
  start: Size = 0,
  end: Size = 0,
  blocks: u32 = 0,
  candidates: Candidates = [0; max_blocks],
}

pub type Sieve {
  // The offset in the pattern where the segment begins. It's at most a block long.
  pub readonly start: Size,

  // The values to test, in that order, each with a bit for every offset where the segment has it.
  values: [u8; max_values],
  offsets: [u64; max_values],

  // The sieve tests every byte of the pattern, so each candidate is a match.
  pub readonly is_exact: Bool,
}

// The segment surrounds the critical cut, since that's where a pattern is least repetitive.
pub fn Sieve.new(pattern: [u8], direction: Direction, cut: Int) -> Sieve {
  size = min(pattern.size, block_size)
  start = (cut - size / 2).clamp(0, pattern.size - size)
  var segment = [u8(0); block_size]
  segment[..size].copy_from(direction.part(pattern, start, size))
  if direction is :backward { segment[..size].reverse() }

  var values = [u8(0); max_values], offsets = [u64(0); max_values]
  var ranks = [Int.max_value(); max_values], value_count = 0
  var left: u64 = if size == 0 { 0 } else { u64.max_value() >> (block_size - size) }
  for at, value in segment {
    if left == 0 { break }
    if (left >> at) & 1 == 0 { continue }
    places = left & masks.bitmask_x64(lane => segment[lane] == value)
    left &= ~places
    value_count += 1

    // This is an insertion sort that keeps the lowest ranks.
    rank = places.count_ones() + commonness(value)
    for slot in reverse 0..max_values {
      if ranks[slot] <= rank { break }
      if slot + 1 < max_values {
        (values[slot + 1], offsets[slot + 1], ranks[slot + 1]) =
          (values[slot], offsets[slot], ranks[slot])
      }

      (values[slot], offsets[slot], ranks[slot]) = (value, places, rank)
    }
  }

  Sieve { start, values, offsets, is_exact: size == pattern.size and value_count <= max_values }
}

// Guesses how common a value is on a disk. Any guess finds the same matches, but the sieve is
// fastest if it tests a rare value first.
fn commonness(value: u8) -> Int {
  match value {
    0x00 | 0xff => 64
    ' ' | 'e' | 't' | 'a' | 'o' | 'i' | 'n' | 's' | 'r' => 8
    'a'..='z' => 2
    else => 0
  }
}

// Tests the segment at each offset of the first `count` blocks of `run`, which takes one more block
// to see the last ones whole. Returns a bit for each block that has a candidate.
pub simd fn Sieve.sift(
  self,
  direction: Direction,
  run: [u8],
  count: BlockCount,
  edit candidates: Candidates,
  edit examined: Int,
) -> u32 {
  require run.size >= (count + 1) * block_size

  match direction {
    :forward => @sift_one_way(:forward, run, count, edit candidates, edit examined)
    :backward => @sift_one_way(:backward, run, count, edit candidates, edit examined)
  }
}

inline fn Sieve.sift_one_way(
  self,
  direction: Direction,
  run: [u8],
  count: BlockCount,
  edit candidates: Candidates,
  edit examined: Int,
) -> u32 {
  require run.size >= (count + 1) * block_size

  var passed = [u64(0); max_blocks]
  for block in 0..max_blocks {
    passed[block] = if block < count { u64.max_value() } else { 0 }
  }

  var planes = [[u64(0); max_blocks + 1]; group_size]
  for group in 0..max_groups {
    first = group * group_size
    if @offsets[first] == 0 { break }
    examined += (count + 1) * block_size
    for block in 0..=count {
      direction.prefetch_next_span(run, block * block_size)
      bytes = direction.part(run, block * block_size, block_size)
      for k in 0..group_size {
        planes[k][block] = masks.bitmask_x64(lane => bytes[lane] == @values[first + k])
      }
    }

    for k in 0..group_size {
      var offsets = @offsets[first + k]
      while offsets != 0 {
        offset = masks.first_set_bit(offsets)
        offsets = masks.clear_first_set_bit(offsets)
        var any: u64 = 0
        for block in 0..max_blocks {
          passed[block] &= direction.bits_from(planes[k][block], planes[k][block + 1], offset)
          any |= passed[block]
        }

        if any == 0 { return 0 }
      }
    }
  }

  for block in 0..max_blocks { candidates[block] = direction.in_order(passed[block]) }
  masks.bitmask_x32(block => passed[block] != 0)
}

// Returns the first candidate at or after a window, or `end` if there's none.
pub inline fn Sifted.next_candidate(self, window: Int) -> Int {
  require @start <= window < @end

  offset: Size = window - @start
  block = offset / block_size
  nearby = @candidates[block] >> (offset % block_size)
  if nearby != 0 { return window + nearby.trailing_zeros() }
  later = @blocks >> block >> 1
  if later == 0 { return @end }
  next = block + 1 + later.trailing_zeros()
  @start + next * block_size + @candidates[next].trailing_zeros()
}

// Removes the first block that has candidates, and returns its first window and their bits.
pub inline fn Sifted.pop_block(edit self) -> (Size, u64) {
  require @blocks != 0

  block = @blocks.trailing_zeros()
  @blocks &= @blocks - 1
  (@start + block * block_size, replace(edit @candidates[block], 0))
}
