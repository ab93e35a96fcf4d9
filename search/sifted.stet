// The windows that a sieve has let through, with a bit for each.

import ./direction { block_size }

pub const max_blocks = 32
pub const max_windows = max_blocks * block_size

// The windows in start..end that passed.
pub data Sifted {
  start: Size = 0,
  end: Size = 0,

  // A bit for each block of 64 windows that has a candidate.
  blocks: u32 = 0,

  // A bit for each window of those blocks, from the lowest up. The other blocks' words are stale.
  candidates: [u64; max_blocks] = [0; max_blocks],

  // Every byte of the pattern was tested, so each candidate is a match.
  is_exact: Bool = false,
}

pub spec fn Sifted.has(self, window: Int) -> Bool {
  opaque

  claim if result { @start <= window < @end and @blocks != 0 }

  offset = window - @start
  0 <= offset < max_windows
    and window < @end
    and has_bit32(@blocks, offset / block_size)
    and has_bit(@candidates[offset / block_size], offset % block_size)
}

// Each block that's marked lies before the end, and has a candidate.
pub spec fn Sifted.is_valid(self) -> Bool {
  @start <= @end <= @start + max_windows and every block in 0..max_blocks {
    if has_bit32(@blocks, block) {
      @candidates[block] != 0 and @start + (block + 1) * block_size <= @end
    }
  }
}

// Returns the first candidate at or after a window, or `end` if there's none.
pub inline fn Sifted.next_candidate(self, window: Int) -> Int {
  require @start <= window < @end
  claim if @is_valid() {
    window <= result <= @end and every other in window..result { not @has(other) }
  }

  offset: Size = window - @start
  block = offset / block_size
  nearby = @candidates[block] >> (offset % block_size)
  proof first_bit_from(@candidates[block], offset % block_size)
  if (@blocks >> block) & 1 == 1 and nearby != 0 { return window + nearby.trailing_zeros() }
  later = @blocks >> block >> 1
  proof first_block_after(@blocks, block)
  if later == 0 { return @end }
  next = block + 1 + later.trailing_zeros()
  proof first_bit_from(@candidates[next], 0)
  @start + next * block_size + @candidates[next].trailing_zeros()
}

// Removes the first block that has candidates, and returns its first window and their bits.
pub inline fn Sifted.pop_block(edit self) -> (Size, u64) {
  require @blocks != 0
  spec before = old self
  claim if before.is_valid() {
    (origin, bits) = result
    @is_valid()
      and bits != 0
      and @start <= origin <= @end - block_size
      and (origin + block_size < @end or @blocks == 0)
      and (every window in @start..origin { not before.has(window) })
      and (every k in 0..block_size { has_bit(bits, k) == before.has(origin + k) })
      and every window in @start..@end {
        @has(window) == (window >= origin + block_size and before.has(window))
      }
  }

  block = @blocks.trailing_zeros()
  prove every other in 0..max_blocks {
    has_bit32(@blocks & (@blocks - 1), other) == (other > block and has_bit32(@blocks, other))
  }

  @blocks &= @blocks - 1
  prove @blocks == 0 or has_bit32(@blocks, @blocks.trailing_zeros())
  (@start + block * block_size, @candidates[block])
}

proof fn first_bit_from(bits: u64, from: Int) {
  require 0 <= from < 64

  spec first = from + (bits >> from).trailing_zeros()
  claim every k in from..64 {
    if k < first { not has_bit(bits, k) }
  }

  claim bits >> from == 0 or first < 64
}

proof fn first_block_after(blocks: u32, block: Int) {
  require 0 <= block < 32

  spec later = blocks >> block >> 1
  spec first = block + 1 + later.trailing_zeros()
  claim every k in block + 1..32 {
    if k < first { not has_bit32(blocks, k) }
  }

  claim later == 0 or has_bit32(blocks, first)
}
