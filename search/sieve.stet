// Rules out 64 windows at a time with vector instructions, by testing two of the pattern's bytes.

import masks
import ./direction { Direction }

pub const block_size = 64

// A byte that every match has at this offset.
pub data Probe { offset: Int, byte: u8 }

// A bit for each of the 64 windows before `end`, from the lowest up. It's set if the window passed.
pub data Block { end: Int, candidates: u64 }

// Window i passes if run_a[i] is a and run_b[i] is b, with i as an offset in the search's
// direction. Tests whole blocks of the first `count` windows, and returns the first one with a
// candidate, or else the last.
pub simd fn sift(
  direction: Direction,
  run_a: [u8],
  a: u8,
  run_b: [u8],
  b: u8,
  count: Int,
) -> Block {
  require block_size <= count <= run_a.size, count <= run_b.size

  var end = 0, candidates: u64 = 0
  match direction {
    :forward => while candidates == 0 and end + block_size <= count {
      candidates = test_block(run_a[end..], a, run_b[end..], b)
      end += block_size
    }
    :backward => {
      while candidates == 0 and end + block_size <= count {
        end += block_size
        candidates = test_block(run_a[run_a.size - end..], a, run_b[run_b.size - end..], b)
      }

      candidates = candidates.reverse_bits()
    }
  }

  Block { end, candidates }
}

inline fn test_block(run_a: [u8], a: u8, run_b: [u8], b: u8) -> u64 {
  require run_a.size >= block_size, run_b.size >= block_size

  masks.bitmask_x64(lane => (run_a[lane] == a) & (run_b[lane] == b))
}
