// A backward search is a forward search of the mirrored pattern in the mirrored text. Nothing is
// really mirrored. Instead the search works in offsets, which count from the end where it begins,
// and reads through the methods here.

import masks

pub type Direction = forward | backward

pub const word_size = 8
pub const block_size = 64
const page_size = 4096
const span_pages = 8
const span_size = span_pages * page_size

pub inline fn Direction.byte(self, bytes: [u8], offset: Int) -> u8 {
  match self {
    :forward => bytes[offset]
    :backward => bytes[bytes.size - 1 - offset]
  }
}

// The eight bytes from an offset on, with the first that the search meets in the lowest bits.
pub inline fn Direction.word(self, bytes: [u8], offset: Int) -> u64 {
  match self {
    :forward => bytes.load_le64(offset)
    :backward => bytes.load_be64(bytes.size - 8 - offset)
  }
}

// The bytes from an offset on.
pub inline fn Direction.rest(self, bytes: [u8], offset: Int) -> [u8] {
  match self {
    :forward => bytes[offset..]
    :backward => bytes[..bytes.size - offset]
  }
}

// The `count` bytes from an offset on. They stay in the order that they have in memory.
pub inline fn Direction.part(self, bytes: [u8], offset: Int, count: Int) -> [u8] {
  match self {
    :forward => bytes[offset..offset + count]
    :backward => bytes[bytes.size - offset - count..bytes.size - offset]
  }
}

// Counts the bytes that two blocks have in common before the search meets a difference.
pub inline fn Direction.count_agreeing(self, a: [u8], b: [u8]) -> Int {
  require a.size == block_size, b.size == block_size

  differences = masks.bitmask_x64(lane => a[lane] != b[lane])
  match self {
    :forward => differences.trailing_zeros()
    :backward => differences.leading_zeros()
  }
}

// Takes a bit for each byte of two neighboring blocks, in the order that those have in memory, and
// returns the bits for the block that begins at an offset in the first.
pub inline fn Direction.bits_from(self, near: u64, far: u64, offset: Int) -> u64 {
  require 0 <= offset < block_size

  match self {
    :forward => (near >> offset) | ((far <<% 1) <<% (63 - offset))
    :backward => (near <<% offset) | ((far >> 1) >> (63 - offset))
  }
}

// Reorders a block's bits so that the first that the search meets is the lowest.
pub inline fn Direction.in_order(self, bits: u64) -> u64 {
  match self {
    :forward => bits
    :backward => bits.reverse_bits()
  }
}

// Asks for a block that the search will soon reach. Call it with the offset of each block that's
// read.
//
// A processor fetches from several pages at once much faster than from one. So while the search
// reads a span of eight pages in order, this takes a block from each page of the next span in turn.
pub inline fn Direction.prefetch_next_span(self, bytes: [u8], offset: Size) {
  require offset <= bytes.size

  // Spans are counted from the far end, which stays put when the caller slices off what it has
  // read.
  left: Size = bytes.size - offset
  turn = left % span_size / block_size
  place = turn % span_pages * page_size + turn / span_pages * block_size
  @prefetch(bytes, bytes.size - (left - left % span_size - span_size + place))
}

// The offset may be out of range.
pub inline fn Direction.prefetch(self, bytes: [u8], offset: Int) {
  match self {
    :forward => bytes.prefetch(offset)
    :backward => bytes.prefetch(bytes.size - 1 - offset)
  }
}
