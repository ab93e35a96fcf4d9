// A backward search is a forward search of the mirrored pattern in the mirrored text. Nothing is
// really mirrored. Instead the search works in offsets, which count from the end where it begins,
// and reads through the methods here.

import masks
import ./model { is_common_length }

pub type Direction = forward | backward

pub const word_size = 8
pub const block_size = 64

// The bytes in the order that the search meets them, so that an offset is an index.
pub spec fn Direction.view(self, bytes: [u8]) -> [u8] {
  opaque

  claim result.size == bytes.size
  claim every i in 0..bytes.size {
    result[i] == bytes[if self is :forward { i } else { bytes.size - 1 - i }]
  }

  if self is :forward { bytes } else { bytes.reversed() }
}

pub inline fn Direction.byte(self, bytes: [u8], offset: Int) -> u8 {
  claim result == @view(bytes)[offset]

  match self {
    :forward => bytes[offset]
    :backward => bytes[bytes.size - 1 - offset]
  }
}

// The eight bytes from an offset on, with the first that the search meets in the lowest bits.
pub inline fn Direction.word(self, bytes: [u8], offset: Int) -> u64 {
  claim is_word_at(result, @view(bytes), offset)

  match self {
    :forward => bytes.load_le64(offset)
    :backward => bytes.load_be64(bytes.size - 8 - offset)
  }
}

pub spec fn is_word_at(word: u64, bytes: [u8], offset: Int) -> Bool {
  0 <= offset <= bytes.size - word_size
    and every k in 0..word_size { (word >> (8 * k)) & 0xff == bytes[offset + k] }
}

// Counts the bytes that two words have in common, from the lowest up.
pub inline fn count_agreeing_bytes(a: u64, b: u64) -> Int {
  claim 0 <= result <= word_size
  claim every k in 0..word_size {
    if k < result { (a >> (8 * k)) & 0xff == (b >> (8 * k)) & 0xff }
  }

  claim if result < word_size { (a >> (8 * result)) & 0xff != (b >> (8 * result)) & 0xff }

  (a ^ b).trailing_zeros() / 8
}

// The bytes from an offset on.
pub inline fn Direction.rest(self, bytes: [u8], offset: Int) -> [u8] {
  claim @view(result) == @view(bytes)[offset..]

  match self {
    :forward => bytes[offset..]
    :backward => bytes[..bytes.size - offset]
  }
}

// The `count` bytes from an offset on. They stay in the order that they have in memory.
pub inline fn Direction.part(self, bytes: [u8], offset: Int, count: Int) -> [u8] {
  claim @view(result) == @view(bytes)[offset..offset + count]

  match self {
    :forward => bytes[offset..offset + count]
    :backward => bytes[bytes.size - offset - count..bytes.size - offset]
  }
}

// Counts the bytes that two blocks have in common before the search meets a difference.
pub inline fn Direction.count_agreeing(self, a: [u8], b: [u8]) -> Int {
  require a.size == block_size, b.size == block_size
  claim is_common_length(@view(a), @view(b), result)

  differences = masks.bitmask_x64(lane => a[lane] != b[lane])
  match self {
    :forward => differences.trailing_zeros()
    :backward => differences.leading_zeros()
  }
}

// Takes a bit for each byte of a block, in the order that those have in memory.
pub spec fn Direction.has_bit(self, bits: u64, offset: Int) -> Bool {
  has_bit(bits, if self is :forward { offset } else { 63 - offset })
}

// Takes a bit for each byte of two neighboring blocks, in the order that those have in memory, and
// returns the bits for the block that begins at an offset in the first.
pub inline fn Direction.bits_from(self, near: u64, far: u64, offset: Int) -> u64 {
  require 0 <= offset < block_size
  claim every k in 0..block_size {
    @has_bit(result, k)
      == if k + offset < block_size {
        @has_bit(near, k + offset)
      } else {
        @has_bit(far, k + offset - block_size)
      }
  }

  match self {
    :forward => (near >> offset) | ((far <<% 1) <<% (63 - offset))
    :backward => (near <<% offset) | ((far >> 1) >> (63 - offset))
  }
}

// Reorders a block's bits so that the first that the search meets is the lowest.
pub inline fn Direction.in_order(self, bits: u64) -> u64 {
  claim every k in 0..block_size { has_bit(result, k) == @has_bit(bits, k) }
  claim (result == 0) == (bits == 0)

  match self {
    :forward => bits
    :backward => bits.reverse_bits()
  }
}

const page_size = 4096
const page_blocks = page_size / block_size
const pages_ahead = 16

// A processor fetches from many pages at once much faster than from one. So while the search reads
// a page, it asks for a sixteenth of each of the next sixteen, taking a block from each in turn.
// These are the distances from each block of the page to the one that it asks for.
const leads: [i32; page_blocks] = plan_leads()

fn plan_leads() -> [i32; page_blocks] {
  var distances = [i32(0); page_blocks]
  for block in 0..page_blocks {
    page = 1 + block % pages_ahead
    share_start = (pages_ahead - page) * (page_blocks / pages_ahead)
    wanted = page * page_blocks + share_start + block / pages_ahead
    distances[block] = i32((wanted - block) * block_size)
  }

  distances
}

// Asks for a block that the search will soon reach. Call it at each block that's read.
pub inline fn Direction.read_ahead(self, bytes: [u8], offset: Size) {
  // Pages are counted from the far end, which stays put as callers slice off what they've read.
  lead = leads[((offset - bytes.size) >> 6) & (page_blocks - 1)]
  if bytes.size > pages_ahead * page_size { @prefetch(bytes, offset + Int(lead)) }
}

// The offset may be out of range.
pub inline fn Direction.prefetch(self, bytes: [u8], offset: Int) {
  match self {
    :forward => bytes.prefetch(offset)
    :backward => bytes.prefetch(bytes.size - 1 - offset)
  }
}
