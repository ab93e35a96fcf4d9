// A backward search is a forward search of the mirrored pattern in the mirrored text. Nothing is
// really mirrored. Instead the search works in offsets, which count from the end where it begins,
// and reads through the methods here.

pub type Direction = forward | backward

pub inline fn Direction.byte(self, bytes: [u8], offset: Int) -> u8 {
  match self {
    :forward => bytes[offset]
    :backward => bytes[bytes.size - 1 - offset]
  }
}

// The eight bytes from an offset on, with the first that the search meets in the lowest bits.
pub inline fn Direction.word(self, bytes: [u8], offset: Int) -> u64 {
  match self {
    :forward => bytes.load_le64(offset)
    :backward => bytes.load_be64(bytes.size - 8 - offset)
  }
}

// The bytes from an offset on.
pub inline fn Direction.rest(self, bytes: [u8], offset: Int) -> [u8] {
  match self {
    :forward => bytes[offset..]
    :backward => bytes[..bytes.size - offset]
  }
}
