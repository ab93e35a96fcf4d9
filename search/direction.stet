// A backward search is a forward search of the mirrored pattern in the mirrored text. Nothing is
// really mirrored. Instead the search works in offsets, which count from the end where it begins,
// and reads through the methods here.

pub type Direction = forward | backward

pub inline fn Direction.byte(self, bytes: [u8], offset: Int) -> u8 {
  match self {
    :forward => bytes[offset]
    :backward => bytes[bytes.size - 1 - offset]
  }
}
