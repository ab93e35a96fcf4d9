// Reads a gap buffer in place, as one text, and counts each byte that it looks at. A search has no
// other way to the text, so it can't leave a read out of the count.
//
// The methods are told the direction, and are inlined, so that each direction gets its own code.
// It has to be the direction that the reader was made for.

import ../buffer { GapBuffer }
import ./direction { Direction }

// `near` is the side of the gap that the search comes to first.
pub type Reader { near: [u8], far: [u8], pub readonly examined: Int = 0 }

pub fn Reader.new(buffer: GapBuffer, direction: Direction) -> Reader {
  match direction {
    :forward => Reader { near: buffer.before_gap(), far: buffer.after_gap() }
    :backward => Reader { near: buffer.after_gap(), far: buffer.before_gap() }
  }
}

pub fn Reader.size(self) -> Int { @near.size + @far.size }

pub inline fn Reader.byte(edit self, direction: Direction, offset: Int) -> u8 {
  @examined += 1
  if offset < @near.size {
    direction.byte(@near, offset)
  } else {
    direction.byte(@far, offset - @near.size)
  }
}

// Lays the pattern over the text at `window`, and returns the first of its offsets in start..end
// where the two differ. Returns `end` if there's none.
pub inline fn Reader.first_difference(
  edit self,
  direction: Direction,
  window: Int,
  pattern: [u8],
  start: Int,
  end: Int,
) -> Int {
  for offset in start..end {
    if @byte(direction, window + offset) != direction.byte(pattern, offset) { return offset }
  }

  end
}
