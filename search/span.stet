// The search only holds the text as spans, whose bytes are private to this module. `Span.read` is
// the one way to get them out, and it counts them, so no read can be left out of the count.

import ./direction { Direction, is_word_at, word_size }

// The bytes that have been read, counting a byte again each time. It's unique, and so is whatever
// holds it, since reads through a copy would be missing from the original.
pub unique type Tally { pub readonly examined: Int }

pub fn Tally.new() -> Tally { Tally { examined: 0 } }

// Bytes that are next to each other in memory.
pub type Span { bytes: [u8] }

pub spec fn Span.view(self, direction: Direction) -> [u8] { direction.view(@bytes) }

pub inline fn Span.new(bytes: [u8]) -> Span { Span { bytes } }

pub inline fn Span.size(self) -> Size { @bytes.size }

// The `count` bytes from an offset on. They stay in the order that they have in memory.
pub inline fn Span.read(
  self,
  direction: Direction,
  offset: Int,
  count: Int,
  edit tally: Tally,
) -> [u8] {
  claim tally.examined == old tally.examined + result.size
  claim direction.view(result) == @view(direction)[offset..offset + count]

  tally.examined += count
  direction.part(@bytes, offset, count)
}

pub inline fn Span.byte(self, direction: Direction, offset: Int, edit tally: Tally) -> u8 {
  claim tally.examined == old tally.examined + 1
  claim result == @view(direction)[offset]

  @read(direction, offset, 1, edit tally)[0]
}

pub inline fn Span.word(self, direction: Direction, offset: Int, edit tally: Tally) -> u64 {
  claim tally.examined == old tally.examined + word_size
  claim is_word_at(result, @view(direction), offset)

  direction.word(@read(direction, offset, word_size, edit tally), 0)
}

pub inline fn Span.rest(self, direction: Direction, offset: Int) -> Span {
  claim result.view(direction) == @view(direction)[offset..]

  Span { bytes: direction.rest(@bytes, offset) }
}

pub inline fn Span.part(self, direction: Direction, offset: Int, count: Int) -> Span {
  claim result.view(direction) == @view(direction)[offset..offset + count]

  Span { bytes: direction.part(@bytes, offset, count) }
}

// These two are hints to the processor. They reveal nothing, so they aren't counted.
pub inline fn Span.read_ahead(self, direction: Direction, offset: Size) {
  direction.read_ahead(@bytes, offset)
}

pub inline fn Span.prefetch(self, direction: Direction, offset: Int) {
  direction.prefetch(@bytes, offset)
}
