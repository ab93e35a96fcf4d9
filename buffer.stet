// A gap buffer: a sequence of bytes with spare room at the place of the last edit, so that nearby
// edits are cheap. Positions count the contents only, and never the gap.

import ./search/direction { Direction, block_size }

// The least spare room that growing leaves, so that a small buffer doesn't grow at every insert.
const min_spare = 64

// A long move goes in pieces of this size, so that it can read ahead between them.
const piece_size = 1024

pub type GapBuffer {
  storage: List<u8>,
  gap_start: Size,
  gap_end: Size,

  // How many bytes the storage gained when it last grew.
  last_growth: Size = 0,
} where gap_start <= gap_end <= storage.size

// What the buffer holds, wherever its gap is. The claims below are written in these terms.
pub spec fn GapBuffer.contents(self) -> [u8] { @storage[..@gap_start] + @storage[@gap_end..] }

// The bytes that it has room for, including its gap.
pub spec fn GapBuffer.capacity(self) -> Int { @storage.size }

// Takes over the bytes without copying them. The gap starts out empty, at the end.
pub fn GapBuffer.new(take bytes: List<u8> = []) -> GapBuffer {
  claim never panics
  claim result.contents() == old bytes

  size = bytes.size
  GapBuffer { storage: bytes, gap_start: size, gap_end: size }
}

pub fn GapBuffer.size(self) -> Size {
  claim never panics
  claim result == @contents().size

  @storage.size - @gap_size()
}

// The number of bytes that come before the gap.
pub fn GapBuffer.gap_position(self) -> Size { @gap_start }

pub fn GapBuffer.before_gap(self) -> [u8] {
  claim never panics
  claim result == @contents()[..@gap_position()]

  @storage[..@gap_start]
}

pub fn GapBuffer.after_gap(self) -> [u8] {
  claim never panics
  claim result == @contents()[@gap_position()..]

  @storage[@gap_end..]
}

// Returns the byte at a position, or none if that's outside the buffer.
pub fn GapBuffer.get(self, at: Int) -> u8? {
  claim never panics
  claim if 0 <= at < @size() { result == @contents()[at] } else { result is none }

  if at < @gap_start { @before_gap().get(at) } else { @after_gap().get(at - @gap_start) }
}

// Copies the contents out.
pub fn GapBuffer.list(self) -> List<u8> {
  claim never panics
  claim result == @contents()

  concat([@before_gap(), @after_gap()])
}

// Takes time in proportion to the distance moved.
pub fn GapBuffer.move_gap(edit self, to: Int) {
  require 0 <= to <= @size()
  claim never panics
  claim @contents() == (old self).contents()
  claim @gap_position() == to and @gap_size() == (old self).gap_size()

  end = to + @gap_size()
  if to < @gap_start {
    slide_up(edit @storage[to..@gap_end], @gap_size())
  } else {
    slide_down(edit @storage[@gap_start..end], @gap_size())
  }

  (@gap_start, @gap_end) = (to, end)
}

// Inserts bytes before a position, and leaves the gap just after them.
pub fn GapBuffer.insert(edit self, at: Int, bytes: [u8]) {
  require 0 <= at <= @size()
  claim never panics
  spec before = (old self).contents()
  claim @contents() == before[..at] + bytes + before[at..]
  claim @gap_position() == at + bytes.size

  @move_gap(at)
  @make_room(bytes.size)
  @storage[at..at + bytes.size].copy_from(bytes)
  @gap_start += bytes.size
}

// Removes count bytes from a position on, and leaves the gap there.
pub fn GapBuffer.delete(edit self, at: Int, count: Int) {
  require 0 <= at <= @size(), 0 <= count <= @size() - at
  claim never panics
  spec before = (old self).contents()
  claim @contents() == before[..at] + before[at + count..]
  claim @gap_position() == at

  @move_gap(at)
  @gap_end += count
}

// Replaces bytes where they are, so the gap doesn't move.
pub fn GapBuffer.overwrite(edit self, at: Int, bytes: [u8]) {
  require 0 <= at <= @size() - bytes.size
  claim never panics
  spec before = (old self).contents()
  claim @contents() == before[..at] + bytes + before[at + bytes.size..]
  claim @gap_position() == (old self).gap_position() and @capacity() == (old self).capacity()

  head_size = (@gap_start - at).clamp(0, bytes.size)  // This many go before the gap.
  tail_start = at + head_size + @gap_size()
  @storage[at..at + head_size].copy_from(bytes[..head_size])
  @storage[tail_start..tail_start + bytes.size - head_size].copy_from(bytes[head_size..])
}

fn GapBuffer.gap_size(self) -> Size { @gap_end - @gap_start }

fn GapBuffer.make_room(edit self, needed: Size) {
  claim @contents() == (old self).contents()
  claim @gap_start == old @gap_start and @gap_size() >= needed

  if @gap_size() >= needed { return }

  // A small gap saves memory, and moves faster, since bytes land where others were just read. So
  // the spare room starts small. It doubles up to an eighth, which keeps inserts cheap on average.
  spare = (2 * @last_growth).clamp(@size() / 1024, @size() / 8)
  extra = needed + max(spare, min_spare)
  @storage.reserve_exact(extra)
  @storage.grow_by(extra, 0)
  slide_up(edit @storage[@gap_end..], extra)
  @gap_end += extra
  @last_growth = extra
}

// Moves each byte toward the end by a distance, apart from those that would pass it.
fn slide_up(edit bytes: [u8], distance: Size) {
  require distance <= bytes.size
  claim every i in distance..bytes.size { bytes[i] == (old bytes)[i - distance] }

  if distance == 0 { return }
  var left = bytes.size - distance
  while left > 0 {
    // No piece lands on a byte that has yet to move.
    invariant every i in 0..left { bytes[i] == (old bytes)[i] }

    count = min(left, piece_size)
    read_ahead(:backward, bytes, bytes.size - left, count)
    left -= count
    bytes.copy_items(left, left + distance, count)
  }
}

// Moves each byte toward the start by a distance, apart from those that would pass it.
fn slide_down(edit bytes: [u8], distance: Size) {
  require distance <= bytes.size
  claim every i in 0..bytes.size - distance { bytes[i] == (old bytes)[i + distance] }

  if distance == 0 { return }
  var from = distance
  while from < bytes.size {
    count = min(bytes.size - from, piece_size)
    read_ahead(:forward, bytes, from, count)
    bytes.copy_items(from, from - distance, count)
    from += count
  }
}

inline fn read_ahead(direction: Direction, bytes: [u8], offset: Size, count: Size) {
  for at in offset..offset + count by block_size { direction.read_ahead(bytes, at) }
}
