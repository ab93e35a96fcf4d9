// Reads a gap buffer in place, as one text, and counts each byte that it looks at. A search has no
// other way to the text, so it can't leave a read out of the count.
//
// The methods are told the direction, and are inlined, so that each direction gets its own code.
// It has to be the direction that the reader was made for.

import ../buffer { GapBuffer }
import ./direction { Direction }
import ./sieve { Block, Probe }

const word_size = 8

// `near` is the side of the gap that the search comes to first.
pub type Reader { near: [u8], far: [u8], pub readonly examined: Int = 0 }

pub fn Reader.new(buffer: GapBuffer, direction: Direction) -> Reader {
  match direction {
    :forward => Reader { near: buffer.before_gap(), far: buffer.after_gap() }
    :backward => Reader { near: buffer.after_gap(), far: buffer.before_gap() }
  }
}

pub fn Reader.size(self) -> Int { @near.size + @far.size }

pub inline fn Reader.byte(edit self, direction: Direction, offset: Int) -> u8 {
  @examined += 1
  if offset < @near.size {
    direction.byte(@near, offset)
  } else {
    direction.byte(@far, offset - @near.size)
  }
}

// Lays the pattern over the text at `window`, and returns the first of its offsets in start..end
// where the two differ. Returns `end` if there's none.
pub inline fn Reader.first_difference(
  edit self,
  direction: Direction,
  window: Int,
  pattern: [u8],
  start: Int,
  end: Int,
) -> Int {
  require end <= pattern.size

  // A word can reach past the difference. So words only begin once a word's worth has matched,
  // which keeps the bytes read within twice the bytes that matched.
  head_end = min(start + word_size, end)
  for offset in start..head_end {
    if @byte(direction, window + offset) != direction.byte(pattern, offset) { return offset }
  }

  if head_end == end {
    end
  } else {
    @first_distant_difference(direction, window, pattern, head_end, end)
  }
}

// This isn't marked inline, since most windows never need it and would only pay for its registers.
fn Reader.first_distant_difference(
  edit self,
  direction: Direction,
  window: Int,
  pattern: [u8],
  start: Int,
  end: Int,
) -> Int {
  require window + end <= @size()

  // This runs once for each side of the gap that the rest lies on.
  var offset = start
  while offset < end {
    decreases end - offset

    run = @run(direction, window + offset)
    limit = min(run.size, end - offset)
    rest = direction.rest(pattern, offset)
    agreed = match direction {
      :forward => @count_agreeing(:forward, run, rest, limit)
      :backward => @count_agreeing(:backward, run, rest, limit)
    }

    offset += agreed
    if agreed < limit { break }
  }

  offset
}

// Sifts at most `limit` windows from this one on, and stops after the first block with a candidate.
// Returns none if there's no room for a block, because of the limit or because a probe would cross
// the gap.
pub inline fn Reader.sift(
  edit self,
  direction: Direction,
  window: Int,
  probes: [Probe; 2],
  limit: Int,
) -> Block? {
  run_a = @run(direction, window + probes[0].offset)
  run_b = @run(direction, window + probes[1].offset)
  count = min(limit, min(run_a.size, run_b.size))
  if count < sieve.block_size { return none }

  block = sieve.sift(direction, run_a, probes[0].byte, run_b, probes[1].byte, count)
  @examined += 2 * block.end
  Block { ..block, end: window + block.end }
}

// The text from an offset up to the gap, or up to the end if it's past the gap.
inline fn Reader.run(self, direction: Direction, offset: Int) -> [u8] {
  claim if offset < @size() { result.size > 0 }

  if offset < @near.size {
    direction.rest(@near, offset)
  } else {
    direction.rest(@far, offset - @near.size)
  }
}

inline fn Reader.count_agreeing(
  edit self,
  direction: Direction,
  run: [u8],
  pattern: [u8],
  limit: Int,
) -> Int {
  require 0 <= limit <= run.size, limit <= pattern.size

  var agreed = 0
  while agreed + word_size <= limit {
    difference = direction.word(run, agreed) ^ direction.word(pattern, agreed)
    if difference != 0 {
      @examined += agreed + word_size
      return agreed + difference.trailing_zeros() / 8
    }

    agreed += word_size
  }

  while agreed < limit and direction.byte(run, agreed) == direction.byte(pattern, agreed) {
    agreed += 1
  }

  @examined += min(agreed + 1, limit)
  agreed
}
