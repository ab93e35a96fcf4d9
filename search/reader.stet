// Reads part of a gap buffer in place, as one text, and keeps the tally of the bytes that were
// read.
//
// The methods are told the direction, and are inlined, so that each direction gets its own code.
// It has to be the direction that the reader was made for.

import ../buffer { GapBuffer }
import ./cycle { Cycle, is_cycle_of }
import ./direction { Direction, block_size, count_agreeing_bytes, word_size }
import ./model { agrees, has_no_match, is_common_length }
import ./sieve { Limits, Sieve, verdict_in_text }
import ./sifted { Sifted }
import ./span { Span, Tally }

// The most that one call of `first_difference_in_bulk` reads beyond what it needs to.
pub const max_waste = 2 * (word_size + block_size)

// While it leaps, the reader asks for the sample that is this many leaps ahead.
const leaps_ahead = 16

// `near` is the side of the gap that the search comes to first.
pub type Reader { near: Span, far: Span, tally: Tally }

// The whole text, in the order that the search meets it.
pub spec fn Reader.view(self, direction: Direction) -> [u8] {
  @near.view(direction) + @far.view(direction)
}

// The text is the buffer's bytes in start..end, and the reader can't reach any others.
pub fn Reader.new(buffer: GapBuffer, start: Size, end: Size, direction: Direction) -> Reader {
  require start <= end <= buffer.size()
  claim result.view(direction) == direction.view(buffer.contents()[start..end])
  claim result.examined() == 0

  gap = buffer.gap_position()
  before = Span(buffer.before_gap()[min(start, gap)..min(end, gap)])
  after = Span(buffer.after_gap()[max(start - gap, 0)..max(end - gap, 0)])
  match direction {
    :forward => Reader { near: before, far: after, tally: Tally() }
    :backward => Reader { near: after, far: before, tally: Tally() }
  }
}

pub fn Reader.size(self) -> Int { @near.size() + @far.size() }

pub fn Reader.examined(self) -> Int { @tally.examined }

// Drops all but the first `size` bytes of the text. The tally goes on.
pub fn Reader.truncate(edit self, direction: Direction, size: Int) {
  proved require 0 <= size <= @size()
  claim @view(direction) == (old self).view(direction)[..size]

  @far = @far.part(direction, 0, max(size - @near.size(), 0))
  @near = @near.part(direction, 0, min(size, @near.size()))
}

pub inline fn Reader.byte(edit self, direction: Direction, offset: Int) -> u8 {
  claim result == @view(direction)[offset]
  claim @examined() == (old self).examined() + 1

  if offset < @near.size() {
    @near.byte(direction, offset, edit @tally)
  } else {
    @far.byte(direction, offset - @near.size(), edit @tally)
  }
}

pub spec fn is_first_difference(
  text: [u8],
  window: Int,
  pattern: [u8],
  start: Int,
  end: Int,
  offset: Int,
) -> Bool {
  start <= offset <= end <= pattern.size
    and agrees(text, window, pattern, start, offset)
    and (offset == end or text[window + offset] != pattern[offset])
}

// Lays the pattern over the text at `window`, and returns the first of its offsets in start..end
// where the two differ. Returns `end` if there's none.
pub inline fn Reader.first_difference(
  edit self,
  direction: Direction,
  window: Int,
  pattern: [u8],
  start: Int,
  end: Int,
) -> Int {
  require end <= pattern.size
  spec seen = direction.view(pattern)
  claim if 0 <= window <= @size() - pattern.size and 0 <= start <= end {
    is_first_difference(@view(direction), window, seen, start, end, result)
      and @examined() == (old self).examined() + min(result + 1, end) - start
  }

  for offset in start..end {
    if @byte(direction, window + offset) != direction.byte(pattern, offset) { return offset }
  }

  end
}

// Gives the same answer as `first_difference`, but reads words and blocks where it can.
pub inline fn Reader.first_difference_in_bulk(
  edit self,
  direction: Direction,
  window: Int,
  pattern: [u8],
  start: Int,
  end: Int,
) -> Int {
  require start <= end <= pattern.size, window + end <= @size()
  spec seen = direction.view(pattern)
  claim if 0 <= window <= @size() - pattern.size and 0 <= start {
    is_first_difference(@view(direction), window, seen, start, end, result)
      and 0 <= @examined() - (old self).examined() <= result - start + max_waste
  }

  // This runs once for each side of the gap that the range lies on.
  var offset = start
  while offset < end {
    invariant if 0 <= window <= @size() - pattern.size and 0 <= start {
      agrees(@view(direction), window, seen, start, offset)
    }

    spec sides = if offset == start {
      0
    } else if offset < end and window + offset == @near.size() {
      1
    } else {
      2
    }

    invariant @examined() >= (old self).examined()
    invariant start <= offset <= end and (sides < 2 or offset == end)
    invariant @examined()
      <= (old self).examined() + offset - start + sides * (word_size + block_size)
    decreases end - offset

    run = @run(direction, window + offset)
    limit = min(run.size(), end - offset)
    agreed = count_agreeing(
      direction,
      run.part(direction, 0, limit),
      direction.part(pattern, offset, limit),
      edit @tally,
    )

    offset += agreed
    if agreed < limit { break }
  }

  offset
}

// Counts the bytes from an offset on that keep to a cycle, short of the gap and the limit.
pub inline fn Reader.follow(
  edit self,
  direction: Direction,
  offset: Int,
  cycle: Cycle,
  limit: Int,
) -> Int {
  claim 0 <= result <= max(limit, 0)
  claim if direction == cycle.direction {
    is_cycle_of(@view(direction)[offset..], cycle.unit, result)
  }

  claim (old self).examined() <= @examined() <= (old self).examined() + 2 * max(limit, 0)

  cycle.follow(direction, @run(direction, offset), limit, edit @tally)
}

// Takes a sample of `width` bytes at an offset and after each stride, for as long as `rules_out`
// accepts them and they're short of the gap. Returns the length of those strides.
pub inline fn Reader.leap(
  edit self,
  direction: Direction,
  offset: Int,
  width: Size,
  stride: Size,
  rules_out: fn(Span, edit Tally) -> Bool,
) -> Int {
  require stride > 0

  run = @run(direction, offset)
  lowest_byte = if direction is :forward { 0 } else { width - 1 }
  var distance = 0
  while distance + width <= run.size()
      and rules_out(run.part(direction, distance, width), edit @tally) {
    run.prefetch(direction, distance + leaps_ahead * stride + lowest_byte)
    distance += stride
  }

  distance
}

// Sifts the windows from this one on. Returns false if there's no room for a block, because of the
// limits or because the sieve would cross the gap.
pub inline fn Reader.sift(
  edit self,
  direction: Direction,
  window: Int,
  sieve: Sieve,
  limits: Limits,
  edit sifted: Sifted,
) -> Bool {
  spec text = (old self).view(direction)
  spec pattern = sieve.pattern
  claim result or identical(sifted, old sifted) and @examined() == (old self).examined()
  claim if result {
    sifted.is_valid()
      and window <= sifted.start < sifted.end <= window + limits.windows
      and limits.credit >= 0
      and (old self).examined()
        <= @examined()
        <= (old self).examined() + 2 * (sifted.start - window) + limits.credit
  }

  claim if result and pattern.size > 0 {
    every other in window..sifted.end {
      if sifted.has(other) {
        not sifted.is_exact or appears_at(text, pattern, other)
      } else {
        not appears_at(text, pattern, other)
      }
    }
  }

  run = @run(direction, window + sieve.start)
  if not sieve.has_room(run, limits) { return false }
  sieve.sift(direction, run, window, limits, edit sifted, edit @tally)
  prove every other in window..sifted.end {
    pattern.size == 0
      or if sifted.has(other) {
        not sifted.is_exact or appears_at(text, pattern, other)
      } else {
        not appears_at(text, pattern, other)
      }
  } by {
    if pattern.size > 0 {
      verdict_in_text(
        sieve,
        text,
        run.view(direction),
        window,
        other,
        sifted.has(other),
        sifted.is_exact,
      )
    }
  }

  true
}

// The text from an offset up to the gap, or up to the end if it's past the gap.
inline fn Reader.run(self, direction: Direction, offset: Int) -> Span {
  claim if offset < @size() { result.size() > 0 }
  claim result.view(direction) == @view(direction)[offset..offset + result.size()]

  if offset < @near.size() {
    @near.rest(direction, offset)
  } else {
    @far.rest(direction, offset - @near.size())
  }
}

inline fn count_agreeing(direction: Direction, run: Span, pattern: [u8], edit tally: Tally) -> Int {
  require run.size() == pattern.size
  claim is_common_length(run.view(direction), direction.view(pattern), result)
  claim 0 <= tally.examined - old tally.examined <= result + word_size + block_size

  spec (text, seen) = (run.view(direction), direction.view(pattern))
  spec var covered = 0
  size = run.size()
  var agreed = 0
  if size < word_size {
    while agreed < size
        and run.byte(direction, agreed, edit tally) == direction.byte(pattern, agreed) {
      agreed += 1
    }

    agreed
  } else if size < block_size {
    count_by_pieces(size, word_size, at => {
      invariant 0 <= covered and at == min(covered, size - word_size) and covered < size
      invariant every k in 0..covered { text[k] == seen[k] }
      invariant tally.examined == old tally.examined + covered

      spec covered += word_size
      compare_word(direction, run, pattern, at, edit tally)
    })
  } else {
    // Most differences come early, and a word finds those with less waste.
    agreed = compare_word(direction, run, pattern, 0, edit tally)
    if agreed < word_size { return agreed }
    count_by_pieces(size, block_size, at => {
      invariant 0 <= covered and at == min(covered, size - block_size) and covered < size
      invariant every k in 0..covered { text[k] == seen[k] }
      invariant tally.examined == old tally.examined + word_size + covered

      spec covered += block_size
      compare_block(direction, run, pattern, at, edit tally)
    })
  }
}

spec fn agrees_for(a: [u8], b: [u8], at: Int, width: Int, length: Int) -> Bool {
  0 <= at
    and at + width <= min(a.size, b.size)
    and 0 <= length <= width
    and (every k in at..at + length { a[k] == b[k] })
    and (length == width or a[at + length] != b[at + length])
}

inline fn compare_word(
  direction: Direction,
  run: Span,
  pattern: [u8],
  at: Int,
  edit tally: Tally,
) -> Int {
  claim agrees_for(run.view(direction), direction.view(pattern), at, word_size, result)
  claim tally.examined == old tally.examined + word_size

  agreed = count_agreeing_bytes(run.word(direction, at, edit tally), direction.word(pattern, at))
  prove every k in 0..agreed {
    run.view(direction)[at + k] == direction.view(pattern)[at + k]
  }

  agreed
}

inline fn compare_block(
  direction: Direction,
  run: Span,
  pattern: [u8],
  at: Int,
  edit tally: Tally,
) -> Int {
  claim agrees_for(run.view(direction), direction.view(pattern), at, block_size, result)
  claim tally.examined == old tally.examined + block_size

  direction.count_agreeing(
    run.read(direction, at, block_size, edit tally),
    direction.part(pattern, at, block_size),
  )
}

// `count_at` counts what agrees in one piece. The last piece may overlap the one before it.
inline fn count_by_pieces(size: Size, width: Size, count_at: fn(Int) -> Int) -> Int {
  require 0 < width <= size

  var at: Size = 0
  loop {
    decreases size - at

    agreed = count_at(at)
    if agreed < width or at + width >= size { return at + agreed }
    at = min(at + width, size - width)
  }
}
