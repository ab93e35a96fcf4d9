// The two-way search. A window is a place where the pattern might lie over the text, and is named
// by the offset of its first byte.

import ../buffer { GapBuffer }
import ./batch { Batch }
import ./direction { Direction }
import ./plan { Plan }
import ./reader { Reader }
import ./sieve { Block, block_size }

// The sieve passes this many windows in about the time of one jump by the bad-byte table.
const long_skip = 256

// After sifting this many windows, the search tries the table again, in case the text has changed.
const max_stretch = 16_384

pub type Search {
  pattern: [u8],
  plan: read Plan,
  text: Reader,

  // Every window before this one has been reported or ruled out.
  window: Int,

  // This many bytes at the start of the window are known to match. Keeping that from one match to
  // the next is what makes a run of overlapping matches linear.
  known: Int = 0,

  // The last block that was sifted. It's kept so that no window is sifted twice, however many
  // candidates there are.
  sifted: Block = Block { end: 0, candidates: 0 },
}

pub fn Search.new(buffer: GapBuffer, pattern: [u8], plan: Plan, window: Int) -> Search {
  Search { pattern, plan, text: Reader(buffer, plan.direction), window }
}

// Finds the next few matches. The batch is only empty if there are no more.
pub simd fn Search.next_batch(edit self) -> Batch {
  // Naming each direction gives it its own copy of the search, with no test of it at each byte.
  match @plan.direction {
    :forward => @next_windows(:forward)
    :backward => @next_windows(:backward).mirrored(@last_window())
  }
}

pub fn Search.examined(self) -> Int { @text.examined }

// This is negative if the pattern is longer than the text.
fn Search.last_window(self) -> Int { @text.size() - @pattern.size }

inline fn Search.next_windows(edit self, direction: Direction) -> Batch {
  last_window = @last_window()
  while @window <= last_window {
    // A pass either moves the window, or sifts a block that includes it.
    decreases (last_window + 1 - @window, if @window < @sifted.end { 0 } else { 1 })

    // Skipping forgets what's known, and reading that again could take quadratic time. So the
    // search only skips when it knows nothing.
    if @known == 0 and not @pattern.is_empty() {
      if @window < @sifted.end {
        if not @move_to_candidate() { continue }

        // The two probes are the whole of a pattern this short, so a candidate is a match.
        if @pattern.size <= 2 {
          @window = @sifted.end
          return Batch.of_bits(@sifted.end - block_size, @sifted.candidates)
        }
      }

      if @skip(direction) { continue }
    }

    window = @window
    if @try_window(direction) { return Batch.of_bits(window, 1) }
  }

  Batch.empty()
}

// Moves to the first candidate that's left in the sifted block, or else past it and returns false.
inline fn Search.move_to_candidate(edit self) -> Bool {
  ahead = @sifted.candidates >> (@window - (@sifted.end - block_size))
  @window = if ahead == 0 { @sifted.end } else { @window + ahead.trailing_zeros() }
  ahead != 0
}

// Moves on by the bad-byte table or the sieve. Returns false if this window has to be tried.
inline fn Search.skip(edit self, direction: Direction) -> Bool {
  distance = @plan.skips[@text.byte(direction, @window + @pattern.size - 1)]
  if @window >= @sifted.end and distance < long_skip and @sift(direction) { return true }
  @window += distance
  distance > 0
}

// Moves to the next block that has a candidate, if one is near. Returns false if nothing was
// sifted.
inline fn Search.sift(edit self, direction: Direction) -> Bool {
  probes = @plan.probes else return false
  limit = min(@last_window() + 1 - @window, max_stretch)
  @sifted = @text.sift(direction, @window, probes, limit) else return false
  @window = @sifted.end - block_size
  true
}

// Says whether the window is a match, and moves on to the next one that could be.
inline fn Search.try_window(edit self, direction: Direction) -> Bool {
  cut = @plan.cut
  size = @pattern.size
  difference = @text.first_difference(direction, @window, @pattern, max(cut, @known), size)
  if difference < size {
    @window += difference - cut + 1
    @known = 0
    return false
  }

  is_match =
    @known >= cut or @text.first_difference(direction, @window, @pattern, @known, cut) == cut
  @window += @plan.shift
  @known = @plan.overlap
  is_match
}
