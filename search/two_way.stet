// The two-way search. A window is a place where the pattern might lie over the text, and is named
// by the offset of its first byte.

import ../buffer { GapBuffer }
import ./batch { Batch }
import ./direction { Direction, block_size }
import ./grams { Grams, sample_size }
import ./plan { Plan, max_skip }
import ./reader { Reader, max_waste }
import ./sieve { Limits }
import ./sifted { Sifted, max_windows }
import ./span { Tally }

// The sieve passes this many windows in about the time of one jump by the bad-byte table.
const long_skip = 1024

// A whole pass examines at most this many bytes for each byte of the text. The plain two-way
// algorithm needs two of them, and the rest are spent on speed.
const reads_per_byte = 5
const plain_reads_per_byte = 2

// A leap that gets nowhere reads a byte and a sample, and has to leave one read for the table.
const leap_price = 1 + sample_size + 1

// Short leaps only disturb the sieve, so the search passes this many windows before it tries again.
const leap_pause = 8192

pub type Search {
  pattern: [u8],
  plan: read Plan,
  grams: read Grams?,
  text: Reader,

  first_window: Size,

  // Every window before this one has been reported or ruled out.
  window: Int,

  // This many bytes at the start of the window are known to match. Keeping that from one match to
  // the next is what makes a run of overlapping matches linear.
  known: Int = 0,

  // There was a match one period before the window, and more are likely to follow.
  is_in_run: Bool = false,

  // The search doesn't try to leap before this window.
  next_leap: Int = 0,

  // The last stretch that was sifted. It's kept so that no window is sifted twice, however many
  // candidates there are.
  sifted: Sifted = Sifted {},
}

pub inline fn Search.new(
  buffer: GapBuffer,
  pattern: [u8],
  plan: Plan,
  grams: read Grams?,
  window: Int,
) -> Search {
  Search {
    pattern,
    plan,
    grams,
    text: Reader(buffer, plan.direction),
    first_window: window,
    window,
  }
}

// Finds the next few matches. The batch is only empty if there are no more.
pub fn Search.next_batch(edit self) -> Batch {
  // A second tally would hide reads from the count.
  claim never uses Tally.new

  if @window > @last_window() { return Batch {} }
  batch = if @has_sifted_matches() { @pass_block() } else { @search_on() }
  if @plan.direction is :forward { batch } else { batch.mirrored(@last_window()) }
}

pub inline fn Search.first(take self) -> Int? { @next_batch().first() }

simd fn Search.search_on(edit self) -> Batch {
  // Naming each direction gives it its own copy of the search, with no test of it at each byte.
  match @plan.direction {
    :forward => @next_windows(:forward)
    :backward => @next_windows(:backward)
  }
}

pub fn Search.examined(self) -> Int { @text.examined() }

// This is negative if the pattern is longer than the text.
fn Search.last_window(self) -> Int { @text.size() - @pattern.size }

// How many bytes the search can afford to examine beyond what the plain algorithm would. Each
// shortcut asks first, so however badly they do, the plain algorithm can finish within the limit.
inline fn Search.credit(self) -> Int {
  // It may borrow a little from the text that's left, but never the plain algorithm's share.
  spare = (reads_per_byte - plain_reads_per_byte) * (@text.size() - @window)
  loan = min(spare, plain_reads_per_byte * @pattern.size + 2 * max_windows)
  reads_per_byte * (@window - @first_window) + loan - @text.examined()
}

// How far to read ahead. It grows as the search goes on, so a search for one near match is quick.
inline fn Search.reach(self) -> Int { min(2 * (@window - @first_window), max_windows) }

inline fn Search.next_windows(edit self, direction: Direction) -> Batch {
  if @pattern.is_empty() {
    return @pass_run(min(@last_window() + 1 - @window, max_windows))
  }

  if @is_in_run {
    count = @count_repeats(direction)
    if count > 0 { return @pass_run(count) }
    @is_in_run = false
  }

  last_window = @last_window()
  while @window <= last_window {
    // A pass either moves the window, or sifts a stretch that includes it.
    decreases (last_window + 1 - @window, if @window < @sifted.end { 0 } else { 1 })

    // Skipping forgets what's known, and reading that again could take quadratic time. So the
    // search only skips when it knows nothing.
    if @known == 0 {
      if @window < @sifted.end {
        if @has_sifted_matches() { return @pass_block() }
        @window = @sifted.next_candidate(@window)
        if @window == @sifted.end { continue }
      } else if @skip(direction) {
        continue
      }
    }

    window = @window
    is_repeat = @known > 0
    if not @try_window(direction) { continue }
    @is_in_run = is_repeat
    return Batch { origin: window, count: 1 }
  }

  Batch {}
}

inline fn Search.has_sifted_matches(self) -> Bool { @sifted.blocks != 0 and @sifted.is_exact }

// Returns the matches in the first block that an exact sieve has left, and passes them.
inline fn Search.pass_block(edit self) -> Batch {
  (origin, bits) = @sifted.pop_block()
  @window = origin + block_size
  if @window == @sifted.end { @notice_run(bits) }
  Batch { origin, bits }
}

// Takes the matches in the block that was just passed. If they fill it, a period apart, then a run
// has probably begun, and following that is faster than sifting it.
inline fn Search.notice_run(edit self, bits: u64) {
  if @plan.cycle is none or (bits.count_ones() + 1) * @plan.shift <= block_size { return }
  @window += @plan.shift - 1 - bits.leading_zeros()
  @known = @plan.overlap
  @is_in_run = true
}

// Moves on without comparing, or sifts the windows ahead. Returns false if it did neither.
inline fn Search.skip(edit self, direction: Direction) -> Bool {
  if @credit() < 1 { return false }
  if @grams is some(grams) and @leap(direction, grams) { return true }
  distance = @plan.skips[@text.byte(direction, @window + @pattern.size - 1)]
  if distance < long_skip and @sift(direction) { return true }
  @window += distance
  distance > 0
}

// Moves a long pattern on by its length while each window ends with a byte that it lacks, or else
// while each ends with such a gram. Even strides let the memory be fetched ahead. Says if it moved.
inline fn Search.leap(edit self, direction: Direction, grams: Grams) -> Bool {
  if @window < @next_leap or @credit() < leap_price { return false }
  from = @window
  size = @pattern.size
  longest = min(size, max_skip)
  skips = @plan.skips[..]
  @window += @text.leap(direction, @window + size - 1, 1, longest, (sample, edit tally) => {
    skips[sample.byte(direction, 0, edit tally)] == longest
  })

  if @window > from { return true }
  lead = size - sample_size
  @window += @text.leap(
    direction,
    @window + lead,
    sample_size,
    lead + 1,
    (sample, edit tally) => grams.rule_out(sample, edit tally),
  )

  @next_leap = @window + if @window - from < max_windows { leap_pause } else { 1 }
  @window > from
}

inline fn Search.sift(edit self, direction: Direction) -> Bool {
  left = @last_window() + 1 - @window
  if left < block_size { return false }
  windows = if @grams is none { left } else { min(left, leap_pause) }
  limits = Limits { windows, reach: @reach(), credit: @credit() }
  if not @text.sift(direction, @window, @plan.sieve, limits, edit @sifted) { return false }
  @window = @sifted.start
  true
}

// Says whether the window is a match, and moves on to the next one that could be.
inline fn Search.try_window(edit self, direction: Direction) -> Bool {
  cut = @plan.cut
  size = @pattern.size
  is_bulk = @credit() >= 2 * max_waste
  difference = @first_difference(direction, is_bulk, max(cut, @known), size)
  if difference < size {
    @window += difference - cut + 1
    @known = 0
    return false
  }

  is_match = @known >= cut or @first_difference(direction, is_bulk, @known, cut) == cut
  @window += @plan.shift
  @known = @plan.overlap
  is_match
}

inline fn Search.first_difference(
  edit self,
  direction: Direction,
  is_bulk: Bool,
  start: Int,
  end: Int,
) -> Int {
  if is_bulk {
    @text.first_difference_in_bulk(direction, @window, @pattern, start, end)
  } else {
    @text.first_difference(direction, @window, @pattern, start, end)
  }
}

// Counts some of the matches that go on with a run, from this window on.
inline fn Search.count_repeats(edit self, direction: Direction) -> Int {
  cycle = @plan.cycle else return 0
  limit = min(@reach(), @credit() / 2)  // Following reads each byte at most twice.
  @text.follow(direction, @window + @plan.overlap, cycle, limit) / @plan.shift
}

// Returns this many matches, a period apart from this window on, and passes them.
inline fn Search.pass_run(edit self, count: Int) -> Batch {
  period = @plan.shift
  @window += count * period
  Batch { origin: @window - period, step: period, count }
}
