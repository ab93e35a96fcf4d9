// The two-way search. A window is a place where the pattern might lie over the text, and is named
// by the offset of its first byte.

part wrap

import ../buffer { GapBuffer }
import ./batch { Batch, mirror, shift }
import ./direction { Direction, block_size }
import ./grams { Grams, min_pattern_size, sample_size }
import ./model { agrees, begins_at, has_no_match, matches_from }
import ./plan { Plan, max_skip }
import ./proofs/moves
import ./proofs/plain { cut_off, pass_over }
import ./reader { Reader, is_first_difference, max_waste }
import ./selection { Scope }
import ./sieve { Limits }
import ./sifted { Sifted, max_windows }
import ./span { Tally }

// The sieve passes this many windows in about the time of one jump by the bad-byte table.
const long_skip = 1024

// A whole pass examines at most this many bytes for each byte of the text. The plain two-way
// algorithm needs two of them, and the rest are spent on speed.
const reads_per_byte = 5
const plain_reads_per_byte = 2

// A leap that gets nowhere reads a byte and a sample, and has to leave one read for the table.
const leap_price = 1 + sample_size + 1

// Short leaps only disturb the sieve, so the search passes this many windows before it tries again.
const leap_pause = 8192

// No Stet list is longer than this, so no buffer is. It's what shows that a search's positions fit
// in a Size, and that its count of reads can't overflow.
const max_buffer_size = 1 << 48

pub type Search {
  pub readonly pattern: [u8],
  plan: read Plan,
  grams: read Grams?,
  text: Reader,

  // The text is the selected part of the buffer, which begins at this position.
  start: Size,

  // Where the current part of the search began. Only one that wraps has a second part, and
  // wrap.stet says how the two share the limit.
  first_window: Size,

  // It has yet to go back for the windows before the first.
  will_wrap: Bool,

  // The part of the limit that's set aside for going back.
  reserve: Size,

  // Once it has wrapped, the windows that the first part passed. Wrapping cuts that many bytes off
  // the text, but their share of the limit still counts.
  passed_before_wrap: Size = 0,

  // Every window before this one has been reported or ruled out.
  window: Int,

  // This many bytes at the start of the window are known to match. Keeping that from one match to
  // the next is what makes a run of overlapping matches linear.
  known: Int = 0,

  // There was a match one period before the window, and more are likely to follow.
  is_in_run: Bool = false,

  // The search doesn't try to leap before this window.
  next_leap: Int = 0,

  // The last stretch that was sifted. It's kept so that no window is sifted twice, however many
  // candidates there are.
  sifted: Sifted = Sifted {},
}
  claim are_prepared(@pattern, @plan, @grams)
  claim @start + @text.size() <= max_buffer_size and @passed_before_wrap <= max_buffer_size
  claim if @will_wrap {
    0 < @first_window <= @text.size() - @pattern.size + 1
      and @passed_before_wrap == 0
      and can_afford_wrap(@first_window, @pattern.size, @reserve)
  }

pub spec fn are_prepared(pattern: [u8], plan: Plan, grams: Grams?) -> Bool {
  plan.pattern() == plan.direction.view(pattern)
    and if grams is some(set) { set.pattern == pattern and pattern.size >= min_pattern_size }
}

// The text and the pattern, as this search's direction sees them.
pub spec fn Search.seen_text(self) -> [u8] { @text.view(@plan.direction) }
spec fn Search.seen_pattern(self) -> [u8] { @plan.pattern() }

spec fn Search.is_match(self, window: Int) -> Bool {
  appears_at(@seen_text(), @seen_pattern(), window)
}

// The windows that match and have yet to be reported.
spec fn Search.windows_left(self) -> [Int] { matches_from(@seen_text(), @seen_pattern(), @window) }

// The same, as positions in the buffer.
pub spec fn Search.remaining(self) -> [Int] { @positions(@windows_left()) }

// The matches that it has yet to go back for.
pub spec fn Search.after_wrap(self) -> [Int] {
  if not @will_wrap { return [] }
  @positions(matches_from(@seen_text(), @seen_pattern(), 0).filter(at => at < @first_window))
}

spec fn Search.positions(self, windows: [Int]) -> [Int] {
  if @plan.direction is :forward {
    shift(windows, @start)
  } else {
    mirror(windows, @start + @seen_text().size - @pattern.size)
  }
}

// What the fields' comments say is true. It holds between any two steps.
pub spec fn Search.is_valid(self) -> Bool {
  @first_window <= @window <= @seen_text().size + if @pattern.size == 0 { 1 } else { 0 }
    and (@known == 0
      or @known == @plan.overlap and begins_at(@seen_text(), @seen_pattern(), @window, @known))
    and (not @is_in_run or @known == @plan.overlap)
    and 0 <= @examined()
    and (if @pattern.size == 0 { @examined() == 0 } else { @slack() >= 0 })
    and is_sifted(@seen_text(), @seen_pattern(), @sifted, @window)
    and if @has_sifted_matches() {
      @known == 0 and not @is_in_run and @window < @sifted.end and @pattern.size > 0
    }
}

// The most that the search may have examined when its current part ends. After a wrap, that's the
// whole limit.
spec fn Search.allowance(self) -> Int { reads_per_byte * (@text_size() - @first_window) - @reserve }

// What would be left of the allowance if the plain algorithm finished this part. That needs two
// reads for each byte from the window on, less any that it already knows past the cut.
spec fn Search.slack(self) -> Int {
  owed = plain_reads_per_byte * (@seen_text().size - @window) - max(@known - @plan.cut, 0)
  @allowance() - owed - @examined()
}

// Each match that's left in the stretch is a candidate. If it's exact, each candidate is one of
// those.
spec fn is_sifted(text: [u8], pattern: [u8], sifted: Sifted, window: Int) -> Bool {
  sifted.is_valid()
    and sifted.start <= window
    and sifted.end <= max(text.size - pattern.size + 1, 0)
    and (every other in window..sifted.end {
      if appears_at(text, pattern, other) { sifted.has(other) }
    })
    and every other in sifted.start..sifted.end {
      if sifted.is_exact and sifted.has(other) {
        other >= window and appears_at(text, pattern, other)
      }
    }
}

// The search is free to skip: it knows nothing of this window, and hasn't sifted it.
spec fn Search.is_fresh(self, direction: Direction) -> Bool {
  @is_at_window(direction) and @known == 0 and @window >= @sifted.end
}

spec fn Search.is_at_window(self, direction: Direction) -> Bool {
  @is_valid()
    and direction == @plan.direction
    and not @is_in_run
    and not @has_sifted_matches()
    and 0 < @pattern.size <= @seen_text().size - @window
}

// The search has moved on from `before`, and passed no match.
spec fn Search.follows(self, before: Search) -> Bool {
  @is_valid()
    and @window >= before.window
    and has_no_match(@seen_text(), @seen_pattern(), before.window, @window)
}

// The search has moved on from `before`, and the batch has just the matches that it passed.
spec fn Search.has_reported(self, before: Search, batch: Batch) -> Bool {
  @is_valid()
    and before.windows_left() == batch.list() + @windows_left()
    and batch.origin <= @last_window()
    and (batch.count == 0 or batch.bits == 0)
    and (batch.count > 0 or batch.bits != 0 or @windows_left() == [])
}

pub inline fn Search.new(
  buffer: GapBuffer,
  scope: Scope,
  pattern: [u8],
  plan: Plan,
  grams: read Grams?,
  window: Int,
  wrap: Bool = false,
) -> Search {
  spec text = plan.direction.view(buffer.contents()[scope.start..scope.end])
  spec windows = matches_from(text, plan.direction.view(pattern), window)
  proved require are_prepared(pattern, plan, grams),
    scope.end <= buffer.size(),
    0 <= window <= scope.place_count(pattern.size)
  claim result.is_valid() and result.text_size() == scope.size()
  claim result.remaining()
    == if plan.direction is :forward {
      shift(windows, scope.start)
    } else {
      mirror(windows, scope.end - pattern.size)
    }

  spec skipped = matches_from(text, plan.direction.view(pattern), 0).filter(at => at < window)
  claim result.after_wrap()
    == if not wrap or scope.is_void {
      []
    } else if plan.direction is :forward {
      shift(skipped, scope.start)
    } else {
      mirror(skipped, scope.end - pattern.size)
    }

  proof cut_off(text, plan.direction.view(pattern), 0, window)
  will_wrap = wrap and window > 0 and not scope.is_void
  Search {
    pattern,
    plan,
    grams,
    text: Reader(buffer, scope.start, scope.end, plan.direction),
    start: scope.start,
    first_window: window,
    will_wrap,
    reserve: if will_wrap { reserve_to_wrap(window, pattern.size) } else { 0 },
    window,
  }
}

// Finds the next few matches. The batch is only empty if there are no more.
pub fn Search.next_batch(edit self) -> Batch {
  // A second tally would hide reads from the count.
  claim never uses Tally.new
  proved require @is_valid()
  claim @is_valid() and (old self).remaining() == result.list() + @remaining()
  claim @examined() <= reads_per_byte * @text_size()
  claim result.count == 0 or result.bits == 0
  claim result.count > 0 or result.bits != 0 or @remaining() == []

  if @window > @last_window() { return Batch {} }
  batch = if @has_sifted_matches() { @pass_block() } else { @search_on() }
  if @plan.direction is :forward {
    batch.shifted(@start)
  } else {
    batch.mirrored(@start + @last_window())
  }
}

pub inline fn Search.first(take self) -> Int? {
  proved require @is_valid()
  claim result == (@remaining() + @after_wrap()).first()

  if @next_batch().first() is some(at) { return at }
  if @wrap_around() { @next_batch().first() } else { none }
}

simd fn Search.search_on(edit self) -> Batch {
  proved require @is_valid() and not @has_sifted_matches() and @window <= @last_window()
  claim @has_reported(old self, result)

  // Naming each direction gives it its own copy of the search, with no test of it at each byte.
  match @plan.direction {
    :forward => @next_windows(:forward)
    :backward => @next_windows(:backward)
  }
}

pub fn Search.examined(self) -> Int { @text.examined() }

// This includes what wrapping cut off.
pub spec fn Search.text_size(self) -> Int { @seen_text().size + @passed_before_wrap }

// This is negative if the pattern is longer than the text.
fn Search.last_window(self) -> Int { @text.size() - @pattern.size }

// The windows that the search has passed so far, in both of its parts.
inline fn Search.passed(self) -> Int { @passed_before_wrap + @window - @first_window }

// How many bytes the search can afford to examine beyond what the plain algorithm would. Each
// shortcut asks first, so however badly they do, the plain algorithm can finish within the limit.
inline fn Search.credit(self) -> Int {
  // It may borrow a little from the text that's left, but never the plain algorithm's share.
  spare = (reads_per_byte - plain_reads_per_byte) * (@text.size() - @window) - @reserve
  loan = min(spare, plain_reads_per_byte * @pattern.size + 2 * max_windows)
  reads_per_byte * @passed() + loan - @text.examined()
}

// How far to read ahead. It grows as the search goes on, so a search for one near match is quick.
inline fn Search.reach(self) -> Int { min(2 * @passed(), max_windows) }

inline fn Search.next_windows(edit self, direction: Direction) -> Batch {
  proved require @is_valid() and not @has_sifted_matches() and @window <= @last_window()
  proved require direction == @plan.direction
  claim terminates
  claim @has_reported(old self, result)

  if @pattern.is_empty() {
    count = min(@last_window() + 1 - @window, max_windows)
    proof moves.empty_pattern_runs(@seen_text(), @window, count)
    return @pass_run(count)
  }

  if @is_in_run {
    count = @count_repeats(direction)
    if count > 0 { return @pass_run(count) }
    @is_in_run = false
  }

  last_window = @last_window()
  while @window <= last_window {
    invariant @follows(old self) and not @is_in_run

    // A pass either moves the window, or sifts a stretch that includes it.
    decreases (last_window + 1 - @window, if @window < @sifted.end { 0 } else { 1 })

    // Skipping forgets what's known, and reading that again could take quadratic time. So the
    // search only skips when it knows nothing.
    if @known == 0 {
      if @window < @sifted.end {
        if @has_sifted_matches() {
          proof pass_over(@seen_text(), @seen_pattern(), old @window, @window)
          return @pass_block()
        }

        @window = @sifted.next_candidate(@window)
        if @window == @sifted.end { continue }
      } else if @skip(direction) {
        continue
      }
    }

    window = @window
    is_repeat = @known > 0
    if not @try_window(direction) { continue }
    @is_in_run = is_repeat
    proof pass_over(@seen_text(), @seen_pattern(), old @window, window)
    proof pass_over(@seen_text(), @seen_pattern(), window + 1, @window)
    return Batch { origin: window, count: 1 }
  }

  proof pass_over(@seen_text(), @seen_pattern(), old @window, @window)
  Batch {}
}

inline fn Search.has_sifted_matches(self) -> Bool { @sifted.blocks != 0 and @sifted.is_exact }

// Returns the matches in the first block that an exact sieve has left, and passes them.
inline fn Search.pass_block(edit self) -> Batch {
  proved require @is_valid() and @has_sifted_matches()
  claim @has_reported(old self, result)

  (origin, bits) = @sifted.pop_block()
  proof moves.block_is_listed(@seen_text(), @seen_pattern(), @window, origin, bits)
  proof moves.last_match_in_block(@seen_text(), @seen_pattern(), @window, origin, bits)
  @window = origin + block_size
  if @window == @sifted.end { @notice_run(bits) }
  Batch { origin, bits }
}

// Takes the matches in the block that was just passed. If they fill it, a period apart, then a run
// has probably begun, and following that is faster than sifting it.
inline fn Search.notice_run(edit self, bits: u64) {
  spec last = old @window - 1 - bits.leading_zeros()
  proved require @is_valid()
    and not @has_sifted_matches()
    and max(@first_window, @sifted.start) <= last
  proved require @pattern.size > 0
    and @is_match(last)
    and has_no_match(@seen_text(), @seen_pattern(), last + 1, @window)
  proved require @slack() >= plain_reads_per_byte * (@window - last)
  claim @is_valid() and @windows_left() == (old self).windows_left()

  if @plan.cycle is none or (bits.count_ones() + 1) * @plan.shift <= block_size { return }
  spec (text, pattern) = (@seen_text(), @seen_pattern())
  proof moves.after_right_part(text, @plan, last)
  proof pass_over(text, pattern, last + 1, last + @plan.shift)
  @window += @plan.shift - 1 - bits.leading_zeros()
  @known = @plan.overlap
  @is_in_run = true
}

// Moves on without comparing, or sifts the windows ahead. Returns false if it did neither.
inline fn Search.skip(edit self, direction: Direction) -> Bool {
  proved require @is_fresh(direction)
  claim @follows(old self) and not @is_in_run
  claim if result {
    @window > old @window or @window < @sifted.end
  } else {
    @window == old @window and @is_fresh(direction)
  }

  if @credit() < 1 { return false }
  if @grams is some(grams) and @leap(direction, grams) { return true }
  distance = @plan.skips[@text.byte(direction, @window + @pattern.size - 1)]

  // The table moves the window no further than the next one that could end with that byte.
  proof moves.after_last_byte(@seen_text(), @plan, @window)
  if distance < long_skip and @sift(direction) { return true }
  @window += distance
  distance > 0
}

// Moves a long pattern on by its length while each window ends with a byte that it lacks, or else
// while each ends with such a gram. Even strides let the memory be fetched ahead. Says if it moved.
inline fn Search.leap(edit self, direction: Direction, grams: Grams) -> Bool {
  proved require @is_fresh(direction)
    and grams.pattern == @pattern
    and @pattern.size >= min_pattern_size
  claim @follows(old self) and result == (@window > old @window)
  claim result or @slack() >= min((old self).slack(), 1)

  if @window < @next_leap or @credit() < leap_price { return false }
  from = @window
  @window += @leap_by_bytes(direction)
  if @window > from { return true }
  @window += @leap_by_grams(direction, grams)
  @next_leap = @window + if @window - from < max_windows { leap_pause } else { 1 }
  @window > from
}

// None of this many windows, from the current one on, is a match.
spec fn Search.may_pass(self, count: Int) -> Bool {
  0 <= count <= @seen_text().size - @window
    and has_no_match(@seen_text(), @seen_pattern(), @window, @window + count)
}

inline fn Search.leap_by_bytes(edit self, direction: Direction) -> Int {
  proved require @is_at_window(direction)
  claim @may_pass(result) and 0 <= @examined() - (old self).examined() <= result + 1

  spec before = self
  spec var passed = 0
  longest = min(@pattern.size, max_skip)
  skips = @plan.skips[..]
  @text.leap(direction, @window + @pattern.size - 1, 1, longest, (sample, edit tally) => {
    // No match has been passed so far.
    invariant before.may_pass(passed)

    // Each stride pays for the look that allowed it.
    invariant 0 <= @examined() - before.examined() <= passed

    is_absent = skips[sample.byte(direction, 0, edit tally)] == longest

    // A stride is as far as the table would have moved the window.
    proof moves.after_last_byte(before.seen_text(), before.plan, before.window + passed)
    spec passed += if is_absent { longest } else { 0 }
    is_absent
  })
}

inline fn Search.leap_by_grams(edit self, direction: Direction, grams: Grams) -> Int {
  proved require @is_at_window(direction)
    and grams.pattern == @pattern
    and @pattern.size >= min_pattern_size
  claim @may_pass(result) and 0 <= @examined() - (old self).examined() <= result + sample_size

  spec before = self
  spec var passed = 0
  lead = @pattern.size - sample_size
  @text.leap(direction, @window + lead, sample_size, lead + 1, (sample, edit tally) => {
    // No match has been passed so far.
    invariant before.may_pass(passed)

    // Each stride pays for the look that allowed it.
    invariant 0 <= @examined() - before.examined() <= passed

    spec at = before.window + passed
    is_absent = grams.rule_out(sample, edit tally)
    proof if is_absent {
      moves.after_sample(before.seen_text(), before.pattern, direction, at, sample.view(:forward))
    }

    spec passed += if is_absent { lead + 1 } else { 0 }
    is_absent
  })
}

inline fn Search.sift(edit self, direction: Direction) -> Bool {
  proved require @is_fresh(direction)
  claim @follows(old self)
  claim if result { @window < @sifted.end } else { @window == old @window and @is_fresh(direction) }

  left = @last_window() + 1 - @window
  if left < block_size { return false }
  windows = if @grams is none { left } else { min(left, leap_pause) }
  limits = Limits { windows, reach: @reach(), credit: @credit() }
  if not @text.sift(direction, @window, @plan.sieve, limits, edit @sifted) { return false }
  @window = @sifted.start
  true
}

// Says whether the window is a match, and moves on to the next one that could be.
inline fn Search.try_window(edit self, direction: Direction) -> Bool {
  proved require @is_at_window(direction)
  claim @is_valid() and @window > old @window and result == @is_match(old @window)
  claim has_no_match(@seen_text(), @seen_pattern(), old @window + 1, @window)
  claim not result or @known == @plan.overlap

  cut = @plan.cut
  size = @pattern.size
  is_bulk = @credit() >= 2 * max_waste
  difference = @first_difference(direction, is_bulk, max(cut, @known), size)
  if difference < size {
    proof moves.after_difference(@seen_text(), @plan, @window, difference)
    @window += difference - cut + 1
    @known = 0
    return false
  }

  is_match = @known >= cut or @first_difference(direction, is_bulk, @known, cut) == cut
  proof moves.after_right_part(@seen_text(), @plan, @window)
  @window += @plan.shift
  @known = @plan.overlap
  is_match
}

inline fn Search.first_difference(
  edit self,
  direction: Direction,
  is_bulk: Bool,
  start: Int,
  end: Int,
) -> Int {
  proved require direction == @plan.direction
    and 0 <= @window <= @last_window()
    and 0 <= start <= end <= @pattern.size
  claim is_first_difference(@seen_text(), @window, @seen_pattern(), start, end, result)
  spec needed = min(result + 1, end) - start
  claim 0 <= @examined() - (old self).examined() <= needed + if is_bulk { max_waste } else { 0 }

  if is_bulk {
    @text.first_difference_in_bulk(direction, @window, @pattern, start, end)
  } else {
    @text.first_difference(direction, @window, @pattern, start, end)
  }
}

// Counts some of the matches that go on with a run, from this window on.
inline fn Search.count_repeats(edit self, direction: Direction) -> Int {
  proved require @is_valid()
    and @is_in_run
    and direction == @plan.direction
    and @window <= @last_window()
  claim @is_valid() and result >= 0
  claim result == 0 or @is_run_of(result)

  cycle = @plan.cycle else return 0
  limit = min(@reach(), @credit() / 2)  // Following reads each byte at most twice.
  count = @text.follow(direction, @window + @plan.overlap, cycle, limit) / @plan.shift
  proof moves.after_cycle(@seen_text(), @plan, @window, count)
  count
}

spec fn Search.is_run_of(self, count: Int) -> Bool {
  moves.is_run(@seen_text(), @seen_pattern(), @window, @plan.shift, count)
    and (@known == 0
      or begins_at(@seen_text(), @seen_pattern(), @window + count * @plan.shift, @known))
}

// Returns this many matches, a period apart from this window on, and passes them.
inline fn Search.pass_run(edit self, count: Int) -> Batch {
  proved require @is_valid() and not @has_sifted_matches() and count > 0 and @is_run_of(count)
  claim @has_reported(old self, result)

  proof moves.run_is_listed(@seen_text(), @plan, @window, count)
  period = @plan.shift
  @window += count * period
  Batch { origin: @window - period, step: period, count }
}
