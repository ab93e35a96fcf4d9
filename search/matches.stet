import masks
import ./batch { RunLength, Step, bit_list, run_list }
import ./model { separated }
import ./proofs/taken { is_rest_of, take_lowest }
import ./two_way { Search }

// A search in progress, which yields the position of each match's first byte. It borrows the buffer
// and the searcher, and reads at most a few kilobytes past the match that it yields.
pub type Matches {
  search: Search,

  // What's left of the last Batch. As one field, all four would be stored again at each match.
  origin: Size = 0,
  step: Step = 0,
  count: RunLength = 0,
  bits: u64 = 0,

  // What `bits` was when the batch came, or none before the first. Only `last_from_batch` uses it.
  batch_bits: u64? = none,
}
  claim @search.is_valid() and (@count == 0 or @bits == 0)

  // A run came with no bits, which tells the two kinds of batch apart even once they're used up.
  claim @count == 0 or @batch_bits == 0

  // Bits are taken from the lowest up, so each that was taken is below all that are left.
  claim @bits == 0 or @batch_bits is some(all) and is_rest_of(@bits, all)

// The matches that it has yet to yield, in order.
pub spec fn Matches.remaining(self) -> [Int] {
  run_list(@origin, @step, @count) + bit_list(@origin, @step, @bits) + @search.remaining()
}

// The size of the selection that it searches, or else of the buffer.
pub spec fn Matches.text_size(self) -> Int { @search.text_size() }

pub spec fn Matches.pattern_size(self) -> Int { @search.pattern.size }

// The last match that it yielded, if any. This means nothing once `next` has returned none.
pub spec fn Matches.last_yielded(self) -> Int? { @last_from_batch() }

pub fn of(take search: Search) -> Matches {
  proved require search.is_valid()
  claim result.remaining() == search.remaining() and result.text_size() == search.text_size()
  claim result.pattern_size() == search.pattern.size and result.last_yielded() is none

  Matches { search }
}

pub Matches is Iterator {
  // This is inlined in the caller's loop, which only makes a call when a batch runs out.
  inline fn next(edit self) -> Int? {
    claim never allocates
    claim never panics
    claim terminates
    claim @text_size() == (old self).text_size()
    claim if result is some(at) {
      (old self).remaining() == [at] + @remaining()
    } else {
      (old self).remaining() == [] and @remaining() == []
    }

    claim result is none or @last_yielded() == result

    if @count == 0 {
      if @bits == 0 {
        batch = @search.next_batch()
        (@origin, @step, @count, @bits) = (batch.origin, batch.step, batch.count, batch.bits)
        @batch_bits = batch.bits
      }

      if @bits != 0 {
        proof if @batch_bits is some(all) { take_lowest(@bits, all) }
        bit = masks.first_set_bit(@bits)
        @bits = masks.clear_first_set_bit(@bits)
        return @origin + @step * bit
      }

      if @count == 0 { return none }
    }

    @next_in_run()
  }
}

// The bytes of the buffer that this search has looked at so far, counting a byte again each time.
pub fn Matches.examined(self) -> Int {
  claim never panics
  claim 0 <= result <= 5 * @text_size()

  @search.examined()
}

inline fn Matches.next_in_run(edit self) -> Int {
  @count -= 1
  @origin - @step * @count
}

// Works out the last match that was yielded, since storing each one would slow every pass. It's in
// the current batch, because `next` takes a batch's first match as soon as that batch comes.
fn Matches.last_from_batch(self) -> Int? {
  all = try @batch_bits
  if all == 0 {
    // A run ends at the origin, and `count` of its matches are still to come.
    @origin - @step * @count
  } else {
    @origin + @step * last_taken_bit(@bits, all)
  }
}

// The highest bit of `all` that's no longer in `bits`.
fn last_taken_bit(bits: u64, all: u64) -> Int {
  missing = all ^ bits
  63 - missing.leading_zeros()
}

// A pass that leaves out each match which overlaps the last one that it yielded. It's a type of its
// own so that an ordinary pass doesn't pay for that test.
pub type SeparateMatches { all: Matches, last: Position? }

// A batch's origin is a Size, so it's at most 1 << 56, and its matches are a short way to either
// side. The next power of two holds all that those types allow, so storing a match needs no guard.
// Nor does the distance between two, which can't overflow.
type Position = Int where -(1 << 57) <= it <= 1 << 57

// Turns the rest of this pass into one whose matches overlap neither each other nor any that it has
// already yielded. It examines the same bytes.
pub fn Matches.separate(take self) -> SeparateMatches {
  claim never allocates
  claim never panics
  claim result.remaining() == separated(@remaining(), @pattern_size(), @last_yielded())
  claim result.text_size() == @text_size()

  SeparateMatches { last: @last_from_batch(), all: self }
}

pub spec fn SeparateMatches.remaining(self) -> [Int] {
  separated(@all.remaining(), @all.pattern_size(), @last)
}

pub spec fn SeparateMatches.text_size(self) -> Int { @all.text_size() }

pub SeparateMatches is Iterator {
  inline fn next(edit self) -> Int? {
    claim never allocates
    claim never panics
    claim terminates
    claim @text_size() == (old self).text_size()
    claim if result is some(at) {
      (old self).remaining() == [at] + @remaining()
    } else {
      (old self).remaining() == [] and @remaining() == []
    }

    size = @all.search.pattern.size
    loop {
      invariant @remaining() == (old self).remaining() and @text_size() == (old self).text_size()
      decreases @all.remaining().size

      at = try @all.next()
      if @last is some(last) and (at - last).abs() < size { continue }
      @last = at
      return at
    }
  }
}

pub fn SeparateMatches.examined(self) -> Int {
  claim never panics
  claim 0 <= result <= 5 * @text_size()

  @all.examined()
}

// A pass that carries on from the far end, and stops where it began. It's a type of its own so that
// it has no `separate`, which wouldn't notice that its last match overlaps its first.
pub type WrappingMatches { pass: Matches }

pub fn wrapping(take search: Search) -> WrappingMatches {
  proved require search.is_valid()
  claim result.remaining() == search.remaining() + search.after_wrap()
  claim result.text_size() == search.text_size()

  WrappingMatches { pass: of(search) }
}

pub spec fn WrappingMatches.remaining(self) -> [Int] {
  @pass.remaining() + @pass.search.after_wrap()
}

pub spec fn WrappingMatches.text_size(self) -> Int { @pass.text_size() }

pub WrappingMatches is Iterator {
  inline fn next(edit self) -> Int? {
    claim never allocates
    claim never panics
    claim terminates
    claim @text_size() == (old self).text_size()
    claim if result is some(at) {
      (old self).remaining() == [at] + @remaining()
    } else {
      (old self).remaining() == [] and @remaining() == []
    }

    if @pass.next() is some(at) { return at }
    if @pass.search.wrap_around() { @pass.next() } else { none }
  }
}

// This counts both parts of the pass.
pub fn WrappingMatches.examined(self) -> Int {
  claim never panics
  claim 0 <= result <= 5 * @text_size()

  @pass.examined()
}
