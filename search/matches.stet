import masks
import ./batch { Batch }
import ./two_way { Search }

// A search in progress, which yields the position of each match's first byte. It borrows the buffer
// and the searcher, and reads at most a few kilobytes past the match that it yields.
pub type Matches { search: Search, found: Batch }

pub fn of(take search: Search) -> Matches { Matches { search, found: Batch.empty() } }

pub Matches is Iterator {
  // This is inlined in the caller's loop, which only makes a call when a batch runs out.
  inline fn next(edit self) -> Int? {
    claim never allocates
    claim terminates

    if @found.origin == @found.last {
      if @found.bits == 0 { @found = @search.next_batch() }
      if @found.bits != 0 {
        bit = masks.first_set_bit(@found.bits)
        @found.bits = masks.clear_first_set_bit(@found.bits)
        return @found.origin + @found.step * bit
      }

      if @found.origin == @found.last { return none }
    }

    @found.origin += @found.step
    @found.origin
  }
}

// The bytes of the buffer that this search has looked at so far, counting a byte again each time.
pub fn Matches.examined(self) -> Int { @search.examined() }
