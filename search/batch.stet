// Several matches that were found together, so that yielding each takes only a few instructions.
// The ranges of these types let the compiler drop the guards from the caller's loop.

import ./cycle { max_period }
import ./sifted { max_windows }

pub type Step = Int where -max_period <= it <= max_period
pub type RunLength = Int where 0 <= it <= max_windows

// There's a match at `origin + step * k` for each bit k of `bits`, from the lowest up. Or else it's
// a run of `count` matches, a step apart, that ends at `origin`.
pub data Batch { origin: Size = 0, step: Step = 1, count: RunLength = 0, bits: u64 = 0 }

// Turns each match `at` into `end - at`.
pub fn Batch.mirrored(self, end: Int) -> Batch {
  Batch { ..self, origin: end - @origin, step: -@step }
}

pub fn Batch.first(self) -> Int? {
  if @count > 0 { return @origin - @step * (@count - 1) }
  if @bits == 0 { none } else { @origin + @step * @bits.trailing_zeros() }
}
