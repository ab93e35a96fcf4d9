// Several matches that were found together, so that yielding each takes only a few instructions.
// The ranges of these types let the compiler drop the guards from the caller's loop.

import masks
import ./cycle { max_period }
import ./sifted { max_windows }

pub type Step = Int where -max_period <= it <= max_period
pub type RunLength = Int where 0 <= it <= max_windows

// There's a match at `origin + step * k` for each bit k of `bits`, from the lowest up. Or else it's
// a run of `count` matches, a step apart, that ends at `origin`.
pub data Batch { origin: Size = 0, step: Step = 1, count: RunLength = 0, bits: u64 = 0 }

// The matches, in the order that they're yielded.
pub spec fn Batch.list(self) -> [Int] {
  run_list(@origin, @step, @count) + bit_list(@origin, @step, @bits)
}

pub spec fn run_list(origin: Int, step: Int, count: Int) -> [Int] {
  decreases count
  claim result.size == max(count, 0)

  if count <= 0 {
    []
  } else {
    [origin - step * (count - 1)] + run_list(origin, step, count - 1)
  }
}

pub spec fn bit_list(origin: Int, step: Int, bits: u64) -> [Int] {
  decreases bits
  claim (result.size == 0) == (bits == 0)

  if bits == 0 { return [] }
  [origin + step * masks.first_set_bit(bits)]
    + bit_list(origin, step, masks.clear_first_set_bit(bits))
}

pub spec fn mirror(positions: [Int], end: Int) -> [Int] { positions.map(at => end - at) }

// Turns each match `at` into `end - at`.
pub fn Batch.mirrored(self, end: Int) -> Batch {
  claim result.list() == mirror(@list(), end)

  proof mirror_run(@origin, @step, @count, end)
  proof mirror_bits(@origin, @step, @bits, end)
  Batch { ..self, origin: end - @origin, step: -@step }
}

pub spec fn shift(positions: [Int], distance: Int) -> [Int] { positions.map(at => at + distance) }

// Turns each match `at` into `at + distance`.
pub fn Batch.shifted(self, distance: Size) -> Batch {
  claim result.list() == shift(@list(), distance)

  proof shift_run(@origin, @step, @count, distance)
  proof shift_bits(@origin, @step, @bits, distance)
  Batch { ..self, origin: @origin + distance }
}

pub fn Batch.first(self) -> Int? {
  claim result == @list().first()

  if @count > 0 { return @origin - @step * (@count - 1) }
  if @bits == 0 { none } else { @origin + @step * masks.first_set_bit(@bits) }
}

proof fn mirror_run(origin: Int, step: Int, count: Int, end: Int) {
  decreases count
  claim run_list(end - origin, -step, count) == mirror(run_list(origin, step, count), end)

  if count > 0 { mirror_run(origin, step, count - 1, end) }
}

proof fn mirror_bits(origin: Int, step: Int, bits: u64, end: Int) {
  decreases bits
  claim bit_list(end - origin, -step, bits) == mirror(bit_list(origin, step, bits), end)

  if bits != 0 {
    mirror_bits(origin, step, masks.clear_first_set_bit(bits), end)
  }
}

proof fn shift_run(origin: Int, step: Int, count: Int, distance: Int) {
  decreases count
  claim run_list(origin + distance, step, count) == shift(run_list(origin, step, count), distance)

  if count > 0 { shift_run(origin, step, count - 1, distance) }
}

proof fn shift_bits(origin: Int, step: Int, bits: u64, distance: Int) {
  decreases bits
  claim bit_list(origin + distance, step, bits) == shift(bit_list(origin, step, bits), distance)

  if bits != 0 {
    shift_bits(origin, step, masks.clear_first_set_bit(bits), distance)
  }
}
