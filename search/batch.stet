// Several matches that were found together, so that yielding each takes only a few instructions.

// This range lets the compiler drop a guard from the caller's loop.
pub type Step = Int where -64 <= it <= 64

// A batch is a run, with a match at each step after `origin` up to `last`. Or else those two are
// equal, and there's a match at `origin + step * k` for each bit k of `bits`.
pub data Batch { origin: Int, last: Int, step: Step, bits: u64 }

pub fn Batch.empty() -> Batch { Batch.of_bits(0, 0) }

pub fn Batch.of_run(first: Int, last: Int, step: Step) -> Batch {
  Batch { origin: first - step, last, step, bits: 0 }
}

pub fn Batch.of_bits(origin: Int, bits: u64) -> Batch {
  Batch { origin, last: origin, step: 1, bits }
}

// Turns each match `at` into `end - at`.
pub fn Batch.mirrored(self, end: Int) -> Batch {
  Batch { origin: end - @origin, last: end - @last, step: -@step, bits: @bits }
}
