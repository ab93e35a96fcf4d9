// Where a pattern with a short period matches, it matches again after each period for as long as
// the text keeps repeating. This measures how long that is, a block at a time.

import ./direction { Direction, block_size }
import ./span { Span, Tally }

pub const max_period = block_size

pub type Cycle {
  // What follows a match if the text keeps repeating, in the order that it has in memory.
  block: [u8; block_size],

  // The whole periods in a block come to this many bytes.
  stride: Size,

  // The direction that it was made for, and the pattern's last period as that sees it.
  pub readonly direction: ProofOnly<Direction>,
  pub readonly unit: ProofOnly<List<u8>>,
} where block_size / 2 < stride <= block_size
  claim @unit.size > 0 and @stride % @unit.size == 0
  claim is_cycle_of(@direction.view(@block), @unit, block_size)

// The first `length` bytes are the unit, over and over.
pub spec fn is_cycle_of(bytes: [u8], unit: [u8], length: Int) -> Bool {
  unit.size > 0
    and 0 <= length <= bytes.size
    and every i in 0..length { bytes[i] == unit[i % unit.size] }
}

pub fn Cycle.new(pattern: [u8], direction: Direction, period: Int) -> Cycle {
  require 0 < period <= min(max_period, pattern.size)
  spec unit = direction.view(pattern)[pattern.size - period..]
  claim result.direction == direction and result.unit == unit

  var block = [u8(0); block_size]
  for offset in 0..period {
    block[offset] = direction.byte(pattern, pattern.size - period + offset)
  }

  var filled = period
  while filled < block_size {
    invariant filled > 0 and filled % period == 0
    invariant is_cycle_of(block, unit, min(filled, block_size))

    block.copy_items(0, filled, min(filled, block_size - filled))
    filled *= 2
  }

  if direction is :backward { block.reverse() }
  stride = block_size - block_size % period
  Cycle { block, stride, direction: proof_only(direction), unit: proof_only(unit) }
}

// Counts the bytes at the start of `run` that keep repeating, in whole blocks within the limit.
pub inline fn Cycle.follow(
  self,
  direction: Direction,
  run: Span,
  limit: Int,
  edit tally: Tally,
) -> Int {
  claim 0 <= result <= min(run.size(), max(limit, 0))
  claim if direction == @direction { is_cycle_of(run.view(direction), @unit, result) }
  claim old tally.examined <= tally.examined <= old tally.examined + 2 * max(limit, 0)

  var length: Size = 0
  while length + block_size <= min(run.size(), limit) {
    invariant if direction == @direction { is_cycle_of(run.view(direction), @unit, length) }
    invariant old tally.examined <= tally.examined <= old tally.examined + 2 * length

    proof whole_periods_change_nothing(length, @unit.size)
    run.read_ahead(direction, length)
    agreed = direction.count_agreeing(run.read(direction, length, block_size, edit tally), @block)
    if agreed < block_size { return length + agreed }
    length += @stride
  }

  length
}

proof fn whole_periods_change_nothing(length: Int, period: Int) {
  require period > 0, length >= 0, length % period == 0
  claim every i in length..length + block_size + 1 { i % period == (i - length) % period }
}
