// Where a pattern with a short period matches, it matches again after each period for as long as
// the text keeps repeating. This measures how long that is, a block at a time.

import ./direction { Direction, block_size }
import ./span { Span, Tally }

pub const max_period = block_size

pub type Cycle {
  // What follows a match if the text keeps repeating, in the order that it has in memory.
  block: [u8; block_size],

  // The whole periods in a block come to this many bytes.
  stride: Size,
} where 0 < stride <= block_size

pub fn Cycle.new(pattern: [u8], direction: Direction, period: Int) -> Cycle {
  require 0 < period <= min(max_period, pattern.size)

  var block = [u8(0); block_size]
  for offset in 0..period {
    block[offset] = direction.byte(pattern, pattern.size - period + offset)
  }

  var filled = period
  while filled < block_size {
    block.copy_items(0, filled, min(filled, block_size - filled))
    filled *= 2
  }

  if direction is :backward { block.reverse() }
  Cycle { block, stride: block_size - block_size % period }
}

// Counts the bytes at the start of `run` that keep repeating, in whole blocks within the limit.
pub inline fn Cycle.follow(
  self,
  direction: Direction,
  run: Span,
  limit: Int,
  edit tally: Tally,
) -> Int {
  var length: Size = 0
  while length + block_size <= min(run.size(), limit) {
    run.read_ahead(direction, length)
    agreed = direction.count_agreeing(run.read(direction, length, block_size, edit tally), @block)
    if agreed < block_size { return length + agreed }
    length += @stride
  }

  length
}
