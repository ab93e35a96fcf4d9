// Groups the bytes of a sieve's segment by their values, and puts the rarest values first.

import masks
import ./direction { Direction, block_size }

pub const max_values = 16

pub data Slot {
  // A bit for every offset where the segment has the value. An empty slot has none.
  offsets: u64 = 0,
  value: u8 = 0,

  // The lower this is, the rarer the value is likely to be in the text.
  rank: u8 = 0,
}

pub type Slots = [Slot; max_values]

// The segment has each slot's value at each of its offsets, and the empty slots come last.
pub spec fn are_slots_right(slots: Slots, segment: [u8]) -> Bool {
  every i in 0..max_values {
    (every at in 0..block_size {
      if has_bit(slots[i].offsets, at) { at < segment.size and segment[at] == slots[i].value }
    })
      and every later in i..max_values {
        if slots[i].offsets == 0 { slots[later].offsets == 0 }
      }
  }
}

// Each of the first `size` offsets is in some slot, or else in `left`.
pub spec fn has_all(slots: Slots, size: Int, left: u64) -> Bool {
  every at in 0..size {
    has_bit(left, at) or any i in 0..max_values { has_bit(slots[i].offsets, at) }
  }
}

// Just the first `count` slots are in use.
spec fn has_used(slots: Slots, count: Int) -> Bool {
  every i in 0..max_values {
    if i < count { slots[i].offsets != 0 } else { slots[i] == Slot {} }
  }
}

// Fills empty slots with a segment's rarest values, and says whether all of its values fitted.
pub inline fn group_by_value(direction: Direction, segment: [u8], edit slots: Slots) -> Bool {
  proved require segment.size <= block_size and has_used(slots, 0)
  spec seen = direction.view(segment)
  claim are_slots_right(slots, seen) and (slots[0].offsets == 0) == (segment.size == 0)
  claim if result { has_all(slots, segment.size, 0) }

  // This is what lets two probes cover a pattern of two bytes.
  claim if segment.size == 2 { slots[0].offsets + slots[1].offsets == 0b11 }

  size = segment.size
  block = padded_block(direction, segment)
  var value_count = 0
  var left: u64 = if size == 0 { 0 } else { u64.max_value() >> (block_size - size) }
  for at, value in block {
    invariant every k in 0..block_size {
      if has_bit(left, k) { at <= k < size }
    }

    invariant 0 <= value_count <= min(at, size) and are_slots_right(slots, seen)
    invariant has_used(slots, value_count)
    invariant if value_count <= max_values { has_all(slots, size, left) }
    invariant if size == 2 { left + slots[0].offsets + slots[1].offsets == 0b11 }

    if left == 0 { break }
    if (left >> at) & 1 == 0 { continue }
    offsets = left & masks.bitmask_x64(lane => block[lane] == value)
    prove has_bit(offsets, at) and (left & ~offsets) + offsets == left
    left &= ~offsets
    rank = u8(offsets.count_ones() + commonness(value))
    spec before = slots
    _place = insert_by_rank(edit slots, min(value_count, max_values), Slot { offsets, value, rank })
    value_count += 1
    prove _place < value_count
    prove if _place < max_values { slots[_place].offsets == offsets }
    prove every i in 0..max_values - 1 {
      slots[if i < _place { i } else { i + 1 }].offsets == before[i].offsets
    }
  }

  prove every k in 0..block_size { not has_bit(left, k) }
  value_count <= max_values
}

// A segment as a direction sees it, with zeros after it, so that one vector can compare it all.
inline fn padded_block(direction: Direction, segment: [u8]) -> [u8; block_size] {
  proved require segment.size <= block_size
  claim every at in 0..segment.size { result[at] == direction.view(segment)[at] }

  var block = [u8(0); block_size]
  block[..segment.size].copy_from(segment)
  if direction is :backward { block[..segment.size].reverse() }
  block
}

// Puts a slot in after those whose rank is no higher. If all were in use, that pushes the last one
// out. Returns its place, which is past the end if it was the one that didn't fit.
inline fn insert_by_rank(edit slots: Slots, used: Int, slot: Slot) -> Int {
  proved require 0 <= used <= max_values and has_used(slots, used)
  claim 0 <= result <= used and is_inserted(slots, old slots, slot, result)

  var place = used
  while place > 0 and slots[place - 1].rank > slot.rank {
    if place < max_values { slots[place] = slots[place - 1] }
    place -= 1
  }

  if place < max_values { slots[place] = slot }
  place
}

// `now` is `before` with a slot put in at a place, and without whichever one that pushed out.
spec fn is_inserted(now: Slots, before: Slots, slot: Slot, place: Int) -> Bool {
  place >= 0 and every i in 0..max_values {
    identical(now[i], if i < place { before[i] } else if i == place { slot } else { before[i - 1] })
  }
}

// Guesses how common a value is on a disk. Any guess finds the same matches, but the sieve is
// fastest if it tests a rare value first.
fn commonness(value: u8) -> Int {
  match value {
    0x00 | 0xff => 64
    ' ' | 'e' | 't' | 'a' | 'o' | 'i' | 'n' | 's' | 'r' => 8
    'a'..='z' => 2
    else => 0
  }
}
