// Why a glance and the planes only rule out windows that don't match.

part of sieve

proof fn glance_verdict(sieve: Sieve, text: [u8], at: Int, has_passed: Bool) {
  spec (a, b) = (sieve.probes[0], sieve.probes[1])

  require 0 <= at, at + max(a.offset, b.offset) < text.size
  require has_passed == (text[at + a.offset] == a.value and text[at + b.offset] == b.value)

  claim sieve.pattern.size == 0 or sieve.is_verdict(text, at, has_passed, sieve.is_glance_exact)
}

proof fn verdict_in_rest(
  sieve: Sieve,
  text: [u8],
  rest: [u8],
  skipped: Int,
  at: Int,
  has_passed: Bool,
  is_exact: Bool,
) {
  require 0 <= skipped <= text.size, rest == text[skipped..], at >= 0
  require sieve.is_verdict(rest, at, has_passed, is_exact)
  claim sieve.is_verdict(text, skipped + at, has_passed, is_exact)
}

// The bits are those of the bytes in one block of the text that have the value.
spec fn marks(direction: Direction, text: [u8], value: u8, bits: u64, block: Int) -> Bool {
  opaque

  0 <= block and (block + 1) * block_size <= text.size and every k in 0..block_size {
    direction.has_bit(bits, k) == (text[block * block_size + k] == value)
  }
}

spec fn is_plane(direction: Direction, text: [u8], value: u8, plane: Plane, count: Int) -> Bool {
  count <= max_blocks + 1
    and every block in 0..count { marks(direction, text, value, plane[block], block) }
}

// The text has the segment's byte at each of the offsets that were tested.
spec fn passes(text: [u8], segment: [u8], tested: u64, at: Int) -> Bool {
  opaque

  at >= 0 and every k in 0..block_size {
    if has_bit(tested, k) {
      k < segment.size and at + k < text.size and text[at + k] == segment[k]
    }
  }
}

// The bits that are left are those of the windows in the first `count` blocks that pass.
spec fn have_passed(
  direction: Direction,
  text: [u8],
  segment: [u8],
  tested: u64,
  count: Int,
  passed: [u64; max_blocks],
) -> Bool {
  opaque

  (count + 1) * block_size <= text.size
    and (every k in 0..block_size {
      if has_bit(tested, k) { k < segment.size }
    })
    and every block in 0..max_blocks {
      if block >= count {
        passed[block] == 0
      } else {
        every k in 0..block_size {
          direction.has_bit(passed[block], k)
            == passes(text, segment, tested, block * block_size + k)
        }
      }
    }
}

// The offsets of the first `count` slots were all tested.
spec fn has_slots(tested: u64, slots: Slots, count: Int) -> Bool {
  count <= max_values and every slot in 0..count {
    every at in 0..block_size {
      if has_bit(slots[slot].offsets, at) { has_bit(tested, at) }
    }
  }
}

proof fn all_pass_at_first(
  direction: Direction,
  text: [u8],
  segment: [u8],
  count: Int,
  passed: [u64; max_blocks],
) {
  require (count + 1) * block_size <= text.size
  require every block in 0..max_blocks {
    passed[block] == if block < count { u64.max_value() } else { 0 }
  }

  claim have_passed(direction, text, segment, 0, count, passed)
}

proof fn narrowing_tests_a_byte(
  direction: Direction,
  text: [u8],
  segment: [u8],
  tested: u64,
  count: Int,
  before: [u64; max_blocks],
  after: [u64; max_blocks],
  plane: Plane,
  value: u8,
  offset: Lane64,
) {
  require have_passed(direction, text, segment, tested, count, before)
  require is_plane(direction, text, value, plane, count + 1),
    offset < segment.size,
    segment[offset] == value
  require every block in 0..max_blocks {
    after[block] == before[block] & direction.bits_from(plane[block], plane[block + 1], offset)
  }

  spec now = tested | (u64(1) <<% offset)
  claim have_passed(direction, text, segment, now, count, after)

  prove every block in 0..count {
    every k in 0..block_size {
      direction.has_bit(after[block], k) == passes(text, segment, now, block * block_size + k)
    }
  } by {
    block_is_narrowed(
      direction,
      text,
      segment,
      tested,
      block,
      before[block],
      plane[block],
      plane[block + 1],
      offset,
    )
  }
}

proof fn block_is_narrowed(
  direction: Direction,
  text: [u8],
  segment: [u8],
  tested: u64,
  block: Int,
  bits: u64,
  near: u64,
  far: u64,
  offset: Lane64,
) {
  require offset < segment.size,
    marks(direction, text, segment[offset], near, block),
    marks(direction, text, segment[offset], far, block + 1)
  require every k in 0..block_size {
    direction.has_bit(bits, k) == passes(text, segment, tested, block * block_size + k)
  }

  spec now = tested | (u64(1) <<% offset)
  spec moved = direction.bits_from(near, far, offset)
  claim every k in 0..block_size {
    direction.has_bit(bits & moved, k) == passes(text, segment, now, block * block_size + k)
  }

  prove every at in block * block_size..(block + 1) * block_size {
    passes(text, segment, now, at)
      == (passes(text, segment, tested, at) and text[at + offset] == segment[offset])
  }
}

proof fn planes_verdict(
  sieve: Sieve,
  direction: Direction,
  text: [u8],
  tested: u64,
  count: Int,
  passed: [u64; max_blocks],
  at: Int,
  is_exact: Bool,
) {
  require have_passed(direction, text, sieve.segment(), tested, count, passed),
    0 <= at < count * block_size <= max_windows
  require not is_exact or sieve.are_planes_exact and has_slots(tested, sieve.slots, max_values)
  claim sieve.is_verdict(
    text,
    at,
    direction.has_bit(passed[at / block_size], at % block_size),
    is_exact,
  )
}

proof fn none_passed(
  sieve: Sieve,
  direction: Direction,
  text: [u8],
  tested: u64,
  count: BlockCount,
  passed: [u64; max_blocks],
) {
  require have_passed(direction, text, sieve.segment(), tested, count, passed),
    every block in 0..max_blocks { passed[block] == 0 }
  claim every at in 0..count * block_size { not sieve.may_match(text, at) } by {
    planes_verdict(sieve, direction, text, tested, count, passed, at, false)
  }
}

proof fn planes_verdicts(
  sieve: Sieve,
  direction: Direction,
  text: [u8],
  tested: u64,
  count: BlockCount,
  passed: [u64; max_blocks],
  sifted: Sifted,
) {
  require have_passed(direction, text, sieve.segment(), tested, count, passed),
    sifted.end == sifted.start + count * block_size
  require not sifted.is_exact
    or sieve.are_planes_exact and has_slots(tested, sieve.slots, max_values)
  require every block in 0..max_blocks {
    has_bit32(sifted.blocks, block) == (passed[block] != 0)
      and sifted.candidates[block] == direction.in_order(passed[block])
  }

  claim sifted.is_valid()

  claim every window in sifted.start..sifted.end {
    sieve.is_verdict(text, window - sifted.start, sifted.has(window), sifted.is_exact)
  } by {
    spec at = window - sifted.start
    planes_verdict(sieve, direction, text, tested, count, passed, at, sifted.is_exact)
  }
}

// `run` is some of the text, from the segment of the first window on.
pub proof fn verdict_in_text(
  sieve: Sieve,
  text: [u8],
  run: [u8],
  first: Int,
  window: Int,
  has_passed: Bool,
  is_exact: Bool,
) {
  require 0 <= first <= window, appears_at(text, run, first + sieve.start)
  require sieve.is_verdict(run, window - first, has_passed, is_exact)
  claim if has_passed {
    not is_exact or appears_at(text, sieve.pattern, window)
  } else {
    not appears_at(text, sieve.pattern, window)
  }
}
