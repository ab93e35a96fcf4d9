// Rules out windows in bulk with vector instructions, by testing a segment of the pattern.
//
// A glance tests just two of the segment's bytes, which is enough for most text. Where windows keep
// passing that, the sieve reads the text into a plane for each of the segment's byte values, with a
// bit for each byte that has the value. Shifting a plane by an offset then tests that byte of the
// segment in 2,048 windows at once, without reading the text again.

part proofs/sieve

import masks { Lane64 }
import ./direction { Direction, block_size }
import ./sifted { Sifted, max_blocks, max_windows }
import ./span { Span, Tally }
import ./values { Slot, Slots, are_slots_right, group_by_value, has_all, max_values }

// One reading of the text makes this many planes.
const group_size = 4
const max_groups = max_values / group_size

// Planes aren't worth making for fewer blocks than this, or for fewer that have a candidate.
const min_blocks = 3

// Nor are they if a glance has just ruled out this many windows in a row.
const clear_stretch = 1024

type BlockCount = Int where min_blocks <= it <= max_blocks

// A bit for each byte of the text that has some value, in the order that a block has in memory.
type Plane = [u64; max_blocks + 1]

pub data Limits {
  windows: Int,

  // The windows that may be sifted from the first candidate's block on.
  reach: Int,

  // The bytes that may be examined, besides two for each window before that block.
  credit: Int,
}

pub type Sieve {
  // The offset in the pattern where the segment begins. It's at most a block long.
  pub readonly start: Size,

  // The values to test, in that order.
  slots: Slots,

  // The two bytes that a glance tests. Their values differ if they can, since no run has both.
  probes: [Probe; 2],

  // Whether the probes, and the values, cover every byte of the pattern.
  is_glance_exact: Bool,
  are_planes_exact: Bool,

  // The pattern, as the sieve's direction sees it.
  pub readonly pattern: ProofOnly<List<u8>>,
}
  claim @start + min(@pattern.size, block_size) <= @pattern.size
  claim are_slots_right(@slots, @segment())
  claim if @are_planes_exact {
    @pattern.size <= block_size and has_all(@slots, @pattern.size, 0)
  }
  claim @pattern.size == 0 or every probe in @probes {
    probe.offset < @segment().size and @segment()[probe.offset] == probe.value
  }
  claim if @is_glance_exact {
    every at in 0..@pattern.size { at == @probes[0].offset or at == @probes[1].offset }
  }

data Probe { offset: Lane64, value: u8 }

spec fn Sieve.segment(self) -> [u8] {
  @pattern[min(@start, @pattern.size)..min(@start + block_size, @pattern.size)]
}

// `center` is the offset in the pattern that the segment should surround.
pub fn Sieve.new(pattern: [u8], direction: Direction, center: Size) -> Sieve {
  claim result.pattern == direction.view(pattern)

  size = min(pattern.size, block_size)
  start = (center - size / 2).clamp(0, pattern.size - size)
  var slots = [Slot {}; max_values]
  has_every_value = group_by_value(direction, direction.part(pattern, start, size), edit slots)
  Sieve {
    start,
    slots,
    probes: pick_probes(slots),
    is_glance_exact: size <= 2,
    are_planes_exact: size == pattern.size and has_every_value,
    pattern: proof_only(direction.view(pattern)),
  }
}

// The first byte with the rarest value, and the last with the next rarest, or else with the same.
inline fn pick_probes(slots: Slots) -> [Probe; 2] {
  claim slots[0].offsets == 0 or every probe in result {
    any i in 0..2 {
      has_bit(slots[i].offsets, probe.offset) and probe.value == slots[i].value
    }
  }

  first = slots[0]
  if first.offsets == 0 { return [Probe { offset: 0, value: 0 }; 2] }
  second = if slots[1].offsets == 0 { first } else { slots[1] }
  prove has_bit(second.offsets, second.offsets.bit_width() - 1)
  [
    Probe { offset: first.offsets.trailing_zeros(), value: first.value },
    Probe { offset: second.offsets.bit_width() - 1, value: second.value },
  ]
}

// Nothing in `run` rules out that the segment lies at this offset of it.
pub spec fn Sieve.may_match(self, run: [u8], at: Int) -> Bool {
  opaque

  at >= 0 and every k in 0..@segment().size { at + k >= run.size or run[at + k] == @segment()[k] }
}

// What's promised of a window that passed, or that didn't.
pub spec fn Sieve.is_verdict(self, run: [u8], at: Int, has_passed: Bool, is_exact: Bool) -> Bool {
  if has_passed {
    not is_exact or @start == 0 and appears_at(run, @pattern, at)
  } else {
    not @may_match(run, at)
  }
}

// Says whether one block can be sifted. `run` is the text from the first window's segment on.
pub inline fn Sieve.has_room(self, run: Span, limits: Limits) -> Bool {
  @room(run, limits) >= block_size and limits.credit >= 2 * block_size
}

inline fn Sieve.room(self, run: Span, limits: Limits) -> Int {
  min(limits.windows, run.size() - max(@probes[0].offset, @probes[1].offset))
}

// Rules out whole blocks of windows from this one on, and leaves in `sifted` the stretch that
// follows them.
pub simd fn Sieve.sift(
  self,
  direction: Direction,
  run: Span,
  window: Size,
  limits: Limits,
  edit sifted: Sifted,
  edit tally: Tally,
) {
  require @has_room(run, limits)
  claim sifted.is_valid() and window <= sifted.start < sifted.end <= window + limits.windows
  claim @pattern.size == 0 or every other in window..sifted.end {
    @is_verdict(run.view(direction), other - window, sifted.has(other), sifted.is_exact)
  }

  claim old tally.examined
    <= tally.examined
    <= old tally.examined + 2 * (sifted.start - window) + limits.credit

  room = @room(run, limits)
  (clear, bits) = match direction {
    :forward => @glance(:forward, run, room, edit tally)
    :backward => @glance(:backward, run, room, edit tally)
  }

  sifted.start = window + clear
  rest = run.rest(direction, clear)
  readable = min(rest.size(), (limits.credit - 2 * block_size) / max_groups)
  count = min(min(limits.reach, max_windows), min(room - clear, readable - block_size)) / block_size
  if bits == 0 or clear >= clear_stretch or count < min_blocks {
    sifted.end = sifted.start + block_size
    sifted.blocks = if bits == 0 { 0 } else { 1 }
    sifted.candidates[0] = bits
    sifted.is_exact = @is_glance_exact
    prove every k in 0..block_size { sifted.has(sifted.start + k) == has_bit(bits, k) }
    return
  }

  sifted.end = sifted.start + count * block_size
  match direction {
    :forward => @sift_by_planes(:forward, rest, count, edit sifted, edit tally)
    :backward => @sift_by_planes(:backward, rest, count, edit sifted, edit tally)
  }

  prove every other in sifted.start..sifted.end {
    @is_verdict(run.view(direction), other - window, sifted.has(other), sifted.is_exact)
  } by {
    verdict_in_rest(
      self,
      run.view(direction),
      rest.view(direction),
      clear,
      other - sifted.start,
      sifted.has(other),
      sifted.is_exact,
    )
  }
}

// Returns the offset and the candidates of the first block that has any, or else of the last one.
inline fn Sieve.glance(
  self,
  direction: Direction,
  run: Span,
  room: Size,
  edit tally: Tally,
) -> (Size, u64) {
  require room >= block_size
  spec text = run.view(direction)
  claim result.0 + block_size <= room
    and tally.examined == old tally.examined + 2 * (result.0 + block_size)
  claim @pattern.size == 0 or every at in 0..result.0 + block_size {
    @is_verdict(text, at, has_bit(result.1, at - result.0), @is_glance_exact)
  }

  (a, b) = (@probes[0], @probes[1])
  run_a = run.part(direction, a.offset, room)
  run_b = run.part(direction, b.offset, room)
  var at: Size = 0
  loop {
    invariant at + block_size <= room and tally.examined == old tally.examined + 2 * at
    invariant @pattern.size == 0 or every other in 0..at { not @may_match(text, other) }
    decreases room - at

    run.read_ahead(direction, at)
    bytes_a = run_a.read(direction, at, block_size, edit tally)
    bytes_b = run_b.read(direction, at, block_size, edit tally)
    bits = masks.bitmask_x64(lane => (bytes_a[lane] == a.value) & (bytes_b[lane] == b.value))
    prove every k in 0..block_size {
      direction.has_bit(bits, k)
        == (direction.view(bytes_a)[k] == a.value and direction.view(bytes_b)[k] == b.value)
    }

    prove every k in 0..block_size {
      direction.has_bit(bits, k)
        == (text[at + k + a.offset] == a.value and text[at + k + b.offset] == b.value)
    }

    prove every other in at..at + block_size {
      @pattern.size == 0
        or @is_verdict(text, other, direction.has_bit(bits, other - at), @is_glance_exact)
    } by {
      glance_verdict(self, text, other, direction.has_bit(bits, other - at))
    }

    if bits != 0 or at + 2 * block_size > room { return (at, direction.in_order(bits)) }
    at += block_size
  }
}

// Tests the segment at each offset of the first `count` blocks of `run`, which takes one more block
// to see the last ones whole. It reads them once for each group of values that it tests.
inline fn Sieve.sift_by_planes(
  self,
  direction: Direction,
  run: Span,
  count: BlockCount,
  edit sifted: Sifted,
  edit tally: Tally,
) {
  require run.size() >= (count + 1) * block_size
  proved require sifted.end == sifted.start + count * block_size
  spec text = run.view(direction)
  claim sifted.is_valid() and sifted.start == old sifted.start and sifted.end == old sifted.end
  claim every other in sifted.start..sifted.end {
    @is_verdict(text, other - sifted.start, sifted.has(other), sifted.is_exact)
  }

  claim old tally.examined
    <= tally.examined
    <= old tally.examined + max_groups * (count + 1) * block_size

  var passed = [u64(0); max_blocks]
  for block in 0..max_blocks {
    invariant every done in 0..block {
      passed[done] == if done < count { u64.max_value() } else { 0 }
    }

    passed[block] = if block < count { u64.max_value() } else { 0 }
  }

  spec var tested: u64 = 0
  proof all_pass_at_first(direction, text, @segment(), count, passed)
  var planes = [[u64(0); max_blocks + 1]; group_size]
  for group in 0..max_groups {
    invariant have_passed(direction, text, @segment(), tested, count, passed)
    invariant has_slots(tested, @slots, group * group_size) and group < max_groups
    invariant old tally.examined
      <= tally.examined
      <= old tally.examined + group * (count + 1) * block_size

    readings = group + 1
    first = group * group_size
    @make_planes(direction, run, count, first, edit planes, edit tally)
    for k in 0..group_size {
      invariant have_passed(direction, text, @segment(), tested, count, passed)
      invariant has_slots(tested, @slots, first + k)

      var offsets = @slots[first + k].offsets
      while offsets != 0 {
        invariant have_passed(direction, text, @segment(), tested, count, passed)
        invariant has_slots(tested, @slots, first + k)
        invariant every at in 0..block_size {
          if has_bit(@slots[first + k].offsets, at) {
            has_bit(offsets, at) or has_bit(tested, at)
          } else {
            not has_bit(offsets, at)
          }
        }

        offset = masks.first_set_bit(offsets)
        offsets = masks.clear_first_set_bit(offsets)
        spec before = passed
        has_any = narrow(direction, planes[k], offset, edit passed)
        proof narrowing_tests_a_byte(
          direction,
          text,
          @segment(),
          tested,
          count,
          before,
          passed,
          planes[k],
          @slots[first + k].value,
          offset,
        )
        proof set_bit_if(tested, offset, true)
        spec tested = tested | (u64(1) <<% offset)
        if not has_any {
          sifted.blocks = 0
          proof none_passed(self, direction, text, tested, count, passed)
          return
        }
      }
    }

    is_done = readings == max_groups or @slots[first + group_size].offsets == 0
    sifted.blocks = masks.bitmask_x32(block => passed[block] != 0)
    sifted.is_exact = is_done and @are_planes_exact
    prove if is_done { has_slots(tested, @slots, max_values) }
    if is_done or sifted.blocks.count_ones() < min_blocks { break }

    // These candidates have to be compared anyway, and more readings would leave no credit for it.
    if readings == 2 and not @are_planes_exact { break }
  }

  for block in 0..max_blocks {
    invariant every done in 0..block { sifted.candidates[done] == direction.in_order(passed[done]) }

    sifted.candidates[block] = direction.in_order(passed[block])
  }

  proof planes_verdicts(self, direction, text, tested, count, passed, sifted)
}

// Reads the text once, into a plane for each value of the group that begins at slot `first`.
inline fn Sieve.make_planes(
  self,
  direction: Direction,
  run: Span,
  count: BlockCount,
  first: Int,
  edit planes: [Plane; group_size],
  edit tally: Tally,
) {
  require 0 <= first <= max_values - group_size, run.size() >= (count + 1) * block_size
  spec text = run.view(direction)
  claim every k in 0..group_size {
    is_plane(direction, text, @slots[first + k].value, planes[k], count + 1)
  }

  claim tally.examined == old tally.examined + (count + 1) * block_size

  for block in 0..count + 1 {
    invariant every k in 0..group_size {
      is_plane(direction, text, @slots[first + k].value, planes[k], block)
    }

    invariant tally.examined == old tally.examined + block * block_size

    run.read_ahead(direction, block * block_size)
    bytes = run.read(direction, block * block_size, block_size, edit tally)
    for k in 0..group_size {
      invariant every j in 0..group_size {
        is_plane(
          direction,
          text,
          @slots[first + j].value,
          planes[j],
          if j < k { block + 1 } else { block },
        )
      }

      planes[k][block] = masks.bitmask_x64(lane => bytes[lane] == @slots[first + k].value)
      prove every at in 0..block_size {
        direction.has_bit(planes[k][block], at)
          == (direction.view(bytes)[at] == @slots[first + k].value)
      }

      prove marks(direction, text, @slots[first + k].value, planes[k][block], block)
    }
  }
}

// Keeps the windows that have the plane's value at an offset. Says whether any are left.
inline fn narrow(
  direction: Direction,
  plane: Plane,
  offset: Lane64,
  edit passed: [u64; max_blocks],
) -> Bool {
  claim every block in 0..max_blocks {
    passed[block]
      == (old passed)[block] & direction.bits_from(plane[block], plane[block + 1], offset)
  }

  claim result or every block in 0..max_blocks { passed[block] == 0 }

  var any: u64 = 0
  for block in 0..max_blocks {
    passed[block] &= direction.bits_from(plane[block], plane[block + 1], offset)
    any |= passed[block]
  }

  any != 0
}
