// Times selections, separate matches, wrapping and replace all in buffers of a hundred megabytes.
// It exits with 1 if an answer is wrong, or if a job examines too much or takes too long.

import gapsearch { GapBuffer, Searcher, Selection, WrappingMatches }
import random
import ./contents { cycle, fibonacci_word, random_bits, with_gap, zeros }

const size = 100_000_000
const time_limit = 10s

// The bytes that README.md lets each kind of job examine, for each selected byte.
const search_limit = 5
const replace_limit = 6
const try_replace_limit = 11

fn main() -> u8 {
  var rng = random.new(1)
  passed = [
    search_small_selections(),
    replace_in_small_selections(),
    count_blank_sectors(),
    wrap_hostile("4,096 zeros", zeros(size), zeros(4096), size - 4095),
    wrap_hostile("half of all the zeros", zeros(size), zeros(size / 2), size / 2 + 1),
    wrap_hostile("a one amid zeros", zeros(size), zeros(500_000) + [1] + zeros(500_000), 0),
    wrap_hostile("runs just too short", cycle(zeros(999) + [1], size), zeros(1000), 0),
    wrap_hostile("aba in abab", cycle("ab", size), "aba".bytes, size / 2 - 1),
    replace_zeros(4096, 1, 24_414, 256),
    replace_zeros(3, 4, 33_333_333, 1),
    replace_zeros(1, 0, size, 0),
    replace_zeros(1, 1, size, 0),
    replace_zeros(1_000_000, 1_000_001, 100, 0),
    replace_hostile("a one amid zeros", zeros(size), zeros(2000) + [1] + zeros(2000)),
    replace_hostile("runs just too short", cycle(zeros(999) + [1], size), zeros(1000)),
    replace_hostile("aba in abab", cycle("ab", size), "aba".bytes),
    replace_hostile("a Fibonacci word", fibonacci_word(size), fibonacci_word(20)),
    replace_hostile("3 random bits", random_bits(edit rng, size), [0, 1, 1]),
    replace_hostile("a random byte", rng.bytes(size), [0x55]),
    refuse_growth(1_000_000_000),
    refuse_growth(1000 * size - 1),
    grow_to_largest_size(),
  ]

  if passed.has(false) { 1 } else { 0 }
}

// It's repeated so often that it would take minutes if its time depended on the buffer's size.
fn search_small_selections() -> Bool {
  buffer = with_gap(zeros(size), 50_002_000)
  searcher = Searcher([0, 1])
  selection = Selection(50_000_000, 50_004_096)
  timed("search 4,096 bytes 100,000 times", () => {
    for _ in 0..50_000 {
      var forward = searcher.matches(buffer, selection: selection)
      var backward = searcher.matches_backward(buffer, selection: selection)
      if forward.next() is not none or backward.next() is not none { return false }
      if max(forward.examined(), backward.examined()) > search_limit * 4096 { return false }
    }

    true
  })
}

// So is this. Only its first call has far to move the gap.
fn replace_in_small_selections() -> Bool {
  var buffer = with_gap(zeros(size), 0)
  searcher = Searcher([0, 0])
  timed("replace in 100 bytes 100,000 times", () => {
    var start = size / 2
    for _ in 0..100_000 {
      replaced = searcher.replace_all(edit buffer, [1, 1, 1], Selection(start, start + 100))
      if replaced.count != 50 or replaced.end != start + 150 { return false }
      start = replaced.end
    }

    buffer.size() == size + 5_000_000
  })
}

fn count_blank_sectors() -> Bool {
  buffer = with_gap(zeros(size), size / 2)
  searcher = Searcher(zeros(512))
  timed("separate runs of 512 zeros, both ways", () => {
    searcher.matches(buffer).separate().count() == size / 512
      and searcher.matches_backward(buffer).separate().count() == size / 512
  })
}

// Makes a wrapping pass in each direction, from a place near each end and from one between them.
fn wrap_hostile(name: Str, take text: List<u8>, take pattern: List<u8>, count: Int) -> Bool {
  buffer = with_gap(text, size / 2)
  cursors = [1, size / 3, size - pattern.size]
  searcher = Searcher(pattern)
  timed("wrap 6 times for {name}", () => cursors.all(cursor => {
    yields(searcher.wrapping_matches(buffer, cursor), count)
      and yields(searcher.wrapping_matches_backward(buffer, cursor), count)
      and (searcher.find_next(buffer, cursor, wrap: true) is none) == (count == 0)
      and (searcher.find_previous(buffer, cursor, wrap: true) is none) == (count == 0)
  }))
}

fn yields(take pass: WrappingMatches, expected: Int) -> Bool {
  var count = 0
  while pass.next() is not none { count += 1 }
  count == expected and pass.examined() <= search_limit * size
}

// Replaces runs of zeros with runs of ones, which has to leave just ones and then a few zeros.
fn replace_zeros(run: Size, ones: Size, count: Int, left_over: Size) -> Bool {
  var buffer = with_gap(zeros(size), size / 2)
  searcher = Searcher(zeros(run))
  is_counted = timed(
    "replace {run.with_noun("zero", "zeros")} with {ones.with_noun("one", "ones")}",
    () => {
      replaced = searcher.replace_all(edit buffer, List.filled(ones, u8(1)))
      replaced.count == count and replaced.examined <= replace_limit * size
    },
  )

  is_counted and has_contents(buffer, List.filled(count * ones, u8(1)) + zeros(left_over))
}

// The standard library's `replace` says what this has to leave.
fn replace_hostile(name: Str, take text: List<u8>, take pattern: List<u8>) -> Bool {
  replacement = pattern + [2]
  expected = text.replace(pattern, replacement)
  var buffer = with_gap(text, size / 2)
  searcher = Searcher(pattern)
  is_counted = timed("lengthen {name}", () => {
    replaced = searcher.replace_all(edit buffer, replacement)
    replaced.count == expected.size - size and replaced.examined <= replace_limit * size
  })

  is_counted and has_contents(buffer, expected)
}

// The result would be a hundred gigabytes.
fn refuse_growth(max_size: Int) -> Bool {
  var buffer = with_gap(zeros(size), size / 2)
  is_refused = timed("refuse to pass {max_size.with_commas()} bytes", () => {
    attempt = Searcher([0]).try_replace_all(edit buffer, [1; 1000], max_size)
    attempt.is_refused
      and attempt.count == 0
      and attempt.end == size
      and attempt.examined <= try_replace_limit * size
      and buffer.gap_position() == size / 2
  })

  is_refused and has_contents(buffer, zeros(size))
}

fn grow_to_largest_size() -> Bool {
  var buffer = with_gap(zeros(size), size / 2)
  max_size = size / 4 * 5
  is_counted = timed("grow to exactly {max_size.with_commas()} bytes", () => {
    attempt = Searcher(zeros(4)).try_replace_all(edit buffer, [1; 5], max_size)
    not attempt.is_refused
      and attempt.count == size / 4
      and attempt.examined <= try_replace_limit * size
  })

  is_counted and has_contents(buffer, List.filled(max_size, u8(1)))
}

fn has_contents(buffer: GapBuffer, expected: [u8]) -> Bool {
  is_right = buffer.list() == expected
  if not is_right { Console.print("That left the WRONG contents.") }
  is_right
}

// The job returns whether its answers were right.
fn timed(name: Str, job: fn() -> Bool) -> Bool {
  start = Clock.monotonic()
  is_right = job()
  time = Clock.monotonic() - start
  verdict = if not is_right { "  WRONG" } else if time >= time_limit { "  SLOW" } else { "" }
  Console.print("{name.pad_end(46)}{"{time.ms()} ms".pad_start(9)}{verdict}")
  verdict.is_empty()
}
