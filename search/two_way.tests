// Ordinary searches seldom run out of credit, so these tests spend it first, and then check that
// each shortcut keeps to what's left.

import ../tests/limits { search_limit }
import ./grams

// A search that has come this far may read ahead.
const start_window = 600

// Runs one step with each amount of credit that's near a shortcut's price. The step returns the
// bytes that the plain algorithm would have read in its place.
fn check_each_credit(
  pattern: [u8],
  text: [u8],
  direction: Direction,
  step: fn(edit Search) -> Int,
) {
  // The search only takes a step at a window where the pattern fits.
  require 0 < pattern.size <= text.size - start_window

  buffer = GapBuffer(text)
  plan = Plan(pattern, direction)
  grams = grams.of(pattern)
  var search = Search(buffer, Scope(none, text.size), pattern, plan, grams, 0)
  search.window = start_window
  while search.credit() >= -1 {
    if search.credit() < 1400 {
      var trial = copy search
      allowed = step(edit trial) + max(search.credit(), 0)
      expect trial.examined() - search.examined() <= allowed
    }

    _ = search.text.byte(direction, 0)
  }
}

fn zeros(count: Int) -> List<u8> { List.filled(count, u8(0)) }

test "skipping spends no more than its credit, and the share of the windows that it passes" {
  direction = each(Direction.all)
  half = zeros(each(1, 20, 150))
  pattern = concat([half, [each(0, 1)], half])
  text = List.filled(2000, u8(each(0, 2)))
  check_each_credit(pattern, text, direction, (edit search) => {
    from = search.window
    _ = search.skip(direction)
    plain_reads_per_byte * (search.window - from)
  })
}

test "comparing in bulk wastes no more than its credit" {
  direction = each(Direction.all)
  check_each_credit(List.filled(100, u8(1)), zeros(2000), direction, (edit search) => {
    expect not search.try_window(direction)
    1
  })
}

test "following a run spends no more than its credit" {
  direction = each(Direction.all)
  unit = zeros(each(0, 32)) + [1]
  text = unit.repeat(1980 / unit.size)
  pattern = direction.part(text, start_window, 2 * unit.size)
  check_each_credit(pattern, text, direction, (edit search) => {
    _ = search.count_repeats(direction)
    0
  })
}

test "a search that has spent all that it may can still wrap within the limit" {
  direction = each(Direction.all)
  pattern = zeros(each(1, 2, 50, 100))
  buffer = GapBuffer(zeros(101))
  plan = Plan(pattern, direction)
  scope = Scope(none, buffer.size())
  for first in 1..=scope.place_count(pattern.size) {
    var search = Search(buffer, scope, pattern, plan, none, first, wrap: true)

    // It's as if the shortcuts had ruled out every window, and used up the credit to do that.
    search.window = buffer.size()
    while search.credit() > 0 { _ = search.text.byte(direction, 0) }

    expect search.wrap_around()
    var count = 0
    while search.window <= search.last_window() {
      batch = search.next_batch()
      count += batch.count + batch.bits.count_ones()
    }

    expect count == first and search.examined() <= search_limit * buffer.size()
  }
}
