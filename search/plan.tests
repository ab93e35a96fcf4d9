// The shortest repetition across a cut, straight from its definition.
fn local_period(pattern: [u8], cut: Int) -> Int {
  var period = 1
  while not is_period(pattern[max(cut - period, 0)..min(cut + period, pattern.size)], period) {
    period += 1
  }

  period
}

fn shortest_period(pattern: [u8]) -> Int {
  var period = 1
  while not is_period(pattern, period) { period += 1 }
  period
}

fn is_period(bytes: [u8], period: Int) -> Bool {
  period >= bytes.size or bytes[period..] == bytes[..bytes.size - period]
}

fn check_plan(pattern: [u8], direction: Direction) {
  plan = Plan(pattern, direction)
  seen = if direction is :forward { pattern.list() } else { pattern.reversed() }
  period = shortest_period(seen)
  expect plan.cut < period and local_period(seen, plan.cut) == period

  // The shift passes no match. It either remembers all that overlaps, or is over half the pattern.
  expect plan.cut < plan.shift <= period
  if plan.overlap > 0 {
    expect plan.shift == period and plan.overlap == seen.size - period
  } else {
    expect 2 * plan.shift > seen.size
  }

  for byte in seen + [0xfe] {
    expect plan.skips[byte] == (seen.reversed().find(byte) else seen.size)
  }

  expect plan.examined <= 6 * seen.size
}

test "every short pattern is cut at a critical point" {
  for size in 1..=8 {
    for number in 0..3.pow(size) {
      check_plan(number.to_radix(3, size), :forward)
      check_plan(number.to_radix(3, size), :backward)
    }
  }
}

test "so is a long one that nearly repeats" (unit: List<u8>, times: u8, last: u8) {
  check_plan(unit.repeat(Int(times) % 8) + [last], each(Direction.all))
}

test "each direction has its own cut" {
  expect Plan("aaab", :forward).cut == 3
  expect Plan("aaab", :backward).cut == 1
}

test "a long pattern's sieve surrounds a rare byte, or else the cut" {
  flawed = "{"az".repeat(100)}m{"az".repeat(200)}"
  expect Plan(flawed, :forward).sieve.start == 200 - 32
  expect Plan(flawed, :backward).sieve.start == 400 - 32

  plan = Plan("{"az".repeat(100)}{"za".repeat(100)}", :forward)
  expect plan.sieve.start == plan.cut - 32
}
