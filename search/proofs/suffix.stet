// Why `greatest_suffix` is right.

part of suffix

// What its loop knows of the bytes before `rival + agreed`. The suffix at `start` beats every
// longer one, and every other that begins in its first period. It repeats that period up to
// `rival`, a whole number of times, and then for `agreed` bytes more.
spec fn leads(bytes: [u8], order: Order, start: Int, period: Int, rival: Int, agreed: Int) -> Bool {
  opaque

  0 <= start
    and 0 <= agreed < period <= rival - start
    and rival + agreed <= bytes.size
    and (every other in 0..start { loses(bytes, order, other, start, bytes.size) })
    and (every other in start + 1..start + period {
      loses(bytes, order, other, start, start + period)
    })
    and repeats(bytes, period, start + period, rival + agreed)
    and are_equal(bytes, rival - period, start, period)
}

spec fn are_equal(bytes: [u8], a: Int, b: Int, count: Int) -> Bool {
  0 <= min(a, b)
    and 0 <= count <= bytes.size - max(a, b)
    and every i in a..a + count { bytes[i] == bytes[i - a + b] }
}

// Equal bytes don't decide a comparison.
pub proof fn pass_equal(bytes: [u8], order: Order, a: Int, b: Int, count: Int, end: Int) {
  require are_equal(bytes, a, b, count)
  decreases count
  claim loses(bytes, order, a, b, end) == loses(bytes, order, a + count, b + count, end)

  if count > 0 { pass_equal(bytes, order, a + 1, b + 1, count - 1, end) }
}

proof fn loses_to_both(bytes: [u8], order: Order, a: Int, b: Int, c: Int, end: Int) {
  require loses(bytes, order, a, b, end), loses(bytes, order, b, c, bytes.size)
  decreases bytes.size - a
  claim loses(bytes, order, a, c, end)

  if bytes[a] == bytes[b] and bytes[b] == bytes[c] {
    loses_to_both(bytes, order, a + 1, b + 1, c + 1, end)
  }
}

// `twin` begins with the same bytes as `a`, as far as those that made `a` lose.
proof fn twin_loses(bytes: [u8], order: Order, a: Int, twin: Int, b: Int, count: Int, end: Int) {
  require loses(bytes, order, a, b, a + count),
    are_equal(bytes, twin, a, count),
    twin + count <= end
  decreases count
  claim loses(bytes, order, twin, b, end)

  if bytes[a] == bytes[b] {
    twin_loses(bytes, order, a + 1, twin + 1, b + 1, count - 1, end)
  }
}

proof fn loses_by_later(bytes: [u8], order: Order, a: Int, b: Int, end: Int, later: Int) {
  require loses(bytes, order, a, b, end), end <= later
  decreases bytes.size - a
  claim loses(bytes, order, a, b, later)

  if bytes[a] == bytes[b] { loses_by_later(bytes, order, a + 1, b + 1, end, later) }
}

proof fn winner_does_not_lose(bytes: [u8], order: Order, a: Int, b: Int, end: Int) {
  require loses(bytes, order, a, b, end)
  decreases bytes.size - a
  claim not loses(bytes, order, b, a, bytes.size)

  if bytes[a] == bytes[b] { winner_does_not_lose(bytes, order, a + 1, b + 1, end) }
}

proof fn leads_alone(bytes: [u8], order: Order) {
  require bytes.size > 0
  claim leads(bytes, order, 0, 1, 1, 0)
}

proof fn rival_agrees(bytes: [u8], order: Order, start: Int, period: Int, rival: Int, agreed: Int) {
  require leads(bytes, order, start, period, rival, agreed), 0 <= start < rival, 0 <= agreed
  require rival + agreed < bytes.size, bytes[rival + agreed] == bytes[start + agreed]
  claim if agreed + 1 == period {
    leads(bytes, order, start, period, rival + period, 0)
  } else {
    leads(bytes, order, start, period, rival, agreed + 1)
  }
}

proof fn rival_loses(bytes: [u8], order: Order, start: Int, period: Int, rival: Int, agreed: Int) {
  spec at = rival + agreed

  require leads(bytes, order, start, period, rival, agreed), 0 <= start < rival, 0 <= agreed
  require at < bytes.size, order.is_less(bytes[at], bytes[start + agreed])

  claim leads(bytes, order, start, at + 1 - start, at + 1, 0)

  prove every other in start + 1..at + 1 { loses(bytes, order, other, start, at + 1) } by {
    loses_at_drop(bytes, order, start, period, at, other)
  }
}

// The period breaks at `at` with a lesser byte, so a suffix loses to the one a period before it.
proof fn loses_at_drop(bytes: [u8], order: Order, start: Int, period: Int, at: Int, other: Int) {
  require 0 <= start < other <= at < bytes.size, start + period <= at
  require repeats(bytes, period, start + period, at), order.is_less(bytes[at], bytes[at - period])
  require every near in start + 1..start + period {
    loses(bytes, order, near, start, start + period)
  }

  decreases other
  claim loses(bytes, order, other, start, at + 1)

  if other < start + period {
    loses_by_later(bytes, order, other, start, start + period, at + 1)
  } else {
    if other > start + period {
      loses_at_drop(bytes, order, start, period, at, other - period)
      loses_by_later(bytes, order, other - period, start, at + 1, bytes.size)
      loses_to_both(bytes, order, other, other - period, start, at + 1)
    }
  }
}

proof fn rival_wins(bytes: [u8], order: Order, start: Int, period: Int, rival: Int, agreed: Int) {
  spec at = rival + agreed

  require leads(bytes, order, start, period, rival, agreed), 0 <= start < rival, 0 <= agreed
  require at < bytes.size, order.is_less(bytes[start + agreed], bytes[at])

  claim leads(bytes, order, rival, 1, rival + 1, 0)

  prove every other in 0..rival { loses(bytes, order, other, rival, bytes.size) } by {
    loses_to_rival(bytes, order, start, period, rival, agreed, other)
  }
}

// The period breaks with a greater byte, so a suffix loses to the one a period after it. One in the
// last whole period loses to `start`, as its twin in the first does.
proof fn loses_to_rival(
  bytes: [u8],
  order: Order,
  start: Int,
  period: Int,
  rival: Int,
  agreed: Int,
  other: Int,
) {
  spec at = rival + agreed

  require leads(bytes, order, start, period, rival, agreed), 0 <= start < rival, 0 <= agreed
  require at < bytes.size, order.is_less(bytes[start + agreed], bytes[at]), 0 <= other < rival
  decreases rival - other

  claim loses(bytes, order, other, rival, bytes.size)

  spec last = rival - period
  if start <= other <= last {
    if other < last {
      loses_to_rival(bytes, order, start, period, rival, agreed, other + period)
      loses_to_both(bytes, order, other, other + period, rival, bytes.size)
    }
  } else {
    if other > last {
      twin_loses(bytes, order, other - last + start, other, start, rival - other, bytes.size)
    }

    // It loses to `start`, which in turn loses to the rival.
    loses_to_both(bytes, order, other, start, rival, bytes.size)
  }
}

proof fn leader_is_greatest(
  bytes: [u8],
  order: Order,
  start: Int,
  period: Int,
  rival: Int,
  agreed: Int,
) {
  require leads(bytes, order, start, period, rival, agreed), rival + agreed == bytes.size
  claim is_greatest(bytes, order, start) and is_shortest_period(bytes, start, period)

  prove every other in start + 1..bytes.size {
    not loses(bytes, order, start, other, bytes.size)
  } by {
    leader_does_not_lose(bytes, order, start, period, other)
  }

  prove every shorter in 1..period { not repeats(bytes, shorter, start + shorter, bytes.size) } by {
    prove loses(bytes, order, start + shorter, start, start + period)
  }
}

// A later suffix is the start of the one a period before it, so it beats nothing that that doesn't.
proof fn leader_does_not_lose(bytes: [u8], order: Order, start: Int, period: Int, other: Int) {
  require 0 <= start <= other < bytes.size, repeats(bytes, period, start + period, bytes.size)
  require every near in start + 1..start + period {
    loses(bytes, order, near, start, start + period)
  }

  decreases other
  claim not loses(bytes, order, start, other, bytes.size)

  if start < other < start + period {
    winner_does_not_lose(bytes, order, other, start, start + period)
  } else if other > start {
    leader_does_not_lose(bytes, order, start, period, other - period)
    if loses(bytes, order, start, other, bytes.size) {
      loses_to_longer(bytes, order, start, other, period)
    }
  }
}

proof fn loses_to_longer(bytes: [u8], order: Order, a: Int, b: Int, period: Int) {
  require loses(bytes, order, a, b, bytes.size), repeats(bytes, period, b, bytes.size)
  decreases bytes.size - a
  claim loses(bytes, order, a, b - period, bytes.size)

  if bytes[a] == bytes[b] { loses_to_longer(bytes, order, a + 1, b + 1, period) }
}
