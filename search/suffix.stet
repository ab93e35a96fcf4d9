// Finds the suffix of a pattern that sorts last, which is how the two-way algorithm finds its cut.

part proofs/suffix

import ./direction { Direction }
import ./model { repeats }

// How bytes are sorted.
pub type Order = rising | falling

inline fn Order.is_less(self, a: u8, b: u8) -> Bool {
  if self is :rising { a < b } else { a > b }
}

// The suffix at `a` has the lesser byte where it first differs from the one at `b`, and that byte
// comes before `end`.
pub spec fn loses(bytes: [u8], order: Order, a: Int, b: Int, end: Int) -> Bool {
  decreases bytes.size - a

  if not (0 <= a < min(end, bytes.size) and 0 <= b < bytes.size) { return false }
  if bytes[a] == bytes[b] { return loses(bytes, order, a + 1, b + 1, end) }
  if order is :rising { bytes[a] < bytes[b] } else { bytes[a] > bytes[b] }
}

// Each longer suffix loses to this one, and it loses to no shorter one.
pub spec fn is_greatest(bytes: [u8], order: Order, start: Int) -> Bool {
  0 <= start < bytes.size
    and (every other in 0..start { loses(bytes, order, other, start, bytes.size) })
    and every other in start + 1..bytes.size { not loses(bytes, order, start, other, bytes.size) }
}

pub spec fn is_shortest_period(bytes: [u8], start: Int, period: Int) -> Bool {
  start + period <= bytes.size
    and repeats(bytes, period, start + period, bytes.size)
    and every shorter in 1..period { not repeats(bytes, shorter, start + shorter, bytes.size) }
}

pub data Suffix { start: Int, period: Int }

// Finds the suffix that sorts last, in fewer than two comparisons for each byte.
pub inline fn greatest_suffix(
  pattern: [u8],
  direction: Direction,
  order: Order,
  edit examined: Int,
) -> Suffix {
  require not pattern.is_empty()
  spec seen = direction.view(pattern)
  claim is_greatest(seen, order, result.start)
  claim is_shortest_period(seen, result.start, result.period)
  claim old examined <= examined < old examined + pattern.size + result.start

  // The suffix at `rival` agrees with the best one so far for `agreed` bytes.
  var start = 0, period = 1, rival = 1, agreed = 0
  proof leads_alone(seen, order)
  while rival + agreed < pattern.size {
    invariant 0 <= start < rival and 0 <= agreed < period <= rival - start
    invariant rival + agreed <= pattern.size
    invariant leads(seen, order, start, period, rival, agreed)
    invariant old examined <= examined < old examined + start + rival + agreed
    decreases (pattern.size - start, pattern.size - rival - agreed)

    best_byte = direction.byte(pattern, start + agreed)
    rival_byte = direction.byte(pattern, rival + agreed)
    examined += 1
    if rival_byte == best_byte {
      proof rival_agrees(seen, order, start, period, rival, agreed)
      agreed += 1
      if agreed == period { (rival, agreed) = (rival + period, 0) }
    } else if order.is_less(rival_byte, best_byte) {
      proof rival_loses(seen, order, start, period, rival, agreed)
      (rival, agreed) = (rival + agreed + 1, 0)
      period = rival - start
    } else {
      proof rival_wins(seen, order, start, period, rival, agreed)
      (start, period, rival, agreed) = (rival, 1, rival + 1, 0)
    }
  }

  proof leader_is_greatest(seen, order, start, period, rival, agreed)
  Suffix { start, period }
}
