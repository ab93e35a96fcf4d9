// The critical factorization theorem, and why the shift passes no period.

part of cut

proof fn later_suffix_is_critical(pattern: [u8], rising: Int, falling: Int) {
  require is_greatest(pattern, :rising, rising), is_greatest(pattern, :falling, falling)

  spec cut = max(rising, falling)
  claim is_critical(pattern, cut)

  prove every period in 1..=pattern.size {
    if repeats_across(pattern, cut, period) { has_period(pattern, period) and cut < period }
  } by {
    if repeats_across(pattern, cut, period) {
      repetition_is_long(pattern, if rising > falling { :rising } else { :falling }, cut, period)
      repetition_goes_on(pattern, rising, falling, period, min(cut + period, pattern.size))
    }
  }
}

// If it fitted in the left part, the suffix a period before the cut or the one a period after it
// would be greater.
proof fn repetition_is_long(pattern: [u8], order: Order, cut: Int, period: Int) {
  require is_greatest(pattern, order, cut), repeats_across(pattern, cut, period)
  claim cut < period

  if period <= cut { prove loses(pattern, order, cut - period, cut, pattern.size) }
}

// The first byte that broke it would make a later suffix greater, under one order or the other.
proof fn repetition_goes_on(pattern: [u8], rising: Int, falling: Int, period: Int, end: Int) {
  require is_greatest(pattern, :rising, rising), is_greatest(pattern, :falling, falling)
  require repeats(pattern, period, period, end),
    end >= min(max(rising, falling) + period, pattern.size)
  decreases pattern.size - end
  claim has_period(pattern, period)

  if end < pattern.size {
    pass_equal(pattern, :rising, rising, rising + period, end - period - rising, pattern.size)
    pass_equal(pattern, :falling, falling, falling + period, end - period - falling, pattern.size)
    repetition_goes_on(pattern, rising, falling, period, end + 1)
  }
}

proof fn shift_is_safe(pattern: [u8], cut: Int, period: Int) {
  require is_critical(pattern, cut), is_shortest_period(pattern, cut, period)
  claim if repeats(pattern, period, period, cut + period) {
    has_period(pattern, period) and cut < period and has_no_period_below(pattern, period)
  } else {
    has_no_period_below(pattern, max(cut, pattern.size - cut) + 1)
  }

  prove every other in 1..=pattern.size - cut {
    if has_period(pattern, other) { other >= period and has_period(pattern, period) }
  } by {
    if has_period(pattern, other) { period_reduces(pattern, cut, period, other) }
  }
}

// Taking the right part's period from one of the whole pattern's leaves a repetition across the
// cut.
proof fn period_reduces(pattern: [u8], cut: Int, period: Int, other: Int) {
  require is_critical(pattern, cut), is_shortest_period(pattern, cut, period)
  require has_period(pattern, other), other <= pattern.size - cut
  decreases other
  claim other >= period and has_period(pattern, period)

  if other > period {
    spec rest = other - period

    // The cut is critical, so this makes `rest` a period of the whole pattern too.
    prove repeats_across(pattern, cut, rest)
    period_reduces(pattern, cut, period, rest)
  }
}
