// Why a batch's bits, and those that are left of them, say which one was taken last.

import masks

// `bits` is what's left of `all`, once some of its lowest bits have been taken.
pub spec fn is_rest_of(bits: u64, all: u64) -> Bool {
  64 - (all ^ bits).leading_zeros() <= masks.first_set_bit(bits)
}

// Once the next is taken, it's the highest one that's missing.
pub proof fn take_lowest(bits: u64, all: u64) {
  require bits != 0, is_rest_of(bits, all)

  spec bit = masks.first_set_bit(bits)
  spec rest = masks.clear_first_set_bit(bits)

  claim is_rest_of(rest, all) and all != 0 and (all ^ rest) != 0
  claim 63 - (all ^ rest).leading_zeros() == bit

  clear_lowest(bits)
  set_highest(all ^ bits, bit)
  regroup(all, bits, u64(1) << bit)
}

proof fn clear_lowest(bits: u64) {
  require bits != 0

  spec rest = masks.clear_first_set_bit(bits)

  claim rest == bits ^ (u64(1) << masks.first_set_bit(bits))
  claim masks.first_set_bit(rest) > masks.first_set_bit(bits)
}

proof fn set_highest(bits: u64, bit: Int) {
  require 64 - bits.leading_zeros() <= bit < 64
  claim 63 - (bits ^ (u64(1) << bit)).leading_zeros() == bit
}

proof fn regroup(a: u64, b: u64, c: u64) { claim a ^ (b ^ c) == (a ^ b) ^ c }
