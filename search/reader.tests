import ../tests/helpers { with_gap }

test "a difference is found at any offset, on either side of the gap" {
  direction = each(Direction.all)
  size = each(34, 150)
  text = List.filled_by(size + 6, i => u8(i))
  for gap in 0..=text.size {
    buffer = with_gap(text, gap, [0])
    for flaw in 2..=size {
      var pattern = text[3..size + 3].list()
      if flaw < size {
        pattern[if direction is :forward { flaw } else { size - 1 - flaw }] ^= 0x80
      }

      var plain = Reader(buffer, 0, text.size, direction)
      var bulk = Reader(buffer, 0, text.size, direction)
      expect plain.first_difference(direction, 3, pattern, 2, size) == flaw
      expect bulk.first_difference_in_bulk(direction, 3, pattern, 2, size) == flaw

      needed = min(flaw + 1, size) - 2
      expect plain.examined() == needed and needed <= bulk.examined() <= needed + max_waste
    }
  }
}

test "sifting counts both probes of each window, and stops at the gap" {
  direction = each(Direction.all)
  buffer = with_gap(List.filled(400, u8(0)), 200, [0])
  sieve = Sieve([1, 0, 0], direction, 1)
  var reader = Reader(buffer, 0, 400, direction), sifted = Sifted {}
  limits = Limits { windows: 200, reach: 0, credit: 1000 }
  expect reader.sift(direction, 0, sieve, limits, edit sifted)
  expect (sifted.end, sifted.blocks) == (192, 0)
  expect not reader.sift(direction, 192, sieve, limits, edit sifted)
  expect reader.examined() == 2 * 192
}
