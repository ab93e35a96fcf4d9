fn split_at(text: [u8], gap: Int) -> GapBuffer {
  var buffer = GapBuffer(text)
  buffer.insert(gap, [0])
  buffer.delete(gap, 1)
  buffer
}

test "a difference is found at any offset, on either side of the gap" {
  direction = each(Direction.all)
  text = List.filled_by(40, i => u8(i))
  for gap in 0..=40 {
    buffer = split_at(text, gap)
    for flaw in 2..=34 {
      var pattern = text[3..37].list()
      if flaw < 34 {
        pattern[if direction is :forward { flaw } else { 33 - flaw }] ^= 0x80
      }

      var reader = Reader(buffer, direction)
      expect reader.first_difference(direction, 3, pattern, 2, 34) == flaw

      // It has to read through the difference, and may read the rest of that word.
      needed = min(flaw + 1, 34) - 2
      expect needed <= reader.examined <= min(needed + 7, 2 * needed - 1)
    }
  }
}

test "sifting counts both probes of each window, and stops at the gap" {
  direction = each(Direction.all)
  buffer = split_at(List.filled(400, u8(0)), 200)
  probes = [Probe { offset: 0, byte: 1 }, Probe { offset: 5, byte: 0 }]
  var reader = Reader(buffer, direction)
  expect reader.sift(direction, 0, probes, 395) == Block { end: 192, candidates: 0 }
  expect reader.sift(direction, 192, probes, 203) is none
  expect reader.examined == 2 * 192
}
