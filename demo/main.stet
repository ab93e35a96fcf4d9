// What a hex editor does with the package: it edits a disk image, and then runs "find next", "find
// previous" and "find all" on it.

import gapsearch { GapBuffer, Searcher }

fn main() {
  // A blank image with a boot signature at the end of its first sector.
  var image = GapBuffer(List.filled(4096, u8(0)))
  image.overwrite(510, [0x55, 0xaa])

  // The user types a second signature's bytes in reverse order, which leaves the gap between them.
  image.insert(2000, [0xaa])
  image.insert(2000, [0x55])

  // An editor keeps the searcher until the user asks for another pattern.
  signature = Searcher([0x55, 0xaa])
  cursor = 1000
  Console.print("next signature:     {describe(signature.find_next(image, cursor))}")
  Console.print("previous signature: {describe(signature.find_previous(image, cursor))}")
  for at in signature.matches(image) { Console.print("signature at {describe(at)}") }

  // These matches overlap, and a plain search would read 512 bytes for each of them.
  blank_sector = Searcher(List.filled(512, u8(0)))
  var blanks = blank_sector.matches(image), count = 0
  while blanks.next() is not none { count += 1 }
  Console.print("512 zeros start at {count} places, found by examining {blanks.examined()} bytes")
}

fn describe(position: Int?) -> Text {
  if position is some(at) { "0x{at.hex(4)}" } else { "not found" }
}
