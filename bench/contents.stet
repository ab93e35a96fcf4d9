// What the benchmarks search: a made-up disk image, and contents that are hard on a searcher.

import gapsearch { GapBuffer }
import random { Rng }

pub const sector_size = 512
pub const fill_word: List<u8> = [0xde, 0xad, 0xbe, 0xef]
pub const zip_signature: List<u8> = ['P', 'K', 3, 4]
pub const png_signature: List<u8> = [0x89, 'P', 'N', 'G', 0x0d, 0x0a, 0x1a, 0x0a]

// The common words come first.
const vocabulary =
  "the of and to a in is it that for was on with as be at by this from or have an not are but "
    + "file disk data user name time error system version window program device memory setting "
    + "Microsoft Windows copyright directory configuration application information quick jazz"

type Stretch = zeros | ones | fill | ascii | utf16 | numbers | bitmap | noise

// A new buffer's gap is empty, so just moving it would leave the two sides touching in memory.
// Inserting a byte opens a real gap there, and deleting it restores the contents.
pub fn with_gap(take text: List<u8>, gap: Int) -> GapBuffer {
  var buffer = GapBuffer(text)
  buffer.insert(gap, [0])
  buffer.delete(gap, 1)
  buffer
}

// Stretches of whole sectors, from one sector to a megabyte, some of which begin with a signature.
pub fn disk_image(edit rng: Rng, size: Size) -> List<u8> {
  var image = List<u8>()
  image.reserve_exact(size)
  while image.size < size {
    length = sector_size * (1 + rng.below(8 << rng.below(9)))
    var bytes = stretch(edit rng, Stretch.all[rng.below(Stretch.all.size)], length)
    if rng.chance(0.2) { bytes[..4].copy_from(zip_signature) }
    if rng.chance(0.05) { bytes[..8].copy_from(png_signature) }
    image.extend(bytes[..min(length, size - image.size)])
  }

  image
}

// Returns at least `size` bytes.
fn stretch(edit rng: Rng, kind: Stretch, size: Size) -> List<u8> {
  match kind {
    :zeros => zeros(size)
    :ones => List.filled(size, u8(0xff))
    :fill => cycle(fill_word, size)
    :ascii => prose(edit rng, size)
    :utf16 => utf16(prose(edit rng, size / 2))
    :numbers => {
      var table = List<u8>()
      limit = 16 << rng.below(20)
      while table.size < size { table.put_le32(u32(rng.below(limit))) }
      table
    }
    :bitmap => {
      values: [u8; 3] = [0x00, 0xff, 0x01]
      count = 2 + rng.below(2)
      rng.bytes(size).map(byte => values[Int(byte) % count])
    }
    :noise => rng.bytes(size)
  }
}

fn prose(edit rng: Rng, size: Size) -> List<u8> {
  words = vocabulary.words().list()
  var text = List<u8>()
  while text.size < size {
    text.extend(words[rng.below(1 + rng.below(words.size))])
    text.extend(if rng.chance(0.08) { ".\n" } else { " " })
  }

  text
}

pub fn utf16(ascii: [u8]) -> List<u8> {
  List.filled_by(2 * ascii.size, i => if i % 2 == 0 { ascii[i / 2] } else { 0 })
}

pub fn zeros(size: Size) -> List<u8> { List.filled(size, u8(0)) }

pub fn cycle(unit: [u8], size: Size) -> List<u8> {
  var bytes = unit.repeat(size.ceil_div(unit.size))
  bytes.truncate(size)
  bytes
}

pub fn random_bits(edit rng: Rng, size: Size) -> List<u8> {
  var bits = rng.bytes(size)
  for edit bit in bits { bit &= 1 }
  bits
}

pub fn fibonacci_word(size: Size) -> List<u8> {
  require size >= 2

  var word = zeros(size), done = 2, previous = 1
  word[1] = 1
  while done < size {
    word.copy_items(0, done, min(previous, size - done))
    (done, previous) = (done + previous, done)
  }

  word
}
