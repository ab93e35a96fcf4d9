// Awkward texts, patterns and selections.

import gapsearch { Selection }
import random { Rng }

pub data Sample { text: List<u8>, pattern: List<u8>, gap: Int }

type Shape =
  | runs
  | periodic
  | fibonacci
  | thue_morse
  | two_values
  | any_values
  | records
  | patchwork

// The pattern is cut from the text, and is sometimes spoiled so that it only nearly matches. The
// gap is often inside the place that it came from.
pub fn awkward_sample(edit rng: Rng, max_size: Int) -> Sample {
  text = awkward_text(edit rng, 1 + rng.below(max_size))
  size = 1 + rng.below(min(text.size, 2 << rng.below(10)))
  at = rng.below(text.size - size + 1)
  var pattern = text[at..at + size].list()
  if rng.chance(0.3) { pattern[rng.below(size)] = text[rng.below(text.size)] }
  if rng.chance(0.1) { pattern[rng.below(size)] = any_byte(edit rng) }
  gap = if rng.chance(0.5) { at + rng.below(size + 1) } else { rng.below(text.size + 1) }
  Sample { text, pattern, gap }
}

// A search of this spends nearly all of its credit, since the sieve keeps passing windows that
// differ at one byte. A generated search found it.
pub fn costly_sample(size: Int) -> Sample {
  unit: List<u8> = [7, 12, 8, 4, 6, 4, 2, 13, 17, 7, 11, 14, 12, 10, 12, 15]
  text = List.filled_by(size, i => unit[i % unit.size])
  var pattern = text[..149].list()
  pattern[64] = 12
  Sample { text, pattern, gap: 0 }
}

// It starts anywhere in the text, and often reaches past its end.
pub fn Sample.selection_from_anywhere(self, edit rng: Rng) -> Selection {
  start = rng.below(@text.size + 1)
  Selection(start, start + rng.below(@text.size + 1))
}

pub fn Sample.selection_around_gap(self, edit rng: Rng) -> Selection {
  Selection(rng.below(@gap + 1), @gap + rng.below(@text.size - @gap + 1))
}

pub fn Sample.selection_around_middle(self, edit rng: Rng) -> Selection {
  half = @text.size / 2
  Selection(rng.below(half + 1), @text.size - rng.below(half + 1))
}

fn awkward_text(edit rng: Rng, size: Int) -> List<u8> {
  values = [any_byte(edit rng), any_byte(edit rng)]
  var text = match Shape.all[rng.below(Shape.all.size)] {
    :runs => runs(edit rng, size, values)
    :periodic => {
      unit = List.filled_by(1 + rng.below(40), _ => values[rng.below(2)])
      List.filled_by(size, i => unit[i % unit.size])
    }
    :fibonacci => fibonacci_word(size).map(bit => values[bit])
    :thue_morse => List.filled_by(size, i => values[i.count_ones() % 2])
    :two_values => List.filled_by(size, _ => values[rng.below(2)])
    :any_values => rng.bytes(size)
    :records => {
      unit = rng.bytes(1 + rng.below(24))
      List.filled_by(size, i => unit[i % unit.size])
    }
    :patchwork => if size < 2 {
      rng.bytes(size)
    } else {
      seam = 1 + rng.below(size - 1)
      awkward_text(edit rng, seam) + awkward_text(edit rng, size - seam)
    }
  }

  for _ in 0..rng.below(4) { text[rng.below(size)] = any_byte(edit rng) }
  text
}

// Favors the bytes that fill a disk's unused space.
fn any_byte(edit rng: Rng) -> u8 {
  match rng.below(5) {
    0 => 0x00
    1 => 0xff
    else => u8(rng.below(256))
  }
}

fn runs(edit rng: Rng, size: Int, values: [u8]) -> List<u8> {
  var text = List<u8>()
  longest = 2 << rng.below(8)
  while text.size < size {
    text.grow_by(1 + rng.below(longest), values[rng.below(values.size)])
  }

  text.truncate(size)
  text
}

// It has no period, but nearly repeats at every scale.
pub fn fibonacci_word(size: Int) -> List<u8> {
  var word: List<u8> = [0, 1], previous_size = 1
  while word.size < size {
    (word, previous_size) = (concat([word, word[..previous_size]]), word.size)
  }

  word.truncate(size)
  word
}
