import gapsearch { GapBuffer, Selection }

// The byte-by-byte search that the real one has to agree with.
pub fn plain_matches(text: [u8], pattern: [u8]) -> List<Int> {
  var found = List<Int>()
  for at in 0..=text.size - pattern.size {
    if text[at..at + pattern.size] == pattern { found.push(at) }
  }

  found
}

// Those that are wholly inside a selection.
pub fn plain_selected(text: [u8], pattern: [u8], selection: Selection) -> List<Int> {
  plain_matches(text, pattern)
    .filter(at => selection.start <= at and at + pattern.size <= selection.end)
}

// The first match, and then each time the nearest one that shares no byte with the last one kept.
pub fn plain_separate(matches: [Int], size: Int) -> List<Int> {
  var kept = List<Int>()
  for at in matches {
    if kept.last() is some(last) and max(at, last) < min(at, last) + size { continue }
    kept.push(at)
  }

  kept
}

// The gap holds the leftover bytes, as it does after a delete, so a search that strayed into it
// would find matches there.
pub fn with_gap(text: [u8], gap: Int, leftover: [u8]) -> GapBuffer {
  var buffer = GapBuffer(concat([text[..gap], leftover, text[gap..]]))
  buffer.delete(gap, leftover.size)
  buffer
}

// Every string of 0s and 1s with at most this many bytes, including the empty one.
pub fn binary_strings(max_size: Int) -> List<List<u8>> {
  var strings = List<List<u8>>()
  for size in 0..=max_size {
    for bits in 0..1 << size { strings.push(List.filled_by(size, i => u8((bits >> i) & 1))) }
  }

  strings
}
