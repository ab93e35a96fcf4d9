// What is true of the byte-by-byte search, whatever the real one does.

import ../model { has_no_match, matches_from }

// Passing windows that don't match leaves the same matches to find.
pub proof fn pass_over(text: [u8], pattern: [u8], start: Int, end: Int) {
  require start <= end, has_no_match(text, pattern, start, end)
  decreases end - start
  claim matches_from(text, pattern, start) == matches_from(text, pattern, end)

  if start < end { pass_over(text, pattern, start + 1, end) }
}

// The matches before `end` are those of the text that stops with the last window before it.
pub proof fn cut_off(text: [u8], pattern: [u8], from: Int, end: Int) {
  require from >= 0

  spec size = end + pattern.size - 1
  spec earlier = matches_from(text, pattern, from).filter(at => at < end)

  decreases text.size + 1 - from

  claim if end <= from { earlier == [] }
  claim if 0 <= size <= text.size { earlier == matches_from(text[..size], pattern, from) }

  if from + pattern.size <= text.size { cut_off(text, pattern, from + 1, end) }
}
