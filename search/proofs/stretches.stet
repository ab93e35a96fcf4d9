// Why replacing a stretch at a time comes to the same as replacing what one pass would find.

import ../batch { shift }
import ../model { end_of, matches_from, rewritten, selected, separated, spliced }
import ../selection { Selection }

// The separate matches in from..end, found by going on from the end of each.
pub spec fn hops(text: [u8], pattern: [u8], from: Int, end: Int) -> [Int] {
  decreases end - from
  claim result.size <= max(end - from, 0)
  claim are_in_order(result, pattern.size, from, end)

  if pattern.size == 0 or from + pattern.size > end { return [] }
  if not appears_at(text, pattern, from) { return hops(text, pattern, from + 1, end) }
  [from] + hops(text, pattern, from + pattern.size, end)
}

pub spec fn are_in_order(matches: [Int], size: Int, start: Int, end: Int) -> Bool {
  (every i in 0..matches.size { start <= matches[i] <= end - size })
    and every i in 1..matches.size { matches[i - 1] + size <= matches[i] }
}

pub proof fn pass_is_hops(text: [u8], pattern: [u8], selection: Selection?, from: Int, last: Int?) {
  spec start = if selection is some(given) { given.start } else { 0 }
  spec end = if selection is some(given) { given.end } else { text.size }
  spec free = if last is some(at) { at + pattern.size } else { 0 }

  require pattern.size > 0, 0 <= from, end <= text.size, if last is some(at) { at < from }
  decreases text.size + 1 - from

  claim separated(
    selected(matches_from(text, pattern, from), pattern.size, selection),
    pattern.size,
    last,
  ) == hops(text, pattern, max(from, max(start, free)), end)

  if from + pattern.size <= text.size {
    pass_is_hops(text, pattern, selection, from + 1, last)
    pass_is_hops(text, pattern, selection, from + 1, from)
  }
}

pub proof fn few_fit(text: [u8], pattern: [u8], from: Int, end: Int, count: Int) {
  require count >= 0, end - from <= count * pattern.size
  decreases end - from
  claim hops(text, pattern, from, end).size <= count

  if pattern.size > 0 and from + pattern.size <= end {
    few_fit(text, pattern, from + 1, end, count)
    few_fit(text, pattern, from + pattern.size, end, count - 1)
  }
}

// The stretch from..stop has only moved, so its matches are the text's next ones. The rest begin
// after the last of them, and too late to fit in the stretch.
pub proof fn next_stretch(
  text: [u8],
  edited: [u8],
  moved: Int,
  pattern: [u8],
  from: Int,
  stop: Int,
  end: Int,
) {
  require pattern.size > 0, 0 <= from <= stop <= end <= text.size
  require 0 <= from + moved, stop + moved <= edited.size
  require every at in from..stop { edited[at + moved] == text[at] }

  spec found = shift(hops(edited, pattern, from + moved, stop + moved), -moved)
  spec resume = max(max(from, stop - pattern.size + 1), end_of(found, pattern.size))

  decreases stop - from

  claim hops(text, pattern, from, end) == found + hops(text, pattern, resume, end)

  if from + pattern.size <= stop {
    prove appears_at(edited, pattern, from + moved) == appears_at(text, pattern, from)
    step = if appears_at(text, pattern, from) { pattern.size } else { 1 }
    next_stretch(text, edited, moved, pattern, from + step, stop, end)
  }
}

// The next match has moved as far as the text's end has, and replacing it there splices it in.
pub proof fn next_match(
  text: [u8],
  edited: [u8],
  matches: [Int],
  count: Int,
  size: Int,
  replacement: [u8],
) {
  require size > 0, 0 <= count < matches.size, are_in_order(matches, size, 0, text.size)
  require edited == spliced(text, matches[..count], size, replacement)

  spec at = matches[count] + edited.size - text.size
  spec done = matches[..count + 1]

  claim 0 <= at <= edited.size - size
  claim spliced(text, done, size, replacement) == edited[..at] + replacement + edited[at + size..]
  claim rewritten(text, done, size, replacement).size == at + replacement.size
}

// The same holds of the next few, which are `found` in the edited text.
pub proof fn next_matches(
  text: [u8],
  edited: [u8],
  matches: [Int],
  count: Int,
  found: [Int],
  size: Int,
  replacement: [u8],
) {
  require size > 0, 0 <= count <= matches.size - found.size
  require are_in_order(matches, size, 0, text.size), are_in_order(found, size, 0, edited.size)
  require edited == spliced(text, matches[..count], size, replacement)
  require every i in 0..found.size { found[i] == matches[count + i] + edited.size - text.size }

  spec done = matches[..count + found.size]

  decreases found.size

  claim spliced(edited, found, size, replacement) == spliced(text, done, size, replacement)
  claim found.size == 0
    or rewritten(edited, found, size, replacement).size
      == rewritten(text, done, size, replacement).size

  if found.size > 0 {
    last = found.size - 1
    next_matches(text, edited, matches, count, found[..last], size, replacement)
    spec so_far = spliced(edited, found[..last], size, replacement)
    next_match(edited, so_far, found, last, size, replacement)

    // The last match is at that same place if it's counted from the original text.
    next_match(text, so_far, matches, count + last, size, replacement)
  }
}

// Splicing leaves alone what comes before and after a range that holds all of the matches.
pub proof fn rest_is_kept(
  text: [u8],
  matches: [Int],
  size: Int,
  replacement: [u8],
  start: Int,
  end: Int,
) {
  require size >= 0, 0 <= start <= end <= text.size, are_in_order(matches, size, start, end)

  spec head = rewritten(text, matches, size, replacement)
  spec whole = spliced(text, matches, size, replacement)
  spec new_end = end + whole.size - text.size

  decreases matches.size

  claim matches.size == 0 or head.size >= start and head[..start] == text[..start]
  claim start <= new_end and whole[..start] == text[..start] and whole[new_end..] == text[end..]

  if matches.size > 0 {
    rest_is_kept(text, matches[..matches.size - 1], size, replacement, start, end)
  }
}

// Each match changes the text's size by the same amount.
pub proof fn spliced_size(text: [u8], matches: [Int], size: Int, replacement: [u8]) {
  require size >= 0, are_in_order(matches, size, 0, text.size)
  decreases matches.size
  claim spliced(text, matches, size, replacement).size
    == text.size + matches.size * (replacement.size - size)

  if matches.size > 0 {
    spliced_size(text, matches[..matches.size - 1], size, replacement)
  }
}
