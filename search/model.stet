// The words that the claims about searching are written in. None of this is ever run.

import ./selection { Selection }

// The pattern lies within the text at this window, and its bytes in start..end agree with it.
pub spec fn agrees(text: [u8], window: Int, pattern: [u8], start: Int, end: Int) -> Bool {
  0 <= window
    and window + pattern.size <= text.size
    and 0 <= start
    and end <= pattern.size
    and every k in start..end { text[window + k] == pattern[k] }
}

// Two sequences have exactly this many bytes in common at their starts.
pub spec fn is_common_length(a: [u8], b: [u8], length: Int) -> Bool {
  0 <= length <= a.size
    and a.size == b.size
    and (every k in 0..length { a[k] == b[k] })
    and (length == a.size or a[length] != b[length])
}

// Each byte in start..end equals the one that's a period before it.
pub spec fn repeats(bytes: [u8], period: Int, start: Int, end: Int) -> Bool {
  0 < period <= start
    and end <= bytes.size
    and every i in start..end { bytes[i] == bytes[i - period] }
}

pub spec fn has_period(bytes: [u8], period: Int) -> Bool {
  repeats(bytes, period, period, bytes.size)
}

// The byte-by-byte search: each position from `from` on where the pattern is, in rising order.
pub spec fn matches_from(text: [u8], pattern: [u8], from: Int) -> [Int] {
  decreases text.size + 1 - from

  if from + pattern.size > text.size { return [] }
  later = matches_from(text, pattern, from + 1)
  if appears_at(text, pattern, from) { [from] + later } else { later }
}

// Each position before `before` where the pattern is, in falling order.
pub spec fn matches_before(text: [u8], pattern: [u8], before: Int) -> [Int] {
  decreases before

  if before <= 0 { return [] }
  earlier = matches_before(text, pattern, before - 1)
  if appears_at(text, pattern, before - 1) { [before - 1] + earlier } else { earlier }
}

// A match of this size lies wholly inside the selection, if there is one.
pub spec fn is_inside(selection: Selection?, at: Int, size: Int) -> Bool {
  if selection is some(given) { given.start <= at and at + size <= given.end } else { true }
}

// The matches that count, in the same order.
pub spec fn selected(matches: [Int], size: Int, selection: Selection?) -> [Int] {
  if selection is none { matches } else { matches.filter(at => is_inside(selection, at, size)) }
}

pub spec fn is_selected_match(text: [u8], pattern: [u8], selection: Selection?, at: Int) -> Bool {
  appears_at(text, pattern, at) and is_inside(selection, at, pattern.size)
}

// The matches that a forward search wraps around to, which are those that start before its cursor.
pub spec fn wrapped_from(text: [u8], pattern: [u8], from: Int, selection: Selection?) -> [Int] {
  selected(matches_from(text, pattern, 0), pattern.size, selection).filter(at => at < from)
}

// Those that a backward search wraps around to, which are the ones that don't.
pub spec fn wrapped_before(text: [u8], pattern: [u8], before: Int, selection: Selection?) -> [Int] {
  all = selected(matches_before(text, pattern, text.size + 1), pattern.size, selection)
  all.filter(at => at >= before)
}

// A forward search from this cursor comes to one position before another, if it goes on to wrap.
pub spec fn is_sooner_from(from: Int, at: Int, other: Int) -> Bool {
  if (at >= from) == (other >= from) { at < other } else { at >= from }
}

pub spec fn is_sooner_before(before: Int, at: Int, other: Int) -> Bool {
  if (at < before) == (other < before) { at > other } else { at < before }
}

pub spec fn has_no_repeat(matches: [Int]) -> Bool {
  every i in 0..matches.size {
    every j in 0..i { matches[j] != matches[i] }
  }
}

// How many of the text's bytes are selected.
pub spec fn selected_size(text: [u8], selection: Selection?) -> Int {
  given = selection else return text.size
  max(min(given.end, text.size) - max(given.start, 0), 0)
}

// A match shares no byte with the last one, if there was one.
pub spec fn is_apart(at: Int, last: Int?, size: Int) -> Bool {
  if last is some(other) { at + size <= other or other + size <= at } else { true }
}

// The first match, and then each time the nearest that shares no byte with the last one taken.
pub spec fn separated(matches: [Int], size: Int, last: Int?) -> [Int] {
  decreases matches.size

  first = matches.first() else return []
  if is_apart(first, last, size) {
    [first] + separated(matches[1..], size, first)
  } else {
    separated(matches[1..], size, last)
  }
}

pub spec fn has_no_match(text: [u8], pattern: [u8], start: Int, end: Int) -> Bool {
  every window in start..end { not appears_at(text, pattern, window) }
}

// The pattern's first `count` bytes are at this window, though the rest may not even fit.
pub spec fn begins_at(text: [u8], pattern: [u8], window: Int, count: Int) -> Bool {
  0 <= window
    and 0 <= count <= min(pattern.size, text.size - window)
    and every k in 0..count { text[window + k] == pattern[k] }
}

// The matches that replace all has to replace, which are those of a separate forward pass.
pub spec fn to_replace(text: [u8], pattern: [u8], selection: Selection?) -> [Int] {
  if pattern.size == 0 { return [] }
  separated(selected(matches_from(text, pattern, 0), pattern.size, selection), pattern.size, none)
}

// The text with each of these matches replaced, and the bytes around them kept in order.
pub spec fn spliced(text: [u8], matches: [Int], size: Int, replacement: [u8]) -> [u8] {
  rewritten(text, matches, size, replacement) + between(text, end_of(matches, size), text.size)
}

// The part of that which ends with the last replacement.
pub spec fn rewritten(text: [u8], matches: [Int], size: Int, replacement: [u8]) -> [u8] {
  decreases matches.size

  last = matches.last() else return []
  earlier = matches[..matches.size - 1]
  rewritten(text, earlier, size, replacement)
    + between(text, end_of(earlier, size), last)
    + replacement
}

pub spec fn end_of(matches: [Int], size: Int) -> Int {
  if matches.last() is some(last) { last + size } else { 0 }
}

spec fn between(text: [u8], start: Int, end: Int) -> [u8] {
  if 0 <= start <= end <= text.size { text[start..end] } else { [] }
}
