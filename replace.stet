// Replaces every separate match of a pattern, in place.
//
// A buffer can't be edited while a search reads it, and starting a search at each match would read
// ahead over the same bytes many times. So this goes through the selection a stretch at a time. It
// searches a stretch, replaces those matches, and goes on after them.

part of gapsearch

// A stretch is this many times as long as the pattern, so it has at most this many separate
// matches. A match may cross its end, so the next one goes back by less than a pattern's length.
const stretch_matches = 512

// What `replace_all` did.
pub data Replaced {
  count: Int,

  // Where the selection now ends. With no selection, that's the buffer's size.
  end: Int,

  // The bytes that finding the matches looked at, counting a byte again each time.
  examined: Int,
}

// What the search of a stretch found.
data Found {
  // The first `count` of these are its separate matches.
  positions: [Int; stretch_matches] = [0; stretch_matches],
  count: Int = 0,
  examined: Int = 0,
}

// Replaces the separate matches that a forward pass would yield, and leaves alone any that the
// replacing creates. An empty pattern replaces nothing. If the buffer's size changes, the gap ends
// up just after the last replacement, and otherwise it stays where it is.
pub fn Searcher.replace_all(
  self,
  edit text: GapBuffer,
  replacement: [u8],
  selection: Selection? = none,
) -> Replaced {
  require if selection is some(given) { 0 <= given.start <= given.end <= text.size() }

  scope = Scope(selection, text.size())
  size = @pattern.size
  var from: Int = scope.start, end: Int = scope.end, count = 0, examined = 0
  var found = Found {}
  while 0 < size <= end - from {
    stretch = Selection(from, from + min(stretch_matches * size, end - from))
    @find_separate(text, stretch, edit found)
    from = stretch.end - size + 1
    var moved = 0
    for at in found.positions[..found.count] {
      replace_one(edit text, at + moved, size, replacement)
      from = max(from, at + size)
      moved += replacement.size - size
    }

    from += moved
    end += moved
    count += found.count
    examined += found.examined
  }

  Replaced { count, end, examined }
}

fn Searcher.find_separate(self, text: GapBuffer, stretch: Selection, edit found: Found) {
  var pass = @matches(text, stretch.start, stretch).separate()
  found.count = 0
  while pass.next() is some(at) {
    found.positions[found.count] = at
    found.count += 1
  }

  found.examined = pass.examined()
}

// After the first of these, the gap only ever moves over the bytes between two matches.
fn replace_one(edit text: GapBuffer, at: Int, size: Size, replacement: [u8]) {
  if replacement.size == size {
    text.overwrite(at, replacement)
  } else {
    text.delete(at, size)
    text.insert(at, replacement)
  }
}
