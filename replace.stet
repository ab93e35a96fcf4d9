// Replaces every separate match of a pattern, by the buffer's own edits. It keeps no second copy of
// the contents, though in JavaScript and Wasm an edit that grows the buffer may copy it.
//
// A buffer can't be edited while a search reads it, and starting a search at each match would read
// ahead over the same bytes many times. So this goes through the selection a stretch at a time. It
// searches a stretch, replaces those matches, and goes on after them.

part of gapsearch

// A stretch is this many times as long as the pattern, so it has at most this many separate
// matches. A match may cross its end, so the next one goes back by less than a pattern's length.
const stretch_matches = 512

// What `replace_all` did.
pub data Replaced {
  count: Int,

  // Where the selection now ends. With no selection, that's the buffer's size.
  end: Int,

  // The bytes that finding the matches looked at, counting a byte again each time.
  examined: Int,
}

// What `try_replace_all` did. The numbers mean what they do in `Replaced`.
pub data ReplaceAttempt { is_refused: Bool, count: Int, end: Int, examined: Int }

// Whether replacing would lengthen the contents to more than a largest size, and the bytes that
// were examined to find that out.
data SizeCheck { would_outgrow: Bool, examined: Int }

// What the search of a stretch found.
data Found {
  // The first `count` of these are its separate matches.
  positions: [Int; stretch_matches] = [0; stretch_matches],
  count: Int = 0,
  examined: Int = 0,
} where 0 <= count <= stretch_matches

spec fn Found.matches(self) -> [Int] { @positions[..@count] }

// Replaces the separate matches that a forward pass would yield, and leaves alone any that the
// replacing creates. An empty pattern replaces nothing. If the buffer's size changes, the gap ends
// up just after the last replacement, and otherwise it stays where it is.
pub fn Searcher.replace_all(
  self,
  edit text: GapBuffer,
  replacement: [u8],
  selection: Selection? = none,
) -> Replaced {
  require if selection is some(given) { 0 <= given.start <= given.end <= text.size() }
  claim never panics
  claim terminates
  spec before = (old text).contents()
  spec all = to_replace(before, @pattern, selection)
  claim text.contents() == spliced(before, all, @pattern.size, replacement)
  claim result.count == all.size
  claim 0 <= result.examined <= 6 * selected_size(before, selection)
  claim has_gap_after(text, old text, all, @pattern.size, replacement)

  // Nothing outside the selection is touched, and the new end is where the rest now begins.
  spec start = if selection is some(given) { given.start } else { 0 }
  spec end = if selection is some(given) { given.end } else { before.size }
  claim start <= result.end <= text.size()
  claim text.contents()[..start] == before[..start]
    and text.contents()[result.end..] == before[end..]

  scope = Scope(selection, text.size())
  size = @pattern.size
  proof if size > 0 { stretches.pass_is_hops(before, @pattern, selection, 0, none) }
  prove all == hops(before, @pattern, start, end)

  // `rest` is the part of the selection that's yet to be searched, where it lies now. Only the
  // proof needs to know where that began in the original contents.
  var rest = Selection(scope.start, scope.end), count = 0, examined = 0, found = Found {}
  spec var from = start
  while 0 < size <= rest.end - rest.start {
    invariant rest.start - from == rest.end - end == text.size() - before.size
    invariant 0 <= count <= all.size and all[count..] == hops(before, @pattern, from, end)
    invariant start <= from <= end and end_of(all[..count], size) <= from
    invariant text.contents() == spliced(before, all[..count], size, replacement)
    invariant has_gap_after(text, old text, all[..count], size, replacement)
    invariant 0 <= examined <= 6 * if 0 < size <= end - from { from - start } else { end - start }
    decreases end - from

    stop = min(rest.start + stretch_matches * size, rest.end)
    spec moved = text.size() - before.size
    proof stretches.next_stretch(before, text.contents(), moved, @pattern, from, stop - moved, end)
    @find_separate(text, Selection(rest.start, stop), edit found)
    last_end = if found.count == 0 { rest.start } else { found.positions[found.count - 1] + size }
    resume = max(last_end, stop - size + 1)
    spec from = resume - moved

    proof stretches.next_matches(
      before,
      text.contents(),
      all,
      count,
      found.matches(),
      size,
      replacement,
    )
    growth = replace_found(edit text, found, size, replacement)
    rest = Selection(resume + growth, rest.end + growth)
    count += found.count
    examined += found.examined
  }

  proof stretches.rest_is_kept(before, all, size, replacement, start, end)
  Replaced { count, end: rest.end, examined }
}

// Does what `replace_all` does, unless that would leave the whole buffer's contents both longer
// than they are now and longer than `max_size`, which may be any number. Then it changes nothing.
pub fn Searcher.try_replace_all(
  self,
  edit text: GapBuffer,
  replacement: [u8],
  max_size: Int,
  selection: Selection? = none,
) -> ReplaceAttempt {
  require if selection is some(given) { 0 <= given.start <= given.end <= text.size() }
  claim never panics
  claim terminates
  spec before = (old text).contents()
  spec end = if selection is some(given) { given.end } else { before.size }
  spec all = to_replace(before, @pattern, selection)
  spec wanted = spliced(before, all, @pattern.size, replacement)
  claim result.is_refused == (wanted.size > before.size and wanted.size > max_size)

  // It does the whole job, or none of it.
  spec done = if result.is_refused { [] } else { all }
  claim text.contents() == if result.is_refused { before } else { wanted }
  claim has_gap_after(text, old text, done, @pattern.size, replacement)
  claim result.count == done.size and result.end == end + text.size() - before.size
  claim 0 <= result.examined <= 11 * selected_size(before, selection)

  // The contents never grow past the largest size.
  claim text.size() <= max(before.size, max_size)

  proof if @pattern.size > 0 { stretches.pass_is_hops(before, @pattern, selection, 0, none) }
  proof stretches.spliced_size(before, all, @pattern.size, replacement)
  check = @check_size(text, replacement.size, max_size, selection)
  if check.would_outgrow {
    old_end = selection?.end else text.size()
    return ReplaceAttempt { is_refused: true, count: 0, end: old_end, examined: check.examined }
  }

  replaced = @replace_all(edit text, replacement, selection)
  ReplaceAttempt {
    is_refused: false,
    count: replaced.count,
    end: replaced.end,
    examined: check.examined + replaced.examined,
  }
}

// It stops at the first match that there's no room for.
fn Searcher.check_size(
  self,
  text: GapBuffer,
  replacement_size: Size,
  max_size: Int,
  selection: Selection?,
) -> SizeCheck {
  claim never allocates
  spec all = to_replace(text.contents(), @pattern, selection)
  spec new_size = text.size() + all.size * (replacement_size - @pattern.size)
  claim result.would_outgrow == (new_size > max(text.size(), max_size))
  claim 0 <= result.examined <= 5 * selected_size(text.contents(), selection)

  growth = replacement_size - @pattern.size
  if growth <= 0 or @pattern.is_empty() { return SizeCheck { would_outgrow: false, examined: 0 } }

  // This counts matches and not bytes, since the result's size might not fit in an Int.
  var room = if max_size > text.size() { (max_size - text.size()) / growth } else { 0 }
  spec excess = all.size - room
  var pass = @matches(text, selection: selection).separate()
  while pass.next() is not none {
    invariant room >= 0 and pass.remaining().size - room == excess
    decreases room

    if room == 0 {
      return SizeCheck { would_outgrow: true, examined: pass.examined() }
    }

    room -= 1
  }

  SizeCheck { would_outgrow: false, examined: pass.examined() }
}

// Where the gap has to be once these matches are replaced.
spec fn has_gap_after(
  text: GapBuffer,
  original: GapBuffer,
  matches: [Int],
  size: Int,
  replacement: [u8],
) -> Bool {
  if matches.size == 0 or replacement.size == size {
    text.gap_position() == original.gap_position() and text.capacity() == original.capacity()
  } else {
    text.gap_position() == rewritten(original.contents(), matches, size, replacement).size
  }
}

fn Searcher.find_separate(self, text: GapBuffer, stretch: Selection, edit found: Found) {
  proved require @pattern.size > 0 and 0 <= stretch.start <= stretch.end <= text.size()
  proved require stretch.end - stretch.start <= stretch_matches * @pattern.size
  claim never allocates
  spec all = hops(text.contents(), @pattern, stretch.start, stretch.end)
  claim found.matches() == all
  claim 0 <= found.examined <= 5 * (stretch.end - stretch.start)

  proof stretches.pass_is_hops(text.contents(), @pattern, stretch, 0, none)
  proof stretches.few_fit(text.contents(), @pattern, stretch.start, stretch.end, stretch_matches)
  var pass = @matches(text, selection: stretch).separate()
  found.count = 0
  loop {
    invariant 0 <= found.count <= all.size and pass.remaining() == all[found.count..]

    // What the pass has yielded so far is in the array.
    invariant every i in 0..found.count { found.positions[i] == all[i] }
    decreases all.size - found.count

    at = pass.next() else break
    found.positions[found.count] = at
    found.count += 1
  }

  found.examined = pass.examined()
}

// Replaces a stretch's matches, and returns how much longer that made the contents.
fn replace_found(edit text: GapBuffer, found: Found, size: Size, replacement: [u8]) -> Int {
  spec before = (old text).contents()
  spec all = found.matches()
  proved require size > 0 and are_in_order(found.matches(), size, 0, text.size())
  claim text.contents() == spliced(before, all, size, replacement)
  claim has_gap_after(text, old text, all, size, replacement)
  claim result == text.size() - before.size

  // Each match has moved by as much as replacing the earlier ones has grown the contents.
  var growth = 0
  for i in 0..found.count {
    invariant text.contents() == spliced(before, all[..i], size, replacement)
    invariant has_gap_after(text, old text, all[..i], size, replacement)
    invariant growth == text.size() - before.size

    proof stretches.next_match(before, text.contents(), all, i, size, replacement)
    replace_one(edit text, found.positions[i] + growth, size, replacement)
    growth += replacement.size - size
  }

  growth
}

// After the first of these, the gap only ever moves over the bytes between two matches.
fn replace_one(edit text: GapBuffer, at: Int, size: Size, replacement: [u8]) {
  proved require 0 <= at <= text.size() - size
  spec before = (old text).contents()
  claim text.contents() == before[..at] + replacement + before[at + size..]
  claim if replacement.size == size {
    text.gap_position() == (old text).gap_position() and text.capacity() == (old text).capacity()
  } else {
    text.gap_position() == at + replacement.size
  }

  if replacement.size == size {
    text.overwrite(at, replacement)
  } else {
    text.delete(at, size)
    text.insert(at, replacement)
  }
}
