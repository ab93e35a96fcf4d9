# gapsearch

This package is for a hex editor, or any program that edits a large run of bytes and searches it. It has a gap buffer that holds the bytes, and a searcher that finds a pattern in them, forwards or backwards. The searcher can also keep to a selection, wrap around at the end, and replace all of a pattern's matches.

Disk images are full of long runs and repeats, which make a simple search crawl. This one takes linear time and constant space, however repetitive the bytes are. It reads both sides of the gap in place, so searching never changes the buffer or moves the gap.

## Getting started
In your project, run `stet add DIR local/gapsearch`, where DIR is this folder. Then put this in src/main.stet, and run `stet run`.

```stet
import local/gapsearch { GapBuffer, Searcher }

fn main() {
  var buffer = GapBuffer("abba-aba".bytes)
  buffer.insert(2, "a")  // It now holds "ababa-aba", with the gap after the first three bytes.

  searcher = Searcher("aba".bytes)
  if searcher.find_next(buffer, 1) is some(at) { Console.print("next: {at}") }
  if searcher.find_previous(buffer, 2) is some(at) { Console.print("previous: {at}") }
  Console.print("all: {searcher.matches(buffer).list()}")
}
```
It prints:
```text
next: 2
previous: 0
all: [0, 2, 6]
```

There's a longer example in demo/main.stet. To run it from this folder, use `stet build demo/main.stet -o tmp/demo && tmp/demo`.

`stet add` reports some unproved guards (checks at run time that could panic), and two loops that may not terminate. That's because it doesn't look at this package's claims, which prove that the loops end, and that no guard fails on a valid call. To prove them again yourself, run `stet prove deps`.

A file that says `must not panic` can't call the searcher, since a release rejects those same guards. Use `must only panic explicitly` there, and put `claim never panics` on your function that searches.

## Editing
A `GapBuffer` keeps spare room, the gap, at the place of the last insert or delete, so that edits near it are cheap. Positions count only the contents, and never the gap.

| Call | What it does |
|-|-|
| `GapBuffer(bytes)` | It takes over a list of bytes, with the gap at the end. |
| `insert(at, bytes)`, `delete(at, count)` | These move the gap to `at`, and edit there. |
| `overwrite(at, bytes)` | It replaces bytes, without moving the gap. |
| `move_gap(to)`, `gap_position()` | These move the gap, and say where it is. |
| `size()`, `get(at)`, `list()` | These return the size, one byte or none, and a copy of the contents. |
| `before_gap()`, `after_gap()` | These lend the two sides without copying, as for saving them. |

An edit or a move that reaches outside the buffer is the caller's mistake, and panics.

## Searching
A match is named by the position of its first byte. Matches may overlap, and an empty pattern matches at every position from 0 to the buffer's size.

| Call | What it does |
|-|-|
| `Searcher(pattern)` | It prepares a pattern for both directions. You can keep it across edits, and use it on any buffer. |
| `find_next(buffer, from)` | It returns the first match at or after `from`, or none. |
| `find_previous(buffer, before)` | It returns the last match that starts before `before`, or none. |
| `matches(buffer, from)` | It yields each match at or after `from`, in rising order, as you ask for them. |
| `matches_backward(buffer, before)` | It yields each match that starts before `before`, in falling order. |

The cursor, which is `from` or `before`, may be any number. Leave it out to search the whole buffer.

The last two calls return an iterator, which this page calls a pass. Use one to visit many matches. It remembers what it has read from one match to the next, while a loop of `find_next` reads each match afresh, which is slow where long matches overlap. A pass can't be copied, and `for`, `list()` and `count()` use it up.

### Selections and separate matches
```stet
import local/gapsearch { GapBuffer, Searcher, Selection }

fn main() {
  buffer = GapBuffer("aaaaaaa".bytes)
  searcher = Searcher("aa".bytes)
  part = Selection(1, 6)
  Console.print("{searcher.matches(buffer, selection: part).list()}")  // [1, 2, 3, 4]
  Console.print("{searcher.matches(buffer, selection: part).separate().list()}")  // [1, 3]
  Console.print("{searcher.matches_backward(buffer).separate().list()}")  // [5, 3, 1]
  Console.print("{searcher.find_next(buffer, 5, part) is none}")  // true
}
```
Every search takes a `Selection(start, end)` after the cursor, and then only the matches that are wholly inside it count. Leave it out, or pass `none`, for the whole buffer.
- The end is excluded, and positions still count from the buffer's start.
- The start and the end may be any numbers. The part outside the buffer is ignored, and a start after the end finds nothing.
- An empty pattern matches at each of the buffer's positions from the start to the end, both included.

Call `separate()` on a pass to leave out the matches that overlap. It then yields each time the nearest match that shares no byte with the last one that the pass yielded, so the two directions may differ.
- You can ask for it partway through a pass. In `aaaaa`, once `aa` has been yielded at 0, the only separate match is at 2.
- An empty pattern still matches once at each position.
- It takes about as long as the pass would have, since it still goes by the matches that it leaves out.

### Wrapping around
```stet
import local/gapsearch { GapBuffer, Searcher, Selection }

fn main() {
  buffer = GapBuffer("ab-ab-ab".bytes)
  searcher = Searcher("ab".bytes)
  if searcher.find_next(buffer, 8, wrap: true) is some(at) { Console.print("{at}") }  // 0
  if searcher.find_previous(buffer, 0, wrap: true) is some(at) { Console.print("{at}") }  // 6
  Console.print("{searcher.wrapping_matches(buffer, 3).list()}")  // [3, 6, 0]
  Console.print("{searcher.wrapping_matches_backward(buffer, 3).list()}")  // [0, 6, 3]
  Console.print("{searcher.wrapping_matches(buffer, 6, Selection(2, 8)).list()}")  // [6, 3]
}
```
A search only wraps around if it's asked to. A pass from `wrapping_matches` or `wrapping_matches_backward` first yields what it would have without wrapping. Then it carries on in the same direction from the far end, yields the other matches, and stops.

With `wrap: true`, a find returns the first match that such a pass would yield, so it only says none if there's no match from any cursor. It has wrapped if `find_next` returns a position before `from`, or `find_previous` one at or after `before`.
- With a selection, a search wraps within the selection, whether or not the cursor is inside it.
- The last bytes aren't joined to the first, so no match runs off the end and onto the start.
- An empty pattern matches once at each position.
- A wrapping pass needs its cursor, and has no `separate()`.

## Replacing
```stet
import local/gapsearch { GapBuffer, Searcher, Selection }

fn main() {
  var buffer = GapBuffer("ab-ab-ab-ab".bytes)
  replaced = Searcher("ab".bytes).replace_all(edit buffer, "Z", Selection(1, 10))
  Console.print(buffer.list().utf8_lossy())  // ab-Z-Z-ab
  Console.print("{replaced.count} replaced, ending at {replaced.end}")  // 2 replaced, ending at 8
}
```
`replace_all(edit buffer, replacement, selection)` replaces the separate matches that a forward pass would have yielded before the call, with bytes of any length or none. Leave the selection out for the whole buffer.
- It returns the `count` that it replaced, the selection's new `end`, and the bytes that it `examined` to find the matches.
- It doesn't wrap, and it leaves alone any match that the replacing creates. An empty pattern replaces nothing.
- If nothing is replaced, or the two lengths are equal, the gap stays where it is and the buffer doesn't grow. Otherwise the gap ends up just after the last replacement.
- A selection that's reversed or reaches outside the buffer is the caller's mistake, and panics before anything changes.

**`replace_all` never refuses a job,** even one that would run out of memory. If a user chooses the replacement, give a largest size:
```stet
import local/gapsearch { GapBuffer, Searcher }

fn main() {
  var buffer = GapBuffer("ab-ab-ab".bytes)
  searcher = Searcher("ab".bytes)
  for max_size in [10, 11] {
    attempt = searcher.try_replace_all(edit buffer, "XYZ", max_size)
    if attempt.is_refused {
      Console.print("that won't fit in {max_size} bytes")  // that won't fit in 10 bytes
    } else {
      Console.print(buffer.list().utf8_lossy())  // XYZ-XYZ-XYZ
    }
  }
}
```
`try_replace_all(edit buffer, replacement, max_size, selection)` refuses exactly when the result would be both longer than the buffer is now and longer than `max_size`, which may be any number. That counts the whole buffer's contents, even with a selection.
- A refusal leaves the contents and the gap as they were, and doesn't grow the buffer. It has a `count` of 0 and the selection's old `end`, and `is_refused` tells it from finding no match.
- Otherwise the contents, the gap, `count` and `end` are the same as with `replace_all`.
- A bad selection still panics.

## Limits
### Bytes examined
No contents can make a call examine more bytes than this.

| Work | The most that it examines | Where to read the count |
|-|-|-|
| Preparing a searcher | 12 for each byte of the pattern | `examined()` on the searcher |
| One find, or one whole pass of any kind | 5 for each selected byte | `examined()` on the pass |
| `replace_all` | 6 for each selected byte | `examined` in its result |
| `try_replace_all` | 11 for each selected byte | `examined` in its result |

- With no selection, the whole buffer is selected. For a replace, the selected bytes are those from before the call.
- A searcher counts the comparisons and lookups that preparing took.
- A pass counts the bytes of the buffer that it has looked at so far. To read that at the end, keep the pass in a `var`, and call `next()` on it.
- A byte counts each time that it's loaded, however often it's then compared. Bytes that are loaded together all count. A prefetch hint doesn't count, and nor does moving or writing a byte.
- The limit of 5 covers both parts of a wrapping search together, but not a loop of `find_next`.
- For a longer replacement, `try_replace_all` first counts the matches. Its `examined` includes those reads, even after a refusal.

### Memory
A searcher takes about 4 KB besides its pattern, whatever the pattern's length, and searching allocates nothing. Replace all holds at most 512 positions at a time, on the stack. In native code it works in place, with no second copy of the contents.

**Running out of memory ends the program.** It can happen when an insert or a replace grows the buffer, or when `list()` makes a list. So choose a `max_size` that leaves some memory over. That size doesn't count the buffer's spare room, and growing can leave about an eighth more than the contents, plus one replacement's length.

**In JavaScript and Wasm, growing the buffer by an insert or a replace may copy it, so allow about twice its memory.**

### Time
These are rough times for a whole pass over 100 MB, on one core of a shared 2.3 GHz Xeon with AVX-512. One that takes about 10 ms is waiting on memory. `test/hostile.sh` prints the full table.

| Contents | Pattern | Matches | Time |
|-|-|-:|-:|
| Zeros | A one amid a million zeros | 0 | 7 ms |
| Random bytes | 16 bytes | 0 | 10 ms |
| Random 0s and 1s | 32 of them | 0 | 12 ms |
| A Fibonacci word | Its first 20 bytes | 5,572,808 | 30 ms |
| Zeros | 4,096 zeros | 99,995,905 | 100 ms |

Apart from one move of the gap, and growing the buffer as inserts do, replace all's time is in proportion to the selection and the bytes written. In 100 MB of zeros, it takes about 0.2 s for 24,414 matches of 4,096 bytes, and about 1 s for 33 million of three bytes. `test/large_jobs.sh` prints those and others.

Preparing a short pattern takes about 200 ns, and finding a match a few bytes away takes about 40 ns. To time a hex editor's work on a 100 MB disk image, run `stet build bench/editor.stet -o tmp/editor && tmp/editor`.

## What's proved and what's only tested
### Proved
These hold for every buffer, gap, pattern, cursor and selection.
- A search finds exactly what a byte-by-byte search would, in either direction, keeping just the matches that are wholly inside the selection. `find_next` and `find_previous` return the nearest match, and none only if there isn't one. A pass yields every match once, in order, and nothing else.
- A wrapping pass yields each match once, in the order described above, and then stops. A wrapping find returns the first of those, and only says none if there's no match from any cursor.
- Separate matches are real ones, come in order and never share a byte. Nor do they share one with any match that the pass yielded before it was asked for them. A match is only left out if it overlaps one that was yielded before it.
- A find or a pass keeps to its limit of 5, even if it wraps. That's a limit on reads of the buffer, and not on time.
- The counts that the two replaces report keep to their limits of 6 and 11. The count that preparing reports is at most 15 for each byte of the pattern.
- An insert, a delete or an overwrite changes just the bytes that it's asked to, moving the gap changes none, and reading gives the buffer's contents. None of those panics, unless an edit or a move reaches outside the buffer.
- Replace all leaves exactly what replacing a forward pass's separate matches would, with every other byte in order. Its count, the selection's new end and the gap's position are as described above, and the buffer doesn't grow if nothing is replaced or the lengths are equal.
- Given a largest size, replace all never grows the contents past it, and refuses exactly the jobs that would. A refusal leaves the contents, the gap's position and the buffer's room as they were, with a count of 0 and the old end. Otherwise it does the whole job.
- Preparing, searching and replacing never loop forever. Nor do they panic, unless a replace is given a bad selection.

The proofs don't cover running out of memory, and they assume that Stet's compiler and standard library are right.

### Checked by the compiler, or at run time
- Searching can't alter the buffer or move the gap, since it only has read access.
- Preparing a pattern and searching never allocate memory. That's checked when this package is built as native code, and not in your own program's build or for JavaScript.
- A search only gets the buffer's bytes through a type that counts each read, and its one counter can't be copied.
- Each edit, move and replace checks at run time that it stays inside the buffer, and a replace also checks that its selection isn't reversed.

### Only tested
- The `examined` of a searcher, a pass or a replace leaves nothing out. So the limits of 15, 6 and 11 are proved just of the numbers that are reported, while the limit of 5 is proved of the reads themselves.
- Preparing keeps to its limit of 12, which is tighter than the 15 that's proved.
- Reaching one match costs in proportion to its distance and the pattern's length, however large the buffer is.
- Long patterns skip most of a text.
- Sixteen hostile searches of 100 MB, in each direction, finish within two minutes in all. That includes preparing a pattern of a million bytes.
- In each of five hostile searches of 100 MB, six wrapping passes and six finds take under ten seconds together.
- Eleven hostile replacements in 100 MB each finish within ten seconds. So do 100,000 searches, or 100,000 replacements, in small selections of such a buffer, and three jobs with a largest size, of which two are refused.

The tests also compare searches and replacements with plain ones, on every short text of 0s and 1s and on generated awkward samples, and run each shortcut below when the limit of 5 is nearly used up.

## How it works
The search is Crochemore and Perrin's two-way algorithm (search/two_way.stet), with a critical cut and a period (search/cut.stet) and a bad-byte table (search/plan.stet) for each direction. Besides skipping by that table, it takes three shortcuts:
- A sieve rules out places in bulk with vector instructions (search/sieve.stet). It tests two of the pattern's bytes, or up to 64 where two aren't enough.
- A pattern of 200 bytes or more leaps over any text with 16 bytes in a row that it lacks (search/grams.stet).
- Where matches come a short period apart, it just measures how long the text keeps repeating (search/cycle.stet).

The search can only get at the buffer's bytes through `Span.read` (search/span.stet), which counts them. A shortcut is only taken if the plain algorithm could still finish within the limit of 5 reads a byte.

A search that wraps (search/wrap.stet) reads the bytes just past its cursor in both of its parts, since a match may lie across the cursor. It sets enough of the limit aside for that when it begins.

Replace all (replace.stet) takes turns at searching a stretch of 512 patterns' lengths, and editing its matches. Stretches overlap by less than a pattern, which is why its limit is a little over 5.

The claims are in gapsearch.stet, replace.stet, buffer.stet and search/matches.stet, and those about many calls, such as a whole pass, are in proved.stet. The byte-by-byte search that they refer to is in search/model.stet, and the reasons are in search/proofs/.
