# gapsearch

A gap buffer for a hex editor, and a substring searcher that runs over it forwards or backwards, in linear time and constant space, however repetitive the bytes are. It reads both sides of the gap in place.

Add it to your program with `stet add DIR local/gapsearch`, where DIR is this folder.

```stet
import local/gapsearch { GapBuffer, Searcher }

fn main() {
  var buffer = GapBuffer("abba-aba".bytes)
  buffer.insert(2, "a")  // It now holds "ababa-aba", with the gap after the first three bytes.

  searcher = Searcher("aba".bytes)
  if searcher.find_next(buffer, 1) is some(at) { Console.print("next: {at}") }  // next: 2
  if searcher.find_previous(buffer, 2) is some(at) { Console.print("previous: {at}") }  // previous: 0
  Console.print("all: {searcher.matches(buffer).list()}")  // all: [0, 2, 6]
}
```

demo/main.stet is a longer example. Build and run it with `stet build demo/main.stet -o tmp/demo && tmp/demo`.

## Searching
A match is named by the position of its first byte. Matches may overlap, and an empty pattern matches at every position from 0 to the buffer's size.

| Call | What it does |
|-|-|
| `Searcher(pattern)` | Prepares a pattern for both directions, in about 4 KB besides the pattern itself, whatever its length. It can be kept across edits, and used on any buffer. |
| `find_next(buffer, from)` | Returns the first match at or after `from`, or none. |
| `find_previous(buffer, before)` | Returns the last match that starts before `before`, or none. |
| `matches(buffer, from)` | Yields each match at or after `from`, in rising order, as you ask for them. |
| `matches_backward(buffer, before)` | Yields each match that starts before `before`, in falling order. |
| `examined()` | On those two iterators, the bytes of the buffer that were looked at so far. On a searcher, the comparisons and lookups that preparing took. |

`from` and `before` may be any number. Leave them out to search the whole buffer. A search doesn't wrap around.

To visit many matches, use an iterator. It remembers what it has read from one match to the next, while a loop of `find_next` reads each match afresh, which is slow where long matches overlap.

An iterator can't be copied, and `for`, `list()` and `count()` use it up. To read `examined()` after a pass, keep the iterator in a `var`, and call `next()` on it.

## Editing
| Call | What it does |
|-|-|
| `GapBuffer(bytes)` | Takes over a list of bytes, with the gap at the end. |
| `insert(at, bytes)`, `delete(at, count)` | Moves the gap to `at`, and edits there. |
| `overwrite(at, bytes)` | Replaces bytes, without moving the gap. |
| `move_gap(to)`, `gap_position()` | Moves the gap, or says where it is. |
| `size()`, `get(at)`, `list()` | Returns the size, one byte or none, or a copy of the contents. |
| `before_gap()`, `after_gap()` | Lends the two sides without copying, as for saving them. |

An edit or a move that reaches outside the buffer is the caller's mistake, and panics.

## How it works
It's Crochemore and Perrin's two-way algorithm (search/two_way.stet), with a critical cut and a period (search/cut.stet) and a bad-byte table (search/plan.stet) for each direction. Besides skipping by that table, it takes three shortcuts:
- A sieve rules out places in bulk with vector instructions (search/sieve.stet). It tests two of the pattern's bytes, or up to 64 where two aren't enough.
- A pattern of 200 bytes or more leaps over any text with 16 bytes in a row that it lacks (search/grams.stet).
- Where matches come a short period apart, it just measures how long the text keeps repeating (search/cycle.stet).

The search can only get at the buffer's bytes through `Span.read` (search/span.stet), which counts them. A shortcut is only taken if the plain algorithm could still finish within the limit of 5 reads a byte.

## Speed
These are rough times for a whole pass over 100 MB, on one core of a shared 2.3 GHz Xeon with AVX-512. One that takes about 10 ms is waiting on memory. `test/hostile.sh` prints the full table.

| Contents | Pattern | Matches | Time |
|-|-|-:|-:|
| Zeros | A one amid a million zeros | 0 | 7 ms |
| Random bytes | 16 bytes | 0 | 10 ms |
| Random 0s and 1s | 32 of them | 0 | 12 ms |
| A Fibonacci word | Its first 20 bytes | 5,572,808 | 30 ms |
| Zeros | 4,096 zeros | 99,995,905 | 100 ms |

Preparing a short pattern takes about 200 ns, and finding a match a few bytes away about 40 ns. To time a hex editor's work on a 100 MB disk image, run `stet build bench/editor.stet -o tmp/editor && tmp/editor`.

## What's proved and what's tested
**Proved, for every buffer, gap, pattern and cursor**
- A search finds exactly what a byte-by-byte search would, in either direction. `find_next` and `find_previous` return the nearest match, and none only if there isn't one. The iterators yield every match once, in order, and nothing else.
- A call of `find_next` or `find_previous`, or a whole pass of an iterator, examines at most 5 bytes for each byte of the buffer, counting all that a vector or a word loads.
- Preparing counts at most 15 comparisons and lookups for each byte of the pattern.
- Preparing and searching never panic, and never loop forever.
- An insert, a delete or an overwrite changes just the bytes that it's asked to, moving the gap changes none, and reading gives the buffer's contents. None of those panics, unless an edit or a move reaches outside the buffer.

The claims are in gapsearch.stet, buffer.stet and search/matches.stet, and those about many calls, such as a whole pass, are in proved.stet. The byte-by-byte search that they refer to is in search/model.stet, and the reasons are in search/proofs/.

**Enforced by the compiler**
- Searching can't alter the buffer or move the gap, since it only has read access.
- Preparing a pattern and searching never allocate memory.
- A search only gets the buffer's bytes through a type that counts each read, and its one counter can't be copied.

**Where the proofs stop**
- The limit of 5 is on reads of the buffer. It leaves out prefetch hints, which load nothing that the search can see, and it isn't a limit on time. It covers one call or one pass, and not a loop of `find_next`. Bytes count when they're fetched, so testing the same ones again doesn't add to it.
- A searcher's `examined()` is added up by the code that prepares it. That the sum leaves nothing out is only tested, on a few patterns.
- Running out of memory, when an insert grows the buffer or `list()` copies it, isn't covered.
- The proofs assume that Stet's compiler and standard library are right.

**Only tested**
- Preparing counts at most 12 comparisons and lookups for each byte of the pattern, which is tighter than the 15 that's proved.
- Reaching one match costs in proportion to its distance and the pattern's length, however large the buffer is.
- Long patterns skip most of a text.
- Sixteen hostile searches of 100 MB, in each direction, finish within two minutes in all. That includes preparing a pattern of a million bytes.

The tests also compare searches with a plain one, on every short text of 0s and 1s and on generated awkward samples, and run each shortcut with its credit nearly spent.

**Checked at run time**
- That an edit or a move stays inside the buffer.

`stet add` still reports some unproved guards, and one loop that may not terminate. It only makes a brief check, which leaves out the claims. Those prove that the loop ends, and that no guard fails on a valid call. To prove them again in your own project, run `stet prove deps`.

A file that says `must not panic` can't call the searcher, since a release rejects those same guards. Use `must only panic explicitly` there, and put `claim never panics` on your function that searches.
