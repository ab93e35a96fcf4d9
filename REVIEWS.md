# Reviews

## 2027-01-06, at 729e04a
**No bug found.**

### What was tried
The package was added to a separate program by `stet add`, and called there.
- 3.2 million generated cases in an optimized build, against a Knuth-Morris-Pratt search: both finds, and plain, separate and wrapping passes, with replace all and other edits between them. Texts ran to 512 KB and patterns from empty to 256 KB, with stale bytes in the gap, reversed selections, and cursors at a match's edges and at Int's limits. Every answer agreed, and the most examined was 4.9995 a byte.
- Twelve kinds of 100 MB text, each with 64 patterns of 1 byte to 60 MB, exact or with one flaw. The slowest wrapping pass took 0.2 s.
- A 5 GB buffer, with matches across 2^31, 2^32 and the gap. They were found and replaced.
- 100 million replacements that lengthen, and as many that shorten, took under 3 s each. 100 million one-byte inserts took 0.4 s.
- Preparing's limit of 12, which is only tested. A hill-climbing search over a C copy of the count, on patterns of 12 to 256 bytes, got no higher than 10.96 a byte.
- Edits outside the buffer panic. Inserting a buffer's own bytes without a copy, or editing it during a pass, doesn't compile.
- README.md's four examples print what they say. `stet prove deps` passes, and an importer that says `must only panic explicitly` releases.

### For the owner to decide
1. **Running out of memory ends the whole program,** and an editor's unsaved work with it. README.md names this gap. With memory capped at 4 GB, replacing each of 100,000,000 zeros with 1,000 bytes stopped partway with "The program ran out of memory". Should replace all be able to refuse such a job? Today a caller has to work out the new size first, from `separate().count()`.
2. **`separate()` forgets what its pass has already yielded.** Searching `aaaaa` for `aa`, `next()` gives 0, and `separate()` on that pass then gives 1 and 3, though 1 overlaps 0. That fits README.md if the rest counts as a new pass, but could surprise a caller who looks at the first match before asking for the others.

Two other gaps that README.md names are still there, and the owner has already accepted them. A loop of `find_next` for a million zeros in 100 MB of zeros takes 46 µs a match, which would be over an hour for all of them. A file that says `must not panic` can't be released if it searches.
