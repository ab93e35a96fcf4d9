# Reviews

## 2027-01-06, at 729e04a
**No bug found.**

### What was tried
The package was added to a separate program by `stet add`, and called there.
- 3.2 million generated cases in an optimized build, against a Knuth-Morris-Pratt search: both finds, and plain, separate and wrapping passes, with replace all and other edits between them. Texts ran to 512 KB and patterns from empty to 256 KB, with stale bytes in the gap, reversed selections, and cursors at a match's edges and at Int's limits. Every answer agreed, and the most examined was 4.9995 a byte.
- Twelve kinds of 100 MB text, each with 64 patterns of 1 byte to 60 MB, exact or with one flaw. The slowest wrapping pass took 0.2 s.
- A 5 GB buffer, with matches across 2^31, 2^32 and the gap. They were found and replaced.
- 100 million replacements that lengthen, and as many that shorten, took under 3 s each. 100 million one-byte inserts took 0.4 s.
- Preparing's limit of 12, which is only tested. A hill-climbing search over a C copy of the count, on patterns of 12 to 256 bytes, got no higher than 10.96 a byte.
- Edits outside the buffer panic. Inserting a buffer's own bytes without a copy, or editing it during a pass, doesn't compile.
- README.md's four examples print what they say. `stet prove deps` passes, and an importer that says `must only panic explicitly` releases.

### For the owner to decide
1. **Running out of memory ends the whole program,** and an editor's unsaved work with it. README.md names this gap. With memory capped at 4 GB, replacing each of 100,000,000 zeros with 1,000 bytes stopped partway with "The program ran out of memory". Should replace all be able to refuse such a job? Today a caller has to work out the new size first, from `separate().count()`.
2. **`separate()` forgets what its pass has already yielded.** Searching `aaaaa` for `aa`, `next()` gives 0, and `separate()` on that pass then gives 1 and 3, though 1 overlaps 0. That fits README.md if the rest counts as a new pass, but could surprise a caller who looks at the first match before asking for the others.

Two other gaps that README.md names are still there, and the owner has already accepted them. A loop of `find_next` for a million zeros in 100 MB of zeros takes 46 µs a match, which would be over an hour for all of them. A file that says `must not panic` can't be released if it searches.

## 2027-01-06, second review, at 2f8dc69
**No bug found.**

### What was tried
This looked where the first review didn't: other kinds of build, long editing sessions, threads and peak memory. It too called the package from a separate program.
- 2,000 generated sessions of 30 steps, against a byte-by-byte search, in each of six builds: AVX-512, AVX2 only, `--dev`, `--min`, JavaScript and Wasm. They mixed edits, replace all, undoing to a copied buffer, searchers kept across edits, two passes in step, and `next()` after the end. Every answer agreed, and all six builds examined the same total. So did the answers of 28,000 more sessions with AVX2. Valgrind reported nothing on 200. An arm64 build compiles, but couldn't be run here.
- 12,000 cases through a Python library, on four threads with 64 KB stacks, against Python's own `find` and `replace`. Also eight wrapping passes in parallel, sharing one searcher and one 400 MB buffer. All were right.
- A hill-climbing search for slow contents, by measured time and not by the count, with and without AVX-512. The worst took 0.4 s for two passes over 100 MB, and 2.2 s to replace its 80 million matches.
- Preparing's limit of 12, on the real code: every pattern of up to 22 bytes with two values, 14 with three and 11 with four, and a climb by block edits up to 2,000 bytes. The worst was 10.94 a byte.
- An editor's Replace button: find with wrapping, replace that one match, and repeat. A million of those in 400 MB took under 0.5 s, in either direction.
- Peak memory in native code. Growing a 400 MB buffer, by inserts or by replace all, made no second copy, even when it was read from a file.
- Changing a searcher's pattern, writing through `before_gap()`, passing a buffer's own bytes as the replacement, replacing the searcher or the buffer during a pass, and `==` on buffers. None of those compiles.
- The demo and bench/editor.stet run, and `stet release` passes on the package.

### For the owner to decide
1. **In Wasm and JavaScript, growing the buffer can need twice its memory.** In Wasm, with a 1 MB list made after the buffer, replacing each 100 bytes of a 1,000 MB run with 110 peaked at 2,070 MB. With 2,200 MB it stopped with "The program ran out of memory", though the result fits: without the other list, the same job finished in 2,414 MB. In JavaScript, one inserted byte took a 1,000 MB buffer to 1,959 MB. This isn't counted as a bug, since the spec names no such build, and rule 7 in NOTES.md lets replace all grow the buffer as inserts do. But that rule also says "no second copy of the contents", and README.md says "in place". If an editor in a browser matters, should a caller be able to set room aside when it makes the buffer? If not, should those two sentences say that they're about native code?

The first review's two questions are still open.
