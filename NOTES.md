# Notes

## Open questions about the spec
- **How small is "a small multiple"?** SPEC.md gives no number. Here it's 5 for each byte of the buffer, and 12 for each byte of the pattern to prepare both directions. Comparing two bytes counts as one, and so does loading a byte once to test it against several values.
- **Does the linear bound cover a loop of "find next" calls?** It's taken to cover each call, and each whole pass over all the matches. Separate calls share nothing, so each one reads its match afresh. Visiting every match of 4,096 zeros in 100 MB of zeros takes about 30 s that way, and 0.1 s with an iterator. To cover such a loop, a searcher would have to remember its last match, and know whether the buffer had changed since.
- **Must a program that says `must not panic` be able to import this?** It's taken that it needn't. Allowing that means proving each guard where it stands, and an earlier trial of it made `stet add` take 90 s.
- **May a search use several cores?** It's taken that it may not. In a trial, four cores scanned about twice as fast as one does now, but a parallel loop may allocate, and README.md promises that searching never does.

## Rules that must always hold
1. A search finds exactly what a byte-by-byte search would, in either direction, including matches that overlap or straddle the gap.
2. Searching never changes my bytes or moves the gap.
3. No contents can make a search crawl: the bytes examined stay within a small multiple of the buffer's and the pattern's lengths together.
4. Searching needs only constant extra space, however large the buffer or the pattern.
5. An edit changes just the bytes that I asked it to, and moving the gap changes none.

## Other rules
- An insert that doesn't fit in the gap grows the buffer by the inserted bytes plus some spare room. That's twice the last growth, kept between a 1,024th and an eighth of the buffer's size, or 64 bytes if that's more. A delete never gives memory back.
