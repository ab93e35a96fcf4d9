# Notes

## Open questions about the spec
None.

## Rules that must always hold
1. A search finds exactly what a byte-by-byte search would, in either direction, including matches that overlap or straddle the gap. A search of a selection finds exactly what a byte-by-byte search of that selection would.
2. Searching never changes my bytes or moves the gap.
3. No contents can make a search crawl: one call or one pass examines at most 5 bytes for each selected byte, however large the buffer is, and preparing takes at most 12 for each byte of the pattern. A byte that's loaded once counts once. The limit covers both parts of a wrapping search together, but not a loop of calls.
4. Searching uses one core, never allocates, and needs only constant extra space, however large the buffer or the pattern.
5. An edit changes just the bytes that I asked it to, and moving the gap changes none.
6. Replace all leaves exactly what replacing the separate matches from left to right would, wherever the gap is, and every byte outside them survives in order.
7. No contents can make replace all crawl. Apart from one move of the gap, and growing the buffer as inserts do, its time is in proportion to the selection and the bytes written. It keeps no list of matches, which a fixed batch of positions isn't, and in native code no second copy of the contents. In JavaScript and Wasm, growing the buffer by an insert or a replace may copy it, and need about twice its memory.
8. Wherever the cursor is, a wrapping pass yields each match once, and then stops.
9. A wrapping find says "none" only if there's no match to be found from any cursor.
10. Replace all never grows my contents past the largest size that I gave it. It either does the whole job, or refuses and changes nothing, and it never refuses a job that fits.
11. A separate match shares no byte with any match that its pass yielded earlier, whenever I asked for separate ones. A match is left out only if it overlaps one that was yielded.

## Other rules
- An insert that doesn't fit in the gap grows the buffer by the inserted bytes plus some spare room. That's twice the last growth, kept between a 1,024th and an eighth of the buffer's size, or 64 bytes if that's more. A delete never gives memory back.
- Replace all panics at a bad selection even if the pattern is empty, and so would replace nothing.
- A match counts as replaced even if the replacement has the same bytes.
