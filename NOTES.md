# Notes

## Rules that must always hold
1. A search finds exactly what a byte-by-byte search of the buffer, or of its selection, would. That holds in either direction, and includes matches that overlap or straddle the gap.
2. Wherever the cursor is, wrapping reaches every match. A pass yields each one once and then stops, and a find says "none" only if there's no match from any cursor.
3. A separate match shares no byte with any match that its pass yielded earlier, whenever I asked for separate ones. A match is left out only if it overlaps one that was yielded.
4. Searching never changes my bytes or moves the gap. An edit changes just the bytes that I asked it to, and moving the gap changes none.
5. Replace all either does the whole job, or refuses and changes nothing. It refuses exactly the jobs that would grow my contents past the largest size that I gave it. The whole job leaves what replacing the separate matches from left to right would, wherever the gap is, and every byte outside them survives in order.
6. No contents can make a search or a replace crawl.
   - One find or one pass examines at most 5 bytes for each selected byte, however large the buffer is. A byte that's loaded once counts once. The limit covers both parts of a wrapping search together, but not a loop of calls.
   - Preparing examines at most 12 for each byte of the pattern.
   - Apart from one move of the gap, and growing the buffer as inserts do, replace all's time is in proportion to the selection and the bytes written.
7. Searching uses one core, never allocates, and needs only constant extra space, however large the buffer or the pattern.
8. Replace all keeps no list of matches beyond a fixed batch of positions, and in native code no second copy of the contents.

## Other rules
- An insert that doesn't fit in the gap grows the buffer by the inserted bytes plus some spare room. That's twice the last growth, kept between a 1,024th and an eighth of the buffer's size, or 64 bytes if that's more. A delete never gives memory back.
- Replace all panics at a bad selection even if the pattern is empty, and so would replace nothing.
- A match counts as replaced even if the replacement has the same bytes.
