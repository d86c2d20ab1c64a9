# Notes

## Open questions about the spec
None.

## Rules that must always hold
1. A star that I added is there until I remove it, and removing it removes nothing else.
2. A box search gives me every star in the box, each one once, and no others.
3. Every page serves one rectangle, and every point is served by exactly one page.
4. An exact lookup reads one page, unless its point has a crowd. A crowd is more stars at one point than a page holds.
5. A split uses the available cut that divides the page's stars most evenly.
6. A call that's refused changes nothing, not even the count of reads, and nor does saving.
7. A file that I save and open has exactly my stars, and carries on as the original would. Later versions open today's saves.
8. Bytes are either refused or give a file that keeps every rule.
9. A shift moves each star in the box once, and no other star.
10. Stars that close in on a crowd share pages, whatever the crowd's size.
11. One star more or fewer in a crowd never makes a run of updates many times slower.

## Other rules
Stars and cuts:
- Minus zero and zero are the same coordinate, but a star comes back with the one that it was stored with.
- A lookup or a removal with a NaN or an infinity finds nothing, and doesn't fail.
- If both axes are bad, a refusal names color. If a shift's offset and a range are both bad, the offset is the reason.
- A star that's exactly on a cut belongs to the side above it.
- If the best cuts on the two axes are equally even, the scale with fewer cuts is used, or color if they have as many.
- Every cut between a crowd and one other star is equally even. On each axis the one that's nearest the crowd is tried, unless the capacity is 1.

Pages:
- A removal that leaves a page at most a third full merges it, if each neighbor that would take over has room for all its stars with a quarter to spare, and hasn't overflowed. An empty page needs no room. A page that can't be merged is tried again when one of those neighbors falls to a third full, so one removal can merge several.
- No page is merged while more than 64 neighbors would take over, or while it has more than 4,096 cells of the directory and more than twice as many as they do. So a large file may have a few empty pages, but an emptied file has just one page.
- A cut that no page needs is dropped. Freed pages are used again, but their memory is kept until the file is dropped.
- A page is packed into 6 bytes a star if its ids are from 0 to 2^32 - 1, and on each axis its stars are decimals of up to nine digits that lie within 240 steps of their last place. Any other page takes 26 bytes a star, as does one that continues on an overflow page, and every page if the capacity is over 65,535. Packing such a page isn't tried again until it's split or takes in a neighbor's stars. The answers and the reads are the same either way.

Reads:
- A search skips a page whose bounds miss its box. Bounds don't shrink as stars are removed, so it may read a page for a star that's gone, and may read fewer pages in a reopened file, but never more.
- An insertion counts one update read, and so does a removal, or two if its star is in a crowd but not on the newest page. A shift counts every page whose region meets its box, even one that a search would skip. reads.stet has the whole rule.
- The count of update reads stops at 2^56, and a save that has reached it still opens.

Shifts:
- A shift by zero, or minus zero, reads nothing, but is still refused for a bad range.
- Any other offset, however small, rounds each star in the box. A star counts as shifted even if its brightness comes out the same, and a sum that's about halfway may round either way.
- From 2^23 (about 8 million) up, floats are too far apart to have nine places, so a sum of that size is just the nearest float.

Saves:
- An opened file that's saved at once gives the same bytes, if this package wrote them.
- FORMAT.md says which bytes are refused, and for which reason. Refusing them takes memory only in proportion to their own size.
- A summary refuses a bad envelope as opening does. It also refuses a save as damaged if its capacity is 0 or one of its five numbers is above 2^56, and judges nothing else of a file's soundness.
