# Notes

## Open questions about the spec
None.

## Rules that must always hold
1. A star that I added is there until I remove it, and removing it removes nothing else.
2. A box search gives me every star in the box, each one once, and no others.
3. Every page serves one rectangle, and every point is served by exactly one page.
4. An exact lookup reads one page, unless more stars have those very coordinates than a page holds.
5. A split uses the available cut that divides the page's stars most evenly.
6. A star or a search that's refused changes nothing.
7. A file that I save and open has exactly my stars, and carries on as the original would.
8. Bytes are either refused or give a file that keeps every rule.
9. Saving changes nothing.
10. Later versions open today's saves.
11. A shift moves each star in the box once, and no other star.
12. A shift that's refused changes nothing.
13. Stars that close in on a crowd share pages, whatever the crowd's size. A crowd is more stars at one point than a page holds.
14. One star more or fewer in a crowd never makes a run of updates many times slower.

## Other rules
- The cuts that are available to a split are those that the two scales already have. A new one is made only when none of those separates the page's stars.
- The file adjusts its own cuts. A caller can read them, but can't set them.
- A record is its id with both coordinates, so a second measurement of one id is a second record.
- A very thin band may have a large directory, and only memory limits a page's capacity.
- Minus zero and zero are the same coordinate, but a star comes back with the one that it was stored with.
- A lookup or a removal with a NaN or an infinity finds nothing, and doesn't fail.
- A star that's exactly on a cut belongs to the side above it.
- If the best cuts on the two axes are equally even, the scale with fewer cuts is used, or color if they have as many.
- Every cut between a crowd and one other star is equally even. On each axis the one that's nearest the crowd is tried, unless the capacity is 1.
- An insertion at a crowd counts one read. A removal counts two, or one if its star is on the crowd's newest page or isn't there.
- A removal that leaves a page at most a third full merges it, if each neighbor that would take over has room for all its stars with a quarter to spare, and hasn't overflowed. If not, it's tried again when one of those neighbors falls to a third full, so one removal can merge several pages.
- An empty page is merged whether or not its neighbors have room.
- No page is merged while more than 64 neighbors would take over, or while it has more than 4,096 cells of the directory and more than twice as many as they do. So a large file may have a few empty pages, but an emptied file has just one page.
- Freed pages are used again, but their memory is kept until the file is dropped.
- A save takes at most 24 bytes a star, plus 128 for each page in use, plus 128.
- An opened file that's saved at once gives the same bytes, if this package wrote them. A search of it may read fewer pages than in the original, but never more.
- A save may have emptier pages than this package would leave, unless it has no stars and several pages.
- The count of update reads stops at 2^56, and a save that has reached it still opens.
- Bytes that don't begin with a save's whole signature are not a star file. Any others whose length or checksum is wrong are damaged, whatever version they name.
- Bytes that describe no sound file are refused before any memory is taken for its pages or its directory.
- Opening takes no limit on memory. A caller looks at the summary first.
- A summary refuses a save as damaged if its capacity is 0 or one of its five numbers is above 2^56, and judges nothing else of a file's soundness.
- A shift that would make two records the same is refused whole, and names one such star.
- The reads of a refused shift aren't counted.
- A shift by zero, or minus zero, reads nothing, but is still refused for a bad range. If the offset and a range are both bad, the offset is the reason.
- Any other offset, however small, rounds each star in the box. A star counts as shifted even if its brightness comes out the same.
- From 2^23 (about 8 million) up, floats are too far apart to have nine places, so a sum of that size is just the nearest float.
- A shift counts a read of every page whose region meets its box, even one that a search would skip. Which ones a search skips can change when a file is reopened, and the count mustn't (rule 7).
- A shift takes at most a few times as long as removing all its stars and then adding them all.
