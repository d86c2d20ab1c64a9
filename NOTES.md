# Notes

## Open questions about the spec
- **Which cuts are "available" to a split?** We take them to be the cuts that the two scales already have, as in the classic grid file. A new cut is made only when none of those separates the page's stars, and it goes wherever it divides them most evenly. The other reading allows a new cut at every split. In a trial on a million stars, that filled the pages no better (70% against 69%) and made the directory about 80 times as large.
- **Who adjusts the cut points?** We take it that the file does, as stars come and go. A caller can read the cuts, but can't set them.
- **When are two stars the same?** We take it to be when their id, color and brightness are all equal. So a batch that's loaded twice adds nothing, and a second measurement of one id is a second record.
- **How large may the directory get for a very thin band?** On a diagonal line the two axes divide a page equally well, and we share the cuts between them, so the flat directory grows as the square of the number of pages. It takes about 1.7 GB for four million stars. Putting those cuts on one axis would keep it small, but a search on the other axis would then have to look at every page's bounds.
- **Is there a largest page?** We set none, so `GridFile.new` runs out of memory if one page doesn't fit. A limit would refuse such a capacity instead.

## Rules that must always hold
1. A star that I added is there until I remove it, and removing it removes nothing else.
2. A box search gives me every star in the box, each one once, and no others.
3. Every page serves one rectangle, and every point is served by exactly one page.
4. An exact lookup reads one page, unless more stars have those very coordinates than a page holds.
5. A split uses the available cut that divides the page's stars most evenly.
6. A star or a search that's refused changes nothing.

## Other rules
- Minus zero and zero are the same coordinate, but a star comes back with the one that it was stored with.
- A lookup or a removal with a NaN or an infinity finds nothing, and doesn't fail.
- A star that's exactly on a cut belongs to the side above it.
- If the best cuts on the two axes are equally even, the scale with fewer cuts is used, or color if they have as many.
- A removal that leaves a page at most a third full merges it, if each neighbor that would take over has room for all its stars with a quarter to spare, and hasn't overflowed. If not, it's tried again when one of those neighbors falls to a third full, so one removal can merge several pages.
- An empty page is merged whether or not its neighbors have room.
- No page is merged while more than 64 neighbors would take over, or while it has more than 4,096 cells of the directory and more than twice as many as they do. So a large file may have a few empty pages, but an emptied file has just one page.
- Freed pages are used again, but their memory is kept until the file is dropped.
