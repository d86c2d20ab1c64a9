# Reviews

## 2027-01-09, after shifting was added (87bba44)
**No bug was found.**

### What was tried
- About 22,000 random runs of insertions, removals, searches and shifts, beside a plain list and a copy that was reopened after each shift. Capacities ran from 1 to 163, with minus zero, the smallest and largest floats, neighboring floats, the edges of the packed forms, and repeated and extreme ids. The two files always gave the same bytes, a refusal changed none, and each emptied file had one page.
- 240,000 shifted sums, of sizes from 1e-11 to 1e10, against exact fractions. All were rounded as NOTES.md says.
- Loading, reopening, shifting and emptying a million stars on 16 skies, shuffled and sorted on each axis: coarse and fine decimals, placeholders, rows, columns and thin bands. No step took a second. Capacities up to 65,536 were tried on smaller files.
- The nightly job with the same night twice, six runs at once, a link, and a save that was cut short, empty or doubled. No star was lost, and each bad save was refused.
- Each reason for refusing a shift, from another project that had added the package.

### For the owner to decide
None of these breaks a stated rule, and the slow ones need unlikely input.

1. **A tiny save can end the program that opens it.** An 82-byte save of an empty file with a capacity of 2^40 makes `GridFile.open` panic, which a `catch` doesn't handle. README.md warns of this, and the nightly job refuses that save by its summary. Should `open` take a limit, so that a caller can't forget?
2. **One pair of measurements can block a whole recalibration.** With (1, 0.5, 4.83) and (1, 0.5, 4.85), shifting brightnesses up to 4.84 by 0.02 is refused. A refusal names just one star, so a box with many such pairs takes a try for each. This is the first open question in NOTES.md.
3. **Removing and adding stars in turn at one crowded point is slow when their number is one above a multiple of the capacity.** A shift does that if it leaves their brightness as it was. Add ids from 0 up at the placeholder (1e30, 1e30), and shift everything by 0.02. At the default capacity, 1,000,006 stars take 6 s, as they do by hand, and 1,000,007 take 0.4 s. At a capacity of 4,000, 1,000,001 stars take 152 s, where removing them all and then adding them takes 3 s.
4. **With a capacity of 1, shifting a row takes quadratic time.** Add (i, i / 100,000, 5) for i from 0, and shift everything by 0.02. 20,000 stars take 3 s and 40,000 take 12 s, as they do by hand. 100,000 take 77 s, though they load in 0.1 s, and can all be removed and then added in 5 s. At the default capacity, a row of 8 million shifts in 1.2 s.

## 2027-01-09, a second look (2eff8d5)
**One bug was found.** It costs time, memory and page reads, and no star is lost.

### Bug: sorted stars that close in on a crowded point get a page and a cut each
**Input.** With the default capacity, add 164 stars at the placeholder (-99, -99), with ids 0 to 163. Then add n stars that have a color but no brightness, in descending order of color: (164 + i, (n - i) / 100,000, -99) for i from 0 to n - 1.

**The right answer** is about what 165 stars at the placeholder give: pages that are half full, loaded in well under a second. SPEC.md asks for low page reads where stars crowd, and the test "stars that close in on an overflowed point don't get a page each" asks for just this.

**What it did.** Each of the n stars got a page and a cut of its own. The reads below are for a search of colors 0.5 to 0.6.

| Stars after the crowd | Crowd | Time to load | Pages | Peak memory | Reads |
|-|-:|-:|-:|-:|-:|
| That row, with n = 100,000 | 164 | 4.2 s | 100,002 | 447 MB | 10,001 |
| | 165 | 0.005 s | 1,221 | 14 MB | 123 |
| That row, with n = 600,000 | 164 | **192 s** | 600,002 | 2.6 GB | 10,001 |
| | 165 | 0.03 s | 7,319 | 23 MB | 123 |
| A thin band: n = 60,000, with brightness (n - i) / 10,000 | 164 | 8.3 s | 60,002 | **3.0 GB** | 10,001 |
| | 165 | 0.004 s | 733 | 14 MB | 122 |
| A catalog of 4 million (below) | 164 | **73 s** | 399,452 | 1.9 GB | 29,548 |
| | 165 | 0.4 s | 60,367 | 357 MB | 4,612 |

- The catalog is demo/sky.stet's stars, with -99 for the brightness of one in ten. It's sorted by descending brightness and then descending color, with the missing ones first, as Postgres sorts nulls in a descending order.
- The thin band's file can be saved, in 2.7 MB, but the nightly job then refuses that save as `TooLarge`. It takes the one with a crowd of 165.
- It happened for each crowd that I tried whose size is one above a multiple of the capacity: 164 and 16,301, and 3 at a capacity of 2. A user can't choose that size, so about one crowd in 163 is open to it.
- It's the same for a column that descends in brightness, for a placeholder of 0, for a crowd that removals bring down to 164, and when the file is reopened between batches. It didn't happen for stars that close in from below, or that move away.

### What else was tried
- A reader and a writer in Python, made from FORMAT.md. Of its 15,000 saves, about 5,200 were unsound with a right checksum, and `open` refused just those. The rest had lopsided trees, mostly empty regions, cuts at the extreme floats and counts of reads at their limit. Each took 60 or more random calls, with the answers of a plain model and the bytes of a twin that was reopened after each.
- Four million stars on 11 skies in three orders, each shifted four times by up to 25, reopened and emptied. No step took 6 s.
- 3,000 nights that keep only the last 100, with and without drift, and 3,000 shifts of strips in one file. Pages and cuts leveled off.
- A million stars at one point, with negative ids and ids that differ only in their high bits.
- README.md's three samples in a released program that had added the package, and the nightly job with odd file names.

### For the owner to decide
1. **An offset with seven or more places triples a save.** A million of demo/sky.stet's stars, in thousandths, save as 8.3 MB, and still do after a shift by 0.02. After one by 0.0213456 or by 1/30 they take 24 MB. That's within the stated limit, and shifting back undoes it. But an offset is often a computed mean, the growth is what TICKET.md complains of, and "Recalibrating" in README.md says that decimals stay small in a save. Should it tell callers to round the offset?
