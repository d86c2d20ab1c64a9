# Reviews

## 2027-01-09, after shifting was added (87bba44)
**No bug was found.**

### What was tried
- About 22,000 random runs of insertions, removals, searches and shifts, beside a plain list and a copy that was reopened after each shift. Capacities ran from 1 to 163, with minus zero, the smallest and largest floats, neighboring floats, the edges of the packed forms, and repeated and extreme ids. The two files always gave the same bytes, a refusal changed none, and each emptied file had one page.
- 240,000 shifted sums, of sizes from 1e-11 to 1e10, against exact fractions. All were rounded as NOTES.md says.
- Loading, reopening, shifting and emptying a million stars on 16 skies, shuffled and sorted on each axis: coarse and fine decimals, placeholders, rows, columns and thin bands. No step took a second. Capacities up to 65,536 were tried on smaller files.
- The nightly job with the same night twice, six runs at once, a link, and a save that was cut short, empty or doubled. No star was lost, and each bad save was refused.
- Each reason for refusing a shift, from another project that had added the package.

### For the owner to decide
None of these breaks a stated rule, and the slow ones need unlikely input.

1. **A tiny save can end the program that opens it.** An 82-byte save of an empty file with a capacity of 2^40 makes `GridFile.open` panic, which a `catch` doesn't handle. README.md warns of this, and the nightly job refuses that save by its summary. Should `open` take a limit, so that a caller can't forget?
2. **One pair of measurements can block a whole recalibration.** With (1, 0.5, 4.83) and (1, 0.5, 4.85), shifting brightnesses up to 4.84 by 0.02 is refused. A refusal names just one star, so a box with many such pairs takes a try for each. This is the first open question in NOTES.md.
3. **Removing and adding stars in turn at one crowded point is slow when their number is one above a multiple of the capacity.** A shift does that if it leaves their brightness as it was. Add ids from 0 up at the placeholder (1e30, 1e30), and shift everything by 0.02. At the default capacity, 1,000,006 stars take 6 s, as they do by hand, and 1,000,007 take 0.4 s. At a capacity of 4,000, 1,000,001 stars take 152 s, where removing them all and then adding them takes 3 s.
4. **With a capacity of 1, shifting a row takes quadratic time.** Add (i, i / 100,000, 5) for i from 0, and shift everything by 0.02. 20,000 stars take 3 s and 40,000 take 12 s, as they do by hand. 100,000 take 77 s, though they load in 0.1 s, and can all be removed and then added in 5 s. At the default capacity, a row of 8 million shifts in 1.2 s.
