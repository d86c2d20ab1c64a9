# stargrid
A grid file that indexes stars by color and brightness. Add each night's measurements, and then ask for all the stars in a box of those two scales. The stars are kept on simulated disk pages, and every query says how many pages it read.

Add it to a project with `stet add PATH/TO/stargrid astro/stargrid`, and then:

```stet
import astro/stargrid { GridFile, Range, Star }

fn main() {
  var file = GridFile.new()
  sirius = Star { id: 32349, color: 0.0, brightness: 1.42 }
  _ = file.insert(sirius)
  _ = file.insert(Star { id: 71683, color: 0.71, brightness: 4.38 })

  found = file.search(color: Range { low: 0.6, high: 0.8 }, brightness: Range { high: 5.0 })
  for star in found.stars { Console.print("star {star.id}") }  // star 71683
  Console.print("{found.pages_read} page read")                // 1 page read

  _ = file.remove(sirius)
  Console.print("{file.lookup(0.0, 1.42).stars.size} left there")  // 0 left there
}
```

| Call | What it does |
|-|-|
| `GridFile.new(capacity)` | Makes an empty file. A page holds `capacity` stars, and the default of 163 whole stars fills 4 KiB. Each page is given all its room at once, so a capacity in the billions runs out of memory. |
| `insert(star)` | Adds a star, or returns false if one with the same id, color and brightness is there. It fails with `NotFinite` for a NaN or an infinity. |
| `remove(star)` | Removes the star that has this id, color and brightness, and returns whether there was one. |
| `lookup(color, brightness)` | Finds the stars at exactly this point. It reads one page, unless more stars are there than a page holds. |
| `search(color, brightness)` | Finds the stars in two ranges, in no particular order. A range includes its ends, and an end or a range that you leave out is open. It fails with `BadRange` if `low` is above `high`, or either is NaN. |
| `shift(offset, color, brightness)` | Adds `offset` to the brightness of each star in a box, given as for a search, and returns how many stars that was. It fails with a `BadShift`, and then changes nothing. See "Recalibrating". |
| `size`, `page_count()`, `cuts(axis)`, `update_reads` | The number of stars and of pages, a scale's cut points, and the pages that insertions, removals and shifts have read. |
| `save()` | Returns the file as bytes, for you to store, and changes nothing. |
| `GridFile.open(bytes)` | Returns the file that was saved, which carries on as the original would. It fails with a `BadSave`, which is `not_a_star_file`, `newer_version` or `damaged`, and can be shown. |
| `stargrid.summary(bytes)` | Returns a save's `capacity`, `size`, `page_count`, `color_cuts` and `brightness_cuts`, without building the file. It fails as `open` does, but doesn't judge whether the file is sound. |

demo/main.stet follows a month at an observatory. Build it with `stet build demo/main.stet -o tmp/demo`, and run `tmp/demo`.

## Recalibrating
```stet
count = file.shift(0.02, color: Range { low: 0.5, high: 0.7 }) catch reason {
  Console.print("not shifted: {reason}")
  return
}
```

Each star that's in the box when you call is shifted once, and keeps its id and color. Its sum is rounded to nine decimal places, so 0.1 shifted by 0.2 is found at 0.3. A sum that's about halfway may go either way, and one that rounds to zero is plain zero. An offset of zero shifts nothing, and returns 0.

**Round your offset to as many places as your measurements have,** as in `file.shift(mean.round_to(3))`. A shifted brightness takes on all the offset's places, up to nine, and a region is small in a save only while its stars lie within 65,535 steps of their last place. A million stars in thousandths take about 8.4 bytes each after a shift by 0.021 or 0.0213, 11 after one by 0.021345, and 24 after one by 0.0213456 or by 1/30.

| `BadShift` | Why the shift was refused |
|-|-|
| `offset_not_finite` | The offset is a NaN or an infinity. |
| `bad_range(range)` | A search would fail with this `BadRange`. |
| `too_far(star)` | This star's brightness would no longer be finite. |
| `collision(star)` | This star would end up with the same id, color and brightness as another, so one would be lost. Remove one of the two, and shift again. |

## From one night to the next
This job opens yesterday's save from disk, adds a night and stores the result. demo/nightly.stet has it with a `main`.

```stet
import io
import astro/stargrid { GridFile, Star, Summary }

data TooLarge {}

// Allows about 4 GB. A save can give any numbers, so this doesn't multiply them as Ints.
fn fits_in_memory(summary: Summary) -> Bool {
  slots = F64(summary.page_count) * F64(summary.capacity)
  cells = F64(summary.color_cuts + 1) * F64(summary.brightness_cuts + 1)
  30.0 * slots + 7.0 * cells + 300.0 * F64(summary.page_count) + 100.0 * F64(summary.size) < 4e9
}

fn open_checked(bytes: [u8]) -> GridFile {
  if not fits_in_memory(stargrid.summary(bytes)) { fail TooLarge {} }
  GridFile.open(bytes)
}

// `io.update` replaces the save all at once, and leaves it as it was if anything fails.
fn add_night(path: Path, stars: [Star]) {
  io.update(path, yesterday => {
    var file = if yesterday is some(bytes) { open_checked(bytes) } else { GridFile.new() }
    for star in stars { _ = file.insert(star) }
    file.save()
  })
}
```

**A sound file can be too large for memory,** even if its save is tiny, and opening it then ends the program. Each page is given room for its whole capacity, and the directory has a cell for each pair of intervals on the two scales. So look at the summary of a save from elsewhere first, as this job does. Bytes that describe no sound file are refused before any of that is built, using memory in proportion to their own size.

A save takes at most 24 bytes a star, plus 128 for each page in use, plus 128. The stars of a region take 8 bytes each if their ids are from 0 to 2^32 - 1, and on each axis they're decimals of up to nine digits that lie within 65,535 steps of their last place. The bytes are the same on every machine, and later versions will open them. FORMAT.md has the layout, for other programs to read or write.

## How it works
- Each scale is divided at cut points, and a flat directory gives the page for each cell of that grid (grid.stet). A page serves a rectangle of one or more cells (directory.stet). A table of buckets says which cuts a value lies between (ruler.stet).
- A page that overfills is split at the existing cut, on either axis, that divides its stars most evenly. If none separates them, the most even new cut is added (split.stet).
- Stars at one point can't be split, so they continue on overflow pages (adding.stet). The page that serves them stays full, and only the newest has room, so such a crowd is split from its neighbors in the same way whatever its size. A sparse page is merged into its neighbors when they have room, unless that would take too much work, and a cut that no page needs is dropped (removing.stet).
- The directory, each page's count and bounds, and an index of each crowd's stars (crowds.stet) are in memory, and aren't counted as reads. A search skips a page whose bounds miss its box (disk.stet). Bounds don't shrink as stars are removed, so it may still read a page for a star that's gone.
- A page is packed into 6 bytes a star if that loses nothing: its ids are from 0 to 2^32 - 1, and on each axis its stars are decimals of up to nine digits that lie within 240 steps of their last place (frame.stet). Any other page takes 26 bytes a star, and isn't tried again until it's split or takes in a neighbor's stars. A page that continues on an overflow page is never packed, and stays plain when its crowd shrinks. Nor is any packed if the capacity is over 65,535. The answers and the reads are the same either way.
- A star whose id is the highest so far can't be a duplicate, so it's added without searching its page.
- A shift finds its stars, checks that each has a place to go, and only then removes and adds them one by one (shifting.stet, rounding.stet). If that keeps dropping or adding cuts, it removes all the rest before it adds any.
- A save has the tree of splits (outline.stet) and each region's stars in order (records.stet), but no cells, bounds or page numbers. Opening checks the envelope (envelope.stet), reads the contents (layout.stet), judges them (snapshot.stet) and only then builds the file (opening.stet).

## Speed
bench/nights.stet runs 200 nights at an observatory, with colors and brightnesses given to thousandths and nine tenths of the stars in a narrow band. It ends with 3.6 million stars on 32,121 pages, which take about 45 MB. The calls below took 1.4 s in all on a shared machine, much of it in waiting for memory.

| Operation | Calls | Time | Pages read | Stars found |
|-|-:|-:|-:|-:|
| Insert a star | 4,000,000 | 0.08 µs | 1.0 | |
| Remove a star | 400,000 | 0.18 µs | 1.0 | |
| Look up a point | 2,000,000 | 0.19 µs | 1.0 | 2 |
| Search 0.01 of color by 0.05 of brightness | 60,000 | 2.8 µs | 11 | 640 |
| Search 0.05 by 0.5 | 4,000 | 85 µs | 275 | 27,000 |
| Search 0.002 of color alone | 2,000 | 32 µs | 118 | 3,500 |
| Search 0.01 of brightness alone | 2,000 | 38 µs | 99 | 2,500 |

Such a file saves in 0.1 s, as 30 MB or 8.3 bytes a star, and opens in 0.4 s (test/saves.stet). While it's being opened, each star takes another 24 bytes.

Shifting all its stars takes 1 s, and about 60 bytes a star while it runs. A box of 70 stars takes 17 µs. On the skies and at the capacities that were tried, a shift took under three times as long as removing all its stars and then adding them (test/reloading.stet).

An update at a crowd takes about 0.1 µs, whatever the crowd's size and the capacity (test/crowds.stet). With thousands of crowds it takes a few times that, in waiting for memory.

bench/main.stet times other skies, most of which can't be packed and so take four times the memory. To get packed pages, parse your measurements from decimal text or use `round_to`. Multiplying a whole number by 0.001 often gives a slightly different float.

As in any grid file, a thinner band needs a larger directory. At worst it grows as the square of the number of pages: a million stars on one diagonal line, added in order, need about 100 MB for it, and four million about 1.7 GB. A placeholder such as 99.99 for a missing color or brightness makes such a line too. Larger pages reduce that.

## What's proved
These hold for every sequence of calls and every capacity, on packed and plain pages alike, and whether the file was new or opened from any bytes at all. They say what a call has done once it returns or is refused. That it won't panic or run forever instead is only tested, except where a rule says so. The claims are on the calls in stargrid.stet, and on the type in directory.stet.

- **No star is lost.** An insertion adds just its star, unless an equal one is there, and a removal takes just the star that equals its own. Each returns whether it did, and `size` keeps count. Splits, merges and overflow pages change nothing about which stars the file has.
- **A search returns every stored star in its box once, and no others.** So does a lookup, for its point. Each star comes back bit for bit as it was stored.
- **Every point is served by exactly one page, and each page serves one rectangle.** An overflow page serves none, and has only stars at one point. For a merge, this rests on a check that's made each time: the program panics unless the neighbors that take over a page line its edge exactly.
- **A lookup reads one page,** unless more stars are at its point than a page holds. It then reads as few as can hold them.
- **A search's `pages_read` is the number of pages that it read.** It reads each page that has a match, none twice, and none whose region is outside the box.
- **A split uses the most even cut.** An insertion splits a page exactly when the page is full, as one that has overflowed always is, unless its stars and the new one are all at one point. It uses the existing cut that divides those stars most evenly. If none separates them, it adds the most even of all possible cuts. One side of that cut goes to a new page, no other point changes pages, and no other cut is added.
- **A shift moves each star in its box once, and no other star.** Each keeps its id and color, `size` stays the same, and the call returns how many were in the box. An offset of zero changes nothing, and returns 0.
- **A shifted brightness is within 1.1 billionths of the old one plus the offset,** if both are between -1,000 and 1,000. It's never minus zero. That larger sums are right, and that a sum is rounded to the nearest ninth place, are only tested.
- **A shift that's refused changes nothing,** not even the count of reads. It's refused exactly when its offset isn't finite, a search would refuse its box, or it would leave a brightness that isn't finite or two records the same.
- **Other refusals change nothing.** An insertion fails exactly when a coordinate isn't finite, and a search exactly when a range is backward or has a NaN. An insertion or a removal that returns false changes only the count of reads.
- **Before a merge, the search for neighbors to take over the page looks at no more than 64,** however large the file is.

**That a file you save will open again with the same stars is only tested.** These parts of saving and opening are proved:
- **Saving changes nothing,** since the compiler doesn't let `save` edit the file.
- **The stars written for one region read back the same,** bit for bit and in order (records.stet).
- **Opening keeps every star that it reads from a save, and adds none.** The file has the capacity and the number of stars that the save's summary gives.
- **A good save is refused once it's cut short, added to or changed in one byte,** by both `open` and `summary` (envelope.stet).
- **No bytes can make `summary` panic or run forever, nor the part of `open` that reads and checks them.** The file is built only after that check. Building it can still end the program, if it's too large for memory (see "From one night to the next").

**Also checked at run time,** with a panic if the check fails:
- That a split's cut crosses its page, that an indexed star is on its page, and that the stars written to a page fit on it.
- On each save, that as many stars were written as the file has.
- Indexes and arithmetic, where they aren't proved.

**Only tested:**
- That pages are packed when they can be, that a search skips a page whose bounds miss its box, and that `page_count()` and `update_reads` are right.
- Which reason a refused shift gives, that rounding never makes a finite sum infinite, and that a shift counts the same reads in a reopened file.
- When a sparse page is merged, that unused cuts and pages are given up, and which cut wins a tie.
- That stars which close in on a crowd share pages, that updates take about as long at crowds of nearby sizes, and how long a shift takes.
- That a thinned file's pages aren't left nearly empty, and that emptying a file takes at most quadratic work in the directory.
- That a reopened file has the same cuts, pages and count of reads, carries on as the original would, and saves as the same bytes.
- That a save is as small as promised and follows FORMAT.md, that each kind of unsound save is refused and with which reason, and that a summary has the right numbers of pages and cuts.

The tests run a file beside a plain list, and audit its cells and pages. twins.tests also compares its answers, reads and cuts with those of a plain grid file (plain.tests), which shares the directory and the choice of split. test/million.stet checks answers and reads for a million stars. tests/saving.tests runs a file that's reopened now and then beside one that never is, and tests/opening.tests opens sound and unsound saves from a separate writer. test/saves.stet reopens the largest files, and test/shifts.stet shifts them. tests/crowds.tests and test/crowds.stet compare crowds of nearby sizes. Shifts are compared with the plain list, but not with the plain grid file.
