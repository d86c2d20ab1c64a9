# stargrid
This package indexes stars by color and brightness. You add each night's measurements, and then ask for all the stars in a box of those two scales.

It's a grid file. The file divides each scale at cuts that it chooses itself, and keeps the stars of each rectangle on a simulated disk page. A query reads few pages, even though most stars lie in a narrow band, and it tells you how many it read.

## Adding and finding stars
Add the package to a project with `stet add PATH/TO/stargrid astro/stargrid`, and run this program:

```stet
import astro/stargrid { GridFile, Range, Star }

fn main() {
  var file = GridFile.new()
  sirius = Star { id: 32349, color: 0.0, brightness: 1.42 }
  _ = file.insert(sirius)
  _ = file.insert(Star { id: 71683, color: 0.71, brightness: 4.38 })

  found = file.search(color: Range { low: 0.6, high: 0.8 }, brightness: Range { high: 5.0 })
  for star in found.stars { Console.print("star {star.id}") }  // star 71683
  Console.print("{found.pages_read} page read")                // 1 page read

  _ = file.remove(sirius)
  Console.print("{file.lookup(0.0, 1.42).stars.size} left there")  // 0 left there
}
```

Two stars are the same only if they have the same id, color and brightness, so you can store several measurements of one id. demo/main.stet is a longer example.

| Call | What it does |
|-|-|
| `GridFile.new(capacity)` | It makes an empty file whose pages hold `capacity` stars, or 163 by default. |
| `insert(star)` | It adds a star, or returns false if that's there already. It fails with `NotFinite` for a NaN or an infinity. |
| `remove(star)` | It removes a star, and returns whether it was there. |
| `lookup(color, brightness)` | It finds the stars at exactly this point. |
| `search(color, brightness)` | It finds the stars in two ranges, in no particular order. A range includes its ends, and whatever you leave out is open. It fails with `BadRange` if `low` is above `high`, or either is NaN. |
| `size`, `page_count()`, `cuts(axis)`, `update_reads` | These give the numbers of stars and pages, a scale's cuts, and how many pages have been read to change the file. |

## Recalibrating
`shift` adds an offset to the brightness of each star in a box, and returns how many stars that was. It rounds each sum to nine decimal places, so 0.1 shifted by 0.2 is found at 0.3.

```stet
import astro/stargrid { GridFile, Range, Star }

fn main() {
  var file = GridFile.new()
  _ = file.insert(Star { id: 1, color: 0.65, brightness: 4.83 })

  mean_error = 0.0213456
  count = file.shift(mean_error.round_to(2), color: Range { low: 0.5, high: 0.7 }) catch reason {
    Console.print("not shifted: {reason}")
    return
  }

  Console.print("{count} shifted")                               // 1 shifted
  Console.print("{file.lookup(0.65, 4.85).stars.size} at 4.85")  // 1 at 4.85
}
```

**Round your offset to as many places as your measurements have.** A shifted brightness takes on all of the offset's places, which can triple the size of a save. Stars in thousandths take about 8.4 bytes each after a shift by 0.021 or 0.0213, 11 after one by 0.021345, and 24 after one by 0.0213456.

A shift fails with a `BadShift` in these cases:
- `offset_not_finite` means that the offset is a NaN or an infinity.
- `bad_range(range)` means that a search would refuse the box.
- `too_far(star)` means that this star's brightness would no longer be finite.
- `collision(star)` means that this star would become the same as another. Remove one of the two, and shift again.

## Saving and opening
`save()` returns the file as bytes, and `GridFile.open(bytes)` returns a file that carries on as the original would. Opening fails with a `BadSave`, which is `not_a_star_file`, `newer_version` or `damaged`. A save is the same on every machine, and FORMAT.md gives its layout.

**Check the summary of a save from elsewhere before you open it.** Even a tiny save can describe a file that's too large for memory, and opening that ends the program. `stargrid.summary(bytes)` gives the file's size without building it. This job checks yesterday's save, adds a star and stores the result. Run `stet needs --fix` once, to let it edit that file.

```stet
import io
import astro/stargrid { GridFile, Star, Summary }

data TooLarge {}

// Allows about 4 GB. A save can give any numbers, so this doesn't multiply them as Ints.
fn fits_in_memory(summary: Summary) -> Bool {
  slots = F64(summary.page_count) * F64(summary.capacity)
  cells = F64(summary.color_cuts + 1) * F64(summary.brightness_cuts + 1)
  30.0 * slots + 7.0 * cells + 300.0 * F64(summary.page_count) + 100.0 * F64(summary.size) < 4e9
}

fn open_checked(bytes: [u8]) -> GridFile {
  if not fits_in_memory(stargrid.summary(bytes)) { fail TooLarge {} }
  GridFile.open(bytes)
}

// `io.update` replaces the save all at once, and leaves it as it was if anything fails.
fn main() {
  io.update("stars.grid", yesterday => {
    var file = if yesterday is some(bytes) { open_checked(bytes) } else { GridFile.new() }
    _ = file.insert(Star { id: 91262, color: 0.0, brightness: 0.58 })
    file.save()
  })
}
```

## Time and memory
bench/nights.stet builds a file of 3.6 million stars, which takes about 45 MB. There an update or a lookup takes under 0.2 µs, and a search that finds 640 stars takes 3 µs and reads 11 pages. The file saves in 0.1 s, opens in 0.4 s, and shifts in 1 s.

- **Short decimals take about a quarter of the memory of other floats.** So parse your measurements from text, or use `round_to`. Multiplying a whole number by 0.001 often gives a slightly different float.
- **A very thin band of stars needs a large directory.** A million stars on one diagonal line can need 100 MB for it, and four million can need 1.7 GB. A placeholder such as 99.99 for a missing coordinate makes such a line too. Larger pages reduce the cost.
- **Each page is given all its room at once,** so a capacity in the billions runs out of memory.
- **A save takes at most 24 bytes a star,** plus 128 for each page in use, plus 128. Opening it needs another 24 bytes a star for a while.
- **A shift takes at most a few times as long as removing all its stars and then adding them.** It needs about 60 bytes a star while it runs.

## What's proved
These hold for every sequence of calls and every capacity, whether the file was new or opened from any bytes at all. They say what a call has done once it returns or fails. Most of the claims are on the calls in stargrid.stet.

- **No star is lost.** An insertion adds just its star, and a removal takes just its own. Each returns whether it did, and `size` keeps count.
- **A search returns every stored star in its box once, bit for bit, and no others.** So does a lookup, for its point.
- **Every point is served by exactly one page, and each page serves one rectangle.** An overflow page serves none, and has only stars at one point. For a merge of pages, this rests on a check that's made each time, and panics if it fails.
- **A lookup reads one page,** unless more stars are at its point than a page holds. It then reads as few as can hold them.
- **A search reports the pages that it read.** It reads none twice, and none whose region is outside the box.
- **A split uses the most even cut.** An insertion splits a page exactly when it's full, unless all the stars are at one point. It uses the most even existing cut, or adds the most even new one if none of those separates the stars. No other page's region changes.
- **A shift moves each star in its box once, and no other star,** and returns their number. An offset of zero changes nothing, and returns 0. If a brightness and the offset are both between -1,000 and 1,000, the result is within 1.1 billionths of their sum. It's never minus zero.
- **An insertion, a search or a shift fails in just the cases given above, and then changes nothing.** An insertion or a removal that returns false only counts one read.
- **The search for neighbors to take over a sparse page looks at no more than 64.**
- **Saving changes nothing, and the stars written for one region read back the same.** Opening keeps every star that it reads, adds none, and gives the capacity and size that the summary does.
- **A good save is refused once it's cut short, added to or changed in one byte.** No bytes can make `summary` panic or run forever, nor the part of `open` that reads and checks them. Nothing is built until they pass.

## What's only tested
- **That a file you save will open again with the same stars is only tested.** So is that it carries on as the original would, that its bytes follow FORMAT.md, and that each kind of unsound save is refused.
- That the other calls never panic or run forever is only tested. Where an index, a sum or one of the file's own assumptions isn't proved, it's checked at run time. For example, `save` panics unless it wrote as many stars as the file has.
- Tests check which reason a refusal gives, that a shifted brightness is rounded to the nearest ninth place, and that larger sums are right.
- They check when pages merge, that unused pages and cuts are given up, which cut wins a tie, and that stars beside a crowd share pages.
- They check `page_count()`, the rest of `update_reads`, a summary's pages and cuts, and which pages a search skips.
- They check that decimals are packed, how large a save is, and that updates and shifts don't slow down at crowds or on small pages. The other times and sizes above were measured by hand.

The tests run a file beside a plain list, beside a plain grid file that shares its directory and its choice of split, and beside a copy that's reopened now and then. They also open saves from a separate writer.

## Working on the package
Start at stargrid.stet, which has every public call. Each source file begins by saying what it's for, and NOTES.md has the rules that a change has to keep. `stet prove --thorough` proves the claims, and `stet test --thorough --scripts` runs all the tests.

| Where | What belongs there |
|-|-|
| `.tests` files at the top | These tests need a private module. `NAME.tests` looks inside `NAME.stet`, and twins.tests compares a file with the plain one in plain.tests. |
| tests/ | These tests use only the public calls, and are grouped by topic. Any `.tests` file can import helpers.tests, skies.tests and foreign.tests from here. |
| test/ | These scripts are for checks that need millions of stars or a real clock. They share helpers.stet, and don't import one another. |
| proofs/ | These are the longer lemmas, and the proofs that `stet prove` has saved. |
| demo/, bench/ | These programs show the package in use, and time it. demo/sky.stet makes up realistic stars for them and for the tests. |
