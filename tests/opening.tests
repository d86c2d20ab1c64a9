// Opens saves from another program, whose checksums are right.

import stargrid { GridFile }
import ./foreign { Entry, Save, mended }
import ./helpers { open_refusal, reopened, star }

// Three regions: below color 0, and above that on each side of brightness 5.
fn sample() -> Save {
  Save {
    capacity: 2,
    stars: 6,
    pages: 4,
    color_cuts: [0.0],
    brightness_cuts: [5.0],
    outline: [
      :color_split(0),
      :region([star(1, -1.0, 9.0)]),
      :brightness_split(0),
      :region([star(1, 0.0, 1.0), star(2, 1.0, 1.0)]),
      :region([star(3, 0.0, 5.0), star(4, -0.0, 5.0), star(5, 0.0, 5.0)]),
    ],
  }
}

fn sample_with(at: Int, entry: Entry) -> Save {
  var save = sample()
  save.outline[at] = entry
  save
}

test "another program's save opens" {
  file = GridFile.open(sample().bytes())
  expect file.size == 6 and file.page_count() == 4 and file.lookup(0.0, 5.0).pages_read == 2
}

fn unsound_saves() -> List<Save> {
  (sound, outline) = (sample(), sample().outline)
  empty = Entry.region([])
  [
    // The header is wrong.
    Save { ..sound, stars: 5 },
    Save { ..sound, stars: 7 },
    Save { ..sound, pages: 3 },
    Save { ..sound, pages: 5 },
    Save { ..sound, update_reads: (1 << 56) + 1 },

    // A file with no stars has more than one page.
    Save {
      ..sound,
      stars: 0,
      pages: 2,
      brightness_cuts: [],
      outline: [:color_split(0), empty, empty],
    },

    // A scale has a cut that's unused, repeated, out of order or not finite.
    Save { ..sound, color_cuts: [0.0, 1.0] },
    Save {
      ..sound,
      pages: 5,
      brightness_cuts: each([5.0, 5.0], [5.0, 4.0]),
      outline: outline[..1] + [:brightness_split(1), empty] + outline[1..],
    },
    Save { ..sound, brightness_cuts: [each(F64.nan(), F64.infinity(), -F64.infinity())] },

    // The outline isn't one tree.
    Save { ..sound, stars: 0, pages: 0, color_cuts: [], brightness_cuts: [], outline: [] },
    Save { ..sound, stars: 3, pages: 2, outline: outline[..4] },
    Save { ..sound, pages: 5, outline: outline + [empty] },
    Save { ..sound, outline: outline + [:raw([0])] },
    sample_with(0, :raw([3, 0, 0, 0, 0, 0, 0, 0, 0])),
    sample_with(0, :color_split(1)),
    sample_with(0, :color_split(u64.max_value())),

    // A split is at its region's edge.
    Save { ..sound, pages: 5, outline: outline[..2] + [:color_split(0), empty] + outline[2..] },

    // A star is outside its region, or isn't finite.
    sample_with(1, :region([star(1, -0.0, 9.0)])),
    sample_with(1, :region([star(1, -F64.infinity(), 9.0)])),
    sample_with(1, :region([star(1, -1.0, F64.nan())])),
    sample_with(3, :region([star(1, 0.0, 1.0), star(2, 1.0, 5.0)])),
    sample_with(3, :region([star(1, 0.0, 1.0), star(2, -5e-324, 1.0)])),

    // A star is there twice, on one page or on two of a chain.
    sample_with(3, :region([star(1, 0.0, 1.0), star(1, -0.0, 1.0)])),
    sample_with(4, :region([star(3, 0.0, 5.0), star(4, 0.0, 5.0), star(3, 0.0, 5.0)])),

    // A chain's stars aren't at one point.
    sample_with(4, :region([star(3, 0.0, 5.0), star(4, 0.0, 5.0), star(5, 0.0, 6.0)])),

    // A region has an unknown form, too many places, or far fewer stars than it says.
    Save { ..sample_with(1, :raw([u8(0); 9] + [1, 10] + [u8(0); 9])), stars: 5 },
    Save { ..sample_with(1, :raw([0, 0, 0, 0, 0, 0, 0, 0, 0, 9])), stars: 5 },
    sample_with(1, :raw([0, 0, 0, 0, 0, 0, 0, 0, 1, 0])),
  ]
}

test "a save that describes no sound file is damaged" {
  for save in unsound_saves() { expect open_refusal(save.bytes()) == :damaged }
}

test "a save that ends early is damaged, even with its length and checksum mended" {
  bytes = sample().bytes()
  for size in 24..bytes.size { expect open_refusal(mended(bytes[..size])) == :damaged }
}

test "a save that's too large for memory has a summary, and is refused if it's unsound" {
  huge = Save { ..sample(), capacity: 1 << 56, pages: 3 }
  expect stargrid.summary(huge.bytes()).capacity == 1 << 56

  var spoiled = huge
  spoiled.outline[4] = :region([star(3, 0.0, 5.0), star(4, 0.0, 5.0), star(4, 0.0, 5.0)])
  expect open_refusal(spoiled.bytes()) == :damaged
}

// The one star's page has too many heirs to be merged, and no removal ever visits them.
test "an opened file has one page when it's emptied, however many were empty before" {
  only = star(1, 0.0, -1.0)
  columns = List.filled_by(100, i => [Entry.color_split(u64(i)), :region([])].list()).flatten()
  save = Save {
    capacity: each(u64(1), 163),
    stars: 1,
    pages: 102,
    color_cuts: List.filled_by(100, i => F64(i)),
    brightness_cuts: [0.0],
    outline: [Entry.brightness_split(0), :region([only])] + columns + [:region([])],
  }

  var file = GridFile.open(save.bytes())
  expect file.remove(only) and file.page_count() == 1
  expect file.cuts(:color).is_empty() and file.cuts(:brightness).is_empty()
}

test "a count of update reads stops at its limit, and the file can still be saved and opened" {
  var file = GridFile.open(Save { ..sample(), update_reads: (1 << 56) - 1 }.bytes())
  expect file.insert(star(6, 2.0, 1.0)) and file.update_reads == 1 << 56
  expect file.insert(star(7, 3.0, 1.0)) and not file.insert(star(7, 3.0, 1.0))
  for one in file.search().stars { expect file.remove(one) }
  expect reopened(file).update_reads == 1 << 56
}

test "a shift's reads stop at that limit too" {
  var file = GridFile.open(Save { ..sample(), update_reads: (1 << 56) - each(0, 1, 7) }.bytes())
  expect file.shift(0.5) == file.size and reopened(file).update_reads == 1 << 56
}
