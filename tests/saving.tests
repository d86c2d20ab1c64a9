// Saves and opens files, through the package's public calls alone.

import stargrid { BadSave, GridFile, Star, Summary }
import ./foreign { Save, mended }

fn star(id: Int, color: F64, brightness: F64) -> Star { Star { id, color, brightness } }

fn file_of(capacity: Int, stars: [Star]) -> GridFile {
  var file = GridFile.new(capacity)
  for one in stars { expect file.insert(one) }
  file
}

fn nth(n: Int) -> Star { star(n, F64(n), F64(n)) }

fn four_stars() -> GridFile { file_of(2, [1, 2, 3, 4].map(nth)) }

test "a new file's save is small" {
  bytes = GridFile.new().save()
  expect bytes.size <= 256
  expect stargrid.summary(bytes)
    == Summary { capacity: 163, size: 0, page_count: 1, color_cuts: 0, brightness_cuts: 0 }
}

test "a summary has the file's numbers, and saving changes none of them" {
  file = four_stars()
  expect stargrid.summary(file.save())
    == Summary { capacity: 2, size: 4, page_count: 3, color_cuts: 1, brightness_cuts: 1 }
  expect file.size == 4 and file.update_reads == 4
}

test "a save is laid out as FORMAT.md says" {
  low = star(-1, 1.0, 1.0)
  middle = star(-2, 2.0, 2.0)
  pile = [-3, -4, -5].map(id => star(id, 3.0, 3.0))
  expected = Save {
    capacity: 2,
    stars: 5,
    pages: 4,
    update_reads: 5,
    color_cuts: [2.0],
    brightness_cuts: [3.0],
    outline: [
      :color_split(0),
      :region([low]),
      :brightness_split(0),
      :region([middle]),
      :region(pile),
    ],
  }

  expect file_of(2, [low, middle].list() + pile).save() == expected.bytes()
}

fn summary_refusal(bytes: [u8]) -> BadSave? {
  _ = stargrid.summary(bytes) catch reason { return reason }
  none
}

fn expect_refused(bytes: [u8], reason: BadSave) { expect summary_refusal(bytes) == reason }

test "a save that's cut short, added to or changed in one byte is refused" {
  bytes = four_stars().save()
  for size in 0..bytes.size {
    expect_refused(bytes[..size], if size < 8 { :not_a_star_file } else { :damaged })
  }

  expect_refused(bytes + [0], :damaged)
  for at in 0..bytes.size {
    var changed = copy bytes
    for _ in 1..256 {
      changed[at] = changed[at] +% 1
      expect_refused(changed, if at < 8 { :not_a_star_file } else { :damaged })
    }
  }
}

test "other text isn't a star file, and a higher version is newer" {
  expect_refused("id,color,brightness", :not_a_star_file)

  var bytes = four_stars().save()
  bytes[8] += 1
  expect_refused(mended(bytes), :newer_version)
}
