// Saves and opens files.

import codec
import random
import stargrid { BadSave, Found, GridFile, Range, Star, Summary }
import ./foreign { Save, mended, whole }
import ./helpers { between, file_of, ids, open_refusal, reopened, sorted_bits, star }
import ./skies { Sky }

fn nth(n: Int) -> Star { star(n, F64(n), F64(n)) }

fn four_stars() -> GridFile { file_of(2, [1, 2, 3, 4].map(nth)) }

test "a new file's save is small, and opens as a new file" {
  bytes = GridFile.new().save()
  file = GridFile.open(bytes)
  expect file.size == 0 and file.page_count() == 1 and file.update_reads == 0
  expect file.cuts(:color).is_empty() and file.cuts(:brightness).is_empty()
  expect bytes.size <= 256
  expect stargrid.summary(bytes)
    == Summary { capacity: 163, size: 0, page_count: 1, color_cuts: 0, brightness_cuts: 0 }
}

test "a summary has the file's numbers, and saving changes none of them" {
  file = four_stars()
  expect stargrid.summary(file.save())
    == Summary { capacity: 2, size: 4, page_count: 3, color_cuts: 1, brightness_cuts: 1 }
  expect file.size == 4 and file.update_reads == 4
}

test "an opened file carries on, and the original is left alone" {
  original = four_stars()
  var file = reopened(original)
  expect file.cuts(:color) == [2.0] and file.cuts(:brightness) == [3.0] and file.update_reads == 4
  expect not file.insert(nth(2)) and file.insert(nth(5))
  expect file.page_count() == 4 and file.cuts(:color) == [2.0, 4.0] and file.update_reads == 6
  expect ids(original.search()) == [1, 2, 3, 4]
}

test "an opened file merges its pages as the original would" {
  var original = four_stars(), file = reopened(original)
  for (n, pages) in [(4, 3), (3, 2), (2, 1), (1, 1)] {
    expect original.remove(nth(n)) and file.remove(nth(n))
    file = reopened(file)
    expect original.page_count() == pages and file.page_count() == pages
  }

  expect file.cuts(:color).is_empty() and file.cuts(:brightness).is_empty()
}

test "an overflowed point is opened with its chain" {
  crowd = [1, 2, 3, 4, 5].map(id => star(id, 0.5, 9.0))
  var file = reopened(file_of(2, crowd))
  expect file.lookup(0.5, 9.0).stars.size == 5 and file.lookup(0.5, 9.0).pages_read == 3
  expect not file.insert(crowd[0]) and file.remove(crowd[0])
  expect ids(file.lookup(0.5, 9.0)) == [2, 3, 4, 5] and file.lookup(0.5, 9.0).pages_read == 2
}

const odd_stars: List<Star> = [
  star(Int.min_value(), -0.0, 5e-324),
  star(Int.max_value(), 0.30000000000000004, F64.max_value()),
  star(7, 0.65, 4.83),
  star(7, 0.66, 4.81),
]

test "stars come back bit for bit" {
  file = reopened(file_of(each(1, 2, 163), odd_stars))
  expect sorted_bits(file.search().stars) == sorted_bits(odd_stars)
}

fn expect_alike(original: GridFile, file: GridFile) {
  expect file.size == original.size and file.page_count() == original.page_count()
  expect file.update_reads == original.update_reads
  for axis in stargrid.Axis.all {
    expect file.cuts(axis).map(at => at.bits()) == original.cuts(axis).map(at => at.bits())
  }
}

fn expect_no_worse(original: Found, found: Found) {
  expect sorted_bits(found.stars) == sorted_bits(original.stars)
    and found.pages_read <= original.pages_read
}

// Whole numbers are packed, in memory and in a save, and thirds aren't. Zeros get either sign.
fn scaled(value: F64, divisor: F64, edit rng: random.Rng) -> F64 {
  if value == 0.0 and rng.chance(0.1) { -0.0 } else { value / divisor }
}

test "a file that's reopened now and then keeps step with one that never is" (seed: u32, sky: Sky) {
  var rng = random.new(seed), stars = List<Star>()
  capacity = [1, 2, 3, 4, 8, 12, 30][rng.below(7)]
  divisor = [1.0, 1000.0, 3.0][rng.below(3)]
  var original = GridFile.new(capacity), file = GridFile.new(capacity)
  for step in 0..600 {
    drawn = sky.star(step, edit rng)
    fresh = Star {
      id: if rng.chance(0.8) { step } else { rng.below(40) - 2 },
      color: scaled(drawn.color, divisor, edit rng),
      brightness: scaled(drawn.brightness, divisor, edit rng),
    }

    stored = rng.choice(stars) else fresh
    if rng.chance(if step % 300 < 170 { 0.9 } else { 0.1 }) {
      target = if rng.chance(0.9) { fresh } else { stored }
      is_new = original.insert(target)
      expect file.insert(target) == is_new
      if is_new { stars.push(target) }
    } else {
      target = if rng.chance(0.9) { stored } else { fresh }
      expect file.remove(target) == original.remove(target)
      stars.retain(other => other != target)
    }

    if rng.chance(0.05) {
      bytes = file.save()
      expect bytes == original.save()
        and bytes.size <= 24 * file.size + 128 * file.page_count() + 128
      file = GridFile.open(bytes)
      expect file.save() == bytes and sorted_bits(file.search().stars) == sorted_bits(stars)
    }

    expect_alike(original, file)
    if step % 4 == 0 {
      Star { color, brightness, .. } = stored
      (colors, brightnesses) = (between(color, fresh.color), between(brightness, fresh.brightness))
      expect_no_worse(original.lookup(color, brightness), file.lookup(color, brightness))
      expect_no_worse(original.search(colors, brightnesses), file.search(colors, brightnesses))
    }
  }
}

// Removals leave a page's bounds wide, and opening makes them tight again.
test "a shift counts the same reads in an opened file, though a search may read fewer" {
  var original = file_of(163, [nth(1), nth(9)])
  expect original.remove(nth(9))
  var file = reopened(original)
  colors = between(8.0, 9.0)
  expect original.search(colors).pages_read == 1 and file.search(colors).pages_read == 0

  expect original.shift(1.0, colors) == 0 and file.shift(1.0, colors) == 0
  expect file.update_reads == 4 and file.save() == original.save()
}

test "an opened file keeps step with the original through shifts" (seed: u32, sky: Sky) {
  var rng = random.new(seed), original = GridFile.new([1, 2, 3, 8, 30][rng.below(5)])
  for id in 0..150 { expect original.insert(sky.star(id, edit rng)) }

  for step in 0..20 {
    var file = reopened(original)
    (a, b) = (sky.star(step, edit rng), sky.star(step * 7, edit rng))
    (colors, brightnesses) = (between(a.color, b.color), between(a.brightness, b.brightness))
    offset = [1.0, -2.0, 0.02, -50.0][rng.below(4)]
    expect file.shift(offset, colors, brightnesses) == original.shift(offset, colors, brightnesses)
    expect file.save() == original.save()
  }
}

test "a save is laid out as FORMAT.md says" {
  low = star(-1, 1.0, 1.0)
  middle = star(-2, 2.0, 2.0)
  crowd = [-3, -4, -5].map(id => star(id, 3.0, 3.0))
  expected = Save {
    capacity: 2,
    stars: 5,
    pages: 4,
    update_reads: 5,
    color_cuts: [2.0],
    brightness_cuts: [3.0],
    outline: [
      :color_split(0),
      :region([low]),
      :brightness_split(0),
      :region([middle]),
      :region(crowd),
    ],
  }

  expect file_of(2, [low, middle].list() + crowd).save() == expected.bytes()
}

// These bytes were worked out from FORMAT.md. Every later version has to open them.
test "FORMAT.md's example, of version 1, is written and opened" {
  example = [
    "5354415247524944 01000000 9f00000000000000",
    "0200000000000000 0300000000000000 0200000000000000",
    "0100000000000000 0000000000000000 0300000000000000",
    "000000000000e83f",
    "01 0000000000000000",
    "00 0100000000000000 00 ffffffffffffffff 000000000000e03f 0000000000000040",
    "00 0200000000000000 01 024b000000 026effffff 0200000000007502 0300000019000000",
    "7fed6191",
  ]

  bytes = codec.from_hex(example.join("").replace(" ", "")) else panic("it's hex")
  stars = [star(-1, 0.5, 2.0), star(2, 0.75, 4.83), star(3, 1.0, -1.46)]
  expect sorted_bits(GridFile.open(bytes).search().stars) == sorted_bits(stars)
  expect_alike(file_of(2, stars), GridFile.open(bytes))
  expect file_of(2, stars).save() == bytes
}

fn summary_refusal(bytes: [u8]) -> BadSave? {
  _ = stargrid.summary(bytes) catch reason { return reason }
  none
}

fn expect_refused(bytes: [u8], reason: BadSave) {
  expect summary_refusal(bytes) == reason and open_refusal(bytes) == reason
}

test "a save that's cut short, added to or changed in one byte is refused" {
  bytes = four_stars().save()
  for size in 0..bytes.size {
    expect_refused(bytes[..size], if size < 8 { :not_a_star_file } else { :damaged })
  }

  expect_refused(bytes + [0], :damaged)
  for at in 0..bytes.size {
    var changed = copy bytes
    for _ in 1..256 {
      changed[at] = changed[at] +% 1
      expect_refused(changed, if at < 8 { :not_a_star_file } else { :damaged })
    }
  }
}

test "other text isn't a star file, a higher version is newer, and version 0 is damaged" {
  expect_refused("id,color,brightness", :not_a_star_file)

  var bytes = four_stars().save()
  bytes[8] = 2
  expect_refused(mended(bytes), :newer_version)
  bytes[8] = 0
  expect_refused(mended(bytes), :damaged)
}

// Returns the save of four stars, with one number of its header changed and its checksum right.
fn with_number(offset: Int, number: u64) -> List<u8> {
  var bytes = four_stars().save()
  bytes.store_le64(offset, number)
  mended(bytes)
}

test "a summary judges only its own five numbers, and only by their ranges" {
  (capacity_at, stars_at, pages_at, reads_at) = (20, 28, 36, 60)
  too_many: u64 = (1 << 56) + 1
  for (bytes, size) in [(with_number(stars_at, 5), 5), (with_number(reads_at, too_many), 4)] {
    expect stargrid.summary(bytes)
      == Summary { capacity: 2, size, page_count: 3, color_cuts: 1, brightness_cuts: 1 }
    expect open_refusal(bytes) == :damaged
  }

  expect_refused(with_number(capacity_at, 0), :damaged)
  expect_refused(with_number(pages_at, too_many), :damaged)
}

test "a save that's been tampered with is damaged, though its checksum is right" {
  var bytes = file_of(163, odd_stars).save()
  third = bytes.find_bytes(whole(odd_stars[2])) else panic("these stars are saved whole")
  match each(0..4) {
    0 => bytes.store_le64(third + 8, F64.nan().bits())
    1 => bytes[third..][..24].copy_from(whole(odd_stars[3]))
    2 => bytes.store_le64(20, 0)
    else => bytes.store_le64(28, each(u64.max_value(), u64(1 << 56)))
  }

  expect open_refusal(mended(bytes)) == :damaged
}
