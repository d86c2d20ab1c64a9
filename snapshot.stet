// What a save describes, as plain values, and whether that's a sound file.
//
// A few bytes can describe a file that's too large for memory. So soundness is judged here, before
// anything is built, in time and memory that depend on neither the capacity nor the number of
// cells.

import ./disk { Capacity }
import ./grid { Region, Span }
import ./plane { Cut, PerAxis, Star, bits_of }

// What a save says that it holds. `size` is the number of stars.
pub data Summary {
  capacity: Capacity,
  size: Size,
  page_count: Size,
  color_cuts: Size,
  brightness_cuts: Size,
}

// An outline lists each split, then its low side, and then its high side.
pub type Entry = split(Cut) | region(List<Star>)

pub data Snapshot {
  summary: Summary,
  update_reads: Size,
  cuts: PerAxis<List<F64>>,
  outline: List<Entry>,
}

pub fn Snapshot.is_sound(self) -> Bool {
  is_scale(@cuts.color)
    and is_scale(@cuts.brightness)
    and (@summary.size > 0 or @summary.page_count == 1)
    and @has_its_numbers()
    and @uses_every_cut()
    and @divides_the_plane()
}

fn is_scale(cuts: [F64]) -> Bool {
  for i, at in cuts {
    if not at.is_finite() or (i > 0 and cuts[i - 1] >= at) { return false }
  }

  true
}

fn Snapshot.has_its_numbers(self) -> Bool {
  var stars_left: Size = @summary.size, pages_left: Size = @summary.page_count
  for entry in @outline {
    :region(stars) = entry else continue
    pages = max(stars.size.ceil_div(@summary.capacity), 1)
    stars_left = Size.of(stars_left - stars.size) else return false
    pages_left = Size.of(pages_left - pages) else return false
  }

  stars_left == 0 and pages_left == 0
}

// A cut is dropped when its last split goes, so one that had none would stay for good.
fn Snapshot.uses_every_cut(self) -> Bool {
  var used = Set<(plane.Axis, u64)>()
  for entry in @outline {
    if entry is :split(cut) { used.add((cut.axis, cut.at.bits())) }
  }

  used.size == @cuts.color.size + @cuts.brightness.size
}

// Whether the outline is one whole tree, each split crosses its region, and each region can have
// its stars.
fn Snapshot.divides_the_plane(self) -> Bool {
  var waiting: List<Region> = [Region { color: Span.whole(), brightness: Span.whole() }]
  for entry in @outline {
    region = waiting.pop() else return false
    match entry {
      :split(Cut { axis, at }) => {
        if not region.on(axis).low < at < region.on(axis).high { return false }

        var low = region, high = region
        low.on(axis).high = at
        high.on(axis).low = at
        waiting.extend([high, low])
      }
      :region(stars) => if not can_hold(region, stars, @summary.capacity) { return false }
    }
  }

  waiting.is_empty()
}

fn can_hold(region: Region, stars: [Star], capacity: Capacity) -> Bool {
  stars.all(star => spans(region.color, star.color) and spans(region.brightness, star.brightness))
    and (stars.size <= capacity or stars.all(star => star.point() == stars[0].point()))
    and has_no_repeat(stars)
}

fn spans(span: Span, value: F64) -> Bool { value.is_finite() and span.low <= value < span.high }

fn has_no_repeat(stars: [Star]) -> Bool {
  var seen = Set<(Int, (u64, u64))>()
  seen.reserve(stars.size)
  for star in stars {
    if not seen.add((star.id, bits_of(star.point()))) { return false }
  }

  true
}
