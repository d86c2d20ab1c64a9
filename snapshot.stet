// What a save describes, as plain values, and whether that's a sound file.
//
// A few bytes can describe a file that's too large for memory. So soundness is judged here, before
// anything is built, in time and memory that depend on neither the capacity nor the number of
// cells.

import ./directory { Node }
import ./disk { Capacity }
import ./grid { Region, Span, whole_plane }
import ./identity { Identity, identity_of, name_of }
import ./plane { Cut, PerAxis, Star, is_finite }
import ./ruler { are_cuts }

// What a save says that it holds. `size` is the number of stars.
pub data Summary {
  capacity: Capacity,
  size: Size,
  page_count: Size,
  color_cuts: Size,
  brightness_cuts: Size,
}

// A node of a save's outline, whose leaves are its regions' stars (outline.stet).
pub type SavedNode = Node<List<Star>>

pub data Snapshot {
  summary: Summary,
  update_reads: Size,
  cuts: PerAxis<List<F64>>,
  outline: List<SavedNode>,
}

pub fn Snapshot.is_sound(self) -> Bool {
  claim never panics
  claim terminates
  claim if result { @can_be_built() and star_count(@outline) == @summary.size }

  is_scale(@cuts.color)
    and is_scale(@cuts.brightness)
    and (@summary.size > 0 or @summary.page_count == 1)
    and @has_its_numbers()
    and @uses_every_cut()
    and @divides_the_plane()
}

fn is_scale(cuts: [F64]) -> Bool {
  claim result == are_cuts(cuts)

  for i, at in cuts {
    if not at.is_finite() or (i > 0 and cuts[i - 1] >= at) { return false }
  }

  true
}

fn Snapshot.has_its_numbers(self) -> Bool {
  claim if result { star_count(@outline) == @summary.size }

  var stars_left: Size = @summary.size, pages_left: Size = @summary.page_count
  for node in @outline {
    :leaf(stars) = node else continue
    pages = max(stars.size.ceil_div(@summary.capacity), 1)
    stars_left = Size.of(stars_left - stars.size) else return false
    pages_left = Size.of(pages_left - pages) else return false
  }

  stars_left == 0 and pages_left == 0
}

// A cut is dropped when its last split goes, so one that had none would stay for good.
fn Snapshot.uses_every_cut(self) -> Bool {
  var used = Set<(plane.Axis, u64)>()
  for node in @outline {
    if node is :split(cut) { used.add((cut.axis, cut.at.bits())) }
  }

  used.size == @cuts.color.size + @cuts.brightness.size
}

// Whether the outline is one whole tree, each split crosses its region, and each region can have
// its stars.
fn Snapshot.divides_the_plane(self) -> Bool {
  claim if result { has_each_star_once(@outline) }

  var waiting: List<Region> = [whole_plane()]
  for done, node in @outline {
    invariant has_each_star_once(@outline[..done])

    // Each waiting region lies beyond the stars so far, and the regions that come before it.
    invariant every later in waiting {
      every earlier in @outline[..done] {
        every star in stars_of(earlier) { is_before(star, later) }
      }
    }

    invariant every j, earlier in waiting {
      every i in 0..j { ends_before(earlier, waiting[i]) }
    }

    region = waiting.pop() else return false
    match node {
      :split(Cut { axis, at }) => {
        if not region.on(axis).low < at < region.on(axis).high { return false }

        var low = region, high = region
        low.on(axis).high = at
        high.on(axis).low = at
        waiting.extend([high, low])
      }
      :leaf(stars) => if not can_hold(region, stars, @summary.capacity) { return false }
    }
  }

  waiting.is_empty()
}

fn can_hold(region: Region, stars: [Star], capacity: Capacity) -> Bool {
  claim if result { are_distinct(stars) }
  claim if result {
    every star in stars {
      spans(region.color, star.color) and spans(region.brightness, star.brightness)
    }
  }

  stars.all(star => spans(region.color, star.color) and spans(region.brightness, star.brightness))
    and (stars.size <= capacity or stars.all(star => star.point() == stars[0].point()))
    and has_no_repeat(stars)
}

fn spans(span: Span, value: F64) -> Bool { value.is_finite() and span.low <= value < span.high }

fn has_no_repeat(stars: [Star]) -> Bool {
  claim if result { are_distinct(stars) }

  var seen = Set<Identity>()
  seen.reserve(stars.size)
  for done, star in stars {
    // Each star so far is in the set.
    invariant every earlier in stars[..done] { seen.has(name_of(earlier)) }

    if not seen.add(identity_of(star)) { return false }
  }

  true
}

// The claims above are written in terms of these definitions, which are never compiled.

pub spec fn Snapshot.can_be_built(self) -> Bool {
  are_cuts(@cuts.color) and are_cuts(@cuts.brightness) and has_each_star_once(@outline)
}

pub spec fn stars_of(node: SavedNode) -> [Star] {
  if node is :leaf(stars) { stars } else { [] }
}

pub spec fn star_count(outline: [SavedNode]) -> Int { outline.sum(node => stars_of(node).size) }

// Whether an outline has this very star, down to the sign of a zero.
pub spec fn lists(outline: [SavedNode], star: Star) -> Bool {
  any node in outline { is_among(star, stars_of(node)) }
}

pub spec fn is_among(star: Star, stars: [Star]) -> Bool {
  any other in stars { identical(other, star) }
}

pub spec fn are_distinct(stars: [Star]) -> Bool {
  every j, star in stars {
    every i in 0..j { stars[i] != star }
  }
}

pub spec fn has_each_star_once(outline: [SavedNode]) -> Bool {
  every j, node in outline {
    are_distinct(stars_of(node)) and every star in stars_of(node) {
      is_finite(star) and every i in 0..j {
        every other in stars_of(outline[i]) { other != star }
      }
    }
  }
}

spec fn is_before(star: Star, region: Region) -> Bool {
  star.color < region.color.low or star.brightness < region.brightness.low
}

spec fn ends_before(a: Region, b: Region) -> Bool {
  a.color.high <= b.color.low or a.brightness.high <= b.brightness.low
}
