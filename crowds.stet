// Says where each star of a crowd is, so that an update needn't search the crowd's pages. A crowd
// is more stars at one point than a page holds.

import ./disk { Capacity, PageId }
import ./identity { Identity, Spot, name_of, spot_of }
import ./plane { Point, Star, bits_of }

// A star is on an overflow page, or else on the page that serves its point. The slot is only where
// to look first, since a split or a merge may have moved the star.
pub data Place { overflow_page: PageId?, slot: Size }

// Each point's stars are listed by id.
pub type CrowdIndex { places: Map<Spot, Map<Int, Place>> }

// A point is listed when its stars first overflow a page, and stays so while they'd fill more than
// three quarters of one. If it were dropped as soon as they fit, one star that came and went would
// have that whole page indexed each time.
//
// This affects only speed. It's a separate rule from the room that a merge leaves, which is the
// same fraction but decides what pages a file has.
pub inline fn stays_listed(stars: Size, capacity: Capacity) -> Bool { stars * 4 > capacity * 3 }

pub fn CrowdIndex.new() -> CrowdIndex {
  claim every spot: Spot { not result.lists(spot) }

  CrowdIndex { places: Map() }
}

// This is true of every crowd's point, and stays true for a while after the crowd has shrunk.
pub inline fn CrowdIndex.is_listed(self, point: Point) -> Bool {
  claim result == @lists(spot_of(point))

  not @places.is_empty() and @places.has(bits_of(point))
}

pub fn CrowdIndex.find(self, star: Star) -> Place? {
  claim result == @place(name_of(star))

  (try @places.get(bits_of(star.point()))).get(star.id)
}

// Notes where a star is, and lists its point if that's new.
pub fn CrowdIndex.put(edit self, star: Star, place: Place) {
  claim every name: Identity {
    @place(name) == if name == name_of(star) { place } else { (old self).place(name) }
  }

  claim every spot: Spot {
    @lists(spot) == ((old self).lists(spot) or spot == spot_of(star.point()))
  }

  edit listed = @places.get_or_insert_by(bits_of(star.point()), () => Map())
  listed[star.id] = place
}

// Notes where a star is, if its point is listed.
pub inline fn CrowdIndex.put_if_listed(edit self, star: Star, place: Place) {
  claim every name: Identity {
    is_noted = name == name_of(star) and (old self).lists(name.1)
    @place(name) == if is_noted { place } else { (old self).place(name) }
  }

  claim every spot: Spot { @lists(spot) == (old self).lists(spot) }

  if @is_listed(star.point()) { @put(star, place) }
}

// Forgets a star, and returns how many are left at its point.
pub fn CrowdIndex.remove(edit self, star: Star) -> Size {
  claim every name: Identity {
    @place(name) == if name == name_of(star) { none } else { (old self).place(name) }
  }

  claim every spot: Spot { @lists(spot) == (old self).lists(spot) }

  edit listed = @places.get(bits_of(star.point())) else return 0
  _ = listed.swap_remove(star.id)
  listed.size
}

// Forgets a point, and all its stars.
pub fn CrowdIndex.drop(edit self, point: Point) {
  claim every name: Identity {
    @place(name) == if name.1 == spot_of(point) { none } else { (old self).place(name) }
  }

  claim every spot: Spot {
    @lists(spot) == ((old self).lists(spot) and spot != spot_of(point))
  }

  _ = @places.swap_remove(bits_of(point))
}

// The claims above are written in terms of these definitions, which are never compiled.

pub spec fn CrowdIndex.lists(self, spot: Spot) -> Bool {
  opaque

  @places.has(spot)
}

pub spec fn CrowdIndex.place(self, name: Identity) -> Place? {
  opaque

  claim result is none or @lists(name.1)

  (try @places.get(name.1)).get(name.0)
}
