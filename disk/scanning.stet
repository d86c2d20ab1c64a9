// Finds the stars of a page that are wanted, by comparing a vector of its keys at a time.

part of disk

// Returns a bit for each of the next slots, from `first` on, that's in use and has a wanted key.
inline fn Disk.wanted_slots(
  self,
  page: PageId,
  first: Int,
  size: Size,
  is_wanted: fn(Key) -> Bool,
) -> u64 {
  proved require 0 <= first < size
  claim every k in 0..lanes {
    has_bit(result, k) == (first + k < size and is_wanted(@key(page, first + k)))
  }

  keys = @keys[@start_of(page) + first..][..lanes]
  masks.bitmask_x64(k => is_wanted(keys[k])) & first_bits(min(size - first, lanes))
}

inline fn first_bits(count: Int) -> u64 {
  proved require 1 <= count <= lanes
  claim every k in 0..lanes { has_bit(result, k) == (k < count) }

  u64.max_value() >> (lanes - count)
}

// Returns the first of a page's slots that has this key, and then passes a closer look.
inline fn Disk.first_slot(
  self,
  page: PageId,
  size: Size,
  key: Key,
  passes: fn(Int) -> Bool,
) -> Int? {
  claim if result is some(slot) {
    0 <= slot < size and @key(page, slot) == key and passes(slot)
  } else {
    every slot in 0..size { not (@key(page, slot) == key and passes(slot)) }
  }

  var first = 0
  while first < size {
    invariant first >= 0
    invariant every slot in 0..min(first, size) { not (@key(page, slot) == key and passes(slot)) }

    var wanted = @wanted_slots(page, first, size, other => other == key)
    while wanted != 0 {
      invariant every k in 0..lanes {
        if has_bit(wanted, k) { first + k < size and @key(page, first + k) == key }
      }

      invariant every slot in first..min(first + lanes, size) {
        if @key(page, slot) == key and passes(slot) { has_bit(wanted, slot - first) }
      }

      slot = first + masks.first_set_bit(wanted)
      if passes(slot) { return slot }
      wanted = masks.clear_first_set_bit(wanted)
    }

    first += lanes
  }

  none
}

// Returns the slot that has this star.
pub simd fn Disk.find(self, page: PageId, star: Star) -> Int? {
  spec stored = @page(page).stars
  claim if result is some(slot) {
    0 <= slot < stored.size and stored[slot] == star
  } else {
    every other in stored { other != star }
  }

  proof @finds_by_key(page, star.point())
  match @headers[page] {
    :packed(size, frame) => {
      if not frame.holds(star.point()) { return none }
      (key, start) = (frame.key_of(star.point()), @start_of(page))
      @prefetch(page)
      @first_slot(page, size, key, slot => @ids[start + slot] == star.id)
    }
    :plain(block) => {
      stars = @stars_in(block)
      @first_slot(page, stars.size, hash_of(star.point()), slot => stars[slot] == star)
    }
    :empty => none
  }
}

// Does what `find` does, but tries a likely slot first. Stars at one point all have the same key,
// so `find` has to look at each of them.
pub fn Disk.find_from(self, page: PageId, likely: Size, star: Star) -> Int? {
  spec stored = @page(page).stars
  claim if result is some(slot) {
    0 <= slot < stored.size and stored[slot] == star
  } else {
    every other in stored { other != star }
  }

  if likely < @size(page) and @star(page, likely) == star { likely } else { @find(page, star) }
}

// Adds a page's stars that are in a window to `found`. Their keys are wanted, and for a slot whose
// key is wanted, `matching` returns its star if that's one of them.
inline fn Disk.collect(
  self,
  page: PageId,
  size: Size,
  window: ProofOnly<Window>,
  is_wanted: fn(Key) -> Bool,
  matching: fn(Int) -> Star?,
  edit found: List<Star>,
) {
  spec stars = @page(page).stars
  proved require size == stars.size
  proved require every slot, star in stars {
    if is_wanted(@key(page, slot)) and matching(slot) is some(given) {
      is_within(star.point(), window) and identical(given, star)
    } else {
      not is_within(star.point(), window)
    }
  }

  claim identical(found, old found + within(stars, window))

  var first = 0
  while first < size {
    invariant identical(found, old found + within(stars[..min(first, size)], window))

    var wanted = @wanted_slots(page, first, size, is_wanted)
    spec var next = first
    while wanted != 0 {
      invariant first <= next <= min(first + lanes, size)
      invariant identical(found, old found + within(stars[..next], window))
      invariant every k in 0..lanes {
        has_bit(wanted, k) == (next <= first + k < size and is_wanted(@key(page, first + k)))
      }

      slot = first + masks.first_set_bit(wanted)

      proof skip_outside(stars, window, next, slot)
      proof within_next(stars, window, slot)
      if matching(slot) is some(star) { found.push(star) }
      wanted = masks.clear_first_set_bit(wanted)
      spec next = slot + 1
    }

    prove every skipped in next..min(first + lanes, size) {
      not is_within(stars[skipped].point(), window)
    }

    first += lanes
  }
}

// A lookup makes room for this many stars while it waits for the page's keys.
const usual_matches = 8

// Adds a page's stars that are at a point to `found`.
pub inline fn Disk.collect_at(
  self,
  page: PageId,
  point: Point,
  edit found: List<Star>,
  edit reads: Size,
) {
  spec window = window_at(point)
  claim reads == old reads + 1
  claim identical(found, old found + within(@page(page).stars, window))

  reads += 1
  proof @finds_by_key(page, point)
  match @headers[page] {
    :packed(size, frame) => {
      @prefetch(page)
      if not frame.holds(point) { return }

      // A packed page has no minus zero.
      stored = plane.without_minus_zero(point)
      (key, start) = (frame.key_of(point), @start_of(page))
      found.reserve(usual_matches)
      @collect(
        page,
        size,
        proof_only(window),
        other => other == key,
        slot => star_at(@ids[start + slot], stored),
        edit found,
      )
    }
    :plain(block) => {
      (key, stars) = (hash_of(point), @stars_in(block))
      @collect(
        page,
        stars.size,
        proof_only(window),
        other => other == key,
        slot => if stars[slot].point() == point { stars[slot] } else { none },
        edit found,
      )
    }
    :empty => {}
  }
}

// A search starts to fetch each page this long before it reads it.
const pages_ahead = 2

// Reads some pages, and returns their stars that are inside a window.
pub simd fn Disk.collect_inside(
  self,
  pages: [PageId],
  window: Window,
  edit reads: Size,
) -> List<Star> {
  proved require is_forward(window)
  claim reads == old reads + pages.size
  claim Disk.add_all.calls.size + Disk.add_inside.calls.size == pages.size
  claim identical(result, @stars_within(pages, window))

  for page in pages.first_items(pages_ahead) { @prefetch(page) }
  var found = List<Star>(), decoder = Decoder.new()
  most = pages.sum(page => @size(page))
  found.reserve_exact(most)
  for index, page in pages {
    // Each page so far has been looked at once, and has given its matches.
    invariant identical(found, @stars_within(pages[..index], window))
      and Disk.add_all.calls.size + Disk.add_inside.calls.size == index

    if pages.get(index + pages_ahead) is some(later) { @prefetch(later) }
    reads += 1
    if covers(window, @bounds(page)) {
      @add_all(page, edit decoder, edit found)
    } else {
      @add_inside(page, window, edit decoder, edit found)
    }
  }

  // The caller may keep the list, so it shouldn't be mostly spare room.
  if most > 8 * found.size + @capacity { found.shrink_to_fit() }
  found
}

// Asks for the start of a page, a cache line at a time, and leaves the rest to the processor. Ids
// are fetched along with the keys, since waiting for one and then the other takes twice as long.
inline fn Disk.prefetch(self, page: PageId) {
  match @headers[page] {
    :packed(size, _) => {
      (start, count) = (@start_of(page), min(Int(size), 256))
      for at in 0..count + 31 by 32 { @keys.prefetch(start + at) }
      for at in 0..count + 15 by 16 { @ids.prefetch(start + at) }
    }
    :plain(block) => for at in 0..16 by 2 { @whole_stars.prefetch(@start_of(block) + at) }
    :empty => {}
  }
}

simd fn Disk.add_all(self, page: PageId, edit decoder: Decoder, edit found: List<Star>) {
  spec stars = @page(page).stars
  claim identical(found, old found + stars)

  match @headers[page] {
    :packed(size, frame) => {
      decoder.load(frame)
      start = @start_of(page)
      (keys, ids) = (@keys[start..start + size], @ids[start..start + size])
      for slot, key in keys {
        invariant identical(found, old found + stars[..slot])

        found.push(decoder.star(ids[slot], key))
      }
    }
    :plain(block) => found.extend(@stars_in(block))
    :empty => {}
  }
}

simd fn Disk.add_inside(
  self,
  page: PageId,
  window: Window,
  edit decoder: Decoder,
  edit found: List<Star>,
) {
  proved require is_forward(window)
  spec stars = @page(page).stars
  claim identical(found, old found + within(stars, window))

  match @headers[page] {
    :packed(size, frame) => {
      range = frame.keys_in(window) else return

      decoder.load(frame)
      start = @start_of(page)
      (keys, ids) = (@keys[start..start + size], @ids[start..start + size])
      @collect(
        page,
        size,
        proof_only(window),
        key => range.has(key),
        slot => decoder.star(ids[slot], keys[slot]),
        edit found,
      )
    }
    :plain(block) => plane.collect_inside(@stars_in(block), window, edit found)
    :empty => {}
  }
}
