part of disk

spec fn Disk.has_room(self) -> Bool {
  @contents.size == @headers.size
    and @keys.size == run_start(@headers.size, @capacity) + lanes
    and @whole_stars.size == run_start(@blocks.size, @capacity)
}

// Whether a page's keys, ids and block have just the stars that it was given.
spec fn Disk.is_stored(self, page: Int) -> Bool {
  if not (0 <= page < @headers.size and page < @contents.size) { return false }

  (stars, start) = (@contents[page], run_start(page, @capacity))
  stars.size <= @capacity
    and 0 <= start
    and start + @capacity <= @keys.size
    and (every star in stars { is_finite(star) })
    and match @headers[page] {
      :packed(size, frame) => size == stars.size
        and start + @capacity <= @ids.size
        and are_packed(stars, frame, @keys, @ids, start)
      :plain(block) => block < @blocks.size
        and @blocks[block].size == stars.size
        and has_no_nan(@blocks[block].bounds)
        and run_start(block, @capacity) + @capacity <= @whole_stars.size
        and every slot, star in stars {
          @keys[start + slot] == hash_of(star.point())
            and identical(@whole_stars[run_start(block, @capacity) + slot], star)
            and is_within(star.point(), @blocks[block].bounds)
        }
      :empty => stars.size == 0
    }
}

spec fn are_packed(stars: [Star], frame: Frame, keys: [Key], ids: [u32], start: Int) -> Bool {
  every slot, star in stars { is_packed(star, frame, keys, ids, start + slot) }
}

spec fn is_packed(star: Star, frame: Frame, keys: [Key], ids: [u32], at: Int) -> Bool {
  0 <= at < min(keys.size, ids.size)
    and star.id == ids[at]
    and frame.has(keys[at])
    and identical(star.point(), frame.point(keys[at]))
}

spec fn Disk.key(self, page: PageId, slot: Int) -> Key {
  @keys.get(run_start(page, @capacity) + slot) else 0
}

// Whether some numbers are distinct and below a limit.
spec fn are_slots(numbers: [u32], limit: Int) -> Bool {
  every j, number in numbers {
    number < limit and every i in 0..j { numbers[i] != number }
  }
}

// No block is used twice, or is both used and vacant.
spec fn owns_blocks(headers: [Header], vacant: [BlockId]) -> Bool {
  every j, header in headers {
    if header is :plain(block) {
      not vacant.has(block) and every i in 0..j { headers[i] != :plain(block) }
    }
  }
}

// Where the keys, ids or stars of a page or a block begin.
spec fn run_start(number: Int, capacity: Int) -> Int {
  opaque

  number * capacity
}

proof fn runs_are_apart(a: Int, b: Int, capacity: Int) {
  require 0 <= a < b, capacity > 0

  about run_start(a, capacity), run_start(b, capacity)
  claim 0 <= run_start(a, capacity) and run_start(a, capacity) + capacity <= run_start(b, capacity)
}

// A point's key picks out its stars, and on a plain page maybe some others.
proof fn Disk.finds_by_key(self, page: PageId, point: Point) {
  claim page >= @headers.size or every slot, star in @page(page).stars {
    match @headers[page] {
      :packed(_, frame) => (star.point() == point)
          == (frame.holds(point) and frame.key_of(point) == @key(page, slot))
        and if star.point() == point { identical(star.point(), plane.without_minus_zero(point)) }
      :plain(_) => if star.point() == point { hash_of(point) == @key(page, slot) }
      :empty => false
    }
  }

  if page < @headers.size {
    if @headers[page] is :packed(size, frame) {
      prove every slot, star in @page(page).stars {
        (star.point() == point) == (frame.holds(point) and frame.key_of(point) == @key(page, slot))
          and if star.point() == point { identical(star.point(), plane.without_minus_zero(point)) }
      } by {
        frame.key_is_point(@key(page, slot), point)
      }
    } else {
      prove every star in @page(page).stars {
        if star.point() == point { hash_of(star.point()) == hash_of(point) }
      } by {
        equal_points_hash_alike(star.point(), point)
      }
    }
  }
}

proof fn equal_points_hash_alike(a: Point, b: Point) {
  require a == b
  claim hash_of(a) == hash_of(b)

  plane.bits_stand_for_points(a, b)
}

proof fn skip_outside(stars: [Star], window: Window, from: Int, to: Int) {
  require 0 <= from <= to <= stars.size
  require every slot in from..to { not is_within(stars[slot].point(), window) }
  claim identical(within(stars[..to], window), within(stars[..from], window))

  if from < to { skip_outside(stars, window, from, to - 1) }
}

proof fn within_next(stars: [Star], window: Window, slot: Int) {
  require 0 <= slot < stars.size
  claim identical(
    within(stars[..slot + 1], window),
    within(stars[..slot], window)
      + if is_within(stars[slot].point(), window) { [stars[slot]] } else { [] },
  )
}
