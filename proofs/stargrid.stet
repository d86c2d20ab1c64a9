part of stargrid

spec fn is_named(stars: [Star], name: Identity) -> Bool {
  any star in stars { name_of(star) == name }
}

spec fn GridFile.may_add(self, head: PageId, star: Star) -> Bool {
  is_finite(star)
    and star.id <= @highest_id
    and @stored(star) is none
    and head == @directory.owner(star.point())
}

spec fn GridFile.may_overflow(self, head: PageId, star: Star) -> Bool {
  @may_add(head, star)
    and @is_full(head)
    and are_at(@on(head), star.point())
    and @index.lists(spot_of(star.point()))
}

// A head and its overflow pages.
spec fn GridFile.pages_from(self, head: PageId) -> [PageId] {
  if @disk.page(head).overflow is none or @on(head).size == 0 { return [head] }
  [head] + @chain(@on(head)[0].point())
}

spec fn GridFile.head_of(self, page: PageId) -> PageId {
  if @directory.serves(page) or @on(page).size == 0 { return page }
  @directory.owner(@on(page)[0].point())
}

// Following a head's links reaches each star that it serves, once.
proof fn GridFile.chain_is_whole(self, head: PageId) {
  require @directory.serves(head)

  spec pages = @pages_from(head)

  claim pages.size > 0 and pages[0] == head
  claim every i, page in pages { @disk.page(page).overflow == pages.get(i + 1) }
  claim every page: PageId { pages.count_of(page) <= Int(@head_of(page) == head) } by {
    @is_listed_once(head, page)
  }

  claim every star: Star {
    if @holds(star) {
      pages.count_of(@home(star)) == Int(@directory.owner(star.point()) == head)
    }
  } by {
    @home_is_sound(star)
    count_of_positive(pages, @home(star))
    if @holds(star) { @is_in_chain(head, star) }
  }
}

proof fn GridFile.chain_matches_together(self, head: PageId, point: Point) {
  require head == @directory.owner(point)

  spec pages = @pages_from(head)
  spec window = window_at(point)
  spec on_head = plane.within(@on(head), window).size

  claim on_head <= @disk.capacity
  claim if pages.size > 1 and on_head > 0 {
    @chain(point).size > 0
      and on_head == @disk.capacity
      and 0 < @on(pages[1]).size <= @disk.capacity
      and plane.within(@on(pages[1]), window).size == @on(pages[1]).size
      and every i in 2..pages.size { plane.within(@on(pages[i]), window).size == @disk.capacity }
  }

  claim if on_head == 0 {
    every star: Star { not (@holds(star) and is_within(star.point(), window)) }
  }

  if on_head == 0 {
    prove every star: Star { not (@holds(star) and is_within(star.point(), window)) } by {
      @directory.equal_points(star.point(), point)
      count_within_page(@on(head), window, star)
      if @chain(star.point()).size > 0 { all_are_at(@on(head), point) }
    }
  } else if pages.size > 1 {
    first = @on(head)[0].point()
    @head_is_linked(head)
    prove first == point by { prove @on(head).has(plane.within(@on(head), window)[0]) }
    prove every i in 0..pages.size {
      plane.within(@on(pages[i]), window).size == @on(pages[i]).size
    }
  }
}

proof fn GridFile.chain_is_outside(self, head: PageId, bounds: Window, window: Window) {
  require @directory.serves(head), plane.has_no_nan(bounds), not overlap(bounds, window)
  require every star in @on(head) { is_within(star.point(), bounds) }
  claim every star: Star {
    if @holds(star) and is_within(star.point(), window) { @directory.owner(star.point()) != head }
  }
}

proof fn GridFile.count_within(self, pages: [PageId], window: Window, star: Star) {
  claim @disk.stars_within(pages, window).count_of(star)
    == if @holds(star) and is_within(star.point(), window) {
      pages.count_of(@home(star))
    } else {
      0
    }

  if pages.size > 0 { @count_within(pages[..pages.size - 1], window, star) }
}

// A stored star is on its head, unless the index places it on an overflow page.
proof fn GridFile.is_on_head(self, head: PageId, star: Star) {
  require head == @directory.owner(star.point())

  spec is_overflowed = @overflowed(name_of(star)) is not none

  claim if is_overflowed {
    @disk.page(head).overflow is not none and @stored(star) is not none
  }

  claim (any other in @on(head) { other == star })
    == (@stored(star) is not none and not is_overflowed)
}

proof fn some_are_apart(stars: [Star], cut: Cut) {
  require split.evenness(stars, cut) > 0
  claim any star in stars { cut.side_of(star) is :low }
  claim any star in stars { cut.side_of(star) is :high }
  claim every point: Point { not are_at(stars, point) }
}

proof fn GridFile.is_at_home(self, page: PageId, slot: Int) {
  require 0 <= slot < @on(page).size
  claim @holds(@on(page)[slot]) and @home(@on(page)[slot]) == page
}

// A star's page is in use. It serves the star's point, or else it's on that point's chain.
proof fn GridFile.home_is_sound(self, star: Star) {
  spec home = @home(star)
  claim @disk.page(home).is_used and @directory.serves(@directory.owner(star.point()))
  claim (@overflowed(name_of(star)) is not none) == not @directory.serves(home)
  claim if @overflowed(name_of(star)) is not none {
    @chain(star.point()).has(home) and @is_linked(star.point()) and are_at(@on(home), star.point())
  }
}

proof fn GridFile.is_named_at_home(self, page: PageId, star: Star) {
  require @holds(star)
  claim is_named(@on(page), name_of(star)) == (@home(star) == page)

  count_of_identical(@on(page), star)
}

// A head that has overflow pages is the start of its first star's chain.
proof fn GridFile.head_is_linked(self, head: PageId) {
  require @directory.serves(head), @disk.page(head).overflow is not none
  claim @on(head).size > 0
  claim @chain(@on(head)[0].point()).size > 0 and @is_linked(@on(head)[0].point())
  claim @directory.owner(@on(head)[0].point()) == head
}

// The index lists a point that has overflow pages, since it has their stars.
proof fn GridFile.chain_is_listed(self, head: PageId) {
  require @directory.serves(head), @disk.page(head).overflow is not none
  claim @on(head).size > 0 and are_at(@on(head), @on(head)[0].point())
  claim @index.lists(spot_of(@on(head)[0].point()))

  @head_is_linked(head)
  newest = @chain(@on(head)[0].point())[0]
  @is_at_home(newest, 0)
}

proof fn GridFile.is_listed_once(self, head: PageId, page: PageId) {
  require @directory.serves(head)
  claim @pages_from(head).count_of(page) <= Int(@head_of(page) == head)

  if @disk.page(head).overflow is not none {
    @head_is_linked(head)
    point = @on(head)[0].point()
    if @chain(point).has(page) { @directory.equal_points(@on(page)[0].point(), point) }
  }
}

proof fn GridFile.is_in_chain(self, head: PageId, star: Star) {
  require @directory.serves(head), @holds(star)
  claim @pages_from(head).count_of(@home(star)) == Int(@directory.owner(star.point()) == head)

  home = @home(star)
  @home_is_sound(star)
  @is_listed_once(head, home)
  count_of_positive(@pages_from(head), home)
  if @overflowed(name_of(star)) is not none {
    @directory.equal_points(@on(home)[0].point(), star.point())
  }
}

proof fn GridFile.chain_is_short(self, point: Point) {
  claim @chain(point).size <= 1 << 32

  pigeonhole_in_range(@chain(point), id => Int(id), 0, 1 << 32)
}

proof fn all_are_at(stars: [Star], point: Point) {
  require are_at(stars, point)
  claim plane.within(stars, window_at(point)).size == stars.size
}

proof fn count_within_page(stars: [Star], window: Window, star: Star) {
  claim plane.within(stars, window).count_of(star)
    == if is_within(star.point(), window) { stars.count_of(star) } else { 0 }
}

proof fn count_on_side(stars: [Star], cut: Cut, side: plane.Side, star: Star) {
  claim plane.on_side(stars, cut, side).count_of(star)
    == if cut.side_of(star) == side { stars.count_of(star) } else { 0 }
}

spec fn served_by(stars: [Star], directory: Directory, page: PageId) -> [Star] {
  stars.filter(star => directory.owner(star.point()) == page)
}

proof fn count_served(stars: [Star], directory: Directory, page: PageId, star: Star) {
  claim served_by(stars, directory, page).count_of(star)
    == if directory.owner(star.point()) == page { stars.count_of(star) } else { 0 }
}

proof fn count_with_star(stars: [Star], slot: Int, star: Star, other: Star) {
  require 0 <= slot < stars.size
  claim stars.with_item_at(slot, star).count_of(other)
    == stars.count_of(other) - Int(identical(stars[slot], other)) + Int(identical(star, other))
}

spec fn is_group(group: List<Star>?, stars: [Star]) -> Bool {
  if group is some(members) {
    identical(members, stars) and stars.size > 0
  } else {
    stars.size == 0
  }
}

proof fn GridFile.is_unnamed(self, page: PageId, star: Star) {
  require @stored(star) is none
  claim not is_named(@on(page), name_of(star))
}

// No cut separates stars that are at one point.
proof fn side_has_all(stars: [Star], cut: Cut, point: Point) {
  require stars.size > 0, are_at(stars, point)
  claim identical(plane.on_side(stars, cut, cut.side_of(stars[0])), stars)
}

proof fn GridFile.stored_are_held(self) {
  claim every star: Star {
    if @stored(star) is some(kept) { kept == star and @holds(kept) }
  }
}
