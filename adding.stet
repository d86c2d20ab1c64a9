// Stores a new star, and splits or overflows its page if that has no room.

part of stargrid

// Stores a star that the file doesn't have. The caller counts it in `size`.
inline fn GridFile.add_star(edit self, head: PageId, star: Star) {
  proved require @may_add(head, star)
  claim @has_gained(old self, star) and @size == old @size and @is_split_well(old self, star)

  slot = @disk.append_if_room(head, star) else return @add_to_full_head(head, star)
  @index.put_if_listed(star, Place { overflow_page: none, slot })
  @catalog = proof_only(@catalog.with_entry(name_of(star), star))
}

// Splits a full head, unless its stars are all at the newcomer's point, and then it overflows.
fn GridFile.add_to_full_head(edit self, id: PageId, newcomer: Star) {
  proved require @may_add(id, newcomer) and @is_full(id)
  claim @has_gained(old self, newcomer)
    and @size == old @size
    and @is_split_well(old self, newcomer)

  if @index.is_listed(newcomer.point()) and @disk.is_confined_to(id, newcomer.point()) {
    return @extend_chain(id, newcomer)
  }

  var stars = @disk.stars(id)
  stars.push(newcomer)
  residents = stars[..stars.size - 1]
  proof @disk.pages_are_sound()
  prove identical(residents, @on(id))
  prove split.are_finite(stars)
  prove split.in_order(@directory.cuts().color) and split.in_order(@directory.cuts().brightness)
  match split.choose(stars, @directory.cuts()) {
    some(cut) => {
      proof some_are_apart(stars, cut)
      proof if @disk.page(id).overflow is not none { @head_is_linked(id) }
      @split_and_add(id, residents, newcomer, cut)
    }
    none => {
      @prepare_to_overflow(id, residents, proof_only(newcomer.point()))
      @extend_chain(id, newcomer)
    }
  }
}

// Splits a page at a cut, and adds the newcomer to its own side.
fn GridFile.split_and_add(edit self, id: PageId, residents: [Star], newcomer: Star, cut: Cut) {
  proved require @may_add(id, newcomer) and identical(residents, @on(id)) and residents.size > 0
  proved require @disk.page(id).overflow is none
    or cut.side_of(newcomer) != cut.side_of(residents[0])
  claim @has_gained(old self, newcomer) and @size == old @size
  claim @is_split_at(old self, newcomer, cut) and @has_added(old self, cut)

  new_id = @disk.allocate()
  given = @directory.split(id, cut, new_id)
  @disk.divide(id, residents, new_id, cut, given)
  head = if cut.side_of(newcomer) == given { new_id } else { id }
  slot = @disk.append_if_room(head, newcomer) else panic("a split leaves room for the newcomer")
  @index.put_if_listed(newcomer, Place { overflow_page: none, slot })
  @catalog = proof_only(@catalog.with_entry(name_of(newcomer), newcomer))

  // Each star is still on just its own page.
  prove every page: PageId {
    every star: Star { @is_counted(page, star) }
  } by {
    (old self).home_is_sound(star)
    (old self).home_is_sound(newcomer)

    // A star's home moves just when it was this page, and the star is on the side that's given.
    if (old self).holds(star) or identical(star, newcomer) {
      moves = (old self).home(star) == id and cut.side_of(star) == given
      prove is_finite(star)
      prove @home(star) == if moves { new_id } else { (old self).home(star) }
    }

    count_on_side(residents, cut, given.opposite(), star)
    prove @holds(star) == ((old self).holds(star) or identical(star, newcomer))
  }

  // A head's overflow pages follow its stars, which are all on one side.
  spec first = residents[0]
  proof {
    if (old self).disk.page(id).overflow is not none {
      (old self).head_is_linked(id)
      side_has_all(residents, cut, first.point())
    }
  }

  prove every page: PageId {
    if @directory.serves(page) { @is_head(page) }
  }

  // Each chain is still linked from its head.
  prove every point: Point {
    if @chain(point).size > 0 { @is_linked(point) }
  } by {
    prove (old self).is_linked(point)
    (old @directory).owners_serve()
    prove every page in @chain(point) { page != id and page != new_id }
    if (old @directory).owner(point) == id {
      prove first.point() == point
      prove @directory.owner(point) == if cut.side_of(first) == given { new_id } else { id }
      prove identical(@on(@directory.owner(point)), residents)
    } else {
      prove identical(
        @disk.page(@directory.owner(point)),
        (old @disk).page(@directory.owner(point)),
      )
    }
  }
}

// Indexes a head's stars, which are all at one point, and shrinks its bounds to that point. A
// search goes by those bounds for the whole chain. The point may be listed already, if it had a
// crowd before and its page has been shared since.
fn GridFile.prepare_to_overflow(edit self, id: PageId, residents: [Star], point: ProofOnly<Point>) {
  proved require id == @directory.owner(point) and identical(residents, @on(id))
  proved require residents.size > 0 and are_at(residents, point)
  claim identical(self, GridFile { ..old self, disk: @disk, index: @index })
  claim identical(@on(id), residents) and @index.lists(spot_of(point))

  for slot, star in residents {
    invariant every name: Identity {
      if is_named(residents[..slot], name) {
        @index.place(name) is some(place) and place.overflow_page is none
      } else {
        @index.place(name) == (old @index).place(name)
      }
    }

    invariant every spot: Spot {
      @index.lists(spot) == ((old @index).lists(spot) or (slot > 0 and spot == spot_of(point)))
    }

    @index.put(star, Place { overflow_page: none, slot })
  }

  @disk.replace_page(id, residents, @disk.overflow(id))
  prove every star: Star { @is_indexed(star) } by {
    prove (old self).is_indexed(star)
    if (old self).stored(star) is some(kept) {
      (old self).is_named_at_home(id, kept)
      if kept.point() == point { @directory.equal_points(kept.point(), point) }
    } else {
      (old self).is_unnamed(id, star)
    }
  }
}

// Adds a star to the newest overflow page of its point, or starts another if that's full.
fn GridFile.extend_chain(edit self, id: PageId, newcomer: Star) {
  proved require @may_overflow(id, newcomer)
  claim @has_gained(old self, newcomer) and @size == old @size
  claim identical(@directory, old @directory)

  newest = @disk.overflow(id) else id
  slot = @disk.append_if_room(newest, newcomer) else return @add_on_new_page(id, newcomer)
  proof { (old self).head_is_linked(id) }
  prove (old self).is_linked(newcomer.point()) and @chain(newcomer.point())[0] == newest
  @index.put(newcomer, Place { overflow_page: newest, slot })
  @catalog = proof_only(@catalog.with_entry(name_of(newcomer), newcomer))

  // Each chain is still linked from its head.
  prove every point: Point {
    if @chain(point).size > 0 { @is_linked(point) }
  } by {
    prove (old self).is_linked(point)
    @directory.owners_serve()
    if spot_of(point) != spot_of(newcomer.point()) {
      prove every page in @chain(point) { page != newest }
    }
  }
}

// Gives a newcomer a new overflow page, which comes right after the head.
fn GridFile.add_on_new_page(edit self, id: PageId, newcomer: Star) {
  proved require @may_overflow(id, newcomer) and @is_full(@disk.page(id).overflow else id)
  claim @has_gained(old self, newcomer) and @size == old @size
  claim identical(@directory, old @directory)

  proof @chain_is_short(newcomer.point())
  new_id = @disk.allocate()
  @disk.replace_page(new_id, [newcomer], @disk.overflow(id))
  @disk.link(id, new_id)
  @index.put(newcomer, Place { overflow_page: new_id, slot: 0 })
  @catalog = proof_only(@catalog.with_entry(name_of(newcomer), newcomer))
  @chains = proof_only(
    @chains.with_entry(spot_of(newcomer.point()), [new_id] + (old self).chain(newcomer.point()))
  )

  // Each star is still on just its own page.
  prove every page: PageId {
    every star: Star { @is_counted(page, star) }
  } by {
    (old self).home_is_sound(star)
    prove (old self).is_counted(page, star)
    prove @holds(star) == ((old self).holds(star) or identical(star, newcomer))
  }

  // Each chain is still linked from its head.
  prove every point: Point {
    if @chain(point).size > 0 { @is_linked(point) }
  } by {
    before = (old self).chain(point)
    @directory.owners_serve()
    if spot_of(point) == spot_of(newcomer.point()) {
      @directory.equal_points(newcomer.point(), point)
      prove (old @disk).page(id).overflow == before.get(0)
      prove @chain(point) == [new_id] + before
    } else {
      prove @chain(point) == before
      prove @directory.owner(point) != id
    }
  }
}
