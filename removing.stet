// Takes a star off its page, and keeps a crowd's chain and index in step.

part of stargrid

// Removes a star whose point the index doesn't list, so that its page has no chain.
inline fn GridFile.remove_from_head(edit self, head: PageId, slot: Int, star: ProofOnly<Star>) {
  proved require @directory.serves(head) and 0 <= slot < @on(head).size and @on(head)[slot] == star
  proved require not @index.lists(spot_of(star.point()))
  claim @has_lost(old self, star) and @size == old @size and identical(@directory, old @directory)
  claim @disk.page(head).overflow == (old @disk).page(head).overflow

  proof if @disk.page(head).overflow is not none { @chain_is_listed(head) }
  proof @is_at_home(head, slot)
  prove @disk.page(head).overflow is none
  @disk.swap_remove(head, slot)
  @catalog = proof_only(@catalog.without(name_of(star)))
}

// Removes a star whose point the index lists, and returns whether there was one. It leaves from the
// end of the newest page, so that the others stay full.
fn GridFile.remove_listed(edit self, head: PageId, star: Star) -> Bool {
  proved require head == @directory.owner(star.point()) and @index.lists(spot_of(star.point()))
  claim result == ((old self).stored(star) is not none) and @size == old @size
  claim result or identical(self, old self)
  claim if result { @has_lost(old self, star) }

  place = @index.find(star) else return false
  newest = @disk.overflow(head) else head
  @bring_to_end(head, newest, star, place)
  if newest != head and @disk.size(newest) == 1 {
    @remove_with_page(head, newest, star)
  } else {
    @remove_last(head, newest, star)
  }

  true
}

// Exchanges a star with the last one on its chain's newest page.
fn GridFile.bring_to_end(edit self, head: PageId, newest: PageId, star: Star, place: Place) {
  proved require head == @directory.owner(star.point()) and @index.place(name_of(star)) == place
  proved require newest == (@disk.page(head).overflow else head)
  claim identical(@catalog, old @catalog) and identical(@directory, old @directory)
  claim @size == old @size and @disk.page(head).overflow == (old @disk).page(head).overflow
  claim @on(newest).size > 0 and @on(newest)[@on(newest).size - 1] == star

  proof if @disk.page(head).overflow is not none { @head_is_linked(head) }
  page = place.overflow_page else head
  slot = @disk.find_from(page, place.slot, star) else panic("an indexed star is on its page")
  if page != newest { @count_reads(1) }

  last = @disk.size(newest) - 1
  (leaving, substitute) = (@disk.star(page, slot), @disk.star(newest, last))
  @disk.replace_star(page, slot, substitute)
  @disk.replace_star(newest, last, leaving)
  @index.put_if_listed(substitute, Place { ..place, slot })
  @index.put_if_listed(leaving, Place { overflow_page: @disk.overflow(head), slot: last })
  proof {
    (old self).is_at_home(page, slot)
    (old self).is_at_home(newest, last)
    (old self).home_is_sound(leaving)
    (old self).home_is_sound(substitute)
  }

  prove @directory.owner(substitute.point()) == head
  prove @home(leaving) == newest and @home(substitute) == page

  // Each star is still on just its own page.
  prove every id: PageId {
    every other: Star { @is_counted(id, other) }
  } by {
    prove (old self).is_counted(id, other)
    count_with_star((old self).on(page), slot, substitute, other)
    count_with_star((old self).on(newest), last, leaving, other)
    if page == newest {
      count_with_star((old self).on(page).with_item_at(slot, substitute), last, leaving, other)
    }

    cases id == page, id == newest
  }
}

// Removes the last star of a chain's newest page, which has others unless it's the head.
fn GridFile.remove_last(edit self, head: PageId, newest: PageId, star: Star) {
  proved require head == @directory.owner(star.point())
  proved require newest == (@disk.page(head).overflow else head)
  proved require @on(newest).size > Int(newest != head)
    and @on(newest)[@on(newest).size - 1] == star
  claim @has_lost(old self, star) and @size == old @size

  @disk.swap_remove(newest, @disk.size(newest) - 1)
  remaining = @index.remove(star)
  if newest == head and not crowds.stays_listed(remaining, @disk.capacity) {
    @index.drop(star.point())
  }

  @catalog = proof_only(@catalog.without(name_of(star)))
}

// Removes the only star of a chain's newest overflow page, and the page with it.
fn GridFile.remove_with_page(edit self, head: PageId, newest: PageId, gone: Star) {
  proved require head == @directory.owner(gone.point()) and @disk.page(head).overflow == newest
  proved require @on(newest).size == 1 and @on(newest)[0] == gone
  claim @has_lost(old self, gone) and @size == old @size

  proof @head_is_linked(head)
  proof @is_at_home(newest, 0)
  prove @on(head)[0].point() == gone.point()
  @disk.link(head, @disk.overflow(newest))
  @disk.free(newest)
  _ = @index.remove(gone)
  @catalog = proof_only(@catalog.without(name_of(gone)))
  @chains =
    proof_only(@chains.with_entry(spot_of(gone.point()), (old self).chain(gone.point())[1..]))
  prove (old self).chain(gone.point()) == [newest] + @chain(gone.point())

  // The index has lost the only star of the page that left the chain.
  prove every star: Star { @is_indexed(star) } by {
    prove (old self).is_indexed(star)
    if (old self).stored(star) is some(kept) { (old self).is_named_at_home(newest, kept) }
  }

  // Any other head that has overflow pages is at another point.
  prove every page: PageId {
    if @directory.serves(page) { @is_head(page) }
  } by {
    prove (old self).is_head(page)
    if page != head and @disk.page(page).overflow is not none {
      (old self).head_is_linked(page)
      @directory.equal_points(@on(page)[0].point(), gone.point())
    }
  }

  // Each chain is still linked from its head.
  prove every point: Point {
    if @chain(point).size > 0 { @is_linked(point) }
  } by {
    prove (old self).is_linked(point)
    if spot_of(point) == spot_of(gone.point()) { @directory.equal_points(gone.point(), point) }
  }
}
