// Takes a star off its chain, and merges a page that has become sparse.

part of stargrid

inline fn GridFile.remove_from_head(edit self, head: PageId, slot: Int, star: ProofOnly<Star>) {
  proved require @directory.serves(head) and 0 <= slot < @on(head).size and @on(head)[slot] == star
  proved require not @index.lists(spot_of(star.point()))
  claim @has_lost(old self, star) and @size == old @size and identical(@directory, old @directory)
  claim @disk.page(head).overflow == (old @disk).page(head).overflow

  proof if @disk.page(head).overflow is not none { @chain_is_listed(head) }
  proof @is_at_home(head, slot)
  prove @disk.page(head).overflow is none
  @disk.swap_remove(head, slot)
  @catalog = proof_only(@catalog.without(name_of(star)))
}

// Removes a star whose point the index lists, and returns whether there was one. It leaves from the
// end of the newest page, so that the others stay full.
fn GridFile.remove_listed(edit self, head: PageId, star: Star) -> Bool {
  proved require head == @directory.owner(star.point()) and @index.lists(spot_of(star.point()))
  claim result == ((old self).stored(star) is not none) and @size == old @size
  claim result or identical(self, old self)
  claim if result { @has_lost(old self, star) }

  place = @index.find(star) else return false
  newest = @disk.overflow(head) else head
  @bring_to_end(head, newest, star, place)
  if newest != head and @disk.size(newest) == 1 {
    @remove_with_page(head, newest, star)
  } else {
    @remove_last(head, newest, star)
  }

  true
}

// Exchanges a star with the last one on its chain's newest page.
fn GridFile.bring_to_end(edit self, head: PageId, newest: PageId, star: Star, place: Place) {
  proved require head == @directory.owner(star.point()) and @index.place(name_of(star)) == place
  proved require newest == (@disk.page(head).overflow else head)
  claim identical(@catalog, old @catalog) and identical(@directory, old @directory)
  claim @size == old @size and @disk.page(head).overflow == (old @disk).page(head).overflow
  claim @on(newest).size > 0 and @on(newest)[@on(newest).size - 1] == star

  proof if @disk.page(head).overflow is not none { @head_is_linked(head) }
  page = place.overflow_page else head
  slot = @disk.find_from(page, place.slot, star) else panic("an indexed star is on its page")
  if page != newest { @count_reads(1) }

  last = @disk.size(newest) - 1
  (leaving, substitute) = (@disk.star(page, slot), @disk.star(newest, last))
  @disk.overwrite(page, slot, substitute)
  @disk.overwrite(newest, last, leaving)
  @index.put_if_listed(substitute, Place { ..place, slot })
  @index.put_if_listed(leaving, Place { overflow_page: @disk.overflow(head), slot: last })
  proof {
    (old self).is_at_home(page, slot)
    (old self).is_at_home(newest, last)
    (old self).home_is_sound(leaving)
    (old self).home_is_sound(substitute)
  }

  prove @directory.owner(substitute.point()) == head
  prove @home(leaving) == newest and @home(substitute) == page

  // Each star is still on just its own page.
  prove every id: PageId {
    every other: Star { @is_counted(id, other) }
  } by {
    prove (old self).is_counted(id, other)
    count_with_star((old self).on(page), slot, substitute, other)
    count_with_star((old self).on(newest), last, leaving, other)
    if page == newest {
      count_with_star((old self).on(page).with_item_at(slot, substitute), last, leaving, other)
    }

    cases id == page, id == newest
  }
}

// Removes the last star of a chain's newest page, which has others unless it's the head.
fn GridFile.remove_last(edit self, head: PageId, newest: PageId, star: Star) {
  proved require head == @directory.owner(star.point())
  proved require newest == (@disk.page(head).overflow else head)
  proved require @on(newest).size > Int(newest != head)
    and @on(newest)[@on(newest).size - 1] == star
  claim @has_lost(old self, star) and @size == old @size

  @disk.swap_remove(newest, @disk.size(newest) - 1)
  remaining = @index.remove(star)
  if newest == head and remaining * 4 <= @disk.capacity * 3 { @index.drop(star.point()) }
  @catalog = proof_only(@catalog.without(name_of(star)))
}

// Removes the only star of a chain's newest overflow page, and the page with it.
fn GridFile.remove_with_page(edit self, head: PageId, newest: PageId, gone: Star) {
  proved require head == @directory.owner(gone.point()) and @disk.page(head).overflow == newest
  proved require @on(newest).size == 1 and @on(newest)[0] == gone
  claim @has_lost(old self, gone) and @size == old @size

  proof @head_is_linked(head)
  proof @is_at_home(newest, 0)
  prove @on(head)[0].point() == gone.point()
  @disk.link(head, @disk.overflow(newest))
  @disk.free(newest)
  _ = @index.remove(gone)
  @catalog = proof_only(@catalog.without(name_of(gone)))
  @chains =
    proof_only(@chains.with_entry(spot_of(gone.point()), (old self).chain(gone.point())[1..]))
  prove (old self).chain(gone.point()) == [newest] + @chain(gone.point())

  // The index has lost the only star of the page that left the chain.
  prove every star: Star { @is_indexed(star) } by {
    prove (old self).is_indexed(star)
    if (old self).stored(star) is some(kept) { (old self).is_named_at_home(newest, kept) }
  }

  // Any other head that has overflow pages is at another point.
  prove every page: PageId {
    if @directory.serves(page) { @is_head(page) }
  } by {
    prove (old self).is_head(page)
    if page != head and @disk.page(page).overflow is not none {
      (old self).head_is_linked(page)
      @directory.equal_points(@on(page)[0].point(), gone.point())
    }
  }

  // Each chain is still linked from its head.
  prove every point: Point {
    if @chain(point).size > 0 { @is_linked(point) }
  } by {
    prove (old self).is_linked(point)
    if spot_of(point) == spot_of(gone.point()) { @directory.equal_points(gone.point(), point) }
  }
}

inline fn GridFile.is_sparse(self, id: PageId) -> Bool {
  claim if result { @directory.serves(id) and @disk.page(id).overflow is none }

  @disk.size(id) * 3 <= @disk.capacity and @disk.overflow(id) is none and @directory.has_region(id)
}

// Merges a sparse page that has just lost a star, and any others that this makes room for. A page
// whose heirs were too full may never lose another star, so they offer to take it over once they're
// sparse themselves.
fn GridFile.merge_around(edit self, id: PageId) {
  claim identical(@catalog, old @catalog) and @size == old @size

  was_sparse = (@disk.size(id) + 1) * 3 <= @disk.capacity
  var changed = @merge_if_room(id)
  if changed.is_empty() and not was_sparse { changed.push(id) }

  // An opened file may have empty pages that no removal has been near. They go with its last star.
  if @size == 1 and @page_count() > 1 {
    changed = @directory.pages_in(Window { color: Range {}, brightness: Range {} })
  }

  while changed.pop() is some(page) {
    if not @is_sparse(page) { continue }
    for candidate in [page] + @directory.donors(page) { changed.append(@merge_if_room(candidate)) }
  }
}

// Merges a page into its heirs if it's sparse, and returns them if it did. Each has to be left a
// quarter empty, so that the next few insertions don't split it again.
fn GridFile.merge_if_room(edit self, id: PageId) -> List<PageId> {
  claim identical(@catalog, old @catalog) and @size == old @size

  if not @is_sparse(id) { return [] }

  size = @disk.size(id)
  heirs = @directory.heirs(id)
  have_room = heirs.all(heir => {
    @disk.overflow(heir) is none and (@disk.size(heir) + size) * 4 <= @disk.capacity * 3
  })

  if heirs.is_empty() or not (size == 0 or have_room) { return [] }

  // Such a page stays, even if it's empty, until its heirs have grown or are merged into it.
  if @directory.dwarfs(id, heirs) { return [] }

  @merge(id, heirs)
  heirs
}

// Hands a page's region and stars to its heirs.
fn GridFile.merge(edit self, id: PageId, heirs: [PageId]) {
  proved require @directory.serves(id) and @disk.page(id).overflow is none
  proved require @on(id).size == 0 or every heir in heirs { @disk.page(heir).overflow is none }
  claim identical(@catalog, old @catalog) and @size == old @size
  claim @update_reads == (old self).reads_after(Disk.stars.calls.size)

  @directory.dissolve(id, heirs)
  proof @directory.owners_serve()

  spec before = @disk
  if @disk.size(id) > 0 {
    stars = @disk.stars(id)
    heirs_read = distribute(stars, @directory, edit @disk)
    @count_reads(1 + heirs_read)
  }

  @disk.free(id)

  // Each star is still on just its own page.
  prove every page: PageId {
    every star: Star { @is_counted(page, star) }
  } by {
    (old self).home_is_sound(star)
    prove (old self).is_counted(page, star) and (old self).is_counted(id, star)
    count_served(before.page(id).stars, @directory, page, star)
  }
}

// Adds each star to the page that serves it, and returns how many pages it read to do that.
fn distribute(stars: [Star], directory: Directory, edit pages: Disk) -> Size {
  proved require every star in stars {
    is_finite(star) and pages.page(directory.owner(star.point())).overflow is none
  }

  claim pages.capacity == old pages.capacity and result == Disk.stars.calls.size
  claim every id: PageId {
    identical(pages.page(id), (old pages).page(id).plus_all(served_by(stars, directory, id)))
  }

  groups = by_page(stars, directory)
  var pages_read: Size = 0
  for heir, moved in groups {
    invariant pages.capacity == old pages.capacity and pages_read == Disk.stars.calls.size
    invariant every id: PageId {
      identical(
        pages.page(id),
        if groups.has(id) and not _rest.has(id) {
          (old pages).page(id).plus_all(served_by(stars, directory, id))
        } else {
          (old pages).page(id)
        },
      )
    }

    proof pages.pages_are_sound()
    prove identical(moved, served_by(stars, directory, heir))
    prove moved.size > 0 and directory.owner(moved[0].point()) == heir
    pages.write(heir, pages.stars(heir) + moved, none)
    pages_read += 1
  }

  pages_read
}

// This is `group_by`, written out so that the prover can follow it.
fn by_page(stars: [Star], directory: Directory) -> Map<PageId, List<Star>> {
  claim every id: PageId { is_group(result.get(id), served_by(stars, directory, id)) }

  var groups = Map<PageId, List<Star>>()
  for done, star in stars {
    invariant every id: PageId {
      is_group(groups.get(id), served_by(stars[..done], directory, id))
    }

    groups.get_or_insert(directory.page_at(star.point()), []).push(star)
  }

  groups
}
