// Merges pages that removals have left sparse into their neighbors.

part of stargrid

// A page is sparse, and worth merging, when it's at most a third full.
inline fn is_sparse(stars: Int, capacity: Capacity) -> Bool { stars * 3 <= capacity }

// A merge has to leave each heir a quarter empty, so that the next few insertions don't split it.
inline fn has_room_to_spare(stars: Int, capacity: Capacity) -> Bool { stars * 4 <= capacity * 3 }

inline fn GridFile.is_sparse_head(self, id: PageId) -> Bool {
  claim if result { @directory.serves(id) and @disk.page(id).overflow is none }

  is_sparse(@disk.size(id), @disk.capacity)
    and @disk.overflow(id) is none
    and @directory.has_region(id)
}

// Merges a sparse page that has just lost a star, and any others that this makes room for.
fn GridFile.merge_after_removal(edit self, id: PageId) {
  claim identical(@catalog, old @catalog) and @size == old @size

  was_sparse = is_sparse(@disk.size(id) + 1, @disk.capacity)
  heirs = @merge_if_room(id)
  if @size == 0 and @page_count() > 1 {
    // An opened file may have empty pages that no removal has been near.
    @merge_around(@directory.pages_in(Window { color: Range {}, brightness: Range {} }))
  } else if not heirs.is_empty() {
    @merge_around(heirs)
  } else if not was_sparse {
    @merge_around([id])
  }
}

// Tries to merge each of these pages that's sparse, and the neighbors that it's an heir of, and
// goes on from any heir that takes one over. A page whose heirs were too full may never lose
// another star, so this is how they offer to take it once they're sparse themselves.
fn GridFile.merge_around(edit self, take pages: List<PageId>) {
  claim identical(@catalog, old @catalog) and @size == old @size

  var waiting = pages
  while waiting.pop() is some(page) {
    if not @is_sparse_head(page) { continue }
    for candidate in [page] + @directory.donors(page) { waiting.append(@merge_if_room(candidate)) }
  }
}

// Merges a page into its heirs if it's sparse and they have room, and returns them if it did. An
// empty page needs no room.
fn GridFile.merge_if_room(edit self, id: PageId) -> List<PageId> {
  claim identical(@catalog, old @catalog) and @size == old @size

  if not @is_sparse_head(id) { return [] }

  size = @disk.size(id)
  heirs = @directory.heirs(id)
  have_room = heirs.all(heir => {
    @disk.overflow(heir) is none and has_room_to_spare(@disk.size(heir) + size, @disk.capacity)
  })

  if heirs.is_empty() or not (size == 0 or have_room) { return [] }

  // Such a page stays, even if it's empty, until its heirs have grown or are merged into it.
  if @directory.dwarfs(id, heirs) { return [] }

  @merge(id, heirs)
  heirs
}

// Hands a page's region and stars to its heirs.
fn GridFile.merge(edit self, id: PageId, heirs: [PageId]) {
  proved require @directory.serves(id) and @disk.page(id).overflow is none
  proved require @on(id).size == 0 or every heir in heirs { @disk.page(heir).overflow is none }
  claim identical(@catalog, old @catalog) and @size == old @size
  claim @update_reads == (old self).reads_after(Disk.stars.calls.size)

  @directory.dissolve(id, heirs)
  proof @directory.owners_serve()

  spec before = @disk
  var pages_read: Size = 0
  if @disk.size(id) > 0 {
    stars = @disk.stars(id)
    pages_read = 1 + distribute(stars, @directory, edit @disk)
  }

  @disk.free(id)

  // Each star is still on just its own page.
  prove every page: PageId {
    every star: Star { @is_counted(page, star) }
  } by {
    (old self).home_is_sound(star)
    prove (old self).is_counted(page, star) and (old self).is_counted(id, star)
    count_served(before.page(id).stars, @directory, page, star)
  }

  @count_reads(pages_read)
}

// Adds each star to the page that serves it, and returns how many pages it read to do that.
fn distribute(stars: [Star], directory: Directory, edit pages: Disk) -> Size {
  proved require every star in stars {
    is_finite(star) and pages.page(directory.owner(star.point())).overflow is none
  }

  claim pages.capacity == old pages.capacity and result == Disk.stars.calls.size
  claim every id: PageId {
    identical(pages.page(id), (old pages).page(id).plus_all(served_by(stars, directory, id)))
  }

  groups = by_page(stars, directory)
  var pages_read: Size = 0
  for heir, moved in groups {
    // Each read so far has been counted.
    invariant pages.capacity == old pages.capacity and pages_read == Disk.stars.calls.size

    // The heirs so far have gained their stars, and no other page has changed.
    invariant every id: PageId {
      identical(
        pages.page(id),
        if groups.has(id) and not _rest.has(id) {
          (old pages).page(id).plus_all(served_by(stars, directory, id))
        } else {
          (old pages).page(id)
        },
      )
    }

    proof pages.pages_are_sound()
    prove identical(moved, served_by(stars, directory, heir))
    prove moved.size > 0 and directory.owner(moved[0].point()) == heir
    pages.replace_page(heir, pages.stars(heir) + moved, none)
    pages_read += 1
  }

  pages_read
}

// This is `group_by`, written out so that the prover can follow it.
fn by_page(stars: [Star], directory: Directory) -> Map<PageId, List<Star>> {
  claim every id: PageId { is_group(result.get(id), served_by(stars, directory, id)) }

  var groups = Map<PageId, List<Star>>()
  for done, star in stars {
    invariant every id: PageId {
      is_group(groups.get(id), served_by(stars[..done], directory, id))
    }

    groups.get_or_insert(directory.page_at(star.point()), []).push(star)
  }

  groups
}
