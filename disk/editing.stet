// The changes that a caller can make to one page, whatever its form.

part of disk

// Adds a star after a page's others, and returns its slot. It returns none if the page is full.
pub inline fn Disk.append_if_room(edit self, page: PageId, star: Star) -> Size? {
  spec before = (old self).page(page)
  proved require is_finite(star)
  claim if result is none { before.stars.size == @capacity and identical(self, old self) }
  claim if result is some(slot) {
    slot == before.stars.size < @capacity and @is_after(old self, page, before.plus(star))
  }

  if @try_append_packed(page, star) is some(slot) { return slot }

  slot = @size(page)
  if slot == @capacity { return none }

  @set_slot(page, slot, star)
  slot
}

// The quick case of `append_if_room`. It returns none, and changes nothing, unless the page is
// packed and has room, and the star suits its frame.
inline fn Disk.try_append_packed(edit self, page: PageId, star: Star) -> Size? {
  spec before = (old self).page(page)
  proved require is_finite(star)
  claim if result is none { identical(self, old self) }
  claim if result is some(slot) {
    slot == before.stars.size < @capacity
      and before.overflow is none
      and @is_after(old self, page, before.plus(star))
  }

  start = @start_of(page)
  :packed(size, frame) = edit @headers[page] else return none
  id = u32.of(star.id) else return none
  if size == @capacity or not frame.admit(star.point()) { return none }

  slot: Size = size
  @keys[start + slot] = frame.key_of(star.point())
  @ids[start + slot] = id
  size += 1
  @contents = proof_only(@contents.with_item_at(page, before.stars + [star]))
  prove @is_stored(page)
  slot
}

// Puts a star in place of one of a page's own.
pub fn Disk.replace_star(edit self, page: PageId, slot: Size, star: Star) {
  require slot < @size(page)
  spec before = (old self).page(page)
  proved require is_finite(star)
  claim @is_after(old self, page, before.with_star(slot, star))

  at = @start_of(page) + slot
  if edit @headers[page] is :packed(_, frame)
      and u32.of(star.id) is some(id)
      and frame.admit(star.point()) {
    (@keys[at], @ids[at]) = (frame.key_of(star.point()), id)
    @contents = proof_only(@contents.with_item_at(page, before.with_star(slot, star).stars))
    prove @is_stored(page)
  } else {
    @set_slot(page, slot, star)
  }
}

// Takes a star off a page, and moves the last one into its slot.
pub fn Disk.swap_remove(edit self, page: PageId, slot: Size) {
  require slot < @size(page)
  spec before = (old self).page(page)
  claim @is_after(old self, page, before.minus(slot))

  (start, last) = (@start_of(page), @size(page) - 1)
  if edit @headers[page] is :packed(size, _) {
    @ids[start + slot] = @ids[start + last]
    size -= 1
  } else if @headers[page] is :plain(block) {
    whole_start = @start_of(block)
    @whole_stars[whole_start + slot] = @whole_stars[whole_start + last]
    @blocks[block].size = last
  }

  @keys[start + slot] = @keys[start + last]
  @contents = proof_only(@contents.with_item_at(page, before.minus(slot).stars))
}

// Replaces all that a page holds.
pub fn Disk.replace_page(edit self, page: PageId, stars: [Star], overflow: PageId?) {
  require stars.size <= @capacity
  proved require every star in stars { is_finite(star) }
  claim @is_after(old self, page, Page { ..(old self).page(page), stars, overflow })

  @encode(page, stars, overflow, bounds_of(stars))
}

// Sets the page that continues this one. A plain page stays plain, so doing it again is quick.
pub fn Disk.link(edit self, page: PageId, overflow: PageId?) {
  claim @is_after(old self, page, Page { ..(old self).page(page), overflow })

  if @headers[page] is :plain(block) {
    @blocks[block].overflow = overflow
  } else {
    @replace_page(page, @stars(page), overflow)
  }
}
