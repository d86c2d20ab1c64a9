// Chooses whether a page is packed or plain, and lays out its stars in that form.

part of disk

// Lays out a whole page afresh. It's packed if that loses nothing, and otherwise plain.
fn Disk.encode(edit self, page: PageId, stars: [Star], overflow: PageId?, bounds: Window) {
  proved require stars.size <= @capacity, has_no_nan(bounds)
  proved require every star in stars { is_finite(star) and is_within(star.point(), bounds) }
  claim @is_after(old self, page, Page { ..(old self).page(page), stars, overflow })

  @clear(page)
  may_pack = overflow is none
    and @capacity <= u16.max_value()
    and stars.all(star => u32.of(star.id) is not none)
  if may_pack and Frame.around(stars, bounds) is some(frame) {
    @encode_packed(page, stars, frame)
  } else {
    @encode_plain(page, stars, Block { size: stars.size, overflow, bounds })
  }
}

inline fn Disk.encode_packed(edit self, page: PageId, stars: [Star], frame: Frame) {
  proved require page < @headers.size and @headers[page] is :empty
  proved require stars.size <= @capacity
  proved require every star in stars { is_finite(star) and frame.gives_back(star.point()) }
  claim @is_after(old self, page, Page { ..(old self).page(page), stars })

  start = @start_of(page)
  @ids.grow_to(start + @capacity, 0)
  for slot, star in stars {
    @keys[start + slot] = frame.key_of(star.point())
    @ids[start + slot] = u32(star.id)
  }

  @headers[page] = :packed(u16(stars.size), frame)
  @contents = proof_only(@contents.with_item_at(page, stars))
}

inline fn Disk.encode_plain(edit self, page: PageId, stars: [Star], header: Block) {
  proved require page < @headers.size and @headers[page] is :empty
  proved require header.size == stars.size, stars.size <= @capacity, has_no_nan(header.bounds)
  proved require every star in stars { is_finite(star) and is_within(star.point(), header.bounds) }
  claim @is_after(old self, page, Page {
    ..(old self).page(page),
    stars,
    overflow: header.overflow,
  })

  block = @allocate_block()
  (start, whole_start) = (@start_of(page), @start_of(block))
  for slot, star in stars { @keys[start + slot] = hash_of(star.point()) }
  @whole_stars[whole_start..][..stars.size].copy_from(stars)
  @blocks[block] = header
  @headers[page] = :plain(block)
  @contents = proof_only(@contents.with_item_at(page, stars))
}

fn hash_of(point: Point) -> Key {
  (color, brightness) = bits_of(point)
  mixed = color ^ brightness.rotate_left(29)
  Key((mixed *% 0x9e37_79b9_7f4a_7c15) >> 48)
}

// Puts a star in a slot that's in use, or in the first one that isn't. This works on a page of any
// form, but is slow unless it's plain, so callers try a packed page's own frame first.
inline fn Disk.set_slot(edit self, page: PageId, slot: Size, star: Star) {
  spec before = (old self).page(page)
  proved require is_finite(star), slot <= before.stars.size, slot < @capacity
  claim @is_after(old self, page, before.with_star(slot, star))

  if @headers[page] is :plain(block) {
    (at, whole_at) = (@start_of(page) + slot, @start_of(block) + slot)
    @keys[at] = hash_of(star.point())
    @whole_stars[whole_at] = star
    edit header = @blocks[block]
    header.size = max(header.size, slot + 1)
    header.bounds = widened(header.bounds, star)
    @contents = proof_only(@contents.with_item_at(page, before.with_star(slot, star).stars))
    prove @is_stored(page)
  } else {
    @reencode_with_star(page, slot, star)
  }
}

// The page may get more decimal places, or become plain, if the star needs that.
fn Disk.reencode_with_star(edit self, page: PageId, slot: Size, star: Star) {
  spec before = (old self).page(page)
  proved require is_finite(star), slot <= before.stars.size, slot < @capacity
  proved require before.overflow is none
  claim @is_after(old self, page, before.with_star(slot, star))

  var stars = @stars(page)
  if slot < stars.size { stars[slot] = star } else { stars.push(star) }
  @encode(page, stars, none, widened(@bounds(page), star))
}
