// Shares a page's stars with a new page, when its region is split.

part of disk

// Moves a page's stars that are on one side of a cut to an empty page, and shrinks its bounds. Any
// overflow pages go with the first of its `stars`, and so don't have to be read.
pub fn Disk.divide(edit self, page: PageId, stars: [Star], other: PageId, cut: Cut, side: Side) {
  spec before = (old self).page(page)
  proved require identical(stars, before.stars), stars.size > 0, other != page
  claim @is_divided(old self, page, other, cut, side)

  @clear(other)
  if @headers[page] is :packed(_, frame) {
    return @divide_packed(page, stars, frame, other, cut, side)
  }

  overflow = @overflow(page)
  @replace_with_half(other, stars, overflow, cut, side)
  @replace_with_half(page, stars, overflow, cut, side.opposite())
}

fn Disk.replace_with_half(
  edit self,
  page: PageId,
  stars: [Star],
  overflow: PageId?,
  cut: Cut,
  side: Side,
) {
  spec whole = Page { ..(old self).page(page), stars, overflow }
  proved require stars.size > 0, every star in stars { is_finite(star) }
  claim @is_after(old self, page, whole.half(cut, side))

  half = stars.filter(star => cut.side_of(star) == side)
  @replace_page(page, half, if cut.side_of(stars[0]) == side { overflow } else { none })
}

// Which side a star goes to is hard to predict, so it's stored on both, and counted on one.
inline fn Disk.divide_packed(
  edit self,
  page: PageId,
  stars: [Star],
  frame: Frame,
  other: PageId,
  cut: Cut,
  side: Side,
) {
  proved require page < @headers.size and other < @headers.size and @headers[other] is :empty
  proved require @headers[page] is :packed(_, own) and own == frame
  proved require identical(stars, @page(page).stars), other != page
  claim @is_divided(old self, page, other, cut, side)

  (start, other_start) = (@start_of(page), @start_of(other))
  prove @is_stored(page) and @is_stored(other)
  @ids.grow_to(other_start + @capacity, 0)
  spec (keys, ids) = (@keys, @ids)
  spec var gone: List<Star> = [], kept: List<Star> = []
  var moved = 0
  for slot, star in stars {
    invariant identical(gone, on_side(stars[..slot], cut, side))
    invariant identical(kept, on_side(stars[..slot], cut, side.opposite()))
    invariant every at in 0..keys.size {
      start <= at < start + slot or other_start <= at < other_start + slot or @keys[at] == keys[at]
    }

    invariant every at in 0..ids.size {
      start <= at < start + slot or other_start <= at < other_start + slot or @ids[at] == ids[at]
    }

    // Each side's stars so far are at the start of its page.
    invariant are_packed(gone, frame, @keys, @ids, other_start)
    invariant are_packed(kept, frame, @keys, @ids, start)

    prove is_packed(star, frame, @keys, @ids, start + slot)
    (key, id) = (@keys[start + slot], @ids[start + slot])
    (@keys[start + slot - moved], @ids[start + slot - moved]) = (key, id)
    (@keys[other_start + moved], @ids[other_start + moved]) = (key, id)
    moved += Int(cut.side_of(star) == side)
    spec gone = if cut.side_of(star) == side { gone + [star] } else { gone }
    spec kept = if cut.side_of(star) == side { kept } else { kept + [star] }
  }

  @headers[other] =
    shrunk_header(proof_only(gone), moved, frame, @keys, proof_only(@ids), other_start)
  @headers[page] =
    shrunk_header(proof_only(kept), stars.size - moved, frame, @keys, proof_only(@ids), start)
  @contents = proof_only(@contents.with_item_at(other, gone).with_item_at(page, kept))
  prove @is_stored(page)
  prove @is_stored(other)
}

inline fn shrunk_header(
  stars: ProofOnly<List<Star>>,
  size: Int,
  frame: Frame,
  keys: [Key],
  ids: ProofOnly<List<u32>>,
  start: Int,
) -> Header {
  proved require size == stars.size and are_packed(stars, frame, keys, ids, start)
  claim match result {
    :packed(count, shrunk) => count == size and are_packed(stars, shrunk, keys, ids, start)
    :plain(_) => false
    :empty => size == 0
  }

  if size == 0 { return :empty }

  :packed(u16(size), frame.shrunk_to(keys[start..][..size]))
}
