// Hands out pages and blocks, and takes them back to be used again.

part of disk

pub fn Disk.pages_in_use(self) -> Size { @headers.size - @vacant.size }

// Returns a page that wasn't in use.
pub fn Disk.allocate(edit self) -> PageId {
  claim not (old self).page(result).is_used
  claim @is_after(old self, result, Page { ..(old self).page(result), is_used: true })

  if @vacant.pop() is some(page) { return page }

  page = PageId(@headers.size)
  @headers.push(:empty)
  @keys.grow_by(@capacity, 0)
  @contents = proof_only(@contents + [[]])
  page
}

// Discards a page's stars, and lets `allocate` use it again.
pub fn Disk.free(edit self, page: PageId) {
  proved require @page(page).is_used
  claim @is_after(old self, page, unused_page())

  @clear(page)
  @vacant.push(page)
}

fn Disk.clear(edit self, page: PageId) {
  claim page < @headers.size and @headers[page] is :empty
  claim @is_after(old self, page, Page { ..unused_page(), is_used: (old self).page(page).is_used })

  if @headers[page] is :plain(block) { @vacant_blocks.push(block) }
  @headers[page] = :empty
  @contents = proof_only(@contents.with_item_at(page, []))
}

fn Disk.allocate_block(edit self) -> BlockId {
  claim result < @blocks.size and not @vacant_blocks.has(result)
  claim every header in @headers { header != :plain(result) }
  claim @headers == old @headers and @capacity == old @capacity
  claim every id: PageId { identical(@page(id), (old self).page(id)) }

  if @vacant_blocks.pop() is some(block) { return block }

  @blocks.push(Block { size: 0, overflow: none, bounds: bounds_of([]) })
  @whole_stars.grow_by(@capacity, Star { id: 0, color: 0.0, brightness: 0.0 })
  BlockId(@blocks.size - 1)
}
