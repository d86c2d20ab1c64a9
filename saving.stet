// Gathers what a save needs from a file.

part of stargrid

fn GridFile.summary(self) -> Summary {
  Summary {
    capacity: @disk.capacity,
    size: @size,
    page_count: @page_count(),
    color_cuts: @cuts(:color).size,
    brightness_cuts: @cuts(:brightness).size,
  }
}

// Returns a chain's stars from its oldest page to its newest, which is an order in which adding
// them would make the same chain. What later removals read depends on which star is in which slot.
fn GridFile.chain_stars(self, head: PageId) -> List<Star> {
  var pages = List<PageId>(), next = @disk.overflow(head)
  while next is some(page) {
    pages.push(page)
    next = @disk.overflow(page)
  }

  var stars = @disk.stars(head)
  for _, page in reverse pages { stars.append(@disk.stars(page)) }
  stars
}
