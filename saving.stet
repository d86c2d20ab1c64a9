// Writes the contents of a file's save. opening.stet builds a file from them again.

part of stargrid

fn GridFile.put_contents(self, edit out: List<u8>) {
  cuts = @directory.cuts()
  layout.put_header(edit out, @summary(), @update_reads)
  layout.put_scales(edit out, cuts)

  var written = 0
  for node in @directory.outline() {
    match node {
      :split(cut) => layout.put_split(edit out, cut, cuts)
      :leaf(head) => {
        stars = @chain_stars(head)
        layout.put_region(edit out, stars)
        written += stars.size
      }
    }
  }

  // That the outline has each page isn't proved, and the caller may store this over its only copy.
  if written != @size { panic("a save has all of a file's stars") }
}

fn GridFile.summary(self) -> Summary {
  Summary {
    capacity: @disk.capacity,
    size: @size,
    page_count: @page_count(),
    color_cuts: @cuts(:color).size,
    brightness_cuts: @cuts(:brightness).size,
  }
}

// Returns a chain's stars from its oldest page to its newest, which is an order in which adding
// them would make the same chain. What later removals read depends on which star is in which slot.
fn GridFile.chain_stars(self, head: PageId) -> List<Star> {
  var pages = List<PageId>(), next = @disk.overflow(head)
  while next is some(page) {
    pages.push(page)
    next = @disk.overflow(page)
  }

  var stars = @disk.stars(head)
  for _, page in reverse pages { stars.append(@disk.stars(page)) }
  stars
}
