// Lists a directory as the splits that would make it, and makes one from such a list.
//
// The regions always form a tree. A split divides a leaf, and dissolving a page removes a leaf
// along with its parent. Page numbers and split numbers don't matter beyond that, so the tree is
// all that a save has to keep. An outline lists each split, then its low side, and then its high
// side.

part of directory

// A leaf is a region. The directory gives its page, and a save has its stars.
pub type Node<Leaf: Any> = split(Cut) | leaf(Leaf)

pub fn split_count<Leaf: Any>(outline: [Node<Leaf>]) -> Size {
  outline.count(node => node is :split(_))
}

// Takes one step for each page, however many cells there are. It works backward from the highest
// corner of the plane, and joins the two sides of each split once it has listed both.
pub fn Directory.outline(self) -> List<Node<PageId>> {
  var nodes = List<Node<PageId>>(), high_sides = List<Region>()
  var corner = Point { color: F64.infinity(), brightness: F64.infinity() }
  loop {
    page = @page_at(corner)
    nodes.push(:leaf(page))

    // The parent of this region, or of several that are joined, is the split at its newest edge.
    var region = @regions[page]
    while newest_edge(region) is some(Edge { axis, side: :high }) {
      above = (high_sides.pop() else panic("a split's high side is listed first")).on(axis)
      nodes.push(:split(Cut { axis, at: above.low }))
      joined = Span { ..region.on(axis), high: above.high, high_split: above.high_split }
      region = with_span(region, axis, joined)
    }

    edge = newest_edge(region) else break
    high_sides.push(region)
    corner = highest_corner_below(region, edge.axis)
  }

  nodes.reverse()
  nodes
}

// Returns the highest point that's across a region's low edge on one axis.
fn highest_corner_below(region: Region, axis: Axis) -> Point {
  var end = Point { color: region.color.high, brightness: region.brightness.high }
  end.on(axis) = region.on(axis).low
  Point {
    color: end.color.nextafter(-F64.infinity()),
    brightness: end.brightness.nextafter(-F64.infinity()),
  }
}

// Returns the directory that has an outline's splits, which use just these cuts. Its pages are
// numbered from 0, whatever the leaves hold.
pub fn Directory.from_outline<Leaf: Any>(cuts: PerAxis<[F64]>, outline: [Node<Leaf>]) -> Directory {
  proved require are_cuts(cuts.color) and are_cuts(cuts.brightness)
  claim every page: PageId {
    if result.serves(page) { page <= split_count(outline) }
  }

  var directory = Directory { grid: Grid.with_cuts(cuts), regions: [whole_plane()] }
  var waiting: List<PageId> = [0]
  for done, node in outline {
    invariant directory.regions.size == split_count(outline[..done]) + 1

    page = waiting.pop() else panic("an outline ends with its last page")
    :split(cut) = node else continue
    new_page = PageId(directory.regions.size)
    given = directory.split(page, cut, new_page)
    waiting.extend(if given is :high { [new_page, page] } else { [page, new_page] })
  }

  directory
}
