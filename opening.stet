// Builds the file that a snapshot describes.
//
// The directory comes first, with every page empty. The stars are then added as any others are, so
// they're packed, chained and indexed by the same code, and no page has to be split.

part of stargrid

fn GridFile.restore(saved: Snapshot) -> GridFile {
  splits = saved.outline.map(entry => if entry is :split(cut) { some(cut) } else { none })
  cuts = plane.PerAxis { color: saved.cuts.color[..], brightness: saved.cuts.brightness[..] }
  var file = GridFile {
    directory: Directory.from_outline(cuts, splits),
    disk: Disk.with_pages(saved.summary.capacity, splits.count(cut => cut is not none) + 1),
    update_reads: saved.update_reads,
  }

  for entry in saved.outline {
    if entry is :region(stars) { file.fill(stars) }
  }

  file
}

// Adds one region's stars. `insert` would search the page for each, which takes quadratic time if
// the capacity is large.
fn GridFile.fill(edit self, stars: [Star]) {
  for star in stars {
    @highest_id = max(@highest_id, star.id)
    @add_to_chain(@directory.page_at(star.point()), star)
    @size += 1
  }
}
