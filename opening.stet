// Builds the file that a snapshot describes.
//
// The directory comes first, with every page empty. The stars are then added as any others are, so
// they're packed, chained and indexed by the same code, and no page has to be split.

part of stargrid

fn GridFile.restore(saved: Snapshot) -> GridFile {
  proved require saved.can_be_built()
  claim every star: Star { result.holds(star) == snapshot.lists(saved.outline, star) }
  claim result.size == snapshot.star_count(saved.outline)
  claim result.disk.capacity == saved.summary.capacity

  cuts = plane.PerAxis { color: saved.cuts.color[..], brightness: saved.cuts.brightness[..] }
  var file = GridFile {
    directory: Directory.from_outline(cuts, saved.outline),
    disk: Disk.with_pages(saved.summary.capacity, split_count(saved.outline) + 1),
    update_reads: saved.update_reads,
  }

  for done, node in saved.outline {
    invariant every star: Star {
      file.holds(star) == snapshot.lists(saved.outline[..done], star)
    }

    invariant file.size == snapshot.star_count(saved.outline[..done])
    invariant file.disk.capacity == saved.summary.capacity

    proof file.stored_are_held()
    if node is :leaf(stars) { file.fill(stars) }
  }

  file
}

// Adds one region's stars. `insert` would search the page for each, which takes quadratic time if
// the capacity is large.
fn GridFile.fill(edit self, stars: [Star]) {
  proved require snapshot.are_distinct(stars)
  proved require every star in stars { is_finite(star) and @stored(star) is none }
  claim every star: Star {
    @holds(star) == ((old self).holds(star) or is_among(star, stars))
  }

  claim @size == old @size + stars.size

  for done, star in stars {
    // The file has gained just the stars so far.
    invariant every other: Star {
      @holds(other) == ((old self).holds(other) or is_among(other, stars[..done]))
    }

    invariant every i in done..stars.size { @stored(stars[i]) is none }

    @highest_id = max(@highest_id, star.id)
    @add_star(@directory.page_at(star.point()), star)
    @size += 1
  }
}
