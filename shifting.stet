// Finds the stars that a shift would move, checks that they all can, and only then moves them.

part of stargrid

fn shifted(star: Star, offset: F64) -> Star {
  Star { ..star, brightness: rounded_sum(star.brightness, offset) }
}

// Returns the stars in a window. A page that serves part of it counts as read even if its bounds
// let it be skipped. Those aren't saved, so otherwise a reopened file would count fewer reads.
fn GridFile.read_for_update(edit self, window: Window) -> List<Star> {
  pages = @pages_to_read(window)
  var reads: Size =
    @directory.pages_in(window).size - pages.count(page => @directory.has_region(page))
  stars = @disk.collect_inside(pages, window, edit reads)
  @update_reads = min(@update_reads + reads, Size.largest())
  stars
}

// Returns why the window's stars can't be shifted, if they can't. Two records that became the same
// would be kept as one, and so a star would be lost.
fn GridFile.obstacle(edit self, stars: [Star], offset: F64, window: Window) -> BadShift? {
  var targets = Set<StarKey>()
  targets.reserve(stars.size)
  for star in stars {
    target = shifted(star, offset)
    if not target.brightness.is_finite() { return :too_far(star) }
    if not targets.add(key_of(target)) { return :collision(star) }

    // A star that's in the window isn't in the way, since it moves too.
    if not plane.is_inside(target, window) and @has(@directory.page_at(target.point()), target) {
      return :collision(star)
    }
  }

  none
}

// Each star is added again as soon as it's removed, unless one that has yet to move is in its way.
// Removing them all first would merge their pages, only to split them again.
fn GridFile.move_all(edit self, stars: [Star], offset: F64) {
  var waiting = List<Star>()
  for star in stars {
    target = shifted(star, offset)
    _ = @remove(star)
    if not @put_back(target) { waiting.push(target) }
  }

  for target in waiting { _ = @put_back(target) }
}

fn GridFile.put_back(edit self, star: Star) -> Bool {
  @insert(star) catch _ { panic("a shift has checked that its stars are finite") }
}
