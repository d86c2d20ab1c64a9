// Finds the stars that a shift would move, checks that they all can, and only then moves them.

part of stargrid

fn shifted(star: Star, offset: F64) -> Star {
  claim identical(result, plus(star, offset))
  claim result.id == star.id and identical(result.color, star.color)

  Star { ..star, brightness: rounded_sum(star.brightness, offset) }
}

// Returns the stars in a window, and the reads that a shift counts for them.
fn GridFile.find_to_shift(self, window: Window) -> Found {
  proved require plane.is_forward(window)
  claim @are_in_box(result.stars, window)

  // A search would count just these pages, but a shift counts the ones that it skips too.
  pages = @pages_to_read(window)
  var search_reads: Size = 0
  stars = @disk.collect_inside(pages, window, edit search_reads)
  prove every star: Star {
    stars.count_of(star) == Int(@holds(star) and is_within(star.point(), window))
  } by {
    @count_within(pages, window, star)
  }

  Found { stars, pages_read: @reads_to_find(window, pages) }
}

// Fails unless each of the window's stars has a place to go. Two records that became the same would
// be kept as one, and so a star would be lost. Returns how many places it looked up in the file.
fn GridFile.check_targets(self, stars: [Star], offset: F64, window: Window) -> Size fails BadShift {
  proved require every star in stars { is_finite(star) }
  claim succeeds == @are_clear(stars, offset, window)

  var targets = Set<Identity>(), looked_up: Size = 0
  targets.reserve(stars.size)
  for done, star in stars {
    invariant @are_clear(stars[..done], offset, window)
    invariant every name: Identity {
      targets.has(name) == any i in 0..done { name_of(plus(stars[i], offset)) == name }
    }

    target = shifted(star, offset)
    if not target.brightness.is_finite() { fail :too_far(star) }
    if not targets.add(identity_of(target)) { fail :collision(star) }

    // A star that's in the window isn't in the way, since it moves too.
    if plane.is_inside(target, window) { continue }
    if @has(@directory.page_at(target.point()), target) { fail :collision(star) }
    looked_up += 1
  }

  looked_up
}

// Moving a star takes about as long as dropping or adding a cut does, if there are this many cuts.
const cuts_per_move = 16

// Each star is added again as soon as it's removed, unless one that has yet to move is in its way.
// Removing them all first would merge their pages, only to split them again.
//
// But where pages have few stars, each move may drop a cut and add another, which takes time in
// proportion to all the cuts. Once that has cost as much as the moves will, the rest of the stars
// are all removed before any is added.
fn GridFile.move_all(edit self, stars: [Star], offset: F64) {
  proved require every star: Star { stars.count_of(star) <= Int(@holds(star)) }
  proved require every star in stars { is_finite(plus(star, offset)) }
  proved require @stay_apart(stars, offset)
  claim every star: Star {
    Int(@holds(star)) == (old self).count_after(stars, offset, star)
  }

  claim @size == old @size

  var waiting = List<Star>(), allowance = stars.size * cuts_per_move
  for done, star in stars {
    invariant every other: Star { stars[done..].count_of(other) <= Int(@holds(other)) }
    invariant every other: Star {
      Int(@holds(other)) + waiting.count_of(other)
        == (old self).count_after(stars[..done], offset, other)
    }

    invariant every other in waiting { is_finite(other) }
    invariant @size + waiting.size == old @size

    target = shifted(star, offset)
    proof { (old self).count_after_next(stars, done, offset) }
    before = @cut_count()
    @take_out(star)
    between = @cut_count()
    if allowance < 0 or not @put_back(target) { waiting.push(target) }
    changes = (before - between) + (@cut_count() - between)
    allowance -= changes * before
  }

  for done, target in waiting {
    invariant every other: Star {
      Int(@holds(other)) + waiting[done..].count_of(other)
        == (old self).count_after(stars, offset, other)
    }

    invariant @size + waiting.size - done == old @size

    proof @stored_are_held()
    _ = @put_back(target)
  }
}

fn GridFile.cut_count(self) -> Int { @cuts(:color).size + @cuts(:brightness).size }

fn GridFile.take_out(edit self, star: Star) {
  proved require @holds(star)
  claim @size == old @size - 1
  claim every other: Star {
    Int(@holds(other)) == Int((old self).holds(other)) - Int(identical(other, star))
  }

  _ = @remove(star)
}

fn GridFile.put_back(edit self, star: Star) -> Bool {
  claim result == ((old self).stored(star) is none) and @size == old @size + Int(result)
  claim every other: Star {
    Int(@holds(other)) == Int((old self).holds(other)) + Int(result and identical(other, star))
  }

  @insert(star) catch _ { panic("a shift has checked that its stars are finite") }
}
