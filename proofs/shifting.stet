part of stargrid

// Whether each of these stars has a place of its own to go to.
spec fn GridFile.are_clear(self, stars: [Star], offset: F64, box: Window) -> Bool {
  every i, star in stars {
    target = plus(star, offset)
    is_finite(target)
      and (is_within(target.point(), box) or @stored(target) is none)
      and every earlier in 0..i { plus(stars[earlier], offset) != target }
  }
}

spec fn targets_of(stars: [Star], offset: F64) -> [Star] { stars.map(star => plus(star, offset)) }

// How many times the file would have a star, once these had moved.
spec fn GridFile.count_after(self, stars: [Star], offset: F64, star: Star) -> Int {
  Int(@holds(star)) - stars.count_of(star) + targets_of(stars, offset).count_of(star)
}

spec fn GridFile.stay_apart(self, stars: [Star], offset: F64) -> Bool {
  every a: Star {
    @count_after(stars, offset, a) <= 1 and every b: Star {
      if a == b and @count_after(stars, offset, a) > 0 and @count_after(stars, offset, b) > 0 {
        identical(a, b)
      }
    }
  }
}

proof fn GridFile.clear_means_can_shift(self, stars: [Star], offset: F64, box: Window) {
  require @are_in_box(stars, box)
  claim every star in stars { is_finite(star) }
  claim @are_clear(stars, offset, box) == @can_shift(offset, box)
}

proof fn GridFile.targets_are_apart(self, stars: [Star], offset: F64, box: Window) {
  require @are_in_box(stars, box), @are_clear(stars, offset, box)
  claim @stay_apart(stars, offset)
}

proof fn GridFile.counts_give_shift(
  self,
  before: GridFile,
  stars: [Star],
  offset: F64,
  box: Window,
) {
  require before.are_in_box(stars, box)
  require every star: Star { Int(@holds(star)) == before.count_after(stars, offset, star) }
  claim @has_shifted(before, offset, box)

  prove every star: Star {
    if @holds(star) {
      any source: Star {
        before.holds(source) and identical(after_shift(source, offset, box), star)
      }
    }
  } by {
    count_of_identical(targets_of(stars, offset), star)
  }
}

proof fn GridFile.count_after_next(self, stars: [Star], done: Int, offset: F64) {
  require 0 <= done < stars.size
  claim every star: Star {
    @count_after(stars[..done + 1], offset, star)
      == @count_after(stars[..done], offset, star)
        - Int(identical(stars[done], star))
        + Int(identical(plus(stars[done], offset), star))
  }
}
