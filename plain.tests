// A plain grid file, whose pages are lists of stars. The real one has to give the same answers, and
// make the same pages and cuts with the same number of reads.

import ./stargrid { Found, Range, Star }
import ./directory { Directory }
import ./disk { PageId }
import ./plane { Point, Window, bounds_of, is_inside, overlap, widened }
import ./split

// A head page's stars, its overflow pages with the newest last, and bounds that never shrink.
data Chain { head: List<Star>, overflow: List<List<Star>>, bounds: Window }

fn Chain.new(take head: List<Star>, take overflow: List<List<Star>> = []) -> Chain {
  Chain { bounds: bounds_of(head), head, overflow }
}

fn Chain.stars(self) -> List<Star> { @head + @overflow.flatten() }

pub type PlainFile {
  capacity: Int,
  pub readonly directory: Directory,
  chains: Map<PageId, Chain>,
  last_page: PageId = 0,
  pub readonly update_reads: Int = 0,
}

pub fn PlainFile.new(capacity: Int) -> PlainFile {
  PlainFile { capacity, directory: Directory(0), chains: Map.of_pairs([(PageId(0), Chain([]))]) }
}

fn point_of(star: Star) -> Point { Point { color: star.color, brightness: star.brightness } }

fn PlainFile.chain(self, id: PageId) -> edit Chain { @chains.get(id) else panic("no such page") }

pub fn PlainFile.page_count(self) -> Int {
  @chains.map((_, chain) => 1 + chain.overflow.size).sum()
}

pub fn PlainFile.lookup(self, color: F64, brightness: F64) -> Found {
  point = Point { color, brightness }
  chain = @chain(@directory.page_at(point))
  stars = chain.stars().filter(star => point_of(star) == point)
  Found { pages_read: if stars.is_empty() { 1 } else { 1 + chain.overflow.size }, stars }
}

pub fn PlainFile.search(self, color: Range, brightness: Range) -> Found {
  window = Window { color, brightness }
  var found = Found { stars: [], pages_read: 0 }
  for _, chain in @chains {
    if overlap(chain.bounds, window) {
      found.stars.append(chain.stars().filter(star => is_inside(star, window)))
      found.pages_read += 1 + chain.overflow.size
    }
  }

  found
}

pub fn PlainFile.insert(edit self, star: Star) -> Bool {
  @update_reads += 1
  id = @directory.page_at(point_of(star))
  Chain { head, overflow, bounds } = copy @chain(id)
  if @chain(id).stars().has(star) { return false }

  stars = head + [star]
  if head.size < @capacity and (overflow.is_empty() or point_of(head[0]) == point_of(star)) {
    @chains[id] = Chain { head: stars, overflow, bounds: widened(bounds, star) }
  } else if split.choose(stars, @directory.cuts()) is some(cut) {
    @last_page += 1
    given = @directory.split(id, cut, @last_page)
    for (page, side) in [(@last_page, given), (id, given.opposite())] {
      half = stars.filter(one => cut.side_of(one) == side)
      @chains[page] = if cut.side_of(head[0]) == side { Chain(half, overflow) } else { Chain(half) }
    }
  } else {
    @chains[id] = Chain([star], overflow + [head])
  }

  true
}

pub fn PlainFile.remove(edit self, star: Star) -> Bool {
  @update_reads += 1
  id = @directory.page_at(point_of(star))
  var chain = copy @chain(id)
  if chain.head.find(star) is some(slot) {
    chain.head.swap_remove(slot)
  } else {
    edit page = chain.overflow.first_where(stars => stars.has(star)) else return false
    page[page.find(star) else panic("it's there")] = chain.head.remove(chain.head.size - 1)
    @update_reads += 1
  }

  if chain.head.is_empty() and chain.overflow.pop() is some(next) {
    chain = Chain(next, chain.overflow)
    @update_reads += 1
  }

  was_sparse = @is_sparse(id)
  @chains[id] = chain
  var changed = @merge_if_room(id)
  if changed.is_empty() and not was_sparse { changed.push(id) }
  while changed.pop() is some(page) {
    if not @is_sparse(page) { continue }
    for candidate in [page] + @directory.donors(page) { changed.append(@merge_if_room(candidate)) }
  }

  true
}

fn PlainFile.is_sparse(self, id: PageId) -> Bool {
  @chains.get(id) is some(chain) and chain.overflow.is_empty() and chain.head.size * 3 <= @capacity
}

fn PlainFile.merge_if_room(edit self, id: PageId) -> List<PageId> {
  if not @is_sparse(id) { return [] }

  stars = copy @chain(id).head
  heirs = @directory.heirs(id)
  have_room = heirs.all(heir => {
    chain = @chain(heir)
    chain.overflow.is_empty() and (chain.head.size + stars.size) * 4 <= @capacity * 3
  })

  if heirs.is_empty() or not (stars.is_empty() or have_room) { return [] }
  if @directory.dwarfs(id, heirs) { return [] }

  @directory.dissolve(id, heirs)
  _ = @chains.swap_remove(id)
  @update_reads += Int(not stars.is_empty())
  for heir, moved in stars.group_by(star => @directory.page_at(point_of(star))) {
    @chains[heir] = Chain(@chain(heir).head + moved)
    @update_reads += 1
  }

  heirs
}
