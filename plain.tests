// A plain grid file, whose pages are lists of stars. The real one has to give the same answers, and
// make the same pages and cuts with the same number of reads.

import ./stargrid { Found, Range, Star }
import ./directory { Directory }
import ./disk { PageId }
import ./plane { Point, Window, bounds_of, is_inside, overlap, widened }
import ./split

// A region's stars, which fill pages in this order, and bounds that don't shrink as they're
// removed.
data Chain { stars: List<Star>, bounds: Window }

fn Chain.new(take stars: List<Star>) -> Chain { Chain { bounds: bounds_of(stars), stars } }

pub type PlainFile {
  capacity: Int,
  pub readonly directory: Directory,
  chains: Map<PageId, Chain>,
  last_page: PageId = 0,
  pub readonly update_reads: Int = 0,
}

pub fn PlainFile.new(capacity: Int) -> PlainFile {
  PlainFile { capacity, directory: Directory(0), chains: Map.of_pairs([(PageId(0), Chain([]))]) }
}

fn point_of(star: Star) -> Point { Point { color: star.color, brightness: star.brightness } }

fn PlainFile.chain(self, id: PageId) -> edit Chain { @chains.get(id) else panic("no such page") }

fn PlainFile.pages_for(self, stars: [Star]) -> Int { max(stars.size.ceil_div(@capacity), 1) }

pub fn PlainFile.page_count(self) -> Int {
  @chains.map((_, chain) => @pages_for(chain.stars)).sum()
}

pub fn PlainFile.lookup(self, color: F64, brightness: F64) -> Found {
  point = Point { color, brightness }
  stars = @chain(@directory.page_at(point)).stars.filter(star => point_of(star) == point)
  Found { pages_read: @pages_for(stars), stars }
}

pub fn PlainFile.search(self, color: Range, brightness: Range) -> Found {
  window = Window { color, brightness }
  var found = Found { stars: [], pages_read: 0 }
  for _, chain in @chains {
    if overlap(chain.bounds, window) {
      found.stars.append(chain.stars.filter(star => is_inside(star, window)))
      found.pages_read += @pages_for(chain.stars)
    }
  }

  found
}

pub fn PlainFile.insert(edit self, star: Star) -> Bool {
  @update_reads += 1
  id = @directory.page_at(point_of(star))
  if @chain(id).stars.has(star) { return false }

  stars = @chain(id).stars + [star]
  if stars.size <= @capacity {
    @chains[id] = Chain { stars, bounds: widened(@chain(id).bounds, star) }
  } else if split.choose(@chain(id).stars[..@capacity] + [star], @directory.cuts()) is some(cut) {
    @last_page += 1
    given = @directory.split(id, cut, @last_page)
    for (page, side) in [(@last_page, given), (id, given.opposite())] {
      @chains[page] = Chain(stars.filter(one => cut.side_of(one) == side))
    }
  } else {
    @chains[id] = Chain(stars)
  }

  true
}

pub fn PlainFile.remove(edit self, star: Star) -> Bool {
  @update_reads += 1
  id = @directory.page_at(point_of(star))
  at = @chain(id).stars.find(star) else return false

  // The last star takes its place, and may be on another page.
  @update_reads += Int(at / @capacity != (@chain(id).stars.size - 1) / @capacity)
  was_sparse = @is_sparse(id)
  @chain(id).stars.swap_remove(at)
  var changed = @merge_if_room(id)
  if changed.is_empty() and not was_sparse { changed.push(id) }
  while changed.pop() is some(page) {
    if not @is_sparse(page) { continue }
    for candidate in [page] + @directory.donors(page) { changed.append(@merge_if_room(candidate)) }
  }

  true
}

fn PlainFile.is_sparse(self, id: PageId) -> Bool {
  @chains.get(id) is some(chain) and chain.stars.size * 3 <= @capacity
}

fn PlainFile.merge_if_room(edit self, id: PageId) -> List<PageId> {
  if not @is_sparse(id) { return [] }

  stars = copy @chain(id).stars
  heirs = @directory.heirs(id)
  have_room = heirs.all(heir => (@chain(heir).stars.size + stars.size) * 4 <= @capacity * 3)

  if heirs.is_empty() or not (stars.is_empty() or have_room) { return [] }
  if @directory.dwarfs(id, heirs) { return [] }

  @directory.dissolve(id, heirs)
  _ = @chains.swap_remove(id)
  @update_reads += Int(not stars.is_empty())
  for heir, moved in stars.group_by(star => @directory.page_at(point_of(star))) {
    @chains[heir] = Chain(@chain(heir).stars + moved)
    @update_reads += 1
  }

  heirs
}
