// Counts the pages that updates read. `count_reads` is the only way that the count changes, and
// each call counts the following. A lookup or a search reports its own reads instead.
//
// - An insertion counts one page, whether or not its star is new, and even if it splits that page.
// - A removal counts one page, whether or not its star is there. At a crowd it counts a second
//   unless its star is on the newest page, since that page's last star has to fill the gap.
// - A merge counts its page and each heir that gets some of its stars. An empty page costs nothing.
// - A shift counts each page whose region meets its box, and each overflow page that's in the box.
//   It counts one more for each star that would land outside the box, to see that its place is
//   free. Its removals and insertions then count as any others do, even an insertion that has to
//   be made again because a star that has yet to move is in its way.
// - A call that fails counts nothing, and nor does a shift by zero.
//
// A reopened file has to count as the original would. So a page counts even when something that
// isn't saved spares the file from looking at it: the highest id, the index of crowds, or bounds.

part of stargrid

// The count stops at its limit, since a made-up save can start it there.
inline fn GridFile.count_reads(edit self, pages: Size) {
  claim identical(self, GridFile { ..old self, update_reads: (old self).reads_after(pages) })

  @update_reads = min(@update_reads + pages, Size.largest())
}

// Returns how many pages a shift counts for finding its stars. `searched` are those that a search
// of its window reads, which leaves out any head whose bounds miss the window.
fn GridFile.reads_to_find(self, window: Window, searched: [PageId]) -> Size {
  proved require plane.is_forward(window)

  heads = @directory.pages_in(window).size
  overflow_pages = searched.count(page => not @directory.has_region(page))
  heads + overflow_pages
}

// What the count would be after some more reads.
spec fn GridFile.reads_after(self, pages: Int) -> Size {
  Size((@update_reads + pages).clamp(0, Size.largest()))
}
