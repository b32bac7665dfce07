import mapdb { Frame, MapDb, Range, Space }

pub fn save_written_pages(edit db: MapDb, pager: Space, range: Range, save: fn(edit MapDb, Frame)) {
  protection = db.start_protect(pager, range)
  while not db.step(protection, budget: 8).is_finished {
    // Borrowers can still write the pages that it hasn't done. Those writes are reported.
  }

  // It never goes back to a page, so it ends even if writes keep coming.
  var next: Int = range.first
  while next < range.end() {
    part = aligned_part(range, from: next)
    if db.first_written_page(pager, part) is some(page) {
      // Clearing after the save would erase the report of a write that came during it.
      db.clear_writes(pager, Range.page(page))
      frame = db.translate(pager, page) else panic("a written page is mapped")
      save(edit db, frame)
      next = page + 1
    } else {
      next = part.end()
    }
  }
}

// Returns the largest aligned part of a range that starts at one of its pages.
fn aligned_part(range: Range, from: Int) -> Range {
  if from == range.first { return range }
  Range(from, 1 << from.trailing_zeros()) catch _ { panic("its size divides its first page") }
}
