import mapdb { Frame, MapDb, Range, Space }

pub fn save_written_pages(edit db: MapDb, pager: Space, range: Range, save: fn(edit MapDb, Frame)) {
  protection = db.start_protect(pager, range)
  while not db.step(protection, budget: 8).is_finished {
    // Borrowers can still write the pages that it hasn't done. Those writes are reported.
  }

  while db.first_written_page(pager, range) is some(page) {
    save(edit db, db.translate(pager, page) else panic("a written page is mapped"))
    db.clear_writes(pager, Range.page(page))
  }
}
