import mapdb { Frame, MapDb, Page, Refusal, Space }

pub fn answer_write(edit db: MapDb, pager: Space, borrower: Space, page: Page) -> Frame
    fails Refusal {
  db.write(borrower, page) catch :read_only(_) {
    db.allow_write(pager, borrower, page)
    db.write(borrower, page)
  }
}
