import mapdb { Frame, MapDb, Page, Refusal, Space }

pub fn answer_write(
  edit db: MapDb,
  pager: Space,
  borrower: Space,
  page: Page,
  is_meant_to_write: fn(Space, Frame) -> Bool,
) -> Frame fails Refusal {
  db.write(borrower, page) catch :read_only(_) {
    // This goes by the frame, since a borrower can change its pages' numbers by hand-overs.
    frame = db.translate(borrower, page) else panic("a read-only page is mapped")
    if not is_meant_to_write(borrower, frame) { fail Refusal.read_only(page) }
    db.allow_write(pager, borrower, page)
    db.write(borrower, page)
  }
}
