import mapdb { MapDb, Range }

fn main() {
  var db = MapDb.new()
  (pager, files, driver) = (db.add_space(), db.add_space(), db.add_space())
  buffer = Range(0, 16)  // 16 pages, from page 0.
  db.supply(pager, buffer, first_frame: 4096)
  db.lend(pager, buffer, files, at: 64)
  db.lend(files, Range(68, 4), driver, at: 8)
  _ = db.write(driver, 9)

  revocation = db.start_revoke(pager, buffer)
  while not db.step(revocation, budget: 8).is_finished {
    // Any other calls can go here. New loans of these pages are revoked too, or refused.
  }

  Console.print("driver has the page: {db.translate(driver, 9) is not none}")
  Console.print("a borrower wrote: {db.has_borrower_written(pager, buffer)}")
}
