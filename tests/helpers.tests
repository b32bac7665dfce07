import mapdb { Holder, Loan, MapDb, Page, Range, Space }

// Returns a database and four spaces, of which the first owns pages 0 to 255 on frames from 1024.
pub fn world() -> (MapDb, Space, Space, Space, Space) {
  var db = MapDb.new()
  (owner, a, b, c) = (db.add_space(), db.add_space(), db.add_space(), db.add_space())
  db.supply(owner, Range(0, 256), first_frame: 1024)
  (db, owner, a, b, c)
}

pub fn loan(lender: Space, from: Page, borrower: Space, to: Page) -> Loan {
  Loan {
    lender: Holder { space: lender, page: from },
    borrower: Holder { space: borrower, page: to },
  }
}
