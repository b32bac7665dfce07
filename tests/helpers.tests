import mapdb { Frame, Holder, Loan, MapDb, MappingLimit, Page, Range, Revocation, Space }

pub const highest_limit = 0xffff_ffff

// Returns a database and four spaces, of which the first owns some pages from 0.
pub fn world(
  pages: Int = 256,
  first_frame: Frame = 1024,
  max_mappings: MappingLimit = highest_limit,
) -> (MapDb, Space, Space, Space, Space) {
  var db = MapDb.new(max_mappings)
  (owner, a, b, c) = (db.add_space(), db.add_space(), db.add_space(), db.add_space())
  db.supply(owner, Range(0, pages), first_frame)
  (db, owner, a, b, c)
}

pub fn small_world(
  pages: Int = 2,
  max_mappings: MappingLimit = highest_limit,
) -> (MapDb, Space, Space, Space, Space) {
  world(pages, first_frame: 100, max_mappings)
}

pub fn loan(lender: Space, from: Page, borrower: Space, to: Page) -> Loan {
  Loan {
    lender: Holder { space: lender, page: from },
    borrower: Holder { space: borrower, page: to },
  }
}

// Lends one page from a space to itself again and again, to its pages 1 to `depth`.
pub fn lend_in_a_chain(edit db: MapDb, space: Space, depth: Int) {
  for page in 0..depth { db.lend(space, Range.page(page), space, at: page + 1) }
}

// Finishes a revocation in steps of one unit, and returns how many it took.
pub fn work_to_finish(edit db: MapDb, revocation: Revocation) -> Int {
  var work = 0
  loop {
    progress = db.step(revocation, 1)
    work += progress.work
    if progress.is_finished { return work }
  }
}

// Empties a space in steps of one unit and removes it, knowing only its name.
pub fn retire(edit db: MapDb, space: Space) {
  _ = db.start_release(space, Range.all())
  for revocation in db.revocations(space) { _ = work_to_finish(edit db, revocation) }
  db.remove_space(space)
}
