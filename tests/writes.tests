import mapdb { Range }
import ./helpers { small_world, world }

type Departure = handed_over | revoked | released

test "a write is reported to each lender that the page came through, and to nobody else" {
  var (db, owner, a, b, c) = world()
  for space in [a, c] { db.lend(owner, Range(0, 256), space, at: 256) }
  db.lend(a, Range(320, 64), b, at: 0)
  expect not db.has_borrower_written(owner, Range.all())

  expect db.write(b, 6) == 1094
  expect db.first_written_page(owner, Range.all()) == 70
  expect db.first_written_page(a, Range.all()) == 326
  expect not db.has_borrower_written(owner, Range.page(71))
  for space in [b, c] { expect not db.has_borrower_written(space, Range.all()) }
}

test "an owner's own write isn't a borrower's, and doesn't hide one" {
  var (db, owner, a, _, _) = world()
  db.lend(owner, Range.page(0), a, at: 0)
  _ = db.write(owner, 0)
  for space in [owner, a] { expect not db.has_borrower_written(space, Range.all()) }
  _ = db.write(a, 0)
  expect db.has_borrower_written(owner, Range.page(0))
}

test "a write is still reported after the borrower has been revoked" {
  var (db, owner, a, b, _) = world()
  db.lend(owner, Range.page(0), a, at: 0)
  db.lend(a, Range.page(0), b, at: 0)
  revocation = db.start_revoke(each(owner, a), Range.page(0))
  _ = db.step(revocation, 1)
  _ = db.write(b, 0)
  db.finish(revocation)
  expect db.write(b, 0) fails :not_mapped(0)
  expect db.has_borrower_written(owner, Range.page(0))
}

test "a space's record of writes ends when it loses the page, and its lender's doesn't" {
  var (db, owner, a, b, _) = small_world(pages: 4)
  db.lend(owner, Range.page(0), a, at: 0)
  db.lend(a, Range.page(0), b, at: 0)
  _ = db.write(b, 0)
  expect db.first_written_page(a, Range.all()) == 0
  db.finish(db.start_revoke(owner, Range.page(0)))
  db.lend(owner, Range.page(0), a, at: 0)
  expect db.first_written_page(a, Range.all()) is none
  expect db.first_written_page(owner, Range.all()) == 0
}

test "the record goes with a page that's handed over" {
  var (db, owner, a, b, c) = world()
  db.lend(owner, Range.page(0), a, at: 0)
  _ = db.write(a, 0)
  db.hand_over(a, Range.page(0), b, at: 0)
  db.hand_over(owner, Range(0, 2), c, at: 8)
  expect db.first_written_page(c, Range.all()) == 8
  for space in [owner, a, b] { expect not db.has_borrower_written(space, Range.all()) }
}

test "a page that its owner wrote looks clean to whoever it's handed to, until a borrower writes" {
  var (db, owner, a, _, _) = small_world(pages: 4)
  _ = db.write(owner, 0)
  db.hand_over(owner, Range.page(0), a, at: 0)
  db.lend(a, Range.page(0), owner, at: 0)
  expect db.first_written_page(a, Range.all()) is none
  _ = db.write(owner, 0)
  expect db.first_written_page(a, Range.all()) == 0
}

test "a borrower can't hide a write from the owner by clearing it" {
  var (db, owner, a, b, _) = world()
  db.lend(owner, Range.page(0), a, at: 0)
  db.lend(a, Range.page(0), b, at: 0)
  _ = db.write(b, 0)
  for space in [a, b] { db.clear_writes(space, Range.all()) }
  expect db.has_borrower_written(owner, Range.all()) and not db.has_borrower_written(a, Range.all())
}

test "a write after a clear is reported again" {
  var (db, owner, a, b, _) = world()
  db.lend(owner, Range.page(0), a, at: 0)
  db.lend(a, Range.page(0), b, at: 0)
  _ = db.write(b, 0)
  db.clear_writes(owner, Range.page(0))
  expect not db.has_borrower_written(owner, Range.all()) and db.has_borrower_written(a, Range.all())

  _ = db.write(each(a, b), 0)
  expect db.has_borrower_written(owner, Range.all())
}

// The page that leaves has been written through, so its lenders need no second report. The next
// page to take its place has other lenders, who do.
test "a write is reported though the last page in its place had been written too" {
  var (db, owner, a, b, _) = world()
  size = each(1, 2, 32, 64, 128)
  page = each(0, size / 2, size - 1)
  db.lend(owner, Range(0, max(2 * size, 4)), a, at: 0)
  _ = db.write(a, page)
  match each(Departure.all) {
    :handed_over => db.hand_over(a, Range(0, size), b, at: 0)
    :revoked => db.finish(db.start_revoke(owner, Range(0, size)))
    :released => db.finish(db.start_release(a, Range(0, size)))
  }

  db.supply(owner, Range.page(500), first_frame: 0)
  db.lend(owner, Range.page(500), a, at: page)
  _ = db.write(a, page)
  expect db.has_borrower_written(owner, Range.page(500))
}
