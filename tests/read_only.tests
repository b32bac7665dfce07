import mapdb { MapDb, Range }
import ./helpers { small_world, world }

test "each page of a loan gets its lender's access, and keeps it in a hand-over" {
  var (db, owner, a, b, c) = small_world()
  db.lend(owner, Range.page(0), a, at: 0, read_only: true)
  db.lend(owner, Range.page(1), a, at: 1)
  db.lend(a, Range(0, 2), b, at: 0)
  expect db.translate(b, 0) == 100
  expect db.write(b, 0) fails :read_only(0)
  expect db.write(b, 1) == 101
  expect db.write(b, 2) fails :not_mapped(2)
  expect not db.can_write(b, 2)
  expect db.first_written_page(owner, Range.all()) == 1
  expect db.loans(owner, 0).map(loan => loan.is_writable) == [false, false]
  expect db.loans(owner, 1).map(loan => loan.is_writable) == [true, true]
  db.hand_over(b, Range(0, 2), c, at: 4)
  expect db.write(c, 4) fails :read_only(4)
  expect not db.can_write(c, 4) and db.can_write(c, 5)
}

test "a read-only loan of several page tables leaves its lender and its neighbors writable" {
  var (db, owner, a, _, _) = world()
  for at in [0, 256] { db.lend(owner, Range(0, 128), a, at) }
  db.lend(owner, Range(0, 128), a, at: 128, read_only: true)
  for page in 0..384 { expect db.can_write(a, page) == not (128 <= page < 256) }
  for page in 0..256 { expect db.can_write(owner, page) }
}

test "asking whether a page may be written records nothing" {
  var (db, owner, a, b, gone) = small_world()
  db.remove_space(gone)
  db.lend(owner, Range.page(0), a, at: 0)
  db.lend(owner, Range.page(0), b, at: 0, read_only: each(false, true))
  expect db.can_write(a, 0) and not db.has_borrower_written(owner, Range.all())
  expect db.can_write(gone, 0) fails :no_such_space
  expect db.write(a, 0) == 100 and db.has_borrower_written(owner, Range.all())
}

test "pages that take the place of read-only ones have their own access" {
  var (db, owner, a, b, _) = small_world()
  db.lend(owner, Range(0, 2), a, at: 0, read_only: true)
  db.finish(db.start_revoke(owner, Range.page(0)))
  db.finish(db.start_release(a, Range.page(1)))
  db.supply(a, Range.page(0), first_frame: 7)
  db.lend(owner, Range.page(1), a, at: 1)
  db.lend(a, Range(0, 2), b, at: 0, read_only: true)
  for page in 0..2 { expect db.can_write(a, page) and not db.can_write(b, page) }
}
