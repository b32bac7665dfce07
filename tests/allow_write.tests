import mapdb { Loan, MapDb, Range }
import ./helpers { loan, small_world, work_to_finish, world }
import ./kinds { Kind }

test "one borrower writes again after a save, and the other stays read-only" {
  var (db, owner, a, b, _) = small_world()
  db.lend(owner, Range.page(0), a, at: 4)
  db.lend(owner, Range.page(0), b, at: 0)
  _ = db.write(a, 4)
  db.finish(db.start_protect(owner, Range.page(0)))
  db.clear_writes(owner, Range.all())
  db.allow_write(owner, a, 4)
  expect db.first_written_page(owner, Range.all()) is none
  expect not db.can_write(b, 0) and db.mapping_count() == 4
  expect db.write(a, 4) == 100
  expect db.first_written_page(owner, Range.all()) == 0
}

test "a borrower's earlier loans stay read-only until it allows each, and its new ones don't" {
  var (db, owner, a, b, c) = small_world()
  for (from, to) in [(owner, a), (a, b), (b, c)] { db.lend(from, Range.page(0), to, at: 0) }
  db.finish(db.start_protect(owner, Range.page(0)))
  db.allow_write(owner, a, 0)
  expect db.can_write(a, 0) and not db.can_write(b, 0) and not db.can_write(c, 0)
  db.allow_write(a, b, 0)
  expect db.write(b, 0) == 100 and not db.can_write(c, 0)
  for space in [a, owner] { expect db.has_borrower_written(space, Range.page(0)) }

  db.lend(a, Range.page(0), c, at: 1)
  expect db.can_write(c, 1)
  read_only = Loan { ..loan(b, 0, c, 0), is_writable: false }
  expect db.loans(owner, 0) == [loan(owner, 0, a, 0), loan(a, 0, c, 1), loan(a, 0, b, 0), read_only]
}

test "only a direct lender that can write may give the right" {
  var (db, owner, a, b, c) = small_world()
  db.lend(owner, Range.page(0), a, at: 2, read_only: true)
  db.lend(a, Range.page(2), b, at: 5)
  expect db.allow_write(a, b, 5) fails :read_only(2)
  expect db.allow_write(owner, b, 5) fails :not_direct_loan(5)
  expect db.allow_write(owner, owner, 0) fails :not_direct_loan(0)
  expect db.allow_write(owner, b, 6) fails :not_mapped(6)
  db.remove_space(c)
  expect db.allow_write(c, b, 6) fails :no_such_space
  expect db.allow_write(owner, c, 6) fails :no_such_space
  expect not db.can_write(a, 2) and not db.can_write(b, 5)
  db.allow_write(owner, a, 2)
  db.allow_write(a, b, 5)
  expect db.can_write(a, 2) and db.can_write(b, 5)
}

test "allowing a mapping that's writable already changes nothing" {
  var (db, owner, a, b, c) = small_world()
  if each(false, true) { db.lend(owner, Range.page(0), c, at: 0, read_only: true) }
  db.lend(owner, Range.page(0), a, at: 0)
  db.lend(a, Range.page(0), b, at: 0)
  _ = db.write(b, 0)
  db.allow_write(owner, a, 0)
  expect db.can_write(a, 0) and db.can_write(b, 0)
  for space in [owner, a] { expect db.has_borrower_written(space, Range.page(0)) }
}

test "whoever was handed the lender's page counts as the lender" {
  var (db, owner, a, b, c) = small_world()
  db.lend(owner, Range.page(0), a, at: 0, read_only: true)
  db.hand_over(a, Range.page(0), b, at: 3)
  db.hand_over(owner, Range.page(0), c, at: 7)
  expect db.allow_write(owner, b, 3) fails :not_direct_loan(3)
  db.allow_write(c, b, 3)
  expect db.write(b, 3) == 100
  expect db.first_written_page(c, Range.all()) == 7
}

test "a page can be saved and written again, time after time" {
  var (db, owner, a, _, _) = small_world()
  db.lend(owner, Range.page(0), a, at: 0)
  for _ in 0..3 {
    db.finish(db.start_protect(owner, Range.page(0)))
    db.clear_writes(owner, Range.all())
    expect db.write(a, 0) fails :read_only(0)
    expect db.first_written_page(owner, Range.all()) is none and db.mapping_count() == 3
    db.allow_write(owner, a, 0)
    expect db.write(a, 0) == 100
    expect db.first_written_page(owner, Range.all()) == 0 and db.mapping_count() == 3
  }
}

test "a space can allow its loan to itself, in a database that's full" {
  var db = MapDb.new(max_mappings: 3)
  owner = db.add_space()
  db.supply(owner, Range(0, 2), first_frame: 100)
  db.lend(owner, Range.page(0), owner, at: 2, read_only: true)
  db.allow_write(owner, owner, 2)
  expect db.write(owner, 2) == 100
  expect db.first_written_page(owner, Range.all()) == 0
}

test "a space with the same frame at the lender's page number isn't the lender" {
  var (db, owner, a, b, _) = small_world()
  db.lend(owner, Range.page(0), a, at: 0)
  db.lend(owner, Range.page(0), b, at: 1, read_only: true)
  expect db.allow_write(each(a, b), b, 1) fails :not_direct_loan(1)
}

test "a right that's given ahead of a protection is taken back, and behind it is refused" {
  var (db, owner, a, _, _) = small_world()
  db.lend(owner, Range(0, 2), a, at: 0, read_only: true)
  protection = db.start_protect(owner, Range(0, 2))
  units = each(0..4)
  for _ in 0..units { _ = db.step(protection, 1) }
  if units < 2 {
    db.allow_write(owner, a, 0)
  } else {
    expect db.allow_write(owner, a, 0) fails :being_revoked
  }

  db.allow_write(owner, a, 1)
  expect db.can_write(a, 0) == (units < 2) and db.write(a, 1) == 101
  expect units + work_to_finish(edit db, protection) == 4
  expect not db.can_write(a, 0) and not db.can_write(a, 1)
  expect db.first_written_page(owner, Range.all()) == 1
  db.allow_write(owner, a, 0)
  expect db.write(a, 0) == 100
}

test "a page that a protection skipped, and that was lent since, stays read-only too" {
  var (db, owner, a, _, _) = world()
  db.lend(owner, Range.page(6), a, at: 6)
  protection = db.start_protect(owner, Range(4, 4))
  _ = db.step(protection, 1)
  for page in [3, 4, 8] {
    db.lend(owner, Range.page(page), a, at: page, read_only: true)
  }

  expect db.allow_write(owner, a, 4) fails :being_revoked
  for page in [3, 8] { db.allow_write(owner, a, page) }
  db.finish(protection)
  for page in [3, 4, 6, 8] { expect db.can_write(a, page) == (page is 3 | 8) }
}

test "a borrower can't get the right past its lender's protection by giving it to others" {
  var (db, owner, a, b, _) = small_world()
  db.lend(owner, Range(0, 2), a, at: 0)
  db.lend(a, Range(0, 2), b, at: 0, read_only: true)
  protection = db.start_protect(owner, Range(0, 2))
  _ = db.step(protection, 3)
  expect db.allow_write(a, b, 0) fails :read_only(0)
  db.allow_write(a, b, 1)
  db.finish(protection)
  expect not db.can_write(b, 0) and not db.can_write(b, 1)
}

test "a borrower that's protecting its own pages can be given the right, but can't pass it on" {
  var (db, owner, a, b, _) = small_world()
  db.lend(owner, Range(0, 2), a, at: 0, read_only: true)
  db.lend(a, Range(0, 2), b, at: 0)
  protection = db.start_protect(a, Range(0, 2))
  _ = db.step(protection, 2)
  expect db.allow_write(a, b, 0) fails :read_only(0)
  db.allow_write(owner, a, 0)
  expect db.allow_write(a, b, 0) fails :being_revoked
  db.finish(protection)
  expect db.can_write(a, 0) and not db.can_write(b, 0)
}

test "the right can be given during a revoke or a release, which still takes the page" {
  var (db, owner, a, _, _) = small_world()
  db.lend(owner, Range.page(0), a, at: 0, read_only: true)
  revocation = each(Kind.revoke, Kind.release).start(edit db, owner, Range.all())
  _ = db.step(revocation, 1)
  db.allow_write(owner, a, 0)
  expect db.write(a, 0) == 100
  db.finish(revocation)
  expect db.allow_write(owner, a, 0) fails :not_mapped(0)
}
