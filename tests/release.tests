import mapdb { Progress, Range }
import ./helpers { loan, small_world, work_to_finish, world }

test "a borrower gives a page back, with its own loans and nobody else's" {
  var (db, owner, a, b, c) = world()
  for space in [a, b] { db.lend(owner, Range.page(0), space, at: 0) }
  db.lend(a, Range.page(0), c, at: 0)
  db.finish(db.start_release(a, Range(0, 64)))
  expect db.translate(a, 0) is none and db.translate(c, 0) is none
  expect db.loans(owner, 0) == [loan(owner, 0, b, 0)]
}

test "loans that were given back cost the owner's revocation nothing" {
  var (db, owner, a, _, _) = world()
  db.lend(owner, Range(0, 256), a, at: 0)
  expect work_to_finish(edit db, db.start_release(a, Range.all())) == 2 * 256
  expect work_to_finish(edit db, db.start_revoke(owner, Range.all())) == 0
}

test "a frame is supplied again only when nobody has it, and comes with no writes" {
  var (db, owner, a, b, _) = world()
  db.lend(owner, Range.page(0), a, at: 0)
  _ = db.write(a, 0)
  release = db.start_release(owner, Range.page(0))
  while not db.step(release, 1).is_finished {
    expect db.supply(b, Range.page(0), first_frame: 1024) fails :frame_has_owner(1024)
  }

  db.supply(owner, Range.page(0), first_frame: 1024)
  expect db.translate(a, 0) is none and not db.has_borrower_written(owner, Range.all())
}

test "a write is still reported after the borrower's whole space has gone" {
  var (db, owner, a, b, _) = world()
  db.lend(owner, Range(0, 8), a, at: 0)
  db.lend(a, Range(0, 8), b, at: 0)
  _ = db.write(b, 3)
  db.finish(db.start_release(a, Range.all()))
  for space in [a, b] { db.remove_space(space) }
  expect db.first_written_page(owner, Range.all()) == 3
}

test "a space isn't removed while it has a page or a revocation" {
  var (db, owner, a, _, _) = world()
  expect db.remove_space(owner) fails :occupied(0)
  revocation = db.start_revoke(a, Range.page(9))
  expect db.remove_space(a) fails :being_revoked
  db.finish(revocation)
  db.remove_space(a)
  expect db.step(revocation, 1) == Progress { work: 0, is_finished: true }
}

test "a removed space isn't mistaken for the one that takes its place" {
  var (db, owner, gone, _, _) = world()
  db.remove_space(gone)
  page = Range.page(0)
  db.lend(owner, page, db.add_space(), at: 0)
  expect db.translate(gone, 0) fails :no_such_space
  expect db.write(gone, 0) fails :no_such_space
  expect db.loans(gone, 0) fails :no_such_space
  expect db.has_borrower_written(gone, page) fails :no_such_space
  expect db.clear_writes(gone, page) fails :no_such_space
  expect db.supply(gone, page, first_frame: 0) fails :no_such_space
  expect db.lend(gone, page, owner, at: 999) fails :no_such_space
  expect db.lend(owner, page, gone, at: 1) fails :no_such_space
  expect db.hand_over(owner, page, gone, at: 1) fails :no_such_space
  expect db.start_revoke(gone, page) fails :no_such_space
  expect db.start_release(gone, page) fails :no_such_space
  expect db.remove_space(gone) fails :no_such_space
}

test "a write that comes during a release is lost to its owner, unless that revokes first" {
  var (db, owner, a, _, _) = world()
  db.lend(owner, Range(0, 2), a, at: 0)
  release = db.start_release(owner, Range.page(0))
  revocation = db.start_revoke(owner, Range.page(1))
  for page, underway in [release, revocation] {
    _ = db.step(underway, 1)
    _ = db.write(a, page)
    db.finish(underway)
  }

  expect not db.has_borrower_written(owner, Range.page(0))
  expect db.has_borrower_written(owner, Range.page(1))
}

test "a space can't turn a page down, but can release it and use its place" {
  var (db, owner, a, _, _) = small_world(pages: 4)
  db.lend(owner, Range.page(0), a, at: 0)
  db.lend(a, Range.page(0), owner, at: 5)
  expect db.supply(owner, Range(4, 4), first_frame: 200) fails :occupied(5)
  db.finish(db.start_release(owner, Range.page(5)))
  db.supply(owner, Range(4, 4), first_frame: 200)
  expect db.translate(owner, 5) == 201 and db.translate(a, 0) == 100 and db.mapping_count() == 9
}

test "a loan to a dead space whose release has finished stops its removal, until another release" {
  var (db, owner, _, b, _) = small_world(pages: 4)
  db.lend(owner, Range.page(0), b, at: 0)
  release = db.start_release(b, Range.all())
  expect db.lend(owner, Range.page(1), b, at: 7) fails :being_revoked
  db.finish(release)
  db.lend(owner, Range.page(1), b, at: 7)
  expect db.remove_space(b) fails :occupied(7)
  db.finish(db.start_release(b, Range.all()))
  db.remove_space(b)
  expect db.mapping_count() == 4
}
