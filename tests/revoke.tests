import mapdb { Progress, Range }
import ./helpers { lend_in_a_chain, loan, small_world, work_to_finish, world }

test "a revoked range leaves every space that it reached, and its neighbors stay" {
  var (db, owner, a, b, c) = world()
  db.lend(owner, Range(0, 256), a, at: 512)
  db.lend(a, Range(512, 16), b, at: 0)
  db.lend(b, Range(4, 4), c, at: 8)
  db.finish(db.start_revoke(owner, Range(6, 2)))
  for page in 4..8 {
    frame = if page < 6 { some(1024 + page) } else { none }
    expect db.translate(a, 512 + page) == frame and db.translate(b, page) == frame
    expect db.translate(c, 4 + page) == frame and db.translate(owner, page) == 1024 + page
  }

  expect db.translate(b, 8) == 1032 and db.mapping_count() == 256 + 254 + 14 + 2
}

test "other loans of the same page are untouched, even in the same space" {
  var (db, owner, a, b, c) = world()
  for space in [b, a] { db.lend(owner, Range.page(0), space, at: 0) }
  db.lend(a, Range.page(0), c, at: 1)
  db.lend(b, Range.page(0), c, at: 2)
  db.finish(db.start_revoke(a, Range.page(0)))
  expect db.loans(owner, 0) == [loan(owner, 0, a, 0), loan(owner, 0, b, 0), loan(b, 0, c, 2)]
  expect db.translate(c, 1) is none and db.translate(c, 2) == 1024
}

test "a loan that's made after any step is refused or else withdrawn too, whoever makes it" {
  var (db, owner, a, b, c) = world()
  db.lend(owner, Range(0, 2), a, at: 0)
  db.lend(a, Range(0, 2), b, at: 0)
  revocation = db.start_revoke(owner, Range(0, 2))
  steps = each(0..10)
  for _ in 0..steps { expect not db.step(revocation, 1).is_finished }

  for at, lender in [owner, a, b] {
    for page in 0..2 {
      if db.translate(lender, page) is none { continue }

      // Each page takes five steps.
      if 5 * page < steps and (lender == owner or steps < 5 * (page + 1)) {
        expect db.lend(lender, Range.page(page), c, at: 2 * at + page) fails :being_revoked
      } else {
        db.lend(lender, Range.page(page), c, at: 2 * at + page)
      }
    }
  }

  db.finish(revocation)
  expect db.mapping_count() == 256
}

test "a borrower's revocation doesn't finish early because its lender's has begun" {
  var (db, owner, a, b, c) = world()
  db.lend(owner, Range.page(0), a, at: 0)
  db.lend(a, Range.page(0), b, at: 0)
  db.lend(b, Range.page(0), c, at: 0)
  _ = db.step(db.start_revoke(owner, Range.page(0)), each(1..8))
  db.finish(db.start_revoke(a, Range.page(0)))
  expect db.translate(b, 0) is none and db.translate(c, 0) is none
}

test "a paused revocation spares new mappings that take the place of the ones it was on" {
  var (db, owner, a, b, c) = world()
  db.lend(owner, Range.page(0), a, at: 0)
  lend_in_a_chain(edit db, a, 5)
  paused = db.start_revoke(a, Range.page(0))
  _ = db.step(paused, each(1..8))
  db.finish(db.start_revoke(owner, Range.page(0)))
  db.lend(owner, Range(0, 8), b, at: 0)
  db.lend(b, Range(0, 8), c, at: 0)
  db.finish(paused)
  expect db.mapping_count() == 256 + 16
}

test "work depends on the derived mappings, and not on the range or on other loans" {
  var (db, owner, a, b, c) = world()
  expect db.step(db.start_revoke(owner, Range.all()), 1) == Progress { work: 0, is_finished: true }

  for copy_number in 0..20 { db.lend(owner, Range(0, 256), b, at: 256 * copy_number) }
  db.lend(owner, Range(0, 256), a, at: 0)
  db.lend(a, Range.page(200), c, at: 0)
  expect work_to_finish(edit db, db.start_revoke(a, Range.all())) == 3
}

test "a deep chain is descended once, though others keep removing its end" {
  var (db, owner, a, _, _) = world()
  db.lend(owner, Range.page(0), a, at: 0)
  lend_in_a_chain(edit db, a, 1000)
  revocation = db.start_revoke(owner, Range.page(0))
  var work = db.step(revocation, 1000).work
  for page in reverse 0..100 {
    db.finish(db.start_revoke(a, Range.page(10 * page)))
    work += db.step(revocation, 5).work
  }

  expect work + work_to_finish(edit db, revocation) <= 3 * 1001 and db.mapping_count() == 256
}

test "a revocation that has finished leaves later loans alone" {
  var (db, owner, a, _, _) = world()
  finished = db.start_revoke(owner, Range(0, 4))
  db.finish(finished)
  db.lend(owner, Range(0, 4), a, at: 0)
  _ = db.start_revoke(owner, Range(0, 4))
  expect db.step(finished, 99) == Progress { work: 0, is_finished: true }
  expect db.mapping_count() == 260
}

test "a range takes in no pages until its revocation has finished" {
  var (db, owner, a, _, _) = world()
  revocation = db.start_revoke(a, Range(0, 8))
  expect db.lend(owner, Range(0, 16), a, at: 0) fails :being_revoked
  expect db.supply(a, Range.page(7), first_frame: 0) fails :being_revoked
  db.lend(owner, Range(0, 8), a, at: 8)
  db.finish(revocation)
  db.lend(owner, Range(0, 8), a, at: 0)
}

test "a borrower's paused revocation takes up room until it's finished, though its pages have gone" {
  var (db, owner, a, _, _) = world()
  db.lend(owner, Range.page(0), a, at: 0)
  lend_in_a_chain(edit db, a, 10)
  paused = db.start_revoke(a, Range.page(0))
  _ = db.step(paused, 10)
  db.finish(db.start_revoke(owner, Range.page(0)))
  expect db.loans(owner, 0).is_empty() and db.mapping_count() == 256 + 10
  db.finish(paused)
  expect db.mapping_count() == 256
}

test "a page that a space lent to itself is revoked like any other loan" {
  var (db, owner, _, _, _) = small_world(pages: 4)
  db.lend(owner, Range.page(0), owner, at: 4)
  _ = db.write(owner, 4)
  expect work_to_finish(edit db, db.start_revoke(owner, Range.all())) == 3
  expect db.translate(owner, 4) is none and db.translate(owner, 0) == 100
  expect db.first_written_page(owner, Range.all()) == 0 and db.mapping_count() == 4
}

test "the room that a paused revocation holds can get someone else's loan refused" {
  var (db, owner, a, b, c) = small_world(pages: 4, max_mappings: 6)
  db.lend(owner, Range.page(0), a, at: 0)
  db.lend(a, Range.page(0), b, at: 0)
  paused = db.start_revoke(a, Range.page(0))
  _ = db.step(paused, 1)
  db.finish(db.start_revoke(owner, Range.page(0)))
  expect db.mapping_count() == 5
  expect db.lend(owner, Range(2, 2), c, at: 0) fails :full
  expect work_to_finish(edit db, paused) == 1 and db.mapping_count() == 4
  db.lend(owner, Range(2, 2), c, at: 0)
}
