import mapdb { MapDb, Progress, Range }
import ./helpers { lend_in_a_chain, small_world, work_to_finish, world }

test "a protection stops the borrowers' writes, and keeps their pages and the record of writes" {
  var (db, owner, a, b, c) = small_world()
  db.lend(owner, Range.page(0), a, at: 0)
  db.lend(a, Range.page(0), b, at: 0)
  db.lend(owner, Range.page(1), a, at: 1)
  _ = db.write(b, 0)
  db.finish(db.start_protect(owner, Range.page(0)))
  for space in [a, b] {
    expect db.translate(space, 0) == 100 and not db.can_write(space, 0)
  }

  expect db.can_write(owner, 0) and db.can_write(a, 1) and db.mapping_count() == 5
  expect db.write(b, 0) fails :read_only(0)
  for space in [owner, a] { expect db.has_borrower_written(space, Range.page(0)) }

  db.clear_writes(owner, Range.all())
  expect db.write(b, 0) fails :read_only(0)
  expect db.first_written_page(owner, Range.all()) is none

  db.lend(owner, Range.page(0), c, at: 0)
  expect db.write(c, 0) == 100 and db.has_borrower_written(owner, Range.page(0))
  expect not db.can_write(a, 0)
}

test "a protection changes nothing for those who got the frame some other way" {
  var (db, owner, a, b, c) = small_world()
  for space in [a, b] { db.lend(owner, Range.page(0), space, at: 0) }
  db.lend(a, Range.page(0), c, at: 0)
  db.lend(b, Range.page(0), c, at: 1)
  protection = db.start_protect(a, Range.page(0))
  _ = db.step(protection, 1)
  db.lend(c, Range.page(1), c, at: 2)
  db.finish(protection)
  expect not db.can_write(c, 0) and db.mapping_count() == 7
  for (space, page) in [(owner, 0), (owner, 1), (a, 0), (b, 0), (c, 1), (c, 2)] {
    expect db.can_write(space, page)
  }
}

test "loans that are made during a protection end up read-only, and the space's own start so" {
  var (db, owner, a, b, c) = small_world()
  db.lend(owner, Range(0, 2), a, at: 0)
  protection = db.start_protect(owner, Range(0, 2))
  expect db.revocations(owner) == [protection]
  db.lend(a, Range.page(1), b, at: 1)
  expect db.write(b, 1) == 101
  db.lend(owner, Range.page(0), c, at: 0)
  expect not db.can_write(c, 0)
  expect db.hand_over(owner, Range.page(1), c, at: 1) fails :being_revoked
  db.finish(protection)
  for (space, page) in [(a, 0), (a, 1), (b, 1), (c, 0)] {
    expect db.write(space, page) fails :read_only(_)
  }

  expect db.mapping_count() == 6 and db.first_written_page(owner, Range.all()) == 1
}

test "a borrower can't hold up a protection, or get a writable loan past it" {
  var (db, owner, a, b, _) = small_world()
  db.lend(owner, Range.page(0), a, at: 0)
  lend_in_a_chain(edit db, a, 3)
  db.lend(owner, Range.page(1), b, at: 0)
  protection = db.start_protect(owner, Range(0, 2))
  var steps = 0, pages = 4, is_finished = false
  while not is_finished {
    is_finished = db.step(protection, 1).is_finished
    steps += 1
    expect steps <= 20
    db.lend(a, Range.page(3), a, at: pages) catch :being_revoked { continue }
    expect not db.can_write(a, pages)
    pages += 1
  }

  for page in 0..pages {
    expect db.translate(a, page) == 100 and not db.can_write(a, page)
  }

  expect db.translate(b, 0) == 101 and not db.can_write(b, 0)
  expect db.can_write(owner, 0) and db.can_write(owner, 1) and db.mapping_count() == pages + 3
}

test "a borrower's release after any step doesn't set a protection back" {
  var (db, owner, a, b, c) = small_world()
  db.lend(owner, Range.page(0), a, at: 0)
  for n in 0..8 {
    db.lend(a, Range.page(0), b, at: n)
    db.lend(b, Range.page(n), c, at: n)
  }

  protection = db.start_protect(owner, Range.page(0))
  var work = 0
  for _ in 0..each(0..69) { work += db.step(protection, 1).work }
  db.finish(db.start_release(b, Range(4, 4)))
  expect work + work_to_finish(edit db, protection) <= 68
  expect db.mapping_count() == 11
  expect db.write(a, 0) fails :read_only(0)
  for space in [b, c] {
    for n in 0..4 { expect db.write(space, n) fails :read_only(_) }
  }
}

test "a space that died during its protection can be removed" {
  var (db, owner, a, b, c) = small_world()
  for (from, to) in [(owner, a), (a, b), (b, c)] { db.lend(from, Range.page(0), to, at: 0) }
  _ = db.step(db.start_protect(a, Range.page(0)), 1)
  db.finish(db.start_revoke(owner, Range.page(0)))
  while db.revocations(a).first() is some(lost) { _ = db.step(lost, 1) }
  expect db.mapping_count() == 2
  db.remove_space(a)
}

test "a space loses the right to write a page that it derived from its own range" {
  var (db, owner, a, _, _) = small_world()
  db.lend(owner, Range.page(0), owner, at: 2)
  db.lend(owner, Range.page(2), a, at: 0)
  db.finish(db.start_protect(owner, Range.all()))
  expect db.can_write(owner, 0) and db.can_write(owner, 1)
  for (space, page) in [(owner, 2), (a, 0)] {
    expect db.translate(space, page) == 100 and not db.can_write(space, page)
  }
}

test "a protection takes the lent pages lowest first, and refuses loans of just the one it's on" {
  var (db, owner, a, b, _) = world()
  lent = [3, 63, 64, 255]
  for page in lent.reversed() { db.lend(owner, Range.page(page), a, at: page) }
  protection = db.start_protect(owner, each(Range(0, 256), Range.all()))
  for page in lent {
    expect db.write(a, page) == 1024 + page
    db.lend(a, Range.page(page), b, at: page)
    _ = db.step(protection, 1)
    expect db.lend(b, Range.page(page), b, at: 256 + page) fails :being_revoked
    expect db.step(protection, 1) == Progress { work: 1, is_finished: page == 255 }
    db.lend(b, Range.page(page), b, at: 256 + page)
    expect db.loans(owner, page).map(loan => loan.is_writable) == [false, false, false]
  }
}

test "just the pages of a loan that are being protected are read-only" {
  var (db, owner, a, b, _) = world()
  ranges = [Range(64, 8), Range(64, 8), Range.page(66), Range.page(127), Range.page(128)]
  protections = ranges.map(range => db.start_protect(owner, range))
  _ = db.start_revoke(owner, Range.page(80))
  db.finish(protections[0])
  db.lend(owner, Range(64, 64), a, at: 0)
  for page in 0..64 { expect db.can_write(a, page) == (8 <= page < 63) }

  for protection in protections { db.finish(protection) }
  db.lend(owner, Range(64, 64), b, at: 0)
  for page in 0..64 { expect db.can_write(b, page) }
}

test "a range that's being protected takes in no pages" {
  var (db, owner, a, _, _) = small_world()
  protection = db.start_protect(a, Range(0, 4))
  expect db.supply(a, Range.page(3), first_frame: 7) fails :being_revoked
  expect db.lend(owner, Range.page(0), a, at: 3) fails :being_revoked
  expect db.hand_over(owner, Range.page(0), a, at: 3) fails :being_revoked
  expect db.step(protection, 1) == Progress { work: 0, is_finished: true }
  db.lend(owner, Range.page(0), a, at: 3)
}

test "a borrower can't win back the right to write by protecting its own page" {
  var (db, owner, a, b, _) = small_world()
  read_only = each(false, true)
  db.lend(owner, Range.page(0), a, at: 0, read_only: read_only)
  db.lend(a, Range.page(0), a, at: 1)
  if not read_only { db.finish(db.start_protect(owner, Range.page(0))) }
  db.finish(db.start_protect(a, Range.all()))
  db.lend(a, Range(0, 2), b, at: 0)
  for page in 0..2 {
    expect not db.can_write(a, page) and not db.can_write(b, page)
  }
}

test "a revoke and a protection of the same pages each refuse their own calls until they finish" {
  var (db, owner, a, b, _) = small_world(pages: 4)
  db.lend(owner, Range(0, 4), a, at: 0)
  protection = db.start_protect(owner, Range(0, 4))
  expect db.step(protection, 6) == Progress { work: 6, is_finished: false }
  revoke = db.start_revoke(owner, Range(0, 2))
  expect db.step(revoke, 3) == Progress { work: 3, is_finished: false }
  expect db.lend(owner, Range.page(0), b, at: 0) fails :being_revoked
  db.lend(owner, Range.page(1), b, at: 1)
  expect db.write(b, 1) fails :read_only(1)
  expect db.allow_write(owner, a, 2) fails :being_revoked

  expect work_to_finish(edit db, revoke) == 4
  db.lend(owner, Range.page(0), b, at: 0)
  expect db.write(b, 0) fails :read_only(0)
  expect db.allow_write(owner, b, 0) fails :being_revoked

  expect work_to_finish(edit db, protection) == 2
  db.allow_write(owner, b, 0)
  expect db.write(b, 0) == 100 and db.mapping_count() == 7
}

// A borrower tries to write at every turn, and the pager allows none of those that are refused.
test "a pager that protects, asks, clears and saves loses no write" {
  var (db, pager, a, _, _) = world()
  var unsaved = Set<Int>()
  range = Range(0, 4)
  db.lend(pager, range, a, at: 0)
  protection = db.start_protect(pager, range)
  while not db.step(protection, budget: 2).is_finished {
    for page in 0..4 {
      unsaved.add(db.write(a, page) catch :read_only(_) { continue })
    }
  }

  expect unsaved == Set.of([1025, 1026, 1027])
  for page in 1..4 {
    expect db.first_written_page(pager, range) == page
    expect db.write(a, page) fails :read_only(page)
    db.clear_writes(pager, Range.page(page))
    frame = db.translate(pager, page) else panic("a written page is mapped")
    _ = unsaved.swap_remove(frame)
    expect db.write(a, page) fails :read_only(page)
  }

  expect unsaved.is_empty() and db.first_written_page(pager, range) is none
  for page in 0..4 { expect db.translate(a, page) == 1024 + page }
}
