import mapdb { MapDb, Range }
import ./helpers { lend_in_a_chain, small_world }

test "a borrower can't hold up a revocation by lending from either end of its chain" {
  var (db, owner, a, b, _) = small_world()
  db.lend(owner, Range.page(0), a, at: 0)
  db.lend(owner, Range.page(1), b, at: 0)
  lend_in_a_chain(edit db, a, 3)
  page = each(0, 3)
  revocation = db.start_revoke(owner, Range(0, 2))
  var steps = 0, is_finished = false
  while not is_finished {
    is_finished = db.step(revocation, 1).is_finished
    steps += 1
    expect steps <= 15
    if steps == 1 or db.translate(a, page) is not none {
      expect db.lend(a, Range.page(page), a, at: 3 + steps) fails :being_revoked
    } else {
      expect db.lend(a, Range.page(page), a, at: 3 + steps) fails :not_mapped(page)
    }
  }

  expect db.translate(b, 0) is none and db.mapping_count() == 2
}

test "a borrower is refused only loans, and only of the page that the revocation is on" {
  var (db, owner, a, b, c) = small_world()
  db.lend(owner, Range.page(0), a, at: 0)
  db.lend(owner, Range.page(1), b, at: 0)
  revocation = db.start_revoke(owner, Range(0, 2))
  db.lend(a, Range.page(0), c, at: 0)
  db.lend(owner, Range.page(0), c, at: 2)
  _ = db.step(revocation, 1)
  db.lend(b, Range.page(0), c, at: 1)
  expect db.lend(owner, Range.page(0), c, at: 3) fails :being_revoked
  expect db.lend(c, Range.page(2), c, at: 3) fails :being_revoked
  db.hand_over(a, Range.page(0), c, at: 4)
  expect db.write(c, 4) == 100
  expect db.lend(c, Range.page(4), c, at: 5) fails :being_revoked
  expect db.lend(c, Range.page(4), c, at: 0) fails :occupied(0)
  db.finish(revocation)
  expect db.mapping_count() == 2 and db.first_written_page(owner, Range.all()) == 0
}

test "a release doesn't stop the loans of those who got the frame some other way" {
  var (db, owner, a, b, c) = small_world()
  for space in [a, b] { db.lend(owner, Range.page(0), space, at: 0) }
  db.lend(a, Range.page(0), c, at: 0)
  release = db.start_release(a, Range.page(0))
  _ = db.step(release, 1)
  expect db.lend(c, Range.page(0), c, at: 1) fails :being_revoked
  db.lend(b, Range.page(0), c, at: 2)
  db.lend(owner, Range.page(0), c, at: 3)
  db.lend(c, Range.page(2), c, at: 4)
  db.finish(release)
  expect db.translate(a, 0) is none and db.translate(c, 0) is none
  for (space, page) in [(b, 0), (c, 2), (c, 3), (c, 4)] { expect db.translate(space, page) == 100 }
  expect db.mapping_count() == 6
}

test "one page that's being revoked refuses a whole loan" {
  var (db, owner, a, b, _) = small_world()
  db.lend(owner, Range(0, 2), a, at: 0)
  revocation = db.start_revoke(owner, Range.page(1))
  _ = db.step(revocation, 1)
  expect db.lend(a, Range(0, 2), b, at: 0) fails :being_revoked
  expect db.translate(b, 0) is none and db.translate(b, 1) is none
  db.lend(a, Range.page(0), b, at: 0)
  db.finish(revocation)
  expect db.translate(b, 0) == 100 and db.mapping_count() == 4
}

test "a revoker can't lend its page while its own lender's revocation is on it" {
  var (db, owner, a, b, _) = small_world()
  db.lend(owner, Range.page(0), a, at: 0)
  db.lend(a, Range.page(0), b, at: 0)
  own = db.start_revoke(a, Range.page(0))
  db.lend(a, Range.page(0), b, at: 1)
  if each(false, true) {
    _ = db.step(own, 1)
    expect db.lend(a, Range.page(0), b, at: 2) fails :being_revoked
  }

  _ = db.step(db.start_revoke(owner, Range.page(0)), 1)
  expect db.lend(a, Range.page(0), b, at: 2) fails :being_revoked
}

test "a page stays closed to loans until the last revocation on it has finished" {
  var (db, owner, a, b, _) = small_world()
  db.lend(owner, Range.page(0), a, at: 0)
  revocations = List.filled_by(2, _ => db.start_revoke(owner, Range.page(0)))
  for revocation in revocations { _ = db.step(revocation, 1) }
  expect db.lend(a, Range.page(0), b, at: 0) fails :being_revoked
  db.finish(revocations[0])
  expect db.lend(owner, Range.page(0), a, at: 0) fails :being_revoked
  db.finish(revocations[1])
  db.lend(owner, Range.page(0), a, at: 0)
  db.lend(a, Range.page(0), b, at: 0)
}

test "a page that a revocation has done with can't be lent again until that has finished" {
  var (db, owner, a, b, _) = small_world()
  db.lend(owner, Range(0, 2), a, at: 0)
  revocation = db.start_revoke(owner, Range(0, 2))
  _ = db.step(revocation, 4)
  expect db.translate(a, 0) is none
  expect db.lend(owner, Range.page(0), a, at: 0) fails :being_revoked
  db.finish(revocation)
  expect db.mapping_count() == 2
  db.lend(owner, Range.page(0), a, at: 0)
  db.lend(a, Range.page(0), b, at: 0)
}

test "any other reason to refuse a loan comes first" {
  var db = MapDb.new(max_mappings: 4)
  (owner, a, gone) = (db.add_space(), db.add_space(), db.add_space())
  db.remove_space(gone)
  db.supply(owner, Range(0, 2), first_frame: 100)
  db.lend(owner, Range(0, 2), a, at: 0)
  _ = db.step(db.start_revoke(owner, Range(0, 2)), 1)
  expect db.lend(a, Range(0, 4), a, at: 4) fails :not_mapped(2)
  expect db.lend(a, Range(0, 2), a, at: 3) fails :misaligned(3)
  expect db.lend(a, Range(0, 2), gone, at: 0) fails :no_such_space
  expect db.lend(a, Range(0, 2), a, at: 4) fails :full
}

test "a loan of pages that share a long line of lenders is refused just if one is being revoked" {
  var (db, owner, a, b, _) = small_world()
  db.lend(owner, Range.page(0), a, at: 0)
  lend_in_a_chain(edit db, a, 127)
  revoked = each(0, 40, 63, 64, 126)
  _ = db.step(db.start_revoke(a, Range.page(revoked)), 1)
  for first in [0, 64] {
    if revoked < first + 64 {
      expect db.lend(a, Range(first, 64), b, at: first) fails :being_revoked
    } else {
      db.lend(a, Range(first, 64), b, at: first)
    }
  }

  expect db.lend(a, Range(0, 128), b, at: 128) fails :being_revoked
}
