// Which loans a revocation refuses. Borrowers can't lend the page that it's on, so they can't
// prolong its work there. In a revoke or a release, the revoker can't lend the pages that it has
// reached, so it never has to go back.
import mapdb { MapDb, Range, Space }
import random
import ./helpers { lend_in_a_chain, small_world, work_to_finish, world }
import ./kinds { Kind }

test "a borrower can't hold up a revocation by lending from either end of its chain" {
  var (db, owner, a, b, _) = small_world()
  db.lend(owner, Range.page(0), a, at: 0)
  db.lend(owner, Range.page(1), b, at: 0)
  lend_in_a_chain(edit db, a, 3)
  page = each(0, 3)
  revocation = db.start_revoke(owner, Range(0, 2))
  var steps = 0, is_finished = false
  while not is_finished {
    is_finished = db.step(revocation, 1).is_finished
    steps += 1
    expect steps <= 15
    if steps == 1 or db.translate(a, page) is not none {
      expect db.lend(a, Range.page(page), a, at: 3 + steps) fails :being_revoked
    } else {
      expect db.lend(a, Range.page(page), a, at: 3 + steps) fails :not_mapped(page)
    }
  }

  expect db.translate(b, 0) is none and db.mapping_count() == 2
}

test "a borrower is refused only loans, and only of the page that the revocation is on" {
  var (db, owner, a, b, c) = small_world()
  db.lend(owner, Range.page(0), a, at: 0)
  db.lend(owner, Range.page(1), b, at: 0)
  revocation = db.start_revoke(owner, Range(0, 2))
  db.lend(a, Range.page(0), c, at: 0)
  db.lend(owner, Range.page(0), c, at: 2)
  _ = db.step(revocation, 1)
  db.lend(b, Range.page(0), c, at: 1)
  expect db.lend(owner, Range.page(0), c, at: 3) fails :being_revoked
  expect db.lend(c, Range.page(2), c, at: 3) fails :being_revoked
  db.hand_over(a, Range.page(0), c, at: 4)
  expect db.write(c, 4) == 100
  expect db.lend(c, Range.page(4), c, at: 5) fails :being_revoked
  expect db.lend(c, Range.page(4), c, at: 0) fails :occupied(0)
  db.finish(revocation)
  expect db.mapping_count() == 2 and db.first_written_page(owner, Range.all()) == 0
}

test "a release doesn't stop the loans of those who got the frame some other way" {
  var (db, owner, a, b, c) = small_world()
  for space in [a, b] { db.lend(owner, Range.page(0), space, at: 0) }
  db.lend(a, Range.page(0), c, at: 0)
  release = db.start_release(a, Range.page(0))
  _ = db.step(release, 1)
  expect db.lend(c, Range.page(0), c, at: 1) fails :being_revoked
  db.lend(b, Range.page(0), c, at: 2)
  db.lend(owner, Range.page(0), c, at: 3)
  db.lend(c, Range.page(2), c, at: 4)
  db.finish(release)
  expect db.translate(a, 0) is none and db.translate(c, 0) is none
  for (space, page) in [(b, 0), (c, 2), (c, 3), (c, 4)] { expect db.translate(space, page) == 100 }
  expect db.mapping_count() == 6
}

test "one page that's being revoked refuses a whole loan" {
  var (db, owner, a, b, _) = small_world()
  db.lend(owner, Range(0, 2), a, at: 0)
  revocation = db.start_revoke(owner, Range.page(1))
  _ = db.step(revocation, 1)
  expect db.lend(a, Range(0, 2), b, at: 0) fails :being_revoked
  expect db.translate(b, 0) is none and db.translate(b, 1) is none
  db.lend(a, Range.page(0), b, at: 0)
  db.finish(revocation)
  expect db.translate(b, 0) == 100 and db.mapping_count() == 4
}

test "a revoker can't lend its page while its own lender's revocation is on it" {
  var (db, owner, a, b, _) = small_world()
  db.lend(owner, Range.page(0), a, at: 0)
  db.lend(a, Range.page(0), b, at: 0)
  own = db.start_revoke(a, Range.page(0))
  db.lend(a, Range.page(0), b, at: 1)
  if each(false, true) {
    _ = db.step(own, 1)
    expect db.lend(a, Range.page(0), b, at: 2) fails :being_revoked
  }

  _ = db.step(db.start_revoke(owner, Range.page(0)), 1)
  expect db.lend(a, Range.page(0), b, at: 2) fails :being_revoked
}

test "a page stays closed to loans until the last revocation on it has finished" {
  var (db, owner, a, b, _) = small_world()
  db.lend(owner, Range.page(0), a, at: 0)
  revocations = List.filled_by(2, _ => db.start_revoke(owner, Range.page(0)))
  for revocation in revocations { _ = db.step(revocation, 1) }
  expect db.lend(a, Range.page(0), b, at: 0) fails :being_revoked
  db.finish(revocations[0])
  expect db.lend(owner, Range.page(0), a, at: 0) fails :being_revoked
  db.finish(revocations[1])
  db.lend(owner, Range.page(0), a, at: 0)
  db.lend(a, Range.page(0), b, at: 0)
}

test "a page that a revoke has left can't be lent again until that has finished" {
  var (db, owner, a, b, _) = small_world()
  db.lend(owner, Range(0, 2), a, at: 0)
  revocation = db.start_revoke(owner, Range(0, 2))
  _ = db.step(revocation, 4)
  expect db.translate(a, 0) is none
  expect db.lend(owner, Range.page(0), a, at: 0) fails :being_revoked
  db.finish(revocation)
  expect db.mapping_count() == 2
  db.lend(owner, Range.page(0), a, at: 0)
  db.lend(a, Range.page(0), b, at: 0)
}

test "a loan of pages that share a long line of lenders is refused just if one is being revoked" {
  var (db, owner, a, b, _) = small_world()
  db.lend(owner, Range.page(0), a, at: 0)
  lend_in_a_chain(edit db, a, 127)
  revoked = each(0, 40, 63, 64, 126)
  _ = db.step(db.start_revoke(a, Range.page(revoked)), 1)
  for first in [0, 64] {
    if revoked < first + 64 {
      expect db.lend(a, Range(first, 64), b, at: first) fails :being_revoked
    } else {
      db.lend(a, Range(first, 64), b, at: first)
    }
  }

  expect db.lend(a, Range(0, 128), b, at: 128) fails :being_revoked
}

test "a revocation finishes though the revoker tries to lend its first pages again on demand" {
  var (db, owner, a, _, _) = world()
  (budget, steps) = each((8, 96), (1, 768))
  db.lend(owner, Range(0, 256), a, at: 0)
  revocation = db.start_revoke(owner, Range(0, 256))
  for _ in 1..steps {
    expect not db.step(revocation, budget).is_finished
    for page in 0..3 {
      if db.translate(a, page) is none {
        expect db.lend(owner, Range.page(page), a, at: page) fails :being_revoked
      }
    }
  }

  expect db.step(revocation, budget).is_finished and db.mapping_count() == 256
  db.lend(owner, Range.page(0), a, at: 0)
}

test "a revoker can lend only the pages above those that its revoke has reached" {
  var (db, owner, a, b, c) = small_world(pages: 4)
  for page in [1, 3] { db.lend(owner, Range.page(page), a, at: page) }
  revocation = db.start_revoke(owner, Range(0, 4))
  db.lend(owner, Range.page(1), b, at: 1)
  _ = db.step(revocation, 1)
  expect db.lend(owner, Range.page(1), c, at: 1) fails :being_revoked
  expect db.lend(owner, Range.page(0), c, at: 0) fails :being_revoked
  expect db.lend(owner, Range(0, 4), c, at: 0) fails :being_revoked
  expect db.lend(owner, Range.page(1), a, at: 1) fails :occupied(1)
  _ = db.step(revocation, 3)
  expect db.lend(owner, Range.page(1), a, at: 1) fails :being_revoked
  db.lend(owner, Range.page(2), c, at: 2)
  expect work_to_finish(edit db, revocation) == 6
  expect db.mapping_count() == 4
}

test "a release refuses its space's loans in the same way, and not those from outside its range" {
  var (db, owner, a, b, _) = small_world(pages: 4)
  db.lend(owner, Range(0, 2), a, at: 0)
  release = db.start_release(owner, Range(0, 2))
  _ = db.step(release, 4)
  expect db.lend(owner, Range.page(0), b, at: 0) fails :not_mapped(0)
  expect db.lend(owner, Range.page(1), b, at: 1) fails :being_revoked
  db.lend(owner, Range.page(2), b, at: 2)
  db.finish(release)
  expect db.translate(b, 2) == 102 and db.mapping_count() == 3
}

test "a revoke refuses a loan of a page that it skipped, and a protection refuses none" {
  var (db, owner, a, b, c) = small_world(pages: 4)
  db.lend(owner, Range(0, 2), a, at: 0)
  db.lend(a, Range.page(1), b, at: 1)
  revocation = db.start_revoke(a, Range(0, 2))
  _ = db.step(revocation, 1)
  protection = db.start_protect(owner, Range(0, 2))
  _ = db.step(protection, 3)
  expect db.lend(a, Range.page(0), c, at: 0) fails :being_revoked
  db.lend(owner, Range(0, 2), c, at: 0)
  expect not db.can_write(c, 0) and not db.can_write(c, 1)
  for underway in each([revocation, protection], [protection, revocation]) { db.finish(underway) }
  expect db.translate(b, 1) is none and db.mapping_count() == 8
}

test "any other reason to refuse a loan comes first, whether it's a borrower's or the revoker's" {
  var (db, owner, a, gone, _) = small_world(max_mappings: 4)
  lender = each(a, owner)
  db.remove_space(gone)
  db.lend(owner, Range(0, 2), a, at: 0)
  _ = db.step(db.start_revoke(owner, Range(0, 2)), 1)
  expect db.lend(lender, Range(0, 4), a, at: 4) fails :not_mapped(2)
  expect db.lend(lender, Range(0, 2), a, at: 3) fails :misaligned(3)
  expect db.lend(lender, Range(0, 2), gone, at: 0) fails :no_such_space
  expect db.lend(lender, Range(0, 2), a, at: 4) fails :full
}

// These are in several page tables, and some share one.
const scattered: List<Int> = [0, 1, 2, 63, 64, 66, 4096, (1 << 52) - 1]

test "whatever anyone lends, a revocation finishes, and a page that it has emptied stays empty" (
  seed: u32,
) {
  kind = each(Kind.revoke, Kind.release)
  var db = MapDb.new(max_mappings: 64), rng = random.new(u64(seed))
  (owner, a) = (db.add_space(), db.add_space())
  for page in scattered { db.supply(owner, Range.page(page), first_frame: page) }
  revocation = kind.start(edit db, owner, Range.all())
  var work = 0, highest_emptied = -1
  loop {
    for _ in 0..8 {
      (lender, page) = if rng.below(2) == 0 {
        (owner, scattered[rng.below(scattered.size)])
      } else {
        (a, rng.below(64))
      }

      db.lend(lender, Range.page(page), a, at: rng.below(64)) catch _ {}
    }

    lent = scattered.filter(page => is_lent(db, owner, page))
    expect lent.all(page => page > highest_emptied)
    progress = db.step(revocation, budget: 1 + rng.below(8))
    work += progress.work
    expect work <= 3 * 64 * scattered.size

    emptied = lent.filter(page => not is_lent(db, owner, page))
    expect emptied == lent[..emptied.size]
    if emptied.last() is some(page) { highest_emptied = page }
    if progress.is_finished { break }
  }

  expect db.mapping_count() == if kind == :release { 0 } else { scattered.size }
}

fn is_lent(db: MapDb, space: Space, page: Int) -> Bool {
  db.translate(space, page) is not none and not db.loans(space, page).is_empty()
}
