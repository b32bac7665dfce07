// A revoker can't lend the pages that its revocation has reached, so that never has to go back.
import mapdb { MapDb, Range, Space }
import random
import ./helpers { small_world, work_to_finish, world }

test "a revocation finishes though the revoker tries to lend its first pages again on demand" {
  var (db, owner, a, _, _) = world()
  (budget, steps) = each((8, 96), (1, 768))
  db.lend(owner, Range(0, 256), a, at: 0)
  revocation = db.start_revoke(owner, Range(0, 256))
  for _ in 1..steps {
    expect not db.step(revocation, budget).is_finished
    for page in 0..3 {
      if db.translate(a, page) is none {
        expect db.lend(owner, Range.page(page), a, at: page) fails :being_revoked
      }
    }
  }

  expect db.step(revocation, budget).is_finished and db.mapping_count() == 256
  db.lend(owner, Range.page(0), a, at: 0)
}

test "a revoker can lend only the pages above those that its revocation has reached" {
  var (db, owner, a, b, c) = small_world(pages: 4)
  for page in [1, 3] { db.lend(owner, Range.page(page), a, at: page) }
  revocation = db.start_revoke(owner, Range(0, 4))
  db.lend(owner, Range.page(1), b, at: 1)
  _ = db.step(revocation, 1)
  expect db.lend(owner, Range.page(1), c, at: 1) fails :being_revoked
  expect db.lend(owner, Range.page(0), c, at: 0) fails :being_revoked
  expect db.lend(owner, Range(0, 4), c, at: 0) fails :being_revoked
  expect db.lend(owner, Range.page(1), a, at: 1) fails :occupied(1)
  _ = db.step(revocation, 3)
  expect db.lend(owner, Range.page(1), a, at: 1) fails :being_revoked
  db.lend(owner, Range.page(2), c, at: 2)
  expect work_to_finish(edit db, revocation) == 6
  expect db.mapping_count() == 4
}

test "a release refuses its space's loans in the same way, and not those from outside its range" {
  var (db, owner, a, b, _) = small_world(pages: 4)
  db.lend(owner, Range(0, 2), a, at: 0)
  release = db.start_release(owner, Range(0, 2))
  _ = db.step(release, 4)
  expect db.lend(owner, Range.page(0), b, at: 0) fails :not_mapped(0)
  expect db.lend(owner, Range.page(1), b, at: 1) fails :being_revoked
  db.lend(owner, Range.page(2), b, at: 2)
  db.finish(release)
  expect db.translate(b, 2) == 102 and db.mapping_count() == 3
}

test "a revocation refuses a loan of a page that it skipped, and a protection refuses none" {
  var (db, owner, a, b, c) = small_world(pages: 4)
  db.lend(owner, Range(0, 2), a, at: 0)
  db.lend(a, Range.page(1), b, at: 1)
  revocation = db.start_revoke(a, Range(0, 2))
  _ = db.step(revocation, 1)
  protection = db.start_protect(owner, Range(0, 2))
  _ = db.step(protection, 3)
  expect db.lend(a, Range.page(0), c, at: 0) fails :being_revoked
  db.lend(owner, Range(0, 2), c, at: 0)
  expect not db.can_write(c, 0) and not db.can_write(c, 1)
  for underway in each([revocation, protection], [protection, revocation]) { db.finish(underway) }
  expect db.translate(b, 1) is none and db.mapping_count() == 8
}

test "any other reason to refuse the revoker's loan comes first" {
  var db = MapDb.new(max_mappings: 4)
  (owner, a, gone) = (db.add_space(), db.add_space(), db.add_space())
  db.remove_space(gone)
  db.supply(owner, Range(0, 2), first_frame: 100)
  db.lend(owner, Range(0, 2), a, at: 0)
  _ = db.step(db.start_revoke(owner, Range(0, 2)), 1)
  expect db.lend(owner, Range(0, 4), a, at: 4) fails :not_mapped(2)
  expect db.lend(owner, Range(0, 2), a, at: 3) fails :misaligned(3)
  expect db.lend(owner, Range(0, 2), gone, at: 0) fails :no_such_space
  expect db.lend(owner, Range(0, 2), a, at: 4) fails :full
}

// These are in several page tables, and some share one.
const scattered: List<Int> = [0, 1, 2, 63, 64, 66, 4096, (1 << 52) - 1]

test "whatever anyone lends, a revocation finishes, and a page that it has emptied stays empty" (
  seed: u32,
  is_release: Bool,
) {
  var db = MapDb.new(max_mappings: 64), rng = random.new(u64(seed))
  (owner, a) = (db.add_space(), db.add_space())
  for page in scattered { db.supply(owner, Range.page(page), first_frame: page) }
  revocation = if is_release {
    db.start_release(owner, Range.all())
  } else {
    db.start_revoke(owner, Range.all())
  }

  var work = 0, highest_emptied = -1
  loop {
    for _ in 0..8 {
      (lender, page) = if rng.below(2) == 0 {
        (owner, scattered[rng.below(scattered.size)])
      } else {
        (a, rng.below(64))
      }

      db.lend(lender, Range.page(page), a, at: rng.below(64)) catch _ {}
    }

    lent = scattered.filter(page => is_lent(db, owner, page))
    expect lent.all(page => page > highest_emptied)
    progress = db.step(revocation, budget: 1 + rng.below(8))
    work += progress.work
    expect work <= 3 * 64 * scattered.size

    emptied = lent.filter(page => not is_lent(db, owner, page))
    expect emptied == lent[..emptied.size]
    if emptied.last() is some(page) { highest_emptied = page }
    if progress.is_finished { break }
  }

  expect db.mapping_count() == if is_release { 0 } else { scattered.size }
}

fn is_lent(db: MapDb, space: Space, page: Int) -> Bool {
  db.translate(space, page) is not none and not db.loans(space, page).is_empty()
}
