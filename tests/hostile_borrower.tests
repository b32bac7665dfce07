// A borrower makes any calls that it likes between the steps of a revocation of one page. Whichever
// of them are granted, the revocation has to finish within the work that its revoker could foresee.
import mapdb { MapDb, Page, Range, Revocation, Space }
import random
import ./helpers { small_world }
import ./kinds { Kind }

// It has had the pages from 0 to `last_page`, all derived from the one that's being revoked.
type Borrower { space: Space, rng: random.Rng, last_page: Page = 0, started: List<Revocation> = [] }

test "nothing that a borrower does prolongs the work on a page" (seed: u32) {
  kind = each(Kind.revoke, Kind.release)
  var (db, owner, revoker, space, _) = small_world()
  var borrower = Borrower { space, rng: random.new(u64(seed)) }
  page = Range.page(0)
  db.lend(owner, page, revoker, at: 0)
  db.lend(revoker, page, space, at: 0)
  for _ in 0..seed % 32 { borrower.act(edit db) }

  var work_left = 3 * db.loans(revoker, 0).size + if kind == :release { 2 } else { 0 }
  revocation = kind.start(edit db, revoker, page)
  loop {
    progress = db.step(revocation, budget: 1 + borrower.rng.below(2))
    work_left -= progress.work
    expect work_left >= 0
    if progress.is_finished { break }
    if borrower.rng.below(8) == 0 {
      expect db.lend(revoker, page, space, at: borrower.new_page()) fails :being_revoked
    }

    for _ in 0..borrower.rng.below(16) { borrower.act(edit db) }
  }

  for at in 0..=borrower.last_page { expect db.translate(space, at) is none }
}

test "nothing that a borrower does prolongs a protection, or keeps a page writable" (seed: u32) {
  var (db, owner, space, _, _) = small_world()
  var borrower = Borrower { space, rng: random.new(u64(seed)) }
  page = Range.page(0)
  db.lend(owner, page, space, at: 0)
  for _ in 0..seed % 32 { borrower.act(edit db) }

  var work_left = 4 * db.loans(owner, 0).size
  protection = db.start_protect(owner, page)
  loop {
    progress = db.step(protection, budget: 1)
    work_left -= progress.work
    expect work_left >= 0
    if progress.is_finished { break }
    db.lend(owner, page, space, at: borrower.new_page())
    for _ in 0..borrower.rng.below(16) { borrower.act(edit db) }
  }

  for _ in 0..32 {
    for at in 0..=borrower.last_page { expect not db.can_write(space, at) }
    borrower.act(edit db)
  }
}

test "a borrower whose pager allows every write can't write once a protection finishes" (
  seed: u32,
) {
  var (db, pager, space, _, _) = small_world()
  var borrower = Borrower { space, rng: random.new(u64(seed)), last_page: 1 }
  db.lend(pager, Range(0, 2), space, at: 0, read_only: seed % 2 == 0)
  for _ in 0..seed % 32 { borrower.act(edit db) }

  var work = 0
  protection = db.start_protect(pager, Range(0, 2))
  loop {
    for _ in 0..borrower.rng.below(4) {
      for at in 0..=borrower.last_page {
        db.allow_write(pager, space, at) catch refusal {
          expect refusal is :not_mapped(_) | :not_direct_loan(_) | :being_revoked
        }
      }

      for _ in 0..4 { borrower.act(edit db) }
    }

    progress = db.step(protection, budget: 1)
    work += progress.work
    expect work <= 4
    if progress.is_finished { break }
  }

  for at in 0..=borrower.last_page { expect not db.can_write(space, at) }
}

fn Borrower.act(edit self, edit db: MapDb) {
  held = List.filled_by(@last_page + 1, i => i).filter(at => db.translate(@space, at) is not none)
  page = Range.page(@rng.choice(held) else return)
  match @rng.below(14) {
    0..=5 => db.lend(@space, page, @space, at: @new_page()) catch :being_revoked {}
    6 => db.hand_over(@space, page, @space, at: @new_page()) catch :being_revoked {}
    7 => if not db.can_write(@space, page.first) {
      expect db.write(@space, page.first) fails :read_only(_)
    } else {
      _ = db.write(@space, page.first)
    }
    8 => @started.push(db.start_revoke(@space, page))
    9 => @started.push(db.start_release(@space, page))
    10 => @started.push(db.start_protect(@space, page))
    11 => db.allow_write(@space, @space, page.first) catch refusal {
      expect refusal is :not_direct_loan(_) | :read_only(_) | :being_revoked
    }
    else => if @rng.choice(@started) is some(own) { _ = db.step(own, 1 + @rng.below(4)) }
  }
}

fn Borrower.new_page(edit self) -> Page {
  @last_page += 1
  @last_page
}
