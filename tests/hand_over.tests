import mapdb { MapDb, Range }
import ./helpers { loan, world }

test "the receiver takes the giver's place, between its lender and its borrowers" {
  var (db, owner, a, b, c) = world()
  db.lend(owner, Range(0, 4), a, at: 0)
  db.lend(a, Range(0, 4), c, at: 0)
  db.hand_over(a, Range(2, 2), b, at: 70)
  expect db.translate(a, 3) is none and db.translate(b, 71) == 1027 and db.translate(a, 1) == 1025
  expect db.loans(owner, 3) == [loan(owner, 3, b, 71), loan(b, 71, c, 3)]

  db.finish(db.start_revoke(a, Range.all()))
  expect db.translate(c, 1) is none and db.translate(c, 3) == 1027
  db.finish(db.start_revoke(b, Range.all()))
  expect db.translate(c, 3) is none
}

test "an owner that hands its pages over can no longer revoke them" {
  var (db, owner, a, _, _) = world()
  db.hand_over(owner, Range(0, 256), a, at: 256)
  db.finish(db.start_revoke(owner, Range.all()))
  expect db.translate(owner, 0) is none and db.translate(a, 511) == 1279
}

test "a borrower can't escape a revocation by handing the page over" {
  var (db, owner, a, b, c) = world()
  db.lend(owner, Range.page(0), a, at: 0)
  db.lend(a, Range.page(0), b, at: 0)
  revocation = db.start_revoke(owner, Range.page(0))
  _ = db.step(revocation, each(1..4))
  db.hand_over(a, Range.page(0), c, at: 1 << 30)
  db.finish(revocation)
  expect db.translate(c, 1 << 30) is none and db.mapping_count() == 256
}

test "pages aren't handed out of a range that's being revoked, or into one" {
  var (db, owner, a, _, _) = world()
  db.lend(owner, Range.page(5), a, at: 5)
  revocation = db.start_revoke(owner, Range.page(5))
  _ = db.start_revoke(a, Range.page(64))
  expect db.hand_over(owner, Range(0, 8), a, at: 8) fails :being_revoked
  expect db.hand_over(owner, Range(8, 8), a, at: 64) fails :being_revoked
  db.finish(revocation)
  db.hand_over(owner, Range(0, 8), a, at: 8)
}

test "a full database can still move pages, even within a page table" {
  var db = MapDb.new(max_mappings: 2)
  owner = db.add_space()
  db.supply(owner, Range(0, 2), first_frame: 8)
  db.hand_over(owner, Range(0, 2), owner, at: 2)
  expect db.translate(owner, 1) is none and db.translate(owner, 3) == 9
}
