import mapdb { MapDb, Range }
import ./helpers { lend_in_a_chain, retire }

test "a space that died during its revocation can be removed, and its room used again" {
  var db = MapDb.new(max_mappings: 100)
  (owner, a) = (db.add_space(), db.add_space())
  db.supply(owner, Range.page(0), first_frame: 100)
  db.lend(owner, Range.page(0), a, at: 0)
  lend_in_a_chain(edit db, a, 98)
  _ = db.step(db.start_revoke(a, Range.page(0)), 98)
  db.finish(db.start_revoke(owner, Range.page(0)))
  expect db.supply(owner, Range(64, 64), first_frame: 0) fails :full

  retire(edit db, a)
  expect db.mapping_count() == 1
  db.supply(owner, Range(64, 64), first_frame: 0)
}
