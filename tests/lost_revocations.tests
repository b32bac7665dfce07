import mapdb { MapDb, Range }
import ./helpers { lend_in_a_chain, small_world, work_to_finish }

test "a space that died during its revocation can be removed, and its room used again" {
  var db = MapDb.new(max_mappings: 100)
  (owner, a) = (db.add_space(), db.add_space())
  db.supply(owner, Range.page(0), first_frame: 100)
  db.lend(owner, Range.page(0), a, at: 0)
  lend_in_a_chain(edit db, a, 98)
  _ = db.step(db.start_revoke(a, Range.page(0)), 98)
  db.finish(db.start_revoke(owner, Range.page(0)))
  expect db.supply(owner, Range(64, 64), first_frame: 0) fails :full

  lost = db.revocations(a)
  expect lost.size == 1
  _ = work_to_finish(edit db, lost[0])
  expect db.revocations(a).is_empty() and db.mapping_count() == 1
  db.remove_space(a)
  expect db.revocations(a) fails :no_such_space
  db.supply(owner, Range(64, 64), first_frame: 0)
}

test "a space's unfinished revocations and releases are listed oldest first" {
  var (db, owner, a, _, _) = small_world()
  db.lend(owner, Range.page(0), a, at: 0)
  first = db.start_revoke(owner, Range.page(0))
  second = db.start_release(owner, Range.page(1))
  third = db.start_revoke(owner, Range.all())
  expect db.revocations(owner) == [first, second, third] and db.revocations(a).is_empty()
  db.finish(first)
  fourth = db.start_revoke(owner, Range.page(0))
  expect db.revocations(owner) == [second, third, fourth]
}
