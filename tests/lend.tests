import mapdb { MapDb, Range }
import ./helpers { loan, world }

test "a borrower passes on part of a loan, and all three reach the same frames" {
  var (db, owner, a, b, _) = world()
  db.lend(owner, Range(128, 128), a, at: 1 << 40)
  db.lend(a, Range((1 << 40) + 72, 4), b, at: 12)
  expect db.translate(owner, 201) == 1225 and db.translate(a, (1 << 40) + 73) == 1225
  expect db.translate(b, 13) == 1225 and db.translate(b, 11) is none and db.translate(b, 16) is none
}

test "a page's loans are listed in traversal order" {
  var (db, owner, a, b, c) = world()
  db.lend(owner, Range.page(0), a, at: 1)
  db.lend(owner, Range.page(0), b, at: 2)
  db.lend(a, Range.page(1), c, at: 3)
  db.lend(b, Range.page(2), owner, at: 999)
  expect db.loans(owner, 0)
    == [loan(owner, 0, b, 2), loan(b, 2, owner, 999), loan(owner, 0, a, 1), loan(a, 1, c, 3)]

  expect db.loans(a, 1) == [loan(a, 1, c, 3)] and db.loans(c, 3).is_empty()
  expect db.loans(c, 4) fails :not_mapped(4)
}

test "a loan needs all its pages, and an empty, aligned place for them" {
  var (db, owner, a, b, _) = world()
  db.lend(owner, Range(0, 4), a, at: 64)
  expect db.lend(a, Range(64, 8), b, at: 0) fails :not_mapped(68)
  expect db.lend(owner, Range.all(), b, at: 0) fails :not_mapped(256)
  expect db.lend(owner, Range(0, 128), a, at: 0) fails :occupied(64)
  expect db.lend(owner, Range(0, 4), owner, at: 0) fails :occupied(0)
  expect db.lend(owner, Range(0, 4), b, at: 2) fails :misaligned(2)
  expect db.mapping_count() == 260
}

test "loans count toward max_mappings" {
  var db = MapDb.new(max_mappings: 8)
  owner = db.add_space()
  db.supply(owner, Range(0, 4), first_frame: 0)
  db.lend(owner, Range(0, 4), owner, at: 4)
  expect db.lend(owner, Range.page(0), owner, at: 8) fails :full
}
