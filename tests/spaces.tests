import mapdb { MapDb, Range }

test "supplied pages lead to their frames, in that space alone" {
  var db = MapDb.new()
  (owner, other) = (db.add_space(), db.add_space())
  size = each(1, 8, 64, 256)
  first = each(size, (1 << 52) - 2 * size)
  db.supply(owner, Range(first, size), first_frame: 3 * size)
  for i in 0..size { expect db.translate(owner, first + i) == 3 * size + i }
  expect db.translate(owner, first - 1) is none and db.translate(owner, first + size) is none
  expect db.translate(other, first) is none and db.mapping_count() == size
}

test "a frame can't have two owners, nor a page two frames" {
  var db = MapDb.new()
  (owner, other) = (db.add_space(), db.add_space())
  db.supply(owner, Range(4, 4), first_frame: 100)
  expect db.supply(other, Range(0, 128), first_frame: 0) fails :frame_has_owner(100)
  expect db.supply(owner, Range(0, 8), first_frame: 200) fails :occupied(4)
  expect db.supply(other, Range(0, 8), first_frame: 204) fails :misaligned(204)
  expect db.mapping_count() == 4
}

test "the database fills up to max_mappings and no further" {
  var db = MapDb.new(max_mappings: 9)
  owner = db.add_space()
  db.supply(owner, Range(0, 8), first_frame: 0)
  expect db.supply(owner, Range(8, 2), first_frame: 8) fails :full
  db.supply(owner, Range(8, 1), first_frame: 8)
  expect db.mapping_count() == 9
}

test "more pages than can be numbered are refused at once" {
  var db = MapDb.new()
  expect db.supply(db.add_space(), each(Range.all(), Range(0, 1 << 32)), first_frame: 0) fails :full
}
