test "a range is a power of two of pages, at a multiple of its size" {
  expect Range(48, 16).end() == 64
  expect Range(7, 1) == Range.page(7)
  expect Range(0, 1 << 52) == Range.all()
  expect Range((1 << 52) - 1, 1).end() == 1 << 52
}

test "any other range is refused" {
  (first, size) = each(
    (8, 16),
    (0, 3),
    (0, 0),
    (0, -4),
    (-4, 4),
    (1 << 52, 1),
    (0, 1 << 53),
    (Int.max_value(), Int.max_value()),
    (Int.min_value(), Int.min_value()),
  )

  expect Range(first, size) fails InvalidRange { .. }
}

test "ranges that only touch don't overlap" {
  expect not Range(0, 8).overlaps(Range(8, 8)) and not Range(8, 8).overlaps(Range(0, 8))
  expect Range(0, 8).overlaps(Range(7, 1)) and Range(7, 1).overlaps(Range(0, 8))
}

expect "{InvalidRange { first: 8, size: 16 }}" == "16 pages from page 8 aren't an aligned range"
