// Page numbers, and the aligned ranges of them that the database works on.

// With pages of 4 KiB, this many fill a 64-bit address space.
pub const page_count = 1 << 52

// The number of a page in an address space, or of a frame of physical memory.
pub type Page = Int where 0 <= it < page_count

// A power of two of pages, which starts at a multiple of its size.
pub type Range { pub readonly first: Page, pub readonly size: Int }
  where 1 <= size <= page_count - first
  claim is_aligned(@first, @size)

Range is Equal

pub data InvalidRange { first: Int, size: Int }

InvalidRange is Shown {
  fn text(self) -> Text { "{@size} pages from page {@first} aren't an aligned range" }
}

pub fn Range.new(first: Int, size: Int) -> Range fails InvalidRange {
  claim succeeds == is_aligned(first, size)
  claim if succeeds { result.first == first and result.size == size }

  if size < 1 or first < 0 or first > page_count - size { fail InvalidRange { first, size } }
  if not size.is_power_of_two() or (first & (size - 1)) != 0 { fail InvalidRange { first, size } }
  Range { first, size }
}

// Returns the range that has just this page.
pub fn Range.page(page: Page) -> Range { Range { first: page, size: 1 } }

// Returns the range that covers a whole address space.
pub fn Range.all() -> Range { Range { first: 0, size: page_count } }

// Returns the number of the first page after the range.
pub fn Range.end(self) -> Int { @first + @size }

pub fn Range.has(self, page: Int) -> Bool {
  claim result == is_inside(page, self)

  @first <= page < @end()
}

pub fn Range.overlaps(self, other: Range) -> Bool {
  claim result == any page: Int { is_inside(page, self) and is_inside(page, other) }

  // If they share any page, they share the later of their first pages.
  spec later = max(@first, other.first)
  prove if @first < other.end() and other.first < @end() {
    is_inside(later, self) and is_inside(later, other)
  }

  @first < other.end() and other.first < @end()
}

// Returns the pages that two ranges share. They're aligned, so that's all of the smaller or
// nothing.
pub fn intersection(a: Range, b: Range) -> Range? {
  claim if result is some(both) {
    both.first == max(a.first, b.first) and both.end() == min(a.end(), b.end())
  } else {
    a.end() <= b.first or b.end() <= a.first
  }

  proof starts_inside(a, b)
  proof starts_inside(b, a)
  if not a.overlaps(b) { none } else if a.size < b.size { a } else { b }
}

spec fn is_inside(page: Int, range: Range) -> Bool { 0 <= page - range.first < range.size }

spec fn is_aligned(first: Int, size: Int) -> Bool {
  0 <= first
    and 1 <= size
    and first + size <= page_count
    and (any order in 0..53 { size == 1 << order })
    and first % size == 0
}

pub proof fn aligned_by_bits(range: Range) {
  claim (range.size & (range.size - 1)) == 0 and (range.first & (range.size - 1)) == 0
}

// An aligned range that starts partway through another lies inside it.
pub proof fn starts_inside(outer: Range, inner: Range) {
  claim if outer.first < inner.first < outer.end() { inner.end() <= outer.end() }

  aligned_by_bits(outer)
  aligned_by_bits(inner)
}
