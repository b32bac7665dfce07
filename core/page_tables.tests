import random

// Each page differs from page 0 in up to two digits, so that paths part at every level.
fn scattered_page(edit rng: random.Rng) -> Page {
  var page = 0
  for _ in 0..2 { page |= [0, 1, 63][rng.below(3)] << (6 * rng.below(9)) }
  page % (1 << 52)
}

fn PageTables.first_page(self, root: Root, range: Range, mark: Mark) -> Page? {
  @page_of(try @first_marked(root, range, mark))
}

test "the tables agree with a Map, and take no more room than their pages need" (seed: u32) {
  var rng = random.new(u64(seed)), tables = PageTables.new()
  var entries = Map<Page, u32>(), lent = Set<Page>()
  root = tables.add_root(7)
  for turn in 0..300 {
    page = scattered_page(edit rng)
    expect tables.find(root, page).map(slot => tables.entry(slot)) == entries.get(page)

    if tables.find(root, page) is some(slot) {
      expect tables.page_of(slot) == page and tables.tag_of(slot) == 7
      expect (tables.marked(slot, :lent) == 1) == lent.has(page)
      match rng.below(3) {
        0 => {
          tables.mark(slot, :lent)
          lent.add(page)
        }
        1 => {
          tables.unmark(slot, :lent)
          _ = lent.swap_remove(page)
        }
        else => {
          tables.unmap(slot)
          _ = lent.swap_remove(page)
          _ = entries.swap_remove(page)
        }
      }
    } else {
      tables.set_entry(tables.map(root, page, 1), u32(turn))
      entries[page] = u32(turn)
    }

    size = 1 << rng.below(53)
    range = Range(scattered_page(edit rng) / size * size, size)
    expect tables.first_page(root, range, :mapped) == entries.keys().filter(p => range.has(p)).min()
    expect tables.first_page(root, range, :lent) == lent.keys().filter(p => range.has(p)).min()
    expect tables.in_use <= 1 + 2 * entries.size

    from = range.first + (scattered_page(edit rng) + rng.below(2)) % size
    expect tables.first_marked_from(root, range, from, :lent).map(slot => tables.page_of(slot))
      == lent.keys().filter(p => range.has(p) and p >= from).min()
  }

  while tables.first_marked(root, Range.all(), :mapped) is some(slot) { tables.unmap(slot) }
  tables.remove_root(root)
  expect tables.in_use == 0
}

test "several pages of a leaf are marked and unmapped at once" {
  var tables = PageTables.new()
  root = tables.add_root(0)
  slot = tables.map(root, 120, 8)
  tables.mark(slot, :written, 0b1000_0100)
  expect tables.marked(slot.after(2), :written, low_bits(6)) == 0b10_0001

  tables.unmap(slot, low_bits(4))
  expect tables.first_page(root, Range.all(), :mapped) == 124
  expect tables.first_page(root, Range.all(), :written) == 127
}

test "marking no pages leaves no trace in the tables above" {
  var tables = PageTables.new()
  root = tables.add_root(0)
  (first, second) = (tables.map(root, 0, 1), tables.map(root, 64, 1))
  tables.mark(first, :lent, 0)
  tables.mark(second, :lent)
  expect tables.first_page(root, Range.all(), :lent) == 64
}

test "a flag stays set until its page is unmapped or all are cleared" {
  var tables = PageTables.new()
  root = tables.add_root(0)
  (first, second) = (tables.map(root, 0, 1), tables.map(root, 1, 1))
  expect tables.set_flag(first) and tables.set_flag(second) and not tables.set_flag(first)

  tables.clear_all_flags()
  expect tables.set_flag(first) and tables.set_flag(second)

  tables.unmap(second)
  expect tables.map(root, 1, 1) == second
  expect tables.set_flag(second) and not tables.set_flag(first)
}

test "unmapping several pages clears the flags of just those" {
  var tables = PageTables.new()
  root = tables.add_root(0)
  slot = tables.map(root, 0, 8)
  for i in 0..8 { _ = tables.set_flag(slot.after(i)) }
  tables.unmap(slot.after(2), low_bits(4))
  expect tables.map(root, 2, 4) == slot.after(2)
  for i in 0..8 { expect tables.set_flag(slot.after(i)) == (2 <= i < 6) }
}

test "freed tables are used again, and come back empty" {
  var tables = PageTables.new()
  root = tables.add_root(0)
  _ = tables.map(root, 0, 1)
  for level in 1..9 {
    page = 1 << (6 * level)
    tables.unmap(tables.map(root, page, 1))
    expect tables.find(root, page) is none and tables.find(root, 0) is not none
  }

  expect tables.tables.size == 4
}

// No test has the memory to get this far, so it starts just short of the limit.
test "there's no room for a table that a slot couldn't name" {
  tables = PageTables { in_use: max_tables - 3 }
  expect tables.has_room(1) and not tables.has_room(2)
  expect slot_at(max_tables - 1, 63) < no_slot
}
