// People copy README.md's pager, so it's tested just as it's printed there.
import mapdb { Frame, Holder, MapDb, Page, Range, Space }
import random
import ../examples/answering { answer_write }
import ../examples/saving { save_written_pages }
import ./helpers { small_world }

const readme: Str = embed "../README.md"
const saving_source: Str = embed "../examples/saving.stet"
const answering_source: Str = embed "../examples/answering.stet"

test "README.md prints the examples that are tested here, under the name that a user imports" {
  source = each(saving_source, answering_source).replace("import mapdb", "import kernel/mapdb")
  expect readme.contains("```stet\n{source}```")
}

test "a pager answers one borrower's refused write, and the other fifteen keep the page" {
  var (db, pager, _, _, _) = small_world()
  var borrowers = List<Space>()
  for _ in 0..16 {
    borrower = db.add_space()
    db.lend(pager, Range(0, 2), borrower, at: 8)
    borrowers.push(borrower)
  }

  writer = borrowers[5]
  protection = db.start_protect(pager, Range(0, 2))
  _ = db.step(protection, 2)
  expect answer_write(edit db, pager, writer, 8, (_, _) => true) fails :being_revoked
  db.finish(protection)
  expect db.first_written_page(pager, Range.all()) is none
  expect answer_write(edit db, pager, writer, 8, (_, _) => true) == 100
  expect db.first_written_page(pager, Range.all()) == 0
  for borrower in borrowers {
    expect db.translate(borrower, 8) == 100 and db.can_write(borrower, 8) == (borrower == writer)
  }
}

test "a borrower that swaps its pages' numbers can write its data, and still not the code" {
  var (db, pager, a, _, _) = small_world(pages: 4)
  db.lend(pager, Range.page(0), a, at: 0)
  db.lend(pager, Range.page(1), a, at: 1, read_only: true)
  db.finish(db.start_protect(pager, Range(0, 2)))
  db.hand_over(a, Range.page(0), a, at: 2)
  db.hand_over(a, Range.page(1), a, at: 0)
  expect answer_write(edit db, pager, a, 0, (_, frame) => frame == 100) fails :read_only(0)
  expect not db.can_write(a, 0) and written_pages(db, pager).is_empty()
  expect answer_write(edit db, pager, a, 2, (_, frame) => frame == 100) == 100
  expect written_pages(db, pager) == [0]
}

test "wherever pages have gone, the pager gives the right to write just where it's meant to" (
  seed: u32,
) {
  var (db, pager, a, b, _) = small_world(pages: 4)
  var rng = random.new(u64(seed)), meant = Set<(Space, Frame)>()
  borrowers = [a, b]
  for borrower in borrowers {
    for page in 0..4 {
      if rng.below(2) == 0 { meant.add((borrower, 100 + page)) }
      db.lend(pager, Range.page(page), borrower, at: page, read_only: rng.below(2) == 0)
    }
  }

  for _ in 0..100 {
    if rng.below(8) == 0 { db.finish(db.start_protect(pager, Range.all())) }
    pass_a_page(edit db, edit rng, borrowers)
    (writer, page) = (borrowers[rng.below(2)], rng.below(16))
    frame = db.translate(writer, page) else continue
    var expected = db.loans(pager, frame - 100)
    edit loan = expected.first_where(each => each.borrower == Holder { space: writer, page })
      else panic("it's one of the pager's frames")
    if loan.is_writable or (loan.lender.space == pager and meant.has((writer, frame))) {
      expect answer(edit db, pager, writer, page, meant) == frame
      loan.is_writable = true
    } else if meant.has((writer, frame)) {
      expect answer(edit db, pager, writer, page, meant) fails :not_direct_loan(page)
    } else {
      expect answer(edit db, pager, writer, page, meant) fails :read_only(page)
    }

    expect db.loans(pager, frame - 100) == expected
  }
}

test "a write that's answered during its page's save is still reported, and the next save has it" {
  var (db, pager, a, _, _) = small_world(pages: 4)
  var saved = List<Frame>()
  db.lend(pager, Range(0, 2), a, at: 0)
  for page in 0..2 { _ = db.write(a, page) }
  save_written_pages(edit db, pager, Range(0, 4), (edit during, frame) => {
    saved.push(frame)
    expect saved.size <= 2
    if frame == 100 { expect is_answered(edit during, pager, a, 0) }
  })

  expect saved == [100, 101]
  expect written_pages(db, pager) == [0]

  saved.clear()
  save_written_pages(edit db, pager, Range(0, 4), (_, frame) => saved.push(frame))
  expect saved == [100] and written_pages(db, pager).is_empty()
}

// These are at the ends of ranges and of page tables.
const scattered: List<Page> = [0, 1, 2, 3, 7, 63, 64, 65, 4096, (1 << 52) - 2, (1 << 52) - 1]

test "whenever writes come, a save ends and leaves each of them saved or reported" (seed: u32) {
  var db = MapDb.new(), rng = random.new(u64(seed)), unsaved = Set<Page>()
  (pager, a) = (db.add_space(), db.add_space())
  for page in scattered {
    db.supply(pager, Range.page(page), first_frame: page)
    db.lend(pager, Range.page(page), a, at: page)
  }

  for _ in 0..20 {
    unsaved.extend(write_some(edit db, edit rng, pager, a))
    size = [1, 2, 4, 64, 128, 1 << 52][rng.below(6)]
    range = Range(scattered[rng.below(scattered.size)] / size * size, size)
    due = unsaved.filter(page => range.has(page))
    var saved = Set<Frame>()
    save_written_pages(edit db, pager, range, (edit during, frame) => {
      expect range.has(frame) and not saved.has(frame)
      saved.add(frame)

      // Only the writes that came before a page's save began are sure to be in it.
      _ = unsaved.swap_remove(frame)
      unsaved.extend(write_some(edit during, edit rng, pager, a))
      expect Set.of(written_pages(during, pager)).has_all(unsaved)
    })

    expect saved.has_all(due) and Set.of(written_pages(db, pager)) == unsaved
  }
}

fn write_some(edit db: MapDb, edit rng: random.Rng, pager: Space, writer: Space) -> List<Page> {
  pages = List.filled_by(rng.below(8), _ => scattered[rng.below(scattered.size)])
  for page in pages { expect is_answered(edit db, pager, writer, page) }
  pages
}

fn is_answered(edit db: MapDb, pager: Space, writer: Space, page: Page) -> Bool {
  _ = answer_write(edit db, pager, writer, page, (_, _) => true) catch _ { return false }
  true
}

fn answer(
  edit db: MapDb,
  pager: Space,
  writer: Space,
  page: Page,
  meant: Set<(Space, Frame)>,
) -> Frame {
  answer_write(edit db, pager, writer, page, (space, frame) => meant.has((space, frame)))
}

// One of the borrowers may lend or hand over a page, to itself or to another.
fn pass_a_page(edit db: MapDb, edit rng: random.Rng, borrowers: [Space; 2]) {
  (from, page) = (borrowers[rng.below(2)], rng.below(16))
  (to, at) = (borrowers[rng.below(2)], rng.below(16))
  if db.translate(from, page) is none or db.translate(to, at) is not none { return }
  if rng.below(3) == 0 {
    db.lend(from, Range.page(page), to, at)
  } else {
    db.hand_over(from, Range.page(page), to, at)
  }
}

fn written_pages(take db: MapDb, space: Space) -> List<Page> {
  var pages = List<Page>()
  loop {
    page = (db.first_written_page(space, Range.all()) catch e { panic("{e}") }) else return pages
    db.clear_writes(space, Range.page(page)) catch e { panic("{e}") }
    pages.push(page)
  }
}
