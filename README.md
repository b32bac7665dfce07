# mapdb
A mapping database for simulated address spaces, as in an L4 kernel. It records who passed each page
to whom, so that an owner can withdraw the page from every address space that it has reached, or
just take back the right to write it, in steps as short as it likes.

Add it to a program with `stet add PATH/TO/THIS/FOLDER kernel/mapdb`.

```stet
import kernel/mapdb { MapDb, Range }

fn main() {
  var db = MapDb.new()
  (pager, files, driver) = (db.add_space(), db.add_space(), db.add_space())
  buffer = Range(0, 16)  // 16 pages, from page 0.
  db.supply(pager, buffer, first_frame: 4096)
  db.lend(pager, buffer, files, at: 64)
  db.lend(files, Range(68, 4), driver, at: 8)
  _ = db.write(driver, 9)

  revocation = db.start_revoke(pager, buffer)
  while not db.step(revocation, budget: 8).is_finished {
    // Any other calls can go here. New loans of these pages are withdrawn too, or refused.
  }

  Console.print("driver has the page: {db.translate(driver, 9) is not none}")  // false
  Console.print("a borrower wrote: {db.has_borrower_written(pager, buffer)}")  // true
}
```
demo/main.stet is a longer example.

## Saving pages that stay lent
Protect them, and then clear and save each written page, lowest first. The borrowers can go on
reading, but can't write until you allow it. `save` gets the database, so it can answer writes as
the next example does. If one is to the page that's being saved, or to a lower one, it's still
reported afterward, for the next save. If it's to a higher page of the range, this save gets to it.

```stet
import kernel/mapdb { Frame, MapDb, Range, Space }

pub fn save_written_pages(edit db: MapDb, pager: Space, range: Range, save: fn(edit MapDb, Frame)) {
  protection = db.start_protect(pager, range)
  while not db.step(protection, budget: 8).is_finished {
    // Borrowers can still write the pages that it hasn't done. Those writes are reported.
  }

  // It never goes back to a page, so it ends even if writes keep coming.
  var next: Int = range.first
  while next < range.end() {
    part = aligned_part(range, from: next)
    if db.first_written_page(pager, part) is some(page) {
      // Clearing after the save would erase the report of a write that came during it.
      db.clear_writes(pager, Range.page(page))
      frame = db.translate(pager, page) else panic("a written page is mapped")
      save(edit db, frame)
      next = page + 1
    } else {
      next = part.end()
    }
  }
}

// Returns the largest aligned part of a range that starts at one of its pages.
fn aligned_part(range: Range, from: Int) -> Range {
  if from == range.first { return range }
  Range(from, 1 << from.trailing_zeros()) catch _ { panic("its size divides its first page") }
}
```
Only borrowers' writes are reported. A space's own write isn't reported to itself, nor to whoever it
hands the page to. So **treat a page that you're handed as unsaved,** even if it looks clean, and
likewise one that you write yourself.

After a save the borrowers stay read-only. When one of them is refused a write, this gives it the
right and tries again, but only if you say that it's meant to write that frame. Any other write
stays refused as `read_only`. The page's other loans stay as they were.

```stet
import kernel/mapdb { Frame, MapDb, Page, Refusal, Space }

pub fn answer_write(
  edit db: MapDb,
  pager: Space,
  borrower: Space,
  page: Page,
  is_meant_to_write: fn(Space, Frame) -> Bool,
) -> Frame fails Refusal {
  db.write(borrower, page) catch :read_only(_) {
    // This goes by the frame, since a borrower can change its pages' numbers by hand-overs.
    frame = db.translate(borrower, page) else panic("a read-only page is mapped")
    if not is_meant_to_write(borrower, frame) { fail Refusal.read_only(page) }
    db.allow_write(pager, borrower, page)
    db.write(borrower, page)
  }
}
```
If that fails with `being_revoked`, nothing was written. Try again once the protection has finished.

## The calls
Pages and frames go by their numbers, from 0 to 2^52 - 1. `Range(first, size)` is a power of two of
pages that starts at a multiple of its size, and there are also `Range.page(n)` and `Range.all()`.
A page or a frame outside those numbers panics, as does a budget below 1. So check a number that you
don't trust with `Page.of(n)`, which returns none if it's out of range.

| Call | What it does |
|-|-|
| `MapDb.new(max_mappings)` | Makes a database. The limit is optional, and is at most 2^32 - 1. |
| `add_space()`, `remove_space(space)` | Adds an address space, or removes an empty one. |
| `supply(owner, range, first_frame)` | Makes a space the owner of frames that had none. Its pages are writable. |
| `lend(lender, range, borrower, at, read_only)` | Shares pages, which the lender keeps. Each gets the lender's access to it, unless you pass `read_only: true`. |
| `hand_over(giver, range, receiver, at)` | Moves pages. The receiver takes the giver's place, with its access, its lender, its borrowers and its record of their writes. |
| `start_revoke(space, range)` | Starts to withdraw all that was derived from the range. The space keeps its own pages. |
| `start_release(space, range)` | The same, and the space gives up its own pages too. |
| `start_protect(space, range)` | Starts a third kind of revocation, which makes all that was derived from the range read-only. It removes nothing, and keeps every record of writes. |
| `step(revocation, budget)`, `finish(revocation)` | Does some of that work, or all the rest. |
| `revocations(space)` | Lists the space's unfinished revocations, releases and protections, oldest first. |
| `translate(space, page)` | Returns the page's frame, or none. |
| `write(space, page)` | Records a write, and returns the frame. On a read-only page it fails with `read_only(page)`, and records nothing. |
| `allow_write(lender, borrower, page)` | Makes one direct loan writable. `page` is the borrower's number for it. It isn't a write, and needs no room. |
| `can_write(space, page)` | Says whether the space has the page and may write it. It records nothing. |
| `has_borrower_written(space, range)` | Says whether any borrower wrote, even one that has gone. `first_written_page` says where. |
| `clear_writes(space, range)` | Forgets those writes, for this space alone. |
| `loans(space, page)` | Lists who passed the page to whom, in traversal order, and whether each loan `is_writable`. |
| `mapping_count()` | Counts the mappings: one for each page in each space, and any removed ones that a paused revocation is still on. |

- A loan or a hand-over needs every page of its range, and an empty, aligned place to put them.
  Otherwise it fails with a `Refusal`. The other calls' ranges may have gaps.
- Step each revocation until it has finished. Until then its range takes in no pages and hands none
  over, and borrowers can still use the pages that they haven't lost.
- A revocation works on one page at a time, lowest first. From its first unit on a page until it has
  done with it, a loan from any mapping that was derived from that page is refused with
  `being_revoked`. Borrowers can still translate, write, hand over, revoke, release and protect.
- From its first unit on a page until it has finished, the revoker's own loan of that page, or of any
  lower page in the range, is refused with `being_revoked` too. A protection doesn't refuse those.
  In both cases one such page refuses the whole loan, and any other reason to refuse it comes first.
- Anyone can lend the higher pages, and those loans are withdrawn too. So a borrower can still add to
  the work of each later page, as far as `max_mappings` allows. Each page can then take up to three
  times `max_mappings` units. Set that limit if you don't trust your borrowers.
- A protection takes its range's lent pages lowest first, and borrowers can write each one until it
  has done with that page. Their loans of the other pages end up read-only too, and add nothing to
  its work. Until it has finished, the space's new loans from the range are read-only at once. The
  space keeps its own access, except to a page that's itself derived from the range.
- `allow_write` changes just one mapping, and nothing if that's writable already. The borrower's
  earlier loans stay read-only until it allows each in turn. Whoever was handed the lender's page
  counts as the lender. Its refusals come in this order:
  1. `no_such_space`, for either space.
  2. `not_mapped`, with the borrower's page.
  3. `not_direct_loan`, with the borrower's page.
  4. `read_only`, with the lender's page, so that it can ask its own lender.
  5. `being_revoked`, if the lender has an unfinished protection that has passed the page. The
     borrower could otherwise still write when that finished.
- To get rid of a space that has died, start to release `Range.all()`, step each of its `revocations`
  until it has finished, and call `remove_space`. That also frees the room that they held.
- To save a page, call `clear_writes` first and then save it, so that a write during the save is
  reported.
- A space's record of writes ends when it loses the page, and a release doesn't report them. So to
  retire pages, revoke them, ask about writes, and then release them.
- A database is a plain value, with no lock. Use a `Space` or a `Revocation` only with its own.

## How it works, and what it costs
Each frame has a tree of mappings, linked in pre-order (core/trees.stet). Each space has a radix page
table, whose bitmaps lead straight to the pages that are lent or written (core/page_tables.stet). A
revocation removes the trees' leaves, and any number of them can be paused at once (core/sweeps.stet).
A protection changes one stamp on each page (core/sweeps.stet), `allow_write` changes one on the
loan, and a mapping's access is worked out from its own stamp and its lenders' (core/access.stet).
Each space also has a binary radix tree that finds its revocations by their pages (core/zones.stet).
What makes each of these valid, and the lemmas that show that it stays so, are in core/proofs/.

A revocation takes at most three units of work for each derived mapping, however large its range and
however many other loans there are. A release takes two more for each of the space's own pages. Once
it has begun on a page, only the mappings that were derived by then count. A unit removes at most
one mapping, and makes a few walks of at most nine table levels. A protection takes two units for
each page that's lent, however many mappings were derived from it.

The other calls aren't done in steps. Supplying or passing on pages takes time for each page. A write
may visit each lender of its page. So may a loan, but only while some revocation is paused on a page.
Its time is then in proportion to its pages plus their lenders, however many pages share those.
`revocations` sorts that space's own, and looks at no others.

Supplying, lending, handing over and allowing a write don't look through a space's revocations. Each
check follows one path down their tree, which has about 16 levels for 65,536 revocations and never
more than 116. Starting a revocation, and each step of one, updates one such path.

A database has no stamps until its first read-only loan or protection. That one call allocates them
for all its mappings, and each mapping then takes 8 more bytes. From then on, `can_write` and
`loans` may visit the page's lenders too. A loan also follows one path for each different part of
its range that the lender is protecting. `allow_write` may visit the page's lenders, but none of its
loans.

A loan takes about 29 bytes a page in a large range, and up to 700 for a lone page. An unfinished
revocation takes about 240. Freed memory is reused, but isn't returned until the database is
dropped. These times are from one core of a small server, with 4 million pages in each space, or
131,072 lone ones. To repeat them, run what `stet build test/full_size.stet` makes.

| For each page or mapping | Time |
|-|-:|
| Supply or lend | 16 ns |
| Lend read-only | 24 ns |
| Hand over | 6 ns |
| Revoke | 46 ns |
| Protect a page, with all its loans | 71 ns |
| Allow a write | 50 ns |
| Revoke lone pages, scattered at random | 1,100 ns |
| Translate at random, which misses the cache | 350 ns |

## What's proved, and what's tested
**Proved,** for any database, with any revocations paused in it. The claims are on the calls in
mapdb.stet, in words that vocabulary.stet defines. proved.stet tells the main ones again as
stories, which look only at what the calls return.

Lending:
- A frame has at most one owner, and every borrower's lenders still have the page.
- `supply`, `lend` and `hand_over` map just what they're asked to, and `translate` gives the right
  frame.
- `Range(first, size)` accepts exactly the aligned ranges, and two ranges overlap exactly when they
  share a page.

Revoking, releasing and protecting, which are the three kinds of revocation:
- When revoking or releasing finishes, nothing derived from the range remains, even a loan that was
  made while it was underway. A release takes the space's own pages too.
- Neither takes anything else, and nothing else removes a mapping.
- When a protection finishes, all that's derived from its range is read-only, even a loan that was
  made or allowed to write while it was underway. It changes nothing else about any mapping.
- Only a revocation's own steps can end it, and its range never changes. `revocations` lists exactly
  the space's unfinished ones, once each and oldest first.
- While a revocation is on a page, nobody can lend that page or what was derived from it, except
  that a protection lets the revoker lend its own. It stays there until all the page's loans have
  gone, or in a protection are read-only. A protection leaves at its next step, whatever borrowers do.
- A revocation takes its pages lowest first, and never returns to one, whatever calls come between
  its steps. Until it finishes, the pages that it has left or skipped have no loans, or in a
  protection no writable ones.
- A revocation never stops a loan by someone who didn't get the pages through its range, unless the
  loan is into that range or there's no room. The one exception is the revoker's own loan from a
  range that it's revoking or releasing.

Writing:
- A write is reported to each of the page's lenders and to nobody else. Each keeps that record until
  it clears it or loses the page, even after the writer has gone.
- A supplied page is writable. A new loan is writable exactly when the lender's page is, the loan
  didn't ask to be read-only, and the lender has no protection of that page underway.
- Nobody can write a page unless each of its lenders can, even between steps. Only `allow_write`
  makes a read-only mapping writable, and only a protection makes a writable one read-only.
- `allow_write` makes that one mapping writable, and changes nothing else for anyone.
- `can_write`, `has_borrower_written` and `first_written_page` give the right answers.

Refusals:
- A call that's refused changes nothing.
- `allow_write` succeeds exactly when the page is a direct loan from that lender, the lender can
  write it, and no unfinished protection of the lender's has passed it.
- Any other call is refused exactly when one of these applies to it:
  - A space or a page is missing, or a page to be written is read-only.
  - A place is misaligned or in use, or a frame already has an owner.
  - Pages would enter or be handed out of a range that's being revoked.
  - A page to be lent came through one that a revocation is on.
  - A page to be lent has been reached by the lender's own unfinished revocation or release.
  - A space to be removed has pages or unfinished revocations.
  - There's no room for the mappings, or for the most page tables that the call could need. So one
    `supply` of 2^30 pages is always refused.
- `mapping_count()` never passes the `max_mappings` that the database was made with. That doesn't
  limit spaces or revocations, which take memory too.

Work:
- Each single call ends, and no index or arithmetic fails, but for the limits below.
- With no other calls between the steps, revoking or releasing finishes, and takes at most three
  units for each mapping that it removes.
- A step reports no more work than its budget, and uses all of it unless it finishes. It lowers
  `mapping_count()` by no more than that work, and never allocates memory.
- For each unit of work, a step reads at most 16 nodes of the trees and 112 bitmaps of the page
  tables, and it reads 10 more bitmaps to see that it has finished. That counts only the reads that
  go through `Trees.node` and `Table.marked`, and not its update of the space's tree of
  revocations, so a step's time is only tested.

**Only tested,** with examples and against a plain model (tests/model.tests), under random calls with
several revocations underway:
- That a revocation finishes, and its total work, when other calls come between its steps.
  tests/hostile_borrower.tests holds it to its limit for a page that it has begun, whatever a
  borrower does. tests/lend_during_revocation.tests has it finish whatever anyone lends.
- That a release takes just two units for each of the space's own pages.
- That a protection takes two units for each page that's lent, and none for the others.
- That a revocation has reached a page, and is on it, from its first unit of work there, and at which
  unit it leaves.
- That a space's name is enough to empty it in short steps, remove it and get its room back.
- What `loans` lists, in what order, and which it calls writable.
- Which `Refusal` a call fails with, and which page or frame it names.
- That `mapping_count()` and the count of page tables are right. The proved rules about room go by
  those counts.
- That freed nodes and tables are all used again.
- That a removed space or a finished revocation is never mistaken for a later one.

The pager's two examples are only tested too. They're in examples/, and tests/readme_pager.tests
checks that they're printed here as they are, and runs them under random hand-overs and writes.

That unrelated loans, spaces and revocations don't slow a call down is tested by timing each call but
`add_space` and `remove_space` (test/no_hidden_scans.stet). That test looks for scans, so it lets a
call be up to 16 times slower in a crowded database. test/many_revocations.stet times calls beside
65,536 of the space's own revocations. A loan's search of its lenders is run on chains of a million
(test/full_size.stet).

**Checked at run time.** The program panics on a page, frame, budget or `max_mappings` that's out of
range. It also panics if 2^32 revocations are paused on one mapping, or if a count of revocations, or
of pages protected, allowed or cleared, overflows, which takes at least 2^63 of them. Nothing here
covers running out of memory. `stet add` also lists loops that may not end, because it doesn't read
the proofs that they do. `stet prove deps` checks those.
