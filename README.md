# mapdb
In a small kernel, services lend memory to one another, and a borrower may lend part of it on. This
Stet package records who lent each page to whom, among simulated address spaces. An owner can then
take a page back from everyone who got it, or just make it read-only for them, in steps as short as
it likes. It can also ask whether any of them wrote to the page.

## A first example
A pager lends a buffer to a file server, which lends part of it to a driver. The driver writes to
it, and then the pager takes it back from both. To run this in your own project, add the package
with `stet add PATH/TO/THIS/FOLDER kernel/mapdb`, save the code as example.stet, and run
`stet run example.stet`.

```stet
import kernel/mapdb { MapDb, Range }

fn main() {
  var db = MapDb.new()
  (pager, files, driver) = (db.add_space(), db.add_space(), db.add_space())
  buffer = Range(0, 16)  // 16 pages, from page 0.
  db.supply(pager, buffer, first_frame: 4096)
  db.lend(pager, buffer, files, at: 64)
  db.lend(files, Range(68, 4), driver, at: 8)
  _ = db.write(driver, 9)

  revocation = db.start_revoke(pager, buffer)
  while not db.step(revocation, budget: 8).is_finished {
    // Any other calls can go here. New loans of these pages are revoked too, or refused.
  }

  Console.print("driver has the page: {db.translate(driver, 9) is not none}")
  Console.print("a borrower wrote: {db.has_borrower_written(pager, buffer)}")
}
```
It prints this:
```text
driver has the page: false
a borrower wrote: true
```
There's a longer example in demo/main.stet.

## The words used here
- A **space** is an address space. Each **page** that it has leads to a **frame** of physical
  memory.
- A **range** is a power of two of pages that starts at a multiple of its size. Make one with
  `Range(first, size)`, `Range.page(n)` or `Range.all()`.
- A **mapping** is one page in one space. Lending a page makes a new mapping, called a **loan**.
  It's **derived** from the lender's mapping, and from every mapping that the lender's was derived
  from.
- A **revocation** takes something back, and the space that starts it is the **revoker**. The word
  always covers all three kinds:
  - A **revoke** removes every mapping that was derived from a range.
  - A **release** does that too, and also gives up the revoker's own pages in the range.
  - A **protection** removes nothing, and makes every mapping derived from the range read-only.
- You carry out a revocation in **steps**, and give each a budget of **units** of work. One unit
  goes to or from a mapping, removes one, or makes one page's loans read-only.
- A revocation takes its pages one at a time, lowest first, and skips those that need no work. With
  its first unit on a page, it has **reached** that page and all the lower ones in its range. It's
  **on** that page until its last unit there, and it has **left** the others that it has reached.

## The calls
A call that's refused fails with a `Refusal`, and changes nothing.

| Call | What it does |
|-|-|
| `MapDb.new(max_mappings)` | Makes a database. The limit is optional. |
| `add_space()`, `remove_space(space)` | Adds a space, or removes one that has no pages and no unfinished revocations. |
| `supply(owner, range, first_frame)` | Makes a space the owner of frames that had none. Its pages are writable. |
| `lend(lender, range, borrower, at, read_only)` | Shares pages, which the lender keeps. Each gets the lender's access to it, unless you pass `read_only: true`. |
| `hand_over(giver, range, receiver, at)` | Moves pages. The receiver takes the giver's place, with its access, its lender, its borrowers and its record of their writes. |
| `start_revoke(space, range)`, `start_release(…)`, `start_protect(…)` | Starts a revocation of that kind. |
| `step(revocation, budget)`, `finish(revocation)` | Does some of its work, or all the rest. |
| `revocations(space)` | Lists the space's unfinished revocations, oldest first. |
| `translate(space, page)` | Returns the page's frame, or none. |
| `write(space, page)` | Records a write, and returns the frame. It's refused as `read_only` if the page is. |
| `can_write(space, page)` | Says whether the space has the page and may write it. |
| `allow_write(lender, borrower, page)` | Makes one direct loan writable. `page` is the borrower's number for it. |
| `has_borrower_written(space, range)` | Says whether any borrower wrote, even one that has gone. `first_written_page` says where. |
| `clear_writes(space, range)` | Forgets those writes, for this space alone. |
| `loans(space, page)` | Lists the loans that were derived from the page, in traversal order, and whether each `is_writable`. |
| `mapping_count()` | Says how many mappings count toward `max_mappings`. |

A loan or a hand-over needs every page of its range, and an empty, aligned place to put them. The
other calls' ranges may have gaps.

`allow_write` isn't a write, and needs no room. The borrower's own earlier loans stay read-only
until it allows each in turn. Its refusals come in this order: `no_such_space`, `not_mapped`,
`not_direct_loan`, `read_only` and `being_revoked`. `read_only` names the lender's page, so that it
can ask its own lender, and the two before it name the borrower's.

To get rid of a space that has died, start to release `Range.all()`, step each of its `revocations`
until it has finished, and call `remove_space`.

## While a revocation is underway
Any call can come between its steps, and borrowers can use each page until they lose it. These calls
are refused as `being_revoked`:
- No page can come into the revocation's range, or be handed out of it.
- Nobody can lend a mapping that was derived from the page that it's on.
- In a revoke or a release, the revoker can't lend a page that has been reached.
- In a protection, the revoker can't allow a write to a loan of a page that has been left.

One page that can't be lent refuses the whole loan, but any other reason to refuse it comes first.
The revocation also deals with each new loan of its pages before it finishes. In a protection, the
revoker's own new loans from the range are read-only at once.

## Saving pages that stay lent
Protect them, and then clear and save each written page, lowest first. The borrowers can go on
reading, but can't write until you allow it. `save` gets the database, so it can answer writes as
the next example does. If one is to the page that's being saved, or to a lower one, it's still
reported afterward, for the next save. If it's to a higher page of the range, this save gets to it.

```stet
import kernel/mapdb { Frame, MapDb, Range, Space }

pub fn save_written_pages(edit db: MapDb, pager: Space, range: Range, save: fn(edit MapDb, Frame)) {
  protection = db.start_protect(pager, range)
  while not db.step(protection, budget: 8).is_finished {
    // Borrowers can still write the pages that it hasn't done. Those writes are reported.
  }

  // It never goes back to a page, so it ends even if writes keep coming.
  var next: Int = range.first
  while next < range.end() {
    part = aligned_part(range, from: next)
    if db.first_written_page(pager, part) is some(page) {
      // Clearing after the save would erase the report of a write that came during it.
      db.clear_writes(pager, Range.page(page))
      frame = db.translate(pager, page) else panic("a written page is mapped")
      save(edit db, frame)
      next = page + 1
    } else {
      next = part.end()
    }
  }
}

// Returns the largest aligned part of a range that starts at one of its pages.
fn aligned_part(range: Range, from: Int) -> Range {
  if from == range.first { return range }
  Range(from, 1 << from.trailing_zeros()) catch _ { panic("its size divides its first page") }
}
```
After a save the borrowers stay read-only. When one of them is refused a write, this gives it the
right and tries again, but only if you say that it's meant to write that frame.

```stet
import kernel/mapdb { Frame, MapDb, Page, Refusal, Space }

pub fn answer_write(
  edit db: MapDb,
  pager: Space,
  borrower: Space,
  page: Page,
  is_meant_to_write: fn(Space, Frame) -> Bool,
) -> Frame fails Refusal {
  db.write(borrower, page) catch :read_only(_) {
    // This goes by the frame, since a borrower can change its pages' numbers by hand-overs.
    frame = db.translate(borrower, page) else panic("a read-only page is mapped")
    if not is_meant_to_write(borrower, frame) { fail Refusal.read_only(page) }
    db.allow_write(pager, borrower, page)
    db.write(borrower, page)
  }
}
```
If that fails with `being_revoked`, nothing was written. Try again once the protection has finished.

## Limits
**Pages and writes**
- A page that a space lent to itself from a range, even by way of others, is revoked like any other
  loan. So a revoke can take a page from the revoker, and a protection can make one read-only.
- A space can't turn a page down, so you have to get its consent first. A loan to a dead space,
  after its release has finished, gets `remove_space` refused.
- Only borrowers' writes are reported. A space's own write isn't reported to itself, nor to whoever
  it hands the page to. So **treat a page that you're handed as unsaved,** even if it looks clean,
  and likewise one that you write yourself.
- A space's record of writes ends when it loses the page, even by its own release. So to retire
  pages, revoke them, ask about writes, and then release them.

**Names**
- A database is a plain value, with no lock. Use a `Space` or a `Revocation` only with its own.
- If you put back an earlier copy of the database, the names made since that copy can be given out
  again. Throw those names away, or they may come to mean other spaces and revocations.

**Room**
- `max_mappings` is at most 2^32 - 1, and there can be about 2^26 page tables. A call needs room for
  the most tables that it could use, so one `supply` of 2^30 pages is always refused as `full`.
- A mapping that's removed from under a paused revocation still counts until that revocation moves
  on, and can get anyone's loan refused as `full`. A revocation can't be canceled, so step each one
  until it has finished.
- `max_mappings` doesn't limit spaces or revocations, which take memory too. Freed memory is reused,
  but isn't returned until the database is dropped. Nothing here covers running out of memory.

**Time**
- Only a step is kept short. The next section says how long the other calls can take.
- By lending, a borrower can add work to each page that a revoke or a release hasn't reached, up to
  three times `max_mappings` units a page. Set that limit if you don't trust your borrowers.
- The first protection's steps can be slower than later ones, since they're the first to touch new
  memory. On 2^24 lent pages, the worst step of 8 units took 2 ms, against 0.2 ms.

**Panics**
- The program panics on a page or a frame outside 0 to 2^52 - 1, a budget below 1, or a
  `max_mappings` that's out of range. Check a number that you don't trust with `Page.of(n)`.
- It also panics if 2^32 revocations are paused on one mapping, or if a count of revocations, or of
  pages protected, allowed or cleared, overflows, which takes at least 2^63 of them.

## What it costs
A revoke takes at most three units for each derived mapping, however large its range, and a release
takes two more for each of the revoker's own pages. A protection takes two for each page that's
lent, however many loans it has.

Supplying, lending and handing over take time for each page. A write may visit each lender of its
page, and so may a loan while any revocation is on a page. A database's first read-only loan or
protection adds 8 bytes to every mapping, and from then on `can_write`, `allow_write` and `loans`
may visit a page's lenders too. Revocations of other pages cost a call very little.

A loan takes about 29 bytes a page in a large range, and up to 700 for a lone page. An unfinished
revocation takes about 240. On one core of a small server, a page of a large range takes 16 ns to
lend, 46 ns to revoke and 71 ns to protect. Revoking a lone page takes 1,100 ns. To time every call,
run what `stet build test/full_size.stet` makes.

## What's proved
These hold for any database, with any revocations paused in it. The exact claims are in mapdb.stet
and theorems.stet, and proved.stet tells the main ones as stories of real calls.

- A frame has at most one owner, and every borrower's lenders still have the page.
- `supply`, `lend` and `hand_over` map just what they're asked to, with the access described above.
- `Range(first, size)` accepts exactly the aligned ranges. `translate`, `can_write`,
  `has_borrower_written`, `first_written_page` and `revocations` give the right answers.
- When a revocation finishes, all that was derived from its range has gone, or after a protection is
  read-only, even a loan that was made while it was underway. A release takes the range's own pages
  too. A revocation changes no other mapping, and nothing else removes one or makes one read-only.
- A revocation takes its pages lowest first, never returns to one, and ends only by its own steps.
- A revocation refuses only the four kinds of call listed above, so unrelated loans can go on if
  there's room for them.
- A write is reported to each of the page's lenders and to nobody else. Each keeps that record until
  it clears it or loses the page, even after the writer has gone.
- Nobody can write a page unless each of its lenders can, even between steps. Only `allow_write`
  makes a read-only mapping writable, and it changes nothing else.
- A call is refused exactly when it needs a space or a page that's missing, or breaks a rule or a
  limit above. It then changes nothing. `mapping_count()` never exceeds `max_mappings`.
- With no other calls between the steps, a revoke or a release finishes, and takes at most three
  units for each mapping that it removes.
- A step keeps within its budget, and never allocates memory. Each unit reads at most 16 mappings
  through `Trees.node`, and a bounded number of the page tables' bitmaps through `Table.marked`.
- Each call ends, and no index or arithmetic fails, except as "Limits" says. `stet add` warns of
  loops that may not end, because it doesn't read these proofs. `stet prove deps` checks them.

## What's only tested
`stet test --scripts` checks these with examples, random calls against a plain model, and timings.

- A revocation finishes within its limit on work when other calls come between its steps.
- A release takes just two units for each of its own pages, and a protection two for each lent page.
  Each kind reaches and leaves a page at the right unit.
- A space's name is enough to empty it in short steps, remove it and get its room back.
- `loans` gives the right answer, and a refused call fails with the right `Refusal`.
- `mapping_count()` and the count of page tables are right, and freed memory is used again. The
  proved rules about room go by those counts.
- A removed space or a finished revocation is never mistaken for a later one.
- The three examples above, which are in examples/, work as they're printed.
- Unrelated loans, spaces and revocations don't slow down a step or any other call. That test looks
  for scans, so it lets a call be 16 times slower in a crowded database. It leaves out
  `add_space` and `remove_space`.
