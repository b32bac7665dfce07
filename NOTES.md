# Notes

## Open questions about the spec
- **Does "stored in traversal order" mean one array for each tree?** Here it means a list that is
  linked in pre-order. With an array, closing the gap after a loan would move the unrelated loans
  of that page, and the spec wants work in proportion to the derived mappings alone.
- **Does "aligned" mean more than whole pages?** Here a range is a power of two of pages, and starts
  at a multiple of its size, as an L4 flexpage does. Each page of it has a mapping of its own.
- **Has a revocation "done with" a page that its revoker then lends again?** Here it has, once it has
  withdrawn that page's loans and left it. If the revoker lends the page again while other pages are
  still to do, it's like one that hasn't been begun: borrowers may lend it on until the revocation
  comes back, and rule 7 counts afresh from then. A borrower can't cause that by itself. The
  alternative is to refuse such loans until the whole revocation has finished.
- **Should a release report writes?** A space's record ends when it loses the page, so an owner that
  releases a page that's still lent may never hear of a write that came during the release. It has
  to revoke first. The alternative is for a release to stop at each written page.
- **Do calls other than a step have to be short?** The spec asks it only of revocation. A loan into a
  space takes 0.2 ms if that has 100,000 revocations underway. A write through a million lenders
  takes 12 ms, and does again whenever any space has cleared a write. An index of the revocations
  would mend the first, and a limit on how often a page is lent on would mend the second.
- **Is a write reported forever?** The spec has no way to forget one, but a pager has to when it
  saves a page. So a lender may clear its own record, which changes nobody else's.

## Rules that must always hold
1. When my revocation finishes, nobody has those pages through me, even by a loan that was made
   while it was underway.
2. A revocation takes nothing else: I keep my own pages, and so does anyone who got the same page
   some other way.
3. If any borrower wrote to my page, I am told, however far the page had travelled and even after
   that borrower has gone, until I clear that or lose the page. If none did, I am not.
4. No step of a revocation does more work than I allowed, and all of them together do work in
   proportion to the mappings that were derived.
5. A page has one owner. Anyone else who has it got it from a lender who still has it.
6. A call that is refused changes nothing.
7. Once my revocation has begun on a page, nothing that a borrower does can prolong its work on that
   page. That takes at most three units for each mapping then derived from the page or that I lend
   later, and two more in a release.
8. My revocation never stops a loan by someone who didn't get that page through me, unless the loan
   is into my range.
9. Given only a space's name, I can always empty it in short steps, remove it, and free the room that
   its own revocations held.

## Other rules
- While a revocation is underway, its range takes in no pages and hands none over, so it neither
  catches loans that had nothing to do with it nor lets its own escape. A revocation can't be
  canceled, and one that's abandoned keeps its range closed until somebody finishes it.
- A mapping that's removed from under a paused revocation counts toward `max_mappings` until that
  revocation has moved on.
- A space may lend or hand pages to itself, or lend them back to their owner. Such a loan is like any
  other, so a write through it counts as a borrower's.
- A space's own write isn't reported to itself, nor to whoever it hands the page to.
- Every loan is writable, since the spec has no access rights.
- A step of a revocation that has finished does nothing, even to loans that were made since.
