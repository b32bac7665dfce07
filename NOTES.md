# Notes

## Open questions about the spec
- **Has a revocation "done with" a page that its revoker then lends again?** Here it has, once it has
  withdrawn that page's loans and left it. If the revoker lends the page again while other pages are
  still to do, it's like one that hasn't been begun: borrowers may lend it on until the revocation
  comes back, and rule 7 counts afresh from then. A borrower can't cause that by itself. The
  alternative is to refuse such loans until the whole revocation has finished.

## Rules that must always hold
1. When my revocation finishes, nobody has those pages through me, even by a loan that was made
   while it was underway.
2. A revocation takes nothing else: I keep my own pages, and so does anyone who got the same page
   some other way.
3. If any borrower wrote to my page, I am told, however far the page had travelled and even after
   that borrower has gone, until I clear that or lose the page. If none did, I am not.
4. No step of a revocation does more work than I allowed, and all of them together do work in
   proportion to the mappings that were derived.
5. A page has one owner. Anyone else who has it got it from a lender who still has it.
6. A call that is refused changes nothing.
7. Once my revocation has begun on a page, nothing that a borrower does can prolong its work on that
   page. That takes at most three units for each mapping then derived from the page or that I lend
   later, and two more in a release.
8. My revocation never stops a loan by someone who didn't get that page through me, unless the loan
   is into my range.
9. Given only a space's name, I can always empty it in short steps, remove it, and free the room that
   its own revocations held.

## Other rules
- While a revocation is underway, its range takes in no pages and hands none over, so it neither
  catches loans that had nothing to do with it nor lets its own escape. A revocation can't be
  canceled, and one that's abandoned keeps its range closed until somebody finishes it.
- A mapping that's removed from under a paused revocation counts toward `max_mappings` until that
  revocation has moved on. So it can leave anyone's loan refused as `full`, which rule 8 doesn't
  cover. Stepping the revocation frees that room.
- Only a step has to be short. Other calls may take as long as README.md says.
- A space may lend or hand pages to itself, or lend them back to their owner. Such a loan is like any
  other, so a write through it counts as a borrower's.
- A space's own write isn't reported to itself, nor to whoever it hands the page to.
- Every loan is writable, since the spec has no access rights.
- A step of a revocation that has finished does nothing, even to loans that were made since.
