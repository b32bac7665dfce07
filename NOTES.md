# Notes

## Open questions about the spec
None.

## Rules that must always hold
A revocation is a revoke, a release or a protection.
1. When my revocation finishes, nobody has those pages through me, or after a protection can write
   them through me, even by a loan that was made while it was underway.
2. A revocation touches only what was derived from its range, and in a release the range's own
   pages. A page that I lent to myself from the range was derived from it, like any other loan.
   Nothing changes for someone who got the same frame some other way, and a protection takes no page
   away.
3. If any borrower wrote to my page, I am told, however far the page had travelled, however that
   borrower got the right to write and even after it has gone, until I clear that or lose the page.
   If none did, I am not.
4. No step of a revocation does more work than I allowed, and all of them together do work in
   proportion to the mappings that were derived. Once it has reached a page, nothing that a borrower
   does can prolong its work there. That takes at most three units for each mapping then derived
   from the page, and two more in a release. In a protection it takes at most four for each.
5. If I keep stepping my revocation, it finishes, whatever anyone lends. It never returns to a page
   that it has left.
6. My revocation never stops a loan by someone else who didn't get that page through me, unless the
   loan is into my range, or there's no room for it.
7. A page has one owner. Anyone else who has it got it from a lender who still has it.
8. Nobody can write a page unless each lender that it came through can, even between steps.
9. Only giving the right to write makes a read-only mapping writable. That changes the one mapping's
   access, and nothing else for anyone.
10. A call that is refused changes nothing.
11. Given only a space's name, I can always empty it in short steps, remove it, and free the room
    that its own revocations held.
12. Supplying, lending, handing over and allowing a write don't take time for each revocation that's
    underway on other pages.
13. README.md's pager gives nobody the right to write a frame that they weren't meant to, and each
    borrower's write is either saved or still reported.

## Other rules
- A space may lend or hand pages to itself, or lend them back to their owner. A write through such a
  loan counts as a borrower's.
- If a loan's range is only partly inside one that the lender is protecting, just that part is made
  read-only.
- The right to write can be given on a page that a protection hasn't reached or is still on, and
  that protection then takes it back.
- A step uses all of its budget unless it finishes. A protection leaves the page that it's on at its
  next step, whatever borrowers do.
- A step of a revocation that has finished does nothing, even to loans that were made since.
- A loan that has to visit its pages' lenders takes time in proportion to its pages plus their
  lenders, however many pages share those. `allow_write` visits none of the page's other loans, and
  `revocations` looks at no other space's.
