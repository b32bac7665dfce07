# Notes

## Open questions about the spec
None.

## Rules that must always hold
A protection is a third kind of revocation, so rules 4, 7 to 9, 16 and 18 cover it too.
1. When my revocation finishes, nobody has those pages through me, even by a loan that was made
   while it was underway.
2. A revocation takes nothing else: I keep my own pages, and so does anyone who got the same page
   some other way.
3. If any borrower wrote to my page, I am told, however far the page had travelled and even after
   that borrower has gone, until I clear that or lose the page. If none did, I am not.
4. No step of a revocation does more work than I allowed, and all of them together do work in
   proportion to the mappings that were derived.
5. A page has one owner. Anyone else who has it got it from a lender who still has it.
6. A call that is refused changes nothing.
7. Once my revocation has begun on a page, nothing that a borrower does can prolong its work on that
   page. That takes at most three units for each mapping then derived from the page, and two more
   in a release. In a protection it takes at most four for each.
8. My revocation never stops a loan by someone else who didn't get that page through me, unless the
   loan is into my range.
9. Given only a space's name, I can always empty it in short steps, remove it, and free the room that
   its own revocations held.
10. When my protection finishes, nobody can write those pages through me, even by a loan that was
    made while it was underway.
11. Nobody can write a page unless each lender that it came through can, even between steps.
12. A protection takes no page from anyone, and changes nothing for someone who got the same frame
    some other way.
13. Giving the right to write changes that one mapping's access, and nothing else for anyone.
14. No other call makes a read-only mapping writable.
15. A write through a mapping that was given the right is reported to each of its lenders, like any
    other.
16. If I keep stepping my revocation, it finishes, whatever anyone lends. It never returns to a page
    that it has left.
17. README.md's pager gives nobody the right to write a frame that they weren't meant to, and each
    borrower's write is either saved or still reported.
18. Supplying, lending, handing over and allowing a write don't take time for each revocation that's
    underway on other pages.

## Other rules
- While a revocation is underway, its range takes in no pages and hands none over, so it neither
  catches loans that had nothing to do with it nor lets its own escape. A revocation can't be
  canceled, and one that's abandoned keeps its range closed until somebody finishes it.
- A mapping that's removed from under a paused revocation counts toward `max_mappings` until that
  revocation has moved on. So it can leave anyone's loan refused as `full`, which rule 8 doesn't
  cover. Stepping the revocation frees that room.
- Only a step has to be short. Other calls may take as long as README.md says.
- A space may lend or hand pages to itself, or lend them back to their owner. Such a loan is like any
  other, so a write through it counts as a borrower's, and a protection makes it read-only.
- If a loan's range is only partly inside one that the lender is protecting, just that part is made
  read-only.
- The right to write can be given on a page that a protection hasn't reached or is still on, and
  that protection then takes it back. It's refused on a page that the lender's unfinished protection
  has passed. A revocation or a release never stops it being given.
- A program that makes no read-only loan and starts no protection pays next to nothing for them, in
  time or in memory.
- A step of a revocation that has finished does nothing, even to loans that were made since.
