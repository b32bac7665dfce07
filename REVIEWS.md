# Reviews

## 2027-01-08, at 3982e45
**No bug found.** I added the package to another program, and tried:
- README.md's three examples, the demo and `stet prove deps`.
- About 900,000 random calls against a model of my own, on pages scattered over all 52 bits, with
  small limits, loans to oneself and overlapping revocations of all three kinds. The answers agreed,
  including `loans`, the page that a refusal names and the order of `allow_write`'s refusals, and no
  revocation passed its limit on work.
- The last page and frame, limits of 0 to 2, the largest budget and extreme arguments to `Range`.
- A million spaces, a chain of a million loans, and a million revocations paused at once.
- Adding and removing a space 2^32 times. A removed space's name didn't come back.

### For the owner to decide
I saw each of these, and each could hurt a user. README.md or NOTES.md allows them, so I don't count
them as bugs. The worst come first. "A:3" is A's page 3.

1. **README.md's `answer_write` lets a borrower write a page that was read-only on purpose.** Lend
   O:0 (data, frame 100) to A:0, and O:1 (code, frame 101) to A:1 read-only. A is "a borrower that's
   meant to write", so the warning doesn't stop the call. Nor would checking A's page number: A hands
   A:0 over to A:2 and A:1 to A:0, and `answer_write` on A:0 returns frame 101. Should the example
   check the frame, or the database keep "lent read-only" apart from "protected"?
2. **README.md's order of saving and then clearing can lose a write.** A writes, and O protects the
   page and begins to save it. O answers another write of A's with `answer_write`, and then clears.
   O has no written page. README.md warns of this. Should its example clear first, as the demo does?
3. **A pager that lends a page again on demand never finishes revoking.** O lends A 256 pages and
   revokes them. After each step of one unit, it lends O:0 to A:0 again if A has lost it. After
   100,000 steps it's unfinished, and A still has A:1. Should it move on to the other pages first?
4. **A borrower can use up everyone's room, and stretch a revocation.** With a limit of 10,000, A
   keeps lending itself the next of those 256 pages. O's revocation takes 2,452,593 units in place of
   768. Or A pauses its own revocation at the end of a long chain. Once O has revoked everything,
   9,744 mappings still count with 257 pages mapped, and B's `supply` of 1,024 is refused as `full`.
   Nothing limits revocations either: with a limit of 4 mappings, an empty space started 4 million,
   which took 290 MB. Should each space have limits of its own?
5. **Two patterns take quadratic time.** Should either be made faster?
   - With 131,072 one-page protections underway, allowing writes to as many *other* pages of that
     lender takes 103 s, and lending them one at a time 9 s. With one protection of the same pages,
     allowing them takes 5 ms.
   - Building a chain of 262,144 loans takes 21 ms, but 86 s while an unrelated space has one
     revocation paused on another frame.
6. **A record of writes goes with the page.** If a borrower writes during the owner's release, the
   owner has no written page afterward. If O revokes from A, A is no longer told of its own
   borrower's write, though O is. The owner has already accepted the first. Is the second right too?
7. **A name from another database isn't refused.** Another database's `Space` translated a page of
   this one's, and its `Revocation` finished a release here. Another was called finished while it was
   still underway in its own database. Should they be refused?
8. **`answer_write` can't always answer.** For a borrower's borrower it fails with `not_direct_loan`,
   and only a search of `loans` says who the lender is. On a page that the pager's protection has
   passed, it fails with `being_revoked` until the whole range is done, which is NOTES.md's open
   question. Should there be a call that names a page's lender?

## 2027-01-08, at 18279ef
**No bug found.** The code is the same as above, so I tried what that review doesn't list:
- 3.2 million random calls and queries against a new model, with ranges of up to 8,192 pages, chains
  over 100 loans deep, dead spaces removed among paused revocations, and databases that were copied
  and later put back. Every answer, refusal and count of work agreed, in a plain build, in a release
  and as JavaScript.
- `stet release` of the package, and of a program that imports it.
- The ticket's "about the same time and memory", by building the earlier test/full_size.stet against
  the code before `allow_write` and after. Both took about 10 s and 545 MB.
- README.md's figures for memory. I measured 30 bytes for a loan in a large range, and 600 for a lone
  one. Memory stayed flat over 6 million rounds of adding spaces, lending, pausing and removing them.
- 20 million protections through a queue of up to 900,000, which left no later call slower. One loan
  across 262,144 protections, `loans` of a page with 65,536 read-only loans, and 2^27 mappings.

### For the owner to decide
The eight above are still open. I saw these too, and the documents allow them. The worst come first.

9. **A page that's written and then handed over looks clean.** O writes its own page and hands it to
   a pager, which lends it back. The pager has no written page, so it would never save that write.
   NOTES.md says so, but README.md doesn't. Should a hand-over carry the giver's own write?
10. **Revoking can take a page from the revoker.** O lends O:0 to itself as O:1, and revokes
    `Range.all()`. O:1 is gone. NOTES.md treats that loan like any other, but README.md and rule 2 say
    that the space keeps its own pages, and README.md gives the exception only for a protection.
    Should such a page stay, or should the documents say that it goes?
11. **A space can't turn a page down.** A lends its borrowed page back as O:5, and O's `supply` of
    pages 4 to 7 is refused as `occupied`. A loan to a dead space, between its release finishing and
    `remove_space`, gets that refused too, so those two need no other call between them. Should
    README.md say that the caller has to get the receiver's consent?
12. **One space's `clear_writes` slows every other's writes.** At the end of a chain of 65,536 loans,
    which one borrower can build alone, as many writes take 2 ms. They take 39 s if an unrelated
    space clears a written page of another frame after each. Should a chain's length have a limit?
13. **The first protection's steps pay for its memory.** With 2^24 pages lent, `start_protect` adds
    almost nothing to resident memory, and its steps then add 130 MB. About 70 steps of 8 units took
    over 0.1 ms, and the worst 4 ms. In a second protection the worst took 0.2 ms. A step allocates
    nothing, as claimed, but it's the first to touch what the start allocated. Should the start do that?
14. **Putting back a copy of the database reuses names.** Copy it, add a space and start a revocation,
    and put the copy back. The next new space and revocation get those same names. The old `Space`
    then translated the new one's page, and the old `Revocation` finished a release. This is 7 again,
    but a caller who rolls back may think that it has just one database. Should README.md warn of it?
