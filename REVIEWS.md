# Reviews

## 2027-01-08, at 3982e45
**No bug found.** I added the package to another program, and tried:
- README.md's three examples, the demo and `stet prove deps`.
- About 900,000 random calls against a model of my own, on pages scattered over all 52 bits, with
  small limits, loans to oneself and overlapping revocations of all three kinds. The answers agreed,
  including `loans`, the page that a refusal names and the order of `allow_write`'s refusals, and no
  revocation passed its limit on work.
- The last page and frame, limits of 0 to 2, the largest budget and extreme arguments to `Range`.
- A million spaces, a chain of a million loans, and a million revocations paused at once.
- Adding and removing a space 2^32 times. A removed space's name didn't come back.

### For the owner to decide
I saw each of these, and each could hurt a user. README.md or NOTES.md allows them, so I don't count
them as bugs. The worst come first. "A:3" is A's page 3.

1. **README.md's `answer_write` lets a borrower write a page that was read-only on purpose.** Lend
   O:0 (data, frame 100) to A:0, and O:1 (code, frame 101) to A:1 read-only. A is "a borrower that's
   meant to write", so the warning doesn't stop the call. Nor would checking A's page number: A hands
   A:0 over to A:2 and A:1 to A:0, and `answer_write` on A:0 returns frame 101. Should the example
   check the frame, or the database keep "lent read-only" apart from "protected"?
2. **README.md's order of saving and then clearing can lose a write.** A writes, and O protects the
   page and begins to save it. O answers another write of A's with `answer_write`, and then clears.
   O has no written page. README.md warns of this. Should its example clear first, as the demo does?
3. **A pager that lends a page again on demand never finishes revoking.** O lends A 256 pages and
   revokes them. After each step of one unit, it lends O:0 to A:0 again if A has lost it. After
   100,000 steps it's unfinished, and A still has A:1. Should it move on to the other pages first?
4. **A borrower can use up everyone's room, and stretch a revocation.** With a limit of 10,000, A
   keeps lending itself the next of those 256 pages. O's revocation takes 2,452,593 units in place of
   768. Or A pauses its own revocation at the end of a long chain. Once O has revoked everything,
   9,744 mappings still count with 257 pages mapped, and B's `supply` of 1,024 is refused as `full`.
   Nothing limits revocations either: with a limit of 4 mappings, an empty space started 4 million,
   which took 290 MB. Should each space have limits of its own?
5. **Two patterns take quadratic time.** Should either be made faster?
   - With 131,072 one-page protections underway, allowing writes to as many *other* pages of that
     lender takes 103 s, and lending them one at a time 9 s. With one protection of the same pages,
     allowing them takes 5 ms.
   - Building a chain of 262,144 loans takes 21 ms, but 86 s while an unrelated space has one
     revocation paused on another frame.
6. **A record of writes goes with the page.** If a borrower writes during the owner's release, the
   owner has no written page afterward. If O revokes from A, A is no longer told of its own
   borrower's write, though O is. The owner has already accepted the first. Is the second right too?
7. **A name from another database isn't refused.** Another database's `Space` translated a page of
   this one's, and its `Revocation` finished a release here. Another was called finished while it was
   still underway in its own database. Should they be refused?
8. **`answer_write` can't always answer.** For a borrower's borrower it fails with `not_direct_loan`,
   and only a search of `loans` says who the lender is. On a page that the pager's protection has
   passed, it fails with `being_revoked` until the whole range is done, which is NOTES.md's open
   question. Should there be a call that names a page's lender?
