// A pager lends a buffer to a file server, and one page of it to a logger too. The file server
// passes part of the buffer on to a disk driver, and later takes that back.
import mapdb { MapDb, Range }

fn main() {
  var db = MapDb.new()
  (pager, files, driver, logger) = (db.add_space(), db.add_space(), db.add_space(), db.add_space())
  names = Map.of_pairs([(pager, "pager"), (files, "files"), (driver, "driver"), (logger, "logger")])

  db.supply(pager, Range(0, 16), first_frame: 4096)
  db.lend(pager, Range(0, 16), files, at: 64)
  db.lend(pager, Range.page(5), logger, at: 0)
  db.lend(files, Range(68, 4), driver, at: 8)
  for loan in db.loans(pager, 5) {
    Console.print("{names[loan.lender.space]} lent frame 4101 to {names[loan.borrower.space]}")
  }

  Console.print("driver writes to frame {db.write(driver, 9)}")

  // A kernel would run other threads between the steps. Here one of them makes another loan.
  revocation = db.start_revoke(files, Range(64, 16))
  _ = db.step(revocation, budget: 4)
  db.lend(driver, Range.page(11), logger, at: 1)
  Console.print("files starts to revoke, and meanwhile driver lends a page to logger")
  while not db.step(revocation, budget: 4).is_finished {}

  for (space, page) in [(driver, 9), (logger, 1), (logger, 0)] {
    frame = db.translate(space, page).map(frame => "frame {frame}") else "nothing"
    Console.print("{names[space]}'s page {page} leads to {frame}")
  }

  // The driver has lost the page, but its write isn't forgotten. This loop ends only because the
  // writes here stop, so a real pager should save as examples/saving.stet does.
  var saves = 0
  while db.first_written_page(pager, Range.all()) is some(page) {
    // Clearing after the save would erase the report of a write that came during it.
    db.clear_writes(pager, Range.page(page))
    Console.print("pager has to save its page {page}")
    saves += 1
    if saves == 1 {
      Console.print("during the save, logger writes to frame {db.write(logger, 0)}")
    }
  }
}
