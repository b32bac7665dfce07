// A pager lends a buffer to a file server, and one page of it to a logger too. The file server
// passes part of the buffer on to a disk driver, and later takes that back.
import mapdb { Frame, MapDb, Range }
import ../examples/answering { answer_write }
import ../examples/saving { save_written_pages }

const first_frame = 4096

fn main() {
  var db = MapDb.new()
  (pager, files, driver, logger) = (db.add_space(), db.add_space(), db.add_space(), db.add_space())
  names = Map.of_pairs([(pager, "pager"), (files, "files"), (driver, "driver"), (logger, "logger")])

  db.supply(pager, Range(0, 16), first_frame)
  db.lend(pager, Range(0, 16), files, at: 64)
  db.lend(pager, Range.page(5), logger, at: 0)
  db.lend(files, Range(68, 4), driver, at: 8)
  for loan in db.loans(pager, 5) {
    Console.print("{names[loan.lender.space]} lent frame 4101 to {names[loan.borrower.space]}")
  }

  Console.print("driver writes to frame {db.write(driver, 9)}")

  // A kernel would run other threads between the steps. Here one of them makes another loan.
  revocation = db.start_revoke(files, Range(64, 16))
  _ = db.step(revocation, budget: 4)
  db.lend(driver, Range.page(11), logger, at: 1)
  Console.print("files starts to revoke, and meanwhile driver lends a page to logger")
  while not db.step(revocation, budget: 4).is_finished {}

  for (space, page) in [(driver, 9), (logger, 1), (logger, 0)] {
    frame = db.translate(space, page).map(frame => "frame {frame}") else "nothing"
    Console.print("{names[space]}'s page {page} leads to {frame}")
  }

  // The driver has lost the page, but its write isn't forgotten.
  save_written_pages(edit db, pager, Range(0, 16), (edit during, frame) => {
    save(frame)
    written = answer_write(edit during, pager, logger, 0, (_, asked) => asked == 4101) catch e {
      panic("the logger's write was refused: {e}")
    }

    Console.print("during the save, logger writes to frame {written}")
  })

  // The logger's write came too late for that save, so it's reported to the next.
  save_written_pages(edit db, pager, Range(0, 16), (_, frame) => save(frame))
}

fn save(frame: Frame) {
  Console.print("pager has to save its page {frame - first_frame}")
}
