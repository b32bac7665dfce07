// Runs each call on millions of mappings, in the shapes that would show up hidden scans, and prints
// how long it took. It checks the answers and the units of work. no_hidden_scans.stet checks times.
import mapdb { MapDb, Range, Revocation }
import random
import ./helpers { time_of, verify }

const budget = 256

// With pages of 4 KiB, this is 16 GiB.
const pages = 1 << 22
const million = 1 << 20

fn main() {
  large_ranges()
  widely_shared_page()
  long_chain()
  loans_during_a_revocation()
  many_revocations()
  loans_ahead_of_many_revocations()
  scattered_pages()
  protected_ranges()
  allowed_among_many_loans()
  protected_chain()
  many_protections()
}

fn large_ranges() {
  var db = MapDb.new(), rng = random.new(1)
  (owner, a, b, c) = (db.add_space(), db.add_space(), db.add_space(), db.add_space())
  all = Range(0, pages)
  timed("supply, a page", pages, () => db.supply(owner, all, first_frame: pages))
  timed("lend, a page", 2 * pages, () => {
    db.lend(owner, all, a, at: 0)
    db.lend(a, all, b, at: 0)
  })

  timed("hand over, a page", pages, () => db.hand_over(b, all, c, at: 0))
  timed("translate, at random", million, () => {
    for _ in 0..million {
      page = rng.below(pages)
      verify(db.translate(c, page) == pages + page)
    }
  })

  timed("first write, in order", pages, () => for page in 0..pages { _ = db.write(c, page) })
  timed("clear writes, a page", pages, () => db.clear_writes(a, all))
  finish_in_steps("revoke large ranges", edit db, db.start_revoke(owner, all), derived: 2 * pages)
  verify(db.has_borrower_written(owner, all))

  timed("lend one page and revoke a whole space", million, () => {
    for _ in 0..million {
      db.lend(owner, Range.page(rng.below(pages)), a, at: 0)
      verify(db.step(db.start_revoke(owner, Range.all()), 3).is_finished)
    }
  })

  timed("release, a page", pages, () => db.finish(db.start_release(owner, Range.all())))
  verify(db.mapping_count() == 0)
}

fn widely_shared_page() {
  var db = MapDb.new()
  (owner, a, b) = (db.add_space(), db.add_space(), db.add_space())
  db.supply(owner, Range.page(0), first_frame: 0)
  for page in 0..million { db.lend(owner, Range.page(0), a, at: page) }
  timed("lend and revoke beside a million other loans", million, () => {
    for page in 0..million {
      db.lend(a, Range.page(page), b, at: 0)
      verify(db.step(db.start_revoke(a, Range.page(page)), 3).is_finished)
    }
  })

  timed("list loans, a loan", million, () => verify(db.loans(owner, 0).size == million))
  finish_in_steps("revoke a wide tree", edit db, db.start_revoke(owner, Range.all()), million)
}

fn long_chain() {
  var db = MapDb.new()
  space = db.add_space()
  db.supply(space, Range.page(0), first_frame: 0)
  for page in 0..million { db.lend(space, Range.page(page), space, at: page + 1) }
  timed(
    "write at the end of a chain",
    million,
    () => for _ in 0..million { _ = db.write(space, million) },
  )

  timed("clear the writes of a whole chain, a page", million, () => {
    db.clear_writes(space, Range.all())
  })

  verify(not db.has_borrower_written(space, Range.all()))
  _ = db.write(space, million)

  // These are all paused partway down, and have the chain removed from under them.
  paused = List.filled_by(1000, i => db.start_revoke(space, Range.page(1000 * i)))
  for revocation in paused { _ = db.step(revocation, 2000) }
  finish_in_steps("revoke a chain", edit db, db.start_revoke(space, Range.page(0)), million)
  for revocation in paused { verify(db.step(revocation, 2000).is_finished) }
  verify(db.mapping_count() == 1 and db.has_borrower_written(space, Range.page(0)))
}

// While any revocation is paused on a page, a loan has to look at its own pages' lenders.
fn loans_during_a_revocation() {
  var db = MapDb.new()
  (owner, a, b, c) = (db.add_space(), db.add_space(), db.add_space(), db.add_space())
  all = Range(0, pages)
  db.supply(owner, all, first_frame: 0)
  db.lend(owner, all, a, at: 0)
  db.lend(owner, Range.page(0), b, at: 0)
  for page in 0..million - 1 { db.lend(b, Range.page(page), b, at: page + 1) }
  for page in million..2 * million { db.lend(b, Range.page(million - 1), b, at: page) }

  db.supply(owner, Range.page(pages), first_frame: pages)
  db.lend(owner, Range.page(pages), a, at: pages)
  verify(not db.step(db.start_revoke(owner, Range.page(pages)), 1).is_finished)
  timed("lend during a revocation, a page", pages, () => db.lend(a, all, c, at: 0))
  timed("lend the end of a chain during one, a lender", million, () => {
    db.lend(b, Range.page(million - 1), a, at: 2 * pages)
  })

  // A search of each page's lenders by itself would take about an hour.
  timed("lend pages that share a million lenders during one, a page", 2 * million, () => {
    db.lend(b, Range(0, 2 * million), c, at: pages)
  })
}

fn many_revocations() {
  var db = MapDb.new()
  space = db.add_space()
  started = List.filled_by(million, page => db.start_revoke(space, Range.page(page)))
  for revocation in started[..million / 2] { db.finish(revocation) }
  timed("list revocations, a revocation", million / 2, () => {
    verify(db.revocations(space) == started[million / 2..])
  })
}

// A million revocations have all these pages in their ranges, but have reached only the first.
fn loans_ahead_of_many_revocations() {
  var db = MapDb.new()
  (owner, a) = (db.add_space(), db.add_space())
  db.supply(owner, Range(0, million), first_frame: 0)
  db.lend(owner, Range.page(0), a, at: 0)
  started = List.filled_by(million, _ => db.start_revoke(owner, Range.all()))
  timed("step one of a million revocations", million, () => {
    for revocation in started { verify(not db.step(revocation, 1).is_finished) }
  })

  timed("lend ahead of a million revocations", million - 1, () => {
    for page in 1..million { db.lend(owner, Range.page(page), a, at: page) }
  })

  for revocation in started { db.finish(revocation) }
  verify(db.mapping_count() == million)
}

fn scattered_pages() {
  var db = MapDb.new(), rng = random.new(2)
  (owner, a) = (db.add_space(), db.add_space())
  count = million / 8
  timed("supply and lend a lone page", count, () => {
    for frame in 0..count {
      page = Range.page(rng.below(1 << 52))
      db.supply(owner, page, first_frame: frame)
      db.lend(owner, page, a, at: rng.below(1 << 52))
    }
  })

  finish_in_steps("protect lone pages", edit db, db.start_protect(owner, Range.all()), count)
  finish_in_steps("revoke lone pages", edit db, db.start_revoke(owner, Range.all()), count)
  db.remove_space(a)
}

fn protected_ranges() {
  var db = MapDb.new()
  (owner, a, b) = (db.add_space(), db.add_space(), db.add_space())
  all = Range(0, pages)
  db.supply(owner, all, first_frame: 0)
  db.lend(owner, all, a, at: 0)
  timed("start a database's first protection, a mapping", 2 * pages, () => {
    db.finish(db.start_protect(b, all))
  })

  timed("lend read-only, a page", pages, () => db.lend(owner, all, b, at: 0, read_only: true))
  timed("ask who can write, in order", 2 * pages, () => {
    for page in 0..pages { verify(db.can_write(a, page) and not db.can_write(b, page)) }
  })

  db.finish(db.start_release(b, all))
  finish_in_steps("protect large ranges", edit db, db.start_protect(owner, all), derived: pages)
  for page in 0..pages { verify(not db.can_write(a, page)) }
  timed("allow a write, in order", pages, () => {
    for page in 0..pages { db.allow_write(owner, a, page) }
  })

  for page in 0..pages { verify(db.can_write(a, page)) }
}

// Each round bars a million loans afresh, half beside the one that's allowed and half below it.
fn allowed_among_many_loans() {
  var db = MapDb.new()
  (owner, a, b) = (db.add_space(), db.add_space(), db.add_space())
  db.supply(owner, Range.page(0), first_frame: 0)
  for page in 0..million / 2 {
    db.lend(owner, Range.page(0), a, at: page)
    db.lend(a, Range.page(0), b, at: page)
  }

  timed("protect and allow a page with a million loans", million, () => {
    for _ in 0..million {
      db.finish(db.start_protect(owner, Range.page(0)))
      db.allow_write(owner, a, 0)
    }
  })

  verify(db.can_write(a, 0) and db.loans(owner, 0).count(loan => loan.is_writable) == 1)
}

fn protected_chain() {
  var db = MapDb.new()
  space = db.add_space()
  db.supply(space, Range.page(0), first_frame: 0)
  for page in 0..2 * million { db.lend(space, Range.page(page), space, at: page + 1) }
  verify(db.step(db.start_protect(space, Range.page(million)), 2).is_finished)
  timed("ask at the end of a chain, a lender", 2 * million, () => {
    verify(db.can_write(space, million) and not db.can_write(space, 2 * million))
  })

  timed("write above a chain's read-only half", million, () => {
    for _ in 0..million { _ = db.write(space, million) }
  })

  timed("list a chain that's half read-only, a loan", 2 * million, () => {
    verify(db.loans(space, 0).count(loan => loan.is_writable) == million)
  })

  // Otherwise those writes would have shown that the lenders can write, and none would be visited.
  db.clear_writes(space, Range.all())
  timed("allow a write below a chain, a lender", million, () => {
    db.allow_write(space, space, million + 1)
  })

  verify(db.can_write(space, million + 1) and not db.can_write(space, million + 2))
  finish_in_steps("protect a chain", edit db, db.start_protect(space, Range.all()), 2 * million)
  verify(db.can_write(space, 0) and not db.loans(space, 0).any(loan => loan.is_writable))
}

// A loan mustn't take time for its pages multiplied by the lender's protections.
fn many_protections() {
  var db = MapDb.new()
  (owner, a) = (db.add_space(), db.add_space())
  all = Range(0, million)
  db.supply(owner, all, first_frame: 0)
  for page in 0..million by 2 {
    _ = db.start_protect(owner, Range.page(page))
    _ = db.start_protect(owner, Range(0, million / 2))
  }

  timed("lend during a million protections, a page", million, () => db.lend(owner, all, a, at: 0))
  for page in 0..million {
    verify(db.can_write(a, page) == (page % 2 == 1 and page > million / 2))
  }

  timed("allow a write during a million protections", million, () => {
    for page in 0..million { db.allow_write(owner, a, page) }
  })

  for page in 0..million { verify(db.can_write(a, page)) }
}

fn finish_in_steps(name: Str, edit db: MapDb, revocation: Revocation, derived: Int) {
  var work = 0, times = List<Duration>()
  loop {
    start = Clock.monotonic()
    progress = db.step(revocation, budget)
    times.push(Clock.monotonic() - start)
    work += progress.work
    if progress.is_finished { break }
  }

  verify(derived <= work <= 3 * derived)
  times.sort()
  report("{name}, a mapping", times.sum(time => time.micros()), derived)
  Console.print("{"".pad_start(10)}99% of its steps took at most {times[times.size * 99 / 100]}")
}

fn timed<E>(name: Str, count: Int, work: fn() fails E) fails E {
  report(name, time_of(work).micros(), count)
}

fn report(name: Str, micros: Int, count: Int) {
  Console.print("{"{micros * 1000 / count}".pad_start(5)} ns  {name}")
}
