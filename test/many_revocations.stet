// A space has a revocation underway on each of 65,536 pages, and makes calls on as many others, one
// page at a time. Each round of them has to take under half a second.
import mapdb { MapDb, Range }
import ../tests/kinds { Kind }
import ./helpers { keep_fastest }

const pages = 1 << 16
const limit = 500ms

// Only a round's fastest try counts.
const tries = 3

type Round = allow_write | lend | supply | hand_over | lend_back

fn main() -> u8 {
  for kind in Kind.all {
    var fastest = Map<Round, Duration>()
    for _ in 0..tries { time_rounds(kind, edit fastest) }
    for round, time in fastest { Console.print("{kind.name}: {round.name} took {time}") }
    slow = Round.all.filter(round => fastest[round] >= limit)
    if not slow.is_empty() {
      Log.line("{kind.name}: {slow} took too long")
      return 1
    }
  }

  0
}

fn time_rounds(kind: Kind, edit fastest: Map<Round, Duration>) {
  var db = MapDb.new()
  (owner, a, b) = (db.add_space(), db.add_space(), db.add_space())
  db.supply(owner, Range(0, 2 * pages), first_frame: 0)
  db.lend(owner, Range(0, 2 * pages), a, at: 0, read_only: true)
  for page in 0..pages { _ = kind.start(edit db, owner, Range.page(page)) }

  for round in Round.all {
    keep_fastest(
      edit fastest,
      round,
      () => for upper in pages..2 * pages {
        more = upper + pages
        match round {
          :allow_write => db.allow_write(owner, a, upper)
          :lend => db.lend(owner, Range.page(upper), b, at: upper)
          :supply => db.supply(owner, Range.page(more), first_frame: more)
          :hand_over => db.hand_over(owner, Range.page(more), b, at: more)
          :lend_back => db.lend(b, Range.page(more), owner, at: more)
        }
      },
    )
  }
}
