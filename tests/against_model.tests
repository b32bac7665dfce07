// Random calls from several spaces, with several revocations underway at once, are made on both the
// database and the model. What a step takes away is checked against the rules, and then the model
// does as much work and has to take the same.
import mapdb { Holder, MapDb, Page, Progress, Range, Refusal, Revocation, Space }
import random
import ./helpers { highest_limit, retire }
import ./kinds { Kind }
import ./model { Model }

// Each space uses a window of pages at each of these places.
const windows: List<Page> = [0, 1 << 12, (1 << 52) - 256]

data Running { revocation: Revocation, key: Int, work: Int = 0 }

type Trial {
  rng: random.Rng,
  // A window has 2^window_order pages.
  window_order: Int,
  // Whether it makes read-only loans and protections too, and gives the right to write.
  limits_access: Bool,
  db: MapDb,
  model: Model,
  spaces: List<Space>,
  running: List<Running> = [],
  finished: List<Revocation> = [],
}

test "the database agrees with the model on a few, much-shared pages" (seed: u32) {
  set_time_limit(120s)
  run_trial(seed, window_order: 2, turns: 400)
}

test "the database agrees with the model on ranges that span page tables" (seed: u32) {
  set_time_limit(120s)
  run_trial(seed, window_order: 7, turns: 60)
}

test "the database agrees with the model when it's nearly full" (seed: u32) {
  set_time_limit(120s)
  run_trial(seed, window_order: 2, turns: 400, max_mappings: 3 + Int(seed % 8))
}

fn run_trial(seed: u32, window_order: Int, turns: Int, max_mappings: Int = highest_limit) {
  var db = MapDb.new(max_mappings)
  spaces = List.filled_by(3, _ => db.add_space())
  model = Model { max_mappings }
  limits_access = each(false, true)
  var trial = Trial { rng: random.new(u64(seed)), window_order, limits_access, db, model, spaces }
  for turn in 0..turns {
    trial.act(turn)
    trial.compare()
  }

  expect_to_retire(trial.db, trial.spaces)
  while not trial.running.is_empty() { trial.step(budget: 1000) }
  trial.compare()
}

// Whatever was left half done, the spaces' names are enough to get all the room back.
fn expect_to_retire(take db: MapDb, spaces: [Space]) {
  for space in spaces { retire(edit db, space) }
  expect db.mapping_count() == 0
}

fn Trial.act(edit self, turn: Int) {
  (space, range) = @pick_range()
  (other, at) = (@pick_space(), @pick_start(range.size))
  match if @model.holdings.is_empty() {
    0
  } else {
    @rng.below(if @limits_access { 24 } else { 19 })
  } {
    0 => expect_same(@model.supply(space, range, at), () => @db.supply(space, range, at))
    1..=6 => {
      read_only = @limits_access and @rng.below(8) == 0
      reasons = @model.lend(space, range, other, at, read_only)
      expect_same(reasons, () => @db.lend(space, range, other, at, read_only))
    }
    7 => @start(turn, space, range, if @rng.below(3) == 0 { :release } else { :revoke })
    8 | 9 => {
      reasons = @model.hand_over(space, range, other, at)
      expect_same(reasons, () => @db.hand_over(space, range, other, at))
    }
    10..=12 => {
      page = range.first + @rng.below(range.size)
      expect_same(@model.write(space, page), () => { _ = @db.write(space, page) })
    }
    13 => expect_same(@model.clear_writes(space, range), () => @db.clear_writes(space, range))
    14 => @replace_if_unused(other)
    19 => @start(turn, space, range, :protect)
    20..=22 => @allow_write()
    else => @step(budget: 1 + @rng.below(1 << @window_order))
  }
}

fn expect_same(reasons: [Refusal], request: fn() fails Refusal) {
  request() catch refusal {
    expect reasons.has(refusal)
    return
  }

  expect reasons.is_empty()
}

fn Trial.start(edit self, key: Int, space: Space, picked: Range, kind: Kind) {
  range = if @rng.below(8) == 0 { Range.all() } else { picked }
  expect_same(@model.start(key, space, range, kind), () => {
    revocation = kind.start(edit @db, space, range)
    @running.push(Running { revocation, key })
  })
}

// Most requests are for a read-only page, and come from its lender.
fn Trial.allow_write(edit self) {
  var lender = @pick_space(), borrower = Holder { space: @pick_space(), page: @pick_page() }
  is_any = @rng.below(4) == 0
  held = @model.holdings.keys().filter(each => is_any or not @model.holdings[each].is_writable)
  if @rng.below(8) > 0 and @rng.choice(held) is some(holder) {
    borrower = holder
    source = @model.lender_of(@model.holdings[holder])
    if @rng.below(4) > 0 and source is some(own) { lender = own.space }
  }

  Holder { space, page } = borrower
  expect_same(@model.allow_write(lender, space, page), () => @db.allow_write(lender, space, page))
}

fn Trial.replace_if_unused(edit self, space: Space) {
  reasons = @model.remove_space(space)
  expect_same(reasons, () => @db.remove_space(space))
  if not reasons.is_empty() { return }
  @spaces.retain(each => each != space)
  @spaces.push(@db.add_space())
}

fn Trial.step(edit self, budget: Int) {
  if @rng.choice(@finished) is some(earlier) {
    expect @db.step(earlier, budget) == Progress { work: 0, is_finished: true }
  }

  if @running.is_empty() { return }
  @model.note_what_is_due()
  at = @rng.below(@running.size)
  Running { revocation, key, work } = @running[at]
  doomed = @model.doomed(@model.underway[key])
  unprotected = @model.unprotected(@model.underway[key])
  progress = @db.step(revocation, budget)
  removed = @model.holdings.keys().filter(each => @db.translate(each.space, each.page) is none)
  for holder in removed { expect doomed.has(@model.holdings[holder].id) }
  expect removed.size <= progress.work <= budget
  expect progress.is_finished or progress.work == budget
  expect work + progress.work <= @model.underway[key].work_allowed()

  for holder, holding in @model.holdings {
    can_write = @db.can_write(holder.space, holder.page)
    if unprotected.has(holding.id) {
      expect not (can_write and progress.is_finished)
    } else {
      expect can_write == (holding.is_writable and not removed.has(holder))
    }
  }

  kept = @model.holdings.size - removed.size
  @model.work(key, progress.work)
  expect @model.holdings.size == kept and not removed.any(holder => @model.holdings.has(holder))
  @running[at].work += progress.work
  if progress.is_finished {
    expect removed.size == doomed.size and @model.underway[key].trail.is_empty()
    _ = @model.underway.swap_remove(key)
    _ = @running.swap_remove(at)
    @finished.push(revocation)
  }

  @model.lingering = @db.mapping_count() - @model.holdings.size
  expect 0 <= @model.lingering <= @model.may_linger()
}

fn Trial.compare(edit self) {
  for space in @spaces {
    started = @running.filter(each => @model.underway[each.key].space == space)
    expect @db.revocations(space)
      == started.sorted_by(each => each.key).map(each => each.revocation)
    for window in windows {
      for page in window..window + (1 << @window_order) {
        expect @db.translate(space, page) == @model.get(space, page)?.frame
        expect @db.can_write(space, page) == (@model.get(space, page)?.is_writable == true)
        is_written = @model.has_borrower_written(space, page)
        expect @db.has_borrower_written(space, Range.page(page)) == is_written
      }
    }
  }

  (asker, range) = @pick_range()
  pages = List.filled_by(range.size, i => range.first + i)
  first_written = pages.filter(page => @model.has_borrower_written(asker, page)).min()
  if @model.removed_spaces.has(asker) {
    expect @db.first_written_page(asker, range) fails :no_such_space
    expect @db.translate(asker, range.first) fails :no_such_space
    expect @db.can_write(asker, range.first) fails :no_such_space
  } else {
    expect @db.first_written_page(asker, range) == first_written
  }

  holders = Map.of_pairs(@model.holdings.map((holder, holding) => (holding.id, holder)))
  for _, holding in @model.holdings { expect holding.lenders.all(id => holders.has(id)) }
  for holder, holding in @model.holdings {
    if @db.can_write(holder.space, holder.page) {
      expect holding.lenders.all(id => @db.can_write(holders[id].space, holders[id].page))
    }
  }

  expect @db.mapping_count() == holders.size + @model.lingering <= @model.max_mappings

  top = @rng.choice(@model.holdings.keys()) else return
  expect @db.loans(top.space, top.page) == @model.loans(top)
}

// Most ranges are around a page that's held, or nearly every request would be refused.
fn Trial.pick_range(edit self) -> (Space, Range) {
  size = 1 << @rng.below(@window_order + 1)
  if @rng.below(5) > 0 and @rng.choice(@model.holdings.keys()) is some(holder) {
    return (holder.space, Range(holder.page / size * size, size))
  }

  (@pick_space(), Range(@pick_page() / size * size, size))
}

fn Trial.pick_start(edit self, size: Int) -> Page {
  if @rng.below(20) == 0 { @pick_page() } else { @pick_page() / size * size }
}

fn Trial.pick_page(edit self) -> Page {
  windows[@rng.below(windows.size)] + @rng.below(1 << @window_order)
}

fn Trial.pick_space(edit self) -> Space {
  if @rng.below(16) == 0 and @rng.choice(@model.removed_spaces) is some(removed) { return removed }
  @spaces[@rng.below(@spaces.size)]
}
