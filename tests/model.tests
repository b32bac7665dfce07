// A slow, plain version of the database, written from the spec. It has no trees and no page tables:
// each page that a space holds just lists all the holdings that it came through.
import mapdb { Frame, Holder, Loan, Page, Range, Refusal, Space }
import ./kinds { Kind }

pub data Holding { id: Int, frame: Frame, lenders: List<Int>, is_writable: Bool }

// The sets have the id of every holding that has been due to lose something to the revocation.
pub data Underway {
  space: Space,
  range: Range,
  kind: Kind,
  derived: Set<Int> = Set(),
  released: Set<Int> = Set(),
  // The ids of the range's own holdings, when it started.
  own: Set<Int>,
  // The ids of the holdings that it has come down through, from the page that it's working on.
  trail: List<Int> = [],
  // It doesn't go back to the pages below this.
  frontier: Int = 0,
}

pub fn Underway.work_allowed(self) -> Int { 3 * @derived.size + 2 * @released.size }

pub data Model {
  max_mappings: Int,
  // How many removed mappings still count toward that, because a paused revocation is on them.
  lingering: Int = 0,
  removed_spaces: List<Space> = [],
  holdings: Map<Holder, Holding> = Map(),
  underway: Map<Int, Underway> = Map(),
  next_id: Int = 0,
  // The ids of the holdings whose borrowers have written.
  written: Set<Int> = Set(),
}

// A request returns every reason that there is to refuse it, and is carried out if there's none.

pub fn Model.supply(edit self, owner: Space, range: Range, first_frame: Frame) -> List<Refusal> {
  var reasons = @reasons_not_to_receive(owner, range.first, range.size)
  if first_frame % range.size != 0 { reasons.push(:misaligned(first_frame)) }
  frames = @holdings.map((_, holding) => holding.frame)
  owned = frames.filter(frame => first_frame <= frame < first_frame + range.size)
  if owned.min() is some(frame) { reasons.push(:frame_has_owner(frame)) }
  if range.size > @room() { reasons.push(:full) }
  if not reasons.is_empty() { return reasons }

  for i in 0..range.size {
    @add(owner, range.first + i, first_frame + i, [], is_writable: true)
  }

  []
}

pub fn Model.lend(
  edit self,
  from: Space,
  range: Range,
  to: Space,
  at: Page,
  read_only: Bool,
) -> List<Refusal> {
  var reasons = @reasons_not_to_pass(from, range) + @reasons_not_to_receive(to, at, range.size)
  if range.size > @room() { reasons.push(:full) }
  if not reasons.is_empty() { return reasons }

  // These two reasons are only given when there's no other.
  for page in range.first..range.end() {
    is_reached = @underway.any((_, each) => {
      each.kind != :protect and each.space == from and each.range.first <= page < each.frontier
    })

    if is_reached { return [:being_revoked] }
  }

  current = Set.of(@underway.filter_map((_, revocation) => revocation.trail.first()))
  if @within(from, range).any(holding => holding.lenders.any(id => current.has(id))) {
    return [:being_revoked]
  }

  for i in 0..range.size {
    source = @get(from, range.first + i) else panic("it was checked")
    is_being_protected = @underway.any((_, each) => {
      each.kind == :protect and each.space == from and each.range.has(range.first + i)
    })

    is_writable = source.is_writable and not read_only and not is_being_protected
    @add(to, at + i, source.frame, source.lenders + [source.id], is_writable)
  }

  []
}

pub fn Model.hand_over(edit self, from: Space, range: Range, to: Space, at: Page) -> List<Refusal> {
  var reasons = @reasons_not_to_pass(from, range) + @reasons_not_to_receive(to, at, range.size)
  if @is_closed(from, range.first, range.size) { reasons.push(:being_revoked) }
  if not reasons.is_empty() { return reasons }

  for i in 0..range.size {
    holding = @holdings.swap_remove(Holder { space: from, page: range.first + i })
    @holdings[Holder { space: to, page: at + i }] = holding else panic("it was checked")
  }

  []
}

pub fn Model.write(edit self, space: Space, page: Page) -> List<Refusal> {
  if @removed_spaces.has(space) { return [:no_such_space] }
  holding = @get(space, page) else return [:not_mapped(page)]
  if not holding.is_writable { return [:read_only(page)] }
  @written.extend(holding.lenders)
  []
}

// These refusals have an order, so this returns only the first.
pub fn Model.allow_write(edit self, lender: Space, borrower: Space, page: Page) -> List<Refusal> {
  if @removed_spaces.has(lender) or @removed_spaces.has(borrower) { return [:no_such_space] }
  holding = @get(borrower, page) else return [:not_mapped(page)]
  source = @lender_of(holding) else return [:not_direct_loan(page)]
  if source.space != lender { return [:not_direct_loan(page)] }
  if not @holdings[source].is_writable { return [:read_only(source.page)] }
  is_left = @underway.any((_, each) => {
    each.kind == :protect
      and each.space == lender
      and each.range.first <= source.page < each.frontier
      and not each.trail.has(@holdings[source].id)
  })

  if is_left { return [:being_revoked] }
  @holdings[Holder { space: borrower, page }].is_writable = true
  []
}

pub fn Model.lender_of(self, holding: Holding) -> Holder? {
  id = try holding.lenders.last()
  @holdings.keys().first_where(holder => @holdings[holder].id == id)
}

pub fn Model.clear_writes(edit self, space: Space, range: Range) -> List<Refusal> {
  if @removed_spaces.has(space) { return [:no_such_space] }
  for holding in @within(space, range) { _ = @written.swap_remove(holding.id) }
  []
}

pub fn Model.start(edit self, key: Int, space: Space, range: Range, kind: Kind) -> List<Refusal> {
  if @removed_spaces.has(space) { return [:no_such_space] }
  @underway[key] = Underway { space, range, kind, own: ids(@within(space, range)) }
  []
}

pub fn Model.remove_space(edit self, space: Space) -> List<Refusal> {
  reasons = @reasons_not_to_receive(space, 0, 1 << 52)
  if reasons.is_empty() { @removed_spaces.push(space) }
  reasons
}

// Does this many units of a revocation's work. Which loans are refused depends on the page that
// it's on, so this has to take pages and loans in the database's order.
pub fn Model.work(edit self, key: Int, units: Int) {
  for _ in 0..units {
    Underway { space, trail, kind, .. } = copy @underway[key]
    at = trail.last() else {
      page = @pages_with_work(@underway[key]).min() else panic("there's no work left")
      @underway[key].trail.push(@holdings[Holder { space, page }].id)
      @underway[key].frontier = page + 1
      continue
    }

    if kind == :protect {
      for holder in @holdings.keys() {
        if @holdings[holder].lenders.has(at) { @holdings[holder].is_writable = false }
      }

      @underway[key].trail.clear()
    } else if @newest_loan(at) is some(loan) {
      if @newest_loan(loan) is none { @remove(loan) } else { @underway[key].trail.push(loan) }
    } else {
      if kind == :release or trail.size > 1 { @remove(at) }
      _ = @underway[key].trail.pop()
    }
  }
}

fn Model.pages_with_work(self, revocation: Underway) -> List<Page> {
  lent = Set.of(@holdings.filter_map((_, holding) => holding.lenders.last()))
  @holdings.filter_map((holder, holding) => {
    is_inside = holder.space == revocation.space and revocation.range.has(holder.page)
    has_work = revocation.kind == :release or lent.has(holding.id)
    if is_inside and has_work and holder.page >= revocation.frontier { holder.page } else { none }
  })
}

fn Model.newest_loan(self, lender: Int) -> Int? {
  @holdings
    .filter_map((_, each) => if each.lenders.last() == lender { each.id } else { none })
    .max()
}

fn Model.remove(edit self, id: Int) { @holdings.retain((_, holding) => holding.id != id) }

pub fn Model.has_borrower_written(self, space: Space, page: Page) -> Bool {
  @get(space, page) is some(holding) and @written.has(holding.id)
}

// Ids rise with time, so this order has each loan after its lender's, and newer loans first.
pub fn Model.loans(self, top: Holder) -> List<Loan> {
  holders = Map.of_pairs(@holdings.map((holder, holding) => (holding.id, holder)))
  derived = @holdings.values().filter(holding => holding.lenders.has(@holdings[top].id))
  derived.sorted_by(holding => (holding.lenders + [holding.id]).map(id => -id)).map(holding => {
    Loan {
      lender: holders[holding.lenders[holding.lenders.size - 1]],
      borrower: holders[holding.id],
      is_writable: holding.is_writable,
    }
  })
}

// Counts the holdings that have gone, and that a revocation which is underway could have reached.
pub fn Model.may_linger(self) -> Int {
  var reached = Set<Int>()
  for _, revocation in @underway { reached.add_all(revocation.own.union(revocation.derived)) }
  reached.difference(ids(@holdings.values())).size
}

pub fn Model.get(self, space: Space, page: Page) -> Holding? {
  @holdings.get(Holder { space, page })
}

// Returns the ids of the holdings that a revocation has to remove before it may finish.
pub fn Model.doomed(self, revocation: Underway) -> Set<Int> {
  if revocation.kind == :protect { return Set() }
  @derived(revocation).union(@released(revocation))
}

// Returns the ids of the holdings that a protection has to make read-only before it may finish.
pub fn Model.unprotected(self, revocation: Underway) -> Set<Int> {
  if revocation.kind != :protect { return Set() }
  @derived(revocation).intersection(ids(@holdings.values().filter(each => each.is_writable)))
}

pub fn Model.note_what_is_due(edit self) {
  for key in @underway.keys() {
    (derived, released) = (@derived(@underway[key]), @released(@underway[key]))
    @underway[key].derived.add_all(derived)
    @underway[key].released.add_all(released)
  }
}

fn Model.derived(self, revocation: Underway) -> Set<Int> {
  own = ids(@within(revocation.space, revocation.range))
  ids(@holdings.values().filter(holding => holding.lenders.any(id => own.has(id))))
}

fn Model.released(self, revocation: Underway) -> Set<Int> {
  if revocation.kind == :release { ids(@within(revocation.space, revocation.range)) } else { Set() }
}

fn ids(holdings: [Holding]) -> Set<Int> { Set.of(holdings.map(holding => holding.id)) }

fn Model.within(self, space: Space, range: Range) -> List<Holding> {
  @holdings.filter_map((holder, holding) => {
    is_inside = range.first <= holder.page < range.first + range.size
    if holder.space == space and is_inside { holding } else { none }
  })
}

fn Model.room(self) -> Int { @max_mappings - @holdings.size - @lingering }

fn Model.add(edit self, space: Space, page: Page, frame: Frame, lenders: [Int], is_writable: Bool) {
  @holdings[Holder { space, page }] = Holding {
    id: @next_id,
    frame,
    lenders: copy lenders,
    is_writable,
  }

  @next_id += 1
}

fn Model.reasons_not_to_pass(self, space: Space, range: Range) -> List<Refusal> {
  if @removed_spaces.has(space) { return [:no_such_space] }
  for page in range.first..range.first + range.size {
    if @get(space, page) is none { return [:not_mapped(page)] }
  }

  []
}

fn Model.reasons_not_to_receive(self, space: Space, first: Page, size: Int) -> List<Refusal> {
  var reasons = List<Refusal>()
  if @removed_spaces.has(space) { reasons.push(:no_such_space) }
  if first % size != 0 { reasons.push(:misaligned(first)) }
  if @is_closed(space, first, size) { reasons.push(:being_revoked) }
  taken = @holdings.keys().filter(each => each.space == space and first <= each.page < first + size)
  if taken.map(holder => holder.page).min() is some(page) { reasons.push(:occupied(page)) }
  reasons
}

fn Model.is_closed(self, space: Space, first: Page, size: Int) -> Bool {
  @underway.any((_, each) => {
    each.space == space
      and max(first, each.range.first) < min(first + size, each.range.first + each.range.size)
  })
}
