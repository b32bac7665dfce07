// A mapping database. It records who passed each page to whom, so that an owner can withdraw the
// page from every address space that it has reached.
//
// Pages and frames go by their numbers, so their size is up to the caller. A call that fails
// changes nothing.

pub module

part proofs/mapdb

import idmap { Id, IdMap }
import ./core/mappings { Mappings, Region, run_count }
import ./core/page_tables { Root, Slot }
import ./core/ranges
import ./core/sweeps { Extent, Sweep }
import ./core/trees { Mapping }

pub type Page = ranges.Page
pub type Frame = ranges.Page
pub type Range = ranges.Range
pub type InvalidRange = ranges.InvalidRange
pub type Budget = sweeps.Budget
pub type Progress = sweeps.Progress

// Names a simulated address space. Use it only with the database that it came from.
pub type Space { id: Id<SpaceState> }

Space is Equal

// Names a revocation. Use it only with the database that it came from.
pub type Revocation { space: Space, serial: Int }

Revocation is Equal

type SpaceState {
  root: Root,
  // The space's unfinished revocations, by their serial numbers, which are never reused.
  underway: Map<Int, Sweep> = Map(),
  next_serial: Int = 0,
}

// One page of one address space.
pub data Holder { space: Space, page: Page }

pub data Loan { lender: Holder, borrower: Holder }

pub type MappingLimit = Int where 0 <= it <= trees.max_mappings

pub type MapDb { mappings: Mappings, spaces: IdMap<SpaceState>, max_mappings: MappingLimit }
  claim @is_valid()

// Where a refusal names a page or a frame, it's the lowest one that's at fault.
pub type Refusal =
  | no_such_space
  | misaligned(Page)
  | not_mapped(Page)
  | occupied(Page)
  | frame_has_owner(Frame)
  | being_revoked
  | full

Refusal is Shown {
  fn text(self) -> Text {
    match self {
      :no_such_space => "there's no such address space"
      :misaligned(page) => "{page} isn't a multiple of the range's size"
      :not_mapped(page) => "page {page} isn't mapped"
      :occupied(page) => "page {page} is in use"
      :frame_has_owner(frame) => "frame {frame} already has an owner"
      :being_revoked => "a revocation is underway in that range"
      :full => "that would exceed max_mappings, or the 2^26 page tables that there can be"
    }
  }
}

// Makes a database with no address spaces. It allocates memory as it grows, and refuses a call that
// would take it past `max_mappings`. The default is as many as it can number.
pub fn MapDb.new(max_mappings: MappingLimit = trees.max_mappings) -> MapDb {
  MapDb { mappings: Mappings.new(), spaces: IdMap.new(), max_mappings }
}

// Returns how many mappings count toward `max_mappings`, which is one for each page in each space.
// One that's removed from under a paused revocation counts until that revocation has moved on.
pub fn MapDb.mapping_count(self) -> Int { @mappings.trees.in_use }

// Makes an address space with no pages in it.
pub fn MapDb.add_space(edit self) -> Space fails Refusal {
  claim if fails { identical(self, old self) }

  @check_room(mappings: 0, leaves: 1)
  Space { id: @spaces.add_by(id => SpaceState { root: @mappings.add_space(id.number()) }) }
}

// Removes a space that has no pages and no revocation underway. To empty one, release
// `Range.all()`. Its name is never used again.
pub fn MapDb.remove_space(edit self, space: Space) fails Refusal {
  claim if fails { identical(self, old self) }

  Region { root, .. } = @destination(space, Range.all())
  @mappings.remove_space(root)
  _ = @spaces.remove(space.id)
}

// Makes a space the owner of physical memory that had no owner, and maps it in an empty range.
// `first_frame` has to be a multiple of the range's size.
pub fn MapDb.supply(edit self, owner: Space, range: Range, first_frame: Frame) fails Refusal {
  claim if fails { identical(self, old self) }

  frames = moved(range, first_frame)
  to = @destination(owner, range)
  if @mappings.first_owned_frame(frames) is some(frame) { fail Refusal.frame_has_owner(frame) }
  @check_room(mappings: range.size, leaves: 2 * run_count(range))
  @mappings.supply(to, frames)
}

// Lets `borrower` use a range of the lender's pages, as its own pages from `at` on. The lender
// keeps them too. It has to have every page of the range, and the borrower's range has to be
// aligned and empty.
pub fn MapDb.lend(edit self, lender: Space, range: Range, borrower: Space, at: Page) fails Refusal {
  claim if fails { identical(self, old self) }

  from = @source(lender, range)
  to = @destination(borrower, moved(range, at))
  @check_room(mappings: range.size, leaves: run_count(range))
  @mappings.lend(from, to)
}

// Like `lend`, but the giver loses the pages, and the receiver takes its place. Whoever lent them
// to the giver can revoke them from the receiver, and the giver's borrowers become the receiver's.
pub fn MapDb.hand_over(edit self, giver: Space, range: Range, receiver: Space, at: Page)
    fails Refusal {
  claim if fails { identical(self, old self) }

  // Otherwise the pages would carry their loans out of the revocation's reach.
  @check_not_being_revoked(giver, range)
  from = @source(giver, range)
  to = @destination(receiver, moved(range, at))
  @check_room(mappings: 0, leaves: run_count(range))
  @mappings.move(from, to)
}

// Starts to withdraw a range from everyone who got it through this space, which keeps its own
// pages. The range may have gaps. Nothing is withdrawn until you call `step` or `finish`, and until
// the revocation has finished, the range takes in no pages and hands none over.
pub fn MapDb.start_revoke(edit self, space: Space, range: Range) -> Revocation fails Refusal {
  claim if fails { identical(self, old self) }

  @start(space, range, :loans)
}

// Like `start_revoke`, but the space gives up each page too, once its loans are gone. That takes
// two more units of work for each page. Frames that it owned can then be supplied again.
pub fn MapDb.start_release(edit self, space: Space, range: Range) -> Revocation fails Refusal {
  claim if fails { identical(self, old self) }

  @start(space, range, :loans_and_pages)
}

fn MapDb.start(edit self, space: Space, range: Range, extent: Extent) -> Revocation fails Refusal {
  edit state = @state(space)
  serial = state.next_serial
  state.next_serial += 1
  state.underway[serial] =
    Sweep.new(Region { root: state.root, range }, extent, proof_only((state.root, serial)))
  Revocation { space, serial }
}

// Does at most `budget` units of a revocation's work, each of which removes at most one mapping.
// All its steps together take at most three units for each derived mapping. Any other calls may
// come between them, and a step of a revocation that has finished does nothing.
pub fn MapDb.step(edit self, revocation: Revocation, budget: Budget) -> Progress {
  claim 0 <= result.work <= budget
  claim result.is_finished or result.work == budget
  claim old @mapping_count() - result.work <= @mapping_count() <= old @mapping_count()
  claim never allocates

  already_finished = Progress { work: 0, is_finished: true }
  edit state = @spaces.get(revocation.space.id) else return already_finished
  edit sweep = state.underway.get(revocation.serial) else return already_finished
  progress = sweep.run(edit @mappings, budget)
  if progress.is_finished { _ = state.underway.swap_remove(revocation.serial) }
  progress
}

// Does all the rest of a revocation's work, however long that takes.
pub fn MapDb.finish(edit self, revocation: Revocation) {
  while not @step(revocation, Int.max_value()).is_finished {}
}

// Returns the frame that a space reaches through one of its pages, or none if it doesn't have it.
pub fn MapDb.translate(self, space: Space, page: Page) -> Frame? fails Refusal {
  @mappings.frame_at(try @mappings.find(@state(space).root, page))
}

// Records that a space wrote to one of its pages, and returns the frame that the write goes to.
// It visits each of the page's lenders, unless they've been told since the last `clear_writes`.
pub fn MapDb.write(edit self, space: Space, page: Page) -> Frame fails Refusal {
  claim if fails { identical(self, old self) }

  slot = @slot(space, page)
  @mappings.record_write(slot)
  @mappings.frame_at(slot)
}

// Says whether anyone who got a page of the range through this space has written to it, even if
// they no longer have it. The record belongs to the space's page: it goes with the page in a
// hand-over, and ends if the space loses the page.
pub fn MapDb.has_borrower_written(self, space: Space, range: Range) -> Bool fails Refusal {
  @first_written_page(space, range) is not none
}

// Returns the range's lowest page for which `has_borrower_written` is true.
pub fn MapDb.first_written_page(self, space: Space, range: Range) -> Page? fails Refusal {
  @mappings.first_page(@region(space, range), :written)
}

// Forgets the borrowers' writes so far, as a pager does once it has saved the pages. It's only this
// space that forgets them.
pub fn MapDb.clear_writes(edit self, space: Space, range: Range) fails Refusal {
  claim if fails { identical(self, old self) }

  @mappings.clear_writes(@region(space, range))
}

// Lists every loan that was derived from one page, in traversal order. Each is followed by those
// that were derived from it, and a lender's newest loan comes first.
pub fn MapDb.loans(self, space: Space, page: Page) -> List<Loan> fails Refusal {
  top = @mappings.mapping_at(@slot(space, page))
  var loans = List<Loan>(), at = top
  while @mappings.trees.next_below(top, at) is some(next) {
    lender = @mappings.trees.parent(next) else panic("a derived mapping has a parent")
    loans.push(Loan { lender: @holder(lender), borrower: @holder(next) })
    at = next
  }

  loans
}

fn MapDb.holder(self, mapping: Mapping) -> Holder {
  slot = @mappings.trees.slot(mapping)
  space = Space { id: Id.from_number(@mappings.tables.tag_of(slot)) }
  Holder { space, page: @mappings.tables.page_of(slot) }
}

fn MapDb.slot(self, space: Space, page: Page) -> Slot fails Refusal {
  @mappings.find(@state(space).root, page) else fail Refusal.not_mapped(page)
}

fn MapDb.state(self, space: Space) -> edit SpaceState fails Refusal {
  @spaces.get(space.id) else fail Refusal.no_such_space
}

fn MapDb.region(self, space: Space, range: Range) -> Region fails Refusal {
  Region { root: @state(space).root, range }
}

// Checks that a space has all the pages that it would pass on.
fn MapDb.source(self, space: Space, range: Range) -> Region fails Refusal {
  region = @region(space, range)
  if @mappings.first_unmapped(region) is some(page) { fail Refusal.not_mapped(page) }
  region
}

// Checks that a range can take in pages. Mapping over one would have to revoke its loans, which
// can't be done in a short step.
fn MapDb.destination(self, space: Space, range: Range) -> Region fails Refusal {
  @check_not_being_revoked(space, range)
  region = @region(space, range)
  if @mappings.first_page(region, :mapped) is some(page) { fail Refusal.occupied(page) }
  region
}

fn MapDb.check_not_being_revoked(self, space: Space, range: Range) fails Refusal {
  if @state(space).underway.any((_, sweep) => sweep.region.range.overlaps(range)) {
    fail Refusal.being_revoked
  }
}

fn MapDb.check_room(self, mappings: Int, leaves: Int) fails Refusal {
  if mappings > @max_mappings - @mapping_count() or not @mappings.tables.has_room(leaves) {
    fail Refusal.full
  }
}

// Returns a range of the same size that starts somewhere else.
fn moved(range: Range, first: Page) -> Range fails Refusal {
  Range.new(first, range.size) catch _ { fail Refusal.misaligned(first) }
}
