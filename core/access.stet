// Which mappings are writable.
//
// Each mapping has a stamp, and a loan starts with its lender's. A loan whose stamp is lower than
// its lender's is *barred*. That makes it read-only, along with all that was derived from it. So
// raising one mapping's stamp bars all its loans so far, and leaves it free to make writable ones.
// A walk over those loans would lose its place whenever a borrower released the one that it was on.
// The new stamp is the highest yet, so it also lifts any bar on the mapping itself.
//
// Stamps would add a quarter to a loan's memory, so they aren't stored until one is needed.
part of trees

// This is lower than any writable mapping's stamp.
const read_only_stamp = -1

pub spec fn Trees.is_writable(self, mapping: Mapping) -> Bool { @record(mapping).is_writable }

pub spec fn Trees.has_same_shape(self, before: Trees) -> Bool {
  every mapping: Mapping {
    @record(mapping) == Record { ..before.record(mapping), is_writable: @is_writable(mapping) }
  }
}

// Only the first call does anything, and it takes time for each node.
pub fn Trees.start_stamping(edit self) {
  proved require @is_valid()
  claim @is_valid() and @has_stamps and @in_use == old @in_use and @has_same_pins(old self)
  claim every mapping: Mapping { @record(mapping) == (old self).record(mapping) }
  claim @live_count() == (old self).live_count()

  if @has_stamps { return }
  @stamps = List.filled(@nodes.size, 0)
  @has_stamps = true
}

// A mapping is writable unless it or one of its lenders is barred.
pub fn Trees.is_barred(self, mapping: Mapping) -> Bool {
  spec parent = @record(mapping).parent
  proved require @is_valid() and @is_live(mapping)
  claim @is_writable(mapping) == (not result and (parent == no_mapping or @is_writable(parent)))

  @has_stamps and @parent(mapping) is some(lender) and @stamps[u32(mapping)] < @stamps[u32(lender)]
}

// Makes a loan that has no children read-only.
pub fn Trees.bar(edit self, leaf: Mapping) {
  proved require @is_valid() and @is_live(leaf) and @record(leaf).parent != no_mapping
  proved require every other: Mapping { not @is_derived(other, leaf) }
  claim @is_valid() and @has_stamps and @in_use == old @in_use
  claim @record(leaf) == Record { ..(old self).record(leaf), is_writable: false }
  claim @differs_only_at(old self, leaf) and @has_same_pins(old self)

  @start_stamping()
  @stamps[u32(leaf)] = read_only_stamp
  @writable = proof_only(@writable.without(leaf))
}

// Makes all that has been derived from a mapping read-only, without visiting any of it.
pub fn Trees.bar_loans(edit self, top: Mapping) {
  proved require @is_valid() and @is_live(top) and @has_stamps
  claim @is_valid() and @in_use == old @in_use and @has_same_pins(old self)
  claim @live_count() == (old self).live_count() and @has_barred_loans(old self, top)

  proof writers_have_writable_lenders(self)

  // Its loans are already read-only, and raising its stamp would let it write again.
  if @is_barred(top) { return }
  @raise_stamp(top)
  @writable = proof_only(@writable.filter(mapping => not (old self).is_derived(mapping, top)))
}

// Makes a loan writable if its lender is, and leaves all that was derived from it as it was.
pub fn Trees.unbar(edit self, loan: Mapping) {
  proved require @is_valid() and @is_live(loan) and @record(loan).parent != no_mapping
  proved require @is_writable(@record(loan).parent)
  claim @is_valid() and @in_use == old @in_use and @has_stamps == old @has_stamps
  claim @record(loan) == Record { ..(old self).record(loan), is_writable: true }
  claim @differs_only_at(old self, loan) and @has_same_pins(old self)

  // It's already writable, and raising its stamp would bar its loans.
  if not @is_barred(loan) { return }
  @raise_stamp(loan)
  @writable = proof_only(@writable.with_key(loan))
}

fn Trees.raise_stamp(edit self, mapping: Mapping) {
  proved require u32(mapping) < @stamps.size

  @highest_stamp += 1
  @stamps[u32(mapping)] = @highest_stamp
}

pub spec fn Trees.has_barred_loans(self, before: Trees, top: Mapping) -> Bool {
  every mapping: Mapping {
    was = before.record(mapping)
    @record(mapping)
      == Record { ..was, is_writable: was.is_writable and not before.is_derived(mapping, top) }
  }
}
