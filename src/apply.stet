// The workings of `apply` and `add_all`. Each checks its items, stages them in the batch, and ends
// with `carry_out`, as a mixed batch does too.
part of couriers

// How many items ahead a batch asks for the memory that it's going to need.
const lookahead = 12

// Staging a batch changes the directory, so all of its changes are checked first.
fn Fleet.check_changes(self, changes: [Change]) fails BadChange {
  claim never panics
  claim succeeds == changes.all(change => @refusal_of(change) is none)
  claim if fails bad { @is_first_refused(changes, bad) }
  claim if succeeds { are_checked(changes, @statuses, @layout, @store) }

  for position, change in changes {
    if changes.get(position + 2 * lookahead) is some(later) { @store.prefetch_entry(later.courier) }
    if changes.get(position + lookahead) is some(later) { @store.prefetch_courier(later.courier) }
    @check_group(change.to, position)
    if not @has(change.courier) { fail BadChange { position, reason: :no_such_courier } }
  }
}

fn Fleet.check_arrivals(self, arrivals: [Arrival<Record>]) fails BadChange {
  claim never panics
  claim succeeds == (arrivals.size <= @room() and arrivals.all(each => @has_group(each.group)))
  claim if fails bad { @is_first_turned_away(arrivals, bad) }
  claim if succeeds {
    every arrival in arrivals { is_among(arrival.group, @statuses, @layout.group_count()) }
  }

  for position, arrival in arrivals {
    @check_group(arrival.group, position)
    if position == @store.directory.room() { fail BadChange { position, reason: :full } }
  }
}

// Refuses the item at this position in a batch, if its group doesn't exist.
fn Fleet.check_group(self, group: Group, position: Int) fails BadChange {
  claim if succeeds { is_among(group, @statuses, @layout.group_count()) }

  if not group.exists(@zones, @statuses) { fail BadChange { position, reason: :no_such_group } }
}

// Fills the batch with changes that have been checked. This and the functions below take a fleet's
// parts, since it isn't whole again until the batch has been carried out.
fn stage<Record: Plain>(
  changes: [Change],
  statuses: u32,
  edit batch: Batch,
  layout: Layout,
  edit store: Store<Record>,
) {
  proved require is_laid_out(layout, store)
    and homes(layout, store) == store.directory.assignments()
  proved require batch.is_idle(store.directory.capacity(), layout.group_count())
  proved require are_checked(changes, statuses, layout, store)
  claim never panics
  claim batch.is_ready(layout, store) and store.keeps_seats(old store)
  claim has_staged(store, old store, changes, statuses)

  lies_in: Homes = proof_only(homes(layout, store))
  batch.clear()
  for position, change in changes {
    invariant batch.is_staging(lies_in, store.directory, layout.group_count())

    // Staging moves nobody.
    invariant store.keeps_seats(old store) and store.seats_everyone()

    // A later change for a courier overwrites an earlier one.
    invariant has_staged(store, old store, changes[..position], statuses)

    proof store.reads_handle(change.courier)
    if changes.get(position + 2 * lookahead) is some(later) { store.prefetch_entry(later.courier) }
    batch.stage(edit store, change.courier, change.to.number(statuses), lies_in)
  }

  batch.finish(store.directory, lies_in)
}

// Adds arrivals that have been checked, and fills the batch with those who have yet to be moved.
// With `simd`, it gets a copy for newer processors, whose shifts and counts of bits are quicker.
simd fn admit_all<Record: Plain>(
  arrivals: [Arrival<Record>],
  statuses: u32,
  edit batch: Batch,
  edit layout: Layout,
  edit store: Store<Record>,
) -> ProofOnly<List<Handle>> {
  proved require is_laid_out(layout, store)
    and homes(layout, store) == store.directory.assignments()
  proved require batch.is_idle(store.directory.capacity(), layout.group_count())
  proved require store.has_enough_slots()
    and arrivals.size <= store.directory.room()
    and layout.group_count() > 0
  proved require every arrival in arrivals {
    is_among(arrival.group, statuses, layout.group_count())
  }

  claim never panics
  claim batch.is_ready(layout, store) and layout.is_like(old layout)
  claim store.size() == (old store).size() + arrivals.size
  claim store.directory.room() == (old store).directory.room() - arrivals.size
  claim result.size == arrivals.size and have_arrived(store, old store, result, arrivals, statuses)

  batch.clear()
  var front_group: u32 = 0
  spec var handles: List<Handle> = []
  for position, arrival in arrivals {
    invariant batch.is_staging(homes(layout, store), store.directory, layout.group_count())
    invariant store.size() == (old store).size() + position
    invariant store.directory.room() == (old store).directory.room() - position

    // Each arrival so far has a new handle, which later admissions leave alone.
    invariant handles.size == position
      and have_arrived(store, old store, handles, arrivals, statuses)

    spec earlier = store
    group = arrival.group.number(statuses)
    _handle =
      batch.admit(edit layout, edit store, arrival.record, group, :at_front, edit front_group)
    proof one_more_arrives(store, earlier, old store, handles, _handle, arrivals, statuses)
    spec handles = handles + [_handle]
  }

  batch.finish(store.directory, proof_only(homes(layout, store)))
  proof_only(handles)
}

// Carries out a batch in the way that's estimated to take fewer moves.
fn carry_out<Record: Plain>(
  edit batch: Batch,
  edit regrouper: Regrouper,
  edit layout: Layout,
  edit store: Store<Record>,
) -> Outcome {
  spec by_chains = (old batch).chain_estimate(old layout, old store)

  proved require batch.is_ready(layout, store) and regrouper.is_idle(layout)
  claim never panics
  claim is_laid_out(layout, store) and homes(layout, store) == store.directory.assignments()
  claim identical(store.roll(-1), (old store).roll(-1)) and store.keeps_groups(old store)
  claim batch.is_idle(store.directory.capacity(), layout.group_count())
    and regrouper.is_idle(layout)
    and layout.is_like(old layout)

  // Each way takes at most its estimate, and falls short of it by at most two moves, or one, for
  // each courier who changes groups. A regroup's estimate has to be the lower for it to be chosen.
  claim match result.method {
    :chains => by_chains - 2 * batch.size <= result.moves <= by_chains
    :regroup => result.moves <= regrouper.estimate(old layout, old store) < by_chains
      and result.moves >= regrouper.estimate(old layout, old store) - batch.size
      and result.moves == store.seating(-1).moves_since((old store).seating(-1))
      and layout.is_even()
  }

  claim 0 <= result.moves < 1 << 32 and (result.method is :chains or result.moves <= store.size())
  claim if (old batch).size == 0 { result.method is :chains and result.moves == 0 }

  // Chains are only kept if their estimate is no higher, or is too low to be worth a plan.
  claim if result.method is :chains and by_chains > layout.group_count() {
    regrouper.has_plan_for(store.directory.assignments())
      and by_chains <= regrouper.estimate(old layout, old store)
  }

  // A regroup only runs once the chains have been estimated to take more moves than its plan.
  claim before Regrouper.run() {
    last Regrouper.plan returned planned and last Batch.chains_exceed(limit: planned) returned true
  }

  // A large batch goes straight to a regroup. No chain is run or rehearsed for it.
  claim if (old batch).is_large(old layout, old store) {
    result.method is :regroup and rehearse never called and Batch.run_chains never called
  }

  claim never uses Layout.grow except [rehearse, Batch.run_chains]

  // Planning a regroup visits every group, which would cost a small batch more than it could save.
  if batch.chains_exceed(layout, store, layout.group_count()) {
    planned = regrouper.plan(layout, batch, store)
    if batch.chains_exceed(layout, store, planned) {
      return Outcome { method: :regroup, moves: regrouper.run(batch, edit layout, edit store) }
    }
  }

  Outcome { method: :chains, moves: batch.run_chains(edit layout, edit store) }
}
