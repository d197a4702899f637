// Keeps every courier in one array, grouped by zone and status, so that each group is a slice.
//
// Couriers move within the array as they change groups, and a handle finds its courier wherever it
// is. Only `Fleet.new` allocates.

pub module

import ./src/batch { Batch, Homes }
import ./src/chain { homes }
import ./src/directory
import ./src/layout { Layout }
import ./src/regroup { Regrouper }
import ./src/store { Store }

// How many items ahead a batch asks for the memory that it's going to need.
const lookahead = 12

// How many of a slice's couriers are asked for ahead of a scan. It's about what the fastest cache
// holds, if records are small.
const scan_lookahead = 1024

// A fleet of up to this many couriers usually stays in a core's cache, so its scans aren't helped.
const cached_size = 32_768

pub type Handle = directory.Handle
pub type Courier<Record: Plain> = store.Courier<Record>

// Zones and statuses are numbered from 0. Groups lie in order of zone, and then of status.
pub data Group { zone: Int, status: Int }

// The array has a slot for each of `capacity` couriers, and `reserve` more for each group.
pub data Setup { zones: Int, statuses: Int, capacity: Int, reserve: Int = 4 }

pub type SetupError = no_groups | negative_size | too_large

SetupError is Shown {
  fn text(self) -> Text {
    match self {
      :no_groups => "a fleet needs at least one zone and one status"
      :negative_size => "a fleet's capacity and reserve can't be negative"
      :too_large => "a fleet needs fewer than 2^32 groups, and fewer than 2^32 slots"
    }
  }
}

// Why a call was refused. A call that's refused changes nothing.
pub type Refusal = full | no_such_group | no_such_courier

Refusal is Shown {
  fn text(self) -> Text {
    match self {
      :full => "the fleet is at its capacity"
      :no_such_group => "the fleet has no such zone or status"
      :no_such_courier => "the courier isn't in the fleet"
    }
  }
}

// One of the couriers for `add_all`.
pub data Arrival<Record: Plain> { record: Record, group: Group }

// One item of a batch.
pub data Change { courier: Handle, to: Group }

// The first change of a batch that was refused, counting from 0.
pub data BadChange { position: Int, reason: Refusal }

BadChange is Shown {
  fn text(self) -> Text { "change {@position} of the batch was refused: {@reason}" }
}

// A batch is made with a chain of moves for each change, or with one counting regroup.
pub type Method = chains | regroup
pub data Outcome { method: Method, moves: Int }

pub type Fleet<Record: Plain> {
  pub readonly zones: u32,
  pub readonly statuses: u32,
  pub readonly size: Size,
  layout: Layout,
  store: Store<Record>,
  batch: Batch,
  regrouper: Regrouper,
}

// Allocates all the memory that the fleet will use. `blank` fills the empty slots, and is never
// seen.
pub fn Fleet.new(setup: Setup, blank: Record) -> Fleet<Record> fails SetupError {
  if setup.zones < 1 or setup.statuses < 1 { fail :no_groups }
  if setup.capacity < 0 or setup.reserve < 0 { fail :negative_size }
  group_count = u32.of(i128(setup.zones) * setup.statuses) else fail :too_large
  slot_count = u32.of(i128(group_count) * setup.reserve + setup.capacity) else fail :too_large

  boundaries = Layout.new(group_count, slot_count)
  Fleet {
    zones: u32(setup.zones),
    statuses: u32(setup.statuses),
    size: 0,
    layout: boundaries,
    store: Store.new(u32(setup.capacity), group_count, slot_count, blank),
    batch: Batch.new(u32(setup.capacity), boundaries),
    regrouper: Regrouper.new(group_count, slot_count),
  }
}

// Returns the couriers of one group, in no particular order. The slice is a part of the array, and
// not a copy. This starts to load it for a scan, so use `count` if you only want its size.
pub fn Fleet.members(self, group: Group) -> [Courier<Record>] fails Refusal {
  claim never allocates

  span = @layout.span(@number_of(group))
  found = @store.slots[span.start..span.end]

  // Small couriers share cache lines, so every third one is enough to ask for them all.
  if @size > cached_size {
    for at in 0..min(found.size, scan_lookahead) by 3 { found.prefetch(at) }
  }

  found
}

// Returns how many couriers are in a group, without loading any of them.
pub fn Fleet.count(self, group: Group) -> Int fails Refusal {
  claim never allocates

  @layout.span(@number_of(group)).size()
}

// Returns the record itself, so "if edit fleet.get(handle) is some(record)" can change it in place.
// Returns none if the courier has been removed.
pub fn Fleet.get(self, handle: Handle) -> edit Record? {
  slot = try @store.find(handle)
  @store.slots[slot].record
}

pub fn Fleet.has(self, handle: Handle) -> Bool {
  claim never allocates  // This covers `get` too, which can't have claims of its own.

  @get(handle) is not none
}

// Returns none if the courier has been removed.
pub fn Fleet.group_of(self, handle: Handle) -> Group? {
  claim never allocates

  _ = try @store.find(handle)
  number = @store.group_of(handle)
  Group { zone: number / @statuses, status: number % @statuses }
}

// Adds a courier, and returns a handle that this fleet has never returned before.
pub fn Fleet.add(edit self, record: Record, group: Group) -> Handle fails Refusal {
  claim never allocates
  claim if fails { identical(self, old self) }

  number = @number_of(group)
  if @store.directory.room() == 0 { fail :full }
  @size += 1
  chain.admit(edit @layout, edit @store, record, number)
}

// Removes a courier and returns its record, or returns none if it had already been removed.
pub fn Fleet.remove(edit self, handle: Handle) -> Record? {
  claim never allocates
  tested claim @get(handle) is none
  claim if result is none { identical(self, old self) }

  slot = try @store.find(handle)
  record = copy @store.slots[slot].record
  chain.dismiss(edit @layout, edit @store, slot)
  @size -= 1
  record
}

// Puts a courier in another group, and returns how many records changed slots. That's at most the
// courier itself, and one record for each boundary between the two groups.
pub fn Fleet.move(edit self, handle: Handle, group: Group) -> ignorable Int fails Refusal {
  claim never allocates
  claim if fails { identical(self, old self) }

  to = @number_of(group)
  slot = @store.find(handle) else fail :no_such_courier
  from = @store.group_of(handle)
  if from == to { return 0 }
  @store.set_group(handle, to)
  chain.transfer(edit @layout, edit @store, slot, from, to)
}

// Makes a batch of changes, or none of them if any is refused. If a courier is named more than
// once, its last change counts. The batch is regrouped only if that's estimated to take fewer
// moves.
pub fn Fleet.apply(edit self, changes: [Change]) -> ignorable Outcome fails BadChange {
  claim never allocates
  claim if fails { identical(self, old self) }

  @check(changes)
  stage(changes, @statuses, edit @batch, @layout, edit @store)
  carry_out(edit @batch, edit @regrouper, edit @layout, edit @store)
}

// Adds a batch of couriers, or none of them if any is refused. Their handles are in their groups'
// slices. If many go to the same part of the array, this takes far fewer moves than `add` would.
pub fn Fleet.add_all(edit self, arrivals: [Arrival<Record>]) -> ignorable Outcome fails BadChange {
  claim never allocates

  for position, arrival in arrivals {
    _ = @checked_number_of(arrival.group, position)
    if position == @store.directory.room() { fail BadChange { position, reason: :full } }
  }

  admit_all(arrivals, @statuses, edit @batch, edit @layout, edit @store)
  @size += arrivals.size
  carry_out(edit @batch, edit @regrouper, edit @layout, edit @store)
}

// Spreads the empty slots evenly between the groups again, and returns how many records changed
// slots. Chains get longer as a steady drift uses up the reserves in one part of the array, and
// this makes them short again. No courier changes groups, or is moved more than once.
pub fn Fleet.restore_reserves(edit self) -> ignorable Int {
  claim never allocates

  @batch.clear()
  _ = @regrouper.plan(@layout, @batch, @store)
  @regrouper.run(@batch, edit @layout, edit @store)
}

// A group's position among all the groups.
fn Group.number(self, statuses: u32) -> u32 { u32(@zone) * statuses + u32(@status) }

// The same, for a group that may not exist.
fn Fleet.number_of(self, group: Group) -> u32 fails Refusal {
  if not (0 <= group.zone < @zones and 0 <= group.status < @statuses) { fail :no_such_group }
  group.number(@statuses)
}

// The same, for the item at this position in a batch.
fn Fleet.checked_number_of(self, group: Group, position: Int) -> u32 fails BadChange {
  @number_of(group) catch reason { fail BadChange { position, reason } }
}

// Staging a batch changes the directory, so all of its changes are checked first.
fn Fleet.check(self, changes: [Change]) fails BadChange {
  for position, change in changes {
    if changes.get(position + 2 * lookahead) is some(later) { @store.prefetch_entry(later.courier) }
    if changes.get(position + lookahead) is some(later) { @store.prefetch_courier(later.courier) }
    _ = @checked_number_of(change.to, position)
    if not @has(change.courier) { fail BadChange { position, reason: :no_such_courier } }
  }
}

// Fills the batch with changes that have been checked. This and the functions below take a fleet's
// parts, since it isn't whole again until the batch has been carried out.
fn stage<Record: Plain>(
  changes: [Change],
  statuses: u32,
  edit batch: Batch,
  layout: Layout,
  edit store: Store<Record>,
) {
  lies_in: Homes = proof_only(homes(layout, store))
  batch.clear()
  for position, change in changes {
    if changes.get(position + 2 * lookahead) is some(later) { store.prefetch_entry(later.courier) }
    batch.stage(edit store, change.courier, change.to.number(statuses), lies_in)
  }

  batch.finish(store.directory, lies_in)
}

// Adds arrivals that have been checked, and fills the batch with those who have yet to be moved.
fn admit_all<Record: Plain>(
  arrivals: [Arrival<Record>],
  statuses: u32,
  edit batch: Batch,
  edit layout: Layout,
  edit store: Store<Record>,
) {
  batch.clear()
  var waiting_group: u32 = 0
  for arrival in arrivals {
    group = arrival.group.number(statuses)
    _ = batch.admit(edit layout, edit store, arrival.record, group, edit waiting_group)
  }

  batch.finish(store.directory, proof_only(homes(layout, store)))
}

fn carry_out<Record: Plain>(
  edit batch: Batch,
  edit regrouper: Regrouper,
  edit layout: Layout,
  edit store: Store<Record>,
) -> Outcome {
  // A regroup only runs once the chains have been estimated to take more moves than its plan.
  claim before Regrouper.run() {
    last Regrouper.plan returned planned and last Batch.chains_exceed(limit: planned) returned true
  }

  // Planning a regroup visits every group, which would cost a small batch more than it could save.
  if batch.chains_exceed(layout, store, layout.group_count()) {
    planned = regrouper.plan(layout, batch, store)
    if batch.chains_exceed(layout, store, planned) {
      return Outcome { method: :regroup, moves: regrouper.run(batch, edit layout, edit store) }
    }
  }

  Outcome { method: :chains, moves: batch.run_chains(edit layout, edit store) }
}
