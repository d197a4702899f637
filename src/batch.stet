// Boils a batch's changes down to one transfer for each courier who ends up in another group,
// estimates what making those one at a time would cost, and makes them that way.
import ./chain { has_room_for_one, homes, is_laid_out }
import ./directory { Directory, Handle }
import ./group_list { GroupList }
import ./layout { Layout, side_facing }
import ./marks { Marks }
import ./schedule { Schedule, Trip, are_sizes, position }
import ./store { Store }

// How many transfers ahead a pass asks for a courier's entry in the directory.
const lookahead = 24

// How many transfers ahead the chains ask for a courier's record.
const slot_lookahead = 12

// The slot is where the courier is now.
pub data Transfer { slot: u32, from: u32, to: u32 }

// A courier's new group is written in the directory as soon as it's staged, so a transfer only has
// to keep the courier's id and its old group. There's room for one for each courier, so a batch of
// any length fits.
pub type Batch {
  pub readonly size: Size,
  ids: List<u32>,
  origins: GroupList,
  staged: Marks,  // The ids, until the batch is finished.
  rehearsal: Layout,
}
  claim @size <= @ids.size < 1 << 32 and @origins.items().size == @ids.size <= @staged.limit()

// For each id, the group whose slice it's in, which only proofs need.
pub type Homes = ProofOnly<List<Int>>

pub spec fn Batch.trips(self) -> [Trip] { trips_of(@ids, @origins.items(), @size) }

spec fn trips_of(ids: [u32], origins: [Int], count: Int) -> [Trip] {
  opaque

  require 0 <= count <= ids.size == origins.size
  claim result.size == count
  claim every at, trip in result { trip.id == ids[at] and trip.from == origins[at] }

  range_list(0, count).map(at => Trip { id: ids[at], from: origins[at] })
}

pub spec fn Batch.schedule(self, lies_in: [Int], directory: Directory) -> Schedule {
  Schedule { trips: @trips(), homes: lies_in, groups: directory.assignments() }
}

// Whether nothing is being staged, and the batch is for this many couriers and groups.
pub spec fn Batch.is_idle(self, capacity: Int, group_count: Int) -> Bool {
  @is_for(capacity, group_count) and @staged.is_clear()
}

spec fn Batch.is_for(self, capacity: Int, group_count: Int) -> Bool {
  @ids.size == capacity and @rehearsal.group_count() == group_count <= @origins.limit()
}

// Whether the batch has a trip for each change so far, and has marked just those couriers.
pub spec fn Batch.is_staging(self, lies_in: [Int], directory: Directory, group_count: Int) -> Bool {
  @is_for(directory.capacity(), group_count)
    and @schedule(lies_in, directory).is_complete(group_count)
    and every id in 0..@staged.limit() { @staged.is_marked(id) == (position(@trips(), id) >= 0) }
}

// Whether the batch is finished, and has just the trips that take everyone to their groups.
pub spec fn Batch.is_ready<Record: Plain>(self, layout: Layout, store: Store<Record>) -> Bool {
  is_laid_out(layout, store)
    and @is_idle(store.directory.capacity(), layout.group_count())
    and @schedule(homes(layout, store), store.directory).is_final(layout.group_count())
}

// The estimate of the moves that the batch would take by chains.
pub spec fn Batch.chain_estimate<Record: Plain>(self, layout: Layout, store: Store<Record>) -> Int {
  @schedule(homes(layout, store), store.directory).chain_estimate(layout.shape())
}

// Whether the batch's size alone shows that it will be regrouped.
pub spec fn Batch.is_large<Record: Plain>(self, layout: Layout, store: Store<Record>) -> Bool {
  filled = layout.shape().filled_groups(0, layout.group_count())
  lowest_chain_estimate = 2 * @size - filled
  lowest_chain_estimate > max(store.size(), layout.group_count())
}

pub fn Batch.new(capacity: u32, layout: Layout) -> Batch {
  claim result.is_idle(capacity, layout.group_count())

  Batch {
    size: 0,
    ids: List.filled(capacity, u32(0)),
    origins: GroupList.new(capacity, u32(layout.group_count())),
    staged: Marks.new(capacity),
    rehearsal: layout,
  }
}

// Transfers are read in order, so this also asks for what a later one needs.
pub inline fn Batch.transfer(self, at: Int, directory: Directory) -> Transfer {
  spec trip = @trips()[at]

  proved require 0 <= at < @size and directory.is_in_use(trip.id)
  claim never panics
  claim result.slot == directory.entry(trip.id) and result.from == trip.from
  claim result.to == directory.assignments()[trip.id]

  if at + lookahead < @size { directory.prefetch(@ids[at + lookahead]) }
  id = @ids[at]
  Transfer { slot: directory.slot(id), from: @origins.at(at), to: directory.group(id) }
}

// Starts a batch, which has no trips since everyone is in the right group.
pub fn Batch.clear(edit self) {
  claim @trips() == []

  @size = 0
}

// Gives a courier its new group, in place of any earlier change for it. The courier is then in the
// wrong slot until the batch is carried out.
pub fn Batch.stage<Record: Plain>(
  edit self,
  edit store: Store<Record>,
  handle: Handle,
  to: u32,
  lies_in: Homes,
) {
  spec group_count = (old @rehearsal).group_count()

  proved require @is_staging(lies_in, store.directory, group_count)
    and store.directory.is_in_use(handle.id)
  proved require to < group_count <= store.directory.group_limit()
  claim never panics
  claim @is_staging(lies_in, store.directory, group_count)
  claim store.has_reassigned(old store, handle, to)

  if not @staged.has(handle.id) {
    spec trip = Trip { id: handle.id, from: lies_in[handle.id] }

    // Nobody has two trips, so there's room for this one.
    proof pigeonhole_in_range(@trips() + [trip], each => each.id, 0, @ids.size)
    @staged.add(handle.id)
    @ids[@size] = handle.id
    @origins.set(@size, store.group_of(handle))
    @size += 1
    prove @trips() == (old self).trips() + [trip]
  }

  store.set_group(handle, to)
}

// Where a new courier waits, if its own group has no room beside it.
// - `add_all` uses `:at_front`, which is the first group that has room.
// - `change_shift` uses `:nearby`, and only falls back on the front if no group near has room. Its
//   leavers make room all over the array, and waiting at the front would use up what the changes
//   there need.
pub type Waiting = at_front | nearby

// Adds a new courier without a chain. One who has to wait in another group is staged to go on from
// there. `front_group` is how far the search from the front has got, and starts at 0 for each
// batch.
pub inline fn Batch.admit<Record: Plain>(
  edit self,
  edit layout: Layout,
  edit store: Store<Record>,
  record: Record,
  group: u32,
  waiting: Waiting,
  edit front_group: u32,
) -> Handle {
  proved require is_laid_out(layout, store) and group < layout.group_count()
  proved require @is_staging(homes(layout, store), store.directory, layout.group_count())
  proved require store.has_enough_slots() and store.directory.room() > 0
  proved require layout.is_tight_before(front_group)
  claim never panics
  claim terminates
  claim is_laid_out(layout, store) and layout.is_like(old layout)
  claim @is_staging(homes(layout, store), store.directory, layout.group_count())
  claim store.has_admitted(old store, result, record, group)
    and store.size() == (old store).size() + 1
  claim layout.is_tight_before(front_group)

  if layout.has_room_beside(group) { return chain.admit(edit layout, edit store, record, group) }

  proof has_room_for_one(layout, store)
  near = if waiting is :nearby { layout.room_near(group) } else { none }
  host = near else first_with_room(layout, edit front_group)
  handle = chain.admit(edit layout, edit store, record, u32(host))
  @stage(edit store, handle, group, proof_only(homes(layout, store)))
  handle
}

// Moves `group` on to the first that has room beside it, and returns that. Admissions never open a
// gap, so the groups that were passed needn't be tried again.
inline fn first_with_room(layout: Layout, edit group: u32) -> Int {
  proved require layout.has_room() and layout.is_tight_before(group)
  claim never panics
  claim terminates
  claim result == group and layout.is_tight_before(group)

  while not layout.has_room_beside(group) {
    invariant layout.is_tight_before(group)
    decreases layout.group_count() - group

    group += 1
  }

  group
}

// Drops the transfers that would leave a courier in its group. Nothing more can be staged after it.
pub fn Batch.finish(edit self, directory: Directory, lies_in: Homes) {
  spec group_count = (old @rehearsal).group_count()
  spec staged = (old self).schedule(lies_in, directory)

  proved require @is_staging(lies_in, directory, group_count)
  claim never panics
  claim @is_idle(directory.capacity(), group_count)
  claim @schedule(lies_in, directory).is_final(group_count) and @size <= old @size

  var kept = 0
  for at in 0..@size {
    invariant 0 <= kept <= at and @ids.size == old @ids.size and @origins.items().size == @ids.size
    invariant trips_of(@ids, @origins.items(), kept) == staged.needed(at)
    invariant every later in at..@size {
      @ids[later] == staged.trips[later].id and @origins.items()[later] == staged.trips[later].from
    }

    invariant every id in 0..@staged.limit() {
      @staged.is_marked(id) == (position(staged.trips, id) >= at)
    }

    if at + lookahead < @size { directory.prefetch_group(@ids[at + lookahead]) }
    (id, from) = (@ids[at], @origins.at(at))
    @staged.set(id, false)
    @ids[kept] = id
    @origins.set(kept, from)
    kept += Int(from != directory.group(id))
  }

  proof staged.keeps_needed(group_count, @size)
  @size = kept
}

// Estimates whether a chain for each transfer would take more than `limit` moves in all.
//
// It rehearses the chains on a copy of the boundaries, so it sees just where the reserves run out,
// and touches no record. It can't see which couriers will happen to be at their group's end, and
// so may count up to two moves too many for a transfer, but never too few.
pub fn Batch.chains_exceed<Record: Plain>(
  edit self,
  layout: Layout,
  store: Store<Record>,
  limit: Int,
) -> Bool {
  spec plan = (old self).schedule(homes(layout, store), store.directory)

  proved require @is_ready(layout, store) and 0 <= limit < 1 << 32
  claim never panics
  claim @rehearsal.group_count() == layout.group_count()
  claim result == (plan.chain_estimate(layout.shape()) > limit)
  claim if 2 * @size - layout.shape().filled_groups(0, layout.group_count()) > limit {
    result and rehearse never called
  }

  proof store.seating(-1).counts_groups(layout)
  proof plan.has_lowest_estimate(layout.shape())

  // Copying the boundaries can be skipped if even the longest possible chains are within the limit.
  if @longest_chains_fit(layout, store, limit) { return false }

  // The rehearsal is also skipped if even the shortest chains are over the limit. The estimate is
  // at least two moves for each courier, apart from the last to leave a group. The first test saves
  // a small batch from counting those.
  if 2 * @size > limit and 2 * @size - layout.count_filled(0, u32(layout.group_count())) > limit {
    return true
  }

  @rehearsal.copy_from(layout)
  proof plan.has_ends(layout.group_count())
  var moves = 0
  for at in 0..@size {
    invariant @rehearsal.shape() == plan.rehearse(layout.shape(), at).shape
    invariant 0 <= moves <= limit and moves == plan.rehearse(layout.shape(), at).moves
    invariant are_sizes(@rehearsal.shape().sizes, plan.homes_after(at))

    spec before = @rehearsal.shape()
    proof {
      plan.takes_step(layout.group_count(), at)
      plan.resizes(at, before.sizes)
    }

    transfer = @transfer(at, store.directory)
    moves += rehearse(edit @rehearsal, transfer.from, transfer.to)
    proof plan.estimate_grows(layout.shape(), at + 1)
    if moves > limit { return true }
  }

  false
}

// Moves the boundaries as a chain would, and returns the estimate of its moves.
pub inline fn rehearse(edit layout: Layout, from: u32, to: u32) -> Int {
  spec before = (old layout).shape()

  proved require max(from, to) < layout.group_count() and from != to and before.sizes[from] > 0
  claim never panics
  claim layout.is_like(old layout) and layout.shape() == before.after_trip(from, to)
  claim layout.shape().sizes
    == before.sizes
      .with_item_at(from, before.sizes[from] - 1)
      .with_item_at(to, before.sizes[to] + 1)
  claim result == before.trip_estimate(from, to) and 0 < result <= 1 << 32

  _ = layout.shrink(from, side_facing(from, to))
  fills_hole = layout.group_size(from) > 0
  growth = layout.grow(to)
  1 + Int(fills_hole) + layout.moves_between(growth.gap, to)
}

fn Batch.longest_chains_fit<Record: Plain>(
  self,
  layout: Layout,
  store: Store<Record>,
  limit: Int,
) -> Bool {
  spec plan = @schedule(homes(layout, store), store.directory)

  proved require @is_ready(layout, store) and 0 <= limit < 1 << 32
  claim never panics
  claim if result { plan.chain_estimate(layout.shape()) <= limit }

  var moves = 0
  for at in 0..@size {
    invariant 0 <= moves <= limit and plan.rehearse(layout.shape(), at).moves <= moves

    proof plan.keeps_group_count(layout.shape(), at)
    transfer = @transfer(at, store.directory)
    proof plan.rehearse(layout.shape(), at).shape.bounds_trip(transfer.from, transfer.to)
    moves += (Int(transfer.from) - Int(transfer.to)).abs() + 1
    if moves > limit { return false }
  }

  true
}

// Makes each transfer with a chain, and returns the number of moves.
pub fn Batch.run_chains<Record: Plain>(
  self,
  edit layout: Layout,
  edit store: Store<Record>,
) -> Int {
  spec plan = @schedule(homes(old layout, old store), old store.directory)
  spec start = (old layout).shape()

  proved require @is_ready(layout, store) and plan.chain_estimate(start) < 1 << 32
  claim never panics
  claim is_laid_out(layout, store) and layout.is_like(old layout)
  claim homes(layout, store) == store.directory.assignments()
  claim identical(store.roll(-1), (old store).roll(-1)) and store.keeps_groups(old store)
  claim plan.chain_estimate(start) - 2 * @size <= result <= plan.chain_estimate(start)
  claim result >= 0

  proof plan.has_ends(layout.group_count())
  var moves = 0
  for at in 0..@size {
    invariant is_laid_out(layout, store) and layout.is_like(old layout)
    invariant homes(layout, store) == plan.homes_after(at)
    invariant identical(store.roll(-1), (old store).roll(-1)) and store.keeps_groups(old store)
    invariant layout.shape() == plan.rehearse(start, at).shape
    invariant moves >= 0
      and plan.rehearse(start, at).moves - 2 * at <= moves <= plan.rehearse(start, at).moves

    if at + slot_lookahead < @size {
      proof plan.takes_step(layout.group_count(), at + slot_lookahead)
      store.slots.prefetch(@transfer(at + slot_lookahead, store.directory).slot)
    }

    proof {
      plan.takes_step(layout.group_count(), at)
      plan.estimate_grows(start, at + 1)
    }

    proof store.reads_id(-1, plan.trips[at].id)
    transfer = @transfer(at, store.directory)
    moves += chain.transfer(edit layout, edit store, transfer.slot, transfer.from, transfer.to)
  }

  moves
}
