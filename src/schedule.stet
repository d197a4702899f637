// A plain model of a batch, for claims: who has to go where, in which order, and what chains for
// that are estimated to cost.
import ./shape { Shape }

pub spec data Trip { id: Int, from: Int }

// For each id, `homes` has the group whose slice it's in, and `groups` has the one that it's bound
// for. Both have -1 for an id that isn't in use.
pub spec data Schedule { trips: List<Trip>, homes: List<Int>, groups: List<Int> }

// Where an id first comes among the trips, or -1.
pub spec fn position(trips: [Trip], id: Int) -> Int {
  opaque

  claim result == -1 or 0 <= result < trips.size and trips[result].id == id
  claim every at, trip in trips { trip.id != id or 0 <= result <= at }

  trips.find_where(trip => trip.id == id) else -1
}

// Whether each trip starts where its courier is, nobody has two, and each courier who's bound for
// another group has one.
pub spec fn Schedule.is_complete(self, group_count: Int) -> Bool {
  @homes.size == @groups.size
    and (every at, trip in @trips {
      @homes.get(trip.id) == trip.from and trip.from >= 0 and position(@trips, trip.id) == at
    })
    and every id, home in @homes {
      -1 <= home < group_count
        and @groups[id] < group_count
        and (home == @groups[id] or @groups[id] >= 0 and position(@trips, id) >= 0)
    }
}

// Whether it's complete, and has no trip that ends where it began.
pub spec fn Schedule.is_final(self, group_count: Int) -> Bool {
  @is_complete(group_count) and every trip in @trips { @groups[trip.id] != trip.from }
}

pub spec fn Schedule.destination(self, trip: Trip) -> Int { @groups.get(trip.id) else -1 }

// Where everyone is, once this many trips have been made.
pub spec fn Schedule.homes_after(self, count: Int) -> [Int] {
  opaque

  claim result.size == @homes.size

  range_list(0, @homes.size).map(id => {
    if 0 <= position(@trips, id) < count { @groups.get(id) else -1 } else { @homes[id] }
  })
}

pub spec data Rehearsal { shape: Shape, moves: Int }

// The layout's shape after a chain for each of the first trips, and the estimate of their moves.
pub spec fn Schedule.rehearse(self, start: Shape, count: Int) -> Rehearsal {
  opaque

  decreases count

  trip = @trips.get(count - 1) else return Rehearsal { shape: start, moves: 0 }
  earlier = @rehearse(start, count - 1)
  Rehearsal {
    shape: earlier.shape.after_trip(trip.from, @destination(trip)),
    moves: earlier.moves + earlier.shape.trip_estimate(trip.from, @destination(trip)),
  }
}

// The estimate of the moves that the whole batch would take by chains.
pub spec fn Schedule.chain_estimate(self, start: Shape) -> Int {
  @rehearse(start, @trips.size).moves
}

pub proof fn Schedule.has_ends(self, group_count: Int) {
  require @is_complete(group_count)
  claim @homes_after(0) == @homes and @homes_after(@trips.size) == @groups
}

// One trip changes one courier's group.
pub proof fn Schedule.takes_step(self, group_count: Int, at: Int) {
  spec trip = @trips[at]
  spec to = @destination(trip)

  require @is_final(group_count) and 0 <= at < @trips.size

  claim 0 <= trip.id < @homes.size and to == @groups[trip.id] and to != trip.from
  claim 0 <= trip.from < group_count and 0 <= to < group_count
  claim @homes_after(at)[trip.id] == trip.from and @homes[trip.id] == trip.from
  claim @homes_after(at + 1) == @homes_after(at).with_item_at(trip.id, to)
}

// Whether these are the sizes of the groups, when everyone is in these.
pub spec fn are_sizes(sizes: [Int], homes: [Int]) -> Bool {
  every group, size in sizes { size == homes.count(home => home == group) }
}

// A trip takes one from a group that isn't empty, and adds one to another.
pub proof fn Schedule.resizes(self, at: Int, sizes: [Int]) {
  spec (from, to) = (@trips[at].from, @destination(@trips[at]))

  require @is_final(sizes.size) and 0 <= at < @trips.size and are_sizes(sizes, @homes_after(at))

  claim 0 <= from < sizes.size
    and 0 <= to < sizes.size
    and sizes[from] > 0
    and sizes[to] < @homes.size
  claim are_sizes(
    sizes.with_item_at(from, sizes[from] - 1).with_item_at(to, sizes[to] + 1),
    @homes_after(at + 1),
  )

  @takes_step(sizes.size, at)
}

// Each trip is for one more courier.
pub proof fn Schedule.counts_travelers(self, group_count: Int, count: Int) {
  require @is_final(group_count) and 0 <= count <= @trips.size
  decreases count
  claim range_list(0, @homes.size).count(id => @homes_after(count).get(id) != @homes.get(id))
    == count

  if count == 0 { return }
  @counts_travelers(group_count, count - 1)
  @takes_step(group_count, count - 1)
  count_differs_at(
    range_list(0, @homes.size),
    @trips[count - 1].id,
    id => @homes_after(count).get(id) != @homes.get(id),
    id => @homes_after(count - 1).get(id) != @homes.get(id),
  )
}

// More trips never lower the estimate.
pub proof fn Schedule.estimate_grows(self, start: Shape, count: Int) {
  require 0 <= count <= @trips.size
  decreases @trips.size - count
  claim @rehearse(start, count).moves <= @chain_estimate(start)

  if count < @trips.size { @estimate_grows(start, count + 1) }
}

pub proof fn Schedule.keeps_group_count(self, start: Shape, count: Int) {
  decreases count
  claim @rehearse(start, count).shape.sizes.size == start.sizes.size
  claim @rehearse(start, count).shape.gaps.size == start.gaps.size

  if count > 0 { @keeps_group_count(start, count - 1) }
}

// Whether a trip at this position or later starts in a group.
spec fn Schedule.leaves(self, group: Int, at: Int) -> Bool {
  any later, trip in @trips { later >= at and trip.from == group }
}

// A trip's estimate is at least two moves unless it empties its group, and then no later trip
// starts there. So that happens at most once for each group that's filled at the start.
pub proof fn Schedule.has_lowest_estimate(self, start: Shape) {
  spec count = start.sizes.size

  require @is_final(count) and start.gaps.size == count + 1 and are_sizes(start.sizes, @homes)

  claim @chain_estimate(start) >= 2 * @trips.size - start.filled_groups(0, count)

  @bounds_later_trips(start, 0)
}

// The same, for the trips from this position on.
proof fn Schedule.bounds_later_trips(self, start: Shape, at: Int) {
  spec count = start.sizes.size

  require @is_final(count) and start.gaps.size == count + 1 and 0 <= at <= @trips.size
  require are_sizes(@rehearse(start, at).shape.sizes, @homes_after(at))
  decreases @trips.size - at

  claim @chain_estimate(start) - @rehearse(start, at).moves
    >= 2 * (@trips.size - at) - range_list(0, count).count(group => @leaves(group, at))

  if at == @trips.size { return }
  before = @rehearse(start, at).shape
  (from, to) = (@trips[at].from, @destination(@trips[at]))
  @keeps_group_count(start, at)
  @takes_step(count, at)
  before.resizes(from, to)
  @bounds_later_trips(start, at + 1)
  prove every later in at + 1..@trips.size {
    @homes_after(at + 1)[@trips[later].id] == @trips[later].from
  }

  prove if @leaves(from, at + 1) { before.sizes[from] > 1 }
  count_differs_at(
    range_list(0, count),
    from,
    group => @leaves(group, at),
    group => @leaves(group, at + 1),
  )
}

// The trips, among the first few, that lead to another group.
pub spec fn Schedule.needed(self, count: Int) -> [Trip] {
  opaque

  decreases count
  claim result.size <= max(count, 0)

  trip = @trips.get(count - 1) else return []
  if @destination(trip) == trip.from { @needed(count - 1) } else { @needed(count - 1) + [trip] }
}

pub proof fn Schedule.keeps_needed(self, group_count: Int, count: Int) {
  spec kept = @needed(count)

  require @is_complete(group_count) and 0 <= count <= @trips.size
  decreases count

  claim every at, trip in kept {
    @homes.get(trip.id) == trip.from
      and trip.from >= 0
      and @destination(trip) != trip.from
      and position(kept, trip.id) == at
  }

  claim every id, home in @homes {
    (position(kept, id) >= 0) == (home != @groups[id] and position(@trips, id) < count)
  }

  if count == 0 { return }
  @keeps_needed(group_count, count - 1)
}
