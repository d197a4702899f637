// Compares the package with a plain version of its method, which looks at one slot at a time. The
// two have to put every courier in the same place, and report the same methods and moves.
import couriers { Answer, Arrival, Change, Fleet, Group, Handle, Outcome, Setup, Step }
import random { Rng }

import ./helpers/fleets { group_at }

// A courier is a number, which is also its record in the real fleet. Group g has the slots from
// starts[g] up to ends[g].
type PlainFleet { slots: List<Int>, starts: List<Int>, ends: List<Int> }

data Trip { courier: Int, to: Int }

fn PlainFleet.new(group_count: Int, slot_count: Int) -> PlainFleet {
  sizes = List.filled(group_count, 0)
  PlainFleet { slots: List.filled(slot_count, -1), starts: sizes, ends: sizes }.spread(sizes)
}

fn PlainFleet.spread(self, sizes: [Int]) -> PlainFleet {
  spare = @slots.size - sizes.sum()
  starts = List.filled_by(sizes.size, g => sizes[..g].sum() + spare * (g + 1) / (sizes.size + 1))
  PlainFleet { slots: @slots, starts, ends: List.filled_by(sizes.size, g => starts[g] + sizes[g]) }
}

fn PlainFleet.members(self, group: Int) -> [Int] { @slots[@starts[group]..@ends[group]] }

fn PlainFleet.holds(self, group: Int, slot: Int) -> Bool { @starts[group] <= slot < @ends[group] }

// Returns a courier's group and slot.
fn PlainFleet.find(self, courier: Int) -> (Int, Int) {
  for group, start in @starts {
    if @members(group).find(courier) is some(at) { return (group, start + at) }
  }

  panic("the courier is in no group")
}

// The size of the gap in front of a group.
fn PlainFleet.gap(self, group: Int) -> Int {
  if not (0 <= group <= @starts.size) { return 0 }
  (@starts.get(group) else @slots.size) - (@ends.get(group - 1) else 0)
}

fn PlainFleet.relocate(edit self, from: Int, to: Int) -> Int {
  @slots[to] = @slots[from]
  Int(from != to)
}

// Takes a courier out of a slot, and returns the number of moves.
fn PlainFleet.vacate(edit self, group: Int, slot: Int, at_front: Bool) -> ignorable Int {
  if at_front { @starts[group] += 1 } else { @ends[group] -= 1 }
  @relocate(if at_front { @starts[group] - 1 } else { @ends[group] }, slot)
}

// Puts a courier in a group, and returns how many others moved.
fn PlainFleet.insert(edit self, courier: Int, group: Int) -> ignorable Int {
  var distance = 0, moves = 0
  while @gap(group - distance) + @gap(group + 1 + distance) == 0 { distance += 1 }
  if @gap(group - distance) > @gap(group + 1 + distance) {
    for passed in group - distance..group {
      @starts[passed] -= 1
      @ends[passed] -= 1
      moves += @relocate(@ends[passed], @starts[passed])
    }

    @starts[group] -= 1
    @slots[@starts[group]] = courier
  } else {
    for passed in reverse group + 1..group + 1 + distance {
      moves += @relocate(@starts[passed], @ends[passed])
      @starts[passed] += 1
      @ends[passed] += 1
    }

    @slots[@ends[group]] = courier
    @ends[group] += 1
  }

  moves
}

fn PlainFleet.remove(edit self, courier: Int) -> ignorable Int {
  (group, slot) = @find(courier)
  @vacate(group, slot, at_front: @gap(group) < @gap(group + 1))
}

fn PlainFleet.move(edit self, trip: Trip) -> Int {
  (from, slot) = @find(trip.courier)
  if from == trip.to { return 0 }
  moves = @vacate(from, slot, at_front: trip.to < from) + @insert(trip.courier, trip.to)
  moves + Int(@find(trip.courier).1 != slot)
}

// Returns how many couriers had to be placed, and how many of those changed slots.
fn PlainFleet.regroup(edit self, trips: [Trip]) -> (Int, Int) {
  var sizes = List.filled_by(@starts.size, group => @members(group).size)
  for trip in trips {
    sizes[@find(trip.courier).0] -= 1
    sizes[trip.to] += 1
  }

  var after = @spread(sizes)
  var bound_for = List<Int?>.filled(@slots.size, none), is_settled = List.filled(@slots.size, false)
  for group in 0..sizes.size {
    for slot in @starts[group]..@ends[group] {
      to = trips.first_where(trip => trip.courier == @slots[slot])?.to else group
      is_settled[slot] = to == group and after.holds(group, slot)
      if not is_settled[slot] { bound_for[slot] = to }
    }
  }

  var placed = 0, moves = 0
  for first in 0..@slots.size {
    var from = first
    while bound_for[from].take() is some(group) {
      var to = after.starts[group]
      while is_settled[to] { to += 1 }
      is_settled[to] = true
      after.slots[to] = @slots[from]
      placed += 1
      moves += Int(to != from)
      from = to
    }
  }

  self = after
  (placed, moves)
}

fn PlainFleet.apply(edit self, wanted: [Trip]) -> Outcome {
  groups = Map.of(wanted, trip => (trip.courier, trip.to))
  trips = groups.map((courier, to) => Trip { courier, to }).filter(t => @find(t.courier).0 != t.to)

  var chained = copy self, estimate = 0, by_chains = 0
  for trip in trips {
    var rehearsal = copy chained
    (from, slot) = rehearsal.find(trip.courier)
    rehearsal.vacate(from, slot, at_front: trip.to < from)
    estimate += 1 + Int(not rehearsal.members(from).is_empty())
    estimate += rehearsal.insert(trip.courier, trip.to)
    by_chains += chained.move(trip)
  }

  (planned, by_regroup) = @regroup(trips)
  if estimate > max(planned, @starts.size) {
    return Outcome { method: :regroup, moves: by_regroup }
  }

  self = chained
  Outcome { method: :chains, moves: by_chains }
}

fn PlainFleet.add_all(edit self, arrivals: [Trip]) -> Outcome {
  @admit(arrivals)
  @apply(arrivals)
}

// Puts each arrival in its own group if that has room beside it, or else in the first that has.
fn PlainFleet.admit(edit self, arrivals: [Trip]) {
  var waiting_group = 0
  for arrival in arrivals {
    if @gap(arrival.to) + @gap(arrival.to + 1) > 0 {
      @insert(arrival.courier, arrival.to)
    } else {
      while @gap(waiting_group) + @gap(waiting_group + 1) == 0 { waiting_group += 1 }
      @insert(arrival.courier, waiting_group)
    }
  }
}

// The nearest group that has room beside it, of those that are fewer than 64 groups away.
fn PlainFleet.room_near(self, group: Int) -> Int? {
  for distance in 0..64 {
    if @gap(group + 1 + distance) > 0 { return group + distance }
    if @gap(group - distance) > 0 { return group - distance }
  }

  none
}

fn PlainFleet.change_shift(edit self, leavers: [Int], joins: [Trip], changes: [Trip]) -> Outcome {
  var closed_up = 0
  for courier in leavers { closed_up += @remove(courier) }
  for join in joins {
    if @room_near(join.to) is some(near) { @insert(join.courier, near) } else { @admit([join]) }
  }

  outcome = @apply(changes.filter(trip => not leavers.has(trip.courier)) + joins)
  Outcome { method: outcome.method, moves: closed_up + outcome.moves }
}

// Checks that the slices agree, and returns each courier's handle.
fn compare(fleet: Fleet<Int>, plain: PlainFleet) -> Map<Int, Handle> {
  var handles = Map<Int, Handle>()
  for number in 0..plain.starts.size {
    members = fleet.members(group_at(fleet, number))
    expect members.map(courier => courier.record) == plain.members(number)
    for courier in members {
      expect fleet.get(courier.handle) == courier.record
      expect fleet.group_of(courier.handle) == group_at(fleet, number)
      handles[courier.record] = courier.handle
    }
  }

  handles
}

// Half of these are in the first or the last tenth of the groups, which drains the reserves there.
fn busy_group(edit rng: Rng, count: Int, round: Int) -> Int {
  number = rng.below(if rng.below(2) == 0 { count } else { count.ceil_div(10) })
  if round / 30 % 2 == 0 { number } else { count - 1 - number }
}

// The fleet has to be new or emptied, here and below. The plain version always starts out new.
fn expect_same_run(edit fleet: Fleet<Int>, setup: Setup, seed: Int, rounds: Int) {
  (count, capacity) = (2 * setup.zones, setup.capacity)
  var rng = random.new(seed), hired = 0
  var plain = PlainFleet.new(count, capacity + count * setup.reserve)
  for round in 0..=rounds {
    handles = compare(fleet, plain)
    couriers = handles.keys()
    step = if couriers.is_empty() { 0 } else { rng.below(12) }
    trips = List.filled_by(if step == 3 { 1 << rng.below(7) } else { 1 }, _ => {
      Trip { courier: rng.choice(couriers) else -1, to: busy_group(edit rng, count, round) }
    })

    match step {
      0 => {
        crowd = List.filled_by(capacity - fleet.size, at => {
          Trip { courier: hired + at, to: busy_group(edit rng, count, round) }
        })

        arrivals =
          crowd.map(trip => Arrival { record: trip.courier, group: group_at(fleet, trip.to) })
        expect fleet.add_all(arrivals) == plain.add_all(crowd)
        hired += crowd.size
      }
      1 | 2 => {
        expect fleet.remove(handles[trips[0].courier]) == trips[0].courier
        plain.remove(trips[0].courier)
      }
      3 => {
        changes =
          trips.map(trip => Change { courier: handles[trip.courier], to: group_at(fleet, trip.to) })
        expect fleet.apply(changes) == plain.apply(trips)
      }
      4 if fleet.size < capacity => {
        _ = fleet.add(hired, group_at(fleet, trips[0].to))
        plain.insert(hired, trips[0].to)
        hired += 1
      }
      5 if round % 4 == 0 => expect fleet.restore_reserves() == plain.regroup([]).1
      else => {
        expect fleet.move(handles[trips[0].courier], group_at(fleet, trips[0].to))
          == plain.move(trips[0])
      }
    }
  }

  _ = compare(fleet, plain)
}

// Makes shift changes of all sizes. Some of them lack one kind of step, or two.
fn expect_same_shifts(edit fleet: Fleet<Int>, setup: Setup, seed: Int, rounds: Int) {
  (count, capacity) = (2 * setup.zones, setup.capacity)
  var rng = random.new(seed), hired = 0, answers = List<Answer<Int>>.filled(256, :nothing)
  var plain = PlainFleet.new(count, capacity + count * setup.reserve)
  for round in 0..rounds {
    handles = compare(fleet, plain)
    kinds = List.filled_by(4, _ => rng.below(3))
    var staying = handles.keys(), steps = List<Step<Int>>()
    var leavers = List<Int>(), joins = List<Trip>(), changes = List<Trip>()
    for _ in 0..1 << rng.below(9) {
      (kind, to) = (kinds[rng.below(4)], busy_group(edit rng, count, round))
      if kind == 0 and staying.size + joins.size < capacity {
        steps.push(:join(hired, group_at(fleet, to)))
        joins.push(Trip { courier: hired, to })
        hired += 1
      } else if kind == 1 and not staying.is_empty() and leavers.size <= capacity / 4 {
        courier = staying.swap_remove(rng.below(staying.size))
        steps.push(:leave(handles[courier]))
        leavers.push(courier)
      } else if kind == 2 and rng.choice(staying) is some(courier) {
        steps.push(:change(handles[courier], group_at(fleet, to)))
        changes.push(Trip { courier, to })
      }
    }

    expect fleet.change_shift(steps, edit answers) == plain.change_shift(leavers, joins, changes)
  }

  _ = compare(fleet, plain)
}

type Zones = Int where 1 <= it <= 5
type Capacity = Int where 0 <= it <= 20
type Reserve = Int where 0 <= it <= 2

test "a small fleet makes the plain version's moves" (
  seed: u16,
  zones: Zones,
  capacity: Capacity,
  reserve: Reserve,
) {
  setup = Setup { zones, statuses: 2, capacity, reserve }
  var fleet = Fleet<Int>.new(setup, -1)
  expect_same_run(edit fleet, setup, seed, rounds: 20)
}

test "a fleet with long chains makes the plain version's moves" {
  set_time_limit(120s)
  setup = Setup { zones: each(32, 100), statuses: 2, capacity: 300, reserve: each(0, 1) }
  var fleet = Fleet<Int>.new(setup, -1)
  expect_same_run(edit fleet, setup, seed: 1, rounds: 100)
}

test "a small fleet's shift changes make the plain version's moves" (
  seed: u16,
  zones: Zones,
  capacity: Capacity,
  reserve: Reserve,
) {
  setup = Setup { zones, statuses: 2, capacity, reserve }
  var fleet = Fleet<Int>.new(setup, -1)
  expect_same_shifts(edit fleet, setup, seed, rounds: 10)
}

test "shift changes with long chains make the plain version's moves" {
  set_time_limit(120s)
  setup = Setup { zones: each(32, 100), statuses: 2, capacity: 300, reserve: each(0, 1) }
  var fleet = Fleet<Int>.new(setup, -1)
  expect_same_shifts(edit fleet, setup, seed: 1, rounds: 60)
}

test "a fleet whose groups are mostly empty makes the plain version's moves" {
  set_time_limit(120s)
  setup = Setup { zones: 300, statuses: 2, capacity: each(3, 40), reserve: 0 }
  var fleet = Fleet<Int>.new(setup, -1)
  expect_same_run(edit fleet, setup, seed: 1, rounds: 100)
  fleet.clear()
  expect_same_shifts(edit fleet, setup, seed: 1, rounds: 30)
}

// Each of the two kinds of day follows each kind once.
fn expect_same_days(setup: Setup, seed: Int, rounds: Int) {
  var fleet = Fleet<Int>.new(setup, -1)
  for day, has_shifts in [false, false, true, true, false] {
    if has_shifts {
      expect_same_shifts(edit fleet, setup, seed + day, rounds)
    } else {
      expect_same_run(edit fleet, setup, seed + day, rounds)
    }

    fleet.clear()
  }
}

test "a small fleet that's been emptied makes the moves of a new plain version" (
  seed: u16,
  zones: Zones,
  capacity: Capacity,
  reserve: Reserve,
) {
  expect_same_days(Setup { zones, statuses: 2, capacity, reserve }, seed, rounds: 6)
}

test "a fleet that's been emptied after long chains makes the moves of a new plain version" {
  set_time_limit(120s)
  setup = Setup { zones: each(32, 100), statuses: 2, capacity: 300, reserve: each(0, 1) }
  expect_same_days(setup, seed: 1, rounds: 15)
}
