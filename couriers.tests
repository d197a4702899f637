import random

import ./test/helpers/fleets { couriers_of, group, group_at, new_fleet, sorted_records_in }

fn size_of_new(zones: Int, statuses: Int, capacity: Int, reserve: Int) -> Int {
  new_fleet(zones, statuses, capacity, reserve).size
}

test "a setup that's out of range is refused" {
  huge = Int.max_value()
  expect size_of_new(1, 1, 0, 0) == 0
  expect size_of_new(0, 1, 1, 1) fails :no_groups
  expect size_of_new(1, 0, 1, 1) fails :no_groups
  expect size_of_new(-1, -1, 1, 1) fails :no_groups
  expect size_of_new(1, 1, -1, 1) fails :negative_size
  expect size_of_new(1, 1, 1, -1) fails :negative_size
  expect size_of_new(1 << 16, 1 << 16, 0, 0) fails :too_large
  expect size_of_new(1, 1, (1 << 32) - 1, 1) fails :too_large
  expect size_of_new(huge, huge, 0, 0) fails :too_large
  expect size_of_new(2, 2, huge, huge) fails :too_large
}

test "a setup that names no reserve has one of 4" {
  expect Setup { zones: 1, statuses: 1, capacity: 1 }.reserve == 4
}

test "a slice has its group's couriers, with their handles" {
  var fleet = new_fleet(zones: 3, statuses: 2, capacity: 4, reserve: 0)
  ann = fleet.add(10, group(1, 0))
  bo = fleet.add(20, group(1, 1))
  _ = fleet.add(30, group(1, 0))
  expect sorted_records_in(fleet, 1, 0) == [10, 30] and sorted_records_in(fleet, 0, 1) == []
  expect fleet.members(group(1, 1))[0].handle == bo
  expect fleet.get(ann) == 10 and fleet.group_of(bo) == group(1, 1) and fleet.size == 3
}

test "a record that's edited through its handle changes in its slice" {
  var fleet = new_fleet(zones: 3, statuses: 2, capacity: 1, reserve: 0)
  ann = fleet.add(10, group(2, 1))
  if edit fleet.get(ann) is some(record) { record += 1 }
  expect sorted_records_in(fleet, 2, 1) == [11]
}

test "any one group can hold the whole capacity, and no more" {
  var fleet = new_fleet(zones: 3, statuses: 2, capacity: 20, reserve: each(0, 3))
  home = group(each(0..3), each(0..2))
  for record in 0..20 { _ = fleet.add(record, home) }
  expect fleet.add(20, home) fails :full
  expect sorted_records_in(fleet, home.zone, home.status) == List.filled_by(20, i => i)
}

test "a removed courier's handle doesn't find the courier who replaces it" {
  var fleet = new_fleet(zones: 3, statuses: 2, capacity: 1, reserve: 0)
  ann = fleet.add(10, group(0, 0))
  expect fleet.remove(ann) == 10
  bo = fleet.add(20, group(0, 0))
  expect fleet.get(ann) is none and fleet.group_of(ann) is none
  expect fleet.remove(ann) is none
  expect fleet.get(bo) == 20 and fleet.size == 1
  expect fleet.has(bo) and not fleet.has(ann)
}

test "a zone or a status that's out of range is refused" {
  var fleet = new_fleet(zones: 3, statuses: 2, capacity: 1, reserve: 0)
  bad = each(group(3, 0), group(0, 2), group(-1, 0), group(1, -1), group(1 << 32, 0))
  expect fleet.add(10, bad) fails :no_such_group
  expect fleet.members(bad) fails :no_such_group
  expect fleet.count(bad) fails :no_such_group
  expect fleet.size == 0
}

// Each of the six groups gets ten couriers, and the records count up from 0.
fn even_fleet(reserve: Int) -> (Fleet<Int>, List<Handle>) {
  var fleet = new_fleet(zones: 3, statuses: 2, capacity: 60, reserve: reserve)
  var handles = List<Handle>()
  for record in 0..60 { handles.push(fleet.add(record, group_at(fleet, record % 6))) }

  (fleet, handles)
}

fn middle_of(fleet: Fleet<Int>, zone: Int, status: Int) -> Handle {
  fleet.members(group(zone, status))[5].handle
}

test "with no reserve, a change moves one record at each boundary, and the courier" {
  var fleet = even_fleet(reserve: 0).0
  expect fleet.move(middle_of(fleet, 0, 0), group(2, 1)) == 5 + 1
  expect fleet.move(middle_of(fleet, 2, 0), group(0, 1)) == 3 + 1
  expect fleet.move(middle_of(fleet, 1, 0), group(1, 1)) == 1 + 1
  expect fleet.move(middle_of(fleet, 1, 0), group(1, 0)) == 0
}

test "a reserve cuts the chain short" {
  var fleet = even_fleet(reserve: 2).0
  expect fleet.move(middle_of(fleet, 0, 0), group(2, 1)) == 2
}

test "a move that's refused changes nothing" {
  var fleet = new_fleet(zones: 3, statuses: 2, capacity: 2, reserve: 0)
  ann = fleet.add(10, group(0, 0))
  bo = fleet.add(20, group(0, 0))
  _ = fleet.remove(bo)
  before = copy fleet
  expect fleet.move(ann, group(3, 0)) fails :no_such_group
  expect fleet.move(bo, group(1, 0)) fails :no_such_courier
  expect fleet == before
}

fn slots_of(fleet: Fleet<Int>, handles: [Handle]) -> List<u32> {
  handles.map(handle => fleet.store.find(handle) else panic("nobody was removed"))
}

fn moved_between(before: [u32], after: [u32]) -> Int {
  var moved = 0
  for at, slot in before { moved += Int(slot != after[at]) }
  moved
}

type Who = Int where 0 <= it < 60
type Number = Int where 0 <= it < 6

test "a move reports just the records that changed slots" (
  moves: List<(Who, Number)>,
  spare: Bool,
) {
  (start, handles) = even_fleet(reserve: Int(spare))
  var fleet = copy start
  for (who, number) in moves {
    before = slots_of(fleet, handles)
    reported = fleet.move(handles[who], group_at(fleet, number))
    expect reported == moved_between(before, slots_of(fleet, handles))
  }
}

test "restoring the reserves makes a long chain short again" {
  var fleet = even_fleet(reserve: 2).0
  for _ in 0..8 {
    fleet.move(fleet.members(group(0, 0))[0].handle, group(2, 1))
  }

  for _ in 0..4 {
    fleet.move(fleet.members(group(0, 1))[0].handle, group(2, 1))
  }

  var drained = copy fleet
  expect drained.move(drained.members(group(0, 1))[2].handle, group(2, 1)) == 5

  handles = fleet.members(group(2, 1)).map(courier => courier.handle)
  records = handles.map(handle => fleet.get(handle) else panic("it's in the slice"))
  expect fleet.restore_reserves() > 0
  expect fleet.restore_reserves() == 0
  for at, handle in handles { expect fleet.get(handle) == records[at] }
  expect fleet.move(fleet.members(group(0, 1))[2].handle, group(2, 1)) == 2
}

fn change(courier: Handle, zone: Int, status: Int) -> Change {
  Change { courier, to: group(zone, status) }
}

test "a courier's last change in a batch is the one that counts" {
  var fleet = new_fleet(zones: 3, statuses: 2, capacity: 2, reserve: 0)
  ann = fleet.add(10, group(0, 0))
  bo = fleet.add(20, group(0, 0))
  fleet.apply([change(ann, 1, 0), change(bo, 2, 1), change(ann, 1, 1), change(bo, 0, 0)])
  expect sorted_records_in(fleet, 1, 1) == [10] and sorted_records_in(fleet, 0, 0) == [20]
}

test "a batch that ends where it began moves nothing, even if it's longer than the capacity" {
  var fleet = new_fleet(zones: 3, statuses: 2, capacity: 1, reserve: 0)
  ann = fleet.add(10, group(0, 0))
  expect fleet.apply([]).moves == 0
  expect fleet.apply([change(ann, 1, 0), change(ann, 2, 1), change(ann, 0, 0)]).moves == 0
}

test "a batch with a bad change makes none of them, then or later" {
  (start, handles) = even_fleet(reserve: 1)
  var fleet = copy start
  _ = fleet.remove(handles[7])
  before = copy fleet
  good = change(handles[0], 2, 1)
  expect fleet.apply([good, change(handles[7], 0, 0), change(handles[1], 9, 0)]) fails BadChange {
    position: 1,
    reason: :no_such_courier,
  }

  expect fleet.apply([good, good, change(handles[1], 0, 2)]) fails BadChange {
    position: 2,
    reason: :no_such_group,
  }

  fleet.apply([])
  expect fleet.layout == before.layout and fleet.store.slots == before.store.slots
  expect handles.all(handle => fleet.group_of(handle) == before.group_of(handle))
}

test "a small batch is chained, and a large one is regrouped" {
  (start, handles) = even_fleet(reserve: 1)
  var fleet = copy start
  small = [change(middle_of(fleet, 1, 0), 1, 1)]
  expect fleet.apply(small) == Outcome { method: :chains, moves: 2 }

  large = handles.map(handle => change(handle, 2, 1))
  expect fleet.apply(large).method == :regroup
  expect sorted_records_in(fleet, 2, 1) == List.filled_by(60, i => i)
}

test "a large batch is still chained if a regroup would shift most of the fleet" {
  // Everyone is packed at the back of a roomy array, and a regroup would spread them out.
  var fleet = new_fleet(zones: 3, statuses: 2, capacity: 300, reserve: 0), handles = List<Handle>()
  for record in 0..300 { handles.push(fleet.add(record, group(2, record % 2))) }
  for handle in handles[100..] { _ = fleet.remove(handle) }
  expect fleet.apply(List.filled_by(10, i => change(handles[2 * i], 2, 1))).method == :chains
}

// Makes a batch in both ways, on copies, and checks the estimates and the choice against what each
// way really took. Returns the way that was chosen.
fn expect_sound_choice(edit fleet: Fleet<Int>, handles: [Handle], changes: [Change]) -> Method {
  var chained = copy fleet
  stage(changes, fleet.statuses, edit chained.batch, fleet.layout, edit chained.store)
  var regrouped = copy chained, rehearsed = copy chained.batch
  (transfers, staged) = (copy chained.batch, copy chained.store)
  by_chains = transfers.run_chains(edit chained.layout, edit chained.store)
  planned = regrouped.regrouper.plan(fleet.layout, transfers, staged)
  by_regroup = regrouped.regrouper.run(transfers, edit regrouped.layout, edit regrouped.store)
  expect by_regroup == moved_between(slots_of(fleet, handles), slots_of(regrouped, handles))
  expect by_regroup <= planned <= min(by_regroup + transfers.size, fleet.size)

  var estimate = 0
  while rehearsed.chains_exceed(fleet.layout, staged, estimate) { estimate += 1 }
  expect by_chains <= estimate <= by_chains + 2 * transfers.size

  outcome = fleet.apply(changes)
  if planned < estimate and estimate > Int(fleet.zones) * fleet.statuses {
    expect outcome == Outcome { method: :regroup, moves: by_regroup }
  } else {
    expect outcome == Outcome { method: :chains, moves: by_chains }
  }

  outcome.method
}

test "a batch is regrouped only when that's estimated to take fewer moves" {
  (start, handles) = even_fleet(reserve: each(0, 2, 20))
  var fleet = copy start, rng = random.new(7), methods = List<Method>()
  for _ in 0..100 {
    zones = 1 + rng.below(3)
    changes = List.filled_by(1 << rng.below(7), _ => {
      change(handles[rng.below(60)], rng.below(zones), rng.below(2))
    })

    methods.push(expect_sound_choice(edit fleet, handles, changes))
  }

  expect methods.has(:chains) and methods.has(:regroup)
}

test "a regroup goes by the estimate, even where chains would take no moves" {
  var fleet = new_fleet(zones: 3, statuses: 1, capacity: 1000, reserve: 0)
  for record in 0..800 { _ = fleet.add(record, group(record / 400, 0)) }
  changes = fleet.members(group(0, 0)).reversed().map(courier => change(courier.handle, 1, 0))
  var one_by_one = copy fleet
  expect fleet.apply(changes) == Outcome { method: :regroup, moves: 400 }
  for each in changes { expect one_by_one.move(each.courier, each.to) == 0 }

  everyone = List.filled_by(800, record => record)
  expect sorted_records_in(fleet, 1, 0) == everyone
  expect sorted_records_in(one_by_one, 1, 0) == everyone
}

test "a fleet can have more than 2^16 groups" {
  var fleet = new_fleet(zones: 33_000, statuses: 2, capacity: 2, reserve: 0)
  ann = fleet.add(10, group(32_999, 1))
  bo = fleet.add(20, group(0, 1))
  fleet.apply([change(ann, 0, 0), change(bo, 32_768, 1)])
  expect fleet.group_of(ann) == group(0, 0) and fleet.group_of(bo) == group(32_768, 1)
  expect sorted_records_in(fleet, 0, 0) == [10] and sorted_records_in(fleet, 32_768, 1) == [20]
}

test "failures explain themselves" {
  bad = BadChange { position: 3, reason: :no_such_courier }
  expect "{bad}" == "change 3 of the batch was refused: the courier isn't in the fleet"
  expect "{SetupError.no_groups}" == "a fleet needs at least one zone and one status"
  expect "{SetupError.negative_size}" == "a fleet's capacity and reserve can't be negative"
  expect "{SetupError.too_large}"
    == "a fleet needs fewer than 2^32 groups, and fewer than 2^32 slots"
  expect "{Refusal.full}" == "the fleet is at its capacity"
  expect "{Refusal.no_such_group}" == "the fleet has no such zone or status"
}

test "a crowd that arrives in one group is regrouped into it" {
  var fleet = new_fleet(zones: 3, statuses: 2, capacity: 100, reserve: each(0, 2))
  home = group(each(0..3), each(0..2))
  outcome = fleet.add_all(List.filled_by(100, record => Arrival { record, group: home }))
  expect outcome.method == :regroup and outcome.moves <= 100
  expect sorted_records_in(fleet, home.zone, home.status) == List.filled_by(100, i => i)
}

test "if one arrival is refused, none is added" {
  var fleet = new_fleet(zones: 3, statuses: 2, capacity: 2, reserve: 0)
  before = copy fleet
  good = Arrival { record: 10, group: group(0, 0) }
  bad = Arrival { record: 20, group: group(0, 2) }
  expect fleet.add_all([good, bad]) fails BadChange { position: 1, reason: :no_such_group }
  expect fleet.add_all([good, good, good]) fails BadChange { position: 2, reason: :full }
  expect fleet == before
}

test "of too many arrivals with a bad one, `add_all` blames the first and a mixed batch the bad one" {
  var fleet = new_fleet(zones: 2, statuses: 2, capacity: 2)
  good = Arrival { record: 10, group: group(0, 0) }
  bad = Arrival { record: 20, group: group(2, 0) }
  expect fleet.add_all([good, good, bad]) fails BadChange { position: 2, reason: :no_such_group }
  expect fleet.add_all([good, good, good, bad]) fails BadChange { position: 2, reason: :full }

  joins = [good, good, good, bad].map(arrival => Step<Int>.join(arrival.record, arrival.group))
  var answers = List<Answer<Int>>.filled(4, :nothing)
  expect fleet.change_shift(joins, edit answers) fails BadChange {
    position: 3,
    reason: :no_such_group,
  }

  expect fleet.size == 0 and couriers_of(fleet).is_empty()
}

test "a missing group is the reason given, even if the fleet is full or the courier has left" {
  var fleet = new_fleet(zones: 2, statuses: 2, capacity: 2)
  ann = fleet.add(10, group(0, 0))
  bo = fleet.add(20, group(1, 1))
  expect fleet.add(30, group(2, 0)) fails :no_such_group
  expect fleet.add_all([]) == Outcome { method: :chains, moves: 0 }

  expect fleet.remove(ann) == 10
  expect fleet.move(ann, group(2, 0)) fails :no_such_group
  expect fleet.move(ann, group(1, 0)) fails :no_such_courier
  expect fleet.apply([change(bo, 0, 1), change(ann, 2, 0)]) fails BadChange {
    position: 1,
    reason: :no_such_group,
  }

  expect fleet.group_of(bo) == group(1, 1)
}

test "a copy is a fleet of its own" {
  var fleet = new_fleet(zones: 2, statuses: 2, capacity: 2)
  ann = fleet.add(10, group(0, 0))
  bo = fleet.add(20, group(1, 1))

  var other = copy fleet
  if edit other.get(ann) is some(record) { record = 11 }
  other.move(ann, group(1, 0))
  expect other.get(ann) == 11 and other.group_of(ann) == group(1, 0)
  expect other.remove(bo) == 20
  expect other.clear() == 1

  expect fleet.size == 2
  expect fleet.get(ann) == 10 and fleet.group_of(ann) == group(0, 0)
  expect fleet.get(bo) == 20 and fleet.group_of(bo) == group(1, 1)
}

test "a fleet can have just one group" {
  var fleet = new_fleet(zones: 1, statuses: 1, capacity: 3, reserve: 0)
  handles = [1, 2, 3].map(record => fleet.add(record, group(0, 0)))
  expect fleet.add(4, group(0, 0)) fails :full
  expect fleet.move(handles[1], group(0, 0)) == 0
  changes = handles.map(handle => change(handle, 0, 0))
  expect fleet.apply(changes) == Outcome { method: :chains, moves: 0 }
  expect fleet.restore_reserves() == 0

  expect fleet.remove(handles[1]) == 2
  _ = fleet.add(4, group(0, 0))
  expect sorted_records_in(fleet, 0, 0) == [1, 3, 4]
}

test "a leaver whose id is retired makes no room for a joiner" {
  var fleet = new_fleet(zones: 3, statuses: 2, capacity: 2, reserve: 0)
  var answers = List<Answer<Int>>.filled(4, :nothing)
  directory.wear_out(edit fleet.store.directory, 0)
  ann = fleet.add(10, group(0, 0))
  bo = fleet.add(20, group(0, 0))
  before = copy fleet
  join: Step<Int> = :join(30, group(1, 0))
  expect fleet.change_shift([:leave(ann), join], edit answers) fails BadChange {
    position: 1,
    reason: :full,
  }

  expect fleet.change_shift([join, join, :leave(ann), :leave(bo)], edit answers) fails BadChange {
    position: 1,
    reason: :full,
  }

  expect fleet == before
  fleet.change_shift([:change(ann, group(2, 1)), join, :leave(ann), :leave(bo)], edit answers)
  expect sorted_records_in(fleet, 1, 0) == [30] and fleet.size == 1 and not fleet.has(ann)
  expect fleet.add(40, group(0, 0)) fails :full
}

test "a mixed batch of changes alone does just what `apply` does" (
  picks: List<(Who, Number)>,
  spare: Bool,
) {
  (start, handles) = even_fleet(reserve: Int(spare))
  changes = picks.map(((who, number)) => change(handles[who], number / 2, number % 2))
  steps = changes.map(each => Step<Int>.change(each.courier, each.to))
  var mixed = copy start, plain = copy start
  var answers = List<Answer<Int>>.filled(steps.size, :nothing)
  expect mixed.change_shift(steps, edit answers) == plain.apply(changes)
  expect mixed == plain
}

test "emptying doesn't bring back a retired id, and retires one whose last courier it takes out" {
  var fleet = new_fleet(zones: 3, statuses: 2, capacity: 2, reserve: 0)
  oldest = fleet.add(10, group(0, 0))
  fleet.clear()
  directory.wear_out(edit fleet.store.directory, id_of(oldest))
  last = fleet.add(20, group(0, 0))
  if each(false, true) { _ = fleet.remove(last) }
  fleet.clear()

  newcomer = fleet.add(30, group(0, 0))
  expect fleet.get(newcomer) == 30 and not fleet.has(oldest) and not fleet.has(last)
  expect fleet.add(40, group(0, 0)) fails :full
}

test "emptying doesn't wear out the ids that aren't in use" {
  var fleet = new_fleet(zones: 3, statuses: 2, capacity: each(0, 1, 100), reserve: each(0, 3))
  before = copy fleet
  fleet.clear()
  expect fleet == before
}
