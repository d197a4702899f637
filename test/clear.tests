// Examples of emptying a fleet, using only what a caller can see.
import couriers { Answer, Arrival, Outcome, Step }

import ./helpers/fleets { group, new_fleet, records_in }

test "emptying takes everyone out, and says how many that was" {
  var fleet = new_fleet(zones: 2, statuses: 2, capacity: 3)
  _ = fleet.add(10, group(0, 0))
  _ = fleet.add(20, group(1, 1))
  expect fleet.clear() == 2

  home = group(each(0..2), each(0..2))
  expect fleet.size == 0 and fleet.members(home).is_empty() and fleet.count(home) == 0
  expect fleet.clear() == 0
}

test "an emptied fleet has the capacity and the groups that were set up" {
  var fleet = new_fleet(zones: 2, statuses: 2, capacity: 3)
  yesterday = [10, 20, 25].map(record => fleet.add(record, group(1, 0)))
  _ = fleet.remove(yesterday[1])
  expect fleet.clear() == 2

  today = [30, 40, 50].map(record => (record, fleet.add(record, group(0, 1))))
  for (record, handle) in today {
    expect fleet.get(handle) == record and fleet.group_of(handle) == group(0, 1)
  }

  expect fleet.add(60, group(0, 1)) fails :full
  expect fleet.add(60, group(2, 0)) fails :no_such_group
}

test "an earlier day's handle finds nobody, even when its id and its slot are used again" {
  var fleet = new_fleet(zones: 2, statuses: 2, capacity: 1)
  ann = fleet.add(10, group(0, 0))
  if each(false, true) { _ = fleet.remove(ann) }
  for day in 1..=3 {
    fleet.clear()
    expect not fleet.has(ann)

    bo = fleet.add(day, group(0, 0))
    expect fleet.get(ann) is none and fleet.group_of(ann) is none
    expect fleet.move(ann, group(1, 1)) fails :no_such_courier
    expect fleet.remove(ann) is none
    expect bo != ann and fleet.get(bo) == day
  }
}

test "a fleet with no capacity can be emptied" {
  var fleet = new_fleet(zones: 2, statuses: 2, capacity: 0)
  expect fleet.clear() == 0
  expect fleet.add(10, group(0, 0)) fails :full
}

test "an emptied fleet takes a mixed batch" {
  var fleet = new_fleet(zones: 2, statuses: 2, capacity: 3)
  var answers = List<Answer<Int>>.filled(3, :nothing)
  _ = fleet.add(10, group(1, 1))
  expect fleet.clear() == 1

  cy = fleet.add(30, group(0, 0))
  steps: [Step<Int>; 3] = [:join(40, group(1, 0)), :change(cy, group(0, 1)), :leave(cy)]
  expect fleet.change_shift(steps, edit answers) == Outcome { method: :chains, moves: 0 }
  expect answers[2] == :left(30) and fleet.size == 1 and records_in(fleet, 1, 0) == [40]
  expect fleet.clear() == 1
}

test "emptying puts the reserves back, even if everyone has left already" {
  var fleet = new_fleet(zones: 4, statuses: 1, capacity: 8, reserve: 0)
  handles = List.filled_by(8, record => fleet.add(record, group(3, 0)))
  for handle in handles { _ = fleet.remove(handle) }
  expect fleet.clear() == 0

  load = List.filled_by(8, at => Arrival { record: at + 1, group: group(at / 2, 0) })
  expect fleet.add_all(load) == Outcome { method: :chains, moves: 2 }

  first = fleet.members(group(0, 0)).first_where(courier => courier.record == 1)?.handle
  expect fleet.move(first else panic("1 was loaded into zone 0"), group(3, 0)) == 3
  expect List.filled_by(4, zone => records_in(fleet, zone, 0)) == [[2], [3, 4], [6, 5], [1, 7, 8]]
}
