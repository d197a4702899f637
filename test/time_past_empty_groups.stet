// Makes batches whose couriers pass up to a million empty groups. Each has to take 3 s at most, and
// leave everyone in the right slice.
import couriers { Answer, Arrival, Change, Fleet, Group }

import ./helpers/depot_shift { Depots }
import ./helpers/fleets { check_homes, handles_by_record, new_fleet }

const statuses = 4
const capacity = 1_000_000
const time_limit = 3s

const first = Group { zone: 0, status: 0 }
const middle = Group { zone: 125_000, status: 0 }
const last = Group { zone: 249_999, status: 3 }

// The homes of this many couriers in a row, as `check_homes` takes them.
fn crowd(size: Size, home: Group?) -> List<Group?> { List.filled(size, home) }

fn arrivals(from: Int, end: Int, group: Group) -> List<Arrival<Int>> {
  List.filled_by(end - from, at => Arrival { record: from + at, group })
}

fn within_limit<E>(title: Str, run: fn() -> couriers.Outcome fails E) fails E {
  start = Clock.monotonic()
  _ = run()
  time = Clock.monotonic() - start
  Log.line("{title} took {time}")
  if time > time_limit { panic("a batch is slow") }
}

fn load(edit fleet: Fleet<Int>, batch: [Arrival<Int>]) {
  within_limit("loading {batch.size}", () => fleet.add_all(batch))
}

fn load_half_at_far_depot() {
  var fleet = new_fleet(250_000, statuses, capacity, reserve: 4)
  load(edit fleet, arrivals(0, 500_000, last))
  check_homes(fleet, crowd(500_000, last))
}

fn load_then_send_far() {
  var fleet = new_fleet(250_000, statuses, capacity, reserve: 0)
  load(edit fleet, arrivals(0, capacity, first))
  var homes = crowd(capacity, first)
  check_homes(fleet, homes)
  if not is_full(edit fleet) { panic("a full fleet took one more") }

  before = copy fleet.members(first)
  changes = before[..40_000].map(courier => Change { courier: courier.handle, to: last })
  within_limit("sending 40,000", () => fleet.apply(changes))
  for courier in before[..40_000] { homes[courier.record] = last }
  check_homes(fleet, homes)
  if before.any(courier => fleet.get(courier.handle) != courier.record) {
    panic("a handle has lost its record")
  }
}

fn is_full(edit fleet: Fleet<Int>) -> Bool {
  _ = fleet.add(-1, first) catch reason { return reason is :full }
  false
}

// The vacancies come one at a time, and go to and fro.
fn relay_between_depots() {
  var fleet = new_fleet(250_000, statuses, capacity, reserve: 0)
  load(edit fleet, arrivals(0, 500_000, first) + arrivals(500_000, capacity, last))
  check_homes(fleet, crowd(500_000, first) + crowd(500_000, last))
  handles = handles_by_record(fleet)

  var changes = List<Change>()
  for n in 0..20_000 {
    changes.push(Change { courier: handles[n], to: last })
    changes.push(Change { courier: handles[500_000 + n], to: middle })
  }

  within_limit("relaying 40,000", () => fleet.apply(changes))
  from_first = crowd(20_000, last) + crowd(480_000, first)
  from_last = crowd(20_000, middle) + crowd(480_000, last)
  check_homes(fleet, from_first + from_last)
}

fn change_shift_at_depots(zones: Int, reserve: Int) {
  var fleet = new_fleet(zones, statuses, capacity, reserve)
  depots = Depots.of(fleet)
  load(edit fleet, depots.arrivals())
  before = copy fleet

  steps = depots.steps(fleet)
  var answers = List<Answer<Int>>.filled(steps.size, :nothing)
  within_limit("a shift change in {zones} zones", () => fleet.change_shift(steps, edit answers))

  for at, leaver in before.members(depots.gate) {
    if answers[at] != :left(leaver.record) { panic("a leave gave the wrong record") }
  }

  for at, joiner in fleet.members(depots.gate).sorted_by(courier => courier.record) {
    if answers[900_000 + at] != :joined(joiner.handle) or before.has(joiner.handle) {
      panic("a join gave the wrong handle")
    }
  }

  check_homes(
    fleet,
    crowd(400_000, depots.garage) + crowd(500_000, none) + crowd(500_000, depots.gate),
  )
}

fn main() {
  for (zones, reserve) in depot_shift.setups { change_shift_at_depots(zones, reserve) }
  load_half_at_far_depot()
  load_then_send_far()
  relay_between_depots()
}
