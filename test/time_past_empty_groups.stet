// Makes batches whose couriers pass up to a million empty groups. Each has to take 3 s at most, and
// leave everyone in the right slice.
import couriers { Answer, Arrival, Change, Fleet, Group, Handle, Setup, Step }

const capacity = 1_000_000
const time_limit = 3s

const first = Group { zone: 0, status: 0 }
const middle = Group { zone: 125_000, status: 0 }
const last = Group { zone: 249_999, status: 3 }

fn new_fleet(zones: Int, reserve: Int) -> Fleet<Int> {
  Fleet<Int>.new(Setup { zones, statuses: 4, capacity, reserve }, -1)
}

fn records(from: Int, end: Int) -> List<Int> { List.filled_by(end - from, at => from + at) }

fn arrivals(from: Int, end: Int, group: Group) -> List<Arrival<Int>> {
  records(from, end).map(record => Arrival { record, group })
}

fn within_limit<E>(title: Str, run: fn() -> couriers.Outcome fails E) fails E {
  start = Clock.monotonic()
  _ = run()
  time = Clock.monotonic() - start
  Log.line("{title} took {time}")
  if time > time_limit { panic("a batch is slow") }
}

fn load(edit fleet: Fleet<Int>, crowd: [Arrival<Int>]) {
  within_limit("loading {crowd.size}", () => fleet.add_all(crowd))
}

// Checks that a group has just these records, and returns their handles in the same order.
fn checked_handles(fleet: Fleet<Int>, group: Group, wanted: [Int]) -> List<Handle> {
  members = fleet.members(group).sorted_by(courier => courier.record)
  if members.map(courier => courier.record) != wanted { panic("a slice has the wrong records") }
  if members.any(courier => fleet.get(courier.handle) != courier.record) {
    panic("a handle finds the wrong record")
  }

  members.map(courier => courier.handle)
}

fn load_half_at_far_depot() {
  var fleet = new_fleet(zones: 250_000, reserve: 4)
  load(edit fleet, arrivals(0, 500_000, last))
  _ = checked_handles(fleet, last, records(0, 500_000))
  if fleet.size != 500_000 { panic("the fleet has the wrong size") }
}

fn load_then_send_far() {
  var fleet = new_fleet(zones: 250_000, reserve: 0)
  load(edit fleet, arrivals(0, capacity, first))
  _ = checked_handles(fleet, first, records(0, capacity))
  if not is_full(edit fleet) { panic("a full fleet took one more") }

  before = copy fleet.members(first)
  changes = before[..40_000].map(courier => Change { courier: courier.handle, to: last })
  within_limit("sending 40,000", () => fleet.apply(changes))
  _ = checked_handles(fleet, last, before[..40_000].map(courier => courier.record).sorted())
  _ = checked_handles(fleet, first, before[40_000..].map(courier => courier.record).sorted())
  if before.any(courier => fleet.get(courier.handle) != courier.record) {
    panic("a handle has lost its record")
  }
}

fn is_full(edit fleet: Fleet<Int>) -> Bool {
  _ = fleet.add(-1, first) catch reason { return reason is :full }
  false
}

// The vacancies come one at a time, and go to and fro.
fn relay_between_depots() {
  var fleet = new_fleet(zones: 250_000, reserve: 0)
  load(edit fleet, arrivals(0, 500_000, first) + arrivals(500_000, capacity, last))
  near = checked_handles(fleet, first, records(0, 500_000))
  far = checked_handles(fleet, last, records(500_000, capacity))

  var changes = List<Change>()
  for n in 0..20_000 {
    changes.push(Change { courier: near[n], to: last })
    changes.push(Change { courier: far[n], to: middle })
  }

  within_limit("relaying 40,000", () => fleet.apply(changes))
  _ = checked_handles(fleet, first, records(20_000, 500_000))
  _ = checked_handles(fleet, middle, records(500_000, 520_000))
  _ = checked_handles(fleet, last, records(0, 20_000) + records(520_000, capacity))
}

fn change_shift_at_depots(zones: Int, reserve: Int) {
  (gate, garage) = (Group { zone: zones / 2, status: 0 }, Group { zone: zones - 1, status: 3 })
  var fleet = new_fleet(zones, reserve)
  load(edit fleet, arrivals(0, 400_000, first) + arrivals(400_000, 900_000, gate))
  before = copy fleet

  leavers = before.members(gate)
  steps = leavers.map(courier => Step<Int>.leave(courier.handle))
    + before.members(first).map(courier => Step<Int>.change(courier.handle, garage))
    + records(900_000, 1_400_000).map(record => Step<Int>.join(record, gate))
  var answers = List<Answer<Int>>.filled(steps.size, :nothing)
  within_limit("a shift change in {zones} zones", () => fleet.change_shift(steps, edit answers))

  for at, leaver in leavers {
    if answers[at] != :left(leaver.record) { panic("a leave gave the wrong record") }
  }

  for at, handle in checked_handles(fleet, gate, records(900_000, 1_400_000)) {
    if answers[900_000 + at] != :joined(handle) or before.has(handle) {
      panic("a join gave the wrong handle")
    }
  }

  _ = checked_handles(fleet, first, [])
  _ = checked_handles(fleet, garage, records(0, 400_000))
  if fleet.size != 900_000 { panic("the fleet has the wrong size") }
}

fn main() {
  for zones in [1000, 25_000, 100_000] { change_shift_at_depots(zones, reserve: 4) }
  change_shift_at_depots(zones: 100_000, reserve: 0)
  load_half_at_far_depot()
  load_then_send_far()
  relay_between_depots()
}
