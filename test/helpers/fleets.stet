// What the tests and the scripts share. Their records are numbers, and these helpers use only what
// a caller can see.
import couriers { Courier, Fleet, Group, Handle, Setup }

pub fn new_fleet(zones: Int, statuses: Int, capacity: Int, reserve: Int = 4) -> Fleet<Int> {
  Fleet<Int>.new(Setup { zones, statuses, capacity, reserve }, -1)
}

pub fn group(zone: Int, status: Int) -> Group { Group { zone, status } }

pub fn group_count(fleet: Fleet<Int>) -> Int { Int(fleet.zones) * fleet.statuses }

// The group at a position among all of a fleet's groups, in order of zone and then of status.
pub fn group_at(fleet: Fleet<Int>, number: Int) -> Group {
  group(number / fleet.statuses, number % fleet.statuses)
}

// A group's records, in the order of its slice.
pub fn records_in(fleet: Fleet<Int>, zone: Int, status: Int) -> List<Int> {
  fleet.members(group(zone, status)).map(courier => courier.record)
}

pub fn sorted_records_in(fleet: Fleet<Int>, zone: Int, status: Int) -> List<Int> {
  records_in(fleet, zone, status).sorted()
}

// Every courier, taking the groups and their slices in order.
pub fn couriers_of(fleet: Fleet<Int>) -> List<Courier<Int>> {
  var found = List<Courier<Int>>()
  for number in 0..group_count(fleet) { found.extend(fleet.members(group_at(fleet, number))) }
  found
}

// Panics unless each courier is in just the right slice, once, with a handle that finds it. A
// record is a position in `homes`, which has that courier's group, or none if it shouldn't be in
// the fleet.
pub fn check_homes(fleet: Fleet<Int>, homes: [Group?]) {
  var unseen = copy homes
  for number in 0..group_count(fleet) {
    home = group_at(fleet, number)
    for courier in fleet.members(home) {
      if unseen[courier.record].take() != home { panic("a courier is misplaced or repeated") }
      if fleet.get(courier.handle) != courier.record { panic("a handle finds the wrong record") }
      if fleet.group_of(courier.handle) != home { panic("a handle finds the wrong group") }
    }
  }

  if unseen.any(home => home is not none) { panic("a courier is in no slice") }
  if fleet.size != homes.count(home => home is not none) { panic("the fleet has the wrong size") }
}

// Every courier's handle, in the order of their records.
pub fn handles_by_record(fleet: Fleet<Int>) -> List<Handle> {
  var found = couriers_of(fleet)
  found.sort_by_int(courier => courier.record)
  found.map(courier => courier.handle)
}
