// What the tests and the scripts share. Their records are numbers, and these helpers use only what
// a caller can see.
import couriers { Courier, Fleet, Group, Handle, Setup }

pub fn new_fleet(zones: Int, statuses: Int, capacity: Int, reserve: Int = 4) -> Fleet<Int> {
  Fleet<Int>.new(Setup { zones, statuses, capacity, reserve }, -1)
}

pub fn group(zone: Int, status: Int) -> Group { Group { zone, status } }

pub fn group_count(fleet: Fleet<Int>) -> Int { Int(fleet.zones) * fleet.statuses }

// The group at a position among all of a fleet's groups, in order of zone and then of status.
pub fn group_at(fleet: Fleet<Int>, number: Int) -> Group {
  group(number / fleet.statuses, number % fleet.statuses)
}

// A group's records, in the order of its slice.
pub fn records_in(fleet: Fleet<Int>, zone: Int, status: Int) -> List<Int> {
  fleet.members(group(zone, status)).map(courier => courier.record)
}

pub fn sorted_records_in(fleet: Fleet<Int>, zone: Int, status: Int) -> List<Int> {
  records_in(fleet, zone, status).sorted()
}

// Every courier, taking the groups and their slices in order.
pub fn couriers_of(fleet: Fleet<Int>) -> List<Courier<Int>> {
  var found = List<Courier<Int>>()
  for number in 0..group_count(fleet) { found.extend(fleet.members(group_at(fleet, number))) }
  found
}
