// Runs a million couriers through every kind of change, and checks each slice and handle against a
// plain list after each stage.
import random { Rng }

import couriers { Arrival, Change, Fleet, Group, Handle, Method, Setup }

const size = 1_000_000
const zones = 1000
const statuses = 4

// A courier's record is its position in `groups`, which says where it should be. This returns the
// handles in the same order.
fn checked_handles(fleet: Fleet<Int>, groups: [Group]) -> List<Handle> {
  var found = List<Handle?>.filled(groups.size, none)
  for zone in 0..zones {
    for status in 0..statuses {
      group = Group { zone, status }
      for courier in fleet.members(group) {
        if found[courier.record] is not none { panic("a courier appears twice") }
        if groups[courier.record] != group { panic("a courier is in the wrong slice") }
        found[courier.record] = courier.handle
      }
    }
  }

  found.map(handle => handle else panic("a courier is in no slice"))
}

fn check(fleet: Fleet<Int>, groups: [Group], handles: [Handle]) {
  if checked_handles(fleet, groups) != handles { panic("a handle has changed") }
  for who, handle in handles {
    if fleet.get(handle) != who or fleet.group_of(handle) != groups[who] {
      panic("a handle finds the wrong courier or group")
    }
  }
}

fn group_among(edit rng: Rng, first_zones: Int) -> Group {
  Group { zone: rng.below(first_zones), status: rng.below(statuses) }
}

fn main() {
  var rng = random.new(1)
  var fleet = Fleet<Int>.new(Setup { zones, statuses, capacity: size }, -1)
  var groups = List.filled_by(size, _ => group_among(edit rng, 50))
  fleet.add_all(List.filled_by(size, who => Arrival { record: who, group: groups[who] }))
  var handles = checked_handles(fleet, groups)

  for (batch_size, method) in [(2 * size, Method.regroup), (1000, Method.chains)] {
    var changes = List<Change>()
    for _ in 0..batch_size {
      who = rng.below(size)
      groups[who] = group_among(edit rng, zones)
      changes.push(Change { courier: handles[who], to: groups[who] })
    }

    if fleet.apply(changes).method != method { panic("a batch was made in the slower way") }
    check(fleet, groups, handles)
  }

  // These all go to one end of the array, so their chains get long.
  for step in 0..5000 {
    who = rng.below(size)
    groups[who] = group_among(edit rng, 10)
    if step % 2 == 0 {
      fleet.move(handles[who], groups[who])
    } else {
      if fleet.remove(handles[who]) != who { panic("the wrong courier was removed") }
      handles[who] = fleet.add(who, groups[who])
    }
  }

  check(fleet, groups, handles)
  fleet.restore_reserves()
  check(fleet, groups, handles)
}
