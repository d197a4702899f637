// Runs a million couriers through every kind of change, and checks each slice and handle against a
// plain list after each stage.
import random { Rng }

import couriers { Arrival, Change, Fleet, Group, Handle, Method, Setup }

import ./helpers/fleets { check_homes, handles_by_record }

const size = 1_000_000
const zones = 1000
const statuses = 4

// A courier's record is its position in both lists.
fn check(fleet: Fleet<Int>, groups: [Group], handles: [Handle]) {
  check_homes(fleet, groups.map(home => some(home)))
  if handles_by_record(fleet) != handles { panic("a handle has changed") }
}

fn group_among(edit rng: Rng, first_zones: Int) -> Group {
  Group { zone: rng.below(first_zones), status: rng.below(statuses) }
}

fn main() {
  var rng = random.new(1)
  var fleet = Fleet<Int>.new(Setup { zones, statuses, capacity: size }, -1)
  var groups = List.filled_by(size, _ => group_among(edit rng, 50))
  fleet.add_all(List.filled_by(size, who => Arrival { record: who, group: groups[who] }))
  var handles = handles_by_record(fleet)
  check(fleet, groups, handles)

  for (batch_size, method) in [(2 * size, Method.regroup), (1000, Method.chains)] {
    var changes = List<Change>()
    for _ in 0..batch_size {
      who = rng.below(size)
      groups[who] = group_among(edit rng, zones)
      changes.push(Change { courier: handles[who], to: groups[who] })
    }

    if fleet.apply(changes).method != method { panic("a batch was made in the slower way") }
    check(fleet, groups, handles)
  }

  // These all go to one end of the array, so their chains get long.
  for step in 0..5000 {
    who = rng.below(size)
    groups[who] = group_among(edit rng, 10)
    if step % 2 == 0 {
      fleet.move(handles[who], groups[who])
    } else {
      if fleet.remove(handles[who]) != who { panic("the wrong courier was removed") }
      handles[who] = fleet.add(who, groups[who])
    }
  }

  check(fleet, groups, handles)
  fleet.restore_reserves()
  check(fleet, groups, handles)
}
