// Empties a fleet of a million whose day ended at one depot, and loads it again. That has to be
// quicker than removing them one by one, and the morning has to go as the first one did.
import couriers { Arrival, Change, Courier, Fleet, Group, Outcome, Setup }

import ./helpers/fleets { group_at }

const size = 1_000_000
const zones = 1000
const statuses = 4
const group_count = zones * statuses

const depot = Group { zone: 999, status: 3 }

// Returns everyone, in the slices' order.
fn load(edit fleet: Fleet<Int>) -> List<Courier<Int>> {
  arrivals =
    List.filled_by(size, record => Arrival { record, group: group_at(fleet, record % group_count) })
  outcome = fleet.add_all(arrivals)
  if outcome != (Outcome { method: :chains, moves: 0 }) { panic("the load moved records") }

  var everyone = List<Courier<Int>>()
  for number in 0..group_count {
    if fleet.count(group_at(fleet, number)) != 250 { panic("a group has the wrong size") }
    everyone.extend(fleet.members(group_at(fleet, number)))
  }

  everyone
}

fn main() {
  var fleet = Fleet<Int>.new(Setup { zones, statuses, capacity: size, reserve: 4 }, -1)
  var today = load(edit fleet)

  // The best of several days is compared, since any one may be interrupted.
  var clearing = 1h, removing = 1h
  for _ in 0..5 {
    fleet.apply(today.map(courier => Change { courier: courier.handle, to: depot }))
    var by_hand = copy fleet
    start = Clock.monotonic()
    for courier in today { _ = by_hand.remove(courier.handle) }
    removed = Clock.monotonic()
    if fleet.clear() != size or fleet.size != 0 { panic("not everyone was taken out") }
    clearing = min(clearing, Clock.monotonic() - removed)
    removing = min(removing, removed - start)

    yesterday = replace(edit today, load(edit fleet))
    for at, courier in yesterday {
      if today[at].record != courier.record { panic("a slice isn't as it was yesterday") }
      if fleet.get(today[at].handle) != courier.record { panic("a handle finds the wrong record") }
      if fleet.has(courier.handle) { panic("yesterday's handle finds someone") }
    }
  }

  if clearing >= removing {
    Log.line("emptying took {clearing}, but removing one by one only {removing}")
    panic("emptying is slow")
  }
}
