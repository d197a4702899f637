// Changes the shift of a full fleet of a million in one shuffled batch. In each group 75 leave and
// 75 go to the depot, while 300,000 join at the gate.
import random

import couriers { Answer, Arrival, Fleet, Group, Setup, Step }

import ./helpers/fleets { group_at }

const size = 1_000_000
const zones = 1000
const statuses = 4
const joiners = 300_000

const gate = Group { zone: 0, status: 0 }
const depot = Group { zone: 999, status: 3 }

fn main() {
  var fleet = Fleet<Int>.new(Setup { zones, statuses, capacity: size }, -1)
  fleet.add_all(List.filled_by(size, record => Arrival {
    record,
    group: group_at(fleet, record / 250),
  }))

  before = copy fleet

  var steps = List<Step<Int>>.filled_by(joiners, at => :join(size + at, gate))
  for number in 0..zones * statuses {
    members = fleet.members(group_at(fleet, number))
    for courier in members[..75] { steps.push(:leave(courier.handle)) }
    for courier in members[75..150] { steps.push(:change(courier.handle, depot)) }
  }

  var rng = random.new(1), answers = List<Answer<Int>>.filled(steps.size, :nothing)
  rng.shuffle(edit steps)
  outcome = fleet.change_shift(steps, edit answers)
  if outcome.method is not :regroup or outcome.moves > 1_300_000 {
    panic("the batch wasn't regrouped within a move for each leaver and each courier")
  }

  for number in 0..zones * statuses {
    wanted = if group_at(fleet, number) == gate or group_at(fleet, number) == depot {
      300_100
    } else {
      100
    }

    if fleet.count(group_at(fleet, number)) != wanted { panic("a group has the wrong size") }
  }

  for position, step in steps {
    if not is_made(step, answers[position], before, fleet) { panic("a step went wrong") }
  }
}

fn is_made(step: Step<Int>, answer: Answer<Int>, before: Fleet<Int>, after: Fleet<Int>) -> Bool {
  match step {
    :join(record, to) => answer is :joined(handle)
      and not before.has(handle)
      and after.get(handle) == record
      and after.group_of(handle) == to
    :leave(handle) =>
      answer is :left(record) and before.get(handle) == record and not after.has(handle)
    :change(handle, to) => answer is :nothing
      and after.get(handle) == before.get(handle)
      and after.group_of(handle) == to
  }
}
