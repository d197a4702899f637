// A batch's time goes by its steps, its moves and the fleet's size, whatever the reserve and
// wherever the depots lie. This draws fleets and batches of every kind, times each batch against
// that, and checks the slices against a plain list.
import random { Rng }

import couriers { Answer, Arrival, BadChange, Change, Fleet, Group, Outcome, Setup, Step }

import ./helpers/fleets { check_homes, couriers_of, group_at }

const statuses = 4

// This is allowed 3 s: a million steps, groups and couriers, and three million moves.
const largest_work = 6_000_000

// `homes` says where the courier with each record should be, or has none if it has left.
type City { setup: Setup, fleet: Fleet<Int>, homes: List<Group?> = [], depots: List<Group> }

fn pick(edit rng: Rng, choices: [Int]) -> Int { choices[rng.below(choices.size)] }

// The depots are evenly spaced from one end of the array to the other, or else are anywhere.
fn City.new(edit rng: Rng, setup: Setup) -> City {
  fleet = Fleet<Int>.new(setup, -1)
  (group_count, count) = (setup.zones * statuses, pick(edit rng, [2, 3, 10, 200, 10_000]))
  is_even = rng.below(2) == 0
  depots = List.filled_by(count, at => {
    number = if is_even { (group_count - 1) * at / (count - 1) } else { rng.below(group_count) }
    group_at(fleet, number)
  })

  City { setup, fleet, depots }
}

// Where this many couriers go. A batch may use just one or two of the depots.
fn City.destinations(self, edit rng: Rng, count: Int) -> List<Group> {
  used = List.filled_by(pick(edit rng, [1, 2, @depots.size]), _ => @depots[rng.below(@depots.size)])
  List.filled_by(count, _ => used[rng.below(used.size)])
}

// A run may be interrupted, so a slow one is tried again.
fn City.time<E>(edit self, steps: Int, run: fn(edit Fleet<Int>) -> Outcome fails E) fails E {
  for _ in 0..3 {
    var fleet = copy @fleet
    start = Clock.monotonic()
    outcome = run(edit fleet)
    time = Clock.monotonic() - start
    work = steps + outcome.moves + @setup.zones * statuses + @setup.capacity
    if time <= 3s * work / largest_work {
      @fleet = fleet
      return
    }

    Log.line("{steps} steps and {outcome.moves} moves took {time}, with {@setup}")
  }

  panic("a batch took longer than its steps, its moves and the fleet's size explain")
}

// All of these, half, or fewer.
fn some_of(edit rng: Rng, count: Int) -> Int { count / pick(edit rng, [1, 1, 2, 3, 25]) }

fn City.hire(edit self, edit rng: Rng, count: Int) -> List<Arrival<Int>> {
  @destinations(edit rng, count).map(to => {
    @homes.push(to)
    Arrival { record: @homes.size - 1, group: to }
  })
}

fn City.send(edit self, edit rng: Rng, sent: [couriers.Courier<Int>]) -> List<Change> {
  var changes = List<Change>()
  for at, to in @destinations(edit rng, sent.size) {
    @homes[sent[at].record] = to
    changes.push(Change { courier: sent[at].handle, to })
  }

  changes
}

fn City.load(edit self, edit rng: Rng) {
  arrivals = @hire(edit rng, some_of(edit rng, @setup.capacity - @fleet.size))
  @time(arrivals.size, (edit fleet) => fleet.add_all(arrivals))
}

fn City.change(edit self, edit rng: Rng, everyone: [couriers.Courier<Int>]) {
  changes = @send(edit rng, everyone[..some_of(edit rng, everyone.size)])
  @time(changes.size, (edit fleet) => fleet.apply(changes))
}

fn City.change_shift(edit self, edit rng: Rng, everyone: [couriers.Courier<Int>]) {
  leavers = everyone[..some_of(edit rng, everyone.size / 2)]
  staying = everyone[leavers.size..]
  for courier in leavers { @homes[courier.record] = none }
  changes = @send(edit rng, staying[..some_of(edit rng, staying.size)])
  arrivals = @hire(edit rng, some_of(edit rng, @setup.capacity - staying.size))
  steps = leavers.map(courier => Step<Int>.leave(courier.handle))
    + changes.map(change => Step<Int>.change(change.courier, change.to))
    + arrivals.map(arrival => Step<Int>.join(arrival.record, arrival.group))
  var answers = List<Answer<Int>>.filled(steps.size, :nothing)
  @time(steps.size, (edit fleet) => fleet.change_shift(steps, edit answers))
}

fn run_day(edit rng: Rng, setup: Setup) {
  var city = City.new(edit rng, setup)
  city.load(edit rng)
  for _ in 0..4 {
    check_homes(city.fleet, city.homes)
    var everyone = couriers_of(city.fleet)
    if rng.below(2) == 0 { rng.shuffle(edit everyone) }
    match rng.below(5) {
      0 => city.load(edit rng)
      1 | 2 => city.change(edit rng, everyone)
      else => city.change_shift(edit rng, everyone)
    }
  }

  check_homes(city.fleet, city.homes)
}

fn main() {
  var rng = random.new(1)
  for (size, days) in [(100_000, 40), (1_000_000, 6)] {
    for _ in 0..days {
      zones = size / statuses / pick(edit rng, [1, 1, 2, 10])
      reserve = pick(edit rng, [0, 0, 1, 4, 16])
      run_day(edit rng, Setup { zones, statuses, capacity: size, reserve })
    }
  }
}
