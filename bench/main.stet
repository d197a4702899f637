// Times each call on a fleet of a million couriers, in 1,000 zones with 4 statuses.
import random { Rng }

import couriers { Arrival, Change, Fleet, Group, Handle, Setup }

const size = 1_000_000
const zones = 1000
const statuses = 4

data Position { x: i32, y: i32 }

type City { fleet: Fleet<Position>, handles: List<Handle> }

fn any_group(edit rng: Rng) -> Group {
  Group { zone: rng.below(zones), status: rng.below(statuses) }
}

// Half of these are in the first 6% of the zones.
fn downtown_group(edit rng: Rng) -> Group {
  zone = (rng.float().powi(4) * F64(zones)).to_int_clamped(0, zones - 1)
  Group { zone, status: rng.below(statuses) }
}

fn report(title: Str, count: Int, time: Duration, detail: Str = "") {
  each = (time.float_seconds() * 1e9 / F64(count)).to_fixed(1)
  Console.print("{title.pad_end(40)}{each.pad_start(8)} ns  {detail}")
}

fn per_change(moves: Int, count: Int) -> Text { "{(F64(moves) / F64(count)).to_fixed(2)} moves" }

fn time_adds(title: Str, groups: [Group], reserve: Int) -> City {
  setup = Setup { zones, statuses, capacity: groups.size, reserve }
  var fleet = Fleet<Position>.new(setup, Position { x: 0, y: 0 })
  start = Clock.monotonic()
  handles = groups.map(group => fleet.add(Position { x: i32(group.zone), y: 1 }, group))
  report(title, groups.size, Clock.monotonic() - start)
  City { fleet, handles }
}

fn time_add_all(title: Str, groups: [Group]) {
  blank = Position { x: 0, y: 0 }
  var fleet = Fleet<Position>.new(Setup { zones, statuses, capacity: groups.size }, blank)
  arrivals = groups.map(group => Arrival { record: blank, group })
  start = Clock.monotonic()
  outcome = fleet.add_all(arrivals)
  report(title, groups.size, Clock.monotonic() - start, per_change(outcome.moves, groups.size))
}

fn time_scan(city: City) {
  var total = 0
  start = Clock.monotonic()
  for zone in 0..zones {
    for status in 0..statuses {
      for courier in city.fleet.members(Group { zone, status }) { total += courier.record.y }
    }
  }

  report("scan, for each courier", total, Clock.monotonic() - start)
}

fn time_moves(title: Str, city: City, changes: [Change]) {
  var fleet = copy city.fleet, moves = 0
  start = Clock.monotonic()
  for change in changes { moves += fleet.move(change.courier, change.to) }
  report(title, changes.size, Clock.monotonic() - start, per_change(moves, changes.size))
}

fn time_batches(title: Str, city: City, changes: [Change], batch_size: Size) {
  var fleet = copy city.fleet, moves = 0, regroups = 0
  start = Clock.monotonic()
  for batch in changes.chunks(batch_size) {
    outcome = fleet.apply(batch)
    moves += outcome.moves
    regroups += Int(outcome.method is :regroup)
  }

  detail = "{per_change(moves, changes.size)}, {regroups} of {changes.size / batch_size} regrouped"
  report("{title}, batches of {batch_size}", changes.size, Clock.monotonic() - start, detail)
}

fn time_changes(title: Str, city: City, changes: [Change]) {
  // Long chains would make all of the changes take minutes.
  sample = changes[..size / 10]
  time_moves("{title}, one at a time", city, sample)
  for batch_size in [10, 1000, 100_000] { time_batches(title, city, sample, batch_size) }
  time_batches(title, city, changes, size)
}

fn main() {
  var rng = random.new(1)
  groups = List.filled_by(size, _ => any_group(edit rng))
  downtown = List.filled_by(size, _ => downtown_group(edit rng))
  _ = time_adds("add, downtown, a tenth of the size", downtown[..size / 10], reserve: 4)
  time_add_all("add_all, downtown", downtown)

  for reserve in [4, 0] {
    Console.print("With a reserve of {reserve}:")
    var city = time_adds("add, anywhere", groups, reserve)
    city.fleet.restore_reserves()
    time_scan(city)

    picks = List.filled_by(size, _ => rng.below(size))
    time_changes("status", city, picks.map(who => Change {
      courier: city.handles[who],
      to: Group { ..groups[who], status: rng.below(statuses) },
    }))

    anywhere = picks.map(who => Change { courier: city.handles[who], to: any_group(edit rng) })
    time_changes("anywhere", city, anywhere)

    rush = picks.map(who => Change { courier: city.handles[who], to: downtown_group(edit rng) })
    time_changes("downtown", city, rush)
  }
}
