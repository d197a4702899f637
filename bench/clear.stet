// Times emptying a full fleet, against removing its couriers one by one in the slices' order.
import random

import couriers { Arrival, Fleet, Group, Handle, Setup }

const statuses = 4
const days = 7

fn group(number: Int) -> Group { Group { zone: number / statuses, status: number % statuses } }

fn time_clear(edit fleet: Fleet<Int>) -> Duration {
  start = Clock.monotonic()
  fleet.clear()
  Clock.monotonic() - start
}

// Returns the time of the removals alone, and with collecting handles and restoring the reserves.
fn time_by_hand(edit fleet: Fleet<Int>) -> (Duration, Duration) {
  start = Clock.monotonic()
  var handles = List<Handle>()
  for number in 0..Int(fleet.zones) * statuses {
    for courier in fleet.members(group(number)) { handles.push(courier.handle) }
  }

  collected = Clock.monotonic()
  for handle in handles { _ = fleet.remove(handle) }
  removed = Clock.monotonic()
  fleet.restore_reserves()
  (removed - collected, Clock.monotonic() - start)
}

fn median(times: [Duration]) -> Duration { times.sorted()[times.size / 2] }

fn compare(capacity: Size, zones: Int) {
  var rng = random.new(1), fleet = Fleet<Int>.new(Setup { zones, statuses, capacity }, -1)
  arrivals = List.filled_by(capacity, record => {
    Arrival { record, group: group(rng.below(zones * statuses)) }
  })

  var clearing = List<Duration>(), by_hand = List<(Duration, Duration)>()
  for _ in 0..days {
    fleet.add_all(arrivals)
    by_hand.push(time_by_hand(edit fleet))
    fleet.add_all(arrivals)
    clearing.push(time_clear(edit fleet))
  }

  (removals, in_all) = (median(by_hand.map(day => day.0)), median(by_hand.map(day => day.1)))
  Console.print("{capacity.with_commas()} couriers in {(zones * statuses).with_commas()} groups:")
  Console.print("  clear {median(clearing)}, the removals {removals}, all of it by hand {in_all}")
}

fn main() {
  compare(capacity: 1_000_000, zones: 1000)
  compare(capacity: 1_000_000, zones: 250_000)
  compare(capacity: 10_000, zones: 1000)
  compare(capacity: 1000, zones: 1000)
  compare(capacity: 1000, zones: 250_000)
}
