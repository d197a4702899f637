// Times batches that send a million couriers to one group, while the others are empty. Those end in
// a regroup, so they shouldn't take much longer than one that sends the couriers all over the map.
import random

import couriers { Arrival, Change, Fleet, Group, Outcome, Setup }

const size = 1_000_000
const zones = 250_000
const statuses = 4

fn time_regroup(run: fn() -> Outcome fails couriers.BadChange) -> Duration {
  start = Clock.monotonic()
  if run().method is not :regroup { panic("a batch of the whole fleet wasn't regrouped") }
  Clock.monotonic() - start
}

fn main() {
  var rng = random.new(1)
  var fleet = Fleet<Int>.new(Setup { zones, statuses, capacity: size }, -1)
  (depot, garage) = (Group { zone: zones - 1, status: 0 }, Group { zone: zones / 3, status: 0 })

  arrivals = List.filled_by(size, record => Arrival { record, group: depot })
  loading = time_regroup(() => fleet.add_all(arrivals))

  handles = fleet.members(depot).map(courier => courier.handle)
  to_garage = handles.map(courier => Change { courier, to: garage })
  gathering = time_regroup(() => fleet.apply(to_garage))

  to_anywhere = handles.map(courier => Change {
    courier,
    to: Group { zone: rng.below(zones), status: rng.below(statuses) },
  })

  scattering = time_regroup(() => fleet.apply(to_anywhere))
  if max(loading, gathering) > scattering * 10 {
    Log.line("loading took {loading} and gathering {gathering}, but scattering only {scattering}")
    panic("a batch for one group is slow")
  }
}
