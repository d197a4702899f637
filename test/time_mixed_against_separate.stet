// A mixed batch has to take at most twice as long as the separate calls that it replaces: `remove`
// for each leaver, then `apply`, then `add_all`.
import random { Rng }

import couriers { Answer, Arrival, BadChange, Change, Fleet, Group, Handle, Setup, Step }

import ./helpers/depot_shift { Depots }
import ./helpers/fleets { couriers_of, group_at }

const statuses = 4

data Shift {
  leavers: List<Handle> = [],
  changes: List<Change> = [],
  joins: List<Arrival<Int>> = [],
}

// The same steps, sorted by kind.
fn Shift.of(steps: [Step<Int>]) -> Shift {
  var shift = Shift {}
  for step in steps {
    match step {
      :leave(handle) => shift.leavers.push(handle)
      :change(courier, to) => shift.changes.push(Change { courier, to })
      :join(record, to) => shift.joins.push(Arrival { record, group: to })
    }
  }

  shift
}

fn Shift.run_separately(self, edit fleet: Fleet<Int>, edit records: [Int?]) fails BadChange {
  for at, handle in @leavers { records[at] = fleet.remove(handle) }
  if not @changes.is_empty() { fleet.apply(@changes) }
  if not @joins.is_empty() { fleet.add_all(@joins) }
}

fn seconds<E>(start: Fleet<Int>, run: fn(edit Fleet<Int>) fails E) -> F64 fails E {
  var fleet = copy start
  began = Clock.monotonic()
  run(edit fleet)
  (Clock.monotonic() - began).float_seconds()
}

// The machine's speed comes and goes, so the two take turns, and the middle ratio counts.
fn time_ratio(start: Fleet<Int>, steps: [Step<Int>]) -> F64 {
  shift = Shift.of(steps)
  var answers = List<Answer<Int>>.filled(steps.size, :nothing)
  var records = List<Int?>.filled(shift.leavers.size, none), ratios = List<F64>()
  for _ in 0..if start.size < 100_000 { 101 } else { 9 } {
    mixed = seconds(start, (edit fleet) => { fleet.change_shift(steps, edit answers) })
    ratios.push(
      mixed / seconds(start, (edit fleet) => shift.run_separately(edit fleet, edit records))
    )
  }

  ratios.sorted_by(each => each)[ratios.size / 2]
}

// Other scripts run beside this one, and may take the cache, so a slow batch is timed again.
fn keeps_up(title: Str, start: Fleet<Int>, steps: [Step<Int>]) -> Bool {
  for _ in 0..3 {
    ratio = time_ratio(start, steps)
    Log.line("{title} took {ratio.to_fixed(2)} times as long as the separate calls")
    if ratio <= 2.0 { return true }
  }

  false
}

fn even_fleet(zones: Int, capacity: Size) -> Fleet<Int> {
  var fleet = Fleet<Int>.new(Setup { zones, statuses, capacity }, -1)
  fleet.add_all(List.filled_by(capacity, record => {
    Arrival { record, group: group_at(fleet, record % (zones * statuses)) }
  }))

  fleet
}

fn many_leave(zones: Int, capacity: Size) -> Bool {
  fleet = even_fleet(zones, capacity)
  steps = couriers_of(fleet)[..capacity * 3 / 10].map(courier => Step<Int>.leave(courier.handle))
  keeps_up("{steps.size} leaves", fleet, steps)
}

fn depots_change_shift(zones: Int, reserve: Int) -> Bool {
  var fleet = Fleet<Int>.new(Setup { zones, statuses, capacity: 1_000_000, reserve }, -1)
  depots = Depots.of(fleet)
  fleet.add_all(depots.arrivals())
  keeps_up("depots in {zones} zones with a reserve of {reserve}", fleet, depots.steps(fleet))
}

// Has up to a quarter of a fleet leave, change groups or join, in any mix and order. The joiners
// take the places of those who leave now or left earlier, so none needs a slot that a change frees.
fn drawn_shift(edit rng: Rng) -> Bool {
  (zones, capacity) = [(20, 10_000), (1000, 20_000), (300, 300_000)][rng.below(3)]
  var fleet = even_fleet(zones, capacity)
  var handles = couriers_of(fleet).map(courier => courier.handle)
  (count, kinds) = (capacity / [4, 20][rng.below(2)], 1 + rng.below(7))
  (has_leaves, has_changes, has_joins) = (kinds & 1 != 0, kinds & 2 != 0, kinds & 4 != 0)
  (is_scattered, is_shuffled) = (rng.below(2) == 0, rng.below(2) == 0)
  if is_scattered { rng.shuffle(edit handles) }

  var leaves = List<Step<Int>>(), changes = List<Step<Int>>(), joins = List<Step<Int>>()
  for at, handle in handles[..count] {
    home = fleet.group_of(handle) else panic("it's in a slice")
    if has_leaves { leaves.push(:leave(handle)) } else { _ = fleet.remove(handle) }
    if has_joins { joins.push(:join(capacity + at, home)) }
    if has_changes {
      changes.push(:change(handles[count + at], group_at(fleet, rng.below(zones * statuses))))
    }
  }

  mix = (leaves.size, changes.size, joins.size)
  var steps = leaves + changes + joins
  if is_shuffled { rng.shuffle(edit steps) }
  keeps_up(
    "{mix} of {capacity}, scattered {is_scattered} and shuffled {is_shuffled},",
    fleet,
    steps,
  )
}

fn main() {
  var rng = random.new(1)
  drawn = List.filled_by(60, _ => drawn_shift(edit rng))
  leaves = [many_leave(zones: 20, capacity: 10_000), many_leave(zones: 1000, capacity: 1_000_000)]
  at_depots = depot_shift.setups.map(((zones, reserve)) => depots_change_shift(zones, reserve))
  if drawn.has(false) or leaves.has(false) or at_depots.has(false) {
    panic("a mixed batch is slow")
  }
}
