// A mixed batch has to take at most twice as long as the separate calls that it replaces: `remove`
// for each leaver, then `apply`, then `add_all`.
import couriers { Answer, Arrival, BadChange, Change, Fleet, Group, Handle, Setup, Step }

const statuses = 4

data Shift {
  leavers: List<Handle> = [],
  changes: List<Change> = [],
  joins: List<Arrival<Int>> = [],
}

fn group(number: Int) -> Group { Group { zone: number / statuses, status: number % statuses } }

fn Shift.steps(self) -> List<Step<Int>> {
  @leavers.map(handle => Step<Int>.leave(handle))
    + @changes.map(change => Step<Int>.change(change.courier, change.to))
    + @joins.map(arrival => Step<Int>.join(arrival.record, arrival.group))
}

fn Shift.run_separately(self, edit fleet: Fleet<Int>, edit records: [Int?]) fails BadChange {
  for at, handle in @leavers { records[at] = fleet.remove(handle) }
  if not @changes.is_empty() { fleet.apply(@changes) }
  if not @joins.is_empty() { fleet.add_all(@joins) }
}

fn seconds<E>(start: Fleet<Int>, run: fn(edit Fleet<Int>) fails E) -> F64 fails E {
  var fleet = copy start
  began = Clock.monotonic()
  run(edit fleet)
  (Clock.monotonic() - began).float_seconds()
}

// The machine's speed comes and goes, so the two take turns, and the middle ratio counts.
fn keeps_up(title: Str, start: Fleet<Int>, shift: Shift, steps: [Step<Int>]) -> Bool {
  var answers = List<Answer<Int>>.filled(steps.size, :nothing)
  var records = List<Int?>.filled(shift.leavers.size, none), ratios = List<F64>()
  for _ in 0..if start.size < 100_000 { 101 } else { 9 } {
    mixed = seconds(start, (edit fleet) => { fleet.change_shift(steps, edit answers) })
    ratios.push(
      mixed / seconds(start, (edit fleet) => shift.run_separately(edit fleet, edit records))
    )
  }

  ratio = ratios.sorted_by(each => each)[ratios.size / 2]
  Log.line("{title} took {ratio.to_fixed(2)} times as long as the separate calls")
  ratio <= 2.0
}

// Everyone, taking the groups and their slices in order.
fn handles_of(fleet: Fleet<Int>) -> List<Handle> {
  var handles = List<Handle>()
  for number in 0..Int(fleet.zones) * statuses {
    for courier in fleet.members(group(number)) { handles.push(courier.handle) }
  }

  handles
}

fn even_fleet(zones: Int, capacity: Size) -> Fleet<Int> {
  var fleet = Fleet<Int>.new(Setup { zones, statuses, capacity }, -1)
  fleet.add_all(List.filled_by(capacity, record => {
    Arrival { record, group: group(record % (zones * statuses)) }
  }))

  fleet
}

fn many_leave(zones: Int, capacity: Size) -> Bool {
  fleet = even_fleet(zones, capacity)
  shift = Shift { leavers: handles_of(fleet)[..capacity * 3 / 10] }
  keeps_up("{shift.leavers.size} leaves", fleet, shift, shift.steps())
}

fn depots_change_shift(zones: Int, reserve: Int) -> Bool {
  (first, gate, garage) = (group(0), group(zones / 2 * statuses), group(zones * statuses - 1))
  var fleet = Fleet<Int>.new(Setup { zones, statuses, capacity: 1_000_000, reserve }, -1)
  fleet.add_all(List.filled_by(900_000, record => {
    Arrival { record, group: if record < 400_000 { first } else { gate } }
  }))

  shift = Shift {
    leavers: fleet.members(gate).map(courier => courier.handle),
    changes: fleet.members(first).map(courier => Change { courier: courier.handle, to: garage }),
    joins: List.filled_by(500_000, at => Arrival { record: 900_000 + at, group: gate }),
  }

  keeps_up("depots in {zones} zones with a reserve of {reserve}", fleet, shift, shift.steps())
}

fn main() {
  results = [
    many_leave(zones: 20, capacity: 10_000),
    many_leave(zones: 1000, capacity: 1_000_000),
    depots_change_shift(zones: 1000, reserve: 4),
    depots_change_shift(zones: 25_000, reserve: 4),
    depots_change_shift(zones: 100_000, reserve: 4),
    depots_change_shift(zones: 100_000, reserve: 0),
  ]

  if results.has(false) { panic("a mixed batch is slow") }
}
