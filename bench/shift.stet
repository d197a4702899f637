// Times shift changes in a full fleet of a million, as mixed batches and as the separate calls that
// they replace: `remove` for each leaver, then `apply`, then `add_all`.
import random { Rng }

import couriers { Answer, Arrival, Change, Fleet, Group, Handle, Setup, Step }

const size = 1_000_000
const zones = 1000
const statuses = 4

// Each time is the best of this many runs.
const runs = 9

data Position { x: i32, y: i32 }

const origin = Position { x: 0, y: 0 }

// How many of each kind of step a batch has.
data Mix { leaves: Int = 0, changes: Int = 0, joins: Int = 0 }

// The same steps, shuffled and by kind. Each list has many batches, one after another.
data Work {
  mix: Mix,
  batches: Int,
  steps: List<Step<Position>> = [],
  leavers: List<Handle> = [],
  changes: List<Change> = [],
  arrivals: List<Arrival<Position>> = [],
}

fn Mix.size(self) -> Int { @leaves + @changes + @joins }

fn group_among(edit rng: Rng, first_zones: Int) -> Group {
  Group { zone: rng.below(first_zones), status: rng.below(statuses) }
}

fn Work.new(edit rng: Rng, handles: [Handle], mix: Mix, first_zones: Int) -> Work {
  var work = Work { mix, batches: max(30_000 / mix.size(), 1) }, named = 0
  for _ in 0..work.batches {
    var steps = List<Step<Position>>()
    for _ in 0..mix.joins {
      steps.push(:join(origin, group_among(edit rng, first_zones)))
    }

    for at in 0..mix.leaves + mix.changes {
      (handle, to) = (handles[named + at], group_among(edit rng, first_zones))
      steps.push(if at < mix.leaves { :leave(handle) } else { :change(handle, to) })
    }

    named += mix.leaves + mix.changes
    rng.shuffle(edit steps)
    work.add(steps)
  }

  work
}

// In each zone, some who are resting leave, as many who are free go to rest, and as many join.
fn Work.rotation(edit rng: Rng, fleet: Fleet<Position>, each: Int) -> Work {
  var steps = List<Step<Position>>()
  for zone in 0..zones {
    (free, resting) = (Group { zone, status: 0 }, Group { zone, status: 2 })
    for courier in fleet.members(resting)[..each] { steps.push(:leave(courier.handle)) }
    for courier in fleet.members(free)[..each] { steps.push(:change(courier.handle, resting)) }
    for _ in 0..each { steps.push(:join(origin, free)) }
  }

  rng.shuffle(edit steps)
  count = each * zones
  var work = Work { mix: Mix { leaves: count, changes: count, joins: count }, batches: 1 }
  work.add(steps)
  work
}

fn Work.add(edit self, steps: [Step<Position>]) {
  @steps.extend(steps)
  for step in steps {
    match step {
      :join(record, group) => @arrivals.push(Arrival { record, group })
      :leave(handle) => @leavers.push(handle)
      :change(courier, to) => @changes.push(Change { courier, to })
    }
  }
}

fn Work.run_mixed(self, edit fleet: Fleet<Position>, edit answers: [Answer<Position>]) {
  for steps in @steps.chunks(@mix.size()) { fleet.change_shift(steps, edit answers) }
}

fn Work.run_separately(self, edit fleet: Fleet<Position>) {
  for at in 0..@batches {
    for handle in @leavers[at * @mix.leaves..(at + 1) * @mix.leaves] { _ = fleet.remove(handle) }
    if @mix.changes > 0 {
      fleet.apply(@changes[at * @mix.changes..(at + 1) * @mix.changes])
    }

    if @mix.joins > 0 {
      fleet.add_all(@arrivals[at * @mix.joins..(at + 1) * @mix.joins])
    }
  }
}

fn report(title: Str, start: Fleet<Position>, work: Work) {
  var answers = List<Answer<Position>>.filled(work.mix.size(), :nothing)
  var mixed = 1h, separate = 1h
  for _ in 0..runs {
    mixed = min(mixed, time(start, (edit fleet) => work.run_mixed(edit fleet, edit answers)))
    separate = min(separate, time(start, (edit fleet) => work.run_separately(edit fleet)))
  }

  times = [mixed, separate].map(time => {
    (time.float_seconds() * 1e9 / F64(work.steps.size)).to_fixed(0).pad_start(10)
  })

  Console.print("{"{title}, batches of {work.mix.size()}".pad_end(40)}{times.join("")}")
}

fn time<E>(start: Fleet<Position>, run: fn(edit Fleet<Position>) fails E) -> Duration fails E {
  var fleet = copy start
  began = Clock.monotonic()
  run(edit fleet)
  Clock.monotonic() - began
}

fn main() {
  var rng = random.new(1)
  var fleet = Fleet<Position>.new(Setup { zones, statuses, capacity: size }, origin)
  var handles = List.filled_by(size, _ => fleet.add(origin, group_among(edit rng, zones)))
  fleet.restore_reserves()
  rng.shuffle(edit handles)

  Console.print("{"ns for each step".pad_end(40)}     mixed  separate")
  for (title, first_zones) in [("anywhere", zones), ("downtown", zones / 16)] {
    for each in [1, 10, 1000, 300_000] {
      mix = Mix { leaves: each, changes: each, joins: each }
      report(title, fleet, Work.new(edit rng, handles, mix, first_zones))
    }
  }

  for each in [1, 20, 100] {
    report("rotation", fleet, Work.rotation(edit rng, fleet, each))
  }

  for each in [1, 1000, 300_000] {
    report("leaves alone", fleet, Work.new(edit rng, handles, Mix { leaves: each }, zones))
    report("changes alone", fleet, Work.new(edit rng, handles, Mix { changes: each }, zones))
  }

  for handle in handles[..300_000] { _ = fleet.remove(handle) }
  for each in [1, 1000, 300_000] {
    report("joins alone", fleet, Work.new(edit rng, [], Mix { joins: each }, zones))
  }
}
