// Times a dispatcher's busy day: a million couriers, and three million orders.
//
// The answers go to standard output and the times to standard error, so that `stet profile` can
// check that two builds agree.
import random { Rng }

import couriers { Arrival, Change, Fleet, Group, Handle, Setup }

const size = 1_000_000
const zones = 1000
const orders = 3_000_000
const zone_width = 10_000

type Status = free | busy | resting | off_duty

data Position { x: i32, y: i32 }
data Rider { at: Position, badge: Int }

data Delivery { courier: Handle, zone: Int }

type Day {
  fleet: Fleet<Rider>,
  rng: Rng,
  handles: List<Handle>,                  // By badge.
  is_busy: List<Bool>,                    // By badge.
  deliveries: Deque<Delivery> = Deque(),  // The longest-busy courier's is first.
  total_distance: Int = 0,
  single_moves: Int = 0,
  batch_moves: Int = 0,
  regroups: Int = 0,
  batch_time: Duration = 0s,
}

fn group(zone: Int, status: Status) -> Group { Group { zone, status: Int(status) } }

fn any_position(edit rng: Rng) -> Position {
  Position { x: i32(rng.below(zone_width)), y: i32(rng.below(zone_width)) }
}

fn any_rider(edit rng: Rng, badge: Int) -> Rider { Rider { at: any_position(edit rng), badge } }

// Three quarters of the couriers who have no order are free.
fn any_idle_group(edit rng: Rng) -> Group {
  status: Status = match rng.below(8) {
    0 => :resting
    1 => :off_duty
    else => :free
  }

  group(rng.below(zones), status)
}

fn Day.new() -> Day {
  var rng = random.new(1)
  setup = Setup { zones, statuses: Status.all.size, capacity: size }
  var fleet = Fleet<Rider>.new(setup, blank: Rider { at: Position { x: 0, y: 0 }, badge: 0 })
  fleet.add_all(List.filled_by(size, badge => {
    Arrival { record: any_rider(edit rng, badge), group: any_idle_group(edit rng) }
  }))

  var handles = List<Handle>()
  for zone in 0..zones {
    for status in Status.all {
      for courier in fleet.members(group(zone, status)) {
        handles.grow_to(size, courier.handle)
        handles[courier.record.badge] = courier.handle
      }
    }
  }

  Day { fleet, rng, handles, is_busy: List.filled(size, false) }
}

fn distance(a: Position, b: Position) -> Int { (Int(a.x) - b.x).abs() + (Int(a.y) - b.y).abs() }

fn Day.take_order(edit self) {
  zone = @rng.below(zones)
  pickup = any_position(edit @rng)
  free = @fleet.members(group(zone, :free))
  nearest = copy (free.min_by(courier => distance(courier.record.at, pickup)) else return)
  @total_distance += distance(nearest.record.at, pickup)
  @single_moves += @fleet.move(nearest.handle, group(zone, :busy))
  @is_busy[nearest.record.badge] = true
  @deliveries.push_back(Delivery { courier: nearest.handle, zone })
}

// One delivery in twenty ends downtown, which is the first tenth of the zones.
fn Day.deliver(edit self) {
  delivery = @deliveries.pop_front() else return
  edit rider = @fleet.get(delivery.courier) else panic("a busy courier isn't removed")
  rider.at = any_position(edit @rng)
  @is_busy[rider.badge] = false

  zone = if @rng.below(20) == 0 {
    @rng.below(zones / 10)
  } else {
    (delivery.zone + @rng.below(21) - 10).clamp(0, zones - 1)
  }

  @single_moves += @fleet.move(delivery.courier, group(zone, :free))
}

fn Day.replace_courier(edit self) {
  var badge = @rng.below(size)
  while @is_busy[badge] { badge = @rng.below(size) }
  _ = @fleet.remove(@handles[badge])
  @handles[badge] = @fleet.add(any_rider(edit @rng, badge), group(@rng.below(zones), :free))
}

fn Day.report_zones(edit self) {
  @apply(List.filled_by(1000, _ => {
    courier = @handles[@rng.below(size)]
    current = @fleet.group_of(courier) else panic("each badge has a courier")
    Change { courier, to: Group { ..current, zone: @rng.below(zones) } }
  }))
}

// A busy courier finishes its order, and isn't in the shift change.
fn Day.change_shift(edit self) {
  var changes = List<Change>(), badge = @rng.below(size)
  while changes.size < 300_000 {
    badge = (badge + 1) % size
    if @is_busy[badge] { continue }
    changes.push(Change { courier: @handles[badge], to: any_idle_group(edit @rng) })
  }

  @apply(changes)
}

fn Day.apply(edit self, changes: [Change]) {
  start = Clock.monotonic()
  outcome = @fleet.apply(changes)
  @batch_time += Clock.monotonic() - start
  @batch_moves += outcome.moves
  @regroups += Int(outcome.method is :regroup)
}

fn main() {
  start = Clock.monotonic()
  var day = Day.new()
  loaded = Clock.monotonic()
  for order in 1..=orders {
    day.take_order()
    if day.deliveries.size > size / 4 { day.deliver() }
    if order % 100 == 0 { day.replace_courier() }
    if order % 10_000 == 0 { day.report_zones() }
    if order % 1_000_000 == 0 { day.change_shift() }
  }

  Console.print("The couriers were {day.total_distance} from their orders, in all.")
  Console.print("Single changes took {day.single_moves} moves.")
  Console.print("Batches took {day.batch_moves} moves, and {day.regroups} were regrouped.")
  Log.line(
    "load {loaded - start}, day {Clock.monotonic() - loaded}, of which batches {day.batch_time}"
  )
}
