// A dispatcher that gives each order to the nearest free courier in its zone.
import couriers { Answer, Change, Fleet, Group, Handle, Setup, Step }

type Zone = harbor | old_town | hills
type Status = free | busy | resting

data Rider { badge: Int, x: Int, y: Int }

fn group(zone: Zone, status: Status) -> Group { Group { zone: Int(zone), status: Int(status) } }

// Only the free couriers of one zone are read, and they're side by side in memory.
fn dispatch(edit fleet: Fleet<Rider>, zone: Zone, x: Int, y: Int) -> Handle? {
  claim never allocates

  free = fleet.members(group(zone, :free))
  nearest = try free.min_by(courier => (courier.record.x - x).abs() + (courier.record.y - y).abs())
  handle = nearest.handle
  fleet.move(handle, group(zone, :busy))
  handle
}

fn print_groups(fleet: Fleet<Rider>) {
  for zone in Zone.all {
    var line = zone.name.pad_end(10)
    for status in Status.all {
      badges = fleet.members(group(zone, status)).map(courier => courier.record.badge).sorted()
      line.add("{status.name} {badges}".pad_end(22))
    }

    Console.print("  {line.trim_end()}")
  }
}

// The fleet is full, but the two who sign off make room for the two who sign on.
fn change_shift(edit fleet: Fleet<Rider>, handles: [Handle], edit answers: [Answer<Rider>]) {
  steps: [Step<Rider>; 5] = [
    :join(Rider { badge: 13, x: 1, y: 1 }, group(:harbor, :free)),
    :join(Rider { badge: 14, x: 5, y: 2 }, group(:hills, :free)),
    :leave(handles[0]),
    :change(handles[1], group(:old_town, :free)),
    :leave(handles[2]),
  ]

  fleet.change_shift(steps, edit answers)
  for answer in answers[..steps.size] {
    match answer {
      :joined(handle) => {
        rider = fleet.get(handle) else panic("a joiner's handle finds it")
        Console.print("Courier {rider.badge} signs on.")
      }
      :left(rider) => Console.print("Courier {rider.badge} signs off.")
      :nothing => {}
    }
  }
}

fn main() {
  setup = Setup { zones: Zone.all.size, statuses: Status.all.size, capacity: 12, reserve: 1 }
  var fleet = Fleet<Rider>.new(setup, blank: Rider { badge: 0, x: 0, y: 0 })
  var answers = List<Answer<Rider>>.filled(20, :nothing)  // For any shift change of up to 20 steps.
  var handles = List<Handle>()
  for badge in 1..=12 {
    rider = Rider { badge, x: badge * 7 % 10, y: badge * 3 % 10 }
    handles.push(fleet.add(rider, group(Zone.all[badge % 3], :free)))
  }

  Console.print("The shift begins.")
  print_groups(fleet)

  chosen = dispatch(edit fleet, :harbor, x: 2, y: 7) else panic("the harbor has free couriers")
  if fleet.get(chosen) is some(rider) { Console.print("Courier {rider.badge} takes an order.") }
  print_groups(fleet)

  if edit fleet.get(chosen) is some(rider) { rider.y = 40 }
  moves = fleet.move(chosen, group(:hills, :free))
  Console.print("It's delivered in the hills, which takes {moves.with_noun("move", "moves")}.")
  print_groups(fleet)

  outcome = fleet.apply(handles.map(courier => Change { courier, to: group(:old_town, :resting) }))
  Console.print("Everyone goes to lunch, by {outcome.method.name}, in {outcome.moves} moves.")
  print_groups(fleet)

  Console.print("The shift changes.")
  change_shift(edit fleet, handles, edit answers)
  print_groups(fleet)

  sent_home = fleet.clear()
  Console.print("The day ends, and {sent_home} couriers go home.")
  print_groups(fleet)
}
