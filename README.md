# couriers
A delivery dispatcher keeps asking which couriers in a zone are free. This Stet package answers that with a slice, since it keeps every courier in one array, grouped by zone and status. When a courier changes groups, the package moves a few records to keep each group together, and your handle for that courier still finds it. Nothing is allocated after setup.

## Load a fleet, scan a zone and move a courier
Add the package to your program with `stet add PATH/TO/couriers city/couriers`. This program then loads four couriers, and gives an order to the nearest one who's free in zone 3.

```stet
import city/couriers { Arrival, Fleet, Group, Setup }

type Status = free | busy
data Rider { badge: Int, minutes_away: Int }

fn group(zone: Int, status: Status) -> Group { Group { zone, status: Int(status) } }

fn main() {
  // Load the fleet.
  setup = Setup { zones: 20, statuses: Status.all.size, capacity: 1000 }
  var fleet = Fleet<Rider>.new(setup, blank: Rider { badge: 0, minutes_away: 0 })
  fleet.add_all([
    Arrival { record: Rider { badge: 1, minutes_away: 9 }, group: group(3, :free) },
    Arrival { record: Rider { badge: 2, minutes_away: 4 }, group: group(3, :free) },
    Arrival { record: Rider { badge: 3, minutes_away: 2 }, group: group(3, :busy) },
    Arrival { record: Rider { badge: 4, minutes_away: 1 }, group: group(7, :free) },
  ])

  // Scan the free couriers of zone 3.
  free = fleet.members(group(3, :free))
  for courier in free {
    Console.print("Courier {courier.record.badge} is {courier.record.minutes_away} minutes away.")
  }

  // Move the nearest one to the busy group.
  nearest = free.min_by(courier => courier.record.minutes_away) else return
  Console.print("Courier {nearest.record.badge} takes the order.")
  fleet.move(nearest.handle, group(3, :busy))
  (free_count, busy_count) = (fleet.count(group(3, :free)), fleet.count(group(3, :busy)))
  Console.print("Zone 3 has {free_count} free and {busy_count} busy.")
}
```

It prints this:

```text
Courier 1 is 9 minutes away.
Courier 2 is 4 minutes away.
Courier 2 takes the order.
Zone 3 has 1 free and 2 busy.
```

A *record*, such as `Rider`, is any plain value of yours, which means that it holds no Text, List or borrow. A *group* is a zone and a status, both numbered from 0. Each item of a group's slice has a `record` and a `handle`, and the items come in no particular order. You can keep a handle for as long as its courier is in the fleet.

[demo/main.stet](demo/main.stet) is a larger dispatcher to start from. Before you build on it, read the [warnings](#warnings).

## What's proved
These rules hold for a fleet of any size, after any series of calls. The claims are in couriers.stet and proved.stet.

- **Slices.** Each courier is in exactly one group's slice, once, and that's the group that it was last given. A slice has nobody else, and `count` is its size.
- **Handles.** Each handle is new, and finds its courier with its record intact until the courier is removed or the fleet is emptied. From then on it finds nobody.
- **Changes.** Each call adds, removes, edits or moves the couriers that you name, and changes nobody else's record or group. Removing a courier gives you its own record.
- **Refusals.** A call is refused if its group doesn't exist, its courier isn't in the fleet, there's no room, or there's too little space for its answers, and never otherwise. A refused call changes nothing, and gives the reason. A refused batch also reports its first bad item.
- **Cost.** `move` returns how many couriers ended up in other slots. Apart from the courier itself, that's at most one for each boundary between the two groups. A batch is regrouped wholesale only if that's estimated to take fewer moves.
- **Safety.** No call panics or runs forever, and only `Fleet.new` allocates.

The finer rules, and the limits of the proofs, are in [More about the proofs](#more-about-the-proofs).

## What's only tested
- **The exact places and counts are tested** against a plain version of the package, in test/plain.tests. That covers the order within each slice, how many records `add` and `remove` move, and the exact number of moves that a batch reports. It also covers where a batch's new couriers wait for a slot, which trips `add_all` and a mixed batch make, and that an emptied fleet goes on just as a new one would.
- **Time is tested** by the scripts in test/ whose names begin with `time_`. They hold batches to their steps, their moves and the fleet's size, and compare mixed batches and emptying with the separate calls.
- **A few smaller rules are tested** too. A new fleet has the reserve that you asked for. A batch isn't regrouped if its chains are estimated to take no more moves than there are groups. A mixed batch of changes alone does just what `apply` does. Each failure has the right message, and a `TooLittleSpace` has the right numbers.

Tests also check the proved rules from outside. test/model.tests compares the package with a plain list on generated calls, and the `million_` scripts put a million couriers through every kind of change.

## Warnings
- **Use a handle only with the fleet that it came from.** Nothing ties the two together, so another fleet's handle may find, move or remove the wrong courier. The same goes for a copy of a fleet, with handles given out after it was made.
- **A program that says `must not panic` can't use the package.** The compiler keeps run-time checks on many of its indexes and sums, though none of them can fail.
- **Drained reserves make changes slow.** The array has `reserve` spare slots for each group, 4 by default, and a steady drift toward some zones uses them up there. A single change never regroups, so it may then move hundreds of records. Send such changes in large batches, raise `reserve`, or call `restore_reserves` when `move` starts to return large numbers.
- **Three kinds of mixed batch are slow.** Any other takes at most twice as long as the separate calls to `remove`, `apply` and `add_all`.
  - A batch of fewer than 20 steps can take up to five times as long, which is up to 300 ns more.
  - Each joiner needs a slot before any change is made. If thousands of them need the very slots that the changes are going to free, far from where the leavers were, the batch may be regrouped where the separate calls wouldn't be. One of 45,000 steps took 18 ms, against 2 ms.
  - A batch that's just large enough to be regrouped can take four times as long, since the method is chosen by moves and not by time.
- **Call `members` once for each scan.** In a large fleet it starts to load the slice into the cache, so use `count` if you only want the size.
- **Use `move` for just a few distant changes.** A batch of those copies every group's boundaries.
- **The capacity can fall.** Each handle has an id, which is used again once its courier has left. After 2^32 - 1 couriers have used an id, it's retired for good, so that no old handle finds a new courier. The fleet then holds one courier fewer, even after `clear`. A minute of nothing but adding and removing one courier retires an id.

## The calls
| Call | What it does |
|-|-|
| `Fleet.new(setup, blank)` | Allocates everything. `blank` fills the empty slots, and is never seen. |
| `add_all(arrivals)` | Adds a batch of couriers, whose handles are then in the slices. Use it to load a fleet. |
| `members(group)` | Returns the group's slice. |
| `count(group)` | Returns how many couriers are in the group. |
| `move(handle, group)` | Changes a courier's group, and returns how many records changed slots. |
| `get(handle)` | Returns the record, which you can change in place, or none if it was removed. |
| `has(handle)`, `group_of(handle)`, `size` | Say whether a courier is there, where, and how many are. |
| `add(record, group)` | Adds a courier, and returns its handle. |
| `remove(handle)` | Takes a courier out and returns its record. If it was already removed, this returns none and changes nothing. |
| `apply(changes)` | Makes a batch of changes, and returns the method and the number of moves. A courier's last change is the one that counts. |
| `change_shift(steps, edit answers)` | Makes a mixed batch of joins, leaves and changes. |
| `restore_reserves()` | Spreads the empty slots evenly again. |
| `clear()` | Empties the fleet for the next day, and returns how many couriers it took out. |

A batch is made by one of two methods. With *chains*, each change passes an empty slot across the groups on its way, as `move` does. A *regroup* lays all of the groups out again. [How it works](docs/how-it-works.md) explains both, and [Speed](docs/speed.md) has the timings and the memory that a fleet takes.

### Changing shifts
`change_shift` takes one list of steps, in any order, and makes all of them or none. What each step gives goes at the same position in a space of yours, which you can set up once, as long as your longest batch.

```stet
import city/couriers { Answer, Fleet, Group, Setup, Step }

data Rider { badge: Int }

fn main() {
  (free, busy) = (Group { zone: 0, status: 0 }, Group { zone: 0, status: 1 })
  var fleet = Fleet<Rider>.new(Setup { zones: 1, statuses: 2, capacity: 2 }, Rider { badge: 0 })
  var answers = List<Answer<Rider>>.filled(100, :nothing)
  ann = fleet.add(Rider { badge: 1 }, free)
  bo = fleet.add(Rider { badge: 2 }, busy)

  // The fleet is full, but Ann's leaving makes room.
  steps: [Step<Rider>; 3] = [:join(Rider { badge: 3 }, free), :leave(ann), :change(bo, free)]
  outcome = fleet.change_shift(steps, edit answers)
  Console.print("Made by {outcome.method.name}, in {outcome.moves.with_noun("move", "moves")}.")

  if answers[0] is :joined(handle) { fleet.move(handle, busy) }
  if answers[1] is :left(rider) { Console.print("Courier {rider.badge} signed off.") }
}
```

It prints this:

```text
Made by chains, in 1 move.
Courier 1 signed off.
```

The result is as if the steps were made one at a time, in order, except that each leaver makes room for one joiner wherever the two stand, unless its id is retired. A refused batch changes nothing, in the fleet or in `answers`. It fails with the first of these that applies:
1. `TooLittleSpace`, if `answers` is shorter than `steps`. A change needs an answer too, which is `:nothing`.
2. `BadChange`, with the position of the first step whose group doesn't exist, or else whose courier isn't in the fleet. One who left at an earlier step isn't.
3. `BadChange` with the reason `:full`, at the first join that doesn't fit once all the leavers are counted.

Taking a leaver out and first writing a joiner aren't moves. Every other shift of a record is, such as one that closes up behind a leaver.

### Emptying the fleet
`clear` is never refused. The fleet keeps its memory and its setup, and the reserves go back to where a new fleet has them. So the same calls then give the same slices in the same order, and the same methods, moves and refusals, as in a new fleet, unless an id has been retired. Yesterday's handles never find anyone again, so today's needn't equal those that a new fleet would give.

## More about the proofs
These finer rules are proved too.

- **Room.** A fleet can hold its capacity, less one courier for each retired id. An id is only retired once 2^32 - 1 couriers have used it.
- **Mixed batches.** Each join gives a new handle of its own, which finds its record in its group, and each leave gives its own courier's record. Everyone else ends in the group of their last change, if they have one. Nobody else appears, and the answers beyond the last step are left alone. A refusal goes by the order under "Changing shifts".
- **A mixed batch's moves.** One of nothing but leaves reports at most one move for each. One that's regrouped reports at most one for each leaver, plus one for each courier in the fleet afterwards.
- **Reserves.** `restore_reserves` changes nobody's record or group, and leaves gaps that differ by at most one slot.
- **Emptying.** `clear` is never refused, and returns the size just before. Afterwards the size is 0, every group still exists and has an empty slice, and no earlier handle ever finds anyone. Each courier that it takes out makes room for another, unless its id is retired. Whatever calls came before, every group and every gap of empty slots is back where it was at setup. How the next day then goes is only tested.
- **Chains or a regroup.** A batch is regrouped only if that's estimated to take fewer moves than chains. When a regroup has the lower estimate, and the chains' is above the number of groups, the batch is always regrouped. A mixed batch makes this choice just once.
- **Estimates.** Neither estimate is ever too low. For each courier who changes groups, the estimate for chains can be up to two moves too high, and the one for a regroup up to one. So a regroup can win over chains that would have taken far fewer moves, or none.
- **Large batches.** Add the number of groups to half the fleet's size after a batch. If more couriers than that change groups, the batch goes straight to a regroup, and no chain is run or rehearsed.

The proofs have these limits.

- They're checked for particular record types: Int, and those of the demo and the benchmarks. A program that imports the package proves some of the claims again for its own type, which adds up to a minute to its first `stet prove`. The laws in proved.stet are just for Int.
- They say nothing about which courier another fleet's handle finds.
- Moves are counted by comparing each courier's slot before and after a chain or a regroup. The proofs say nothing about time, or about how much memory `Fleet.new` takes, and running out stops the program.
