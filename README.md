# couriers
A Stet package that keeps every courier in one array, grouped by zone and status, so that a dispatcher can scan one zone's free couriers as a slice. Couriers move within the array as they change groups, and a handle finds its courier wherever it is. Nothing is allocated after setup.

Add it to a program with `stet add PATH/TO/couriers city/couriers`, and then:

```stet
import city/couriers { Change, Fleet, Group, Setup }

type Status = free | busy
data Rider { badge: Int }

fn group(zone: Int, status: Status) -> Group { Group { zone, status: Int(status) } }

fn main() {
  setup = Setup { zones: 20, statuses: Status.all.size, capacity: 1000 }
  var fleet = Fleet<Rider>.new(setup, blank: Rider { badge: 0 })
  ann = fleet.add(Rider { badge: 1 }, group(3, :free))
  bo = fleet.add(Rider { badge: 2 }, group(3, :free))

  fleet.move(ann, group(3, :busy))
  fleet.apply([Change { courier: bo, to: group(7, :free) }])

  for courier in fleet.members(group(7, :free)) {
    Console.print("courier {courier.record.badge} is free in zone 7")
  }
}
```

A record is any plain value of yours: one that holds no Text, List or borrow. Zones and statuses are numbered from 0. demo/main.stet is a small dispatcher to start from.

| Call | What it does |
|-|-|
| `Fleet.new(setup, blank)` | Allocates everything. `blank` fills the empty slots, and is never seen. |
| `members(group)` | Returns the group's slice, in no particular order. Each item has a `record` and a `handle`. |
| `count(group)` | Returns how many couriers are in the group. |
| `get(handle)` | Returns the record, which you can change in place, or none if it was removed. |
| `has(handle)`, `group_of(handle)`, `size` | Say whether a courier is there, where, and how many are. |
| `add(record, group)` | Adds a courier, and returns its handle. |
| `remove(handle)` | Takes a courier out, and returns its record. |
| `move(handle, group)` | Changes a courier's group, and returns how many records changed slots. |
| `apply(changes)` | Makes a batch of changes, and returns the method and the number of moves. |
| `add_all(arrivals)` | Adds a batch of couriers, whose handles are then in the slices. Use it to load a fleet. |
| `change_shift(steps, edit answers)` | Makes a mixed batch of joins, leaves and changes. See below. |
| `restore_reserves()` | Spreads the empty slots evenly again. |
| `clear()` | Empties the fleet for the next day, and returns how many couriers it took out. See below. |

A call fails if its group doesn't exist, if the fleet is full, or if it moves a courier who was removed. Use a handle only with the fleet that it came from.

The capacity can fall. Once 2^32 - 1 couriers have used one handle's id, the id is retired, so that no old handle finds a new courier. A freed id is soon used again, so a minute of nothing but adding and removing one courier retires one.

## Changing shifts
`change_shift` takes one list of steps, in any order, and makes all of them or none. What each step gives goes at the same position in a space of yours, which you can set up once, as long as your longest batch.

```stet
import city/couriers { Answer, Fleet, Group, Setup, Step }

data Rider { badge: Int }

fn main() {
  (free, busy) = (Group { zone: 0, status: 0 }, Group { zone: 0, status: 1 })
  var fleet = Fleet<Rider>.new(Setup { zones: 1, statuses: 2, capacity: 2 }, Rider { badge: 0 })
  var answers = List<Answer<Rider>>.filled(100, :nothing)
  ann = fleet.add(Rider { badge: 1 }, free)
  bo = fleet.add(Rider { badge: 2 }, busy)

  // The fleet is full, but Ann's leaving makes room.
  steps: [Step<Rider>; 3] = [:join(Rider { badge: 3 }, free), :leave(ann), :change(bo, free)]
  outcome = fleet.change_shift(steps, edit answers)
  Console.print("made by {outcome.method.name}, in {outcome.moves} moves")

  if answers[0] is :joined(handle) { fleet.move(handle, busy) }
  if answers[1] is :left(rider) { Console.print("courier {rider.badge} signed off") }
}
```

The result is as if the steps were made one at a time, in order, except that each leaver makes room for one joiner wherever the two stand, unless its id is retired. A refused batch changes nothing, in the fleet or in `answers`. It fails with the first of these that applies:
1. `TooLittleSpace`, if `answers` is shorter than `steps`. A change needs an answer too, which is `:nothing`.
2. `BadChange`, with the position of the first step whose group doesn't exist, or else whose courier isn't in the fleet. One who left at an earlier step isn't.
3. `BadChange` with the reason `:full`, at the first join that doesn't fit once all the leavers are counted.

Taking a leaver out and first writing a joiner aren't moves. Every other shift of a record is, such as one that closes up behind a leaver.

## Emptying the fleet
`fleet.clear()` takes everyone out, and returns how many that was. It's never refused. The fleet keeps its memory, and the zones, statuses, capacity and reserve that you set up, and the reserves go back to where a new fleet has them. So the same calls then give the same slices in the same order, and the same methods, moves and refusals, as in a new fleet.

Two things do carry over:
- Yesterday's handles never find anyone again, just as after `remove`. So today's handles needn't equal those that a new fleet would give.
- A retired id stays retired, so the capacity that it cost doesn't come back. Emptying counts as one removal for each id that's in use, and wears out no other.

## How it works
Groups lie in order of zone and then status, with gaps of empty slots between them. The array has `reserve` spare slots for each group (4 by default), beyond the capacity.

**A change** fills the courier's old slot from the end of its group, and takes a vacancy from the gap nearest to the new group. Each group in between passes the vacancy on by moving one record from one end to the other. Here x goes from the first group to the third, with no reserve:

    a x b | c d e | f g
    a b . | c d e | f g     b fills the hole
    a b | e c d | . f g     e crosses its group
    a b | e c d | x f g     x takes the vacancy

An empty group takes no move, and a chain skips a run of them in about the same time, however long the run is.

**A batch** is first rehearsed on a copy of the boundaries, to estimate what its chains would take, unless its size and its distances already settle that. If that's more moves than there are groups, a counting regroup is planned too, and it's used if it's estimated to take fewer moves. A regroup works in place, moves each courier at most once, and leaves the reserves evenly spread.

**A mixed batch** checks all its steps, and takes out the leavers. It then writes each joiner into its group, or if that has no empty slot beside it, into one that has. The changes, and the trips of the joiners who had to wait, are then made as one batch, with one choice of method.

A steady drift toward some zones uses up the reserves there, and chains then get long. A single change never regroups, so send such changes in large batches, raise `reserve`, or call `restore_reserves` when `move` starts to return large numbers.

## Speed
These times were taken on a shared Xeon, where runs differ by 2x or more. Most of the time is spent waiting for memory.

bench/day.stet runs a dispatcher's busy day, with a million couriers and 3 million orders. It takes 7 to 11 s and 65 MB, counting the caller's own lists. Over half of that time is the caller's scans, and most of the rest is chains.

Below are times for each change, from `stet build bench/main.stet -o tmp/bench`, with a million couriers in 4,000 groups and the default reserve. The first two columns are averages over 100,000 changes.

| The changes | One at a time | Batches of 1,000 | A batch of a million |
|-|-|-|-|
| To another status | 140 ns, 1.5 moves | 70 ns, 1.5 moves | 90 ns, 0.5 moves |
| To any group | 160 ns, 2 moves | 85 ns, 2 moves | 100 ns, 0.9 moves |
| A rush, with half going to 6% of the zones | 5 µs, 955 moves | 5 µs, 609 moves | 100 ns, 1 move |

Below are times for each step of a shift change, from bench/shift.stet, with the same fleet when it's full. A third of the steps are of each kind, and they're shuffled. The second time is for separate calls: `remove` for each leaver, `apply` and `add_all`. It leaves out sorting the steps by kind, and scanning for the joiners' handles.

| The shift change | 3 steps | 3,000 steps | A large batch |
|-|-|-|-|
| To any group | 80 ns, 80 ns | 65 ns, 50 ns | 900,000 steps: 90 ns, 70 ns |
| A rush, with all going to 6% of the zones | 5.4 µs, 4.7 µs | 4.6 µs, 4.2 µs | 900,000 steps: 140 ns, 160 ns |
| In each zone, joiners replace those who go to rest | | 75 ns, 70 ns | 300,000 steps: 105 ns, 75 ns |

A mixed batch checks every step before it makes any, which shows most when the couriers are already in the cache, or come in their slices' order. Many such leaves take 1.6 to 1.8 times as long as `remove`, and a shift change of 1.4 million steps at three depots takes 1.2 to 1.7 times as long as the separate calls. Three kinds of mixed batch can take more than twice as long:
- A batch of fewer than 20 steps. One leave takes up to five times as long as `remove`, and two take three times as long. That's up to 300 ns more for the batch.
- Each joiner needs a slot before any change is made. If thousands of them need the very slots that the changes are going to free, far from where the leavers were, the batch may be regrouped where `apply` and then `add_all` wouldn't be. One of 45,000 steps took 18 ms, against 2 ms.
- The method goes by moves and not by time, and a regroup's moves are slower than a long chain's. So a batch that's just large enough to be regrouped can take four times as long as its parts would by chains.

Below are times to empty a full fleet, from bench/clear.stet. `clear` takes about 2 ns for each courier, and 4 to 10 ns for each group. So with at least as many groups as couriers it can be slower than the removals alone, which leave the reserves where they were.

| The fleet | `clear` | `remove` for each courier | That, with collecting the handles and `restore_reserves` |
|-|-|-|-|
| A million in 4,000 groups | 2 ms | 15 ms | 17 ms |
| A million in a million groups | 12 ms | 37 ms | 52 ms |
| 10,000 in 4,000 groups | 38 µs | 110 µs | 150 µs |
| 1,000 in 4,000 groups | 16 µs | 8 µs | 38 µs |
| 1,000 in a million groups | 3.7 ms | 12 µs | 7.2 ms |

A batch's time goes by its steps, its moves and the fleet's size, whatever the reserve and wherever the depots lie. With up to a million groups and couriers, one of a million steps takes well under 3 s. These are from test/time_past_empty_groups.stet, with a capacity of a million.

| The batch | Groups | Reserve | Time |
|-|-|-|-|
| Adding a million to the first group | A million | 0 | 0.3 s |
| Then sending 40,000 of them to the last | A million | 0 | 15 ms |
| Adding 500,000 to the last group | A million | 4 | 0.15 s |
| A shift change of 1.4 million steps at three depots | 4,000 to 400,000 | 4 or 0 | 0.1 to 0.2 s |

Some work takes time but no moves, and so doesn't sway the choice of method. It matters to a small batch in a large fleet:
- A batch of only a few distant changes copies the boundaries, which takes 20 µs for 100,000 groups. Use `move` for those.
- A regroup reads a bit for each slot, however few couriers it moves. That takes about 15 µs for a million.

A scan takes 2 to 3 ns for each courier. In a fleet of over 32,768, `members` starts to load up to 1,024 of the slice's couriers into the cache, which can take a microsecond. So call it once for each scan, and use `count` if you only want the size.

Apart from the records, a fleet takes about 21 bytes for each courier, 8 for each spare slot, and 32 for each group. Six of a courier's bytes are for batches, and are only touched as far as the largest batch needs. With over 65,536 groups, a courier takes 4 bytes more.

## What's proved
These hold for a fleet of any size, after any series of calls. The claims are in couriers.stet, and those about several calls are in proved.stet.

- **Slices.** Each courier is in exactly one group's slice, once, and that's the group that it was last given. A slice has nobody else, and `count` is its size.
- **Handles.** A handle finds its courier, with its record intact, until the courier is removed or the fleet is emptied. From then on it finds nobody, and it's never given out again. Editing a record through its handle changes no other record, and nobody's group.
- **What each call does.** `add` and `add_all` give each arrival a new handle, which finds its record in its group. `remove` returns the courier's record. `move` and `apply` put each courier that they name in the last group given for it. None of them changes anyone else's record or group, and nor does `restore_reserves`, which leaves gaps that differ by at most one slot.
- **Refusals.** A call is refused if its group doesn't exist, its courier isn't in the fleet, there's no room, or there's too little space for its answers, and never otherwise. The failure gives the reason. A refused call changes nothing, and nor does a `remove` that returns none. A refused batch reports its first bad item, which for a mixed batch goes by the order under "Changing shifts".
- **Room.** A fleet can hold its capacity, less one courier for each retired id. An id is only retired once 2^32 - 1 couriers have used it.
- **Mixed batches.** Each join gives a new handle of its own, which finds its record in its group. Each leave gives its own courier's record, and that handle never finds anyone again. Everyone else keeps their record, and ends in the group of their last change, if they have one. Nobody else appears, and the answers beyond the last step are left alone.
- **Emptying.** `clear` is never refused, and returns the size just before. Afterwards the size is 0, every group still exists and has an empty slice, and no earlier handle ever finds anyone. Each courier that it takes out makes room for another, unless its id is retired. Whatever calls came before, every group and every gap of empty slots is back where it was at setup. How the next day then goes is only tested.
- **Moves.** `move` returns how many couriers ended up in other slots. Apart from the courier itself, that's at most one for each boundary between the two groups. A mixed batch of nothing but leaves reports at most one move for each. One that's regrouped reports at most one for each leaver, plus one for each courier in the fleet afterwards.
- **Chains or a regroup.** A batch is regrouped only if that's estimated to take fewer moves than chains. When a regroup has the lower estimate, and the chains' is above the number of groups, the batch is always regrouped. A mixed batch makes this choice just once.
- **Estimates.** Neither estimate is ever too low. For each courier who changes groups, the estimate for chains can be up to two moves too high, and the one for a regroup up to one. So a regroup can win over chains that would have taken far fewer moves, or none.
- **Large batches.** Add the number of groups to half the fleet's size after a batch. If more couriers than that change groups, the batch goes straight to a regroup, and no chain is run or rehearsed.
- **No call panics or runs forever,** and only `Fleet.new` allocates. The compiler still keeps run-time checks on many indexes and sums, but none can fail. Because of those checks, a program that forbids all panics with `must not panic` can't use the package.

The proofs rest on claims that keep the tuned parts in step: the bits for open gaps and filled groups with the edges, and the edges that a chain skips with where they should be (src/layout.stet), the summaries of those bits (src/mark_tree.stet), and the free ids' bits with their count and their stack of blocks (src/directory.stet). A mixed batch also rests on claims about its passes (src/shift.stet) and how they find their steps (src/sieve.stet). The plain models that the claims use are in src/shape.stet, src/seating.stet and src/schedule.stet.

### Where the proofs stop
- They're checked for particular record types: Int, and those of the demo and the benchmarks. A program that imports the package proves some of the claims again for its own type, which adds up to a minute to its first `stet prove`. The laws in proved.stet are just for Int.
- Nothing ties a handle to its fleet, so one from another fleet may find, move or remove the wrong courier. The same goes for a copy of a fleet, with handles given out after it was made.
- Moves are counted by comparing each courier's slot before and after a chain or a regroup. The proofs say nothing about time, or about how much memory `Fleet.new` takes, and running out stops the program.

## What's only tested
- The order within each slice, and which end of a group gives up a slot on `remove`. test/plain.tests has a plain version of the chains and the regroup. On generated runs, the package has to put each courier in the same place as that does, and report the same methods and moves.
- How many records `add` and `remove` move, and the exact number that a batch reports for its chains. The same plain version checks those.
- That `add_all` makes one batch of the arrivals whose group has no empty slot beside it, and doesn't start a chain for each. The rules on batches are proved of that batch.
- Which trips a mixed batch makes, and in what order, where its joiners wait, and the exact number of moves that it reports. The rules on batches are proved of those trips, and the same plain version checks the rest. couriers.tests checks that changes alone do just what `apply` does.
- That a batch always goes by chains if their estimate is no higher than the number of groups. That spares a small batch the time that planning a regroup takes.
- That a new fleet has the reserve that you asked for.
- That an emptied fleet goes on to give the same slices, methods and moves as a new one. test/plain.tests runs one fleet for several days, and compares each day with a new plain version.
- How long a batch takes. test/time_drawn_batches.stet times drawn batches against their steps, their moves and the fleet's size, and test/time_past_empty_groups.stet times some that pass a million empty groups. test/time_mixed_against_separate.stet times mixed batches against the separate calls.
- The failures' messages, and the two numbers in a `TooLittleSpace`.

Tests also check the proved rules from outside. test/model.tests compares the package with a plain list on generated steps, which include removed couriers' handles, groups that don't exist, edits through a handle and emptying. test/million_changes.stet runs a million couriers through every kind of change, test/million_mixed_batch.stet through a mixed batch of 900,000 steps, and test/time_regroup_into_one.stet times batches that send them all to one group. test/time_clear.stet empties such a fleet, times that against removing them one by one, and loads it again.
