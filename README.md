# couriers
A Stet package that keeps every courier in one array, grouped by zone and status, so that a dispatcher can scan one zone's free couriers as a slice. Couriers move within the array as they change groups, and a handle finds its courier wherever it is. Nothing is allocated after setup.

Add it to a program with `stet add PATH/TO/couriers city/couriers`, and then:

```stet
import city/couriers { Change, Fleet, Group, Setup }

type Status = free | busy
data Rider { badge: Int }

fn group(zone: Int, status: Status) -> Group { Group { zone, status: Int(status) } }

fn main() {
  setup = Setup { zones: 20, statuses: Status.all.size, capacity: 1000 }
  var fleet = Fleet<Rider>.new(setup, blank: Rider { badge: 0 })
  ann = fleet.add(Rider { badge: 1 }, group(3, :free))
  bo = fleet.add(Rider { badge: 2 }, group(3, :free))

  fleet.move(ann, group(3, :busy))
  fleet.apply([Change { courier: bo, to: group(7, :free) }])

  for courier in fleet.members(group(7, :free)) {
    Console.print("courier {courier.record.badge} is free in zone 7")
  }
}
```

A record is any plain value of yours: one that holds no Text, List or borrow. Zones and statuses are numbered from 0. demo/main.stet is a small dispatcher to start from.

| Call | What it does |
|-|-|
| `Fleet.new(setup, blank)` | Allocates everything. `blank` fills the empty slots, and is never seen. |
| `members(group)` | Returns the group's slice, in no particular order. Each item has a `record` and a `handle`. |
| `count(group)` | Returns how many couriers are in the group. |
| `get(handle)` | Returns the record, which you can change in place, or none if it was removed. |
| `has(handle)`, `group_of(handle)`, `size` | Say whether a courier is there, where, and how many are. |
| `add(record, group)` | Adds a courier, and returns its handle. |
| `remove(handle)` | Takes a courier out, and returns its record. |
| `move(handle, group)` | Changes a courier's group, and returns how many records changed slots. |
| `apply(changes)` | Makes a batch of changes, and returns the method and the number of moves. |
| `add_all(arrivals)` | Adds a batch of couriers, whose handles are then in the slices. Use it to load a fleet. |
| `restore_reserves()` | Spreads the empty slots evenly again. |

A call fails if its group doesn't exist, if the fleet is full, or if it moves a courier who was removed. Use a handle only with the fleet that it came from.

## How it works
Groups lie in order of zone and then status, with gaps of empty slots between them. The array has `reserve` spare slots for each group (4 by default), beyond the capacity.

**A change** fills the courier's old slot from the end of its group, and takes a vacancy from the gap nearest to the new group. Each group in between passes the vacancy on by moving one record from one end to the other. Here x goes from the first group to the third, with no reserve:

    a x b | c d e | f g
    a b . | c d e | f g     b fills the hole
    a b | e c d | . f g     e crosses its group
    a b | e c d | x f g     x takes the vacancy

**A batch** is first rehearsed on a copy of the boundaries, to estimate what its chains would take. If that's more moves than there are groups, a counting regroup is planned too, and it's used if it's estimated to take fewer moves. A regroup works in place, moves each courier at most once, and leaves the reserves evenly spread.

A steady drift toward some zones uses up the reserves there, and chains then get long. A single change never regroups, so send such changes in large batches, raise `reserve`, or call `restore_reserves` when `move` starts to return large numbers.

## Speed
These times were taken on a shared Xeon, where runs differ by 2x or more. Most of the time is spent waiting for memory.

bench/day.stet runs a dispatcher's busy day, with a million couriers and 3 million orders. It takes 7 to 11 s and 65 MB, counting the caller's own lists. Over half of that time is the caller's scans, and most of the rest is chains.

Below are times for each change, from `stet build bench/main.stet -o tmp/bench`, with a million couriers in 4,000 groups and the default reserve. The first two columns are averages over 100,000 changes.

| The changes | One at a time | Batches of 1,000 | A batch of a million |
|-|-|-|-|
| To another status | 140 ns, 1.5 moves | 70 ns, 1.5 moves | 90 ns, 0.5 moves |
| To any group | 160 ns, 2 moves | 85 ns, 2 moves | 100 ns, 0.9 moves |
| A rush, with half going to 6% of the zones | 5 µs, 955 moves | 5 µs, 609 moves | 100 ns, 1 move |

A scan takes 2 to 3 ns for each courier. In a fleet of over 32,768, `members` starts to load up to 1,024 of the slice's couriers into the cache, which can take a microsecond. So call it once for each scan, and use `count` if you only want the size.

Apart from the records, a fleet takes about 21 bytes for each courier, 8 for each spare slot, and 32 for each group. Six of a courier's bytes are for batches, and are only touched as far as the largest batch needs. With over 65,536 groups, a courier takes 4 bytes more.

## What's proved
- No method of a fleet allocates.
- A batch is regrouped only after its chains were estimated to take more moves than the regroup's plan. That the two estimates are right is only tested.
- An `add`, a `move` or an `apply` that fails changes nothing, and nor does a `remove` that returns none.

The proofs are checked for particular record types, such as Int.

## What's only tested
The package is compared with a plain list on generated steps, and on a million couriers, to test that:
- Each courier is in exactly one slice, which is its group's.
- A handle finds its courier after any move. Once that courier is removed it finds nothing, and never a later one.
- A change moves the courier, and at most one record for each boundary that it crosses.

tests/plain.tests has a plain version of the chains and the regroup. On generated runs, the package has to put each courier in the same place as that does, and report the same methods and moves.

Other tests run batches in both ways, and check that the estimate for chains is never too low and at most two moves too high for each courier, and that a regroup's is never too low and at most one too high. They also check that a refused `add_all` adds nobody. Indexes and arithmetic that the compiler can't prove safe are checked at run time.
