# Speed
These times were taken on a shared Xeon, where runs differ by 2x or more. Most of the time is spent waiting for memory.

## Changes
bench/day.stet runs a dispatcher's busy day, with a million couriers and 3 million orders. It takes 7 to 11 s and 65 MB, counting the caller's own lists. Over half of that time is the caller's scans, and most of the rest is chains.

Below are times for each change, from `stet build bench/main.stet -o tmp/bench`, with a million couriers in 4,000 groups and the default reserve. The first two columns are averages over 100,000 changes.

| The changes | One at a time | Batches of 1,000 | A batch of a million |
|-|-|-|-|
| To another status | 140 ns, 1.5 moves | 70 ns, 1.5 moves | 90 ns, 0.5 moves |
| To any group | 160 ns, 2 moves | 85 ns, 2 moves | 100 ns, 0.9 moves |
| A rush, with half going to 6% of the zones | 5 µs, 955 moves | 5 µs, 609 moves | 100 ns, 1 move |

## Mixed batches
Below are times for each step of a shift change, from bench/shift.stet, with the same fleet when it's full. A third of the steps are of each kind, and they're shuffled. The second time is for separate calls: `remove` for each leaver, `apply` and `add_all`. It leaves out sorting the steps by kind, and scanning for the joiners' handles.

| The shift change | 3 steps | 3,000 steps | A large batch |
|-|-|-|-|
| To any group | 80 ns, 80 ns | 65 ns, 50 ns | 900,000 steps: 90 ns, 70 ns |
| A rush, with all going to 6% of the zones | 5.4 µs, 4.7 µs | 4.6 µs, 4.2 µs | 900,000 steps: 140 ns, 160 ns |
| In each zone, joiners replace those who go to rest | | 75 ns, 70 ns | 300,000 steps: 105 ns, 75 ns |

A mixed batch checks every step before it makes any, which shows most when the couriers are already in the cache, or come in their slices' order. Many such leaves take 1.6 to 1.8 times as long as `remove`, and a shift change of 1.4 million steps at three depots takes 1.2 to 1.7 times as long as the separate calls. Three kinds of mixed batch can take more than twice as long:
- A batch of fewer than 20 steps. One leave takes up to five times as long as `remove`, and two take three times as long. That's up to 300 ns more for the batch.
- Each joiner needs a slot before any change is made. If thousands of them need the very slots that the changes are going to free, far from where the leavers were, the batch may be regrouped where `apply` and then `add_all` wouldn't be. One of 45,000 steps took 18 ms, against 2 ms.
- The method goes by moves and not by time, and a regroup's moves are slower than a long chain's. So a batch that's just large enough to be regrouped can take four times as long as its parts would by chains.

## Emptying
Below are times to empty a full fleet, from bench/clear.stet. `clear` takes about 2 ns for each courier, and 4 to 10 ns for each group. So with at least as many groups as couriers it can be slower than the removals alone, which leave the reserves where they were.

| The fleet | `clear` | `remove` for each courier | That, with collecting the handles and `restore_reserves` |
|-|-|-|-|
| A million in 4,000 groups | 2 ms | 15 ms | 17 ms |
| A million in a million groups | 12 ms | 37 ms | 52 ms |
| 10,000 in 4,000 groups | 38 µs | 110 µs | 150 µs |
| 1,000 in 4,000 groups | 16 µs | 8 µs | 38 µs |
| 1,000 in a million groups | 3.7 ms | 12 µs | 7.2 ms |

## Large fleets with empty groups
A batch's time goes by its steps, its moves and the fleet's size, whatever the reserve and wherever the depots lie. With up to a million groups and couriers, one of a million steps takes well under 3 s. These are from test/time_past_empty_groups.stet, with a capacity of a million.

| The batch | Groups | Reserve | Time |
|-|-|-|-|
| Adding a million to the first group | A million | 0 | 0.3 s |
| Then sending 40,000 of them to the last | A million | 0 | 15 ms |
| Adding 500,000 to the last group | A million | 4 | 0.15 s |
| A shift change of 1.4 million steps at three depots | 4,000 to 400,000 | 4 or 0 | 0.1 to 0.2 s |

Some work takes time but no moves, and so doesn't sway the choice of method. It matters to a small batch in a large fleet:
- A batch of only a few distant changes copies the boundaries, which takes 20 µs for 100,000 groups. Use `move` for those.
- A regroup reads a bit for each slot, however few couriers it moves. That takes about 15 µs for a million.

## Scans
A scan takes 2 to 3 ns for each courier. In a fleet of over 32,768, `members` starts to load up to 1,024 of the slice's couriers into the cache, which can take a microsecond. So call it once for each scan, and use `count` if you only want the size.

## Memory
Apart from the records, a fleet takes about 21 bytes for each courier, 8 for each spare slot, and 32 for each group. Six of a courier's bytes are for batches, and are only touched as far as the largest batch needs. With over 65,536 groups, a courier takes 4 bytes more.
