# Reviews

## 2027-01-07, at 9d7567b
I found no bug.

### What I tried
- **The next day.** I ran five days of random calls on each of 582 setups, with `clear` each night, and compared each day with a new fleet and a plain list. The slices' order, methods, moves and refusals all agreed, and no earlier day's handle found anyone. The setups had capacities of 0, 1 and around 64, reserves down to 0, and 1 to 65,537 groups. The calls had rushes on one group, couriers named twice, stale handles and overfull batches.
- **Emptying's speed,** against removing one by one, for up to 20 million couriers, spread evenly, at random or at one depot. A million in 4,000 groups took 2 ms against 8 to 11 ms.
- **Use from another project.** Both of README.md's examples run. Emptying works with records that are empty, optional, NaN or 40 KB, and leaves a copy of the fleet alone. Keeping a slice across `clear` doesn't compile.
- **Bad setups.** Those with no groups, negative sizes or huge ones are refused with the right reason.

### For the owner to decide
README.md or NOTES.md names each of these gaps, and I saw each one. The first two are the open questions in NOTES.md.

1. **Emptying doesn't give back a retired id's room.** With a capacity of 1, I added a courier and emptied the fleet 2^32 - 1 times, which took 69 s. The empty fleet then refused `add` as full, even after another `clear`.
2. **Emptying isn't always quicker than the removals.** With 1,000 couriers in 4,000 groups it took 14 µs against 5 to 7 µs. Its lead is already gone with exactly one courier in every group, where NOTES.md still promises one. For a million, both took 5 to 6 ms, and either could win by up to 6%.

You've settled the rest before. They're here because they could still hurt a user.

3. **Another fleet's handle acts on the wrong courier, with no warning.** I added 10 to one new fleet and 20 to another. The first's handle removed 20 from the second. A handle given out after a fleet was copied also found the wrong courier in the copy.
4. **A smaller batch can take far longer than a large one.** In an empty fleet with a million groups and a capacity of a million, `add_all` of 500,000 to the last group took 16 s. A million took 34 ms.
5. **A regroup can take more moves than chains would.** With 3 zones, 1 status, capacity 1,000 and reserve 0, I added 400 couriers to zone 0, and then 400 to zone 1. Sending zone 0's slice to zone 1, last first, took 400 moves by `apply`, and none by `move`.
6. **A mixed batch is slow if its joiners need the slots that its changes free.** One of 45,000 steps took 7.4 ms, against 0.8 ms for the separate calls.

### What README.md calls proved
I planted two slips in a scratch copy. Each passed `stet prove` and failed `stet test`, so these rules are only tested:
- A batch stays with chains if their estimate is no higher than the number of groups. README.md called that proved. The slip used 0 for that number.
- A new fleet has the reserve that was asked for. README.md didn't say either way. The slip gave it none.

## 2027-01-08, at d5da62d
I found three bugs, all of speed. I saw no wrong record, group or handle.

### Bugs, worst first
Each fleet has 4 statuses and Int records, and was built with `stet build`. Groups are written (zone, status). The separate calls are `remove` for each leaver, then `apply`, then `add_all`, on a copy of the same fleet.

1. **Loading a fleet that has no reserve can take 15 minutes.**
   - Input: a new fleet with 250,000 zones, a capacity of a million and a reserve of 0. One `add_all` brings a million couriers to (0,0).
   - Right: a second or less. README.md says to load a fleet with `add_all`, and NOTES.md allows a reserve of 0. The same load takes 79 ms with a reserve of 1, and 70 ms with 240,000 zones and no reserve.
   - Seen: it took 880 s, and reported chains and 0 moves. With 25,000 zones and a capacity and load of 100,000 it took 7.6 s, against 12 ms with the default reserve. Twice that size took 29 s.
   - README.md does warn that empty groups take time, and the owner has settled that no batch is regrouped just to save time. But the worst that users are told of is 15 s, so I count this as minutes of work where seconds would do.

2. **A shift change at a few depots can take hundreds of times as long as the separate calls.**
   - Input: Z zones, a capacity of a million and the default reserve. One `add_all` brings 400,000 couriers to (0,0), and then 500,000 to (Z/2,0). One `change_shift` has those 500,000 leave, changes the 400,000 to (Z-1,3), and joins 500,000 to (Z/2,0). The leavers and the changes are in their slices' order.
   - Right: about as long as the separate calls. NOTES.md promises that, apart from three cases, and this is none of them. The joiners take the places of their own group's leavers, and need no slot that a change frees. The third case is up to four times as slow, and is about a batch whose parts would go by chains. Here `apply` and `add_all` are both regrouped.
   - Seen:

     | Z | `change_shift` | The separate calls |
     |-|-|-|
     | 1,000, as in README.md's timings | 0.37 to 0.53 s, by a regroup | 42 to 57 ms |
     | 25,000 | 6.2 to 6.5 s, by a regroup | 43 to 63 ms |
     | 100,000 | 21 to 22 s, by chains | 57 to 76 ms |
     | 100,000, with a reserve of 0 | 57 to 62 s, by a regroup | 78 to 85 ms |

3. **A mixed batch of many leaves can take three or four times as long as `remove`.** This one is minor.
   - Input: a full fleet of 10,000, spread evenly over 20 zones. One `change_shift` has the first 3,000 leave, taking the groups and their slices in order.
   - Right: about as long as 3,000 calls of `remove` that keep each record, by the same rule in NOTES.md. Its exception is for a batch of just one leave.
   - Seen: 78 to 118 µs against 26 to 31 µs, as medians of 15 runs. For 300,000 of a million in 1,000 zones, it took 2.1 to 2.6 times as long. In random order, as bench/shift.stet has them, the small fleet is still 2.7 times as slow, but the large one keeps up.

### What I tried
The last review was mostly about emptying, so I looked at batches, and at what a caller can do.
- **Mixed batches against the separate calls,** in 2,930 random shift changes of up to 2 million steps, with couriers spread evenly, in a region or at one depot. Every group ended with the same count and the same sum of records either way.
- **Crowded depots among empty groups,** with up to a million groups, and reserves of 0, 1 and 4.
- **Arguments that come from the fleet itself,** such as a slice's own record given to `add`, or its handle and a group in its record given to `move`. I ran 300 fleets for 3,000 rounds each, with large records and no reserve, and they agreed with a plain list.
- **Misuse.** Moving couriers while scanning their slice, reordering a slice, changing a handle or the size, and editing a record across a `move` don't compile.
- **Shipping a program that imports the package.** One that makes every kind of change, with floats, a variant, a ranged type and a handle in its record, passes `stet prove`, `stet prove deps` and `stet release`.

### For the owner to decide
The last review's six gaps still stand, as the code hasn't changed. These add to them.

1. **Empty groups can cost `apply` far more than README.md's figures suggest.** With a million groups, and a full fleet of a million in the first, sending 40,000 to the last took 0.27 s with the default reserve, and 73 s with none. README.md doesn't say that the reserve matters here.
2. **A program with `must not panic` can't use the package,** though README.md says that no call panics. `stet prove` rejects even `Fleet.new` and `add` there, for the run-time checks that remain. A caller's own `claim never panics` on those two calls is proved.
