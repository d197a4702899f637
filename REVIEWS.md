# Reviews

## 2027-01-07, at 9d7567b
I found no bug.

### What I tried
- **The next day.** I ran five days of random calls on each of 582 setups, with `clear` each night, and compared each day with a new fleet and a plain list. The slices' order, methods, moves and refusals all agreed, and no earlier day's handle found anyone. The setups had capacities of 0, 1 and around 64, reserves down to 0, and 1 to 65,537 groups. The calls had rushes on one group, couriers named twice, stale handles and overfull batches.
- **Emptying's speed,** against removing one by one, for up to 20 million couriers, spread evenly, at random or at one depot. A million in 4,000 groups took 2 ms against 8 to 11 ms.
- **Use from another project.** Both of README.md's examples run. Emptying works with records that are empty, optional, NaN or 40 KB, and leaves a copy of the fleet alone. Keeping a slice across `clear` doesn't compile.
- **Bad setups.** Those with no groups, negative sizes or huge ones are refused with the right reason.

### For the owner to decide
README.md or NOTES.md names each of these gaps, and I saw each one. The first two are the open questions in NOTES.md.

1. **Emptying doesn't give back a retired id's room.** With a capacity of 1, I added a courier and emptied the fleet 2^32 - 1 times, which took 69 s. The empty fleet then refused `add` as full, even after another `clear`.
2. **Emptying isn't always quicker than the removals.** With 1,000 couriers in 4,000 groups it took 14 µs against 5 to 7 µs. Its lead is already gone with exactly one courier in every group, where NOTES.md still promises one. For a million, both took 5 to 6 ms, and either could win by up to 6%.

You've settled the rest before. They're here because they could still hurt a user.

3. **Another fleet's handle acts on the wrong courier, with no warning.** I added 10 to one new fleet and 20 to another. The first's handle removed 20 from the second. A handle given out after a fleet was copied also found the wrong courier in the copy.
4. **A smaller batch can take far longer than a large one.** In an empty fleet with a million groups and a capacity of a million, `add_all` of 500,000 to the last group took 16 s. A million took 34 ms.
5. **A regroup can take more moves than chains would.** With 3 zones, 1 status, capacity 1,000 and reserve 0, I added 400 couriers to zone 0, and then 400 to zone 1. Sending zone 0's slice to zone 1, last first, took 400 moves by `apply`, and none by `move`.
6. **A mixed batch is slow if its joiners need the slots that its changes free.** One of 45,000 steps took 7.4 ms, against 0.8 ms for the separate calls.

### What README.md calls proved
I planted two slips in a scratch copy. Each passed `stet prove` and failed `stet test`, so these rules are only tested:
- A batch stays with chains if their estimate is no higher than the number of groups. README.md called that proved. The slip used 0 for that number.
- A new fleet has the reserve that was asked for. README.md didn't say either way. The slip gave it none.
