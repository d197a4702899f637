# Notes

## Open questions about the spec
- The spec doesn't say what a courier's record holds, or which statuses there are. The caller
  chooses both: a record is any plain value, and zones and statuses are numbered from 0.
- It doesn't say whether a batch can add and remove couriers. Here one kind of batch changes groups,
  another adds couriers, and removals are made one at a time, since they never start a chain.
- It doesn't say whether single changes should ever regroup. Here they don't, so that each stays
  within rule 3, and the caller can restore the reserves.

## Rules that must always hold
1. Each courier is in exactly one group's slice: that of the zone and status that I last gave it.
2. My handle finds my courier, with its record intact, after any move. Once the courier is removed,
   the handle finds nobody.
3. A change moves the courier, and at most one other record for each boundary between its old group
   and its new one.
4. A batch is regrouped wholesale only when that's estimated to take fewer moves.
5. Nothing is allocated after setup.
6. A call that's refused changes nothing.

## Other rules
- If a batch names a courier more than once, its last change counts, and the courier makes one trip.
- A batch with a bad item is refused whole, and the failure gives the first such item's position.
- A move to the group that a courier is already in does nothing, and takes 0 moves.
- The moves that `add_all` reports leave out writing each new courier into its first slot.
- Any one group can hold the whole capacity, whatever the reserve, which may be 0.
- A fleet has fewer than 2^32 groups, and fewer than 2^32 slots, counting the reserves.
- After 2^32 - 1 couriers have used one handle's id and been removed, the id is retired, and the
  capacity falls by one. Otherwise an old handle could find a new courier.
