# Notes

## Open questions about the spec
- May a batch be regrouped to save time, when chains would take fewer moves? Here it isn't (rule 4).
  But a chain takes time for each empty group that it passes, so sending 400,000 couriers to one of
  a million empty groups takes 6 to 15 s. Counting a move for every boundary, even an empty group's,
  would bound that time, but the estimate could then be far above the real moves.
- How close does the chains' estimate have to be? Here it doesn't look at where a courier is in its
  slice. So sending a slice, in order, to the group in front of it can be regrouped in 252 moves
  where chains would take none. An exact estimate would have to rehearse the records' moves too.
- Should a handle from another fleet be refused? Here it isn't, and it may find, move or remove the
  wrong courier. Refusing it needs a tag for each fleet, which the caller would have to supply, and
  which makes either every handle larger or the ids retire sooner.
- May the capacity ever fall? Here it does when an id is retired (see the last rule). A freed id is
  soon used again, so a minute of nothing but adding and removing one courier retires one. A 64-bit
  generation would prevent that, but makes each slot larger.
- The spec doesn't say what a courier's record holds, or which statuses there are. The caller
  chooses both: a record is any plain value, and zones and statuses are numbered from 0.
- It doesn't say whether a batch can add and remove couriers. Here one kind of batch changes groups,
  another adds couriers, and removals are made one at a time, since they never start a chain.
- It doesn't say whether single changes should ever regroup. Here they don't, so that each stays
  within rule 3, and the caller can restore the reserves.

## Rules that must always hold
1. Each courier is in exactly one group's slice: that of the zone and status that I last gave it.
2. My handle finds my courier, with its record intact, after any move. Once the courier is removed,
   the handle finds nobody.
3. A change moves the courier, and at most one other record for each boundary between its old group
   and its new one.
4. A batch is regrouped wholesale only when that's estimated to take fewer moves.
5. Nothing is allocated after setup.
6. A call that's refused changes nothing.

## Other rules
- If a batch names a courier more than once, its last change counts, and the courier makes one trip.
- A batch with a bad item is refused whole, and the failure gives the first such item's position.
- A move to the group that a courier is already in does nothing, and takes 0 moves.
- The moves that `add_all` reports leave out writing each new courier into its first slot.
- Any one group can hold the whole capacity, whatever the reserve, which may be 0.
- A fleet has fewer than 2^32 groups, and fewer than 2^32 slots, counting the reserves.
- After 2^32 - 1 couriers have used one handle's id and been removed, the id is retired, and the
  capacity falls by one. Otherwise an old handle could find a new courier.
