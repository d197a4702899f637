# Notes

## Rules that must always hold
1. Each courier is in exactly one group's slice: that of the zone and status that I last gave it.
2. My handle finds my courier, with its record intact, after any move. Each handle that I'm given is
   new. Once its courier has left, alone, in a mixed batch or by emptying, it never finds anyone again.
3. So that no old handle finds a new courier, an id is retired for good once 2^32 - 1 couriers have
   used it and left, in any of those ways. Nothing else wears an id out, and each one that's retired
   leaves room for one courier fewer.
4. A change moves the courier, and at most one other record for each boundary between its old group
   and its new one.
5. A batch is regrouped wholesale only when that's estimated to take fewer moves, and never just to
   save time.
6. Nothing is allocated after setup.
7. A call that's refused changes nothing, in the fleet or in my space for answers.
8. A mixed batch of joins, leaves and changes happens whole or not at all, and everyone ends with the
   record and group that its steps give, as if they were made one at a time, in order.
9. Emptying leaves nobody in any slice, and returns the size just before. Apart from retired ids, how
   things went before it makes no difference to the slices, methods, moves or refusals after it.
10. A batch's time goes by its steps, its moves and the fleet's size, and it doesn't pay for every
    empty group again for each courier. With up to a million steps, groups and couriers, and a few
    million moves, it takes 3 s at most, whatever the reserve and wherever the depots lie.

## Other rules
- A fleet has fewer than 2^32 groups, and fewer than 2^32 slots, counting the reserves.
- Any one group can hold the whole capacity, whatever the reserve, which may be 0.
- A move to the group that a courier is already in does nothing, and takes 0 moves.
- A courier whom a batch changes more than once makes one trip. One who's changed and then leaves
  makes none.
- The moves that `add_all` reports leave out writing each new courier into its first slot.
- A small mixed batch doesn't visit every courier.
- Emptying a full fleet is quicker than removing its couriers one by one. If it has at least as many
  groups as couriers, that counts collecting their handles and restoring the reserves.
