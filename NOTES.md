# Notes

## Open questions about the spec
None.

## Rules that must always hold
1. Each courier is in exactly one group's slice: that of the zone and status that I last gave it.
2. My handle finds my courier, with its record intact, after any move. Once the courier is removed,
   alone or by emptying the fleet, the handle finds nobody.
3. A change moves the courier, and at most one other record for each boundary between its old group
   and its new one.
4. A batch is regrouped wholesale only when that's estimated to take fewer moves, and never just to
   save time.
5. Nothing is allocated after setup.
6. A call that's refused changes nothing, in the fleet or in my space for answers.
7. A mixed batch of joins, leaves and changes happens whole or not at all, and everyone ends with the
   record and group that its steps give, as if they were made one at a time, in order.
8. Each handle that a mixed batch returns is new, and finds its own joiner. A leaver's handle never
   finds anyone again.
9. After emptying, nobody is in any slice, and the number returned is the size just before.
10. How things went before emptying makes no difference to the slices, methods or moves after it,
    except that a retired id still leaves room for one courier fewer.
11. A batch's time goes by its steps, its moves and the fleet's size. It doesn't pay for every empty
    group again for each courier.

## Other rules
- A batch of up to a million steps and a few million moves takes 3 s at most, with up to a million
  groups and a million couriers, whatever the reserve and wherever the depots lie.
- If a batch names a courier more than once, its last change counts, and the courier makes one trip.
- A batch with a bad item is refused whole, and the failure gives the first such item's position.
- A move to the group that a courier is already in does nothing, and takes 0 moves.
- The moves that `add_all` reports leave out writing each new courier into its first slot.
- Any one group can hold the whole capacity, whatever the reserve, which may be 0.
- A fleet has fewer than 2^32 groups, and fewer than 2^32 slots, counting the reserves.
- After 2^32 - 1 couriers have used one handle's id and been removed, the id is retired, and the
  capacity falls by one. Otherwise an old handle could find a new courier.
- A mixed batch needs space for one answer for each step, even a change, whose answer is nothing.
  An answer has its step's position, and any space beyond the last is left alone.
- A mixed batch's room is judged on all of it. Each leaver makes room for one joiner, wherever the two
  stand, unless its id is retired.
- A mixed batch is refused first for too little space. Next, it's refused at the first step whose
  group doesn't exist, or else whose courier isn't in the fleet or left at an earlier step. Last,
  it's refused as full, at the first join that doesn't fit once all the leavers are counted.
- A mixed batch gets one choice between chains and a regroup. A courier who's changed and then leaves
  makes no trip.
- A mixed batch's moves leave out taking a leaver out and first writing a joiner, and count every
  other shift of a record, such as one that closes up behind a leaver.
- In a mixed batch, changes alone get the method and moves that `apply` gives them, and leaves alone
  take at most one move each. A regroup takes at most one move for each leaver, and one for each
  courier in the fleet afterwards.
- A small mixed batch doesn't visit every courier. Small or large, it takes at most twice as long as
  the separate calls, apart from three cases that README.md has to tell users about: a batch of fewer
  than 20 steps, which can take up to five times as long, one whose joiners need the slots that its
  changes free, and one that's just large enough to be regrouped.
- Emptying is never refused. It keeps the zones, statuses, capacity and reserve, and puts the reserves
  back where a new fleet has them. The same calls then get the same refusals as in a new fleet, unless
  an id has been retired.
- Emptying counts as one removal for each id that's in use, and doesn't wear out any other.
- A retired id stays retired after emptying, so the capacity that it cost doesn't come back.
- Emptying a full fleet is quicker than removing its couriers one by one. If it has at least as many
  groups as couriers, that counts collecting their handles and restoring the reserves.
