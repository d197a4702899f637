# How it works
Groups lie in order of zone and then status, with gaps of empty slots between them. The array has `reserve` spare slots for each group (4 by default), beyond the capacity.

**A change** fills the courier's old slot from the end of its group, and takes a vacancy from the gap nearest to the new group. Each group in between passes the vacancy on by moving one record from one end to the other. Here x goes from the first group to the third, with no reserve:

    a x b | c d e | f g
    a b . | c d e | f g     b fills the hole
    a b | e c d | . f g     e crosses its group
    a b | e c d | x f g     x takes the vacancy

An empty group takes no move, and a chain skips a run of them in about the same time, however long the run is.

**A batch** is first rehearsed on a copy of the boundaries, to estimate what its chains would take, unless its size and its distances already settle that. If that's more moves than there are groups, a counting regroup is planned too, and it's used if it's estimated to take fewer moves. A regroup works in place, moves each courier at most once, and leaves the reserves evenly spread.

**A mixed batch** checks all its steps, and takes out the leavers. It then writes each joiner into its group, or if that has no empty slot beside it, into one that has. The changes, and the trips of the joiners who had to wait, are then made as one batch, with one choice of method.

## What the proofs rest on
The claims about each call are in couriers.stet, and those about several calls are in proved.stet. They're written in the terms of src/specs/couriers.stet, and their plain models are in src/shape.stet, src/seating.stet and src/schedule.stet.

They rest on claims that keep the tuned parts in step:
- In src/layout.stet, the bits for open gaps and filled groups agree with the edges, and an edge that a chain skips is never relied on.
- In src/mark_tree.stet, the summaries agree with the bits that they sum up.
- In src/directory.stet, the free ids' bits agree with their count and their stack of blocks.

A batch also rests on claims about its passes, in src/apply.stet and src/shift.stet, and about how those of a mixed batch find their steps, in src/sieve.stet. [AGENTS.md](../AGENTS.md) says where each kind of code goes.
