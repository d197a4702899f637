# Notes

## Open questions about the spec
- The spec doesn't say what a courier's record holds, or which statuses there are. The caller
  chooses both: a record is any plain value, and zones and statuses are numbered from 0.
- It doesn't say whether a batch can add and remove couriers. Here a batch only changes groups.

## Rules that must always hold
1. Each courier is in exactly one group's slice: that of the zone and status that I last gave it.
2. My handle finds my courier, with its record intact, after any move. Once the courier is removed,
   the handle finds nobody.
3. A change moves the courier, and at most one other record for each boundary between its old group
   and its new one.
4. A batch is regrouped wholesale only when that's estimated to take fewer moves.
5. Nothing is allocated after setup.
6. A call that's refused changes nothing.
