// Single changes. The layout says which slots a group gains or loses, and these move the records to
// match.
import ./directory { Handle }
import ./layout { Layout, Side, side_facing }
import ./store { Lifted, Store }

// How many groups ahead a chain asks for the record that it's going to move.
const lookahead = 32

// Puts a new courier in a group. The directory has to have room for it.
pub fn admit<Record: Plain>(
  edit layout: Layout,
  edit store: Store<Record>,
  record: Record,
  group: u32,
) -> Handle {
  (slot, _) = open_slot(edit layout, edit store, group, lifted: proof_only(-1))
  store.admit(record, slot, group)
}

// Takes the courier in a slot out of the fleet.
pub fn dismiss<Record: Plain>(edit layout: Layout, edit store: Store<Record>, slot: u32) {
  handle = copy store.slots[slot].handle
  group = store.group_of(handle)
  _ = vacate(
    edit layout,
    edit store,
    slot,
    group,
    layout.tighter_side(group),
    proof_only(handle.id),
  )
  store.revoke(handle)
}

// Takes the courier in a slot to another group, and returns how many records changed slots.
//
// The vacancy is left on the side that faces the new group, so the chain never has to reach farther
// than that, and never crosses the old group.
pub fn transfer<Record: Plain>(
  edit layout: Layout,
  edit store: Store<Record>,
  slot: u32,
  from: u32,
  to: u32,
) -> Int {
  courier = copy store.slots[slot]
  lifted: Lifted = proof_only(courier.handle.id)
  filled = vacate(edit layout, edit store, slot, from, side_facing(from, to), lifted)
  (new_slot, passed) = open_slot(edit layout, edit store, to, lifted)
  store.place(courier, new_slot)
  filled + passed + Int(new_slot != slot)
}

// Shrinks a group at one end, and moves the record there into the slot of a courier who's leaving.
// Returns the number of moves, which is 0 if that courier was at the end already.
inline fn vacate<Record: Plain>(
  edit layout: Layout,
  edit store: Store<Record>,
  slot: u32,
  group: u32,
  side: Side,
  lifted: Lifted,
) -> Int {
  end_slot = layout.shrink(group, side)
  if end_slot == slot { return 0 }
  store.relocate(end_slot, slot, lifted)
  1
}

// Gives a group a vacant slot. Returns that, and how many records moved to bring it there.
inline fn open_slot<Record: Plain>(
  edit layout: Layout,
  edit store: Store<Record>,
  group: u32,
  lifted: Lifted,
) -> (u32, Int) {
  growth = layout.grow(group)
  if growth.gap < group {
    return (growth.slot, pass_from_front(layout, edit store, growth.gap, group, lifted))
  }

  if growth.gap > group + 1 {
    return (growth.slot, pass_from_back(layout, edit store, growth.gap, group, lifted))
  }

  (growth.slot, 0)
}

// The groups between a gap and the one that grew have each slid over by a slot, which only takes
// moving a record from one of its ends to the other. This returns how many moved.
//
// What's prefetched is the neighbor of a record that's moved later. That has the part that earlier
// chains haven't loaded.
fn pass_from_front<Record: Plain>(
  layout: Layout,
  edit store: Store<Record>,
  gap: u32,
  group: u32,
  lifted: Lifted,
) -> Int {
  edges = layout.edges_of(gap, group)
  var moves = 0
  for at in 0..edges.size / 2 {
    (start, end) = (edges[2 * at], edges[2 * at + 1])
    if start != end {
      store.slots.prefetch(Int(edges[min(2 * (at + lookahead), edges.size - 1)]) - 1)
      store.relocate(end, start, lifted)
      moves += 1
    }
  }

  moves
}

// The same, for a gap behind the group.
fn pass_from_back<Record: Plain>(
  layout: Layout,
  edit store: Store<Record>,
  gap: u32,
  group: u32,
  lifted: Lifted,
) -> Int {
  edges = layout.edges_of(group + 1, gap)
  var moves = 0
  for at in reverse 0..edges.size / 2 {
    (start, end) = (edges[2 * at], edges[2 * at + 1])
    if start != end {
      store.slots.prefetch(edges[max(2 * (at - lookahead), 0)])
      store.relocate(start - 1, end - 1, lifted)
      moves += 1
    }
  }

  moves
}
