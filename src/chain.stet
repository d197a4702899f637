// Single changes. The layout says which slots a group gains or loses, and these move the records to
// match.
part proofs/chain

import ./directory { Handle }
import ./layout { Layout, Side, side_facing }
import ./seating { Seating, counts_match }
import ./store { Lifted, Store }

// How many groups ahead a chain asks for the record that it's going to move.
const lookahead = 32

// Whether every courier has a slot, and those slots are just the ones in the groups' spans.
pub spec fn is_laid_out<Record: Plain>(layout: Layout, store: Store<Record>) -> Bool {
  store.seats_everyone()
    and store.seating(-1).fills(layout)
    and layout.group_count() <= store.directory.group_limit()
}

// For each id, the group whose slice it's in, or -1.
pub spec fn homes<Record: Plain>(layout: Layout, store: Store<Record>) -> [Int] {
  store.seating(-1).homes(layout)
}

// Puts a new courier in a group.
pub fn admit<Record: Plain>(
  edit layout: Layout,
  edit store: Store<Record>,
  record: Record,
  group: u32,
) -> Handle {
  require group < layout.group_count() and store.directory.room() > 0
  proved require is_laid_out(layout, store) and store.has_enough_slots()
  claim never panics
  claim is_laid_out(layout, store) and layout.is_like(old layout)
  claim store.has_admitted(old store, result, record, group)
  claim store.size() == (old store).size() + 1
  claim homes(layout, store) == homes(old layout, old store).with_item_at(result.id, group)
  claim every gap in 0..layout.group_count() + 1 {
    layout.room_in(gap) <= (old layout).room_in(gap)
  }

  proof has_room_for_one(layout, store)
  (slot, _) = open_slot(edit layout, edit store, group, lifted: proof_only(-1))
  store.admit(record, slot, group)
}

// Takes the courier in a slot out of the fleet, and returns how many records moved to close up.
pub fn dismiss<Record: Plain>(edit layout: Layout, edit store: Store<Record>, slot: u32) -> Int {
  spec leaving = (old store).slots[slot].handle

  proved require is_laid_out(layout, store) and layout.owner(slot) >= 0
  proved require homes(layout, store) == store.directory.assignments()
  claim never panics
  claim is_laid_out(layout, store) and layout.is_like(old layout)
  claim store.has_dismissed(old store, leaving)
  claim store.size() == (old store).size() - 1
  claim homes(layout, store) == store.directory.assignments()
  claim 0 <= result <= 1

  proof store.reads_slot(-1, slot)
  proof store.lifts(leaving.id)
  handle = copy store.slots[slot].handle
  group = store.group_of(handle)
  moves =
    vacate(edit layout, edit store, slot, group, layout.tighter_side(group), proof_only(handle.id))
  store.revoke(handle)
  moves
}

// Takes every courier out of the store. Nothing closes up, so the caller has to empty the spans.
pub fn dismiss_all<Record: Plain>(layout: Layout, edit store: Store<Record>) {
  proved require is_laid_out(layout, store) and store.has_enough_slots()
  claim never panics
  claim store.has_dismissed_below(old store, layout.slot_count())
  claim store.seats_everyone() and store.has_enough_slots()

  proof layout.keeps_order()
  for group in 0..layout.group_count() {
    invariant store.has_dismissed_below(old store, layout.start_of(group))
    invariant store.seats_everyone() and store.has_enough_slots()

    span = layout.span(u32(group))
    for slot in span.start..span.end {
      invariant store.has_dismissed_below(old store, layout.start_of(group) + slot - span.start)
      invariant store.seats_everyone() and store.has_enough_slots()

      prove layout.owner(slot) == group
      proof store.reads_slot(-1, slot)
      proof store.lifts(store.slots[slot].handle.id)
      store.revoke(store.slots[slot].handle)
    }

    // The gap behind the group has nobody, so it can be skipped.
    prove every slot in layout.end_of(group)..layout.start_of(group + 1) {
      layout.owner(slot) == -1
    }
  }
}

// Takes the courier in a slot to another group, and returns how many records changed slots.
//
// The vacancy is left on the side that faces the new group, so the chain never has to reach farther
// than that, and never crosses the old group.
pub fn transfer<Record: Plain>(
  edit layout: Layout,
  edit store: Store<Record>,
  slot: u32,
  from: u32,
  to: u32,
) -> Int {
  spec before = (old store).seating(-1)
  spec id = before.tenants[slot]
  spec estimate = (old layout).shape().trip_estimate(from, to)

  proved require is_laid_out(layout, store) and layout.owner(slot) == from
  proved require to < layout.group_count() and to != from
  claim never panics
  claim is_laid_out(layout, store) and layout.is_like(old layout)
  claim identical(store.roll(-1), (old store).roll(-1)) and store.keeps_groups(old store)
  claim homes(layout, store) == homes(old layout, old store).with_item_at(id, to)
  claim layout.shape() == (old layout).shape().after_trip(from, to)
  claim result == store.seating(-1).moves_since(before)
  claim result <= (Int(from) - to).abs() + Int(store.seating(-1).has_moved(before, id))
  claim estimate - 2 <= result <= estimate

  proof store.reads_slot(-1, slot)
  proof store.lifts(id)
  proof layout.shape().bounds_trip(from, to)
  spec start = store.seating(id)
  courier = copy store.slots[slot]
  lifted: Lifted = proof_only(courier.handle.id)
  filled = vacate(edit layout, edit store, slot, from, side_facing(from, to), lifted)
  spec middle = store.seating(id)
  prove layout.shape() == (old layout).shape().left(from, to)
  prove layout.room_in(from + Int(to >= from)) > 0
  (new_slot, passed) = open_slot(edit layout, edit store, to, lifted)
  spec end = store.seating(id)
  proof end.adds_moves(middle, start)
  prove end.moves_since(start) == filled + passed and not end.has_moved(start, id)
  store.place(courier, new_slot)
  proof store.seating(-1).recounts_moves(before, end, start, id)
  prove store.seating(-1).has_moved(before, id) == (new_slot != slot)
  filled + passed + Int(new_slot != slot)
}

// Shrinks a group at one end, and moves the record there into the slot of a courier who's leaving.
// Returns the number of moves, which is 0 if that courier was at the end already.
inline fn vacate<Record: Plain>(
  edit layout: Layout,
  edit store: Store<Record>,
  slot: u32,
  group: u32,
  side: Side,
  lifted: Lifted,
) -> Int {
  spec before = (old store).seating(lifted)

  proved require before.fills_around(layout, slot) and layout.owner(slot) == group
  claim never panics
  claim store.seating(lifted).fills(layout) and layout.is_like(old layout)
  claim store.seating(lifted).homes(layout) == before.homes(old layout)
  claim identical(store.roll(lifted), (old store).roll(lifted)) and store.keeps_groups(old store)
  claim layout.shape() == (old layout).shape().traded(group, group + Int(side is :back), -1)
  claim result == store.seating(lifted).moves_since(before)
    and result <= Int(layout.size_of(group) > 0)
  claim every id, home in store.seating(lifted).homes(layout) {
    home == group or not store.seating(lifted).has_moved(before, id)
  }

  end_slot = layout.shrink(group, side)
  if end_slot == slot { return 0 }
  store.relocate(end_slot, slot, lifted)
  proof store.seating(lifted).recounts_moves(before, before, before, before.tenants[end_slot])
  1
}

// Gives a group a vacant slot. Returns that, and how many records moved to bring it there.
inline fn open_slot<Record: Plain>(
  edit layout: Layout,
  edit store: Store<Record>,
  group: u32,
  lifted: Lifted,
) -> (u32, Int) {
  spec before = (old store).seating(lifted)
  spec gap = (old layout).shape().nearest_gap(group, 0)

  proved require before.fills(layout) and group < layout.group_count() and layout.has_room()
  claim never panics
  claim store.seating(lifted).fills_around(layout, result.0) and layout.owner(result.0) == group
  claim layout.is_like(old layout)
    and store.seating(lifted).homes(layout) == before.homes(old layout)
  claim identical(store.roll(lifted), (old store).roll(lifted)) and store.keeps_groups(old store)
  claim layout.shape() == (old layout).shape().traded(group, gap, 1)
  claim result.1
    == store.seating(lifted).moves_since(before)
    == (old layout).shape().moves_between(gap, group)
  claim every id, home in store.seating(lifted).homes(layout) {
    min(gap, group + 1) <= home < max(gap, group) or not store.seating(lifted).has_moved(before, id)
  }

  growth = layout.grow(group)
  proof layout.follows_slide(old layout, group, gap)
  proof layout.shape()
    .same_filled_groups((old layout).shape(), min(gap, group + 1), max(gap, group))
  if growth.gap < group {
    return (growth.slot, pass_from_front(layout, edit store, growth.gap, group, lifted))
  }

  if growth.gap > group + 1 {
    return (growth.slot, pass_from_back(layout, edit store, growth.gap, group, lifted))
  }

  (growth.slot, 0)
}

// The groups between a gap and the one that grew have each slid over by a slot, which only takes
// moving a record from one of its ends to the other. This returns how many moved.
//
// What's prefetched is the neighbor of a record that's moved later. That has the part that earlier
// chains haven't loaded.
fn pass_from_front<Record: Plain>(
  layout: Layout,
  edit store: Store<Record>,
  gap: u32,
  group: u32,
  lifted: Lifted,
) -> Int {
  spec before = (old store).seating(lifted)

  proved require gap < group < layout.group_count()
    and layout.is_packed(gap, group)
    and layout.size_of(group) > 0
  proved require before.fills_around(layout, layout.start_of(gap))
  claim never panics
  claim has_passed(
    layout,
    before,
    store.seating(lifted),
    layout.start_of(gap),
    layout.start_of(group),
  )
  claim identical(store.roll(lifted), (old store).roll(lifted)) and store.keeps_groups(old store)
  claim result
    == store.seating(lifted).moves_since(before)
    == layout.shape().filled_groups(gap, group)

  proof layout.keeps_order()
  proof layout.owns_packed(gap, group)
  edges = layout.edges_of(gap, group)
  var moves = 0, done = Int(gap)
  while layout.filled.first_stretch(done, group) is some(stretch) {
    // The groups between two stretches are empty, so the hole is already past them.
    invariant gap <= done <= group
      and has_crossed_up(layout, before, store.seating(lifted), gap, done, moves)
    decreases group - done

    proof layout.skips_groups(gap, done, stretch.start)
    for at in stretch.start - gap..stretch.end - gap {
      invariant has_crossed_up(layout, before, store.seating(lifted), gap, gap + at, moves)

      spec earlier = store.seating(lifted)
      (start, end) = (edges[2 * at], edges[2 * at + 1])
      if start != end {
        store.slots.prefetch(Int(edges[min(2 * (at + lookahead), edges.size - 1)]) - 1)
        prove layout.owner(end) >= 0
        store.relocate(end, start, lifted)
        proof passes_group(
          layout,
          before,
          earlier,
          store.seating(lifted),
          layout.start_of(gap),
          start,
          end,
        )
        moves += 1
      }
    }

    done = stretch.end
  }

  proof layout.skips_groups(gap, done, group)
  moves
}

// The same, for a gap behind the group.
fn pass_from_back<Record: Plain>(
  layout: Layout,
  edit store: Store<Record>,
  gap: u32,
  group: u32,
  lifted: Lifted,
) -> Int {
  spec before = (old store).seating(lifted)

  proved require group + 1 < gap <= layout.group_count()
    and layout.is_packed(group, gap - 1)
    and layout.size_of(group) > 0
  proved require before.fills_around(layout, layout.end_of(gap - 1) - 1)
  claim never panics
  claim has_passed(
    layout,
    before,
    store.seating(lifted),
    layout.end_of(gap - 1) - 1,
    layout.end_of(group) - 1,
  )
  claim identical(store.roll(lifted), (old store).roll(lifted)) and store.keeps_groups(old store)
  claim result
    == store.seating(lifted).moves_since(before)
    == layout.shape().filled_groups(group + 1, gap)

  proof layout.keeps_order()
  proof layout.owns_packed(group, gap - 1)
  edges = layout.edges_of(group + 1, gap)
  var moves = 0, done = Int(gap)
  while layout.filled.last_stretch(Int(group) + 1, done) is some(stretch) {
    // As above, the hole is already past the empty groups between two stretches.
    invariant group < done <= gap
      and has_crossed_down(layout, before, store.seating(lifted), group, gap, done, moves)
    decreases done

    proof layout.skips_groups(group + 1, stretch.end, done)
    for at in reverse stretch.start - group - 1..stretch.end - group - 1 {
      invariant has_crossed_down(
        layout,
        before,
        store.seating(lifted),
        group,
        gap,
        group + 1 + at,
        moves,
      )

      spec earlier = store.seating(lifted)
      (start, end) = (edges[2 * at], edges[2 * at + 1])
      if start != end {
        store.slots.prefetch(edges[max(2 * (at - lookahead), 0)])
        store.relocate(start - 1, end - 1, lifted)
        proof passes_group(
          layout,
          before,
          earlier,
          store.seating(lifted),
          layout.end_of(gap - 1) - 1,
          end - 1,
          start - 1,
        )
        moves += 1
      }
    }

    done = stretch.start
  }

  proof layout.skips_groups(group + 1, group + 1, done)
  moves
}
