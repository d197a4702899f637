// Lemmas about a layout and a store together, and about a hole that's passed along a chain.
part of chain

// While there's a free id, there's an empty slot.
pub proof fn has_room_for_one<Record: Plain>(layout: Layout, store: Store<Record>) {
  require is_laid_out(layout, store) and store.has_enough_slots() and store.directory.room() > 0
  claim layout.has_room()

  // There are as many couriers in slots as there are ids in use.
  counts_match(
    homes(layout, store),
    home => home >= 0,
    store.directory.assignments(),
    group => group >= 0,
  )
  store.seating(-1).leaves_room(layout)
}

// A group's span has each of its couriers once, under the handle that finds it, and has no others.
pub proof fn fills_span<Record: Plain>(layout: Layout, store: Store<Record>, group: Int) {
  spec found = store.slots[layout.start_of(group)..layout.end_of(group)]

  require is_laid_out(layout, store) and homes(layout, store) == store.directory.assignments()
  require 0 <= group < layout.group_count()

  claim every courier in found {
    store.number_of(courier.handle) == group
      and identical(store.record_of(courier.handle), some(courier.record))
  }

  claim found.all_distinct(courier => courier.handle)
  claim every handle: Handle {
    store.number_of(handle) != group or found.any(courier => courier.handle == handle)
  }

  (start, seating) = (layout.start_of(group), store.seating(-1))
  prove every at, courier in found {
    seating.seats.get(courier.handle.id) == start + at
      and store.number_of(courier.handle) == group
      and identical(store.record_of(courier.handle), some(courier.record))
  } by {
    store.reads_slot(-1, start + at)
  }
}

// Whether a hole has been passed from one slot to another. The layout had already slid by a slot,
// so each courier on the way belongs to the group that has the slot next to its old one.
spec fn has_passed(
  layout: Layout,
  before: Seating,
  after: Seating,
  source: Int,
  hole: Int,
) -> Bool {
  after.fills_around(layout, hole)
    and after.seats.size == before.seats.size
    and every id, slot in before.seats {
      if source < slot <= hole {
        source <= after.seats[id] < hole and layout.owner(after.seats[id]) == layout.owner(slot - 1)
      } else if hole <= slot < source {
        hole < after.seats[id] <= source and layout.owner(after.seats[id]) == layout.owner(slot + 1)
      } else {
        after.seats[id] == slot
      }
    }
}

// Whether a hole from a gap has crossed the groups in gap..done, with a move for each that's
// filled.
spec fn has_crossed_up(
  layout: Layout,
  before: Seating,
  after: Seating,
  gap: Int,
  done: Int,
  moves: Int,
) -> Bool {
  layout.start_of(gap) <= layout.start_of(done)
    and has_passed(layout, before, after, layout.start_of(gap), layout.start_of(done))
    and moves == after.moves_since(before) == layout.shape().filled_groups(gap, done)
}

// The same for those in done..gap, on its way down to a group.
spec fn has_crossed_down(
  layout: Layout,
  before: Seating,
  after: Seating,
  group: Int,
  gap: Int,
  done: Int,
  moves: Int,
) -> Bool {
  layout.end_of(done - 1) <= layout.end_of(gap - 1)
    and has_passed(layout, before, after, layout.end_of(gap - 1) - 1, layout.end_of(done - 1) - 1)
    and moves == after.moves_since(before)
    and moves + layout.shape().filled_groups(group + 1, done)
      == layout.shape().filled_groups(group + 1, gap)
}

// A hole at one end of a group is passed to the slot beyond its other end, with one move.
proof fn passes_group(
  layout: Layout,
  before: Seating,
  earlier: Seating,
  after: Seating,
  source: Int,
  hole: Int,
  next: Int,
) {
  spec group = layout.owner(hole)

  require group >= 0 and layout.owner(next) >= 0
  require source <= hole == layout.start_of(group) and next == layout.end_of(group)
    or source >= hole == layout.end_of(group) - 1 and next == layout.start_of(group) - 1
  require has_passed(layout, before, earlier, source, hole) and before.fills_around(layout, source)
  require after.follows(earlier, earlier.tenants[next], hole)

  claim has_passed(layout, before, after, source, next)
  claim after.moves_since(before) == earlier.moves_since(before) + 1

  id = earlier.tenants[next]
  after.recounts_moves(before, earlier, before, id)
}
