// What holds during a regroup, and the lemmas that follow from it.
part of regroup

// Whether a slot is in a planned span, and is known to have the courier that it will end up with.
spec fn is_settled(planned: Layout, cursors: [u32], unsettled: Marks, slot: Int) -> Bool {
  cursors.get(planned.owner(slot)) is some(cursor)
    and (slot < cursor or not unsettled.is_marked(slot))
}

// What holds all through a run. A settled slot has a courier of its group. Any other slot is
// vacant, or else its courier is evicted and hasn't moved since the `start`.
spec fn Regrouper.is_under_way(self, seating: Seating, start: Seating, groups: [Int]) -> Bool {
  seating.tenants.size == start.tenants.size == @planned.slot_count()
    and seating.seats.size == start.seats.size == groups.size
    and (every group, cursor in @cursors {
      @planned.size_of(group) == 0 or @planned.start_of(group) <= cursor <= @planned.end_of(group)
    })
    and (every slot in seating.tenants.size..@evicted.limit() {
      not @evicted.is_marked(slot) and not @unsettled.is_marked(slot)
    })
    and every slot, tenant in seating.tenants {
      (tenant == start.tenants[slot] or @unsettled.is_marked(slot) and not @evicted.is_marked(slot))
        and (@unsettled.is_marked(slot) or not @evicted.is_marked(slot))
        and if is_settled(@planned, @cursors, @unsettled, slot) {
          groups.get(tenant) == @planned.owner(slot) and not @evicted.is_marked(slot)
        } else {
          (tenant >= 0) == @evicted.is_marked(slot)
        }
    }
}

// Whether one of the first few groups has a slot in one layout, and doesn't in another.
spec fn is_lost(before: Layout, after: Layout, group_count: Int, slot: Int) -> Bool {
  0 <= before.owner(slot) < group_count and after.owner(slot) != before.owner(slot)
}

// Only those who are displaced move, and they all do, unless they changed groups and happened to
// land in their old slot.
proof fn bounds_moves(
  start: Seating,
  end: Seating,
  layout: Layout,
  planned: Layout,
  groups: [Int],
) {
  spec ids = range_list(0, groups.size)
  spec estimate = count_displaced(start, layout, planned, groups)

  require start.seats.size == end.seats.size == groups.size and end.homes(planned) == groups
  require every id in 0..groups.size {
    is_displaced(start, layout, planned, groups, id) or not end.has_moved(start, id)
  }

  claim end.moves_since(start) <= estimate
  claim estimate
    <= end.moves_since(start) + ids.count(id => groups.get(id) != start.homes(layout).get(id))
}

// Whether the marks are just those for the shifts of the first few groups.
spec fn Regrouper.has_shifts(self, layout: Layout, group_count: Int) -> Bool {
  every slot in 0..@evicted.limit() {
    @evicted.is_marked(slot) == is_lost(layout, @planned, group_count, slot)
      and @unsettled.is_marked(slot)
        == (is_lost(layout, @planned, group_count, slot)
          or is_lost(@planned, layout, group_count, slot))
  }
}

// While a courier is being carried, its group's span has an unsettled slot for it.
proof fn Regrouper.finds_slot(self, seating: Seating, start: Seating, groups: [Int], id: Int) {
  require @is_under_way(seating, start, groups) and @has_plan_for(groups)
  require seating.seats.get(id) == -1 and 0 <= groups[id] < @cursors.size
  claim @has_slot_for(groups[id])

  seating.has_place_for(@planned, groups, id, groups[id])
}

spec fn Regrouper.has_slot_for(self, group: Int) -> Bool {
  @cursors.get(group) is some(cursor)
    and @planned.size_of(group) > 0
    and any slot in cursor..@planned.end_of(group) { @unsettled.is_marked(slot) }
}
