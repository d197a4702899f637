// The terms that a layout's claims are written in. The `pub` ones say where each group truly lies,
// so no other module's claim has to allow for stale edges.
part of layout

spec fn rise(edges: [Int]) -> Bool {
  opaque
  every later in 0..edges.size {
    every at in 0..later { edges[at] <= edges[later] }
  }
}

spec fn marks_open_gaps(open_gaps: Marks, edges: [Int]) -> Bool {
  opaque
  every gap in 0..open_gaps.limit() {
    open_gaps.is_marked(gap) == (2 * gap + 1 < edges.size and edges[2 * gap] < edges[2 * gap + 1])
  }
}

spec fn marks_filled(filled: Marks, edges: [Int]) -> Bool {
  opaque
  every group in 0..filled.limit() {
    filled.is_marked(group)
      == (2 * group + 2 < edges.size and edges[2 * group + 1] < edges[2 * group + 2])
  }
}

// A gap's edges are up to date if it's open, or has a courier on either side. An empty group's two
// edges are always equal.
spec fn are_kept(edges: [u32], true_edges: [Int], open_gaps: Marks, filled: Marks) -> Bool {
  opaque
  (every at, edge in edges {
    if open_gaps.is_marked(at / 2) or is_beside(filled, at / 2) { true_edges.get(at) == edge }
  })
    and every group in 0..edges.size / 2 - 1 {
      filled.is_marked(group) or edges[2 * group + 1] == edges[2 * group + 2]
    }
}

spec fn is_beside(groups: Marks, gap: Int) -> Bool {
  groups.is_marked(gap - 1) or groups.is_marked(gap)
}

// Whether the edges of the two gaps beside a group are up to date.
spec fn Layout.is_fresh(self, group: Int) -> Bool {
  0 <= group < @group_count()
    and every at in 2 * group..2 * group + 4 { @edges[at] == @true_edges[at] }
}

pub spec fn Layout.slot_count(self) -> Int { @edges[@edges.size - 1] }

// A group's first slot, and the one after its last. The ends of the array count as the end of group
// -1, and the start of one more group.
pub spec fn Layout.start_of(self, group: Int) -> Int {
  opaque

  claim 0 <= result <= @slot_count()

  if group < 0 {
    0
  } else if group < @group_count() {
    @true_edges[2 * group + 1]
  } else {
    @slot_count()
  }
}

pub spec fn Layout.end_of(self, group: Int) -> Int {
  opaque

  claim @start_of(group) <= result <= @slot_count()

  if group < 0 {
    0
  } else if group < @group_count() {
    @true_edges[2 * group + 2]
  } else {
    @slot_count()
  }
}

pub spec fn Layout.size_of(self, group: Int) -> Int { @end_of(group) - @start_of(group) }

pub spec fn Layout.room_in(self, gap: Int) -> Int { @start_of(gap) - @end_of(gap - 1) }

pub spec fn Layout.has_room(self) -> Bool {
  any gap in 0..@group_count() + 1 { @room_in(gap) > 0 }
}

// The group whose span has a slot, or -1 if the slot is in a gap.
pub spec fn Layout.owner(self, slot: Int) -> Int {
  opaque

  claim -1 <= result < @group_count()
  claim result == -1 or @start_of(result) <= slot < @end_of(result)
  claim every group in 0..@group_count() {
    if @start_of(group) <= slot < @end_of(group) { result == group }
  }

  groups = range_list(0, @group_count())
  groups.find_where(group => @start_of(group) <= slot < @end_of(group)) else -1
}

pub spec fn Layout.shape(self) -> Shape {
  opaque

  claim result.sizes.size == @group_count() and result.gaps.size == @group_count() + 1
  claim every group, size in result.sizes { size == @size_of(group) }
  claim every gap, room in result.gaps { room == @room_in(gap) }

  Shape.new(
    sizes: range_list(0, @group_count()).map(group => @size_of(group)),
    gaps: range_list(0, @group_count() + 1).map(gap => @room_in(gap)),
  )
}

// Whether two layouts are for the same number of groups and slots.
pub spec fn Layout.is_like(self, other: Layout) -> Bool {
  @group_count() == other.group_count() and @slot_count() == other.slot_count()
}

// Whether this is an earlier layout, once every edge from a group to a gap has moved one slot
// toward the gap.
pub spec fn Layout.has_slid(self, earlier: Layout, group: Int, gap: Int) -> Bool {
  every other in -1..@group_count() + 1 {
    @start_of(other) - earlier.start_of(other)
        == Int(group < other < gap) - Int(gap <= other <= group)
      and @end_of(other) - earlier.end_of(other)
        == Int(group <= other < gap) - Int(gap <= other < group)
  }
}

// Whether a gap has room, and none that's nearer to the group does.
pub spec fn Layout.is_nearest(self, gap: Int, group: Int) -> Bool {
  @room_in(gap) > 0 and every other in 0..@group_count() + 1 {
    if groups_between(group, other) < groups_between(group, gap) { @room_in(other) == 0 }
  }
}

// Whether this is an earlier layout, once a group has taken a slot from the nearest gap with room.
pub spec fn Layout.has_grown(self, earlier: Layout, group: Int, growth: Growth) -> Bool {
  @is_like(earlier)
    and @has_slid(earlier, group, growth.gap)
    and growth.gap <= @group_count()
    and earlier.is_nearest(growth.gap, group)
    and growth.gap == earlier.shape().nearest_gap(group, 0)
    and growth.slot == if growth.gap <= group { @start_of(group) } else { @end_of(group) - 1 }
}

// Whether a group exists, and none of those in front of it has room beside it.
pub spec fn Layout.is_tight_before(self, group: Int) -> Bool {
  group < @group_count() and (group == 0 or every gap in 0..group + 1 { @room_in(gap) <= 0 })
}

// Whether the gaps' sizes differ by at most one slot.
pub spec fn Layout.is_even(self) -> Bool {
  opaque
  every gap in 0..@group_count() + 1 {
    every other in 0..@group_count() + 1 { @room_in(gap) <= @room_in(other) + 1 }
  }
}

// Whether every group is empty, and is just where a new layout has it.
pub spec fn Layout.is_as_new(self) -> Bool {
  every group in 0..@group_count() {
    @start_of(group) == @end_of(group) == spare_before(group, @group_count(), @slot_count())
  }
}

// How many of the spare slots are in front of a group, once they've been spread evenly.
spec fn spare_before(group: Int, group_count: Int, spare: Int) -> Int {
  opaque

  require group_count >= 0

  spare * (group + 1) / (group_count + 1)
}

// Whether there are no gaps between the groups from `first` to `last`.
pub spec fn Layout.is_packed(self, first: Int, last: Int) -> Bool {
  every group in first..last { @end_of(group) == @start_of(group + 1) }
}
