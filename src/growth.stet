// How a group gains a slot: from a gap beside it, or by sliding the groups on the way to another.
part of layout

// A group's new slot, and the gap that gave one up. Any groups between the two have slid over.
pub data Growth { slot: u32, gap: u32 }

// Gives a group one more slot, from the nearest gap that has one.
pub inline fn Layout.grow(edit self, group: u32) -> Growth {
  require group < @group_count()
  proved require @has_room()
  claim never panics
  claim @is_like(old self) and @has_slid(old self, group, result.gap)
  claim result.gap <= @group_count() and (old self).is_nearest(result.gap, group)
  claim result.slot == if result.gap <= group { @start_of(group) } else { @end_of(group) - 1 }
  claim result.gap == (old self).shape().nearest_gap(group, 0)
  claim @shape() == (old self).shape().traded(group, result.gap, 1)

  (in_front, behind) = @gaps_beside(group)
  if in_front + behind == 0 or @group_size(group) == 0 { return @grow_with_care(group) }
  @grow_beside(group, is_empty: false)
}

// The same, for a group that has no room beside it, or is empty and so may have stale edges. These
// share one call, which keeps them out of the usual case's way.
fn Layout.grow_with_care(edit self, group: u32) -> Growth {
  proved require group < @group_count() and @has_room()
  claim never panics
  claim @is_like(old self) and @has_slid(old self, group, result.gap)
  claim result.gap <= @group_count() and (old self).is_nearest(result.gap, group)
  claim result.slot == if result.gap <= group { @start_of(group) } else { @end_of(group) - 1 }
  claim result.gap == (old self).shape().nearest_gap(group, 0)

  is_empty = @group_size(group) == 0
  if is_empty and not (@open_gaps.has(group) & @open_gaps.has(group + 1)) { @refresh(group) }
  prove @is_fresh(group) and @shape() == (old self).shape()
  (in_front, behind) = @gaps_beside(group)
  if in_front + behind > 0 { @grow_beside(group, is_empty) } else { @grow_from_afar(group) }
}

// Of two gaps that are equally near, using the larger one keeps both open for longer.
inline fn Layout.grow_beside(edit self, group: u32, is_empty: Bool) -> Growth {
  proved require @is_fresh(group) and @room_in(group) + @room_in(group + 1) > 0
  proved require is_empty == (@size_of(group) == 0)
  claim never panics
  claim @is_like(old self) and @has_slid(old self, group, result.gap)
  claim result.gap == group + Int((old self).room_in(group) <= (old self).room_in(group + 1))
  claim result.slot == if result.gap <= group { @start_of(group) } else { @end_of(group) - 1 }

  (in_front, behind) = @gaps_beside(group)
  back = u32(in_front <= behind)
  at = 2 * Int(group) + 1 + back
  slot = @edges[at] + back - 1
  @edges[at] = slot + back
  @true_edges = proof_only(@true_edges.with_item_at(at, @edges[at]))
  @open_gaps.keep_if(group + back, max(in_front, behind) > 1)
  if is_empty { @filled.add(group) }
  Growth { slot, gap: group + back }
}

// Every edge from the group to the gap moves one slot toward the gap.
fn Layout.grow_from_afar(edit self, group: u32) -> Growth {
  proved require @is_fresh(group) and @has_room()
  claim never panics
  claim @is_like(old self) and @has_slid(old self, group, result.gap)
  claim result.gap <= @group_count() and (old self).is_nearest(result.gap, group)
  claim result.slot == if result.gap <= group { @start_of(group) } else { @end_of(group) - 1 }
  claim result.gap == (old self).shape().nearest_gap(group, 0)

  distance = @distance_to_room(group)
  proof @shape().skips_empty_gaps(group, distance)
  (gap_in_front, gap_behind) = (Int(group) - distance, Int(group) + 1 + distance)
  if @gap_size(gap_in_front) > @gap_size(gap_behind) {
    @grow_from_front(group, u32(gap_in_front))
  } else {
    @grow_from_back(group, u32(gap_behind))
  }
}

inline fn Layout.grow_from_front(edit self, group: u32, gap: u32) -> Growth {
  proved require @is_fresh(group) and gap <= group and @is_nearest(gap, group)
  claim never panics
  claim @is_like(old self) and @has_slid(old self, group, gap)
  claim result.gap == gap and result.slot == @start_of(group)

  prove every other in gap + 1..group + 1 { not @open_gaps.is_marked(other) }
  has_more = @gap_size(gap) > 1
  slot = @edges[2 * Int(group) + 1] - 1
  slide(edit @edges, @filled, gap, group, step: -1)
  proof { (old self).reads_slide(@edges, gap, group, -1) }
  @edges[2 * Int(group) + 1] = slot
  @true_edges = proof_only(slid(@true_edges, 2 * gap + 1, 2 * group + 2, -1))
  @open_gaps.keep_if(gap, has_more)
  @filled.add(group)
  proof {
    (old self).stays_kept(@edges, @true_edges, @open_gaps.marks, @filled.marks, group)
  }

  Growth { slot, gap }
}

inline fn Layout.grow_from_back(edit self, group: u32, gap: u32) -> Growth {
  proved require @is_fresh(group) and group < gap <= @group_count() and @is_nearest(gap, group)
  claim never panics
  claim @is_like(old self) and @has_slid(old self, group, gap)
  claim result.gap == gap and result.slot == @end_of(group) - 1

  prove every other in group + 1..gap { not @open_gaps.is_marked(other) }
  has_more = @gap_size(gap) > 1
  slot = @edges[2 * Int(group) + 2]
  slide(edit @edges, @filled, Int(group) + 1, gap, step: 1)
  proof { (old self).reads_slide(@edges, group + 1, gap, 1) }
  @edges[2 * Int(group) + 2] = slot + 1
  @true_edges = proof_only(slid(@true_edges, 2 * group + 2, 2 * gap + 1, 1))
  @open_gaps.keep_if(gap, has_more)
  @filled.add(group)
  proof {
    (old self).stays_kept(@edges, @true_edges, @open_gaps.marks, @filled.marks, group)
  }

  Growth { slot, gap }
}

// Moves the groups in first..end by a step. It may leave behind any but the first, the last, and
// those that are filled or next to one that is. In a short or crowded run, moving the rest too is
// quicker than picking those out. A stale edge may be anything, so the sums wrap.
inline fn slide(edit edges: [u32], filled: MarkTree, first: Size, end: Size, step: Int) {
  proved require first <= end and 2 * end < edges.size <= 1 << 33 and step.abs() == 1
  claim never panics
  claim terminates
  claim have_slid(edges, old edges, filled.marks, first, end, end, step)

  var done = first
  while done < end {
    invariant first <= done <= end
    invariant have_slid(edges, old edges, filled.marks, first, done, end, step)
    decreases end - done

    stop = if end - done <= 64 { end } else { min(filled.run_end(done) + 1, end) }
    for edit edge in edges[2 * done + 1..2 * stop + 1] { edge +%= u32.wrap(step) }
    if stop == end { return }
    next = filled.first_from(stop - 1) else end
    done = max(stop, min(next, end) - 1)
  }
}

// How many groups lie between this one and the nearest gap that isn't empty.
fn Layout.distance_to_room(self, group: u32) -> Int {
  proved require group < @group_count() and @has_room()
  claim never panics
  claim terminates
  claim 0 <= result < @group_count()
  claim @room_in(group - result) > 0 or @room_in(group + 1 + result) > 0
  claim every gap in group + 1 - result..group + 1 + result { @room_in(gap) == 0 }

  in_front = @open_gaps.last_below(Int(group) + 1).map(gap => group - gap)
  behind = @open_gaps.first_from(Int(group) + 1).map(gap => gap - group - 1)
  min(in_front else @group_count(), behind else @group_count())
}
