// How a group gains a slot: from a gap beside it, or by sliding the groups on the way to another.
part of layout

// A group's new slot, and the gap that gave one up. Any groups between the two have slid over.
pub data Growth { slot: u32, gap: u32 }

// Gives a group one more slot, from the nearest gap that has one.
pub inline fn Layout.grow(edit self, group: u32) -> Growth {
  require group < @group_count()
  proved require @has_room()
  claim never panics
  claim @has_grown(old self, group, result)
  claim @shape() == (old self).shape().traded(group, result.gap, 1)

  (in_front, behind) = @gaps_beside(group)
  if in_front + behind == 0 or @group_size(group) == 0 { return @grow_empty_or_boxed_in(group) }
  @grow_beside(group, is_empty: false)
}

// The two rare cases: a group that's empty, and so may have stale edges, and one with no room
// beside it. They share one call, which keeps them out of the usual case's way.
fn Layout.grow_empty_or_boxed_in(edit self, group: u32) -> Growth {
  proved require group < @group_count() and @has_room()
  claim never panics
  claim @has_grown(old self, group, result)

  is_empty = @group_size(group) == 0
  if is_empty and not (@open_gaps.has(group) & @open_gaps.has(group + 1)) { @refresh(group) }
  prove @is_fresh(group) and @shape() == (old self).shape()
  (in_front, behind) = @gaps_beside(group)
  if in_front + behind > 0 { return @grow_beside(group, is_empty) }
  @grow_from(group, @nearest_gap(group))
}

// Of two gaps that are equally near, using the larger one keeps both open for longer.
inline fn Layout.grow_beside(edit self, group: u32, is_empty: Bool) -> Growth {
  proved require @is_fresh(group) and @room_in(group) + @room_in(group + 1) > 0
  proved require is_empty == (@size_of(group) == 0)
  claim never panics
  claim @has_grown(old self, group, result)

  (in_front, behind) = @gaps_beside(group)
  back = u32(in_front <= behind)
  at = 2 * Int(group) + 1 + back
  slot = @edges[at] + back - 1
  @edges[at] = slot + back
  @true_edges = proof_only(@true_edges.with_item_at(at, @edges[at]))
  @open_gaps.keep_if(group + back, max(in_front, behind) > 1)
  if is_empty { @filled.add(group) }
  Growth { slot, gap: group + back }
}

// Takes a slot from a gap that's farther away. The groups in between slide one slot toward the gap,
// and so does the edge of this group that faces it.
inline fn Layout.grow_from(edit self, group: u32, gap: u32) -> Growth {
  proved require @is_fresh(group) and gap <= @group_count() and @is_nearest(gap, group)
  proved require gap == @shape().nearest_gap(group, 0)
  claim never panics
  claim result.gap == gap and @has_grown(old self, group, result)

  // This saves a long search, which a program that imports the package would give up on.
  proof @passes_closed_gaps(group, gap)

  back = u32(gap > group)
  step = 2 * Int(back) - 1
  (first, end) = (min(gap, group + 1), max(gap, group))
  has_more = @gap_size(gap) > 1
  at = 2 * Int(group) + 1 + back
  slot = @edges[at] + back - 1
  slide(edit @edges, @filled, first, end, step)
  proof { (old self).reads_slide(@edges, first, end, step) }
  @edges[at] = slot + back
  @true_edges = proof_only(slid(@true_edges, 2 * first + 1 - back, 2 * end + 2 - back, step))
  @open_gaps.keep_if(gap, has_more)
  @filled.add(group)

  Growth { slot, gap }
}

// Moves the groups in first..end by a step. It may leave behind any but the first, the last, and
// those that are filled or next to one that is. In a short or crowded run, moving the rest too is
// quicker than picking those out. A stale edge may be anything, so the sums wrap.
inline fn slide(edit edges: [u32], filled: MarkTree, first: Size, end: Size, step: Int) {
  proved require first <= end and 2 * end < edges.size <= 1 << 33 and step.abs() == 1
  claim never panics
  claim terminates
  claim have_slid(edges, old edges, filled.marks, first, end, end, step)

  var done = first
  while done < end {
    invariant first <= done <= end
    invariant have_slid(edges, old edges, filled.marks, first, done, end, step)
    decreases end - done

    stop = if end - done <= 64 { end } else { min(filled.run_end(done) + 1, end) }
    for edit edge in edges[2 * done + 1..2 * stop + 1] { edge +%= u32.wrap(step) }
    if stop == end { return }
    next = filled.first_from(stop - 1) else end
    done = max(stop, min(next, end) - 1)
  }
}

// The nearest gap that isn't empty, and of two, the larger or else the one behind.
fn Layout.nearest_gap(self, group: u32) -> u32 {
  proved require group < @group_count() and @has_room()
  claim never panics
  claim result <= @group_count() and @is_nearest(result, group)
  claim result == @shape().nearest_gap(group, 0)

  distance = @distance_to_room(group)
  proof @shape().skips_empty_gaps(group, distance)
  (in_front, behind) = (Int(group) - distance, Int(group) + 1 + distance)
  u32(if @gap_size(in_front) > @gap_size(behind) { in_front } else { behind })
}

// How many groups lie between this one and the nearest gap that isn't empty.
fn Layout.distance_to_room(self, group: u32) -> Int {
  proved require group < @group_count() and @has_room()
  claim never panics
  claim terminates
  claim 0 <= result < @group_count()
  claim @room_in(group - result) > 0 or @room_in(group + 1 + result) > 0
  claim every gap in group + 1 - result..group + 1 + result { @room_in(gap) == 0 }

  in_front = @open_gaps.last_below(Int(group) + 1).map(gap => group - gap)
  behind = @open_gaps.first_from(Int(group) + 1).map(gap => gap - group - 1)
  min(in_front else @group_count(), behind else @group_count())
}
