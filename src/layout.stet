// Where each group lies in the array, and how a vacancy is passed from one group to another.
//
// Groups lie in order, with a gap of empty slots before each one and after the last. Any group or
// gap may be empty. This module never sees a record. Its caller moves those to match.
part proofs/layout

import ./mark_tree { MarkTree }
import ./marks { Marks }
import ./shape { Shape, groups_between }
import ./span { Span }

// One of a group's two ends. The front has the lower slots.
pub type Side = front | back

pub fn side_facing(group: u32, other: u32) -> Side {
  if other < group { :front } else { :back }
}

// A group's new slot, and the gap that gave one up. Any groups between the two have slid over.
pub data Growth { slot: u32, gap: u32 }

// The edges rise from 0 to the number of slots, and bound gaps and groups in turn: gap i starts at
// edge 2 * i, and group i at edge 2 * i + 1.
//
// A chain mustn't take time for each empty group that it passes. So one that has no courier and no
// room on either side may be left behind, with two edges that are equal but stale. `refresh` works
// out where it lies when it grows again.
pub type Layout {
  edges: List<u32>,
  true_edges: ProofOnly<List<Int>>,  // What `edges` would be if none were stale.
  open_gaps: MarkTree,               // The gaps that aren't empty.
  pub readonly filled: MarkTree,     // The groups that aren't empty.
}
  claim 2 <= @edges.size <= 1 << 33 and @edges.size % 2 == 0 and @true_edges.size == @edges.size
  claim @edges[0] == @true_edges[0] == 0 and @edges[@edges.size - 1] == @true_edges[@edges.size - 1]
  claim @edges.size / 2 <= @open_gaps.limit() < @edges.size / 2 + 64
  claim @edges.size / 2 - 1 <= @filled.limit() < @edges.size / 2 + 63
  claim rise(@true_edges)
  claim marks_open_gaps(@open_gaps.marks, @true_edges) and marks_filled(@filled.marks, @true_edges)
  claim are_kept(@edges, @true_edges, @open_gaps.marks, @filled.marks)

// A record with a proof-only field has no `==` of its own, and the tests compare whole fleets.
pub Layout is Equal {
  fn equals(self, other: Layout) -> Bool {
    @edges == other.edges and @open_gaps == other.open_gaps and @filled == other.filled
  }
}

spec fn rise(edges: [Int]) -> Bool {
  opaque
  every later in 0..edges.size {
    every at in 0..later { edges[at] <= edges[later] }
  }
}

spec fn marks_open_gaps(open_gaps: Marks, edges: [Int]) -> Bool {
  opaque
  every gap in 0..open_gaps.limit() {
    open_gaps.is_marked(gap) == (2 * gap + 1 < edges.size and edges[2 * gap] < edges[2 * gap + 1])
  }
}

spec fn marks_filled(filled: Marks, edges: [Int]) -> Bool {
  opaque
  every group in 0..filled.limit() {
    filled.is_marked(group)
      == (2 * group + 2 < edges.size and edges[2 * group + 1] < edges[2 * group + 2])
  }
}

// A gap's edges are up to date if it's open, or has a courier on either side. An empty group's two
// edges are always equal.
spec fn are_kept(edges: [u32], true_edges: [Int], open_gaps: Marks, filled: Marks) -> Bool {
  opaque
  (every at, edge in edges {
    if open_gaps.is_marked(at / 2) or is_beside(filled, at / 2) { true_edges.get(at) == edge }
  })
    and every group in 0..edges.size / 2 - 1 {
      filled.is_marked(group) or edges[2 * group + 1] == edges[2 * group + 2]
    }
}

spec fn is_beside(groups: Marks, gap: Int) -> Bool {
  groups.is_marked(gap - 1) or groups.is_marked(gap)
}

// Whether the edges of the two gaps beside a group are up to date.
spec fn Layout.is_fresh(self, group: Int) -> Bool {
  0 <= group < @group_count()
    and every at in 2 * group..2 * group + 4 { @edges[at] == @true_edges[at] }
}

pub spec fn Layout.slot_count(self) -> Int { @edges[@edges.size - 1] }

// A group's first slot, and the one after its last. The ends of the array count as the end of group
// -1, and the start of one more group.
pub spec fn Layout.start_of(self, group: Int) -> Int {
  opaque

  claim 0 <= result <= @slot_count()

  if group < 0 {
    0
  } else if group < @group_count() {
    @true_edges[2 * group + 1]
  } else {
    @slot_count()
  }
}

pub spec fn Layout.end_of(self, group: Int) -> Int {
  opaque

  claim @start_of(group) <= result <= @slot_count()

  if group < 0 {
    0
  } else if group < @group_count() {
    @true_edges[2 * group + 2]
  } else {
    @slot_count()
  }
}

pub spec fn Layout.size_of(self, group: Int) -> Int { @end_of(group) - @start_of(group) }

pub spec fn Layout.room_in(self, gap: Int) -> Int { @start_of(gap) - @end_of(gap - 1) }

pub spec fn Layout.has_room(self) -> Bool {
  any gap in 0..@group_count() + 1 { @room_in(gap) > 0 }
}

// The group whose span has a slot, or -1 if the slot is in a gap.
pub spec fn Layout.owner(self, slot: Int) -> Int {
  opaque

  claim -1 <= result < @group_count()
  claim result == -1 or @start_of(result) <= slot < @end_of(result)
  claim every group in 0..@group_count() {
    if @start_of(group) <= slot < @end_of(group) { result == group }
  }

  groups = range_list(0, @group_count())
  groups.find_where(group => @start_of(group) <= slot < @end_of(group)) else -1
}

pub spec fn Layout.shape(self) -> Shape {
  opaque

  claim result.sizes.size == @group_count() and result.gaps.size == @group_count() + 1
  claim every group, size in result.sizes { size == @size_of(group) }
  claim every gap, room in result.gaps { room == @room_in(gap) }

  Shape.new(
    sizes: range_list(0, @group_count()).map(group => @size_of(group)),
    gaps: range_list(0, @group_count() + 1).map(gap => @room_in(gap)),
  )
}

// Whether two layouts are for the same number of groups and slots.
pub spec fn Layout.is_like(self, other: Layout) -> Bool {
  @group_count() == other.group_count() and @slot_count() == other.slot_count()
}

// Whether this is an earlier layout, once every edge from a group to a gap has moved one slot
// toward the gap.
pub spec fn Layout.has_slid(self, earlier: Layout, group: Int, gap: Int) -> Bool {
  every other in -1..@group_count() + 1 {
    @start_of(other) - earlier.start_of(other)
        == Int(group < other < gap) - Int(gap <= other <= group)
      and @end_of(other) - earlier.end_of(other)
        == Int(group <= other < gap) - Int(gap <= other < group)
  }
}

// Whether a gap has room, and none that's nearer to the group does.
pub spec fn Layout.is_nearest(self, gap: Int, group: Int) -> Bool {
  @room_in(gap) > 0 and every other in 0..@group_count() + 1 {
    if groups_between(group, other) < groups_between(group, gap) { @room_in(other) == 0 }
  }
}

// Whether a group exists, and none of those in front of it has room beside it.
pub spec fn Layout.is_tight_before(self, group: Int) -> Bool {
  group < @group_count() and (group == 0 or every gap in 0..group + 1 { @room_in(gap) <= 0 })
}

// Whether the gaps' sizes differ by at most one slot.
pub spec fn Layout.is_even(self) -> Bool {
  opaque
  every gap in 0..@group_count() + 1 {
    every other in 0..@group_count() + 1 { @room_in(gap) <= @room_in(other) + 1 }
  }
}

// Whether every group is empty, and is just where a new layout has it.
pub spec fn Layout.is_as_new(self) -> Bool {
  every group in 0..@group_count() {
    @start_of(group) == @end_of(group) == spare_before(group, @group_count(), @slot_count())
  }
}

// How many of the spare slots are in front of a group, once they've been spread evenly.
spec fn spare_before(group: Int, group_count: Int, spare: Int) -> Int {
  opaque

  require group_count >= 0

  spare * (group + 1) / (group_count + 1)
}

// Whether there are no gaps between the groups from `first` to `last`.
pub spec fn Layout.is_packed(self, first: Int, last: Int) -> Bool {
  every group in first..last { @end_of(group) == @start_of(group + 1) }
}

// Makes empty groups, with the slots spread evenly over the gaps.
pub fn Layout.new(group_count: u32, slot_count: u32) -> Layout {
  claim result.group_count() == group_count and result.slot_count() == slot_count
  claim every group in 0..group_count { result.size_of(group) == 0 }
  claim result.is_as_new()

  var open_gaps = MarkTree.new(Int(group_count) + 1)
  if slot_count > 0 { open_gaps.add(group_count) }
  edges = List.filled(2 * Int(group_count) + 1, u32(0)) + [slot_count]
  var layout = Layout {
    edges,
    true_edges: proof_only(edges.map(edge => Int(edge))),
    open_gaps,
    filled: MarkTree.new(group_count),
  }

  layout.spread(List.filled(group_count, u32(0)))
  layout
}

// Lays out groups of these sizes, and spreads the slots that are left evenly over the gaps.
pub fn Layout.spread(edit self, sizes: [u32]) {
  require sizes.size == @group_count()
  proved require sizes.sum() <= @slot_count()
  claim never panics
  claim @is_like(old self) and @is_even()
  claim every group, size in sizes { @size_of(group) == size }
  claim if sizes.sum() == 0 { @is_as_new() }

  spare = u64(@edges[@edges.size - 1] - sizes.sum())
  spec share = spare / (sizes.size + 1)
  var filled: u32 = 0
  for group, size in sizes {
    invariant @edges[@edges.size - 1] == (old self).slot_count()
    invariant filled == sizes[..group].sum()
    invariant @edges[2 * group] == filled + spare * group / (sizes.size + 1)
    invariant every later in 0..2 * group + 1 {
      every at in 0..later { @edges[at] <= @edges[later] }
    }

    invariant every done in 0..group { @edges[2 * done + 2] == @edges[2 * done + 1] + sizes[done] }
    invariant filled > 0 or every done in 0..group {
      @edges[2 * done + 1] == @edges[2 * done + 2] == spare_before(done, sizes.size, spare)
    }

    prove spare * group / (sizes.size + 1) <= spare * (group + 1) / (sizes.size + 1) <= spare
    proof shares_evenly(spare, sizes.size + 1, group)
    prove filled + size <= sizes.sum()
    start = filled + u32(spare * u64(group + 1) / u64(sizes.size + 1))
    (@edges[2 * group + 1], @edges[2 * group + 2]) = (start, start + size)
    filled += size
  }

  proof shares_evenly(spare, sizes.size + 1, sizes.size)
  prove every gap in 0..sizes.size + 1 {
    share <= @edges[2 * gap + 1] - @edges[2 * gap] <= share + 1
  }

  @true_edges = proof_only(@edges.map(edge => Int(edge)))
  @open_gaps.mark_spans(@edges)
  @filled.mark_spans(@edges[1..])
  prove every gap in 0..sizes.size + 1 { @room_in(gap) == @edges[2 * gap + 1] - @edges[2 * gap] }
}

pub fn Layout.copy_from(edit self, other: Layout) {
  proved require @group_count() == other.group_count()
  claim never panics
  claim identical(self, other)

  @edges.copy_from(other.edges)
  @true_edges = other.true_edges
  @open_gaps.copy_from(other.open_gaps)
  @filled.copy_from(other.filled)
}

pub fn Layout.group_count(self) -> Int { @edges.size / 2 - 1 }

// An empty group's span may be anywhere, even outside the array.
pub fn Layout.span(self, group: u32) -> Span {
  proved require group < @group_count()
  claim never panics
  claim result.size() == @size_of(group)
  claim @size_of(group) == 0 or result.start == @start_of(group) and result.end == @end_of(group)

  Span { start: @edges[2 * Int(group) + 1], end: @edges[2 * Int(group) + 2] }
}

// The same, as the start and the end of each group in first..end.
pub inline fn Layout.edges_of(self, first: u32, end: u32) -> [u32] {
  proved require first <= end <= @group_count()
  claim never panics
  claim result.size == 2 * (end - first)
  claim every at in 0..end - first {
    result[2 * at + 1] - result[2 * at] == @size_of(first + at)
      and (@size_of(first + at) == 0 or result[2 * at] == @start_of(first + at))
  }

  @edges[2 * Int(first) + 1..2 * Int(end) + 1]
}

// Gap i is in front of group i. There's no room beyond the array's ends.
fn Layout.gap_size(self, gap: Int) -> Int {
  claim result == @room_in(gap)

  if not (0 <= gap <= @group_count() and @open_gaps.has(u32(gap))) { return 0 }
  Int(@edges[2 * gap + 1]) - Int(@edges[2 * gap])
}

// The sizes of the gaps in front of a group and behind it. They may be wrong for an empty group.
fn Layout.gaps_beside(self, group: u32) -> (Int, Int) {
  proved require group < @group_count()
  claim if @is_fresh(group) { result == (@room_in(group), @room_in(group + 1)) }

  near = @edges[2 * Int(group)..2 * Int(group) + 4]
  (Int(near[1]) - near[0], Int(near[3]) - near[2])
}

// Whether a group can grow without moving anything.
pub fn Layout.has_room_beside(self, group: u32) -> Bool {
  proved require group < @group_count()
  claim never panics
  claim result == (@room_in(group) > 0 or @room_in(group + 1) > 0)

  if @span(group).size() == 0 { return @open_gaps.has(group) | @open_gaps.has(group + 1) }
  (in_front, behind) = @gaps_beside(group)
  in_front + behind > 0
}

// The nearest group that has room beside it, if that's fewer than 64 groups away.
pub fn Layout.room_near(self, group: u32) -> Int? {
  proved require group < @group_count()
  claim never panics
  claim if result is some(near) { 0 <= near < @group_count() }

  in_front = @open_gaps.marks.unmarked_below(Int(group) + 1)
  behind = @open_gaps.marks.unmarked_from(Int(group) + 1)
  if min(in_front, behind) == 64 { return none }
  if in_front < behind { group - in_front } else { group + behind }
}

// The side of a group that has less room, and so has more use for a slot that the group gives up.
pub fn Layout.tighter_side(self, group: u32) -> Side {
  proved require group < @group_count() and @size_of(group) > 0
  claim never panics

  (in_front, behind) = @gaps_beside(group)
  if in_front < behind { :front } else { :back }
}

// Takes the slot at one end away from a group, and returns it.
//
// The side is as good as random, so this and `grow` compute with it, and don't branch on it.
pub inline fn Layout.shrink(edit self, group: u32, side: Side) -> u32 {
  proved require group < @group_count() and @size_of(group) > 0
  claim never panics
  claim @is_like(old self)
  claim @shape() == (old self).shape().traded(group, group + Int(side is :back), -1)
  claim (old self).owner(result) == group
  claim every slot in 0..@slot_count() {
    @owner(slot) == if slot == result { -1 } else { (old self).owner(slot) }
  }

  back = u32(side is :back)
  is_last = @span(group).size() == 1
  at = 2 * Int(group) + 1 + back
  slot = @edges[at] - back
  @edges[at] = slot + 1 - back
  @true_edges = proof_only(@true_edges.with_item_at(at, @edges[at]))
  @open_gaps.add(group + back)
  if is_last { @filled.keep_if(group, false) }
  prove rise(@true_edges) and marks_open_gaps(@open_gaps.marks, @true_edges)
  prove marks_filled(@filled.marks, @true_edges)
  prove are_kept(@edges, @true_edges, @open_gaps.marks, @filled.marks)
  prove every other in -1..@group_count() + 1 {
    @start_of(other) == (old self).start_of(other) + Int(other == group and side is :front)
      and @end_of(other) == (old self).end_of(other) - Int(other == group and side is :back)
  }

  slot
}

// Gives a group one more slot, from the nearest gap that has one.
pub inline fn Layout.grow(edit self, group: u32) -> Growth {
  require group < @group_count()
  proved require @has_room()
  claim never panics
  claim @is_like(old self) and @has_slid(old self, group, result.gap)
  claim result.gap <= @group_count() and (old self).is_nearest(result.gap, group)
  claim result.slot == if result.gap <= group { @start_of(group) } else { @end_of(group) - 1 }
  claim result.gap == (old self).shape().nearest_gap(group, 0)
  claim @shape() == (old self).shape().traded(group, result.gap, 1)

  (in_front, behind) = @gaps_beside(group)
  if in_front + behind == 0 or @span(group).size() == 0 { return @grow_with_care(group) }
  @grow_beside(group, is_empty: false)
}

// The same, for a group that has no room beside it, or is empty and so may have stale edges. These
// share one call, which keeps them out of the usual case's way.
fn Layout.grow_with_care(edit self, group: u32) -> Growth {
  proved require group < @group_count() and @has_room()
  claim never panics
  claim @is_like(old self) and @has_slid(old self, group, result.gap)
  claim result.gap <= @group_count() and (old self).is_nearest(result.gap, group)
  claim result.slot == if result.gap <= group { @start_of(group) } else { @end_of(group) - 1 }
  claim result.gap == (old self).shape().nearest_gap(group, 0)

  is_empty = @span(group).size() == 0
  if is_empty and not (@open_gaps.has(group) & @open_gaps.has(group + 1)) { @refresh(group) }
  prove @is_fresh(group) and @shape() == (old self).shape()
  (in_front, behind) = @gaps_beside(group)
  if in_front + behind > 0 { @grow_beside(group, is_empty) } else { @grow_from_afar(group) }
}

// Of two gaps that are equally near, using the larger one keeps both open for longer.
inline fn Layout.grow_beside(edit self, group: u32, is_empty: Bool) -> Growth {
  proved require @is_fresh(group) and @room_in(group) + @room_in(group + 1) > 0
  proved require is_empty == (@size_of(group) == 0)
  claim never panics
  claim @is_like(old self) and @has_slid(old self, group, result.gap)
  claim result.gap == group + Int((old self).room_in(group) <= (old self).room_in(group + 1))
  claim result.slot == if result.gap <= group { @start_of(group) } else { @end_of(group) - 1 }

  (in_front, behind) = @gaps_beside(group)
  back = u32(in_front <= behind)
  at = 2 * Int(group) + 1 + back
  slot = @edges[at] + back - 1
  @edges[at] = slot + back
  @true_edges = proof_only(@true_edges.with_item_at(at, @edges[at]))
  @open_gaps.keep_if(group + back, max(in_front, behind) > 1)
  if is_empty { @filled.add(group) }
  Growth { slot, gap: group + back }
}

// Brings the edges around an empty group up to date. It lies at the end of the last gap or group in
// front of it that isn't empty.
fn Layout.refresh(edit self, group: u32) {
  proved require group < @group_count() and @size_of(group) == 0
  claim never panics
  claim terminates
  claim @is_fresh(group) and identical(self, Layout { ..old self, edges: @edges })

  (has_in_front, has_behind) = (@open_gaps.has(group), @open_gaps.has(group + 1))
  last_gap = @open_gaps.last_below(Int(group) + 1) else -1
  last_group = @filled.last_below(group) else -1
  known = max(2 * last_gap + 1, 2 * last_group + 2)
  proof @skips_empty(known, 2 * group + 1)
  place = @edges[known]

  // An empty neighbor with no gap in between lies there too.
  first = if has_in_front { Int(group) } else { max(Int(group) - 1, last_group + 1) }
  is_next_stale = not has_behind and group + 1 < @group_count() and not @filled.has(group + 1)
  end = Int(group) + 1 + Int(is_next_stale)
  prove every at in 2 * first + 1..2 * end + 1 { @true_edges[at] == place }

  @edges[2 * first + 1..2 * end + 1].fill(place)
  prove every at, edge in @edges { edge == @true_edges[at] or edge == (old @edges)[at] }
}

// Every edge from the group to the gap moves one slot toward the gap.
fn Layout.grow_from_afar(edit self, group: u32) -> Growth {
  proved require @is_fresh(group) and @has_room()
  claim never panics
  claim @is_like(old self) and @has_slid(old self, group, result.gap)
  claim result.gap <= @group_count() and (old self).is_nearest(result.gap, group)
  claim result.slot == if result.gap <= group { @start_of(group) } else { @end_of(group) - 1 }
  claim result.gap == (old self).shape().nearest_gap(group, 0)

  distance = @distance_to_room(group)
  proof @shape().skips_empty_gaps(group, distance)
  (gap_in_front, gap_behind) = (Int(group) - distance, Int(group) + 1 + distance)
  if @gap_size(gap_in_front) > @gap_size(gap_behind) {
    @grow_from_front(group, u32(gap_in_front))
  } else {
    @grow_from_back(group, u32(gap_behind))
  }
}

inline fn Layout.grow_from_front(edit self, group: u32, gap: u32) -> Growth {
  proved require @is_fresh(group) and gap <= group and @is_nearest(gap, group)
  claim never panics
  claim @is_like(old self) and @has_slid(old self, group, gap)
  claim result.gap == gap and result.slot == @start_of(group)

  prove every other in gap + 1..group + 1 { not @open_gaps.is_marked(other) }
  has_more = @gap_size(gap) > 1
  slot = @edges[2 * Int(group) + 1] - 1
  slide(edit @edges, @filled, gap, group, step: -1)
  proof { (old self).reads_slide(@edges, gap, group, -1) }
  @edges[2 * Int(group) + 1] = slot
  @true_edges = proof_only(slid(@true_edges, 2 * gap + 1, 2 * group + 2, -1))
  @open_gaps.keep_if(gap, has_more)
  @filled.add(group)
  proof {
    (old self).stays_kept(@edges, @true_edges, @open_gaps.marks, @filled.marks, group)
  }

  Growth { slot, gap }
}

inline fn Layout.grow_from_back(edit self, group: u32, gap: u32) -> Growth {
  proved require @is_fresh(group) and group < gap <= @group_count() and @is_nearest(gap, group)
  claim never panics
  claim @is_like(old self) and @has_slid(old self, group, gap)
  claim result.gap == gap and result.slot == @end_of(group) - 1

  prove every other in group + 1..gap { not @open_gaps.is_marked(other) }
  has_more = @gap_size(gap) > 1
  slot = @edges[2 * Int(group) + 2]
  slide(edit @edges, @filled, Int(group) + 1, gap, step: 1)
  proof { (old self).reads_slide(@edges, group + 1, gap, 1) }
  @edges[2 * Int(group) + 2] = slot + 1
  @true_edges = proof_only(slid(@true_edges, 2 * group + 2, 2 * gap + 1, 1))
  @open_gaps.keep_if(gap, has_more)
  @filled.add(group)
  proof {
    (old self).stays_kept(@edges, @true_edges, @open_gaps.marks, @filled.marks, group)
  }

  Growth { slot, gap }
}

// Moves the groups in first..end by a step. It may leave behind any but the first, the last, and
// those that are filled or next to one that is. In a short or crowded run, moving the rest too is
// quicker than picking those out. A stale edge may be anything, so the sums wrap.
inline fn slide(edit edges: [u32], filled: MarkTree, first: Size, end: Size, step: Int) {
  proved require first <= end and 2 * end < edges.size <= 1 << 33 and step.abs() == 1
  claim never panics
  claim terminates
  claim have_slid(edges, old edges, filled.marks, first, end, end, step)

  var done = first
  while done < end {
    invariant first <= done <= end
    invariant have_slid(edges, old edges, filled.marks, first, done, end, step)
    decreases end - done

    stop = if end - done <= 64 { end } else { min(filled.run_end(done) + 1, end) }
    for edit edge in edges[2 * done + 1..2 * stop + 1] { edge +%= u32.wrap(step) }
    if stop == end { return }
    next = filled.first_from(stop - 1) else end
    done = max(stop, min(next, end) - 1)
  }
}

// How many records have to move once a group has grown from this gap. That's one for each group in
// between, unless it's empty.
pub fn Layout.moves_between(self, gap: u32, group: u32) -> Int {
  proved require group < @group_count() and gap <= @group_count()
  claim never panics
  claim result == @shape().moves_between(gap, group)

  @count_filled(min(gap, group + 1), max(gap, group))
}

// How many of the groups in first..end have a courier.
pub fn Layout.count_filled(self, first: u32, end: u32) -> Int {
  proved require first <= end <= @group_count()
  claim never panics
  claim result == @shape().filled_groups(first, end)

  proof @counts_filled(first, end)
  @filled.count_in(first, end)
}

// How many groups lie between this one and the nearest gap that isn't empty.
fn Layout.distance_to_room(self, group: u32) -> Int {
  proved require group < @group_count() and @has_room()
  claim never panics
  claim terminates
  claim 0 <= result < @group_count()
  claim @room_in(group - result) > 0 or @room_in(group + 1 + result) > 0
  claim every gap in group + 1 - result..group + 1 + result { @room_in(gap) == 0 }

  in_front = @open_gaps.last_below(Int(group) + 1).map(gap => group - gap)
  behind = @open_gaps.first_from(Int(group) + 1).map(gap => gap - group - 1)
  min(in_front else @group_count(), behind else @group_count())
}
