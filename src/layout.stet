// Where each group lies in the array, and how a vacancy is passed from one group to another.
//
// Groups lie in order, with a gap of empty slots before each one and after the last. Any group or
// gap may be empty. This module never sees a record. Its caller moves those to match.
part growth, specs/layout, proofs/layout

import ./mark_tree { MarkTree }
import ./marks { Marks }
import ./shape { Shape, groups_between }
import ./span { Span }

// One of a group's two ends. The front has the lower slots.
pub type Side = front | back

pub fn side_facing(group: u32, other: u32) -> Side {
  if other < group { :front } else { :back }
}

// The edges rise from 0 to the number of slots, and bound gaps and groups in turn: gap i starts at
// edge 2 * i, and group i at edge 2 * i + 1.
//
// A chain mustn't take time for each empty group that it passes. So one that has no courier and no
// room on either side may be left behind, with two edges that are equal but stale. Those still give
// its size, and `refresh` works out where it lies when it grows again. The marks are never stale.
pub type Layout {
  edges: List<u32>,
  true_edges: ProofOnly<List<Int>>,  // What `edges` would be if none were stale.
  open_gaps: MarkTree,               // The gaps that aren't empty.
  pub readonly filled: MarkTree,     // The groups that aren't empty.
}
  claim 2 <= @edges.size <= 1 << 33 and @edges.size % 2 == 0 and @true_edges.size == @edges.size
  claim @edges[0] == @true_edges[0] == 0 and @edges[@edges.size - 1] == @true_edges[@edges.size - 1]
  claim @edges.size / 2 <= @open_gaps.limit() < @edges.size / 2 + 64
  claim @edges.size / 2 - 1 <= @filled.limit() < @edges.size / 2 + 63
  claim rise(@true_edges)
  claim marks_open_gaps(@open_gaps.marks, @true_edges) and marks_filled(@filled.marks, @true_edges)
  claim are_kept(@edges, @true_edges, @open_gaps.marks, @filled.marks)

// A record with a proof-only field has no `==` of its own, and the tests compare whole fleets.
pub Layout is Equal {
  fn equals(self, other: Layout) -> Bool {
    @edges == other.edges and @open_gaps == other.open_gaps and @filled == other.filled
  }
}

// Makes empty groups, with the slots spread evenly over the gaps.
pub fn Layout.new(group_count: u32, slot_count: u32) -> Layout {
  claim result.group_count() == group_count and result.slot_count() == slot_count
  claim result.is_as_new()

  var open_gaps = MarkTree.new(Int(group_count) + 1)
  if slot_count > 0 { open_gaps.add(group_count) }
  edges = List.filled(2 * Int(group_count) + 1, u32(0)) + [slot_count]
  var layout = Layout {
    edges,
    true_edges: proof_only(edges.map(edge => Int(edge))),
    open_gaps,
    filled: MarkTree.new(group_count),
  }

  layout.clear()
  layout
}

// Empties every group, and spreads the slots evenly over the gaps.
pub fn Layout.clear(edit self) {
  claim never panics
  claim @is_like(old self) and @is_as_new()

  (count, spare) = (@group_count(), u64(@edges[@edges.size - 1]))
  for group in 0..count {
    invariant @edges[@edges.size - 1] == spare and @edges[2 * group] == spare * group / (count + 1)
    invariant every later in 0..2 * group + 1 {
      every at in 0..later { @edges[at] <= @edges[later] }
    }

    invariant every done in 0..group {
      @edges[2 * done + 1] == @edges[2 * done + 2] == spare_before(done, count, spare)
    }

    start = u32(spare * u64(group + 1) / u64(count + 1))
    (@edges[2 * group + 1], @edges[2 * group + 2]) = (start, start)
  }

  @true_edges = proof_only(@edges.map(edge => Int(edge)))
  @open_gaps.mark_spans(@edges)
  @filled.clear()
}

// Lays out groups of these sizes, and spreads the slots that are left evenly over the gaps.
pub fn Layout.spread(edit self, sizes: [u32]) {
  require sizes.size == @group_count()
  proved require sizes.sum() <= @slot_count()
  claim never panics
  claim @is_like(old self) and @is_even()
  claim every group, size in sizes { @size_of(group) == size }

  spare = u64(@edges[@edges.size - 1] - sizes.sum())
  spec share = spare / (sizes.size + 1)
  var filled: u32 = 0
  for group, size in sizes {
    invariant @edges[@edges.size - 1] == (old self).slot_count()
    invariant filled == sizes[..group].sum()
    invariant @edges[2 * group] == filled + spare * group / (sizes.size + 1)
    invariant every later in 0..2 * group + 1 {
      every at in 0..later { @edges[at] <= @edges[later] }
    }

    invariant every done in 0..group { @edges[2 * done + 2] == @edges[2 * done + 1] + sizes[done] }

    prove spare * group / (sizes.size + 1) <= spare * (group + 1) / (sizes.size + 1) <= spare
    proof shares_evenly(spare, sizes.size + 1, group)
    prove filled + size <= sizes.sum()
    start = filled + u32(spare * u64(group + 1) / u64(sizes.size + 1))
    (@edges[2 * group + 1], @edges[2 * group + 2]) = (start, start + size)
    filled += size
  }

  proof shares_evenly(spare, sizes.size + 1, sizes.size)
  prove every gap in 0..sizes.size + 1 {
    share <= @edges[2 * gap + 1] - @edges[2 * gap] <= share + 1
  }

  @true_edges = proof_only(@edges.map(edge => Int(edge)))
  @open_gaps.mark_spans(@edges)
  @filled.mark_spans(@edges[1..])
  prove every gap in 0..sizes.size + 1 { @room_in(gap) == @edges[2 * gap + 1] - @edges[2 * gap] }
}

pub fn Layout.copy_from(edit self, other: Layout) {
  proved require @group_count() == other.group_count()
  claim never panics
  claim identical(self, other)

  @edges.copy_from(other.edges)
  @true_edges = other.true_edges
  @open_gaps.copy_from(other.open_gaps)
  @filled.copy_from(other.filled)
}

pub fn Layout.group_count(self) -> Int { @edges.size / 2 - 1 }

pub fn Layout.group_size(self, group: u32) -> Int {
  proved require group < @group_count()
  claim never panics
  claim result == @size_of(group)

  Int(@edges[2 * Int(group) + 2]) - @edges[2 * Int(group) + 1]
}

// A group's slots. An empty group's span may be stale, so read the array with `Span.slice_of`.
// Giving such a span a fixed place here would add work to each scan, and to a regroup's loops.
pub fn Layout.span(self, group: u32) -> Span {
  proved require group < @group_count()
  claim never panics
  claim result.size() == @size_of(group) and result.fits_in(@slot_count())
  claim @size_of(group) == 0 or result.start == @start_of(group) and result.end == @end_of(group)

  Span { start: @edges[2 * Int(group) + 1], end: @edges[2 * Int(group) + 2] }
}

// The start and the end of each group in first..end, for a chain to run through. Where the two are
// equal, they only show that the group is empty.
pub inline fn Layout.edges_of(self, first: u32, end: u32) -> [u32] {
  proved require first <= end <= @group_count()
  claim never panics
  claim result.size == 2 * (end - first)
  claim every at in 0..end - first {
    result[2 * at + 1] - result[2 * at] == @size_of(first + at)
      and (@size_of(first + at) == 0 or result[2 * at] == @start_of(first + at))
  }

  @edges[2 * Int(first) + 1..2 * Int(end) + 1]
}

// Gap i is in front of group i. There's no room beyond the array's ends.
fn Layout.gap_size(self, gap: Int) -> Int {
  claim result == @room_in(gap)

  if not (0 <= gap <= @group_count() and @open_gaps.has(u32(gap))) { return 0 }
  Int(@edges[2 * gap + 1]) - Int(@edges[2 * gap])
}

// The sizes of the gaps in front of a group and behind it. They're read from the edges, so they may
// be wrong for an empty group until it's refreshed.
fn Layout.gaps_beside(self, group: u32) -> (Int, Int) {
  proved require group < @group_count()
  claim if @is_fresh(group) { result == (@room_in(group), @room_in(group + 1)) }

  near = @edges[2 * Int(group)..2 * Int(group) + 4]
  (Int(near[1]) - near[0], Int(near[3]) - near[2])
}

// Whether a group can grow without moving anything.
pub fn Layout.has_room_beside(self, group: u32) -> Bool {
  proved require group < @group_count()
  claim never panics
  claim result == (@room_in(group) > 0 or @room_in(group + 1) > 0)

  @open_gaps.has(group) | @open_gaps.has(group + 1)
}

// The nearest group that has room beside it, if that's fewer than 64 groups away.
pub fn Layout.room_near(self, group: u32) -> Int? {
  proved require group < @group_count()
  claim never panics
  claim if result is some(near) { 0 <= near < @group_count() }

  in_front = @open_gaps.marks.unmarked_below(Int(group) + 1)
  behind = @open_gaps.marks.unmarked_from(Int(group) + 1)
  if min(in_front, behind) == 64 { return none }
  if in_front < behind { group - in_front } else { group + behind }
}

// The side of a group that has less room, and so has more use for a slot that the group gives up.
pub fn Layout.tighter_side(self, group: u32) -> Side {
  proved require group < @group_count() and @size_of(group) > 0
  claim never panics

  (in_front, behind) = @gaps_beside(group)
  if in_front < behind { :front } else { :back }
}

// Takes the slot at one end away from a group, and returns it.
//
// The side is as good as random, so this and `grow` compute with it, and don't branch on it.
pub inline fn Layout.shrink(edit self, group: u32, side: Side) -> u32 {
  proved require group < @group_count() and @size_of(group) > 0
  claim never panics
  claim @is_like(old self)
  claim @shape() == (old self).shape().traded(group, group + Int(side is :back), -1)
  claim (old self).owner(result) == group
  claim every slot in 0..@slot_count() {
    @owner(slot) == if slot == result { -1 } else { (old self).owner(slot) }
  }

  back = u32(side is :back)
  is_last = @group_size(group) == 1
  at = 2 * Int(group) + 1 + back
  slot = @edges[at] - back
  @edges[at] = slot + 1 - back
  @true_edges = proof_only(@true_edges.with_item_at(at, @edges[at]))
  @open_gaps.add(group + back)
  if is_last { @filled.keep_if(group, false) }
  prove rise(@true_edges) and marks_open_gaps(@open_gaps.marks, @true_edges)
  prove marks_filled(@filled.marks, @true_edges)
  prove are_kept(@edges, @true_edges, @open_gaps.marks, @filled.marks)
  prove every other in -1..@group_count() + 1 {
    @start_of(other) == (old self).start_of(other) + Int(other == group and side is :front)
      and @end_of(other) == (old self).end_of(other) - Int(other == group and side is :back)
  }

  slot
}

// How many records have to move once a group has grown from this gap. That's one for each group in
// between, unless it's empty.
pub fn Layout.moves_between(self, gap: u32, group: u32) -> Int {
  proved require group < @group_count() and gap <= @group_count()
  claim never panics
  claim result == @shape().moves_between(gap, group)

  @count_filled(min(gap, group + 1), max(gap, group))
}

// How many of the groups in first..end have a courier.
pub fn Layout.count_filled(self, first: u32, end: u32) -> Int {
  proved require first <= end <= @group_count()
  claim never panics
  claim result == @shape().filled_groups(first, end)

  proof @counts_filled(first, end)
  @filled.count_in(first, end)
}

// Brings the edges around an empty group up to date. It lies at the end of the last gap or group in
// front of it that isn't empty.
fn Layout.refresh(edit self, group: u32) {
  proved require group < @group_count() and @size_of(group) == 0
  claim never panics
  claim terminates
  claim @is_fresh(group) and identical(self, Layout { ..old self, edges: @edges })

  (has_in_front, has_behind) = (@open_gaps.has(group), @open_gaps.has(group + 1))
  last_gap = @open_gaps.last_below(Int(group) + 1) else -1
  last_group = @filled.last_below(group) else -1
  known = max(2 * last_gap + 1, 2 * last_group + 2)
  proof @skips_empty(known, 2 * group + 1)
  place = @edges[known]

  // An empty neighbor with no gap in between lies there too.
  first = if has_in_front { Int(group) } else { max(Int(group) - 1, last_group + 1) }
  is_next_stale = not has_behind and group + 1 < @group_count() and not @filled.has(group + 1)
  end = Int(group) + 1 + Int(is_next_stale)
  prove every at in 2 * first + 1..2 * end + 1 { @true_edges[at] == place }

  @edges[2 * first + 1..2 * end + 1].fill(place)
  prove every at, edge in @edges { edge == @true_edges[at] or edge == (old @edges)[at] }
}
