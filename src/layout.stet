// Where each group lies in the array, and how a vacancy is passed from one group to another.
//
// Groups lie in order, with a gap of empty slots before each one and after the last. Any group or
// gap may be empty. This module never sees a record. It tells its caller which slots to move.
import ./marks { Marks }

// How many groups ahead a chain asks for the record that it's going to move.
const lookahead = 32

// The slots from start up to, but not including, end.
pub data Span { start: u32, end: u32 }

pub fn Span.size(self) -> Int { Int(@end) - Int(@start) }

pub fn Span.has(self, slot: u32) -> Bool { (@start <= slot) & (slot < @end) }

// The parts of this span that are in front of another one, and behind it. Either may be empty.
pub fn Span.outside(self, other: Span) -> (Span, Span) {
  in_front = Span { start: @start, end: other.start.clamp(@start, @end) }
  behind = Span { start: other.end.clamp(@start, @end), end: @end }
  (in_front, behind)
}

// One of a group's two ends. The front has the lower slots.
pub type Side = front | back

pub fn side_facing(group: u32, other: u32) -> Side {
  if other < group { :front } else { :back }
}

// The edges rise from 0 to the number of slots, and bound gaps and groups in turn: gap i starts at
// edges[2 * i], and group i at edges[2 * i + 1].
pub type Layout {
  edges: List<u32>,
  open_gaps: Marks,  // The gaps that aren't empty.
}

// Makes empty groups, with the slots spread evenly over the gaps.
pub fn Layout.new(group_count: u32, slot_count: u32) -> Layout {
  var layout = Layout {
    edges: List.filled(2 * Int(group_count) + 1, u32(0)) + [slot_count],
    open_gaps: Marks.new(Int(group_count) + 1),
  }

  layout.spread(List.filled(group_count, u32(0)))
  layout
}

// Lays out groups of these sizes, and spreads the slots that are left evenly over the gaps.
pub fn Layout.spread(edit self, sizes: [u32]) {
  require sizes.size == @group_count()

  spare = u64(@edges[@edges.size - 1] - sizes.sum())
  var filled: u32 = 0
  for group, size in sizes {
    start = filled + u32(spare * u64(group + 1) / u64(sizes.size + 1))
    @set_span(u32(group), Span { start, end: start + size })
    filled += size
  }

  for gap in 0..=sizes.size { @note_gap(gap) }
}

// Both layouts have to be for the same number of groups.
pub fn Layout.copy_from(edit self, other: Layout) {
  @edges.copy_from(other.edges)
  @open_gaps.copy_from(other.open_gaps)
}

pub fn Layout.group_count(self) -> Int { @edges.size / 2 - 1 }

pub fn Layout.span(self, group: u32) -> Span {
  Span { start: @edges[2 * Int(group) + 1], end: @edges[2 * Int(group) + 2] }
}

// Gap i is in front of group i. There's no room beyond the array's ends.
fn Layout.gap_size(self, gap: Int) -> Int {
  if 0 <= gap <= @group_count() { Int(@edges[2 * gap + 1]) - Int(@edges[2 * gap]) } else { 0 }
}

// The sizes of the gaps in front of a group and behind it.
fn Layout.gaps_beside(self, group: u32) -> (Int, Int) {
  near = @edges[2 * Int(group)..2 * Int(group) + 4]
  (Int(near[1]) - near[0], Int(near[3]) - near[2])
}

fn Layout.note_gap(edit self, gap: Int) { @open_gaps.set(u32(gap), @gap_size(gap) > 0) }

// Whether a group can grow without moving anything.
pub fn Layout.has_room_beside(self, group: u32) -> Bool {
  (in_front, behind) = @gaps_beside(group)
  in_front + behind > 0
}

// The side of a group that has less room, and so has more use for a slot that the group gives up.
pub fn Layout.tighter_side(self, group: u32) -> Side {
  (in_front, behind) = @gaps_beside(group)
  if in_front < behind { :front } else { :back }
}

// Takes the slot at one end away from a group, and returns it.
//
// The side is as good as random, so this and `grow` compute with it, and don't branch on it.
pub inline fn Layout.shrink(edit self, group: u32, side: Side) -> u32 {
  back = u32(side is :back)
  edit edge = @edges[2 * Int(group) + 1 + back]
  slot = edge - back
  edge = slot + 1 - back
  @open_gaps.add(group + back)
  slot
}

// Gives a group one more slot, and returns it. The array must have an empty slot somewhere.
//
// The vacancy comes from the nearest gap that has one. Each group on the way slides over by one
// slot, which only takes moving a record from one of its ends to the other. `relocate(from, to,
// later)` is called for each of those, and `to` is always vacant by then. `later` is a slot that's
// worth prefetching, and may be outside the array.
pub inline fn Layout.grow(edit self, group: u32, relocate: fn(u32, u32, Int)) -> u32 {
  require group < @group_count()

  var (in_front, behind) = @gaps_beside(group)
  if in_front + behind == 0 {
    @fetch_vacancy(group, relocate)
    (in_front, behind) = @gaps_beside(group)
  }

  // Of two gaps that are equally near, using the larger one keeps both open for longer.
  back = u32(in_front <= behind)
  edit edge = @edges[2 * Int(group) + 1 + back]
  slot = edge + back - 1
  edge = slot + back
  @open_gaps.set(group + back, max(in_front, behind) > 1)
  slot
}

// Brings one empty slot to a gap beside this group. That gap isn't marked as open, since the slot
// is about to be taken.
fn Layout.fetch_vacancy(edit self, group: u32, relocate: fn(u32, u32, Int)) {
  distance = @distance_to_room(group)
  (gap_in_front, gap_behind) = (Int(group) - distance, Int(group) + 1 + distance)
  if @gap_size(gap_in_front) > @gap_size(gap_behind) {
    slide_to_front(edit @edges[2 * gap_in_front + 1..2 * Int(group) + 1], relocate)
    @note_gap(gap_in_front)
  } else {
    slide_to_back(edit @edges[2 * Int(group) + 3..2 * gap_behind + 1], relocate)
    @note_gap(gap_behind)
  }
}

// How many groups lie between this one and the nearest gap that isn't empty.
fn Layout.distance_to_room(self, group: u32) -> Int {
  for skipped in 0..@group_count() by 64 {
    in_front = @open_gaps.window(Int(group) - skipped - 63).leading_zeros()
    behind = @open_gaps.window(Int(group) + 1 + skipped).trailing_zeros()
    if min(in_front, behind) < 64 { return skipped + min(in_front, behind) }
  }

  panic("a group only grows while the array has an empty slot")
}

// The edges are the starts and ends of groups that have no gaps between them. What's prefetched is
// the neighbor of a record that's moved later. That has the part that earlier chains haven't
// loaded.
fn slide_to_front(edit edges: [u32], relocate: fn(u32, u32, Int)) {
  for at in 0..edges.size - 1 by 2 {
    (start, end) = (edges[at] - 1, edges[at + 1] - 1)
    (edges[at], edges[at + 1]) = (start, end)
    if start != end {
      relocate(end, start, Int(edges[min(at + 2 * lookahead, edges.size - 1)]) - 2)
    }
  }
}

fn slide_to_back(edit edges: [u32], relocate: fn(u32, u32, Int)) {
  var at = edges.size - 2
  while at >= 0 {
    (start, end) = (edges[at], edges[at + 1])
    if start != end {
      relocate(start, end, Int(edges[max(at - 2 * lookahead, 0)]) + 1)
    }

    (edges[at], edges[at + 1]) = (start + 1, end + 1)
    at -= 2
  }
}

fn Layout.set_span(edit self, group: u32, span: Span) {
  @edges[2 * Int(group) + 1] = span.start
  @edges[2 * Int(group) + 2] = span.end
}
