// Where each group lies in the array, and how a vacancy is passed from one group to another.
//
// Groups lie in order, with a gap of empty slots before each one and after the last. Any group or
// gap may be empty. This module never sees a record. Its caller moves those to match.
import ./marks { Marks }

// The slots from start up to, but not including, end.
pub data Span { start: u32, end: u32 }

pub fn Span.size(self) -> Int { Int(@end) - Int(@start) }

pub fn Span.has(self, slot: u32) -> Bool { (@start <= slot) & (slot < @end) }

// The parts of this span that are in front of another one, and behind it. Either may be empty.
pub fn Span.outside(self, other: Span) -> (Span, Span) {
  in_front = Span { start: @start, end: other.start.clamp(@start, @end) }
  behind = Span { start: other.end.clamp(@start, @end), end: @end }
  (in_front, behind)
}

// One of a group's two ends. The front has the lower slots.
pub type Side = front | back

pub fn side_facing(group: u32, other: u32) -> Side {
  if other < group { :front } else { :back }
}

// A group's new slot, and the gap that gave one up. Any groups between the two have slid over.
pub data Growth { slot: u32, gap: u32 }

// The edges rise from 0 to the number of slots, and bound gaps and groups in turn: gap i starts at
// edges[2 * i], and group i at edges[2 * i + 1].
pub type Layout {
  edges: List<u32>,
  open_gaps: Marks,  // The gaps that aren't empty.
}

// Makes empty groups, with the slots spread evenly over the gaps.
pub fn Layout.new(group_count: u32, slot_count: u32) -> Layout {
  var layout = Layout {
    edges: List.filled(2 * Int(group_count) + 1, u32(0)) + [slot_count],
    open_gaps: Marks.new(Int(group_count) + 1),
  }

  layout.spread(List.filled(group_count, u32(0)))
  layout
}

// Lays out groups of these sizes, and spreads the slots that are left evenly over the gaps.
pub fn Layout.spread(edit self, sizes: [u32]) {
  require sizes.size == @group_count()

  spare = u64(@edges[@edges.size - 1] - sizes.sum())
  var filled: u32 = 0
  for group, size in sizes {
    start = filled + u32(spare * u64(group + 1) / u64(sizes.size + 1))
    @set_span(u32(group), Span { start, end: start + size })
    filled += size
  }

  for gap in 0..=sizes.size { @note_gap(gap) }
}

// Both layouts have to be for the same number of groups.
pub fn Layout.copy_from(edit self, other: Layout) {
  @edges.copy_from(other.edges)
  @open_gaps.copy_from(other.open_gaps)
}

pub fn Layout.group_count(self) -> Int { @edges.size / 2 - 1 }

pub fn Layout.span(self, group: u32) -> Span {
  Span { start: @edges[2 * Int(group) + 1], end: @edges[2 * Int(group) + 2] }
}

// The start and the end of each group in first..end. A loop over these needs no bounds checks.
pub inline fn Layout.edges_of(self, first: u32, end: u32) -> [u32] {
  @edges[2 * Int(first) + 1..2 * Int(end) + 1]
}

// Gap i is in front of group i. There's no room beyond the array's ends.
fn Layout.gap_size(self, gap: Int) -> Int {
  if 0 <= gap <= @group_count() { Int(@edges[2 * gap + 1]) - Int(@edges[2 * gap]) } else { 0 }
}

// The sizes of the gaps in front of a group and behind it.
fn Layout.gaps_beside(self, group: u32) -> (Int, Int) {
  near = @edges[2 * Int(group)..2 * Int(group) + 4]
  (Int(near[1]) - near[0], Int(near[3]) - near[2])
}

fn Layout.note_gap(edit self, gap: Int) { @open_gaps.set(u32(gap), @gap_size(gap) > 0) }

// Whether a group can grow without moving anything.
pub fn Layout.has_room_beside(self, group: u32) -> Bool {
  (in_front, behind) = @gaps_beside(group)
  in_front + behind > 0
}

// The side of a group that has less room, and so has more use for a slot that the group gives up.
pub fn Layout.tighter_side(self, group: u32) -> Side {
  (in_front, behind) = @gaps_beside(group)
  if in_front < behind { :front } else { :back }
}

// Takes the slot at one end away from a group, and returns it.
//
// The side is as good as random, so this and `grow` compute with it, and don't branch on it.
pub inline fn Layout.shrink(edit self, group: u32, side: Side) -> u32 {
  back = u32(side is :back)
  edit edge = @edges[2 * Int(group) + 1 + back]
  slot = edge - back
  edge = slot + 1 - back
  @open_gaps.add(group + back)
  slot
}

// Gives a group one more slot, from the nearest gap that has one. The array must have an empty slot
// somewhere.
pub inline fn Layout.grow(edit self, group: u32) -> Growth {
  require group < @group_count()

  (in_front, behind) = @gaps_beside(group)
  if in_front + behind == 0 { return @grow_from_afar(group) }

  // Of two gaps that are equally near, using the larger one keeps both open for longer.
  back = u32(in_front <= behind)
  edit edge = @edges[2 * Int(group) + 1 + back]
  slot = edge + back - 1
  edge = slot + back
  @open_gaps.set(group + back, max(in_front, behind) > 1)
  Growth { slot, gap: group + back }
}

// Every edge from the group to the gap moves one slot toward the gap.
fn Layout.grow_from_afar(edit self, group: u32) -> Growth {
  distance = @distance_to_room(group)
  (gap_in_front, gap_behind) = (Int(group) - distance, Int(group) + 1 + distance)
  (in_front, behind) = (@gap_size(gap_in_front), @gap_size(gap_behind))
  if in_front > behind {
    for edit edge in @edges[2 * gap_in_front + 1..2 * Int(group) + 2] { edge -%= 1 }
    @open_gaps.set(u32(gap_in_front), in_front > 1)
    Growth { slot: @span(group).start, gap: u32(gap_in_front) }
  } else {
    for edit edge in @edges[2 * Int(group) + 2..2 * gap_behind + 1] { edge +%= 1 }
    @open_gaps.set(u32(gap_behind), behind > 1)
    Growth { slot: @span(group).end - 1, gap: u32(gap_behind) }
  }
}

// How many records have to move once a group has grown from this gap. That's one for each group in
// between, unless it's empty.
pub fn Layout.moves_between(self, gap: u32, group: u32) -> Int {
  edges = @edges_of(min(gap, group + 1), max(gap, group))
  var moves = 0
  for at in 0..edges.size / 2 { moves += Int(edges[2 * at] != edges[2 * at + 1]) }
  moves
}

// How many groups lie between this one and the nearest gap that isn't empty.
fn Layout.distance_to_room(self, group: u32) -> Int {
  for skipped in 0..@group_count() by 64 {
    in_front = @open_gaps.window(Int(group) - skipped - 63).leading_zeros()
    behind = @open_gaps.window(Int(group) + 1 + skipped).trailing_zeros()
    if min(in_front, behind) < 64 { return skipped + min(in_front, behind) }
  }

  panic("a group only grows while the array has an empty slot")
}

fn Layout.set_span(edit self, group: u32, span: Span) {
  @edges[2 * Int(group) + 1] = span.start
  @edges[2 * Int(group) + 2] = span.end
}
