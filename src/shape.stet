// A plain model of a layout, for claims: just the size of each group and each gap. It says where a
// vacancy comes from, and what a chain is estimated to cost.

// Gap i is in front of group i.
pub spec type Shape { pub readonly sizes: List<Int>, pub readonly gaps: List<Int> }
  claim every room in @gaps { room >= 0 }

pub spec fn Shape.new(sizes: [Int], gaps: [Int]) -> Shape {
  require every room in gaps { room >= 0 }

  Shape { sizes, gaps }
}

pub spec fn Shape.size_of(self, group: Int) -> Int { @sizes.get(group) else 0 }
pub spec fn Shape.room_in(self, gap: Int) -> Int { @gaps.get(gap) else 0 }

// How many groups lie between a group and a gap.
pub spec fn groups_between(group: Int, gap: Int) -> Int { max(group - gap, gap - group - 1) }

// The gap that a group grows from, of those that are at least `distance` groups away. It's the
// nearest that isn't empty, and of two, the larger or else the one behind.
pub spec fn Shape.nearest_gap(self, group: Int, distance: Int) -> Int {
  opaque

  decreases @gaps.size - distance

  (in_front, behind) = (group - distance, group + 1 + distance)
  if @room_in(in_front) > @room_in(behind) { return in_front }
  if @room_in(behind) > 0 or distance >= @gaps.size { return behind }
  @nearest_gap(group, distance + 1)
}

// A search may skip the gaps that are empty.
pub proof fn Shape.skips_empty_gaps(self, group: Int, distance: Int) {
  require 0 <= distance <= @gaps.size
  require every gap in group + 1 - distance..group + 1 + distance { @room_in(gap) == 0 }
  decreases distance
  claim @nearest_gap(group, 0) == @nearest_gap(group, distance)

  if distance > 0 { @skips_empty_gaps(group, distance - 1) }
}

// The shape after a gap has given a group this many slots.
pub spec fn Shape.traded(self, group: Int, gap: Int, slots: Int) -> Shape {
  if not (0 <= group < @sizes.size and 0 <= gap < @gaps.size and slots <= @gaps[gap]) {
    return self
  }

  Shape {
    sizes: @sizes.with_item_at(group, @sizes[group] + slots),
    gaps: @gaps.with_item_at(gap, @gaps[gap] - slots),
  }
}

// How many of the groups in first..end have a courier.
pub spec fn Shape.filled_groups(self, first: Int, end: Int) -> Int {
  opaque

  decreases end - first
  claim 0 <= result <= max(end - first, 0)

  if end <= first { 0 } else { @filled_groups(first, end - 1) + Int(@size_of(end - 1) > 0) }
}

pub proof fn Shape.same_filled_groups(self, other: Shape, first: Int, end: Int) {
  require every group in first..end { @size_of(group) == other.size_of(group) }
  decreases end - first
  claim @filled_groups(first, end) == other.filled_groups(first, end)

  if first < end { @same_filled_groups(other, first, end - 1) }
}

// A vacancy takes one move to cross a group, unless that's empty.
pub spec fn Shape.moves_between(self, gap: Int, group: Int) -> Int {
  @filled_groups(min(gap, group + 1), max(gap, group))
}

// The shape once a courier has left a group, at the end that faces the group that it's bound for.
pub spec fn Shape.left(self, from: Int, to: Int) -> Shape {
  @traded(from, from + Int(to >= from), -1)
}

// The shape once a courier has gone from one group to another.
pub spec fn Shape.after_trip(self, from: Int, to: Int) -> Shape {
  @left(from, to).traded(to, @left(from, to).nearest_gap(to, 0), 1)
}

// The estimate for that trip: a move for the courier, one to fill its old slot unless its group is
// now empty, and one for each group that the vacancy crosses.
pub spec fn Shape.trip_estimate(self, from: Int, to: Int) -> Int {
  left = @left(from, to)
  1 + Int(left.size_of(from) > 0) + left.moves_between(left.nearest_gap(to, 0), to)
}

// The nearest gap is no farther than any other that has room.
pub proof fn Shape.finds_nearest(self, group: Int, distance: Int, open: Int) {
  require @room_in(open) > 0 and 0 <= distance <= groups_between(group, open)
  decreases groups_between(group, open) - distance
  claim groups_between(group, @nearest_gap(group, distance)) <= groups_between(group, open)

  if distance < groups_between(group, open) { @finds_nearest(group, distance + 1, open) }
}

// A trip takes one from its old group's size, and adds one to the new one's.
pub proof fn Shape.resizes(self, from: Int, to: Int) {
  require 0 <= from < @sizes.size < @gaps.size and 0 <= to < @sizes.size and to != from
  claim @after_trip(from, to).sizes
    == @sizes.with_item_at(from, @sizes[from] - 1).with_item_at(to, @sizes[to] + 1)
}

// A trip leaves a vacancy beside its old group, so its chain never reaches as far as that group.
pub proof fn Shape.bounds_trip(self, from: Int, to: Int) {
  require 0 <= from < @sizes.size < @gaps.size and to != from
  claim groups_between(to, @left(from, to).nearest_gap(to, 0)) < (from - to).abs()
  claim @trip_estimate(from, to) <= (from - to).abs() + 1

  @left(from, to).finds_nearest(to, 0, from + Int(to >= from))
}
