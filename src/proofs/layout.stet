// Lemmas about the order of a layout's spans, and what a slide does to them.
part of layout

// The edges, once those in first..end have moved by a step.
spec fn slid(edges: [Int], first: Int, end: Int, step: Int) -> [Int] {
  opaque

  claim result.size == edges.size
  claim every at, edge in result {
    edge == edges[at] + if first <= at < end { step } else { 0 }
  }

  range_list(0, edges.size).map(at => edges[at] + if first <= at < end { step } else { 0 })
}

// Whether a slide of the groups in first..end has got as far as `done`.
spec fn have_slid(
  edges: [u32],
  before: [u32],
  filled: Marks,
  first: Int,
  done: Int,
  end: Int,
  step: Int,
) -> Bool {
  edges.size == before.size
    and (every at, edge in edges { 2 * first < at <= 2 * done or edge == before[at] })
    and every group in first..done {
      if group == first
          or group == end - 1
          or is_beside(filled, group)
          or is_beside(filled, group + 1) {
        edges[2 * group + 1] == before[2 * group + 1] +% u32.wrap(step)
          and edges[2 * group + 2] == before[2 * group + 2] +% u32.wrap(step)
      } else {
        before[2 * group + 1] != before[2 * group + 2]
          or edges[2 * group + 1] == edges[2 * group + 2]
      }
    }
}

// What a finished slide has done to this layout's edges.
proof fn Layout.reads_slide(self, edges: [u32], first: Int, end: Int, step: Int) {
  require 0 <= first <= end <= @group_count() and step.abs() == 1
  require have_slid(edges, @edges, @filled.marks, first, end, end, step)

  claim every at in 2 * first + 1..2 * end + 1 {
    if at / 2 == first or at / 2 == end or is_beside(@filled.marks, at / 2) {
      edges[at] == @edges[at] + step or not (0 <= @edges[at] + step < 1 << 32)
    }
  }

  claim every group in 0..@group_count() {
    @filled.is_marked(group) or edges[2 * group + 1] == edges[2 * group + 2]
  }
}

// No gap between a group and its nearest open one is marked.
proof fn Layout.passes_closed_gaps(self, group: Int, gap: Int) {
  require 0 <= group < @group_count() and 0 <= gap <= @group_count() and @is_nearest(gap, group)
  claim every other in gap + 1..group + 1 { not @open_gaps.is_marked(other) }
  claim every other in group + 1..gap { not @open_gaps.is_marked(other) }
}

// Shares that are rounded down from a running total differ by at most one.
proof fn shares_evenly(total: Int, count: Int, at: Int) {
  require total >= 0 and count > 0 and at >= 0
  claim total / count <= total * (at + 1) / count - total * at / count <= total / count + 1
}

pub proof fn Layout.keeps_order(self) {
  claim every later in -1..@group_count() + 1 {
    every group in -1..later { @end_of(group) <= @start_of(later) }
  }
}

// Groups that have no gaps between them have every slot from the first's start to the last's end.
pub proof fn Layout.owns_packed(self, first: Int, last: Int) {
  require 0 <= first <= last < @group_count() and @is_packed(first, last)
  decreases last - first
  claim every slot in @start_of(first)..@end_of(last) { first <= @owner(slot) <= last }

  if first < last { @owns_packed(first, last - 1) }
}

// What a slide does to each slot. `source` is the one that the gap gave up, and `won` is the one
// that the group gained.
pub proof fn Layout.follows_slide(self, earlier: Layout, group: Int, gap: Int) {
  spec source = if gap <= group { @start_of(gap) } else { @end_of(gap - 1) - 1 }
  spec won = if gap <= group { @start_of(group) } else { @end_of(group) - 1 }
  spec first = min(gap, group)
  spec last = max(gap - 1, group)

  require 0 <= group < @group_count() and 0 <= gap <= @group_count() and @is_like(earlier)
  require @has_slid(earlier, group, gap) and earlier.is_nearest(gap, group)

  claim @is_packed(first, last) and @owner(won) == group and @owner(source) >= 0
  claim if gap <= group { source <= won } else { won <= source }
  claim every slot in 0..@slot_count() {
    if slot == source {
      earlier.owner(slot) == -1
    } else if source < slot <= won {
      earlier.owner(slot) == @owner(slot - 1)
        and gap <= earlier.owner(slot) < group
        and @owner(slot) >= 0
    } else if won <= slot < source {
      earlier.owner(slot) == @owner(slot + 1)
        and group < earlier.owner(slot) < gap
        and @owner(slot) >= 0
    } else {
      earlier.owner(slot) == @owner(slot)
    }
  }

  prove every other in first..last { earlier.room_in(other + 1) == 0 }
  @keeps_order()
  earlier.keeps_order()
  @owns_packed(first, last)
  prove every slot in 0..@slot_count() {
    if not (min(source, won) <= slot <= max(source, won)) { earlier.owner(slot) == @owner(slot) }
  }
}

// If nothing but empty gaps and groups lies between two edges, they're in the same place.
proof fn Layout.skips_empty(self, first: Int, last: Int) {
  require 0 <= first <= last < @edges.size
  require every gap in (first + 1) / 2..(last + 1) / 2 { not @open_gaps.is_marked(gap) }
  require every group in first / 2..last / 2 { not @filled.is_marked(group) }
  decreases last - first
  claim @true_edges[first] == @true_edges[last]

  if first < last { @skips_empty(first, last - 1) }
}

proof fn Layout.counts_filled(self, first: Int, end: Int) {
  require 0 <= first <= end <= @group_count()
  decreases end - first
  claim @filled.marks.count_in(first, end) == @shape().filled_groups(first, end)

  if first < end { @counts_filled(first, end - 1) }
}

// Empty groups with no gaps beside them all lie in one place, and add nothing to a count.
pub proof fn Layout.skips_groups(self, from: Int, first: Int, end: Int) {
  require 0 <= from <= first <= end <= @group_count()
  require every group in first..end { @size_of(group) == 0 }
  decreases end - first
  claim @shape().filled_groups(from, end) == @shape().filled_groups(from, first)
  claim if @is_packed(first, end) { @start_of(first) == @start_of(end) }
  claim if @is_packed(first - 1, end - 1) { @end_of(first - 1) == @end_of(end - 1) }

  if first < end { @skips_groups(from, first, end - 1) }
}
