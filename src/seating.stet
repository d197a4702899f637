// A plain model of who is in which slot, for claims, with the lemmas that count its couriers. It
// knows a courier only by its id.
import ./layout { Layout }
import ./schedule { are_sizes }

// `seats` has each id's slot, and `tenants` has each slot's id. Either is -1 if there's none.
pub spec type Seating { pub readonly seats: List<Int>, pub readonly tenants: List<Int> }
  claim are_paired(@seats, @tenants) and are_paired(@tenants, @seats)

pub spec fn are_paired(links: [Int], back_links: [Int]) -> Bool {
  every at, link in links {
    link == -1 or 0 <= link < back_links.size and back_links[link] == at
  }
}

pub spec fn Seating.new(seats: [Int], tenants: [Int]) -> Seating {
  require are_paired(seats, tenants) and are_paired(tenants, seats)

  Seating { seats, tenants }
}

// Whether this is an earlier seating, but for one courier who's now in `slot`, or in none for -1.
pub spec fn Seating.follows(self, earlier: Seating, id: Int, slot: Int) -> Bool {
  0 <= id < earlier.seats.size
    and @seats == earlier.seats.with_item_at(id, slot)
    and @tenants.size == earlier.tenants.size
    and every at, tenant in @tenants {
      tenant
        == if at == slot { id } else if at == earlier.seats[id] { -1 } else { earlier.tenants[at] }
    }
}

// Whether this is an earlier seating, once a courier who had no slot has taken another's.
pub spec fn Seating.replaces(self, earlier: Seating, id: Int, slot: Int) -> Bool {
  earlier.seats.get(id) == -1
    and earlier.tenants.get(slot) is some(displaced)
    and displaced >= 0
    and @seats == earlier.seats.with_item_at(displaced, -1).with_item_at(id, slot)
    and @tenants == earlier.tenants.with_item_at(slot, id)
}

// For each id, the group whose slice it's in, or -1.
pub spec fn Seating.homes(self, layout: Layout) -> [Int] {
  opaque

  claim result.size == @seats.size
  claim every id, home in result { home == layout.owner(@seats[id]) }

  @seats.map(slot => layout.owner(slot))
}

// Whether the slots that have couriers are just those in the groups' spans, apart from one hole.
pub spec fn Seating.fills_around(self, layout: Layout, hole: Int) -> Bool {
  @tenants.size == layout.slot_count() and every slot, tenant in @tenants {
    (tenant >= 0) == (layout.owner(slot) >= 0 and slot != hole)
  }
}

pub spec fn Seating.fills(self, layout: Layout) -> Bool { @fills_around(layout, -1) }

// How many couriers are in other slots than they were.
pub spec fn Seating.moves_since(self, earlier: Seating) -> Int {
  opaque

  claim 0 <= result <= @seats.size
  claim if @seats == earlier.seats { result == 0 }

  range_list(0, @seats.size).count(id => @has_moved(earlier, id))
}

pub spec fn Seating.has_moved(self, earlier: Seating, id: Int) -> Bool {
  @seats.get(id) != earlier.seats.get(id)
}

// How many couriers are in the slots start..end.
pub spec fn Seating.count_in(self, start: Int, end: Int) -> Int {
  @seats.count(slot => start <= slot < end)
}

// Each slot holds at most one courier.
pub proof fn Seating.counts_slots(self, start: Int, end: Int) {
  require 0 <= start <= end <= @tenants.size
  decreases end - start
  claim @count_in(start, end) <= end - start
  claim (@count_in(start, end) == end - start) == every slot in start..end { @tenants[slot] >= 0 }

  if start == end { return }
  last = end - 1
  @counts_slots(start, last)
}

// Two lists have the same count, if their tests agree at each position.
pub proof fn counts_match(xs: [Int], f: fn(Int) -> Bool, ys: [Int], g: fn(Int) -> Bool) {
  require xs.size == ys.size and every at, x in xs { f(x) == g(ys[at]) }
  decreases xs.size
  claim xs.count(f) == ys.count(g)

  if xs.size > 0 { counts_match(xs[..xs.size - 1], f, ys[..ys.size - 1], g) }
}

// A group's size is the number of couriers in it.
pub proof fn Seating.counts_group(self, layout: Layout, group: Int) {
  require @fills(layout) and 0 <= group < layout.group_count()
  claim layout.size_of(group) == @homes(layout).count(home => home == group)

  (start, end) = (layout.start_of(group), layout.end_of(group))
  @counts_slots(start, end)
}

pub proof fn Seating.counts_groups(self, layout: Layout) {
  require @fills(layout)
  claim are_sizes(layout.shape().sizes, @homes(layout))

  prove every group in 0..layout.group_count() {
    layout.size_of(group) == @homes(layout).count(home => home == group)
  } by {
    @counts_group(layout, group)
  }
}

// If there are fewer couriers than slots, some gap has room.
pub proof fn Seating.leaves_room(self, layout: Layout) {
  require @fills(layout) and @homes(layout).count(home => home >= 0) < layout.slot_count()
  claim layout.has_room()

  end = layout.slot_count()
  @counts_slots(0, end)
  if not layout.has_room() {
    prove every group in 0..layout.group_count() + 1 {
      every slot in 0..layout.start_of(group) { layout.owner(slot) >= 0 }
    }
  }
}

// Two counts of moves that only differ in one courier.
pub proof fn Seating.recounts_moves(
  self,
  earlier: Seating,
  other: Seating,
  start: Seating,
  id: Int,
) {
  require 0 <= id < @seats.size and other.seats.size == @seats.size
  require every at in 0..@seats.size {
    at == id or @has_moved(earlier, at) == other.has_moved(start, at)
  }

  claim @moves_since(earlier) - Int(@has_moved(earlier, id))
    == other.moves_since(start) - Int(other.has_moved(start, id))

  count_differs_at(
    range_list(0, @seats.size),
    id,
    at => @has_moved(earlier, at),
    at => other.has_moved(start, at),
  )
}

// Moves add up, if nobody makes two.
pub proof fn Seating.adds_moves(self, middle: Seating, start: Seating) {
  require @seats.size == middle.seats.size == start.seats.size
  require every id in 0..@seats.size {
    not (@has_moved(middle, id) and middle.has_moved(start, id))
  }

  claim @moves_since(start) == @moves_since(middle) + middle.moves_since(start)

  prove every end in 0..@seats.size + 1 {
    range_list(0, end).count(id => @has_moved(start, id))
      == range_list(0, end).count(id => @has_moved(middle, id))
        + range_list(0, end).count(id => middle.has_moved(start, id))
  }
}

// One courier taking another's slot adds the other to the moves.
pub proof fn Seating.recounts_exchange(self, earlier: Seating, start: Seating, id: Int, slot: Int) {
  spec displaced = earlier.tenants[slot]

  require @replaces(earlier, id, slot) and start.seats.size == @seats.size
  require start.seats[displaced] == slot and start.seats[id] >= 0

  claim @moves_since(start) == earlier.moves_since(start) + 1 and start.seats[id] != slot

  ids = range_list(0, @seats.size)
  count_differs_at(ids, displaced, at => @has_moved(start, at), at => earlier.has_moved(start, at))
}

// A test that passes wherever another does has at least its count.
pub proof fn counts_cover(xs: [Int], f: fn(Int) -> Bool, ys: [Int], g: fn(Int) -> Bool) {
  require xs.size == ys.size and every at, x in xs { not f(x) or g(ys[at]) }
  decreases xs.size
  claim xs.count(f) <= ys.count(g)

  if xs.size > 0 { counts_cover(xs[..xs.size - 1], f, ys[..ys.size - 1], g) }
}

// A span that's as large as its group can't be full of that group's couriers while one has no slot.
pub proof fn Seating.has_place_for(self, layout: Layout, groups: [Int], id: Int, group: Int) {
  require @seats.get(id) == -1
    and groups.size == @seats.size
    and @tenants.size == layout.slot_count()
  require groups[id] == group
  require 0 <= group < layout.group_count() and are_sizes(layout.shape().sizes, groups)

  claim any slot in layout.start_of(group)..layout.end_of(group) {
    groups.get(@tenants[slot]) != group
  }

  (start, end) = (layout.start_of(group), layout.end_of(group))
  if every slot in start..end { groups.get(@tenants[slot]) == group } { @counts_slots(start, end) }
}

// If everyone is in the right span, and the spans are as large as their groups, they're full.
pub proof fn Seating.fills_exactly(self, layout: Layout, groups: [Int]) {
  require @tenants.size == layout.slot_count() and @homes(layout) == groups
  require are_sizes(layout.shape().sizes, groups)
  require every id, slot in @seats { slot == -1 or groups[id] >= 0 }
  claim @fills(layout)

  prove every group in 0..layout.group_count() {
    every slot in layout.start_of(group)..layout.end_of(group) { @tenants[slot] >= 0 }
  } by {
    (start, end) = (layout.start_of(group), layout.end_of(group))
    @counts_slots(start, end)
  }
}
