// The counting regroup. It counts each group's size, lays the groups out again with the empty slots
// spread evenly, and permutes the array in place to match.
//
// Order within a group doesn't matter, so a courier who keeps its group, and is already inside that
// group's new span, is never looked at. Every other courier is moved once.
part proofs/regroup

import ./batch { Batch }
import ./chain { homes, is_laid_out }
import ./layout { Layout }
import ./marks { Marks }
import ./schedule { are_sizes }
import ./seating { Seating, counts_cover, counts_match }
import ./span { Span }
import ./store { Store }

// The working memory. Between runs no slot is marked.
pub type Regrouper {
  planned: Layout,
  sizes: List<u32>,    // For each group, its size in the plan.
  cursors: List<u32>,  // For each group, where to look for its next unsettled slot.
  evicted: Marks,      // The slots whose couriers have yet to be carried to their groups.
  unsettled: Marks,    // The slots that have a courier to give up, or need one, or both.
}
  claim @sizes.size == @cursors.size == @planned.group_count()
  claim @planned.slot_count() <= @evicted.limit() <= 1 << 32
    and @unsettled.limit() == @evicted.limit()

// Whether no run is under way, and the memory is for layouts like this one.
pub spec fn Regrouper.is_idle(self, layout: Layout) -> Bool {
  @planned.is_like(layout) and @evicted.is_clear() and @unsettled.is_clear()
}

// Whether each of the plan's spans is as large as its group is going to be, with even gaps.
pub spec fn Regrouper.has_plan_for(self, groups: [Int]) -> Bool {
  are_sizes(@planned.shape().sizes, groups) and @planned.is_even()
}

// The estimate of a regroup's moves: the couriers who change groups, or whose slot leaves their
// span.
pub spec fn Regrouper.estimate<Record: Plain>(self, layout: Layout, store: Store<Record>) -> Int {
  count_displaced(store.seating(-1), layout, @planned, store.directory.assignments())
}

spec fn count_displaced(seating: Seating, layout: Layout, planned: Layout, groups: [Int]) -> Int {
  opaque
  range_list(0, seating.seats.size).count(id => is_displaced(seating, layout, planned, groups, id))
}

spec fn is_displaced(
  seating: Seating,
  layout: Layout,
  planned: Layout,
  groups: [Int],
  id: Int,
) -> Bool {
  slot = seating.seats.get(id) else -1
  planned.owner(slot) != layout.owner(slot) or groups.get(id) != layout.owner(slot)
}

pub fn Regrouper.new(group_count: u32, slot_count: u32) -> Regrouper {
  claim every layout: Layout {
    if layout.group_count() == group_count and layout.slot_count() == slot_count {
      result.is_idle(layout)
    }
  }

  Regrouper {
    planned: Layout.new(group_count, slot_count),
    sizes: List.filled(group_count, u32(0)),
    cursors: List.filled(group_count, u32(0)),
    evicted: Marks.new(slot_count),
    unsettled: Marks.new(slot_count),
  }
}

// Works out the layout that follows the transfers, and returns how many couriers have to be placed.
// That's an estimate of the moves, which is too high only by those who land in their old slot.
pub fn Regrouper.plan<Record: Plain>(
  edit self,
  layout: Layout,
  batch: Batch,
  store: Store<Record>,
) -> Int {
  proved require @is_idle(layout) and batch.is_ready(layout, store)
  claim never panics
  claim @is_idle(layout) and @has_plan_for(store.directory.assignments())
  claim result == @estimate(layout, store) and 0 <= result < 1 << 32
  claim result <= store.size()

  count_sizes(edit @sizes, layout, batch, store)
  @planned.spread(@sizes)

  spec plan = batch.schedule(homes(layout, store), store.directory)
  spec seating = store.seating(-1)
  spec ids = range_list(0, seating.seats.size)
  var moves = count_shifted(layout, @planned, proof_only(seating))
  proof plan.has_ends(layout.group_count())

  // Those who are outside their old group's new span have been counted already.
  for at in 0..batch.size {
    invariant moves == count_displaced(seating, layout, @planned, plan.homes_after(at))

    proof {
      plan.takes_step(layout.group_count(), at)
      store.reads_id(-1, plan.trips[at].id)
    }

    proof count_differs_at(
      ids,
      plan.trips[at].id,
      id => is_displaced(seating, layout, @planned, plan.homes_after(at + 1), id),
      id => is_displaced(seating, layout, @planned, plan.homes_after(at), id),
    )
    transfer = batch.transfer(at, store.directory)
    moves += Int(@planned.span(transfer.from).has(transfer.slot))
  }

  proof counts_cover(
    ids,
    id => is_displaced(seating, layout, @planned, plan.groups, id),
    plan.groups,
    group => group >= 0,
  )
  moves
}

// Works out the size that each group will have after the transfers.
fn count_sizes<Record: Plain>(
  edit sizes: [u32],
  layout: Layout,
  batch: Batch,
  store: Store<Record>,
) {
  proved require sizes.size == layout.group_count() and batch.is_ready(layout, store)
  claim never panics
  claim are_sizes(sizes, store.directory.assignments()) and sizes.sum() <= layout.slot_count()

  for group in 0..sizes.size {
    invariant sizes[..group].sum() <= layout.end_of(group - 1)

    sizes[group] = u32(layout.group_size(u32(group)))
  }

  spec plan = batch.schedule(homes(layout, store), store.directory)
  proof {
    plan.has_ends(sizes.size)
    store.seating(-1).counts_groups(layout)
  }

  for at in 0..batch.size {
    invariant are_sizes(sizes, plan.homes_after(at)) and sizes.sum() <= layout.slot_count()

    proof { plan.takes_step(sizes.size, at) }

    transfer = batch.transfer(at, store.directory)
    sizes[transfer.from] -= 1
    sizes[transfer.to] += 1
  }
}

// How many couriers are outside their group's span in the plan.
fn count_shifted(layout: Layout, planned: Layout, seating: ProofOnly<Seating>) -> Int {
  proved require planned.is_like(layout) and seating.fills(layout) and seating.seats.size < 1 << 32
  claim never panics
  claim result == seating.seats.count(slot => planned.owner(slot) != layout.owner(slot))

  var moves = 0
  for group in 0..layout.group_count() {
    invariant moves == seating.seats.count(slot => is_lost(layout, planned, group, slot))

    (in_front, behind) = layout.span(u32(group)).outside(planned.span(u32(group)))
    proof {
      if layout.size_of(group) > 0 {
        seating.counts_slots(in_front.start, in_front.end)
        seating.counts_slots(behind.start, behind.end)
      }
    }

    moves += in_front.size() + behind.size()
  }

  moves
}

// Carries out the plan that was just made for these transfers, and returns how many couriers
// changed slots.
pub fn Regrouper.run<Record: Plain>(
  edit self,
  batch: Batch,
  edit layout: Layout,
  edit store: Store<Record>,
) -> Int {
  spec start = (old store).seating(-1)
  spec groups = (old store).directory.assignments()
  spec estimate = (old self).estimate(old layout, old store)

  proved require @is_idle(layout) and batch.is_ready(layout, store) and @has_plan_for(groups)
  claim never panics
  claim terminates
  claim @is_idle(layout) and layout.is_like(old layout) and layout.is_even()
  claim is_laid_out(layout, store) and homes(layout, store) == groups
  claim identical(store.roll(-1), (old store).roll(-1)) and store.keeps_groups(old store)
  claim result == store.seating(-1).moves_since(start)
  claim estimate - batch.size <= result <= estimate

  @evict(batch, layout, store)
  var moves = 0, from = 0
  while @evicted.first_from(from) is some(slot) {
    invariant @is_under_way(store.seating(-1), start, groups) and store.seats_everyone()
    invariant identical(store.roll(-1), (old store).roll(-1)) and store.keeps_groups(old store)
    invariant moves == store.seating(-1).moves_since(start)
    invariant every earlier in 0..from { not @evicted.is_marked(earlier) }
    decreases @evicted.limit() - from

    moves += @carry_from(u32(slot), edit store, proof_only(start))
    from = slot + 1
  }

  spec end = store.seating(-1)
  prove every slot in 0..@evicted.limit() { not @evicted.is_marked(slot) }
  prove end.homes(@planned) == groups
  proof end.fills_exactly(@planned, groups)
  proof {
    plan = batch.schedule(homes(old layout, old store), (old store).directory)
    plan.has_ends(layout.group_count())
    plan.counts_travelers(layout.group_count(), batch.size)
    bounds_moves(start, end, layout, @planned, groups)
    count_same(
      range_list(0, groups.size),
      id => plan.homes_after(batch.size).get(id) != plan.homes.get(id),
      id => groups.get(id) != start.homes(layout).get(id),
    )
  }

  @unsettled.clear()
  layout.copy_from(@planned)
  moves
}

// Starts a run, by evicting each courier who changes groups or is outside its group's new span.
fn Regrouper.evict<Record: Plain>(edit self, batch: Batch, layout: Layout, store: Store<Record>) {
  spec start = store.seating(-1)
  spec groups = store.directory.assignments()

  proved require @is_idle(layout) and batch.is_ready(layout, store)
  claim never panics
  claim @is_under_way(start, start, groups)
  claim every id, slot in start.seats {
    is_displaced(start, layout, @planned, groups, id) or not @unsettled.is_marked(slot)
  }

  @mark_shifts(layout)
  spec plan = batch.schedule(homes(layout, store), store.directory)
  proof plan.has_ends(layout.group_count())
  for at in 0..batch.size {
    invariant @evicted.limit() == @unsettled.limit() == (old @evicted).limit()
    invariant every slot in start.tenants.size..@evicted.limit() {
      not @evicted.is_marked(slot) and not @unsettled.is_marked(slot)
    }

    invariant every slot, tenant in start.tenants {
      @unsettled.is_marked(slot)
          == (@planned.owner(slot) != layout.owner(slot)
            or tenant >= 0 and plan.homes_after(at)[tenant] != layout.owner(slot))
        and @evicted.is_marked(slot) == (tenant >= 0 and @unsettled.is_marked(slot))
    }

    proof {
      plan.takes_step(layout.group_count(), at)
      store.reads_id(-1, plan.trips[at].id)
    }

    leaving = batch.transfer(at, store.directory).slot
    @evicted.add(leaving)
    @unsettled.add(leaving)
  }
}

// Marks the slots that each group loses or gains as its span shifts.
fn Regrouper.mark_shifts(edit self, layout: Layout) {
  proved require @is_idle(layout)
  claim never panics
  claim @evicted.limit() == (old @evicted).limit()
  claim every group, cursor in @cursors {
    @planned.size_of(group) == 0 or cursor == @planned.start_of(group)
  }

  claim @has_shifts(layout, layout.group_count())

  for number in 0..@cursors.size {
    // The marks are for the groups so far.
    invariant @has_shifts(layout, number)

    group = u32(number)
    before = layout.span(group)
    after = @planned.span(group)
    @cursors[group] = u32(after.start)

    mark_outside(edit @evicted, before, after)
    mark_outside(edit @unsettled, before, after)
    mark_outside(edit @unsettled, after, before)
  }
}

// Marks the slots of one span that aren't in another.
inline fn mark_outside(edit marks: Marks, span: Span, other: Span) {
  proved require span.fits_in(marks.limit()) and span.end < 1 << 32 and other.start <= other.end
  claim never panics
  claim marks.limit() == (old marks).limit()
  claim every slot in 0..marks.limit() {
    marks.is_marked(slot)
      == ((old marks).is_marked(slot)
        or span.start <= slot < span.end and not (other.start <= slot < other.end))
  }

  (in_front, behind) = span.outside(other)
  marks.add_span(in_front)
  marks.add_span(behind)
}

// Carries the courier in slot `first` to its group, then the courier that it displaces, and so on
// until one lands in a vacant slot. Returns how many changed slots.
fn Regrouper.carry_from<Record: Plain>(
  edit self,
  first: u32,
  edit store: Store<Record>,
  start: ProofOnly<Seating>,
) -> Int {
  spec groups = (old store).directory.assignments()
  spec earlier_moves = (old store).seating(-1).moves_since(start)

  proved require @is_under_way(store.seating(-1), start, groups) and store.seats_everyone()
  proved require @has_plan_for(groups) and @evicted.is_marked(first)
  proved require every group in groups { group < @cursors.size }
  claim never panics
  claim terminates
  claim @is_under_way(store.seating(-1), start, groups) and store.seats_everyone()
  claim identical(store.roll(-1), (old store).roll(-1)) and store.keeps_groups(old store)
  claim result == store.seating(-1).moves_since(start) - earlier_moves
  claim every slot in 0..@evicted.limit() {
    not @evicted.is_marked(slot) or slot != first and (old @evicted).is_marked(slot)
  }

  spec first_id = store.seating(-1).tenants[first]
  proof {
    store.reads_slot(-1, first)
    store.lifts(first_id)
  }

  proof store.seating(first_id).recounts_moves(start, store.seating(-1), start, first_id)
  var carried = store.slots[first], from = first, moves = 0
  @evicted.set(first, false)
  loop {
    spec id = carried.handle.id
    spec seating = store.seating(id)

    invariant @cursors.size == @sizes.size and @evicted.limit() == @unsettled.limit()
    invariant store.is_carrying(carried) and store.keeps_groups(old store)
    invariant identical(store.roll_with(carried), (old store).roll(-1))
    invariant @is_under_way(seating, start, groups) and start.seats[id] == from
    invariant moves >= 0 and earlier_moves + moves + 1 == seating.moves_since(start)

    decreases seating.seats.size - moves

    spec before = seating
    proof @finds_slot(seating, start, groups, id)
    to = @take_slot(store.group_of(carried.handle), store)
    moves += Int(to != from)
    if not @evicted.has(to) {
      prove before.tenants[to] == -1
      store.place(carried, to)
      proof store.seating(-1).recounts_moves(start, before, start, id)
      return moves
    }

    @evicted.set(to, false)
    prove before.tenants[to] >= 0 and before.tenants[to] == start.tenants[to]
    spec placed = id
    carried = store.exchange(carried, to)
    proof store.seating(carried.handle.id).recounts_exchange(before, start, placed, to)
    from = to
  }
}

// Returns a group's next unsettled slot.
//
// Each step of a carry depends on the one before, so its cache misses can't overlap. This asks for
// what the group's next arrival will read, which is usually many steps away.
inline fn Regrouper.take_slot<Record: Plain>(edit self, group: u32, store: Store<Record>) -> u32 {
  proved require @has_slot_for(group) and store.slots.size == @planned.slot_count()
  proved require every slot in store.slots.size..@unsettled.limit() {
    not @unsettled.is_marked(slot)
  }

  claim never panics
  claim old @cursors[group] <= result < @planned.end_of(group) and @unsettled.is_marked(result)
  claim every slot in old @cursors[group]..result { not @unsettled.is_marked(slot) }
  claim @cursors == (old @cursors).with_item_at(group, result + 1)

  slot = @unsettled.first_from(@cursors[group]) else panic("a span has a slot for each arrival")
  @cursors[group] = u32(slot + 1)
  if @unsettled.first_from(slot + 1) is some(next) {
    store.slots.prefetch(next + 3)
    store.prefetch_entry(store.slots[next].handle)
  }

  u32(slot)
}
