// The counting regroup. It counts each group's size, lays the groups out again with the empty slots
// spread evenly, and permutes the array in place to match.
//
// Order within a group doesn't matter, so a courier who keeps its group, and is already inside that
// group's new span, is never looked at. Every other courier is moved once.
import ./batch { Batch }
import ./directory { Directory }
import ./layout { Layout, Span }
import ./marks { Marks }
import ./store { Store }

// The working memory. Between runs no slot is marked.
pub type Regrouper {
  planned: Layout,
  sizes: List<u32>,    // For each group, its size in the plan.
  cursors: List<u32>,  // For each group, where to look for its next unsettled slot.
  evicted: Marks,      // The slots whose couriers have yet to be carried to their groups.
  unsettled: Marks,    // The slots that have a courier to give up, or need one, or both.
}

pub fn Regrouper.new(group_count: u32, slot_count: u32) -> Regrouper {
  Regrouper {
    planned: Layout.new(group_count, slot_count),
    sizes: List.filled(group_count, u32(0)),
    cursors: List.filled(group_count, u32(0)),
    evicted: Marks.new(slot_count),
    unsettled: Marks.new(slot_count),
  }
}

// Works out the layout that follows the transfers, and returns how many couriers have to be placed.
// That's an estimate of the moves, which is too high only by those who land in their old slot.
pub fn Regrouper.plan(edit self, layout: Layout, batch: Batch, directory: Directory) -> Int {
  for group in 0..@sizes.size { @sizes[group] = u32(layout.span(u32(group)).size()) }
  for at in 0..batch.size {
    transfer = batch.transfer(at, directory)
    @sizes[transfer.from] -= 1
    @sizes[transfer.to] += 1
  }

  @planned.spread(@sizes)

  var moves = 0
  for group in 0..@sizes.size {
    (in_front, behind) = layout.span(u32(group)).outside(@planned.span(u32(group)))
    moves += in_front.size() + behind.size()
  }

  // Those who are outside their old group's new span have been counted already.
  for at in 0..batch.size {
    transfer = batch.transfer(at, directory)
    moves += Int(@planned.span(transfer.from).has(transfer.slot))
  }

  moves
}

// Carries out the plan that was just made for these transfers, and returns how many couriers
// changed slots.
pub fn Regrouper.run<Record: Plain>(
  edit self,
  batch: Batch,
  edit layout: Layout,
  edit store: Store<Record>,
) -> Int {
  @mark_shifts(layout)
  for at in 0..batch.size { @evict(batch.transfer(at, store.directory).slot) }

  var moves = 0, from: u32 = 0
  while @evicted.first_from(from) is some(slot) {
    moves += @carry_from(slot, edit store)
    from = slot + 1
  }

  @unsettled.clear()
  layout.copy_from(@planned)
  moves
}

// Marks the slots that each group loses or gains as its span shifts.
fn Regrouper.mark_shifts(edit self, layout: Layout) {
  for number in 0..@cursors.size {
    group = u32(number)
    before = layout.span(group)
    after = @planned.span(group)
    @cursors[group] = after.start

    (lost_in_front, lost_behind) = before.outside(after)
    for lost in [lost_in_front, lost_behind] {
      for slot in lost.start..lost.end { @evict(slot) }
    }

    (gained_in_front, gained_behind) = after.outside(before)
    for gained in [gained_in_front, gained_behind] {
      for slot in gained.start..gained.end { @unsettled.add(slot) }
    }
  }
}

fn Regrouper.evict(edit self, slot: u32) {
  @evicted.add(slot)
  @unsettled.add(slot)
}

// Carries the courier in `start` to its group, then the courier that it displaces, and so on until
// one lands in a vacant slot. Returns how many changed slots.
fn Regrouper.carry_from<Record: Plain>(edit self, start: u32, edit store: Store<Record>) -> Int {
  var carried = store.slots[start], from = start, moves = 0
  @evicted.set(start, false)
  loop {
    to = @take_slot(store.directory.group(carried.handle.id), store)
    displaced = copy store.slots[to]
    store.place(carried, to)
    moves += Int(to != from)
    if not @evicted.has(to) { return moves }
    @evicted.set(to, false)
    (carried, from) = (displaced, to)
  }
}

// Returns a group's next unsettled slot.
//
// Each step of a carry depends on the one before, so its cache misses can't overlap. This asks for
// what the group's next arrival will read, which is usually many steps away.
inline fn Regrouper.take_slot<Record: Plain>(edit self, group: u32, store: Store<Record>) -> u32 {
  slot = @unsettled.first_from(@cursors[group]) else panic("a span has a slot for each arrival")
  @cursors[group] = slot + 1
  if @unsettled.first_from(slot + 1) is some(next) {
    store.slots.prefetch(Int(next) + 3)
    store.prefetch_entry(store.slots[next].handle)
  }

  slot
}
