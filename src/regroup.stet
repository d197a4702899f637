// The counting regroup. It counts each group's size, lays the groups out again with the empty slots
// spread evenly, and permutes the array in place to match.
//
// Order within a group doesn't matter, so a courier who keeps its group, and is already inside that
// group's new span, is never looked at. Every other courier is moved once.
import ./batch { Transfer }
import ./layout { Layout, Span }
import ./marks { Marks }
import ./store { Store }

// In `bound_for`, this marks a slot that's vacant, or whose courier can stay. No group has this
// number.
const nowhere: u32 = 0xffff_ffff

// The working memory. Between runs no slot is unsettled, and every one is bound for nowhere.
pub type Regrouper {
  planned: Layout,
  sizes: List<u32>,      // For each group, its size in the plan.
  cursors: List<u32>,    // For each group, where to look for its next unsettled slot.
  bound_for: List<u32>,  // For each slot, the group that its courier has to be moved into.
  unsettled: Marks,      // The slots that have a courier to give up, or need one, or both.
}

pub fn Regrouper.new(group_count: u32, slot_count: u32) -> Regrouper {
  Regrouper {
    planned: Layout.new(group_count, slot_count),
    sizes: List.filled(group_count, u32(0)),
    cursors: List.filled(group_count, u32(0)),
    bound_for: List.filled(slot_count, nowhere),
    unsettled: Marks.new(slot_count),
  }
}

// Works out the layout that follows the transfers, and returns how many couriers have to be placed.
// That's an estimate of the moves, which is too high only by those who land in their old slot.
pub fn Regrouper.plan(edit self, layout: Layout, transfers: [Transfer]) -> Int {
  for group in 0..@sizes.size { @sizes[group] = u32(layout.span(u32(group)).size()) }
  for transfer in transfers {
    @sizes[transfer.from] -= 1
    @sizes[transfer.to] += 1
  }

  @planned.spread(@sizes)

  var moves = 0
  for group in 0..@sizes.size {
    (in_front, behind) = layout.span(u32(group)).outside(@planned.span(u32(group)))
    moves += in_front.size() + behind.size()
  }

  // Those who are outside their old group's new span have been counted already.
  for transfer in transfers {
    moves += Int(@planned.span(transfer.from).has(transfer.slot))
  }

  moves
}

// Carries out the plan that was just made for these transfers, and returns how many couriers
// changed slots.
pub fn Regrouper.run<Record: Plain>(
  edit self,
  transfers: [Transfer],
  edit layout: Layout,
  edit store: Store<Record>,
) -> Int {
  @mark_shifts(layout)
  for transfer in transfers { @evict(transfer.slot, transfer.to) }

  var moves = 0, from: u32 = 0
  while @unsettled.first_from(from) is some(slot) {
    if @bound_for[slot] != nowhere { moves += @carry_from(slot, edit store) }
    from = slot + 1
  }

  @unsettled.clear()
  layout.copy_from(@planned)
  moves
}

// Marks the slots that each group loses or gains as its span shifts.
fn Regrouper.mark_shifts(edit self, layout: Layout) {
  for number in 0..@cursors.size {
    group = u32(number)
    before = layout.span(group)
    after = @planned.span(group)
    @cursors[group] = after.start

    (lost_in_front, lost_behind) = before.outside(after)
    for lost in [lost_in_front, lost_behind] {
      for slot in lost.start..lost.end { @evict(slot, group) }
    }

    (gained_in_front, gained_behind) = after.outside(before)
    for gained in [gained_in_front, gained_behind] {
      for slot in gained.start..gained.end { @unsettled.add(slot) }
    }
  }
}

fn Regrouper.evict(edit self, slot: u32, group: u32) {
  @bound_for[slot] = group
  @unsettled.add(slot)
}

// Carries the courier in `start` to its group, then the courier that it displaces, and so on until
// one lands in a vacant slot. Returns how many changed slots.
fn Regrouper.carry_from<Record: Plain>(edit self, start: u32, edit store: Store<Record>) -> Int {
  var carried = store.slots[start], from = start, moves = 0
  var group = replace(edit @bound_for[start], nowhere)
  while group != nowhere {
    to = @unsettled.first_from(@cursors[group]) else panic("a span has a slot for each arrival")
    @cursors[group] = to + 1
    displaced = copy store.slots[to]
    store.place(carried, to, group)
    moves += Int(to != from)
    (carried, from) = (displaced, to)
    group = replace(edit @bound_for[to], nowhere)
  }

  moves
}
