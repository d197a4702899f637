// The array of couriers, with the directory that has to follow every move in it.
part proofs/store

import ./directory { Directory, Handle, last_generation }
import ./seating { Seating }

// An item of a group's slice. It carries its handle, so that a scan can act on what it finds.
pub type Courier<Record: Plain> { pub readonly handle: Handle, pub record: Record }

// A vacant slot holds the blank record or a stale copy, and is in no group's span.
pub type Store<Record: Plain> { pub slots: List<Courier<Record>>, pub directory: Directory }

// A courier may be lifted out of its slot for a while, and then its entry in the directory is out
// of date. So claims say which id is lifted, or give -1 for none.
pub type Lifted = ProofOnly<Int>

// Who is in which slot. It's worked out from the handles alone, so editing a record can't change
// it.
pub spec fn Store.seating(self, lifted: Int) -> Seating {
  seating_of(@slots.map(courier => courier.handle), @directory, lifted)
}

// A courier is in a slot if the directory points there, and the slot has its handle.
spec fn is_seated(handles: [Handle], directory: Directory, lifted: Int, id: Int) -> Bool {
  id != lifted
    and directory.is_in_use(id)
    and handles.get(directory.entry(id)) is some(handle)
    and handle.id == id
    and handle.generation != last_generation
}

spec fn seating_of(handles: [Handle], directory: Directory, lifted: Int) -> Seating {
  opaque

  claim result.seats.size == directory.capacity() and result.tenants.size == handles.size

  Seating.new(
    seats: range_list(0, directory.capacity()).map(id => {
      if is_seated(handles, directory, lifted, id) { directory.entry(id) } else { -1 }
    }),
    tenants: range_list(0, handles.size).map(slot => {
      id = Int(handles[slot].id)
      if is_seated(handles, directory, lifted, id) and directory.entry(id) == slot {
        id
      } else {
        -1
      }
    }),
  )
}

// An id's record, if it has a courier, and the generation of that courier or else of the next.
pub spec data Standing<Record: Plain> { generation: Int, record: Record? }

pub spec fn vacant<Record: Plain>(generation: Int) -> Standing<Record> {
  Standing { generation, record: none }
}

// Each id's standing, which no move changes.
pub spec fn Store.roll(self, lifted: Int) -> [Standing<Record>] {
  opaque

  claim result.size == @directory.capacity()

  range_list(0, @directory.capacity()).map(id => @standing(lifted, id))
}

spec fn Store.standing(self, lifted: Int, id: Int) -> Standing<Record> {
  if @slots.get(@seating(lifted).seats.get(id) else -1) is some(courier) {
    return standing_of(courier)
  }

  Standing {
    generation: if @directory.is_in_use(id) { 0 } else { @directory.entry(id) },
    record: none,
  }
}

pub spec fn standing_of<Record: Plain>(courier: Courier<Record>) -> Standing<Record> {
  Standing { generation: courier.handle.generation, record: some(courier.record) }
}

// The same, counting a courier who's lifted.
pub spec fn Store.roll_with(self, courier: Courier<Record>) -> [Standing<Record>] {
  require courier.handle.id < @directory.capacity()

  @roll(courier.handle.id).with_item_at(courier.handle.id, standing_of(courier))
}

// The record that a handle should find.
pub spec fn Store.record_of(self, handle: Handle) -> Record? {
  standing = try @roll(-1).get(handle.id)
  if standing.generation == handle.generation { standing.record } else { none }
}

// The group that a handle's courier was last given, or -1 if it finds nobody.
pub spec fn Store.number_of(self, handle: Handle) -> Int {
  if @record_of(handle) is none { -1 } else { @directory.assignments()[handle.id] }
}

// Whether a handle's id has moved on to a later generation.
pub spec fn Store.has_removed(self, handle: Handle) -> Bool {
  @roll(-1).get(handle.id) is some(standing) and handle.generation < standing.generation
}

// Whether a handle finds just what it did earlier.
pub spec fn Store.keeps(self, earlier: Store<Record>, handle: Handle) -> Bool {
  identical(@record_of(handle), earlier.record_of(handle))
    and @number_of(handle) == earlier.number_of(handle)
}

pub spec fn Store.has_moved(self, earlier: Store<Record>, handle: Handle) -> Bool {
  @seating(-1).has_moved(earlier.seating(-1), handle.id)
}

// Whether removing this courier retires its id.
pub spec fn is_last_of_id(handle: Handle) -> Bool { handle.generation + 1 == last_generation }

// How many couriers there are.
pub spec fn Store.size(self) -> Int { @directory.assignments().count(group => group >= 0) }

// How many couriers' ids can be used again once they've left.
pub spec fn Store.room_held(self) -> Int {
  @roll(-1).count(each => each.record is not none and each.generation + 1 < last_generation)
}

// Whether the array has a slot for each id that's in use or free.
pub spec fn Store.has_enough_slots(self) -> Bool { @size() + @directory.room() <= @slots.size }

pub spec fn Store.seats_everyone(self) -> Bool {
  @slots.size < 1 << 32 and every id, group in @directory.assignments() {
    (group >= 0) == (@seating(-1).seats[id] >= 0)
  }
}

// Whether everyone has a slot, apart from one courier who's lifted.
pub spec fn Store.is_carrying(self, courier: Courier<Record>) -> Bool {
  @slots.size < 1 << 32
    and @directory.is_in_use(courier.handle.id)
    and courier.handle.generation != last_generation
    and every id, group in @directory.assignments() {
      (group >= 0 and id != courier.handle.id) == (@seating(courier.handle.id).seats[id] >= 0)
    }
}

// Whether the directory has the same ids, in the same groups, as it had earlier.
pub spec fn Store.keeps_groups(self, earlier: Store<Record>) -> Bool {
  @directory.assignments() == earlier.directory.assignments()
    and @directory.room() == earlier.directory.room()
    and @directory.group_limit() == earlier.directory.group_limit()
}

// Whether this is an earlier store with one more courier, who has the next generation of a free id.
pub spec fn Store.has_admitted(
  self,
  earlier: Store<Record>,
  handle: Handle,
  record: Record,
  group: Int,
) -> Bool {
  earlier.directory.assignments().get(handle.id) == -1
    and @directory.assignments() == earlier.directory.assignments().with_item_at(handle.id, group)
    and @directory.room() == earlier.directory.room() - 1
    and @directory.group_limit() == earlier.directory.group_limit()
    and identical(earlier.roll(-1)[handle.id], vacant<Record>(handle.generation))
    and identical(
      @roll(-1),
      earlier.roll(-1)
        .with_item_at(handle.id, Standing { generation: handle.generation, record: some(record) }),
    )
}

// Whether this is an earlier store with one courier fewer, whose id has moved on by a generation.
pub spec fn Store.has_dismissed(self, earlier: Store<Record>, handle: Handle) -> Bool {
  earlier.directory.is_in_use(handle.id)
    and @directory.assignments() == earlier.directory.assignments().with_item_at(handle.id, -1)
    and @directory.room() == earlier.directory.room() + Int(handle.generation + 1 < last_generation)
    and @directory.group_limit() == earlier.directory.group_limit()
    and identical(
      @roll(-1),
      earlier.roll(-1).with_item_at(handle.id, vacant(handle.generation + 1)),
    )
}

// The same, for all the couriers whose slots were below `end`.
pub spec fn Store.has_dismissed_below(self, earlier: Store<Record>, end: Int) -> Bool {
  @slots.size == earlier.slots.size
    and @directory.capacity() == earlier.directory.capacity()
    and @directory.group_limit() == earlier.directory.group_limit()
    and @directory.room() + @room_held() == earlier.directory.room() + earlier.room_held()
    and every id, slot in earlier.seating(-1).seats {
      standing = earlier.roll(-1)[id]
      if 0 <= slot < end {
        @seating(-1).seats[id] == -1
          and identical(@roll(-1)[id], vacant<Record>(standing.generation + 1))
      } else {
        @seating(-1).seats[id] == slot and identical(@roll(-1)[id], standing)
      }
    }
}

// Whether the same couriers are in the same slots as earlier, though maybe bound for other groups.
pub spec fn Store.keeps_seats(self, earlier: Store<Record>) -> Bool {
  @seating(-1) == earlier.seating(-1)
    and identical(@roll(-1), earlier.roll(-1))
    and @size() == earlier.size()
    and @directory.room() == earlier.directory.room()
    and @directory.group_limit() == earlier.directory.group_limit()
}

// Whether this is an earlier store, but for the group that the directory has for one courier.
pub spec fn Store.has_reassigned(self, earlier: Store<Record>, handle: Handle, group: Int) -> Bool {
  earlier.directory.is_in_use(handle.id)
    and @directory.assignments() == earlier.directory.assignments().with_item_at(handle.id, group)
    and @keeps_seats(earlier)
}

pub fn Store.new(capacity: u32, group_count: u32, slot_count: u32, blank: Record) -> Store<Record> {
  claim result.slots.size == slot_count and group_count <= result.directory.group_limit()
  claim result.directory.capacity() == capacity and result.directory.room() == capacity
  claim every group in result.directory.assignments() { group == -1 }
  claim every handle: Handle {
    result.record_of(handle) is none and not result.has_removed(handle)
  }

  claim every slot in result.seating(-1).seats { slot == -1 }

  Store {
    slots: List.filled(slot_count, Courier { handle: directory.nobody, record: blank }),
    directory: Directory.new(capacity, group_count),
  }
}

// Returns a courier's slot, or none if it has been removed.
pub fn Store.find(self, handle: Handle) -> u32? {
  proved require @seats_everyone()
  claim never panics
  claim (result is not none) == (@record_of(handle) is not none)
  claim if result is some(slot) {
    @directory.is_in_use(handle.id)
      and @seating(-1).seats.get(handle.id) == slot
      and @slots[slot].handle == handle
      and identical(@record_of(handle), some(@slots[slot].record))
  }

  slot = try @directory.candidate(handle)

  // A caller who finds a courier often moves it next.
  @directory.prefetch_group(handle.id)
  if (try @slots.get(slot)).handle == handle { slot } else { none }
}

// The same, for a courier who's known to be there.
pub fn Store.slot_of(self, handle: Handle) -> u32 {
  proved require @seats_everyone() and @record_of(handle) is not none
  claim never panics
  claim @seating(-1).seats.get(handle.id) == result and @slots[result].handle == handle
  claim identical(@record_of(handle), some(@slots[result].record))

  proof @reads_id(-1, handle.id)
  proof @reads_slot(-1, @directory.entry(handle.id))
  @directory.slot(handle.id)
}

pub fn Store.group_of(self, handle: Handle) -> u32 {
  proved require @directory.is_in_use(handle.id)
  claim never panics
  claim result == @directory.assignments()[handle.id]

  @directory.group(handle.id)
}

pub fn Store.prefetch_courier(self, handle: Handle) {
  if @directory.likely_slot(handle.id) is some(slot) { @slots.prefetch(slot) }
}

pub fn Store.prefetch_entry(self, handle: Handle) { @directory.prefetch(handle.id) }

// Puts a new courier in a vacant slot.
pub fn Store.admit(edit self, record: Record, slot: u32, group: u32) -> Handle {
  proved require slot < @slots.size < 1 << 32 and @seating(-1).tenants[slot] == -1
  proved require @directory.room() > 0 and group < @directory.group_limit()
  claim never panics
  claim @has_admitted(old self, result, record, group)
  claim @seating(-1).follows((old self).seating(-1), result.id, slot)

  handle = @directory.issue(slot, group)
  @slots[slot] = Courier { handle, record }
  proof { (old self).reads_id(-1, handle.id) }
  proof @seats(-1, old self, -1, slot)
  handle
}

// Gives up a lifted courier's id.
pub fn Store.revoke(edit self, handle: Handle) {
  proved require @directory.is_in_use(handle.id) and handle.generation != last_generation
  claim never panics
  claim @directory.follows(old @directory, handle.id, -1)
  claim @directory.room() == (old @directory).room() + Int(handle.generation + 1 < last_generation)
  claim @seating(-1) == (old self).seating(handle.id)
  claim identical(
    @roll(-1),
    (old self).roll(handle.id).with_item_at(handle.id, vacant(handle.generation + 1)),
  )

  @directory.revoke(handle)
}

// Changes a courier's group in the directory, and leaves it where it is.
pub fn Store.set_group(edit self, handle: Handle, group: u32) {
  proved require @directory.is_in_use(handle.id) and group < @directory.group_limit()
  claim never panics
  claim @has_reassigned(old self, handle, group)

  @directory.set_group(handle.id, group)
}

// Moves a courier to a vacant slot of its own group.
pub fn Store.relocate(edit self, from: u32, to: u32, lifted: Lifted) {
  spec before = (old self).seating(lifted)

  proved require max(from, to) < @slots.size < 1 << 32
  proved require before.tenants[from] >= 0 and before.tenants[to] == -1
  claim never panics
  claim @seating(lifted).follows(before, before.tenants[from], to)
  claim identical(@roll(lifted), (old self).roll(lifted)) and @keeps_groups(old self)

  proof @reads_slot(lifted, from)
  courier = @slots[from]

  // This lets a chain's cache misses overlap, which about halves the time that a long one takes.
  @directory.prefetch_slot(courier.handle.id)
  @slots[to] = courier
  @directory.set_slot(courier.handle.id, to)
  proof @seats(lifted, old self, lifted, to)
}

// Puts a courier that was lifted out of its slot into a new one.
pub fn Store.place(edit self, courier: Courier<Record>, slot: u32) {
  spec id = courier.handle.id

  proved require slot < @slots.size < 1 << 32 and @seating(id).tenants[slot] == -1
  proved require @directory.is_in_use(id) and courier.handle.generation != last_generation
  claim never panics
  claim @seating(-1).follows((old self).seating(id), id, slot) and @keeps_groups(old self)
  claim identical(@roll(-1), (old self).roll_with(courier))

  @slots[slot] = courier
  @directory.set_slot(courier.handle.id, slot)
  proof @seats(-1, old self, id, slot)
}

// Puts a courier that was lifted into a slot that has another, and returns that one, now lifted.
pub inline fn Store.exchange(edit self, courier: Courier<Record>, slot: u32) -> Courier<Record> {
  spec id = courier.handle.id
  spec displaced_id = (old self).seating(id).tenants[slot]

  proved require slot < @slots.size < 1 << 32 and displaced_id >= 0
  proved require @directory.is_in_use(id) and courier.handle.generation != last_generation
  claim never panics
  claim result.handle.id == displaced_id and result.handle.generation != last_generation
  claim @seating(displaced_id).replaces((old self).seating(id), id, slot)
    and @keeps_groups(old self)
  claim identical(@roll_with(result), (old self).roll_with(courier))

  proof @reads_slot(id, slot)
  displaced = copy @slots[slot]
  @slots[slot] = courier
  @directory.set_slot(courier.handle.id, slot)
  prove every other in 0..@directory.capacity() {
    @directory.is_in_use(other) == (old @directory).is_in_use(other)
  }

  prove @seating(displaced_id).seats
    == (old self).seating(id).seats.with_item_at(displaced_id, -1).with_item_at(id, slot)
  prove identical(@standing(displaced_id, id), standing_of(courier))
  prove every other in 0..@directory.capacity() {
    other == id
      or other == displaced_id
      or identical(@standing(displaced_id, other), (old self).standing(id, other))
  }

  displaced
}
