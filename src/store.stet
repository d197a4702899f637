// The array of couriers, with the directory that has to follow every move in it.
import ./directory { Directory, Handle }

// An item of a group's slice. It carries its handle, so that a scan can act on what it finds.
pub type Courier<Record: Plain> { pub readonly handle: Handle, pub record: Record }

// A vacant slot holds the blank record or a stale copy, and is in no group's span.
pub type Store<Record: Plain> { pub slots: List<Courier<Record>>, pub directory: Directory }

pub fn Store.new(capacity: u32, group_count: u32, slot_count: u32, blank: Record) -> Store<Record> {
  Store {
    slots: List.filled(slot_count, Courier { handle: directory.nobody, record: blank }),
    directory: Directory.new(capacity, group_count),
  }
}

// Returns a courier's slot, or none if it has been removed.
pub fn Store.find(self, handle: Handle) -> u32? {
  slot = try @directory.candidate(handle)

  // A caller who finds a courier often moves it next.
  @directory.prefetch_group(handle.id)
  if (try @slots.get(slot)).handle == handle { slot } else { none }
}

// The handle has to be in use.
pub fn Store.group_of(self, handle: Handle) -> u32 { @directory.group(handle.id) }

pub fn Store.prefetch_courier(self, handle: Handle) {
  if @directory.candidate(handle) is some(slot) { @slots.prefetch(slot) }
}

pub fn Store.prefetch_entry(self, handle: Handle) { @directory.prefetch(handle.id) }

// Puts a new courier in a vacant slot.
pub fn Store.admit(edit self, record: Record, slot: u32, group: u32) -> Handle {
  handle = @directory.issue(slot, group)
  @slots[slot] = Courier { handle, record }
  handle
}

pub fn Store.set_group(edit self, handle: Handle, group: u32) {
  @directory.set_group(handle.id, group)
}

// Moves a courier to a vacant slot of its own group.
pub fn Store.relocate(edit self, from: u32, to: u32) {
  courier = @slots[from]

  // This lets a chain's cache misses overlap, which about halves the time that a long one takes.
  @directory.prefetch_slot(courier.handle.id)
  @slots[to] = courier
  @directory.set_slot(courier.handle.id, to)
}

// One move of a chain. Asking for a record that's moved later lets the cache misses overlap.
pub fn Store.pass(edit self, from: u32, to: u32, later: Int) {
  @slots.prefetch(later)
  @relocate(from, to)
}

// Puts a courier that was lifted out of its slot into a new one.
pub fn Store.place(edit self, courier: Courier<Record>, slot: u32) {
  @slots[slot] = courier
  @directory.set_slot(courier.handle.id, slot)
}
