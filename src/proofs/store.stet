// Lemmas that tie the store's array and directory to its seating and its roll.
part of store

// A handle that finds a record has an id that's in use.
pub proof fn Store.reads_handle(self, handle: Handle) {
  require @record_of(handle) is not none
  claim @directory.is_in_use(handle.id)

  @reads_id(-1, handle.id)
}

// What the models say about a slot that has a courier.
pub proof fn Store.reads_slot(self, lifted: Int, slot: Int) {
  spec id = @seating(lifted).tenants[slot]

  require 0 <= slot < @slots.size and id >= 0

  claim @slots[slot].handle.id == id and @slots[slot].handle.generation != last_generation
  claim id != lifted and @directory.is_in_use(id) and @directory.entry(id) == slot
  claim identical(@roll(lifted)[id], standing_of(@slots[slot]))
}

// What the models say about an id.
pub proof fn Store.reads_id(self, lifted: Int, id: Int) {
  require 0 <= id < @directory.capacity()
  claim (@roll(lifted)[id].record is not none) == (@seating(lifted).seats[id] >= 0)
  claim @seating(lifted).seats[id] == -1
    or @directory.is_in_use(id) and @seating(lifted).seats[id] == @directory.entry(id)
  claim @directory.is_in_use(id) or @roll(lifted)[id].generation == @directory.entry(id)
}

// Lifting a courier leaves the others alone.
pub proof fn Store.lifts(self, id: Int) {
  require @directory.is_in_use(id)
  claim @seating(id).follows(@seating(-1), id, -1)
  claim identical(@roll(id), @roll(-1).with_item_at(id, vacant(0)))
}

// Writing a courier into a vacant slot, and pointing the directory there, seats it and leaves the
// others alone. It may be the one that was lifted.
proof fn Store.seats(self, lifted: Int, earlier: Store<Record>, was_lifted: Int, slot: Int) {
  spec id = Int(@slots[slot].handle.id)

  require 0 <= slot < @slots.size == earlier.slots.size
  require identical(@slots, earlier.slots.with_item_at(slot, @slots[slot]))
  require earlier.seating(was_lifted).tenants[slot] == -1
  require @directory.is_in_use(id) and @directory.entry(id) == slot
  require @directory.follows(earlier.directory, id, @directory.assignments()[id])
  require @slots[slot].handle.generation != last_generation
  require lifted != id and (lifted == was_lifted or lifted == -1 and was_lifted == id)

  claim @seating(lifted).follows(earlier.seating(was_lifted), id, slot)
  claim identical(
    @roll(lifted),
    earlier.roll(was_lifted).with_item_at(id, standing_of(@slots[slot])),
  )

  (before, after) = (earlier.seating(was_lifted), @seating(lifted))
  prove every other in 0..@directory.capacity() {
    other == id or @directory.is_in_use(other) == earlier.directory.is_in_use(other)
  }

  prove after.seats == before.seats.with_item_at(id, slot)
  prove every other in 0..@directory.capacity() {
    other == id or identical(@standing(lifted, other), earlier.standing(was_lifted, other))
  }
}
