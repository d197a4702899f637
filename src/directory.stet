// Hands out handles, and remembers the slot and the group that each one stands for.

// No group has this number, since there are fewer groups than that.
const no_group: u32 = 0xffff_ffff

// An id that reaches this generation is never used again, since starting over at 0 would revive its
// old handles.
const last_generation: u32 = 0xffff_ffff

// Refers to one courier for as long as it's in the fleet, wherever it's moved. Nothing ties a
// handle to its fleet, so one from another fleet may find the wrong courier.
pub type Handle { internal id: u32, generation: u32 }

pub Handle is Equal

// The handle in a slot that has never been used. It finds nothing.
pub const nobody = Handle { id: 0, generation: last_generation }

pub type Entry {
  generation: u32 = 0,  // Counts the couriers that have had this id and been removed.
  pub group: u32 = no_group,
}

// The first `free_count` items of `free_ids` are a stack of the ids that can be handed out.
//
// A chain writes a slot for each record that it moves, to ids that are scattered. So the slots have
// a list of their own, of which more stays in the cache.
pub type Directory { entries: List<Entry>, slots: List<u32>, free_ids: List<u32>, free_count: Size }

pub fn Directory.new(capacity: u32) -> Directory {
  Directory {
    entries: List.filled(capacity, Entry {}),
    slots: List.filled(capacity, u32(0)),
    free_ids: List.filled_by(capacity, i => u32(Int(capacity) - 1 - i)),
    free_count: capacity,
  }
}

// How many more handles can be in use.
pub fn Directory.room(self) -> Size { @free_count }

// Returns a handle that this directory has never returned before.
pub fn Directory.issue(edit self, slot: u32, group: u32) -> Handle {
  require @room() > 0

  @free_count -= 1
  id = @free_ids[@free_count]
  edit entry = @entries[id]
  @slots[id] = slot
  entry.group = group
  Handle { id, generation: entry.generation }
}

// Returns none if the handle has been revoked.
pub fn Directory.find(self, handle: Handle) -> Entry? {
  entry = try @entries.get(handle.id)

  // A handle from another directory could have the generation of an id that's not in use here.
  if entry.generation == handle.generation and entry.group != no_group { entry } else { none }
}

// These are for an id that's known to be in use.
pub fn Directory.slot(self, id: u32) -> edit u32 { @slots[id] }
pub fn Directory.group(self, id: u32) -> u32 { @entries[id].group }
pub fn Directory.set_group(edit self, id: u32, group: u32) { @entries[id].group = group }

pub fn Directory.prefetch_slot(self, id: u32) { @slots.prefetch(id) }
pub fn Directory.prefetch_group(self, id: u32) { @entries.prefetch(id) }

// Makes a handle that's in use find nothing from now on.
pub fn Directory.revoke(edit self, handle: Handle) {
  generation = handle.generation + 1
  @entries[handle.id] = Entry { generation }
  if generation < last_generation {
    @free_ids[@free_count] = handle.id
    @free_count += 1
  }
}
