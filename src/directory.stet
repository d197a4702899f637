// Hands out handles, and remembers the slot and the group that each one stands for.

// No group has this number, since there are fewer groups than that.
const no_group: u32 = 0xffff_ffff

// An id that reaches this generation is never used again, since starting over at 0 would revive its
// old handles.
const last_generation: u32 = 0xffff_ffff

// Refers to one courier for as long as it's in the fleet, wherever it's moved. Nothing ties a
// handle to its fleet, so one from another fleet may find the wrong courier.
pub type Handle { id: u32, generation: u32 }

pub Handle is Equal

// The handle in a slot that has never been used. It finds nothing.
pub const nobody = Handle { id: 0, generation: last_generation }

pub type Entry {
  generation: u32 = 0,  // Counts the couriers that have had this id and been removed.
  pub group: u32 = no_group,

  // Where the courier's transfer is in the current batch, if it has one. It's never cleared, so it
  // only counts if the transfer there has this courier's handle.
  pub staged_at: u32 = 0,
}

// The first `free_count` items of `free_ids` are a stack of the ids that can be handed out.
//
// A chain writes a slot for each record that it moves, to ids that are scattered. So the slots have
// a list of their own, of which more stays in the cache.
pub type Directory { entries: List<Entry>, slots: List<u32>, free_ids: List<u32>, free_count: Size }

pub fn Directory.new(capacity: u32) -> Directory {
  Directory {
    entries: List.filled(capacity, Entry {}),
    slots: List.filled(capacity, u32(0)),
    free_ids: List.filled_by(capacity, i => u32(Int(capacity) - 1 - i)),
    free_count: capacity,
  }
}

// How many more handles can be in use.
pub fn Directory.room(self) -> Size { @free_count }

// Returns a handle that this directory has never returned before.
pub fn Directory.issue(edit self, slot: u32, group: u32) -> Handle {
  require @room() > 0

  @free_count -= 1
  id = @free_ids[@free_count]
  edit entry = @entries[id]
  @slots[id] = slot
  entry.group = group
  Handle { id, generation: entry.generation }
}

// Returns none if the handle has been revoked.
pub fn Directory.find(self, handle: Handle) -> Entry? {
  entry = try @entries.get(handle.id)

  // A handle from another directory could have the generation of an id that's not in use here.
  if entry.generation == handle.generation and entry.group != no_group { entry } else { none }
}

// The entry of a handle that's known to be in use.
pub fn Directory.entry(self, handle: Handle) -> edit Entry { @entries[handle.id] }

// The slot of a handle that's known to be in use.
pub fn Directory.slot(self, handle: Handle) -> edit u32 { @slots[handle.id] }

pub fn Directory.prefetch_slot(self, handle: Handle) { @slots.prefetch(handle.id) }

pub fn Directory.prefetch(self, handle: Handle) {
  @entries.prefetch(handle.id)
  @prefetch_slot(handle)
}

// Makes a handle that's in use find nothing from now on.
pub fn Directory.revoke(edit self, handle: Handle) {
  generation = handle.generation + 1
  @entries[handle.id] = Entry { generation }
  if generation < last_generation {
    @free_ids[@free_count] = handle.id
    @free_count += 1
  }
}
