// Hands out handles, and remembers the slot and the group that each one stands for.
import ./group_list { GroupList }
import ./marks { Marks }

// An id that reaches this generation is never used again, since starting over at 0 would revive its
// old handles.
const last_generation: u32 = 0xffff_ffff

// Refers to one courier for as long as it's in the fleet, wherever it's moved. Nothing ties a
// handle to its fleet, so one from another fleet may find the wrong courier.
pub type Handle {
  internal id: u32,
  generation: u32,  // Counts the couriers that have had this id and been removed.
}

pub Handle is Equal

// The handle in a slot that has never been used. It finds nothing.
pub const nobody = Handle { id: 0, generation: last_generation }

// A chain writes a slot for each record that it moves, to ids that are scattered. So the slots have
// a list of their own, of which more stays in the cache.
pub type Directory {
  // A courier carries its generation in its handle, so the directory only has to keep those of the
  // ids that aren't in use. They go here, in place of a slot. A retired id's is beyond any array.
  slots: List<u32>,
  groups: GroupList,
  free_ids: Marks,
  free_count: Size,

  // The first `open_count` of these are a stack of the blocks of 64 ids that have a free one.
  open_blocks: List<u32>,
  open_count: Size,
}

pub fn Directory.new(capacity: u32, group_count: u32) -> Directory {
  block_count = Int(capacity).ceil_div(64)
  Directory {
    slots: List.filled(capacity, u32(0)),
    groups: GroupList.new(capacity, group_count),
    free_ids: Marks.full(capacity),
    free_count: capacity,
    open_blocks: List.filled_by(block_count, i => u32(block_count - 1 - i)),
    open_count: block_count,
  }
}

// How many more handles can be in use.
pub fn Directory.room(self) -> Size { @free_count }

// Returns a handle that this directory has never returned before.
pub fn Directory.issue(edit self, slot: u32, group: u32) -> Handle {
  require @room() > 0

  block = @open_blocks[@open_count - 1]
  id = block * 64 + u32(@free_ids.block(block).trailing_zeros())
  @free_ids.set(id, false)
  @free_count -= 1
  if @free_ids.block(block) == 0 { @open_count -= 1 }
  @groups.set(id, group)
  Handle { id, generation: replace(edit @slots[id], slot) }
}

// Returns the only slot that could have this handle's courier. If the handle has been revoked, that
// slot may have a later courier with the same id, or be outside the array.
pub fn Directory.candidate(self, handle: Handle) -> u32? {
  slot = try @slots.get(handle.id)
  if @free_ids.has(handle.id) { none } else { slot }
}

// These are for an id that's known to be in use.
pub fn Directory.slot(self, id: u32) -> edit u32 { @slots[id] }
pub fn Directory.group(self, id: u32) -> u32 { @groups.at(id) }
pub fn Directory.set_group(edit self, id: u32, group: u32) { @groups.set(id, group) }

pub fn Directory.prefetch_slot(self, id: u32) { @slots.prefetch(id) }
pub fn Directory.prefetch_group(self, id: u32) { @groups.prefetch(id) }

pub fn Directory.prefetch(self, id: u32) {
  @prefetch_slot(id)
  @prefetch_group(id)
}

// Makes a handle that's in use find nothing from now on.
pub fn Directory.revoke(edit self, handle: Handle) {
  generation = handle.generation + 1
  @slots[handle.id] = generation
  if generation == last_generation { return }

  if @free_ids.block(handle.id / 64) == 0 {
    @open_blocks[@open_count] = handle.id / 64
    @open_count += 1
  }

  @free_ids.add(handle.id)
  @free_count += 1
}
