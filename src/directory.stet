// Hands out handles, and remembers the slot and the group that each one stands for.
import ./group_list { GroupList }
import ./marks { Marks }

// An id that reaches this generation is never used again, since starting over at 0 would revive its
// old handles.
internal const last_generation: u32 = 0xffff_ffff

// Refers to one courier for as long as it's in the fleet, wherever it's moved. Nothing ties a
// handle to its fleet, so one from another fleet may find the wrong courier.
pub type Handle {
  internal id: u32,
  internal readonly generation: u32,  // Counts the couriers that have had this id and been removed.
}

pub Handle is Equal

// These two aren't methods, since the package's users could then call them.
pub fn id_of(handle: Handle) -> u32 { handle.id }

// Whether revoking this handle retires its id, and so makes no room.
pub fn retires_id(handle: Handle) -> Bool { handle.generation == last_generation - 1 }

// The handle in a slot that has never been used. It finds nothing.
pub const nobody = Handle { id: 0, generation: last_generation }

// A chain writes a slot for each record that it moves, to ids that are scattered. So the slots have
// a list of their own, of which more stays in the cache.
pub type Directory {
  // A courier carries its generation in its handle, so the directory only has to keep those of the
  // ids that aren't in use. They go here, in place of a slot. A retired id's is beyond any array.
  slots: List<u32>,
  groups: GroupList,
  free_ids: Marks,
  free_count: Size,

  // The first `open_count` of these are a stack of the blocks of 64 ids that have a free one.
  open_blocks: List<u32>,
  open_count: Size,
}
  claim @slots.size < 1 << 32 and @groups.items().size == @slots.size
  claim @open_count <= @open_blocks.size == @slots.size.ceil_div(64)
  claim @free_ids.limit() == 64 * @open_blocks.size
  claim are_reusable(@free_ids, @slots)
  claim @free_count == @free_ids.count()
  claim lists_open_blocks(@open_blocks[..@open_count], @free_ids)

// Each free id exists, and hasn't been retired.
spec fn are_reusable(free_ids: Marks, slots: [u32]) -> Bool {
  opaque
  every id in 0..free_ids.limit() {
    if free_ids.is_marked(id) { id < slots.size and slots[id] != last_generation }
  }
}

// The stack has just the blocks that have a free id, and has none of them twice.
spec fn lists_open_blocks(stack: [u32], free_ids: Marks) -> Bool {
  opaque
  stack.all_distinct(block => block)
    and (every block in stack { 64 * block < free_ids.limit() and free_ids.word(block) != 0 })
    and every block in 0..free_ids.limit() / 64 {
      if free_ids.word(block) != 0 { stack.has(block) }
    }
}

pub spec fn Directory.capacity(self) -> Int { @slots.size }

// The groups' numbers have to be below this.
pub spec fn Directory.group_limit(self) -> Int { @groups.limit() }

pub spec fn Directory.is_in_use(self, id: Int) -> Bool {
  opaque

  claim if result { 0 <= id < @capacity() }

  0 <= id < @capacity() and not @free_ids.is_marked(id) and @slots[id] != last_generation
}

// The slot of an id that's in use, and otherwise the generation of its next handle.
pub spec fn Directory.entry(self, id: Int) -> Int {
  opaque

  claim 0 <= result <= last_generation

  @slots.get(id) else 0
}

// For each id, the group that it was last given, or -1 if it isn't in use.
pub spec fn Directory.assignments(self) -> [Int] {
  opaque

  claim result.size == @capacity()
  claim every id, group in result { group >= -1 and (group >= 0) == @is_in_use(id) }

  range_list(0, @capacity()).map(id => if @is_in_use(id) { @groups.items()[id] } else { -1 })
}

// Whether an earlier directory has the same entry for every id but this one, which is now in
// `group`, or isn't in use for -1.
pub spec fn Directory.follows(self, earlier: Directory, id: Int, group: Int) -> Bool {
  0 <= id < earlier.capacity()
    and @group_limit() == earlier.group_limit()
    and @assignments() == earlier.assignments().with_item_at(id, group)
    and every other in 0..@capacity() { other == id or @entry(other) == earlier.entry(other) }
}

pub fn Directory.new(capacity: u32, group_count: u32) -> Directory {
  claim result.capacity() == capacity and result.room() == capacity
  claim group_count <= result.group_limit()
  claim every id in 0..capacity { not result.is_in_use(id) and result.entry(id) == 0 }

  block_count = Int(capacity).ceil_div(64)
  free_ids = Marks.full(capacity)
  open_blocks = List.filled_by(block_count, i => u32(block_count - 1 - i))
  proof free_ids.count_of_first(capacity)
  prove every block in 0..block_count { open_blocks[block_count - 1 - block] == block }
  prove every block in 0..block_count {
    free_ids.is_marked(64 * block) and open_blocks.has(u32(block))
  }

  Directory {
    slots: List.filled(capacity, u32(0)),
    groups: GroupList.new(capacity, group_count),
    free_ids,
    free_count: capacity,
    open_blocks,
    open_count: block_count,
  }
}

// How many more handles can be in use.
pub fn Directory.room(self) -> Size { @free_count }

// Returns a handle that this directory has never returned before.
pub fn Directory.issue(edit self, slot: u32, group: u32) -> Handle {
  require @room() > 0
  proved require slot != last_generation and group < @group_limit()
  claim never panics
  claim not (old self).is_in_use(result.id)
  claim result.generation == (old self).entry(result.id) < last_generation
  claim @follows(old self, result.id, group) and @entry(result.id) == slot
  claim @room() == (old self).room() - 1

  proof @free_ids.has_a_marked_word()
  block = @open_blocks[@open_count - 1]
  id = block * 64 + u32(@free_ids.block(block).trailing_zeros())
  @free_ids.set(id, false)
  proof @free_ids.count_after(old @free_ids, id, false)
  @free_count -= 1
  if @free_ids.block(block) == 0 { @open_count -= 1 }
  @groups.set(id, group)
  Handle { id, generation: replace(edit @slots[id], slot) }
}

// Returns the only slot that could have this handle's courier. If the handle has been revoked, that
// slot may have a later courier with the same id, or be outside the array.
pub fn Directory.candidate(self, handle: Handle) -> u32? {
  claim never panics
  claim if @is_in_use(handle.id) { result is not none }
  claim if result is some(slot) {
    slot == @entry(handle.id) and (@is_in_use(handle.id) or slot == last_generation)
  }

  slot = try @slots.get(handle.id)
  if @free_ids.has(handle.id) { none } else { slot }
}

pub fn Directory.has(self, id: u32) -> Bool {
  proved require id < @capacity()
  claim never panics
  claim result == @is_in_use(id)

  not @free_ids.has(id) and @slots[id] != last_generation
}

pub fn Directory.slot(self, id: u32) -> u32 {
  proved require @is_in_use(id)
  claim never panics
  claim result == @entry(id)

  @slots[id]
}

pub fn Directory.set_slot(edit self, id: u32, slot: u32) {
  proved require @is_in_use(id) and slot != last_generation
  claim never panics
  claim @follows(old self, id, (old self).assignments()[id]) and @entry(id) == slot
  claim @room() == (old self).room()

  @slots[id] = slot
}

pub fn Directory.group(self, id: u32) -> u32 {
  proved require @is_in_use(id)
  claim never panics
  claim result == @assignments()[id]

  @groups.at(id)
}

pub fn Directory.set_group(edit self, id: u32, group: u32) {
  proved require @is_in_use(id) and group < @group_limit()
  claim never panics
  claim @follows(old self, id, group) and @entry(id) == (old self).entry(id)
  claim @room() == (old self).room()

  @groups.set(id, group)
}

// An id's slot if it's in use, and otherwise anything. That's enough for a prefetch.
pub fn Directory.likely_slot(self, id: u32) -> u32? { @slots.get(id) }

pub fn Directory.prefetch_slot(self, id: u32) { @slots.prefetch(id) }
pub fn Directory.prefetch_group(self, id: u32) { @groups.prefetch(id) }

pub fn Directory.prefetch(self, id: u32) {
  @prefetch_slot(id)
  @prefetch_group(id)
}

// Makes a handle that's in use find nothing from now on.
pub fn Directory.revoke(edit self, handle: Handle) {
  proved require @is_in_use(handle.id) and handle.generation < last_generation
  claim never panics
  claim @follows(old self, handle.id, -1) and @entry(handle.id) == handle.generation + 1
  claim @room() == (old self).room() + Int(handle.generation + 1 < last_generation)

  generation = handle.generation + 1
  @slots[handle.id] = generation
  if generation == last_generation { return }

  // A block that isn't on the stack leaves room there.
  proof pigeonhole_in_range(@open_blocks[..@open_count], block => block, 0, @open_blocks.size)
  if @free_ids.block(handle.id / 64) == 0 {
    @open_blocks[@open_count] = handle.id / 64
    @open_count += 1
  }

  @free_ids.add(handle.id)
  proof @free_ids.count_after(old @free_ids, handle.id, true)
  @free_count += 1
}
