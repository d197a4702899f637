// Boils a batch's changes down to one transfer for each courier who ends up in another group,
// and estimates what making those one at a time would cost.
import ./directory { Directory, Handle }
import ./group_list { GroupList }
import ./layout { Layout, side_facing }
import ./marks { Marks }

// How many transfers ahead a pass asks for a courier's entry in the directory.
const lookahead = 24

// The slot is where the courier is now.
pub data Transfer { slot: u32, from: u32, to: u32 }

// A courier's new group is written in the directory as soon as it's staged, so a transfer only has
// to keep the courier's id and its old group. There's room for one for each courier, so a batch of
// any length fits.
pub type Batch {
  pub readonly size: Size,
  ids: List<u32>,
  origins: GroupList,
  staged: Marks,  // The ids, until the batch is finished.
  rehearsal: Layout,
}

pub fn Batch.new(capacity: u32, layout: Layout) -> Batch {
  Batch {
    size: 0,
    ids: List.filled(capacity, u32(0)),
    origins: GroupList.new(capacity, u32(layout.group_count())),
    staged: Marks.new(capacity),
    rehearsal: layout,
  }
}

// Transfers are read in order, so this also asks for what a later one needs.
pub inline fn Batch.transfer(self, at: Int, directory: Directory) -> Transfer {
  if at + lookahead < @size { directory.prefetch(@ids[at + lookahead]) }
  id = @ids[at]
  Transfer { slot: directory.slot(id), from: @origins.at(at), to: directory.group(id) }
}

pub fn Batch.clear(edit self) { @size = 0 }

// Gives a courier its new group, in place of any earlier change for it. The courier is then in the
// wrong slot until the batch is carried out.
pub fn Batch.stage(edit self, edit directory: Directory, handle: Handle, to: u32) {
  if not @staged.has(handle.id) {
    @staged.add(handle.id)
    @ids[@size] = handle.id
    @origins.set(@size, directory.group(handle.id))
    @size += 1
  }

  directory.set_group(handle.id, to)
}

// Drops the transfers that would leave a courier in its group. Nothing more can be staged after it.
pub fn Batch.finish(edit self, directory: Directory) {
  var kept = 0
  for at in 0..@size {
    if at + lookahead < @size { directory.prefetch_group(@ids[at + lookahead]) }
    (id, from) = (@ids[at], @origins.at(at))
    @staged.set(id, false)
    @ids[kept] = id
    @origins.set(kept, from)
    kept += Int(from != directory.group(id))
  }

  @size = kept
}

// Estimates whether a chain for each transfer would take more than `limit` moves in all.
//
// It rehearses the chains on a copy of the boundaries, so it sees just where the reserves run out,
// and touches no record. It can't see which couriers will happen to be at their group's end, and
// so may count up to two moves too many for a transfer, but never too few.
pub fn Batch.chains_exceed(edit self, layout: Layout, directory: Directory, limit: Int) -> Bool {
  // Copying the boundaries can be skipped if even the longest possible chains are within the limit.
  if @longest_chains_fit(directory, limit) { return false }

  @rehearsal.copy_from(layout)
  var moves = 0
  for at in 0..@size {
    transfer = @transfer(at, directory)
    _ = @rehearsal.shrink(transfer.from, side_facing(transfer.from, transfer.to))
    fills_hole = @rehearsal.span(transfer.from).size() > 0
    moves += 1 + Int(fills_hole)
    growth = @rehearsal.grow(transfer.to)
    moves += @rehearsal.moves_between(growth.gap, transfer.to)
    if moves > limit { return true }
  }

  false
}

fn Batch.longest_chains_fit(self, directory: Directory, limit: Int) -> Bool {
  var moves = 0
  for at in 0..@size {
    transfer = @transfer(at, directory)
    moves += (Int(transfer.from) - Int(transfer.to)).abs() + 1
    if moves > limit { return false }
  }

  true
}
