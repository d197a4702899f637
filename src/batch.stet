// Boils a batch's changes down to one transfer for each courier who ends up in another group,
// and estimates what making those one at a time would cost.
import ./directory { Directory, Handle }
import ./layout { Layout, side_facing }

// The slot is where the courier was when the batch began.
pub data Transfer { handle: Handle, slot: u32, from: u32, to: u32 }

// The first `count` items are the transfers. There's room for one for each courier, so a batch of
// any length fits.
pub type Batch { items: List<Transfer>, count: Size, rehearsal: Layout }

pub fn Batch.new(capacity: u32, layout: Layout) -> Batch {
  unused = Transfer { handle: directory.nobody, slot: 0, from: 0, to: 0 }
  Batch { items: List.filled(capacity, unused), count: 0, rehearsal: layout }
}

pub fn Batch.transfers(self) -> [Transfer] { @items[..@count] }

pub fn Batch.clear(edit self) { @count = 0 }

// Notes where a courier who's in the directory is to go, in place of any earlier change for it.
pub fn Batch.stage(edit self, edit entries: Directory, handle: Handle, to: u32) {
  slot = copy entries.slot(handle)
  edit entry = entries.entry(handle)
  if entry.staged_at < @count and @items[entry.staged_at].handle == handle {
    @items[entry.staged_at].to = to
    return
  }

  entry.staged_at = u32(@count)
  @items[@count] = Transfer { handle, slot, from: entry.group, to }
  @count += 1
}

// Drops the transfers that would leave a courier in its group. Nothing more can be staged after it.
pub fn Batch.finish(edit self) {
  var kept = 0
  for at in 0..@count {
    transfer = copy @items[at]
    @items[kept] = transfer
    kept += Int(transfer.from != transfer.to)
  }

  @count = kept
}

// Estimates whether a chain for each transfer would take more than `limit` moves in all.
//
// It rehearses the chains on a copy of the boundaries, so it sees just where the reserves run out,
// and touches no record. It can't see which couriers will happen to be at their group's end, and
// so may count up to two moves too many for a transfer, but never too few.
pub fn Batch.chains_exceed(edit self, layout: Layout, limit: Int) -> Bool {
  // Copying the boundaries can be skipped if even the longest possible chains are within the limit.
  if @longest_chains_fit(limit) { return false }

  @rehearsal.copy_from(layout)
  var moves = 0
  for transfer in @items[..@count] {
    _ = @rehearsal.shrink(transfer.from, side_facing(transfer.from, transfer.to))
    fills_hole = @rehearsal.span(transfer.from).size() > 0
    moves += 1 + Int(fills_hole)
    _ = @rehearsal.grow(transfer.to, (_, _, _) => { moves += 1 })
    if moves > limit { return true }
  }

  false
}

fn Batch.longest_chains_fit(self, limit: Int) -> Bool {
  var moves = 0
  for transfer in @transfers() {
    moves += (Int(transfer.from) - Int(transfer.to)).abs() + 1
    if moves > limit { return false }
  }

  true
}
