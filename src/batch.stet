// Boils a batch's changes down to one transfer for each courier who ends up in another group.
import ./directory { Directory, Handle }

// The slot is where the courier was when the batch began.
pub data Transfer { handle: Handle, slot: u32, from: u32, to: u32 }

// The first `count` items are the transfers. There's room for one for each courier, so a batch of
// any length fits.
pub type Batch { items: List<Transfer>, count: Size }

pub fn Batch.new(capacity: u32) -> Batch {
  unused = Transfer { handle: directory.nobody, slot: 0, from: 0, to: 0 }
  Batch { items: List.filled(capacity, unused), count: 0 }
}

pub fn Batch.transfers(self) -> [Transfer] { @items[..@count] }

pub fn Batch.clear(edit self) { @count = 0 }

// Notes where a courier who's in the directory is to go, in place of any earlier change for it.
pub fn Batch.stage(edit self, edit entries: Directory, handle: Handle, to: u32) {
  edit entry = entries.entry(handle)
  if entry.staged_at < @count and @items[entry.staged_at].handle == handle {
    @items[entry.staged_at].to = to
    return
  }

  entry.staged_at = u32(@count)
  @items[@count] = Transfer { handle, slot: entry.slot, from: entry.group, to }
  @count += 1
}

// Drops the transfers that would leave a courier in its group. Nothing more can be staged after it.
pub fn Batch.finish(edit self) {
  var kept = 0
  for at in 0..@count {
    transfer = copy @items[at]
    @items[kept] = transfer
    kept += Int(transfer.from != transfer.to)
  }

  @count = kept
}
