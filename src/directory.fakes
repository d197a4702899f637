// Makes a free id's next courier its last, which would otherwise take 2^32 - 2 removals.
pub fn wear_out(edit directory: Directory, id: u32) { directory.slots[id] = last_generation - 1 }
