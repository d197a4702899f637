// A set of slots, with a bit for each. Unlike the library's BitSet, it never grows, so it can be
// used where nothing may be allocated.

pub type Marks { words: List<u64> }

pub fn Marks.new(slot_count: u32) -> Marks {
  Marks { words: List.filled(Int(slot_count).ceil_div(64), u64(0)) }
}

pub fn Marks.add(edit self, slot: u32) { @words[slot / 64] |= u64(1) << (slot % 64) }

pub fn Marks.clear(edit self) { @words.fill(0) }

// Returns the first marked slot that's `from` or later.
pub fn Marks.first_from(self, from: u32) -> u32? {
  rest = (try @words.get(from / 64)) >> (from % 64)
  if rest != 0 { return from + u32(rest.trailing_zeros()) }
  for at in Int(from / 64) + 1..@words.size {
    if @words[at] != 0 { return u32(at * 64 + Int(@words[at].trailing_zeros())) }
  }

  none
}
