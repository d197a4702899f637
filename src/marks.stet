// A set of small numbers, with a bit for each. Unlike the library's BitSet, it never grows, so it
// can be used where nothing may be allocated.

pub type Marks { words: List<u64> }

pub fn Marks.new(count: Size) -> Marks { Marks { words: List.filled(count.ceil_div(64), u64(0)) } }

// Makes a set of every number below `count`.
pub fn Marks.full(count: Size) -> Marks {
  words = List.filled_by(count.ceil_div(64), at => u64.max_value() >> max(64 * at + 64 - count, 0))
  Marks { words }
}

pub fn Marks.add(edit self, number: u32) { @words[number / 64] |= u64(1) << (number % 64) }

pub fn Marks.set(edit self, number: u32, is_marked: Bool) {
  edit word = @words[number / 64]
  word = (word & ~(u64(1) << (number % 64))) | (u64(is_marked) << (number % 64))
}

pub fn Marks.has(self, number: u32) -> Bool { (@words[number / 64] >> (number % 64)) & 1 == 1 }

// Returns the marks of the 64 numbers that begin at 64 * `block`.
pub fn Marks.block(self, block: u32) -> u64 { @words[block] }

// Returns the marks of the 64 numbers that begin at `first`, with that one's in the lowest bit.
// Numbers outside the set's range aren't marked.
pub fn Marks.window(self, first: Int) -> u64 {
  (at, shift) = (first >> 6, first & 63)
  ((@words.get(at) else 0) >> shift) | ((@words.get(at + 1) else 0) <<% 1 <<% (63 - shift))
}

pub fn Marks.copy_from(edit self, other: Marks) { @words.copy_from(other.words) }

pub fn Marks.clear(edit self) { @words.fill(0) }

// Returns the first marked number that's `from` or later.
pub fn Marks.first_from(self, from: u32) -> u32? {
  rest = (try @words.get(from / 64)) >> (from % 64)
  if rest != 0 { return from + u32(rest.trailing_zeros()) }
  for at in Int(from / 64) + 1..@words.size {
    if @words[at] != 0 { return u32(at * 64 + Int(@words[at].trailing_zeros())) }
  }

  none
}
