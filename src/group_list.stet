// A list of groups' numbers, which takes two bytes for each if the fleet has few enough groups.

// `high` is empty if every number fits in 16 bits.
pub type GroupList { low: List<u16>, high: List<u16> }
  claim @high.is_empty() or @high.size == @low.size

// The numbers in the list, each in one piece.
pub spec fn GroupList.items(self) -> [Int] {
  opaque

  claim result.size == @low.size

  range_list(0, @low.size)
    .map(at => (if @high.is_empty() { 0 } else { @high[at] << 16 }) + @low[at])
}

// The list can hold any number below this.
pub spec fn GroupList.limit(self) -> Int {
  if @high.size < @low.size { 1 << 16 } else { 1 << 32 }
}

// Makes a list of zeros, for numbers below `group_count`.
pub fn GroupList.new(size: Size, group_count: u32) -> GroupList {
  claim result.items().size == size and group_count <= result.limit()

  GroupList {
    low: List.filled(size, u16(0)),
    high: List.filled(if group_count > 1 << 16 { size } else { 0 }, u16(0)),
  }
}

pub fn GroupList.at(self, index: Int) -> u32 {
  proved require 0 <= index < @items().size
  claim never panics
  claim result == @items()[index]

  if @high.is_empty() { @low[index] } else { u32(@high[index]) << 16 | @low[index] }
}

pub fn GroupList.set(edit self, index: Int, group: u32) {
  proved require 0 <= index < @items().size and group < @limit()
  claim never panics
  claim @items() == (old self).items().with_item_at(index, group)
  claim @limit() == (old self).limit()

  if @high.is_empty() {
    @low[index] = u16(group)
  } else {
    (@high[index], @low[index]) = (u16(group >> 16), u16(group & 0xffff))
  }
}

pub fn GroupList.prefetch(self, index: Int) { @low.prefetch(index) }
