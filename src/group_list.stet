// A list of groups' numbers, which takes two bytes for each if the fleet has few enough groups.

// `high` is empty if every number fits in 16 bits.
pub type GroupList { low: List<u16>, high: List<u16> }

// Makes a list of zeros, for numbers below `group_count`.
pub fn GroupList.new(size: Size, group_count: u32) -> GroupList {
  GroupList {
    low: List.filled(size, u16(0)),
    high: List.filled(if group_count > 1 << 16 { size } else { 0 }, u16(0)),
  }
}

pub fn GroupList.at(self, index: Int) -> u32 {
  if @high.is_empty() { @low[index] } else { u32(@high[index]) << 16 | @low[index] }
}

pub fn GroupList.set(edit self, index: Int, group: u32) {
  if @high.is_empty() {
    @low[index] = u16(group)
  } else {
    (@high[index], @low[index]) = (u16(group >> 16), u16(group & 0xffff))
  }
}

pub fn GroupList.prefetch(self, index: Int) { @low.prefetch(index) }
