// A set of small numbers that finds its next member quickly, however far away that is.
//
// Above a bit for each number, it has one for each block of 64 numbers, and one for each region of
// 64 blocks. So a search reads one word for every 262,144 numbers that it passes, and a few more.
import ./marks { Marks }

pub type MarkTree { pub readonly marks: Marks, blocks: Marks, regions: Marks }
  claim @marks.limit() <= 1 << 32
  claim sums_up(@blocks, @marks) and sums_up(@regions, @blocks)

// Whether one set has just those blocks of another that have a mark.
spec fn sums_up(summary: Marks, marks: Marks) -> Bool {
  marks.limit() / 64 <= summary.limit() < marks.limit() / 64 + 64
    and every block in 0..summary.limit() { summary.is_marked(block) == (marks.word(block) != 0) }
}

pub spec fn MarkTree.limit(self) -> Int { @marks.limit() }
pub spec fn MarkTree.is_marked(self, number: Int) -> Bool { @marks.is_marked(number) }

pub fn MarkTree.new(count: Size) -> MarkTree {
  require count <= 1 << 32
  claim count <= result.limit() < count + 64 and result.marks.is_clear()

  block_count = count.ceil_div(64)
  MarkTree {
    marks: Marks.new(count),
    blocks: Marks.new(block_count),
    regions: Marks.new(block_count.ceil_div(64)),
  }
}

pub inline fn MarkTree.has(self, number: u32) -> Bool {
  proved require number < @limit()
  claim never panics
  claim result == @is_marked(number)

  @marks.has(number)
}

pub inline fn MarkTree.set(edit self, number: u32, is_marked: Bool) {
  proved require number < @limit()
  claim never panics
  claim @marks.follows(old @marks, number, is_marked)

  (block, bit) = (number / 64, number % 64)
  @set_block(block, (@marks.block(block) & ~(u64(1) << bit)) | (u64(is_marked) << bit))
}

// Replaces the marks of the numbers below `count`, and clears the rest. It writes a block at a
// time.
pub inline fn MarkTree.set_all(edit self, count: Size, is_marked: fn(Int) -> Bool) {
  proved require count <= @limit() < count + 64
  claim @limit() == (old self).limit()
  claim every number in 0..@limit() { @is_marked(number) == (number < count and is_marked(number)) }

  for block in 0..count.ceil_div(64) {
    invariant @limit() == (old self).limit()
    invariant every number in 0..64 * block {
      @is_marked(number) == (number < count and is_marked(number))
    }

    var word: u64 = 0
    for bit in 0..min(count - 64 * block, 64) {
      invariant every other in 0..64 {
        has_bit(word, other) == (other < bit and is_marked(64 * block + other))
      }

      word |= u64(is_marked(64 * block + bit)) << bit
    }

    @set_block(u32(block), word)
  }
}

inline fn MarkTree.set_block(edit self, block: u32, word: u64) {
  proved require 64 * block < @limit()
  claim never panics
  claim @limit() == (old self).limit() and every number in 0..@limit() {
    @is_marked(number)
      == if number / 64 == block {
        has_bit(word, number % 64)
      } else {
        (old self).is_marked(number)
      }
  }

  was_clear = @marks.block(block) == 0
  @marks.set_block(block, word)
  if was_clear != (word == 0) {
    @blocks.set(block, was_clear)
    @regions.set(block / 64, @blocks.block(block / 64) != 0)
  }
}

pub fn MarkTree.copy_from(edit self, other: MarkTree) {
  proved require @limit() == other.limit()
  claim never panics
  claim identical(self, other)

  @marks.copy_from(other.marks)
  @blocks.copy_from(other.blocks)
  @regions.copy_from(other.regions)
}

// Returns the first marked number that's `from` or later.
pub inline fn MarkTree.first_from(self, from: Size) -> Int? {
  claim never panics
  claim terminates
  claim @marks.is_first(result, from, @limit())

  if @marks.first_in_block(from) is some(number) { return number }
  block = try @first_block(from / 64 + 1)
  @marks.first_in_block(64 * block)
}

fn MarkTree.first_block(self, from: Size) -> Int? {
  claim never panics
  claim terminates
  claim @blocks.is_first(result, from, @blocks.limit())

  if @blocks.first_in_block(from) is some(block) { return block }
  region = try @regions.first_from(try u32.of(from / 64 + 1))
  @blocks.first_in_block(64 * Int(region))
}

// Returns the last marked number that's below `end`.
pub inline fn MarkTree.last_below(self, end: Size) -> Int? {
  claim never panics
  claim terminates
  claim @marks.is_last(result, 0, end)

  last = try Size.of(end - 1)
  if @marks.last_in_block(last) is some(number) { return number }
  block = try @last_block(last / 64)
  @marks.last_in_block(64 * block + 63)
}

fn MarkTree.last_block(self, end: Size) -> Int? {
  claim never panics
  claim terminates
  claim @blocks.is_last(result, 0, end)

  last = try Size.of(end - 1)
  if @blocks.last_in_block(last) is some(block) { return block }
  region = try @regions.last_below(last / 64)
  @blocks.last_in_block(64 * region + 63)
}

// How many of the numbers in first..end are marked.
pub fn MarkTree.count_in(self, first: Size, end: Size) -> Int {
  proved require first <= end <= @limit()
  claim never panics
  claim terminates
  claim result == @marks.count_in(first, end)

  var count = 0, done = first
  while @first_from(done) is some(next) and next < end {
    invariant first <= done <= end and count == @marks.count_in(first, done)
    decreases end - done

    stop = min(next / 64 * 64 + 64, end)
    proof @marks.counts_on(first, done, next, stop)
    count += @marks.count_in_block(next, stop)
    done = stop
  }

  proof @marks.counts_on(first, done, end, end)
  count
}
