// A set of small numbers that finds its next member quickly, however far away that is.
//
// Above a bit for each number, it has one for each block of 64 numbers, and one for each region of
// 64 blocks. So a search reads one word for every 262,144 numbers that it passes, and a few more.
import ./marks { Marks }
import ./span { Span }

// Up to this many numbers are quicker to visit than to search.
const short_stretch = 16

pub type MarkTree { pub readonly marks: Marks, blocks: Marks, regions: Marks }
  claim @marks.limit() <= 1 << 32
  claim sums_up(@blocks, @marks) and sums_up(@regions, @blocks)

// Whether one set has just those blocks of another that have a mark.
spec fn sums_up(summary: Marks, marks: Marks) -> Bool {
  marks.limit() / 64 <= summary.limit() < marks.limit() / 64 + 64
    and every block in 0..summary.limit() { summary.is_marked(block) == (marks.word(block) != 0) }
}

// A block that a summary has isn't empty.
proof fn has_members(summary: Marks, marks: Marks, block: Int) {
  require sums_up(summary, marks) and summary.is_marked(block)
  claim marks.is_marked(64 * block + marks.word(block).trailing_zeros())
}

pub spec fn MarkTree.limit(self) -> Int { @marks.limit() }
pub spec fn MarkTree.is_marked(self, number: Int) -> Bool { @marks.is_marked(number) }

pub fn MarkTree.new(count: Size) -> MarkTree {
  require count <= 1 << 32
  claim count <= result.limit() < count + 64 and result.marks.is_clear()

  block_count = count.ceil_div(64)
  MarkTree {
    marks: Marks.new(count),
    blocks: Marks.new(block_count),
    regions: Marks.new(block_count.ceil_div(64)),
  }
}

pub inline fn MarkTree.has(self, number: u32) -> Bool {
  proved require number < @limit()
  claim never panics
  claim result == @is_marked(number)

  @marks.has(number)
}

pub inline fn MarkTree.add(edit self, number: u32) {
  proved require number < @limit()
  claim never panics
  claim @marks.follows(old @marks, number, true)

  was_clear = @marks.block(number / 64) == 0
  @marks.add(number)
  if was_clear {
    sum_up(edit @blocks, edit @regions, number / 64, has_marks: true)
  }
}

// Takes a member out unless it's to be kept, with no branch on that.
pub inline fn MarkTree.keep_if(edit self, number: u32, is_kept: Bool) {
  proved require @is_marked(number)
  claim never panics
  claim @marks.follows(old @marks, number, is_kept)

  @marks.set(number, is_kept)
  if @marks.block(number / 64) == 0 {
    sum_up(edit @blocks, edit @regions, number / 64, has_marks: false)
  }
}

// Takes a start and an end for each number, and marks just those whose end is beyond their start.
// It writes a block at a time.
pub fn MarkTree.mark_spans(edit self, edges: [u32]) {
  proved require edges.size / 2 <= @limit() < edges.size / 2 + 64
  claim never panics
  claim @limit() == (old self).limit()
  claim every number in 0..@limit() { @is_marked(number) == has_span(edges, number) }

  count = edges.size / 2
  for block in 0..count.ceil_div(64) {
    invariant every number in 0..64 * block { @is_marked(number) == has_span(edges, number) }

    var word: u64 = 0
    for bit in 0..min(count - 64 * block, 64) {
      invariant every other in 0..64 {
        has_bit(word, other) == (other < bit and has_span(edges, 64 * block + other))
      }

      number = 64 * block + bit
      word |= u64(edges[2 * number] < edges[2 * number + 1]) << bit
    }

    @marks.set_block(u32(block), word)
    sum_up(edit @blocks, edit @regions, u32(block), has_marks: word != 0)
  }
}

spec fn has_span(edges: [u32], number: Int) -> Bool {
  0 <= number < edges.size / 2 and edges[2 * number] < edges[2 * number + 1]
}

inline fn sum_up(edit blocks: Marks, edit regions: Marks, block: u32, has_marks: Bool) {
  proved require block < blocks.limit() and sums_up(regions, blocks)
  claim never panics
  claim blocks.follows(old blocks, block, has_marks) and sums_up(regions, blocks)

  blocks.set(block, has_marks)
  regions.set(block / 64, blocks.block(block / 64) != 0)
}

pub fn MarkTree.clear(edit self) {
  claim never panics
  claim @limit() == (old self).limit() and @marks.is_clear()

  @marks.clear()
  @blocks.clear()
  @regions.clear()
}

pub fn MarkTree.copy_from(edit self, other: MarkTree) {
  proved require @limit() == other.limit()
  claim never panics
  claim identical(self, other)

  @marks.copy_from(other.marks)
  @blocks.copy_from(other.blocks)
  @regions.copy_from(other.regions)
}

// Returns the first marked number that's `from` or later.
pub inline fn MarkTree.first_from(self, from: Size) -> Int? {
  claim never panics
  claim terminates
  claim @marks.is_first(result, from, @limit())

  if @marks.first_in_block(from) is some(number) { return number }
  block = try @first_block(from / 64 + 1)
  @marks.first_in_block(64 * block)
}

fn MarkTree.first_block(self, from: Size) -> Int? {
  claim never panics
  claim terminates
  claim @blocks.is_first(result, from, @blocks.limit())

  if @blocks.first_in_block(from) is some(block) { return block }
  region = try @regions.first_from(from / 64 + 1)
  @blocks.first_in_block(64 * region)
}

// Returns the last marked number that's below `end`.
pub inline fn MarkTree.last_below(self, end: Size) -> Int? {
  claim never panics
  claim terminates
  claim @marks.is_last(result, 0, end)

  last = try Size.of(end - 1)
  if @marks.last_in_block(last) is some(number) { return number }
  block = try @last_block(last / 64)
  proof has_members(@blocks, @marks, block)
  @marks.last_in_block(64 * block + 63)
}

fn MarkTree.last_block(self, end: Size) -> Int? {
  claim never panics
  claim terminates
  claim @blocks.is_last(result, 0, end)

  last = try Size.of(end - 1)
  if @blocks.last_in_block(last) is some(block) { return block }
  region = try @regions.last_below(last / 64)
  proof has_members(@regions, @blocks, region)
  @blocks.last_in_block(64 * region + 63)
}

// The first part of first..end that's worth a visit. No member is in front of it, and unless it's
// short, each of its blocks has one. Visiting all of that is quicker than searching for each
// member.
pub inline fn MarkTree.first_stretch(self, first: Size, end: Size) -> Span? {
  proved require first <= end <= @limit()
  claim never panics
  claim terminates
  claim if result is some(found) { first <= found.start < found.end <= end }
  claim every number in first..(result?.start else end) { not @is_marked(number) }

  if first == end { return none }
  if end - first <= short_stretch { return Span { start: first, end } }
  start = try @first_from(first)
  if start >= end { return none }
  Span { start, end: min(@run_end(start), end) }
}

// The last part of first..end that's worth a visit. This is `first_stretch`, going down.
pub inline fn MarkTree.last_stretch(self, first: Size, end: Size) -> Span? {
  proved require first <= end <= @limit()
  claim never panics
  claim terminates
  claim if result is some(found) { first <= found.start < found.end <= end }
  claim every number in (result?.end else first)..end { not @is_marked(number) }

  if first == end { return none }
  if end - first <= short_stretch { return Span { start: first, end } }
  last = try @last_below(end)
  if last < first { return none }
  first_block = last / 64 - (~@blocks.window(last / 64 - 64)).leading_zeros()
  start = @marks.first_in_block(64 * max(first_block, 0)) else last
  Span { start: max(start, first), end: last + 1 }
}

// Where the members end, in a number's block and those after it that each have one. It looks at up
// to 64 more blocks, and is never less than the next number.
pub inline fn MarkTree.run_end(self, number: Size) -> Int {
  proved require number < 1 << 32
  claim never panics
  claim number < result < 1 << 33

  last_block = number / 64 + (~@blocks.window(number / 64 + 1)).trailing_zeros()
  max(@marks.last_in_block(64 * last_block + 63) else number, number) + 1
}

// How many of the numbers in first..end are marked.
pub fn MarkTree.count_in(self, first: Size, end: Size) -> Int {
  proved require first <= end <= @limit()
  claim never panics
  claim terminates
  claim result == @marks.count_in(first, end)

  if first == end { return 0 }
  var count = 0, done = first
  while @first_from(done) is some(next) and next < end {
    invariant first <= done <= end and count == @marks.count_in(first, done)
    decreases end - done

    stop = min(next / 64 * 64 + 64, end)
    proof @marks.counts_on(first, done, next, stop)
    count += @marks.count_in_block(next, stop)
    done = stop
  }

  count
}
