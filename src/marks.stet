// A set of small numbers, with a bit for each. Unlike the library's BitSet, it never grows, so it
// can be used where nothing may be allocated.

part proofs/marks

import ./span { Span }

pub type Marks { words: List<u64> }

// The set has room for the numbers below this.
pub spec fn Marks.limit(self) -> Int { 64 * @words.size }

pub spec fn Marks.is_marked(self, number: Int) -> Bool {
  opaque

  claim if result { 0 <= number < @limit() }

  0 <= number < @limit() and has_bit(@words[number / 64], number % 64)
}

// The marks of the 64 numbers that begin at 64 * `block`.
pub spec fn Marks.word(self, block: Int) -> u64 { @words.get(block) else 0 }

pub spec fn Marks.count(self) -> Int {
  opaque

  claim 0 <= result <= @limit()

  range_list(0, @limit()).count(number => @is_marked(number))
}

// How many of the numbers in first..end are marked.
pub spec fn Marks.count_in(self, first: Int, end: Int) -> Int {
  opaque

  decreases end - first
  claim 0 <= result <= max(end - first, 0)

  if end <= first { 0 } else { @count_in(first, end - 1) + Int(@is_marked(end - 1)) }
}

pub spec fn Marks.is_clear(self) -> Bool {
  every number in 0..@limit() { not @is_marked(number) }
}

// Whether this is an earlier set with just one number's mark replaced.
pub spec fn Marks.follows(self, earlier: Marks, number: Int, is_marked: Bool) -> Bool {
  @limit() == earlier.limit() and @is_marked(number) == is_marked and every other in 0..@limit() {
    other == number or @is_marked(other) == earlier.is_marked(other)
  }
}

// Whether this is what a search of the numbers in first..end should find, going up.
pub spec fn Marks.is_first(self, found: Int?, first: Int, end: Int) -> Bool {
  (if found is some(number) { first <= number < end and @is_marked(number) })
    and every number in first..(found else end) { not @is_marked(number) }
}

// The same, going down.
pub spec fn Marks.is_last(self, found: Int?, first: Int, end: Int) -> Bool {
  (if found is some(number) { first <= number < end and @is_marked(number) })
    and every number in (found else first - 1) + 1..end { not @is_marked(number) }
}

pub fn Marks.new(count: Size) -> Marks {
  claim count <= result.limit() < count + 64 and result.is_clear()

  Marks { words: List.filled(count.ceil_div(64), u64(0)) }
}

// Makes a set of every number below `count`.
pub fn Marks.full(count: Size) -> Marks {
  claim count <= result.limit() < count + 64
  claim every number in 0..result.limit() { result.is_marked(number) == (number < count) }

  words = List.filled_by(count.ceil_div(64), at => u64.max_value() >> max(64 * at + 64 - count, 0))
  Marks { words }
}

pub fn Marks.block_count(self) -> Size { @words.size }

pub fn Marks.add(edit self, number: u32) {
  proved require number < @limit()
  claim never panics
  claim @follows(old self, number, true)

  @words[number / 64] |= u64(1) << (number % 64)
}

pub fn Marks.add_span(edit self, span: Span) {
  proved require span.fits_in(@limit()) and span.end < 1 << 32
  claim never panics
  claim @limit() == (old self).limit()
  claim every number in 0..@limit() {
    @is_marked(number) == (span.start <= number < span.end or (old self).is_marked(number))
  }

  for added in u32(span.start)..u32(span.end) { @add(added) }
}

pub inline fn Marks.set(edit self, number: u32, is_marked: Bool) {
  proved require number < @limit()
  claim never panics
  claim @follows(old self, number, is_marked)

  edit word = @words[number / 64]
  word = (word & ~(u64(1) << (number % 64))) | (u64(is_marked) << (number % 64))
}

pub fn Marks.has(self, number: u32) -> Bool {
  proved require number < @limit()
  claim never panics
  claim result == @is_marked(number)

  (@words[number / 64] >> (number % 64)) & 1 == 1
}

// Returns the marks of the 64 numbers that begin at 64 * `block`.
pub fn Marks.block(self, block: u32) -> u64 {
  claim every number in 64 * block..64 * block + 64 {
    has_bit(result, number - 64 * block) == @is_marked(number)
  }

  @words[block]
}

pub fn Marks.set_block(edit self, block: u32, word: u64) {
  proved require 64 * block < @limit()
  claim never panics
  claim @limit() == (old self).limit() and every other in 0..@limit() / 64 {
    @word(other) == if other == block { word } else { (old self).word(other) }
  }

  claim every number in 0..@limit() {
    @is_marked(number)
      == if number / 64 == block {
        has_bit(word, number % 64)
      } else {
        (old self).is_marked(number)
      }
  }

  @words[block] = word
}

// Returns the first marked number that's `from` or later, and is in the same block of 64.
pub inline fn Marks.first_in_block(self, from: Size) -> Int? {
  claim never panics
  claim @is_first(result, from, from / 64 * 64 + 64)

  rest = (try @words.get(from / 64)) >> (from % 64)
  if rest == 0 { none } else { from + rest.trailing_zeros() }
}

// The same, going down.
pub inline fn Marks.last_in_block(self, from: Size) -> Int? {
  claim never panics
  claim @is_last(result, from / 64 * 64, from + 1)

  rest = lowest_bits(try @words.get(from / 64), from % 64 + 1)
  prove every bit in 0..64 {
    has_bit(rest, bit) == (bit <= from % 64 and @is_marked(from / 64 * 64 + bit))
  }

  prove every number in from / 64 * 64..from + 1 {
    @is_marked(number) == has_bit(rest, number - from / 64 * 64)
  }

  if rest == 0 { none } else { from / 64 * 64 + 63 - rest.leading_zeros() }
}

// How many of the numbers in first..end are marked, if those are all in one block.
pub inline fn Marks.count_in_block(self, first: Size, end: Size) -> Int {
  proved require first < end <= min(first / 64 * 64 + 64, @limit())
  claim never panics
  claim result == @count_in(first, end)

  proof @counts_bits(first, end)
  lowest_bits(@words[first / 64] >> (first % 64), end - first).count_ones()
}

fn lowest_bits(word: u64, count: Int) -> u64 {
  require 1 <= count <= 64
  claim every bit in 0..64 { has_bit(result, bit) == (bit < count and has_bit(word, bit)) }

  word & (u64.max_value() >> (64 - count))
}

// Returns the marks of the 64 numbers that begin at `first`, with that one's in the lowest bit.
// Numbers outside the set's range aren't marked.
pub fn Marks.window(self, first: Int) -> u64 {
  claim every number in first..first + 64 { has_bit(result, number - first) == @is_marked(number) }

  (at, shift) = (first >> 6, first & 63)
  ((@words.get(at) else 0) >> shift) | ((@words.get(at + 1) else 0) <<% 1 <<% (63 - shift))
}

// How many numbers in a row are unmarked, going up from `first`. It stops counting at 64.
pub inline fn Marks.unmarked_from(self, first: Int) -> Int {
  claim 0 <= result <= 64 and (result == 64 or @is_marked(first + result))
  claim every number in first..first + result { not @is_marked(number) }

  @window(first).trailing_zeros()
}

// The same, going down from just below `end`.
pub inline fn Marks.unmarked_below(self, end: Int) -> Int {
  claim 0 <= result <= 64 and (result == 64 or @is_marked(end - 1 - result))
  claim every number in end - result..end { not @is_marked(number) }

  @window(end - 64).leading_zeros()
}

pub fn Marks.copy_from(edit self, other: Marks) {
  claim identical(self, other)

  @words.copy_from(other.words)
}

pub fn Marks.clear(edit self) {
  claim @limit() == (old self).limit() and @is_clear()

  @words.fill(0)
}

// Returns the first marked number that's `from` or later.
pub fn Marks.first_from(self, from: Size) -> Int? {
  claim never panics
  claim terminates
  claim @is_first(result, from, @limit())

  if @first_in_block(from) is some(number) { return number }
  for block in from / 64 + 1..@words.size {
    if @words[block] != 0 { return 64 * block + @words[block].trailing_zeros() }
  }

  none
}

// Returns the last marked number that's below `end`.
pub fn Marks.last_below(self, end: Size) -> Int? {
  claim never panics
  claim terminates
  claim @is_last(result, 0, end)

  var at = end
  while at > 0 {
    invariant 0 <= at <= end and every number in at..end { not @is_marked(number) }

    if @last_in_block(at - 1) is some(number) { return number }
    at = (at - 1) / 64 * 64
  }

  none
}
