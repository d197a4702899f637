// Finds the items of a list that pass a test, in order.
//
// A loop that branches on the test makes a costly guess at each item of a shuffled list. This tests
// a block at a time with no branches, and keeps the answers as bits.
import ./span { Span }

// How many items are tested at once, which is one for each bit of a u64.
pub const block_size = 64

// How far ahead the list itself is asked for.
const lookahead = 2 * block_size

pub type Sieve {
  pub readonly passed: Size,  // The items before this position have been found or passed over.
  tested: Size,
  bits: u64,   // For the items in passed..tested, with the first one's in the lowest bit.
  span: Span,  // The items outside this aren't wanted, and needn't be read.
}

// Whether a span of a list has all of the items that are wanted.
pub spec fn covers<Item: Exact>(span: Span, items: [Item], is_wanted: fn(Item) -> Bool) -> Bool {
  every at, item in items { span.start <= at < span.end or not is_wanted(item) }
}

// Whether the sieve is for these items and this test.
pub spec fn Sieve.sifts<Item: Exact>(self, items: [Item], is_wanted: fn(Item) -> Bool) -> Bool {
  covers(@span, items, is_wanted)
    and @passed <= @tested <= min(@passed + block_size, items.size)
    and every at in @passed..@passed + block_size {
      has_bit(@bits, at - @passed) == (at < @tested and is_wanted(items[at]))
    }
}

pub fn Sieve.new(span: Span) -> Sieve { Sieve { passed: 0, tested: 0, bits: 0, span } }

// Returns the position of the next item that's wanted. Each block of items is first given to
// `prepare`, with a bit for each one that's wanted.
pub inline fn Sieve.next<Item: Plain>(
  edit self,
  items: [Item],
  is_wanted: fn(Item) -> Bool,
  prepare: fn([Item], u64),
) -> Int? {
  proved require @sifts(items, is_wanted)
  claim never panics
  claim terminates
  claim @sifts(items, is_wanted) and old @passed <= @passed <= items.size
  claim match result {
    some(found) => old @passed <= found == @passed - 1 and is_wanted(items[found])
    none => @passed == items.size
  }

  claim every at in old @passed..(result else items.size) { not is_wanted(items[at]) }

  while @bits == 0 {
    invariant @sifts(items, is_wanted) and old @passed <= @passed
    invariant every at in old @passed..@passed { not is_wanted(items[at]) }
    decreases items.size - @tested

    start = max(@tested, @span.start)
    @passed = if start < min(@span.end, items.size) { start } else { items.size }
    @tested = min(@passed + block_size, items.size)
    if @passed == items.size { return none }
    @bits = sift(items[@passed..@tested], is_wanted)
    prepare(items[@passed..@tested], @bits)
  }

  skipped = @bits.trailing_zeros()
  @bits = @bits >> skipped >> 1
  @passed += skipped + 1
  @passed - 1
}

// Returns a bit for each item that's wanted.
pub inline fn sift<Item: Plain>(items: [Item], is_wanted: fn(Item) -> Bool) -> u64 {
  require items.size <= block_size
  claim never panics
  claim terminates
  claim every at in 0..block_size {
    has_bit(result, at) == (at < items.size and is_wanted(items[at]))
  }

  var bits: u64 = 0
  for at, item in items {
    invariant every other in 0..block_size {
      has_bit(bits, other) == (other < at and is_wanted(items[other]))
    }

    items.prefetch(at + lookahead)
    bits |= u64(is_wanted(item)) << at
  }

  bits
}
