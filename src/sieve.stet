// Finds the items of a list that pass a test, in order.
//
// A loop that branches on the test makes a costly guess at each item of a shuffled list. This tests
// 64 at a time with no branches, and keeps the answers as bits.

pub type Sieve {
  pub readonly passed: Size,  // The items before this position have been found or passed over.
  tested: Size,
  bits: u64,  // For the items in passed..tested, with the first one's in the lowest bit.
}

pub fn Sieve.new() -> Sieve { Sieve { passed: 0, tested: 0, bits: 0 } }

// Returns the position of the next item that's wanted. Each call has to be for the same items and
// the same test.
pub inline fn Sieve.next<Item: Plain>(
  edit self,
  items: [Item],
  is_wanted: fn(Item) -> Bool,
) -> Int? {
  while @bits == 0 {
    @passed = @tested
    if @passed == items.size { return none }
    @tested = min(@passed + 64, items.size)
    for at, item in items[@passed..@tested] { @bits |= u64(is_wanted(item)) << at }
  }

  skipped = @bits.trailing_zeros()
  @bits = @bits >> skipped >> 1
  @passed += skipped + 1
  @passed - 1
}
