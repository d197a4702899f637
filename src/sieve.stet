// Finds the items of a list that pass a test, in order.
//
// A loop that branches on the test makes a costly guess at each item of a shuffled list. This tests
// 64 at a time with no branches, and keeps the answers as bits.

pub type Sieve {
  pub readonly passed: Size,  // The items before this position have been found or passed over.
  tested: Size,
  bits: u64,  // For the items in passed..tested, with the first one's in the lowest bit.
}

// Whether the sieve is for these items and this test.
pub spec fn Sieve.sifts<Item: Exact>(self, items: [Item], is_wanted: fn(Item) -> Bool) -> Bool {
  @passed <= @tested <= min(@passed + 64, items.size) and every at in @passed..@passed + 64 {
    has_bit(@bits, at - @passed) == (at < @tested and is_wanted(items[at]))
  }
}

pub fn Sieve.new() -> Sieve { Sieve { passed: 0, tested: 0, bits: 0 } }

// Returns the position of the next item that's wanted.
pub inline fn Sieve.next<Item: Plain>(
  edit self,
  items: [Item],
  is_wanted: fn(Item) -> Bool,
) -> Int? {
  proved require @sifts(items, is_wanted)
  claim never panics
  claim terminates
  claim @sifts(items, is_wanted) and old @passed <= @passed <= items.size
  claim match result {
    some(found) => old @passed <= found == @passed - 1 and is_wanted(items[found])
    none => @passed == items.size
  }

  claim every at in old @passed..(result else items.size) { not is_wanted(items[at]) }

  while @bits == 0 {
    invariant @sifts(items, is_wanted) and old @passed <= @passed
    invariant every at in old @passed..@passed { not is_wanted(items[at]) }
    decreases items.size - @tested

    @passed = @tested
    if @passed == items.size { return none }
    @tested = min(@passed + 64, items.size)
    for at, item in items[@passed..@tested] {
      invariant every other in @passed..@passed + 64 {
        has_bit(@bits, other - @passed) == (other < @passed + at and is_wanted(items[other]))
      }

      @bits |= u64(is_wanted(item)) << at
    }
  }

  skipped = @bits.trailing_zeros()
  @bits = @bits >> skipped >> 1
  @passed += skipped + 1
  @passed - 1
}
