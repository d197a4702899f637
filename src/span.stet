// A range of slots, of groups, or of positions in a list.

// The numbers from start up to, but not including, end.
//
// An empty span has no numbers, so it may lie anywhere, even beyond the list that it's for, as an
// empty group's does. `fits_in` and `slice_of` allow for that, so that their callers needn't.
pub data Span { start: Size, end: Size }

pub const empty_span = Span { start: 0, end: 0 }

pub fn Span.size(self) -> Int { @end - @start }

pub fn Span.has(self, number: Int) -> Bool { (@start <= number) & (number < @end) }

// Whether each of the span's numbers is below a limit.
pub spec fn Span.fits_in(self, limit: Int) -> Bool { @start == @end or @start < @end <= limit }

// The items at the span's positions.
pub inline fn Span.slice_of<Item>(self, items: [Item]) -> [Item] {
  proved require @fits_in(items.size)
  claim never panics

  if @size() == 0 { items[..0] } else { items[@start..@end] }
}

// Lengthens the span to take in a number that's behind all of those that it has.
pub fn Span.extend_to(edit self, number: Size) {
  if @start == @end { @start = number }
  @end = number + 1
}

// The parts of this span that are in front of another one, and behind it. Either may be empty.
pub fn Span.outside(self, other: Span) -> (Span, Span) {
  in_front = Span { start: @start, end: other.start.clamp(@start, @end) }
  behind = Span { start: other.end.clamp(@start, @end), end: @end }
  (in_front, behind)
}
