// A range of slots, of groups, or of positions in a list.

// The numbers from start up to, but not including, end.
pub data Span { start: Size, end: Size }

pub const empty_span = Span { start: 0, end: 0 }

pub fn Span.size(self) -> Int { @end - @start }

pub fn Span.has(self, number: Int) -> Bool { (@start <= number) & (number < @end) }

// Lengthens the span to take in a number that's behind all of those that it has.
pub fn Span.extend_to(edit self, number: Size) {
  self = Span { start: if @size() == 0 { number } else { @start }, end: number + 1 }
}

// The parts of this span that are in front of another one, and behind it. Either may be empty.
pub fn Span.outside(self, other: Span) -> (Span, Span) {
  in_front = Span { start: @start, end: other.start.clamp(@start, @end) }
  behind = Span { start: other.end.clamp(@start, @end), end: @end }
  (in_front, behind)
}
