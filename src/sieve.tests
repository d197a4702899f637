import ./span { empty_span }

test "a sieve finds just the wanted items, in order" (multiple: u8, size: u8, is_tight: Bool) {
  items = List.filled_by(size, at => at * at % (Int(multiple) + 1))
  wanted = List.filled_by(size, at => at).filter(at => items[at] == 1)
  var span = empty_span
  for at in 0..items.size {
    if wanted.has(at) or not is_tight { span.extend_to(at) }
  }

  var sieve = Sieve.new(span), found = List<Int>()
  while sieve.next(items, item => item == 1, (_, _) => {}) is some(position) {
    found.push(position)
  }

  expect found == wanted
}
