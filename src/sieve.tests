test "a sieve finds just the wanted items, in order" (multiple: u8, size: u8, is_tight: Bool) {
  items = List.filled_by(size, at => at * at % (Int(multiple) + 1))
  wanted = List.filled_by(size, at => at).filter(at => items[at] == 1)
  var extent = nowhere
  for at in 0..items.size {
    if wanted.has(at) or not is_tight { extent.add(at) }
  }

  var sieve = Sieve.new(extent), found = List<Int>()
  while sieve.next(items, item => item == 1, (_, _) => {}) is some(position) {
    found.push(position)
  }

  expect found == wanted
}
