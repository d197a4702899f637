test "a sieve finds just the wanted items, in order" (multiple: u8, size: u8) {
  items = List.filled_by(size, at => at * at % (Int(multiple) + 1))
  var sieve = Sieve.new(), found = List<Int>()
  while sieve.next(items, item => item == 1) is some(position) { found.push(position) }
  expect found == List.filled_by(size, at => at).filter(at => items[at] == 1)
}
