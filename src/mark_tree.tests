// This takes more than one word at the top of the tree.
const count = 600_000

// Numbers at the ends of the blocks, regions and top words, and beside them.
fn near_boundary(pick: u8) -> Int {
  [0, 64, 4096, 8192, 262_144, 524_288, count - 3][pick / 4 % 7] + pick % 4 - Int(pick / 4 % 7 > 0)
}

test "searches and counts agree with a plain set" (edits: List<(u8, Bool)>, from: u8, to: u8) {
  var tree = MarkTree.new(count), plain = Set<Int>()
  (first, end) = (near_boundary(from), near_boundary(to))
  for (pick, is_marked) in edits {
    number = near_boundary(pick)
    if is_marked { tree.add(u32(number)) }
    if tree.has(u32(number)) { tree.keep_if(u32(number), is_marked) }
    if is_marked { plain.add(number) } else { _ = plain.swap_remove(number) }
    expect tree.has(u32(number)) == is_marked
    expect tree.first_from(first) == plain.keys().filter(each => each >= first).min()
    expect tree.last_below(end) == plain.keys().filter(each => each < end).max()
    (low, high) = (min(first, end), max(first, end))
    expect tree.count_in(low, high) == plain.count(each => low <= each < high)

    inside = plain.keys().filter(each => low <= each < high)
    (up, down) = (tree.first_stretch(low, high), tree.last_stretch(low, high))
    if low < high <= low + short_stretch {
      expect up == Span { start: low, end: high } and down == up
    } else {
      expect up?.start == inside.min() and down?.end == inside.max().map(last => last + 1)
    }
  }
}

test "setting all of the marks is the same as setting each" {
  (size, step) = (each(0, 1, 64, 65, 4097), each(1, 3, 4096))
  var at_once = MarkTree.new(size), in_turn = MarkTree.new(size)
  at_once.mark_spans(List.filled_by(2 * size, at => u32(at)))
  at_once.mark_spans(List.filled_by(2 * size, at => u32(at % (2 * step) == 2 * step - 1)))
  for number in step - 1..size by step { in_turn.add(u32(number)) }
  expect at_once == in_turn
}

test "a stretch ends at the first block that has no member" {
  var tree = MarkTree.new(1000)
  for number in [10, 70, 130, 300, 383, 384] { tree.add(u32(number)) }
  expect tree.first_stretch(0, 1000) == Span { start: 10, end: 131 }
  expect tree.last_stretch(0, 1000) == Span { start: 300, end: 385 }
}
