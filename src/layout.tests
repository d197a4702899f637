// Reads a picture such as ".aa|bb.|c", which has a dot for each empty slot, a letter for each
// record, and a bar between groups. A group with no letters lies just before its bar.
fn layout_of(picture: Str) -> Layout {
  var edges: List<u32> = [0], at = 0
  for part in picture.split('|') {
    start = at + part.bytes.skip(0, ".")
    edges.extend([u32(start), u32(start + part.bytes.count(b => b != '.'))])
    at += part.size
  }

  edges.push(u32(at))
  var layout = Layout { edges, open_gaps: Marks.new(edges.size / 2) }
  for gap in 0..edges.size / 2 { layout.note_gap(gap) }
  layout
}

// Returns the group's new slot, the moves that freed it, and the layout afterward.
fn grown(picture: Str, group: u32) -> (u32, List<(u32, u32)>, Layout) {
  var layout = layout_of(picture), moves = List<(u32, u32)>()
  slot = layout.grow(group, (from, to, _) => moves.push((from, to)))
  (slot, moves, layout)
}

test "a new layout spreads its slots evenly" {
  expect Layout.new(3, 8).edges == [0, 2, 2, 4, 4, 6, 6, 8]
}

test "a group grows into the larger gap beside it, and nothing moves" {
  expect grown("aa..|bb.|cc", 1) == (3, [], layout_of("aa.|bbb.|cc"))
  expect grown("aa.|bb..|cc", 1) == (5, [], layout_of("aa.|bbb.|cc"))
}

test "a vacancy crosses each group with one move, however large the group" {
  expect grown(".aaa|bb|c", 2) == (5, [(3, 0), (5, 3)], layout_of("aaa|bb|cc"))
  expect grown("a|bb|ccc.", 0) == (1, [(3, 6), (1, 3)], layout_of("aa|bb|ccc"))
}

test "a vacancy crosses an empty group with no move" {
  expect grown("a|||dd.", 0) == (1, [(1, 3)], layout_of("aa|||dd"))
  expect grown(".aa|||d", 3) == (2, [(2, 0)], layout_of("aa|||dd"))
}

test "the nearest gap is used, even if a farther one is larger" {
  expect grown("...a|b|c|d.", 2) == (6, [(6, 7)], layout_of("...a|b|cc|d"))
}

test "the nearest gap is found however many groups are in between" {
  between = "a|".repeat(each(63, 64, 65, 127, 128, 200))
  expect grown("b|{between}c.", 0).2 == layout_of("bb|{between}c")
  expect grown(".b|{between}c", u32(between.size / 2 + 1)).2 == layout_of("b|{between}cc")
}

test "a group gives up the slot at either end" {
  var layout = layout_of("aa|bbb.|c")
  expect layout.tighter_side(1) == :front
  expect layout.shrink(1, :front) == 2
  expect layout.shrink(1, :back) == 4
  expect layout == layout_of("aa.|b..|c")
}

test "groups of any sizes are spread out with even gaps" {
  var layout = Layout.new(3, 9)
  layout.spread([3, 0, 2])
  expect layout == layout_of(".aaa.||.cc.")
}
