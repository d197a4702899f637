import ./chain
import ./directory { Handle }
import ./store { Store }

// Reads a picture such as ".aa|bb.|c", which has a dot for each empty slot, a letter for each
// record, and a bar between groups. A group with no letters lies just before its bar.
fn layout_of(picture: Str) -> Layout {
  var edges: List<u32> = [0], at = 0
  for part in picture.split('|') {
    start = at + part.bytes.skip(0, ".")
    edges.extend([u32(start), u32(start + part.bytes.count(b => b != '.'))])
    at += part.size
  }

  edges.push(u32(at))
  var open_gaps = MarkTree.new(edges.size / 2), filled = MarkTree.new(edges.size / 2 - 1)
  open_gaps.mark_spans(edges)
  filled.mark_spans(edges[1..])
  Layout { edges, true_edges: proof_only(edges.map(edge => Int(edge))), open_gaps, filled }
}

// Adds a courier to a group. Returns its slot, the moves that freed that, and the layout afterward,
// with no stale edges. The moves start from the gap, and each other courier's record is the slot
// that it was in.
fn grown(picture: Str, group: u32) -> (u32, List<(u32, u32)>, Layout) {
  var layout = layout_of(picture)
  (group_count, slot_count) = (u32(layout.group_count()), layout.edges[layout.edges.size - 1])
  var store = Store<u32>.new(slot_count, group_count, slot_count, blank: 0)
  var handles = List<Handle>()
  for number in 0..group_count {
    span = layout.span(number)
    for slot in span.start..span.end { handles.push(store.admit(slot, slot, number)) }
  }

  slot = store.directory.slot(chain.admit(edit layout, edit store, 0, group).id)
  trips = handles.map(handle => {
    to = store.directory.slot(handle.id)
    (store.slots[to].record, to)
  })

  for number in 0..group_count {
    if layout.span(number).size() == 0 { layout.refresh(number) }
  }

  moves = trips.filter(((from, to)) => from != to)
  (slot, moves.sorted_by(((_, to)) => -(Int(to) - slot).abs()), layout)
}

test "a new layout spreads its slots evenly" {
  expect Layout.new(3, 8).edges == [0, 2, 2, 4, 4, 6, 6, 8]
}

test "a group grows into the larger gap beside it, and nothing moves" {
  expect grown("aa..|bb.|cc", 1) == (3, [], layout_of("aa.|bbb.|cc"))
  expect grown("aa.|bb..|cc", 1) == (5, [], layout_of("aa.|bbb.|cc"))
}

test "a vacancy crosses each group with one move, however large the group" {
  expect grown(".aaa|bb|c", 2) == (5, [(3, 0), (5, 3)], layout_of("aaa|bb|cc"))
  expect grown("a|bb|ccc.", 0) == (1, [(3, 6), (1, 3)], layout_of("aa|bb|ccc"))
}

test "a vacancy crosses an empty group with no move" {
  expect grown("a|||dd.", 0) == (1, [(1, 3)], layout_of("aa|||dd"))
  expect grown(".aa|||d", 3) == (2, [(2, 0)], layout_of("aa|||dd"))
}

test "the nearest gap is used, even if a farther one is larger" {
  expect grown("...a|b|c|d.", 2) == (6, [(6, 7)], layout_of("...a|b|cc|d"))
}

test "the nearest gap is found however many groups are in between" {
  between = "a|".repeat(each(63, 64, 65, 127, 128, 200))
  expect grown("b|{between}c.", 0).2 == layout_of("bb|{between}c")
  expect grown(".b|{between}c", u32(between.size / 2 + 1)).2 == layout_of("b|{between}cc")
}

test "a vacancy crosses long runs of empty groups, and the couriers among them" {
  run = "|".repeat(each(1, 62, 63, 64, 65, 127, 128, 129, 4100))
  expect grown("{run}a{run}bb|c{run}.", 0)
    == (0, [(3, 4), (1, 3), (0, 1)], layout_of("x{run}a{run}bb|c{run}"))
  expect grown(".{run}a|bb{run}c{run}", u32(3 * run.size + 1))
    == (4, [(1, 0), (3, 1), (4, 3)], layout_of("{run}a|bb{run}c{run}x"))
}

test "a group gives up the slot at either end" {
  var layout = layout_of("aa|bbb.|c")
  expect layout.tighter_side(1) == :front
  expect layout.shrink(1, :front) == 2
  expect layout.shrink(1, :back) == 4
  expect layout == layout_of("aa.|b..|c")
}

test "groups of any sizes are spread out with even gaps" {
  var layout = Layout.new(3, 9)
  layout.spread([3, 0, 2])
  expect layout == layout_of(".aaa.||.cc.")
}
