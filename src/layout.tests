import ./chain
import ./store { Store }

// Reads a picture such as ".aa|bb.|c", which has a dot for each empty slot, a letter for each
// record, and a bar between groups. A group with no letters lies just before its bar.
fn layout_of(picture: Str) -> Layout {
  var edges: List<u32> = [0], at = 0
  for part in picture.split('|') {
    start = at + part.bytes.skip(0, ".")
    edges.extend([u32(start), u32(start + part.bytes.count(b => b != '.'))])
    at += part.size
  }

  edges.push(u32(at))
  var open_gaps = MarkTree.new(edges.size / 2), filled = MarkTree.new(edges.size / 2 - 1)
  open_gaps.mark_spans(edges)
  filled.mark_spans(edges[1..])
  Layout { edges, true_edges: proof_only(edges.map(edge => Int(edge))), open_gaps, filled }
}

// The couriers of a picture, with their letters as their records.
fn store_of(picture: Str) -> Store<u8> {
  (layout, letters) = (layout_of(picture), picture.replace("|", ""))
  (group_count, slot_count) = (u32(layout.group_count()), u32(letters.size))
  var store = Store<u8>.new(slot_count, group_count, slot_count, blank: '.')
  for group in 0..group_count {
    span = layout.span(group)
    for slot in span.start..span.end { _ = store.admit(letters[slot], u32(slot), group) }
  }

  store
}

// Each courier's letter, in the slot that the directory has for it, with a dot in the others.
fn letters_in(store: Store<u8>) -> Text {
  var letters = List<u8>.filled(store.slots.size, '.')
  for id in 0..u32(store.slots.size) {
    if not store.directory.has(id) { continue }
    slot = store.directory.slot(id)
    letters[slot] = store.slots[slot].record
  }

  letters.utf8_lossy()
}

fn without_stale_edges(take layout: Layout) -> Layout {
  for group in 0..u32(layout.group_count()) {
    if layout.group_size(group) == 0 { layout.refresh(group) }
  }

  layout
}

// Checks that adding the courier x to a group turns one picture into the other.
fn expect_growth(before: Str, group: u32, after: Str) {
  var layout = layout_of(before), store = store_of(before)
  _ = chain.admit(edit layout, edit store, 'x', group)
  expect letters_in(store) == after.replace("|", "")
  expect without_stale_edges(layout) == layout_of(after)
}

test "a new layout spreads its slots evenly" {
  expect Layout.new(3, 8).edges == [0, 2, 2, 4, 4, 6, 6, 8]
}

test "a group grows into the larger gap beside it, and nothing moves" {
  expect_growth("ab..|cd.|ef", 1, "ab.|xcd.|ef")
  expect_growth("ab.|cd..|ef", 1, "ab.|cdx.|ef")
}

test "a vacancy crosses each group with one move, however large the group" {
  expect_growth(".abc|de|f", 2, "cab|ed|xf")
  expect_growth("a|bc|def.", 0, "ax|cb|efd")
}

test "a vacancy crosses an empty group with no move" {
  expect_growth("a|||de.", 0, "ax|||ed")
  expect_growth(".ab|||d", 3, "ba|||xd")
}

test "the nearest gap is used, even if a farther one is larger" {
  expect_growth("...a|b|c|d.", 2, "...a|b|cx|d")
}

test "the nearest gap is found however many groups are in between" {
  between = "a|".repeat(each(63, 64, 65, 127, 128, 200))
  expect_growth("b|{between}c.", 0, "bx|{between}c")
  expect_growth(".b|{between}c", u32(between.size / 2 + 1), "b|{between}xc")
}

test "a vacancy crosses long runs of empty groups, and the couriers among them" {
  run = "|".repeat(each(1, 62, 63, 64, 65, 127, 128, 129, 4100))
  expect_growth("{run}a{run}bc|d{run}.", 0, "x{run}a{run}cb|d{run}")
  expect_growth(".{run}a|bc{run}d{run}", u32(3 * run.size + 1), "{run}a|cb{run}d{run}x")
}

test "an empty group that chains have left behind has no slots, and no room beside it" {
  var layout = layout_of("a{"|".repeat(200)}b...")
  for _ in 0..3 { _ = layout.grow(0) }
  expect layout != without_stale_edges(layout)
  for group in 1..u32(200) {
    expect layout.span(group).slice_of(List<Int>()).is_empty() and not layout.has_room_beside(group)
  }
}

test "a group gives up the slot at either end" {
  var layout = layout_of("aa|bbb.|c")
  expect layout.tighter_side(1) == :front
  expect layout.shrink(1, :front) == 2
  expect layout.shrink(1, :back) == 4
  expect layout == layout_of("aa.|b..|c")
}

test "groups of any sizes are spread out with even gaps" {
  var layout = Layout.new(3, 9)
  layout.spread([3, 0, 2])
  expect layout == layout_of(".aaa.||.cc.")
}

test "clearing a layout is the same as spreading out empty groups" {
  var cleared = layout_of(each("aa|bbb.|c", "|||a", "{"a|".repeat(200)}.."))
  var spread = copy cleared
  cleared.clear()
  spread.spread(List.filled(spread.group_count(), u32(0)))
  expect cleared == spread
}
