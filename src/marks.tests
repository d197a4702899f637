test "the next mark is the least one that isn't behind" (slots: List<u8>) {
  var marks = Marks.new(256)
  for slot in slots { marks.add(slot) }
  for from in 0..=256 {
    expect marks.first_from(u32(from)) == slots.filter(slot => slot >= from).map(s => u32(s)).min()
  }

  marks.clear()
  expect marks.first_from(0) is none
}
